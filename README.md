# tensile

A lab pulls a metal sample until it breaks, and logs the load and the extension. This command reads
that log, and finds the metal's modulus, offset yield and ultimate strength. It corrects for slack
in the grips. If no early stretch of the curve is credibly straight, it withholds all three figures
and says why.

## A first run
Build it with `stet build -o tmp/tensile`. Then give it a log, the sample's original cross-section
in mm², and the length in mm that the extension is measured over:

    $ tmp/tensile examples/steel.csv --area 78.5 --length 50
    Modulus            199.3 GPa
    Offset yield       350.1 MPa at 0.2% offset
    Ultimate strength  400.1 MPa

    Straight stretch   lines 30 to 55: 26 readings, from 119.9 to 245.2 MPa
    Standard error     0.21% of the modulus
    Zero strain        at an extension of 0.10983 mm
    Yield              between lines 76 and 77
    Peak               line 87
    Header             line 2: "Load (kN)" as kN, "Extension (mm)" as mm

The rows under the figures name the lines of the log that they came from. Check the last row, which
says which columns were used, and in what units.

- `--offset` sets the strain of the offset line, as `0.2%` or `0.002`, which is the default.
- `--modulus-range LOW:HIGH` takes the modulus between two stresses in MPa, such as `60:180`, if
  your procedure fixes them.
- `--curve` prints the rezeroed curve as CSV in place of the report. Each row has a reading's line,
  strain and stress, and the figures that it was used for.
- `--load-column NAME` and `--extension-column NAME` choose a column by its heading, with or without
  its unit.
- `--decimal-comma` reads numbers such as `1,5`, in cells that are separated by semicolons or tabs.

The exit code is 0 for results, even with no yield, and 1 if they're withheld. It's 2 for a bad log
or option, and 3 if the output couldn't be written. A million readings take about a second and 60
MB, or 140 MB as an export in UTF-16.

## The log
The log is a file, or `-` for standard input, with a reading on each line in the order they were
taken. Cells are separated by commas, semicolons or tabs. Blank lines are skipped, and so are
comments, which start with `#`. The text is UTF-8, or UTF-16 if it starts with a byte-order mark.

A log with no header has two columns: the load in N, and then the extension in mm. Otherwise the
header is the first line that names both columns, and it may be behind a `#`. Lines above it are
notes, which are skipped, and other columns are ignored.

| Column    | Its names, with the preferred one first             | Its units                         |
|-----------|-----------------------------------------------------|-----------------------------------|
| Load      | `load`, `force`                                     | N, kN, lbf, kip                   |
| Extension | `extension`, `elongation`, `displacement`, `strain` | mm, µm, in, and %, mm/mm or in/in |

A unit follows the name, as in `Load (kN)`, `load_kN` or `Load in kN`, or a row of units under the
header gives both. A column in `%`, `mm/mm` or `in/in` holds strain, whatever its name. Options and
results are never in the log's units. A line that can't be read stops the run, even a footer, and so
do units that disagree or are in doubt.

So a testing machine's export is read as it is. This one's `Extension` is the crosshead's travel,
which would give 40 GPa, so choose the extensometer's column:

    $ tmp/tensile examples/export.csv --area 20 --length 50 --extension-column "strain 1"
    Modulus            200.2 GPa
    Offset yield       407.6 MPa at 0.2% offset
    Ultimate strength  470.0 MPa

    Straight stretch   lines 12 to 16: 5 readings, from 160.0 to 320.0 MPa
    Standard error     0.30% of the modulus
    Zero strain        at an extension of 0.00004 mm
    Yield              between lines 19 and 20
    Peak               line 24
    Header             line 6: "Load" as kN, "Strain 1" as %

## How it judges
A reading is *loaded* if it has at least 5% of the peak load. The curve starts at the first such
reading, and the extensions of the others are ignored, since the grips may be slack there.

**The modulus** comes from a stretch of at least 5 loaded readings, no later than the peak, over
which the stress doubles. Each stretch that's tried is averaged down to at most 20 points, and a
line is fitted to those by least squares. It's credible if it meets six conditions:

- No gap between its points is more than 40% of its strain.
- It bows by no more than 0.15% of its rise, beyond what noise explains.
- The standard error of its slope is at most 1.25%.
- The curve isn't clearly steeper where it starts, before the stretch, or after it.
- It isn't a reload of a sample that has already borne 85% of its top stress and taken a set.
- It gets at least a quarter of the way up to the curve's knee, and further if it's noisy.

The command finds the credible stretch that's latest in the log. Of those that end at 80% or more of
the stress where that one ends, it uses the steepest.

**With a range,** the stretch ends just before the stress first goes over HIGH, or else at the peak.
It runs back until a reading is under LOW or isn't loaded. It still needs 5 readings and the six
conditions, but it needn't double the stress if another stretch that does is credible.

**Results are also withheld** if the first loaded reading is over 25% of the peak, or if the curve
jumps by over 5% of the peak at its start and then creeps. Either way, the sample may have yielded
unseen. They're withheld too if the load is lost between the stretch's start and the peak, since
that peak may be from after the break. The load is lost when one step takes it from over a quarter
of the highest load so far to under 5% of that highest load.

**The yield** is interpolated at the first place where the curve crosses the offset line and stays
past it for three loaded readings in a row, all before the break. There's no figure if a reading in
the stretch already reaches that line, or if the crossing looks like a slip of the grips. Nor is
there one if the two readings at the crossing differ in strain by more than 0.5%, or by more than
the offset if that's larger.

[NOTES.md](NOTES.md) has the finer rules, both for this and for reading the log.

## What can mislead
Each of these can give a wrong answer with no warning. The figures are from made-up curves.

**Slack and slips**
- Slack that lasts past 5% of the peak load, but ends below the stretch, can get a lower stretch
  chosen. That happened to about 1 noisy log in 100, and moved the modulus by up to 5%. It can also
  hide a flaw, so that a log gets figures that are far out and would have been withheld.
- Slack that reaches the stretch can cancel the bend of a gradual yield. With no noise, 0.005 mm of
  it gave 178.2 GPa for 199.4, and more gave 109. There's no limit to the error, since slack that's
  taken up evenly until yield makes exactly the log of a softer metal.
- A slip isn't corrected. It lowers the yield if it's small, or in the last quarter of the straight
  part, or the last third of a noisy one. A slip in a rounded knee has halved the figure.

**The modulus**
- Noise can hide a gentle bend, and the standard error doesn't include that. With noise of 0.5% of
  the peak load, the modulus was within a few percent, but over 10% too low for a very gradual bend.
- A narrow range can hide a bend too. With no noise, `100:103` gave a modulus that was 5% too low.
- Straight hardening can pass for the modulus if the metal yields under about 7% of its peak load.
  That rises to 11% in a sparse log, 12% in a noisy one, and 15% in one of 100 readings or fewer if
  a range from 0 takes in the knee. It can also happen if the hardening is read coarsely too.
- A coarse gauge can look perfect. One that read to 0.01 mm gave 240 GPa for 200, with a standard
  error of 0.00%.

**The yield and the strength**
- A gap that's allowed can still cut the corner. One step from 280 MPa to 0.62% strain gives a yield
  of 292 MPa, for 304.
- A brittle sample can get a yield if its extension jumps three readings before its load falls, or
  if the logger smooths the break to under 5% of the peak a step.
- An extensometer that freezes or is taken off can give "never meets" for a metal that yields.
- A stray reading sets the yield if it's at the crossing, or the strength if it's the highest. That
  includes a spike after the break, if the load fell too gradually to count as lost.
- A log that's cut short gets an ultimate strength, even if its load is still rising.
- If the stretch is from a second test in the file, as a range can cause, every figure is that
  test's.

**Reading the log**
- Swapped or shifted columns are read as they stand. A header behind `#` and a tab is read one
  column over, if each row ends with a tab.
- `# kgf,mm` is only a comment, so a log that gives no other units is read in N and mm. But `# N,in`
  is a row of units even in a log with no header, and the report then has no Header row to show it.
- An unknown unit in a chosen heading, such as `Load (kgf)`, is overridden by the row of units.
- A row like `#n/a,1` is skipped as a comment, since its error isn't in capitals.

A sound log can also be withheld, for a reason that misleads. A long hold can count as "too wide a
gap", and a dense log that starts above 10% of its peak looks like one that jumps and then creeps.

## What's proved
These hold for every run that doesn't crash. `stet prove` checks them.

- **The log.** No line with as many cells as the header and numbers in both columns is skipped,
  other than a comment, the header or a row of units. The command analyzes the readings and options
  that it read, and hands the report that analysis.
- **The curve.** It has every reading from the first that's loaded. Stress is load over area, and
  strain is extension over length.
- **The ultimate strength.** It's the highest load in the log, over the area. There are no figures
  if the load is lost between the stretch's start and the peak, and when that's the reason, the
  first such loss is named.
- **Slack.** If it's all taken up at every loaded reading, it changes no figure, nor whether or why
  they're withheld. It may come back in between, and add readings at the start. Slack that's over by
  the start of the stretch changes no figure either, if there are still results and the same stretch
  is chosen.
- **The stretch.** It has at least 5 readings, all loaded and none after the peak, and its line is
  fitted to just those. It meets the six conditions. With no range, it doubles the stress and meets
  the 80% rule, and no other credible stretch that was tried and meets that rule is steeper. With a
  range, it's just what "With a range" says, give or take rounding. No reading after the peak
  changes it, or whether there are results.
- **Withholding.** Results are withheld only if there's no load, or for a reason under "How it
  judges". The check that's given as the reason really did fail.
- **The yield.** There's a figure just when "How it judges" says so, with the break as NOTES.md
  defines it. The report says "never meets" only if no loaded reading between the stretch and the
  break reaches the line. A fall in load that keeps half of the stress, as mild steel's does at
  yield, is never the sign of a slip.
- **The yield's value.** It's on both the curve and the offset line to within 0.0001 MPa, unless the
  step is all but parallel to the line. That holds for stresses up to 100 GPa, strains up to 10 and
  a modulus up to 10,000 GPa.

## What's only tested
`stet test --scripts` runs the tests, many of them on generated metals and exports.

- **Reading** the options, the header, the units and each number is only tested, and a misread unit
  would meet every rule above. Each generated export has to get the report of its plain log.
- **Fitting** the line is only tested, along with its gap, bow, scatter and standard error. So it's
  proved which readings the modulus comes from, but not its value, nor the zero of strain.
- **Printing** is only tested. Separate code works each figure out again from the lines that the
  report names, and checks `--curve`.
- **Finding** the stretches to try, a jump at the start, and a slip is only tested.
- **That the rules are good ones** is only tested. Real straight stretches are found even in noise,
  while bends, sparse logs and straight hardening are refused. Breaks, slips and spikes are told
  from yield, and a sample that's reloaded after yield gets the figures of its first loading.
- **Other slack** is only tested. That's slack that adds readings when it comes back, and whether
  slack that ends below the stretch leaves the same stretch chosen.
- The exit codes, a gap of exactly the limit, and not crashing on odd input are only tested too.
