# tensile

Finds a metal sample's modulus, offset yield and ultimate strength from the log of a pull test. It
corrects for slack in the grips, and withholds its results if no early stretch is credibly straight.

Build it with `stet build -o tmp/tensile`, and then:

    $ tmp/tensile examples/steel.csv --area 78.5 --length 50 --offset 0.2%
    Modulus            199.3 GPa
    Offset yield       350.1 MPa at 0.2% offset
    Ultimate strength  400.1 MPa

    Straight stretch   lines 30 to 55: 26 readings, from 119.9 to 245.2 MPa
    Standard error     0.21% of the modulus
    Zero strain        at an extension of 0.10983 mm
    Yield              between lines 76 and 77
    Peak               line 87
    Header             line 2: "Load (kN)" as kN, "Extension (mm)" as mm

- `--area` is the original cross-section in mm², and `--length` the measured length in mm.
- `--offset` is a strain, written as `0.2%` or `0.002`. That's also the default.
- `--modulus-range LOW:HIGH` names the stresses that the modulus is taken between, as below.
- `--curve` prints CSV in place of the report: each loaded reading's line, rezeroed strain and
  stress, and the figures that it was used for. Later readings under 5% of the peak are shown too.
- `--load-column`, `--extension-column` and `--decimal-comma` say how to read the log, as below.
- It exits with 0 for results (even with no yield), 1 if they're withheld, 2 for a bad log or
  option, and 3 if the output couldn't be written.

## Naming the range for the modulus
If your procedure fixes the stresses, give them in MPa, from 0 to 1e9, with the lower first:

    $ tmp/tensile examples/steel.csv --area 78.5 --length 50 --modulus-range 60:180
    Modulus            200.6 GPa
    Offset yield       350.0 MPa at 0.2% offset
    Ultimate strength  400.1 MPa

    Modulus range      60.00 to 180.0 MPa
    Straight stretch   lines 19 to 42: 24 readings, from 64.71 to 180.0 MPa
    Standard error     0.20% of the modulus
    Zero strain        at an extension of 0.11008 mm
    Yield              between lines 75 and 76
    Peak               line 87
    Header             line 2: "Load (kN)" as kN, "Extension (mm)" as mm

The stretch ends just before the stress first goes over HIGH, or at the peak if it never does. It
runs back until a reading is under LOW or under 5% of the peak load, and leaves that one out.
Readings at exactly LOW or HIGH are in.

The stretch needn't double the stress, but results are withheld, with the reason, if:

- it has fewer than 5 readings;
- it fails one of the six conditions under "How it judges", as `35:140` does here by reaching into
  the slack;
- it doesn't double the stress, and no stretch that does is credible, since a short enough part of
  any curve looks straight; or
- the log starts above 25% of its peak, or too sparsely, or the load is lost.

A very narrow range can hide a bend. On a made-up metal that yields gradually, with no noise,
`100:103` gave a modulus that was 5% too low.

## The log
It's a file, or `-` for standard input, with a reading on each line in the order they were taken.
Cells are separated by commas, semicolons or tabs, and numbers have a decimal point. Blank lines and
comments, which start with `#`, are skipped. A spreadsheet's `#N/A` isn't taken for a comment.

It's in UTF-8, or in UTF-16 if it starts with a byte-order mark. With no header, there are two
columns: load in N, and then extension in mm. A testing machine's export is read as it is:

    $ head -n 9 examples/export.csv
    Specimen,Bar 7
    Grips,"2"" wedge
    Load at break (kN),Extension at break (mm)
    8.6,8.17

    Time,Extension,Load,Strain 1
    (s),(mm),(kN),(%)
    "0","0","0","0"
    "1","0.0501","0.8","0.0202"
    $ tmp/tensile examples/export.csv --area 20 --length 50 --extension-column "strain 1"
    Modulus            200.2 GPa
    Offset yield       407.6 MPa at 0.2% offset
    Ultimate strength  470.0 MPa

    Straight stretch   lines 12 to 16: 5 readings, from 160.0 to 320.0 MPa
    Standard error     0.30% of the modulus
    Zero strain        at an extension of 0.00004 mm
    Yield              between lines 19 and 20
    Peak               line 24
    Header             line 6: "Load" as kN, "Strain 1" as %

Check the last row, which says which columns were used, and in what units. Without the option, this
export's `Extension` would be used, which is the crosshead's travel and gives 40 GPa.

**The header** is the first line that names both columns, each with a known unit or none. It may be
behind a `#`, as NumPy writes it. Lines above it are notes, and are skipped. But a note with as many
cells as the header, and numbers in both columns, stops the run. So does any line below the header
that can't be read, even a footer.

| Column    | Its names, in order                                 | Its units                         |
|-----------|-----------------------------------------------------|-----------------------------------|
| Load      | `load`, `force`                                     | N, kN, lbf, kip                   |
| Extension | `extension`, `elongation`, `displacement`, `strain` | mm, µm, in, and %, mm/mm or in/in |

Other columns are ignored. One in `%`, `mm/mm` or `in/in` holds strain, whatever its name, and its
extension is that strain times `--length`. Options and results are never in the log's units.

Spaces around the slash of `mm/mm` or `in/in` don't matter. Any other length over a length, such as
`strain_in_in` or `Strain inch/in`, stops the run, even if you choose the column.

**A unit** follows the name, as in `Load (kN)`, `load_kN` or `Load in kN`. Or the first row after
the header gives both units, as `kN`, `(kN)` or `[kN]`. If the two places disagree, the run stops.
With no unit in either, a column is in N or mm if it has one of the names above other than `strain`,
and the log has no notes. Otherwise the run stops.

A row of units may start with `#`, as `#,kN,mm` or `# kN,mm`, anywhere between the header and the
first reading. There may be several, if they agree. And if the load has no unit, a comment above the
first reading that mentions kN, lbf or kip stops the run, even `# 50 kN load cell`. Give such a log
a header with units.

**`--load-column NAME` and `--extension-column NAME`** each replace that column's names. NAME is a
whole heading, with or without its unit, in any letter case. Just one heading has to match it.

**With `--decimal-comma`,** loads and extensions are written as `1,5`, and cells are separated by
semicolons or tabs. A point in either stops the run, since `1.600` may mean 1600.

## How it judges
Readings are ignored until the load first reaches 5% of its peak, and so is the extension whenever
the load is under that again. Up to the peak, it tries stretches over which the stress doubles, each
with at least 5 readings, and none under 5%. A stretch is averaged down to at most 20 points, and a
line is fitted to those by least squares. It's credible if:

- no gap between its points is more than 40% of its strain;
- it bows by no more than 0.15% of its rise, beyond what noise explains;
- the standard error of its slope is at most 1.25%;
- the curve isn't clearly steeper where it starts, before the stretch, or between that and the peak;
- the stretch isn't a reload of a sample that has already borne 85% of its top stress and taken a
  set; and
- it gets at least a quarter of the way up to the curve's knee, and further if it's noisy.

Unless you name a range, it uses the steepest of the credible stretches that end at 80% or more of
the stress where the latest one in the log ends. That's usually from about 40% to 80% of the way up the straight part, clear of both slack
and yield.

With only a reading or two up to yield, the hardening could pass for that stretch. So results are
withheld if the curve jumps and then creeps. Counting up from 5% of the peak, that's when one of the
first three gaps between its stresses is over 5% of the peak, and three readings are above that gap
by between a quarter and three quarters of its width. A log whose steps from zero are all under 5%
of the peak is never refused for this, but a dense one that starts above 10% is, since it looks just
the same. The rule can miss a yield under about 11% of the peak, and hardening that's read coarsely
too, in steps of over a sixth of the gap.

Results are also withheld if the load is lost after that stretch and before the peak, since the peak
may then be a spike after the break, or from a second test. The load is lost when one step takes it
from over a quarter of the highest load so far to under 5% of that highest load. So a later, higher
reading is still the ultimate strength if the load fell in smaller steps, or stayed at 5% or more.
If the stretch itself is from a second test, all of the figures are that test's, with no warning.

The yield is interpolated at the first place where the curve crosses the offset line and stays past
it for three readings in a row, all before the break. With fewer there's no figure, even if the log
ends there. The fall in load at the break doesn't count. But if the extension jumps three readings
or more before the load falls, that looks like flow, and a brittle sample can still get a yield.

There's no yield figure if the strains of the two readings at that crossing differ by more than
0.5%, or by more than the offset if that's larger. No later crossing is tried. A gap within the
limit can still cut the corner: one step from 280 MPa to 0.62% strain gives 292 MPa, for 304.

Nor is there one if the crossing looks like a slip of the grips. That's so if the curve falls far
behind its line and then climbs parallel to it by about a sixth, or if the load falls by over half
at the crossing and the peak is still to come. It's also so if the reading just before the crossing
is under 5% of the peak.

Noise can hide a gentle bend, and the standard error doesn't include that. In trials with noise of
up to 0.5% of the peak load, the modulus of a metal with a clear straight part was within a few
percent. For one that bends very gradually, it could be over 10% too low. If a metal yields under
about 7% of its peak load, or 12% with that much noise, straight hardening can pass for its modulus.
So it can up to about 15%, in a log of 100 readings or fewer, if a range from 0 takes in the knee.

## How far the correction for slack reaches
It depends on where the slack ends. The figures are from trials on made-up curves.

**Under 5% of the peak load,** it changes no figure, nor whether you get them. That's so even if it
comes back, as when a preload is let off.

**Above that, but below the stretch,** it nearly always changes nothing. But it can straighten a
lower stretch, which is then chosen in place of the right one. With slack that ended just below the
stretch, that happened to about 1 noisy log in 100, and moved the modulus by up to 5%. It's rarer
with no noise, but it does happen. Such slack can also hide a flaw, so that a log gets figures that
would have been withheld, and those can be far out.

**In the stretch or above it,** slack that shows as a bend gets the results withheld, as does a slip
in which the load is lost. Any other slip that shows leaves no yield figure. Otherwise slack lowers
the modulus and shifts the yield, with no warning, even on a log with no noise.

- Slack bends a curve one way and gradual yield bends it the other, so the two can cancel. Take
  strain = stress/200000 + 0.002 × (stress/250)^7, in steps of 0.5 MPa up to 400, with an area of 20
  and a length of 50. That gives 199.4 GPa. Add 0.005 × (1 − (1 − stress/125)²) mm of slack, which
  stays at 0.005 mm above 125 MPa, and it gives 178.2 GPa. With more slack of that shape, lasting to
  300 MPa, it gave as little as 109 GPa.
- A sudden slip above the stretch still lowers the yield if it's small, or if too little of the
  straight part follows it. With a sharp knee, that's the last quarter, or third if the log is
  noisy. A slip in a rounded knee has halved the figure.
- There's no limit to the error. Slack that's taken up evenly until yield makes exactly the log of a
  softer metal, so no analysis could tell them apart.

The ultimate strength depends only on the loads, so slack can get it withheld but can't change it.

## What can mislead
Each of these can give a wrong answer with no warning.

- **A coarse gauge** can look perfect. One that read to 0.01 mm gave 240 GPa for 200, with a
  standard error of 0.00%.
- **A log that's cut short** gets an ultimate strength, even if its load is still rising.
- **An extensometer that freezes or is taken off** can give "never meets" for a metal that yields.
- **A break that the logger smooths,** to under 5% of the peak a step, can give a brittle sample a
  yield.
- **A stray reading** can set the yield if it's at the crossing, or the strength if it's the
  highest.
- **Swapped or shifted columns** are read as they stand. A header behind `#` and a tab is read one
  column over, if each row ends with a tab.
- **A range that reaches a second test** in the file takes every figure from that test.
- **A row like `#n/a,1`** is skipped as a comment, since its error isn't in capitals.
- **Units in a comment** can be missed. `# kgf,mm` is only a comment, so a log that gives no other
  units is read in N and mm. But `# N,in` is a row of units even in a log with no header, and the
  report then has no Header row to show it.
- **An unknown unit in a chosen heading,** such as `Load (kgf)`, is overridden by the row of units.

## What's proved
The proofs cover the runs that don't crash. They leave out three jobs, which are only tested:

- **Reading:** the options, the header, the units and each number. A misread unit gives wrong
  figures that meet every rule below.
- **Fitting:** the line through a stretch, and its gap, bow, scatter and standard error. So it's
  proved which readings the modulus comes from, but not its value, nor the zero of strain.
- **Printing:** the report's words and numbers, and `--curve`.

**The log**
- No line that would pass as a reading is skipped as a note. That's any line with as many cells as
  the header and numbers in both columns, other than a comment, the header or a row of units.
- The command analyzes the readings and options that it read, and hands the report that analysis.
- The curve has every reading from the first that reaches 5% of the peak load. Stress is load over
  area, and strain is extension over length. No extension under 5% of the peak load is analyzed.

**The ultimate strength**
- It's the highest load in the log, over the area. Of equal peaks, the first is used.
- There are no figures if the load is lost between the stretch's start and the peak.
  When that's the reason, the first such loss is named.

**Slack,** with or without a range
- Slack changes no figure, nor whether or why they're withheld, if it's all taken up whenever the
  load is 5% of its peak or more. It may come back under that. The proof lets it add readings at the
  start, but that it may add them when it comes back is only tested.
- Slack that's over by the start of the stretch changes none of the three figures, if results are
  still given and the same stretch is chosen. Neither of those is always so.

**The stretch**
- It has at least 5 readings, none under 5% of the peak load, and ends no later than the peak. Its
  line is fitted to just those.
- It meets the six conditions under "How it judges".
- No reading after the peak changes it, its line, or whether results are given.
- With no range, it doubles the stress. Of the credible stretches that were tried, and that end
  at 80% or more of the stress where the latest one ends, it's the steepest. Which ones are tried is only tested.
- With a range, it starts and ends just where the range says, so the modulus is never fitted to a
  reading outside the range. A stress within rounding of a limit (1e-15 of it) counts as in. If the
  stretch doesn't double the stress, another that does is credible.

**Withholding**
- Results are withheld only if there's no load, the log starts above 25% of its peak, it jumps by
  over 5% of its peak and then creeps, the load is lost, or no stretch that was tried is credible.
  With a range, the last is replaced by the reasons under "Naming the range for the modulus".
- The check that's given as the reason really did fail. But a sound log can fail one, and then the
  words mislead. A long hold can count as "too wide a gap". That a jump is among the first three
  gaps above 5% of the peak, and that every such jump is found, is only tested.

**The yield,** when results are given. A reading under 5% of the peak load never counts as reaching
the offset line.
- There's a figure just when the curve crosses the offset line after the stretch, and stays past it
  for three readings before the break, as NOTES.md defines that. There are three exceptions:
  - a reading in the stretch already reaches the line, which the report calls noise;
  - the crossing looks like a slip, and spotting those is only tested; or
  - the two readings at the crossing are further apart than 0.5% of strain, or than the offset if
    that's larger, give or take rounding.
- The figure is interpolated between those two readings, at the first such crossing. It's on both
  the curve and the offset line, to within 0.0001 MPa. That holds for stresses up to 100 GPa,
  strains up to 10 and a modulus up to 10,000 GPa, unless the step is all but parallel to the
  line.
- The report says "never meets" only if no reading between the stretch and the break reaches the
  line.
- Of the two signs of a slip, the fall in load is never seen in a curve that keeps half of its
  stress, as mild steel does at yield.

## What's only tested
- That an export gets the same report and `--curve` as a plain log of the same readings. Generated
  exports vary the notes, other columns, headings, units, separator, decimal mark and encoding.
- That a `#` before a row of units changes nothing, and that a length over a length isn't read as a
  length.
- That a log with a reading or two up to yield is withheld, and one that's read closely isn't.
- That the printed lines are the ones used. On generated logs with comments and blank lines,
  separate code works each figure out again from the lines that are printed, and checks `--curve`.
  That's done with and without a range.
- That slack which ends below the stretch changes nothing on generated metals, unless it gets a
  stretch chosen that reaches into it.
- That the figures come from the first loading, if the sample is unloaded and reloaded after yield.
- That a gap of exactly the limit is allowed, however its strains round.
- That the conditions are good ones: real straight stretches are found, even in noisy logs, and
  bent, noisy and sparse curves and straight hardening are refused.
- That the rules for the break and for a slip tell those from yield, and that the rule for a lost
  load keeps out spikes and second tests after a sudden break.
- Reading the options and the log, stopping at a line that can't be read, the report's wording, the
  exit codes, and not crashing on odd input.

A million readings take about a second, and 60 MB, or 140 MB as an export in UTF-16.
