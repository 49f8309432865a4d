# Notes

## Open question
- **Should `# N,in` above a log with no header be only a comment?** The owner settled it "as the
  program now behaves", and called it only a comment, because these notes wrongly said so. In fact
  it's read as a row of units, and so is `# kN,mm`, with no Header row in the report to show it. No
  answer was to change, so that stays.

## Rules that must always hold
1. Extra slack in the grips that's over by 5% of the peak load never changes the modulus, the yield
   or the ultimate strength, or whether I get them, even if it comes back when the load is let off.
   (That's how far the spec's "never" reaches. README.md has the limits beyond it.)
2. I get no figures from a curve that has no credibly straight early stretch, and I'm told why. (A
   very early yield can defeat this, and so can a log that's sparse throughout, as README.md says.)
3. The ultimate strength is the highest load in my log, over the area.
4. I get a yield figure only between two close readings, where my curve crosses the offset line and
   stays past it for three readings before the break.
5. The readings that the report names are the ones that the figures came from.
6. A line of my log that can't be read stops the run, and is never skipped or guessed at. Only a
   note above the header is skipped, and never one that would pass as a reading.
7. If the load is lost between the start of the straight stretch and the peak, I get no figures, and
   I'm told where.
8. An export gives me the same figures as a plain log of the same readings, whatever its notes,
   other columns, decimal mark or encoding, and with or without a `#` before its row of units.
9. When I name a range, the modulus is never fitted to a reading outside it.
10. No reading after the peak changes the stretch, the modulus, or whether I get results.

## Other rules
### Options and numbers
- The area and the length are from 1e-9 to 1e9, and the offset is above 0 and below 100%.
- A range is from 0 to 1e9 MPa, with the lower stress first, and is written with decimal points even
  with `--decimal-comma`. A stress at LOW or HIGH is in it, to within 1e-15 as a share.
- Loads are kept to a millionth of a newton, and may be up to 1e9 N. Extensions are kept to 1e-9 mm,
  and may be up to 1e6 mm. A strain's extension is that strain times `--length`.
- With `--decimal-comma`, a point in a load or an extension stops the run, since `1.600` may mean
  1600.
- `--curve` has every reading from the first that's loaded, each with its logged strain. With it,
  the reason for withholding goes to standard error. Otherwise that reason is the report.
- Half a character at the end of a UTF-16 log is read as damage to its last line.

### Comments and notes
- A line that starts with `#` is a row if its first cell is a spreadsheet's error, such as `#N/A`,
  or if it has a CR in the middle. Any other line with a `#`, one word in capitals and a separator,
  as in `#SPILL!,`, stops the run unless it's above the header or is a row of units. A space after
  the `#` makes that a comment.
- A note would pass as a reading if it has as many cells as the header, and numbers in both columns,
  even ones that are out of range. They're read with the header's separator and the log's decimal
  mark, so with `--decimal-comma`, `1.5;2` is skipped.

### The header
- Each of its two columns has a known unit or none. Two columns with the name that's used, or a unit
  that isn't known, stop the run. So does `Load rate` beside `Load`, unless the column is chosen.
- A chosen name is a whole heading, in any letter case, and just one heading has to match it. Its
  unit is the known one that it ends with. Any other words are part of its name, as in
  `Tensile strain (Strain 1)`, and then the row of units has to give the unit.
- Of several comments in a row that have a cell named for each quantity, the last may be the header.
  It is if the next row is a reading or a row of units under it, or if no later row is a header. A
  comment among a plain log's readings is never one.
- A comment that needs the name `strain` counts only if it fits the next row, with known units or
  none, and no comment just above it does. So `# Load (kN),Strain (%)` is a header above two
  columns, and `# load,strain` stops the run for want of a unit. One with an unknown length over a
  length counts like any other comment, and stops the run.

### Units
- A unit may be in any letter case, and spaces around a slash don't matter, even in a chosen name.
  `um` is `µm`, but `mm/mm` and `in/in` are different units.
- A row of units has the readings' separator and two known units, written as `kN`, `(kN)` or `[kN]`.
  It's the first row after the header, or it's behind any `#`s, spaces and tabs, anywhere between
  the header and the first reading. There may be several, if they agree.
- A column with no unit is in N or mm, if it has one of README.md's names other than `strain`, and
  the log has no notes. Otherwise the run stops.
- If the load has no unit, a comment above the first reading that mentions kN, lbf or kip stops the
  run, even `# 50 kN load cell`. A mention has no letter of any alphabet on either side, so `50kN`
  counts and `kips` doesn't. A header behind a `#` isn't such a comment.
- In a heading, "in" is inches unless it leads into a unit, so `Strain in mm` is in mm and
  `extension_in_in` is in inches. `Extension (in) mm` stops the run, even if it's chosen.
- So does a heading that ends with a length over a length, other than `mm/mm` or `in/in`. That's two
  lengths with a slash or "per" between them, as in `Extension in/mm`. In a heading with the word
  "strain", spaces or punctuation are enough, as in `Strain in in` or `Strain in. mm`.

### Withholding
- The first of these reasons is the one that's given: no load, a range with fewer than 5 readings, a
  start over 25% of the peak, a sparse start, no credible stretch, and a lost load.
- A start is sparse, or jumps and then creeps, if one of the first three gaps between the stresses
  above 5% of the peak is over 5% of the peak, and three readings are above that gap by between a
  quarter and three quarters of its width. It can be missed if the later steps are over a sixth of
  the gap. All the readings up to the peak count, in order of stress, so a quick preload is no harm.
- A range's stretch has to be credible itself, even if another stretch is.
- The knee is where the curve falls to half of the line's stress. It's no later than a step from
  over a quarter of the peak to under 5% of where it was, so a spike after such a break isn't called
  a steeper part of the curve.
- For a lost load, the highest load so far may be from before the stretch.
- A reading that isn't loaded counts for its load, but is on neither side of any line. So it can't
  show a steeper part of the curve, and it ends a run of readings past the offset line.
- An extension that sticks until about 6% of the peak load or more, and lags from then on, looks
  just like an early yield. So it gets the results withheld.
- The peak isn't smoothed, and the first of several equal peaks is the one that's named. No stray
  reading is thrown out, so a large one before the knee can get the results withheld.

### The yield
- The break starts after the last step that stretches the sample, falls by no more than 5% of the
  peak, and ends where the stress has fallen no faster than the modulus from any reading since the
  peak. No step counts once the stress has fallen under half of the peak. So a sample may get no
  yield if it's unloaded that far after its peak, or drops sharply and then stretches too little.
- With no three readings in a row past the offset line, even if the log ends there, the reason is
  "doesn't stay past" if any reading between the stretch and the break reaches it. Otherwise it's
  "never meets".
- A crossing looks like a slip if the curve falls far behind its line and then climbs parallel to it
  by about a sixth, as a superelastic metal's may too. So it does if the load falls by over half at
  the crossing and the peak is still to come, or if the reading just before it isn't loaded.
- A slip, however little it would have moved the figure, costs only the yield, and so does a
  crossing whose readings are too far apart. If it's both, the slip is the reason that's given. No
  later crossing is tried.
