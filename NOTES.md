# Notes

## Open questions
- **Should `# N,in` above a log with no header be only a comment?** The owner settled it "as the
  program now behaves", and called it only a comment, because these notes wrongly said so. In fact
  it's read as a row of units, and so is `# kN,mm`, with no Header row in the report to show it. No
  answer was to change, so that stays.

The owner has settled these:
- **The ultimate strength is withheld with the rest,** though it doesn't need a straight stretch.
- **The spec's "never" holds in full for slack that's over by 5% of the peak load.** Beyond that,
  README.md's limits stand. SPEC.md stays as it's written.
- **Slips of the grips aren't corrected.** A small one near the knee stays a limit that README.md
  states, and so does a very early yield.
- **The fall in load at the break isn't yield.**
- **A stretch that's taken from a second test in the file** stays a limit that README.md states.
- **`# Load (kN),Strain (%)` is a header,** even in a log with two columns.
- **`Load rate` beside `Load` stops the run,** unless the column is chosen by its heading.
- **A range never takes in a reading under 5% of the peak load,** even if LOW is 0, and such
  readings don't count toward its 5.
- **A range's stretch has to meet README.md's six conditions,** even if another stretch is credible.
- **A range that doesn't double the stress** is used only if a stretch that does is credible too.
- **An answer without a range needn't be as it was** before there were ranges.
- **The reviews' other findings stay as limits.** README.md lists those that can mislead.

## Rules that must always hold
1. Extra slack in the grips that's over by 5% of the peak load never changes the modulus, the yield
   or the ultimate strength, or whether I get them, even if it comes back when the load is let off.
   (README.md has the limits for slack that lasts longer.)
2. I get no figures from a curve that has no credibly straight early stretch, and I'm told why. (A
   very early yield can defeat this, and so can a log that's sparse throughout, as README.md says.)
3. The ultimate strength is the highest load in my log, over the area.
4. I get a yield figure only between two close readings, where my curve crosses the offset line and
   stays past it for three readings before the break.
5. The readings that the report names are the ones that the figures came from.
6. A line of my log that can't be read stops the run, unless it's a note above the header. It's
   never skipped or guessed at.
7. If the load is lost between the straight stretch and the peak, I get no figures, and I'm told
   where.
8. An export gives me the same figures as a plain log of the same readings, whatever its notes,
   other columns, decimal mark or encoding.
9. Skipping the notes never loses a line that would pass as a reading.
10. When I name a range, the modulus is never fitted to a reading outside it.
11. A `#` before my row of units never changes my figures.
12. No reading after the peak changes the stretch, the modulus, or whether I get results.

## Other rules
- Results are withheld if the first loaded reading is already over 25% of the peak load, since the
  sample may have yielded unseen. That reason comes ahead of a sparse start, and both come ahead of
  any flaw in a stretch.
- A sparse start is judged on all the readings up to the peak, in order of stress. So a quick
  preload does no harm if the pull after it is read closely.
- A lost load is the reason for withholding only if there's no other. The step from the stretch's
  last reading counts as after it, and the highest load so far may be from before it.
- A reading under 5% of the peak load counts for its load, but is on neither side of any line. So it
  can't show a steeper part of the curve, and it ends a run of readings past the offset line.
- A stretch isn't tried if it would have to reach under 5% of the peak load to double the stress.
- The knee is no later than a step from over a quarter of the peak to under 5% of where it was, so a
  spike after such a break isn't called a steeper part of the curve.
- A range with fewer than 5 readings is the reason for withholding ahead of any other, unless the
  load never rises above zero.
- A stress counts as exactly LOW or HIGH if it's within 1e-15 of it, as a share, since dividing the
  load by the area rounds. The range is written with decimal points, even with `--decimal-comma`.
- An extension that sticks until about 6% of the peak load or more, and lags from then on, looks
  just like an early yield. So it gets the results withheld.
- If a sample is unloaded and reloaded after it yields, its figures come from the first loading.
- With no three readings in a row past the offset line, the reason is "doesn't stay past" if any
  reading between the stretch and the break is on or past it, and otherwise it's "never meets".
- A crossing whose readings are too far apart costs only the yield. If it looks like a slip too,
  that's the reason that's given.
- An offset so small that a reading in the stretch is already on or past its line gets no yield.
- A crossing that looks like a slip of the grips costs only the yield, and the exit code is 0.
  That's so even if the slip would hardly have moved the figure. A metal that really climbs at its
  modulus again after yield, as a superelastic one may, gets none.
- The break starts after the last step that stretches the sample, falls by no more than 5% of the
  peak, and ends where the stress has fallen no faster than the modulus from any reading since the
  peak. No step counts once the stress has fallen under half of the peak.
- So a sample that's unloaded to under half after its peak is taken to have broken there, even if
  it's loaded again. So is one that drops sharply, and then stretches too little to make up for that
  before the log ends. Either may get no yield figure.
- The peak isn't smoothed, and the first of several equal peaks is the one that's named. No stray
  reading is thrown out, so a large one before the knee can get the results withheld.
- Loads are kept to a millionth of a newton, and may be up to 1e9 N. Extensions are kept to 1e-9 mm,
  and may be up to 1e6 mm. The area and the length are from 1e-9 to 1e9, and the offset is above 0
  and below 100%.
- A line that starts with `#` isn't a comment if its first cell is a spreadsheet's error, such as
  `#N/A`, or if it has a CR in the middle. Either could hide a reading, so it's read as a row.
- Any other line that starts like `#SPILL!,` stops the run, unless it's above the header. That's a
  `#`, one word in capitals and a separator. A space after the `#` makes it a comment.
- Of several comments in a row that have a cell named for each quantity, the last may be the header.
  It is if the next row is a reading or a row of units under it, or if no later row is a header.
- A header behind a `#` isn't a comment, so a kN in one of its other columns doesn't stop the run.
- A comment mentions a unit in any letter case, with no letter of any alphabet on either side. So
  `50kN` counts, and `kips` doesn't.
- Several `#`s, spaces or tabs may come before a row of units. But it needs the readings'
  separator and two known units, so `# kgf,mm` is only a comment.
- A comment that needs the name `strain` counts only if it fits the next row, with known units or
  none, and no comment just above it does. But one with an unknown length over a length counts like
  any other, and stops the run. A comment among a plain log's readings isn't a header.
- `# load,strain` above two columns is a header, and stops the run for want of a unit.
- A note would pass as a reading even if its numbers are out of range. They're read with the
  header's separator and the log's decimal mark, so with `--decimal-comma`, `1.5;2` is skipped.
- If a header has several names for a quantity, the first in README.md's order is used. Two columns
  with that same name, or a unit that isn't known, stop the run.
- In a heading, "in" is inches unless it leads into a unit. `Extension (in) mm` and
  `Extension in/mm` stop the run, even if they're chosen by name.
- A heading ends with a length over a length if a slash or "per" is between its last two lengths. If
  it has the word "strain", so it does with only spaces or punctuation between them, except that
  `Strain in mm` is in mm. So `Strain in in` stops the run, and `extension_in_in` is in inches.
- Spaces around a slash don't matter in a chosen name either.
- A unit may be in any letter case. `um` is `µm`, but `mm/mm` and `in/in` are different units.
- A chosen heading's unit is the known one that it ends with. Any other words are part of its name,
  as in `Tensile strain (Strain 1)`, and then the row of units has to give the unit.
- Half a character at the end of a UTF-16 log is read as damage to its last line.
- With `--curve`, the reason for withholding goes to standard error. Otherwise it's the report.
