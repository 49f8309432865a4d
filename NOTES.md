# Notes

## Open questions
- **Is the ultimate strength withheld too?** It doesn't need a straight stretch, but the spec says
  that "results are withheld", so all three figures are.
- **What if slack is still being taken up above 5% of the peak load?** The spec says that extra
  slack never changes the answers, but one log can't tell such slack from a softer metal. So rule 1
  holds in full only for slack that's over by then. The stretch is taken from high on the straight
  part, to stay clear of the rest.
  - Slack that ends below the stretch nearly always changes nothing. But it can straighten a lower
    stretch, which is then chosen. That has moved the modulus by up to 5%.
  - Slack that reaches the stretch and bends it gets the results withheld. If it doesn't show as a
    bend, it lowers the modulus, with no limit and no warning, even on a log with no noise. As
    little as 0.005 mm has cost 11%. README.md has the figures.
  - Slack can also hide the flaw in a log whose results would have been withheld.
- **Should a slip of the grips above the stretch be corrected?** Here it isn't. If it's seen,
  there's no yield figure, even for a slip so small that it would hardly have moved it. If it's too
  near the knee to be seen, its stress is given as the yield.
- **Does the fall in load at the break count as meeting the offset line?** Here it doesn't, or every
  brittle sample would get a yield figure. One log can't always show which is which:
  - A sample that's unloaded to under half after its peak is taken to have broken there, even if
    it's loaded again. So is one that drops sharply, and then stretches too little to make up for
    that before the log ends. Either may get no yield figure.
- **Could a metal yield at only a small share of its peak load?** Readings under 5% are put down to
  the grips, and it takes a little more than that to see a steep start. So straight hardening can
  pass for the modulus of a metal that yields under about 7% of its peak, or under about 12% with
  noise of 0.5% of the peak.

## Rules that must always hold
1. Extra slack in the grips never changes the modulus, the yield or the ultimate strength. (This
   isn't met for all slack that lasts past 5% of the peak load. See the open questions.)
2. I get no figures from a curve that has no credibly straight early stretch, and I'm told why. (A
   very early yield can defeat this. See the open questions.)
3. The ultimate strength is the highest load in my log, over the area.
4. I get a yield figure only between two close readings, where my curve crosses the offset line and
   stays past it for three readings before the break.
5. The readings that the report names are the ones that the figures came from.
6. A line of my log that can't be read stops the run. It's never skipped or guessed at.
7. If the load is lost between the straight stretch and the peak, I get no figures, and I'm told
   where.

## Other rules
- Results are withheld if the first loaded reading is already over 25% of the peak load, since the
  sample may have yielded unseen.
- A lost load is the reason for withholding only if there's no other. The step from the stretch's
  last reading counts as after it, and the highest load so far may be from before it.
- An extension that sticks until about 6% of the peak load or more, and lags from then on, looks
  just like an early yield. So it gets the results withheld.
- If a sample is unloaded and reloaded after it yields, its figures come from the first loading.
- With no such crossing, the report says that the curve "doesn't stay past" the offset line if any
  reading between the stretch and the break is on or past it, and otherwise that it "never meets" it.
- A crossing whose readings are too far apart costs only the yield. If it looks like a slip too,
  that's the reason that's given.
- An offset so small that a reading in the stretch is already on or past its line gets no yield.
- A crossing that looks like a slip of the grips costs only the yield, and the exit code is 0. A
  metal that really climbs at its modulus again after yield, as a superelastic one may, gets none.
- The break starts after the last step that stretches the sample, falls by no more than 5% of the
  peak, and ends where the stress has fallen no faster than the modulus from any reading since the
  peak. No step counts once the stress has fallen under half of the peak.
- The peak isn't smoothed, and the first of several equal peaks is the one that's named. No stray
  reading is thrown out, so a large one before the knee can get the results withheld.
- Loads are kept to a millionth of a newton, and may be up to 1e9 N. Extensions are kept to 1e-9 mm,
  and may be up to 1e6 mm. The area and the length are from 1e-9 to 1e9, and the offset is above 0
  and below 100%.
- A line that starts with `#` isn't a comment if its first cell is a spreadsheet's error, such as
  `#N/A`, or if it has a CR in the middle. Either could hide a reading, so it's read as a row.
- Any other line that starts like `#SPILL!,` stops the run, unless it's above the header. That's a
  `#`, one word in capitals and a separator. A space after the `#` makes it a comment.
- If the first row is all numbers, the last comment above it that has a cell named for each quantity
  is the header. Units that a comment gives in any other way aren't seen.
- If a header has several names for a quantity, the first in README.md's order is used. Two columns
  with that same name, or a unit that isn't known, stop the run.
- In a heading, "in" is taken for inches, which aren't supported, unless it leads into a unit. So
  `Extension in`, `Extension (in) mm` and `Extension in/mm` stop the run.
- With `--curve`, the reason for withholding goes to standard error. Otherwise it's the report.
