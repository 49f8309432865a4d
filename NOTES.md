# Notes

## Open questions
- **Is the ultimate strength withheld too?** It doesn't need a straight stretch, but the spec says
  that "results are withheld", so all three figures are.
- **What if slack is still being taken up inside the straight stretch?** The spec says that extra
  slack never changes the answers, but one log can't tell such slack from a softer metal. The
  stretch is taken from high on the straight part, to stay clear of it. Slack that reaches it and
  bends it gets the results withheld. Slack too gentle to show as a bend lowers the modulus.
- **Does the fall in load at the break count as meeting the offset line?** Here it doesn't, or every
  brittle sample would get a yield figure.

## Rules that must always hold
1. Extra slack in the grips never changes the modulus, the yield or the ultimate strength.
2. I get no figures from a curve that has no credibly straight early stretch, and I'm told why.
3. The ultimate strength is the highest load in my log, over the area.
4. A yield figure is a place where my curve meets the offset line. If the sample breaks or the log
   ends before that, I get none.
5. The readings that the report names are the ones that the figures came from.
6. A line of my log that can't be read stops the run. It's never skipped or guessed at.
