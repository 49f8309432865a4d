# tensile

Finds a metal sample's modulus, offset yield and ultimate strength from the log of a pull test. It
corrects for slack in the grips, and withholds its results if no early stretch is credibly straight.

Build it with `stet build -o tmp/tensile`, and then:

    $ tmp/tensile examples/steel.csv --area 78.5 --length 50 --offset 0.2%
    Modulus            199.3 GPa
    Offset yield       350.1 MPa at 0.2% offset
    Ultimate strength  400.1 MPa

    Straight stretch   lines 30 to 55: 26 readings, from 119.9 to 245.2 MPa
    Standard error     0.21% of the modulus
    Zero strain        at an extension of 0.10983 mm
    Yield              between lines 76 and 77
    Peak               line 87

- `--area` is the original cross-section in mm², and `--length` the measured length in mm.
- `--offset` is a strain, written as `0.2%` or `0.002`. That's also the default.
- `--curve` prints CSV in place of the report: each loaded reading's line, rezeroed strain and
  stress, and the figures that it was used for.
- It exits with 0 for results (even with no yield), 1 if they're withheld, 2 for a bad log or
  option, and 3 if the output couldn't be written.

## The log
It's a file, or `-` for standard input, with a reading on each line in the order they were taken.
Cells are separated by commas, semicolons or tabs, and numbers have a decimal point. Blank lines and
lines that start with `#` are skipped.

With no header, there are two columns: load in N, and then extension in mm. With one, the columns
are found by name, and others are ignored. They're `load` or `force` (N or kN), and `extension`,
`elongation` or `displacement` (mm or µm). A unit follows the name, as in `Load (kN)` or `load_kN`.

## How it judges
Readings are ignored until the load first reaches 5% of its peak. After that, it tries stretches
over which the stress doubles, each with at least 5 readings. A stretch is averaged down to at most
20 points, and a line is fitted to those by least squares. It's credible if:

- no gap between its points is more than 40% of its strain;
- it bows by no more than 0.15% of its rise, beyond what noise explains;
- the standard error of its slope is at most 1.25%;
- the curve isn't clearly steeper before it or after it; and
- it gets at least a quarter of the way up to the curve's knee, and further if it's noisy.

Of the credible stretches that end within 20% of the highest, the steepest is used. That's usually
from about 40% to 80% of the way up the straight part, clear of both slack and yield.

The yield is interpolated at the first place where the curve crosses the offset line and stays past
it for three readings, or to its end. The fall in load at the break doesn't count.

Noise can hide a gentle bend, and the standard error doesn't include that. In trials with noise of
up to 0.5% of the peak load, the modulus of a metal with a clear straight part was within a few
percent. For one that bends very gradually, it could be over 10% too low. With slack that lasted
right up to yield, noise let up to 2 logs in 300 through with a wrong modulus.

## What's proved
These are about the analysis of readings that have been read.

- Slack changes nothing in the analysis, to the last bit, if it's taken up before the load reaches
  5% of its peak. That covers any shift of the extension, and any number of extra readings.
- The curve's peak stress is the highest load in the log, over the area.
- A stretch that's used comes before the peak, has at least 5 readings and doubles the stress. Its
  line is fitted to just those readings, and its measured bow and standard error are within the
  limits. The fit and those measures are themselves only tested.
- There's a yield figure only where the curve steps across the offset line, after the stretch. A
  curve that's past the line for three readings between the stretch and the peak is never said not
  to meet it.

## What's only tested
- That slack which lasts past 5% of the peak, but ends below the stretch, changes no answer.
- That real straight stretches are found, and bent, noisy and sparse curves are refused.
- The value of the yield, and telling a break from yield.
- Reading the log, printing the report and its line numbers, and not crashing on odd input.

A million readings take about a second, and 60 MB.
