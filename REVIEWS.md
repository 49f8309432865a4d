# Reviews
Bugs 1 to 5 below are fixed, and the owner has kept the other findings as limits.

## 2027-01-06, of 84eb5c5
I ran the built program on 4,000 made-up metals, with and without a range, varying the slack, noise,
resolution and rate of readings. I also tried preloads, holds, unloading, an extensometer that's
taken off, odd headings, numbers and ranges, a log twice over or cut short, `--curve` piped back in,
and a million readings. Nothing panicked, and no run took over about 3 s. I had no real lab logs.

The inputs below use these two shell functions. The metal has a modulus of 200 GPa and is straight
up to 300 MPa. Pulled to 400 MPa, it has an offset yield of 304.0 MPa.

    # Turns stresses in MPa into readings, with $1 mm of slack that's over by 15 MPa.
    metal() {
      awk -v slack="$1" '{ s = $1; u = s < 15 ? 1 - s / 15 : 0
        printf "%g,%.7f\n", 20 * s, s / 4000 + (s > 300) * (s - 300) * 0.02475 + slack * (1 - u * u) }'
    }
    t() { tmp/main - --area 20 --length 50 "$@"; }

### Bugs, worst first
**1. A strain in `in / in` is read as inches, and the modulus doubles.**

    { echo 'Load (N),Strain (in / in)'; seq 0 5 400 | metal 0 | awk -F, '{ print $1 "," $2 / 50 }'; } | t

- Right: 200.0 GPa and 304.0 MPa, as `Strain (in/in)` gives (rule 8). Or else it stops the run, as
  `Strain mm / mm` does (rule 6). The heading can't mean a length.
- It did: 393.7 GPa and 308.0 MPa, with exit code 0. The only sign is `as in` in the Header row.
- `strain_in_in` does the same. So do `strain_in_per_in`, `Strain inch/in` and `Strain in./in` if
  they're chosen with `--extension-column`. Chosen, `strain_mm_per_mm` is read as mm, and gives about
  10,000 GPa. NOTES.md's "the known one that it ends with" allows those four, but no owner would.

**2. With a range, slack under 5% of the peak changes the answers if there was a preload.** Here the
sample is loaded, let off gradually, and then pulled. The slack is over by 3.75% of the peak.

    { seq 0 5 100; seq 95 -5 0; seq 5 5 400; } | metal 0.1 | t --modulus-range 30:90
    { seq 0 5 60; seq 55 -5 0; seq 5 5 400; } | metal 0.0005 | t --modulus-range 0:180

- Right: 200.0 GPa, 304.0 MPa and 400.0 MPa, which both give with `metal 0` (rule 1, and SPEC.md).
- It did: the first is withheld, since lines 7 to 19 come "before a steeper part of the curve". They
  are exactly straight, and well above the slack. The second gives 199.6 GPa with no warning, and
  with `metal 0.1` it's withheld for "too wide a gap between its readings".

**3. One reading after the break can withhold a brittle sample's results, and slack decides it.**

    { seq 0 5 300 | metal 0.1; echo 0,0; } | t
    { seq 0 5 300 | metal 0; echo 0,-0.001; } | t

- Right: 200.0 GPa, no yield and 300.0 MPa. Both give that without the last line, and so does the
  first with `metal 0` (rule 1). The curve is exactly straight up to the break, and then the gauge
  springs back to about zero.
- It did: exit code 1, with "no stretch is credibly straight. The steepest, on lines 30 to 59, comes
  before a steeper part of the curve, so it may be slack". There's no steeper part.
- The same happens to a sample that's unloaded back through its slack without breaking. It also
  happens to one that yields at 910 MPa, if its extensometer reads 0 once it's taken off at 0.9%.

### For the owner to decide
I saw each of these. The rules allow them, but they could hurt a user. All but the last exit with 0.
- **Units in a comment are missed, so a log in kN comes out 1,000 times too low.** That's so under
  `# Force (kN),Stroke (mm)`, `# Load(kN),Strain%`, `# Load (kN),Strain (mm/m)` or
  `# Load (kN) Extension (mm)`, where the report has no Header row to check. It's also so with
  `# kN,mm` under `Load,Extension`, and with `# Load (kN),Extension (mm)` above `load,extension`.
- **A coarse gauge can look perfect.** With the extension rounded to 0.01 mm, a reading every 48 MPa
  and a yield of 400 MPa, a metal of 200 GPa gives 240.0 GPa, with a standard error of 0.00%.
  README.md doesn't mention resolution.
- **A log that's cut short gets an ultimate strength,** though its load is still rising on the last
  line. `seq 0 5 400 | metal 0 | head -n 67 | t` gives 330.0 MPa, for 400.
- **A range above a first test's peak takes every figure from a second test in the file.** The
  second-test limit is settled, but a range is a new way to reach it.
- **An extensometer that freezes at 0.3% strain gives "never meets",** for a metal that yields.
- **A row that starts with `#Error,` or `#Num!,` is skipped as a comment.**
- **The limits in README.md still hold as it says.** A yield at 5% of the peak gave 5 GPa, for 200.
  Slack that reaches the stretch gave 178.2 GPa, for 199.4. A range of `100:103` gave 190.4 GPa. A
  spike after a break that took three steps gave 450 MPa, for 400.
- **A hold inside a range gets the results withheld for "too wide a gap between its readings",**
  though they're 5 MPa apart. That's with 1,000 readings at 100 MPa, and a range of `60:180`.

## 2027-01-06, of 70954a5
The code is as it was for the review above, so its three bugs are still open. I looked elsewhere:
3,000 made-up metals read at even steps of extension, with upper yield points, serrations, softening,
and breaks that ring or fade; 400 with reloads, at several offsets; and stray, repeated and stale
readings. For the reader, I tried rows of units, `#` as a cell, tabs, decimal commas, encodings,
links, pipes, a full disk, 20,000 columns and 500,000 notes. Nothing panicked, and the slowest run
that I timed took 6 s, under 300,000 comments. I had no real lab logs, and didn't check what
README.md calls proved.

The inputs use `metal` and `t` from above, and this, which is 200 GPa up to its yield at 200 MPa:

    # A reading every $1 mm, up to 50% strain. After yield, the slope is $2 MPa.
    hard() {
      seq 0 "$1" 25 | awk -v h="$2" '{ e = $1 / 50
        printf "%.2f,%s\n", 20 * (e < 0.001 ? 200000 * e : 200 + h * (e - 0.001)), $1 }'
    }

### Bugs, worst first
**4. With only a reading or two up to yield, the hardening is reported as the modulus.**

    hard 0.05 1300 | t
    hard 0.025 600 | t

- Right: results withheld, since there are too few readings to show an early straight stretch (rule
  2, and SPEC.md). `hard 0.04 1300` and `hard 0.02 600` are withheld, and with steps of 0.002 both
  give 200.0 GPa. README.md excuses a yield under about 7% of the peak. These are at 24% and 40%,
  with no noise or slack, and both logs start at zero and show the steep rise.
- It did: exit code 0 for both. The first gives 1.300 GPa, a standard error of 0.00% and "the curve
  never meets the 0.2% offset line". The second gives 0.6028 GPa, from a "straight stretch" of 100.0
  to 391.7 MPa that has the knee inside it. Zero strain is put at -7.6 and -16.5 mm.
- The first gives the same with `--modulus-range 300:700`. Of the 3,000 metals, 22 did this, and all
  of those harden in a straight line.

**5. A row of units is dropped if a counter's unit is `#`, so kN is read as N.**

    { echo 'Point,Load,Extension'; echo '#,kN,mm'
      seq 0 5 400 | metal 0 | awk -F, '{ print NR "," $1 / 1000 "," $2 }'; } | t

- Right: 200.0 GPa, 304.0 MPa and 400.0 MPa, as `(#),kN,mm` and `-,kN,mm` give, or else a stop.
  Another column mustn't change the figures (rule 8). NOTES.md lets a comment's units go unseen, but
  this is the export's own row of units, with as many cells as the header. And a lone `#` is taken
  for a cell in the header `#,Load (kN),Extension (mm)`.
- It did: 0.2000 GPa, 0.3040 MPa and 0.4000 MPa, with exit code 0 and `"Load" as N` in the Header
  row. Under `Load (N)` it does the same, where `(#),kN,mm` stops the run for disagreeing.

### For the owner to decide
I saw each of these. The rules allow them, but they could hurt a user. All but the last exit with 0.
- **A brittle sample gets a yield if the logger smooths the break,** so that the load falls by under
  5% of the peak at each reading while the extension jumps. This gives 272.1 MPa, though the curve is
  straight up to its break at 300. It fits NOTES.md's rule for the break, but not README.md's "The
  fall in load at the break doesn't count".

      { seq 0 5 300 | metal 0; seq 99 | awk '{ k = exp(-$1 / 15); print 6000 * k "," 1.075 - k }'; } | t

- **One stray load at the crossing sets the yield,** even if it's under the peak.
  `seq 0 5 400 | metal 0 | sed '62s/^[0-9]*/7800/' | t` gives 387.8 MPa, for 304.0.
- **A header behind `#` and a tab is read one column over, if each row ends with a tab.** Under
  `Load (N)`, `Extension (mm)` and `Time (s)`, the extension was read as the load, and the time as the
  extension. That gave a strength of 0.1288 MPa, for 400, and the Header row looked right. Such a
  file could also mean a column called `#` and an empty last one.
- **A plain log with its two columns swapped gets figures:** 0.000003125 GPa, for 200.
- **A remark can displace a good header.** `# load cell 5, extension gauge 2`, just under
  `# Load (N),Extension (mm)`, stops the run for a unit that isn't supported.
