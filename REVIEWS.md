# Reviews

## 2027-01-06, of 84eb5c5
I ran the built program on 4,000 made-up metals, with and without a range, varying the slack, noise,
resolution and rate of readings. I also tried preloads, holds, unloading, an extensometer that's
taken off, odd headings, numbers and ranges, a log twice over or cut short, `--curve` piped back in,
and a million readings. Nothing panicked, and no run took over about 3 s. I had no real lab logs.

The inputs below use these two shell functions. The metal has a modulus of 200 GPa and is straight
up to 300 MPa. Pulled to 400 MPa, it has an offset yield of 304.0 MPa.

    # Turns stresses in MPa into readings, with $1 mm of slack that's over by 15 MPa.
    metal() {
      awk -v slack="$1" '{ s = $1; u = s < 15 ? 1 - s / 15 : 0
        printf "%g,%.7f\n", 20 * s, s / 4000 + (s > 300) * (s - 300) * 0.02475 + slack * (1 - u * u) }'
    }
    t() { tmp/main - --area 20 --length 50 "$@"; }

### Bugs, worst first
**1. A strain in `in / in` is read as inches, and the modulus doubles.**

    { echo 'Load (N),Strain (in / in)'; seq 0 5 400 | metal 0 | awk -F, '{ print $1 "," $2 / 50 }'; } | t

- Right: 200.0 GPa and 304.0 MPa, as `Strain (in/in)` gives (rule 8). Or else it stops the run, as
  `Strain mm / mm` does (rule 6). The heading can't mean a length.
- It did: 393.7 GPa and 308.0 MPa, with exit code 0. The only sign is `as in` in the Header row.
- `strain_in_in` does the same. So do `strain_in_per_in`, `Strain inch/in` and `Strain in./in` if
  they're chosen with `--extension-column`. Chosen, `strain_mm_per_mm` is read as mm, and gives about
  10,000 GPa. NOTES.md's "the known one that it ends with" allows those four, but no owner would.

**2. With a range, slack under 5% of the peak changes the answers if there was a preload.** Here the
sample is loaded, let off gradually, and then pulled. The slack is over by 3.75% of the peak.

    { seq 0 5 100; seq 95 -5 0; seq 5 5 400; } | metal 0.1 | t --modulus-range 30:90
    { seq 0 5 60; seq 55 -5 0; seq 5 5 400; } | metal 0.0005 | t --modulus-range 0:180

- Right: 200.0 GPa, 304.0 MPa and 400.0 MPa, which both give with `metal 0` (rule 1, and SPEC.md).
- It did: the first is withheld, since lines 7 to 19 come "before a steeper part of the curve". They
  are exactly straight, and well above the slack. The second gives 199.6 GPa with no warning, and
  with `metal 0.1` it's withheld for "too wide a gap between its readings".

**3. One reading after the break can withhold a brittle sample's results, and slack decides it.**

    { seq 0 5 300 | metal 0.1; echo 0,0; } | t
    { seq 0 5 300 | metal 0; echo 0,-0.001; } | t

- Right: 200.0 GPa, no yield and 300.0 MPa. Both give that without the last line, and so does the
  first with `metal 0` (rule 1). The curve is exactly straight up to the break, and then the gauge
  springs back to about zero.
- It did: exit code 1, with "no stretch is credibly straight. The steepest, on lines 30 to 59, comes
  before a steeper part of the curve, so it may be slack". There's no steeper part.
- The same happens to a sample that's unloaded back through its slack without breaking. It also
  happens to one that yields at 910 MPa, if its extensometer reads 0 once it's taken off at 0.9%.

### For the owner to decide
I saw each of these. The rules allow them, but they could hurt a user. All but the last exit with 0.
- **Units in a comment are missed, so a log in kN comes out 1,000 times too low.** That's so under
  `# Force (kN),Stroke (mm)`, `# Load(kN),Strain%`, `# Load (kN),Strain (mm/m)` or
  `# Load (kN) Extension (mm)`, where the report has no Header row to check. It's also so with
  `# kN,mm` under `Load,Extension`, and with `# Load (kN),Extension (mm)` above `load,extension`.
- **A coarse gauge can look perfect.** With the extension rounded to 0.01 mm, a reading every 48 MPa
  and a yield of 400 MPa, a metal of 200 GPa gives 240.0 GPa, with a standard error of 0.00%.
  README.md doesn't mention resolution.
- **A log that's cut short gets an ultimate strength,** though its load is still rising on the last
  line. `seq 0 5 400 | metal 0 | head -n 67 | t` gives 330.0 MPa, for 400.
- **A range above a first test's peak takes every figure from a second test in the file.** The
  second-test limit is settled, but a range is a new way to reach it.
- **An extensometer that freezes at 0.3% strain gives "never meets",** for a metal that yields.
- **A row that starts with `#Error,` or `#Num!,` is skipped as a comment.**
- **The limits in README.md still hold as it says.** A yield at 5% of the peak gave 5 GPa, for 200.
  Slack that reaches the stretch gave 178.2 GPa, for 199.4. A range of `100:103` gave 190.4 GPa. A
  spike after a break that took three steps gave 450 MPa, for 400.
- **A hold inside a range gets the results withheld for "too wide a gap between its readings",**
  though they're 5 MPa apart. That's with 1,000 readings at 100 MPa, and a range of `60:180`.
