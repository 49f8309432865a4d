// One steel bar's log and report, which most tests of the command start from. Its area is 20 mm²
// and its length is 50 mm.

// Puts each word on a line of its own.
pub fn rows(readings: Str) -> Text { readings.words().map(reading => "{reading}\n").join("") }

// These 11 lines are straight up to 400 MPa. Loads are in N and extensions in mm.
pub const straight_part: Text = rows(
  "0,0 800,0.0101 1600,0.0199 2400,0.0301 3200,0.04 4000,0.0499 4800,0.0601 5600,0.07 6400,0.0799 "
    + "7200,0.0901 8000,0.1"
)

// The bar then yields, peaks at 470 MPa, and is about to break on line 19.
pub const up_to_break: Text =
  straight_part + rows("8100,0.15 8200,0.25 8300,0.35 8400,0.5 9000,2 9400,5 9000,7 8600,8")

pub const bar_log: Text = up_to_break + "0,8.2\n"

// The same readings as a testing machine exports them, with the crosshead's travel beside them.
pub const exported_bar: Str = embed "../examples/export.csv"

// The parts of a report that vary.
pub data Report {
  modulus: Text,
  offset_yield: Text,
  ultimate: Text,
  range: Text? = none,
  stretch: Text,
  error: Text,
  zero: Text,
  yield_lines: Text?,
  peak_line: Int,
  header: Text? = none,
}

pub fn Report.text(self) -> Text {
  var text = """
    Modulus            {@modulus} GPa
    Offset yield       {@offset_yield}
    Ultimate strength  {@ultimate} MPa


    """
  if @range is some(range) { text.add("Modulus range      {range} MPa\n") }
  text.add("Straight stretch   {@stretch} MPa\n")
  text.add("Standard error     {@error} of the modulus\n")
  text.add("Zero strain        at an extension of {@zero} mm\n")
  if @yield_lines is some(lines) { text.add("Yield              {lines}\n") }
  text.add("Peak               line {@peak_line}\n")
  if @header is some(header) { text.add("Header             {header}\n") }
  text
}

// The report on `bar_log`, with this many lines above its readings.
pub fn bar_report(above: Int = 0, take header: Text? = none) -> Report {
  Report {
    modulus: "200.2",
    offset_yield: "407.6 MPa at 0.2% offset",
    ultimate: "470.0",
    stretch: "lines {above + 5} to {above + 9}: 5 readings, from 160.0 to 320.0",
    error: "0.30%",
    zero: "0.00004",
    yield_lines: "between lines {above + 12} and {above + 13}",
    peak_line: above + 17,
    header,
  }
}

// Writes each reading of a plain log again, from its load and its extension.
pub fn rewritten(plain: Str, row: fn(F64, F64) -> Text) -> Text {
  var text = ""
  for line in plain.lines() {
    [load, extension] = line.split(',').filter_map(cell => cell.to_float()) else panic("a bad row")
    text.add("{row(load, extension)}\n")
  }

  text
}

pub fn in_kilonewtons(plain: Str) -> Text { rewritten(plain, (load, mm) => "{load / 1000.0},{mm}") }
