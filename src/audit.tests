// Checks a report as a doubting user would, from the log's text and the lines that the report
// names. It shares no code with the program, so that one slip can't change both.

// The log has loads in N and extensions in mm, separated by commas.
pub data Audit { log: Text, area: F64, length: F64, offset: F64, report: Text }

data Row { line: Int, strain: F64, stress: F64 }

// stress = intercept + slope × strain. `error` is the slope's standard error, as a share of it.
data Regression { intercept: F64, slope: F64, error: F64 }

const punctuation = ascii_set(":%")

fn Audit.rows(self) -> List<Row> {
  var rows = List<Row>()
  for at, text in @log.lines() {
    (left, some(right)) = text.cut(',') else continue
    load = left.to_float() else continue
    extension = right.to_float() else continue
    rows.push(Row { line: at + 1, strain: extension / @length, stress: load / @area })
  }

  rows
}

// The words that are numbers, in the report's row that has this label.
fn Audit.printed(self, label: Str) -> List<Text> {
  row = @report.lines().first_where(line => line.starts_with(label)) else panic("no row {label}")
  row.words()
    .map(word => "{word.trim_chars(punctuation)}")
    .filter(word => word.to_float() is not none)
}

fn line_number(word: Str) -> Int { word.to_int() else panic("{word} isn't a line number") }

// Whether the value is what was printed, to half of the last digit.
fn rounds_to(value: F64, printed: Str) -> Bool {
  places = (printed.cut('.').1 else "").size
  value.is_near(printed.to_float() else F64.nan(), 0.5001 * 0.1.powi(places))
}

// Least squares on at most 20 averaged points, as README.md describes.
fn regression(rows: [Row]) -> Regression {
  count = min(rows.size, 20)
  means = List.filled_by(count, i => {
    group = rows[i * rows.size / count..(i + 1) * rows.size / count]
    (group.sum(row => row.strain) / F64(group.size), group.sum(row => row.stress) / F64(group.size))
  })

  n = F64(count)
  (x, y) = (means.sum(mean => mean.0), means.sum(mean => mean.1))
  spread = means.sum(mean => mean.0 * mean.0) - x * x / n
  slope = (means.sum(mean => mean.0 * mean.1) - x * y / n) / spread
  intercept = (y - slope * x) / n
  squares = means.sum(mean => (mean.1 - intercept - slope * mean.0).powi(2))
  Regression { intercept, slope, error: (squares / (n - 2.0) / spread).sqrt() / slope }
}

// The readings from one printed line number to another, both of which have to be readings.
fn Audit.rows_between(self, first: Str, last: Str) -> List<Row> {
  (from, to) = (line_number(first), line_number(last))
  rows = @rows().filter(row => from <= row.line <= to)
  expect rows.first()?.line == from and rows.last()?.line == to
  rows
}

fn Audit.stretch(self) -> List<Row> {
  named = @printed("Straight stretch")
  @rows_between(named[0], named[1])
}

// The two readings that the yield is between, or no readings if there's no yield.
fn Audit.yield_rows(self) -> List<Row> {
  if not @report.contains("between lines") { return [] }
  named = @printed("Yield")
  @rows_between(named[0], named[1])
}

fn Audit.peak(self) -> Row {
  @rows().min_by(row => -row.stress) else panic("the log is empty")
}

pub fn Audit.expect_figures(self) {
  stretch = @stretch()
  [_, _, count, low, high] = @printed("Straight stretch") else panic("a number is missing")
  expect count == "{stretch.size}"
  expect rounds_to(stretch[0].stress, low) and rounds_to(stretch[stretch.size - 1].stress, high)

  line = regression(stretch)
  expect rounds_to(line.slope / 1000.0, @printed("Modulus")[0])
  expect rounds_to(line.error * 100.0, @printed("Standard error")[0])
  expect rounds_to(-line.intercept / line.slope * @length, @printed("Zero strain")[0])

  expect @printed("Peak") == ["{@peak().line}"]
  expect rounds_to(@peak().stress, @printed("Ultimate strength")[0])
  @expect_yield(line)
}

fn Audit.expect_yield(self, line: Regression) {
  intercept = line.intercept - line.slope * @offset
  named = @printed("Yield")
  if @report.contains("looked for") {
    expect named[0] == @printed("Straight stretch")[1]
    is_short =
      @rows_between(named[0], named[1]).map(row => row.stress > intercept + line.slope * row.strain)
    for at in 0..is_short.size - 2 { expect is_short[at..at + 3].has(true) }
    expect @report.contains(if is_short.has(false) { "doesn't stay past" } else { "never meets" })
    return
  }

  [before, after] = @rows_between(named[0], named[1]) else panic("a crossing is between neighbors")
  confirming = @rows().filter(row => row.line >= after.line).first_items(3)
  expect confirming.count(row => row.stress <= intercept + line.slope * row.strain + 1e-6) == 3

  is_close = (after.strain - before.strain).abs() <= max(0.005, @offset) + 1e-12
  expect @report.contains(if is_close { "between lines" } else { "too far apart" })
  if not is_close { return }

  // Where the line through the two readings meets the offset line.
  step_slope = (after.stress - before.stress) / (after.strain - before.strain)
  strain = (before.stress - step_slope * before.strain - intercept) / (line.slope - step_slope)
  expect before.strain - 1e-12 <= strain <= after.strain + 1e-12
  expect rounds_to(intercept + line.slope * strain, @printed("Offset yield")[0])
}

// Checks what `--curve` printed against the log and the report.
pub fn Audit.expect_curve(self, table_text: Str) {
  (rows, peak, stretch, yield_rows) = (@rows(), @peak(), @stretch(), @yield_rows())
  least_loaded = peak.stress / 20.0 - 1e-9  // A load of exactly 5% counts, however it rounds here.
  loaded = rows[rows.find_where(row => row.stress >= least_loaded) else 0..]
  line = regression(stretch)
  printed = table_text.lines()[1..]
  expect printed.size == loaded.size
  for at, row in loaded {
    [number, strain, stress, used_for] = printed[at].split(',').list() else panic("a bad row")
    expect number == "{row.line}" and rounds_to(row.stress, stress)
    expect rounds_to(row.strain + line.intercept / line.slope, strain)
    expect used_for.contains("modulus") == stretch.has(row)
    expect used_for.contains("yield") == yield_rows.has(row)
    expect used_for.contains("peak") == (row == peak)
  }
}

// Checks that the report's stretch is the one that a range sets, by walking the log up and back.
pub fn Audit.expect_range(self, low: F64, high: F64) {
  [printed_low, printed_high] = @printed("Modulus range") else panic("a number is missing")
  expect rounds_to(low, printed_low) and rounds_to(high, printed_high)

  // A stress that's exactly at a limit counts, however it rounds here.
  (rows, peak) = (@rows(), @peak())
  first_loaded = rows.find_where(row => row.stress >= peak.stress / 20.0 - 1e-9) else 0
  var last = first_loaded
  while rows[last] != peak and rows[last + 1].stress <= high + 1e-9 { last += 1 }
  var first = last
  while first > first_loaded and rows[first - 1].stress >= max(low, peak.stress / 20.0) - 1e-9 {
    first -= 1
  }

  expect @stretch() == rows[first..last + 1]
  expect @stretch().all(row => low - 1e-9 <= row.stress <= high + 1e-9)
}
