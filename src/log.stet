// Reads a pull test's log, which is a table of loads and extensions.
import csv

// Loads and extensions are whole numbers of very small units, so that subtracting one reading from
// another is exact, and slack cancels without leaving a rounding error.
pub const load_steps_per_newton = 1e6
pub const extension_steps_per_mm = 1e9

// An F64 holds every whole number up to this exactly. It's a billion newtons, or a kilometer.
const max_steps = 1_000_000_000_000_000

pub type Steps = Int where -max_steps <= it <= max_steps
pub data Reading { line: Int, load: Steps, extension: Steps }

// What's wrong with the log, in words for the user.
pub data InvalidLog { message: Text }

// A column's heading starts with one of its quantity's `headings`. If a log has several of them,
// the one that's listed first is used.
table Quantity | headings: Str                       | usual_unit: Str {
  load         | "load force"                        | "N"
  extension    | "extension elongation displacement" | "mm"
}

table steps_per_unit(quantity: Quantity, unit: Str) -> F64? {
  :load      | "n"                             => load_steps_per_newton
  :load      | "kn"                            => load_steps_per_newton * 1000.0
  :extension | "mm"                            => extension_steps_per_mm
  :extension | "um" or "\u{b5}m" or "\u{3bc}m" => extension_steps_per_mm / 1000.0
  _          | _                               => none
}

type Column { quantity: Quantity, position: Size, steps_per_unit: F64 }
type Layout { cell_count: Size, load: Column, extension: Column }

const around_unit = ascii_set(" _()[]/")

fn invalid_line(line: Int, message: Str) -> InvalidLog {
  InvalidLog { message: "line {line}: {message}" }
}

// Returns the unit in a heading such as "Load (kN)", which is empty if it gives none. Returns none
// if the heading's first word isn't `name`.
fn unit_in(heading: Str, name: Str) -> Text? {
  lower = heading.trim().lower_ascii()
  rest = try lower.strip_prefix(name)
  if rest.get(0) is some(next) and not around_unit.has(next) { return none }
  rest.trim_chars(around_unit)
}

fn find_column(header: [Text], quantity: Quantity, line: Int) -> Column {
  for name in quantity.headings.words() {
    var found: Column? = none
    for position, heading in header {
      unit = unit_in(heading, name) else continue
      if found is not none { fail invalid_line(line, "two columns are called {name}") }
      known_unit = if unit.is_empty() { quantity.usual_unit.lower_ascii() } else { unit }
      steps = steps_per_unit(quantity, known_unit)
        else fail invalid_line(line, "the unit of \"{heading.trim()}\" isn't supported")
      found = Column { quantity, position, steps_per_unit: steps }
    }

    if found is some(column) { return column }
  }

  fail invalid_line(line, "expected two numbers, or a header with a column called {quantity.name}")
}

fn layout_of(header: [Text], line: Int) -> Layout {
  Layout {
    cell_count: header.size,
    load: find_column(header, :load, line),
    extension: find_column(header, :extension, line),
  }
}

fn Column.read(self, row: [Text], line: Int) -> Steps {
  cell = row[@position].trim()
  number =
    cell.to_float() else fail invalid_line(line, "the {@quantity.name} \"{cell}\" isn't a number")
  (number * @steps_per_unit).round().to_int(-max_steps, max_steps)
    else fail invalid_line(line, "the {@quantity.name} {cell} is out of range")
}

fn Layout.read(self, row: [Text], line: Int) -> Reading {
  if row.size != @cell_count {
    fail invalid_line(line, "expected {@cell_count} cells, but found {row.size}")
  }

  Reading { line, load: @load.read(row, line), extension: @extension.read(row, line) }
}

// What a spreadsheet writes in a cell that it has no value for.
const cell_errors = "#N/A #DIV/0! #VALUE! #REF! #NUM! #NAME? #NULL!"
const separators = ascii_set(",;\t|")

// A line that starts with # isn't a comment if it may hide a reading. That's so if its first cell
// is a spreadsheet's error, or if it holds a lone CR, which some programs take for the end of a
// line.
fn is_blank_or_comment(line: Str) -> Bool {
  content = line.trim()
  if not content.starts_with("#") { return content.is_empty() }
  first_cell = content[..content.find_in(separators) else content.size].trim()
  not content.has('\r') and not cell_errors.words().has(first_cell)
}

// A row is always one line, so that the report can name readings by their line numbers.
fn cells_of(text: Str, separator: csv.Separator, line: Int) -> List<Text> {
  var rows = csv.rows(text, separator) catch e { fail invalid_line(line, "{e.kind.message()}") }
  rows.pop() else []
}

// Returns the log's readings in order. It fails unless there's at least one.
pub fn parse(text: Str) -> List<Reading> {
  var readings = List<Reading>(), layout: Layout? = none, separator: csv.Separator = ','
  var line = 0
  for raw_line in text.trim_prefix("\u{feff}").split('\n') {
    line += 1
    if is_blank_or_comment(raw_line) { continue }
    content = raw_line.trim_suffix("\r")
    if layout is none { separator = csv.guess_separator(content) }
    row = cells_of(content, separator, line)
    if layout is none and row.size == 2 and row.all(cell => cell.trim().to_float() is not none) {
      layout = layout_of(["load", "extension"], line)
    }

    if layout is some(known) {
      readings.push(known.read(row, line))
    } else {
      layout = layout_of(row, line)
    }
  }

  if readings.is_empty() { fail InvalidLog { message: "the log has no readings" } }
  readings
}
