// Reads a pull test's log, which is a table of loads and extensions.
part columns, comments, header, preamble, column_units

import csv
import unicode
import ./unit { Quantity, Unit }

// Loads and extensions are whole numbers of very small units, so that subtracting one reading from
// another is exact, and slack cancels without leaving a rounding error.
pub const load_steps_per_newton = 1e6
pub const extension_steps_per_mm = 1e9

// An F64 holds every whole number up to this exactly. It's a billion newtons, or a kilometer.
const max_steps = 1_000_000_000_000_000

pub type Steps = Int where -max_steps <= it <= max_steps
pub data Reading { line: Int, load: Steps, extension: Steps }

// A column's heading as it's written, and the unit that its numbers were read in.
pub data Label { heading: Text, unit: Unit }

// How the log's header was understood.
pub data Legend { line: Int, load: Label, extension: Label }

// `legend` is none if the log has no header.
pub data PullLog { readings: List<Reading>, legend: Legend? }

pub type DecimalMark = point | comma

// With decimal commas a point is refused, since 1.600 may mean 1600.
fn DecimalMark.number_in(self, cell: Str) -> F64? {
  match self {
    :point => cell.trim().to_float()
    :comma => if cell.has('.') { none } else { cell.trim().replace(",", ".").to_float() }
  }
}

// What the user said about the log. A column that's named here replaces the usual names.
pub data Format {
  load_column: Text? = none,
  extension_column: Text? = none,
  mark: DecimalMark = :point,
}

fn Format.chosen(self, quantity: Quantity) -> Str? {
  match quantity {
    :load => @load_column
    :extension => @extension_column
  }
}

fn Format.has_choice(self) -> Bool { @load_column is not none or @extension_column is not none }

// What's wrong with the log, in words for the user.
pub data InvalidLog { message: Text }

// A line of the log, and its number.
type Row { line: Int, text: Str }

// The columns, and how many steps there are to one of each column's unit.
type Layout { columns: Columns, load_scale: F64, extension_scale: F64 }

fn invalid_line(line: Int, message: Str) -> InvalidLog {
  InvalidLog { message: "line {line}: {message}" }
}

fn unsupported_unit(line: Int, heading: Str) -> InvalidLog {
  invalid_line(line, "the unit of \"{heading}\" isn't supported")
}

// `length` is the sample's, in mm.
fn steps_per_unit(used: Unit, length: F64) -> F64 {
  steps = used.size * match used.quantity {
    :load => load_steps_per_newton
    :extension => extension_steps_per_mm
  }

  if used.is_strain { steps * length } else { steps }
}

fn Heading.read(self, row: [Text], line: Int, mark: DecimalMark, scale: F64) -> Steps {
  cell = row[@position].trim()
  number = mark.number_in(cell) else {
    hint = if mark == :comma { " with a decimal comma" } else { "" }
    fail invalid_line(line, "the {@quantity.name} \"{cell}\" isn't a number{hint}")
  }

  (number * scale).round().to_int(-max_steps, max_steps)
    else fail invalid_line(line, "the {@quantity.name} {cell} is out of range")
}

fn Layout.read(self, row: Row) -> Reading {
  (line, cells) = (row.line, row.cells(@columns.separator))
  if cells.size != @columns.cell_count {
    fail invalid_line(line, "expected {@columns.cell_count} cells, but found {cells.size}")
  }

  Reading {
    line,
    load: @columns.load.read(cells, line, @columns.mark, @load_scale),
    extension: @columns.extension.read(cells, line, @columns.mark, @extension_scale),
  }
}

// A row is always one line, so that the report can name readings by their line numbers.
fn Row.cells(self, separator: csv.Separator) -> List<Text> {
  var rows = csv.rows(@text.trim_suffix("\r"), separator) catch e {
    fail invalid_line(@line, "{e.kind.message()}")
  }

  rows.pop() else []
}

// Returns the first line that isn't blank or a comment.
fn first_row(body: Str) -> Row? {
  var line = 0
  for text in body.split('\n') {
    line += 1
    if not is_blank_or_comment(text) { return Row { line, text } }
  }

  none
}

// Reads every row from line `first` on.
fn Layout.read_rows(self, body: Str, first: Int) -> List<Reading> {
  spec lines = body.split('\n').remaining()
  claim if succeeds {
    every at, text in lines {
      if at + 1 >= first and not is_blank_or_comment(text) {
        any reading in result { reading.line == at + 1 }
      }
    }
  }

  var readings = List<Reading>(), line = 0
  for text in body.split('\n') {
    line += 1
    if line < first { continue }
    row = Row { line, text }
    if is_blank_or_comment(text) { check_comment(row) } else { readings.push(@read(row)) }
  }

  readings
}

fn no_readings() -> InvalidLog { InvalidLog { message: "the log has no readings" } }

// The readings are in the log's order. It fails unless there's at least one. `length` is the
// sample's, in mm, which turns a strain into an extension.
pub fn parse(text: Str, length: F64, format: Format = Format {}) -> PullLog {
  // No line that would pass as a reading is lost, whether it's above the header or below it.
  claim if succeeds {
    unmarked = text.trim_prefix("\u{feff}")
    format.find_columns(unmarked) returns named
      and every at, content in unmarked.split('\n').remaining() {
        row = Row { line: at + 1, text: content }
        if named.has_numbers(row) and not is_blank_or_comment(content) {
          row.line == named.header_line
            or named.as_unit_row(row) is not none
            or any reading in result.readings { reading.line == row.line }
        }
      }
  }

  body = text.trim_prefix("\u{feff}")
  columns = format.find_columns(body)
  preamble = columns.preamble(body)
  (load_unit, extension_unit) =
    (preamble.unit_of(columns.load), preamble.unit_of(columns.extension))

  // A row with an error may look like a comment above the first reading too.
  for remark in preamble.remarks {
    if columns.is_under_header(remark.line) { check_comment(remark) }
  }

  layout = Layout {
    columns,
    load_scale: steps_per_unit(load_unit, length),
    extension_scale: steps_per_unit(extension_unit, length),
  }

  legend = columns.header_line.map(line => Legend {
    line,
    load: Label { heading: columns.load.text, unit: load_unit },
    extension: Label { heading: columns.extension.text, unit: extension_unit },
  })

  PullLog { readings: layout.read_rows(body, preamble.first_reading), legend }
}
