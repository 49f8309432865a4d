// Reads a pull test's log, which is a table of loads and extensions.
part columns, header

import csv
import unicode
import ./unit { Quantity, Unit }

// Loads and extensions are whole numbers of very small units, so that subtracting one reading from
// another is exact, and slack cancels without leaving a rounding error.
pub const load_steps_per_newton = 1e6
pub const extension_steps_per_mm = 1e9

// An F64 holds every whole number up to this exactly. It's a billion newtons, or a kilometer.
const max_steps = 1_000_000_000_000_000

pub type Steps = Int where -max_steps <= it <= max_steps
pub data Reading { line: Int, load: Steps, extension: Steps }

// A column's heading as it's written, and the unit that its numbers were read in.
pub data Label { heading: Text, unit: Unit }

// How the log's header was understood.
pub data Legend { line: Int, load: Label, extension: Label }

// `legend` is none if the log has no header.
pub data PullLog { readings: List<Reading>, legend: Legend? }

pub type DecimalMark = point | comma

// With decimal commas a point is refused, since 1.600 may mean 1600.
fn DecimalMark.number_in(self, cell: Str) -> F64? {
  match self {
    :point => cell.trim().to_float()
    :comma => if cell.has('.') { none } else { cell.trim().replace(",", ".").to_float() }
  }
}

// What the user said about the log. A column that's named here replaces the usual names.
pub data Format {
  load_column: Text? = none,
  extension_column: Text? = none,
  mark: DecimalMark = :point,
}

fn Format.chosen(self, quantity: Quantity) -> Str? {
  match quantity {
    :load => @load_column
    :extension => @extension_column
  }
}

fn Format.has_choice(self) -> Bool { @load_column is not none or @extension_column is not none }

// What's wrong with the log, in words for the user.
pub data InvalidLog { message: Text }

// A line of the log, and its number.
type Row { line: Int, text: Str }

// The columns, and how many steps there are to one of each column's unit.
type Layout { columns: Columns, load_scale: F64, extension_scale: F64 }

fn invalid_line(line: Int, message: Str) -> InvalidLog {
  InvalidLog { message: "line {line}: {message}" }
}

fn unsupported_unit(line: Int, heading: Str) -> InvalidLog {
  invalid_line(line, "the unit of \"{heading}\" isn't supported")
}

// Returns the unit that the column's numbers are in.
fn Heading.unit_with(self, rows: [UnitRow], header_line: Int, has_notes: Bool) -> Unit {
  given = @unit else rows.first()?.unit_of(@quantity)
  if @quantity == :extension and has_other_ratio(@text, given) {
    fail unsupported_unit(header_line, @text)
  }

  for row in rows {
    below = row.unit_of(@quantity)
    if given == below { continue }
    other = if @unit is none {
      "line {rows[0].line} gives {rows[0].unit_of(@quantity).symbol}"
    } else {
      "the heading is \"{@text}\""
    }

    fail invalid_line(row.line, "the unit here is {below.symbol}, but {other}")
  }

  // A note may give the unit, so under notes a name doesn't imply one.
  implied = if has_notes { none } else { @implied_unit() }
  given
    else implied
    else fail invalid_line(
      header_line,
      "the column \"{@text}\" needs a unit, in its heading or in a row under it",
    )
}

// Fails at the first of these comments that mentions a unit of load other than the usual one.
fn check_mentions(comments: [Row]) {
  for comment in comments {
    for word in words_in(comment.text) {
      if Quantity.load.unit_called(word) is some(other) and other != Quantity.load.usual_unit {
        fail invalid_line(
          comment.line,
          "this comment mentions {other.symbol}, but the load has no unit. Give the log a header "
            + "with units, such as \"Load ({other.symbol}),Extension (mm)\"",
        )
      }
    }
  }
}

// `length` is the sample's, in mm.
fn steps_per_unit(used: Unit, length: F64) -> F64 {
  steps = used.size * match used.quantity {
    :load => load_steps_per_newton
    :extension => extension_steps_per_mm
  }

  if used.is_strain { steps * length } else { steps }
}

fn Heading.read(self, row: [Text], line: Int, mark: DecimalMark, scale: F64) -> Steps {
  cell = row[@position].trim()
  number = mark.number_in(cell) else {
    hint = if mark == :comma { " with a decimal comma" } else { "" }
    fail invalid_line(line, "the {@quantity.name} \"{cell}\" isn't a number{hint}")
  }

  (number * scale).round().to_int(-max_steps, max_steps)
    else fail invalid_line(line, "the {@quantity.name} {cell} is out of range")
}

fn Layout.read(self, row: Row) -> Reading {
  (line, cells) = (row.line, row.cells(@columns.separator))
  if cells.size != @columns.cell_count {
    fail invalid_line(line, "expected {@columns.cell_count} cells, but found {cells.size}")
  }

  Reading {
    line,
    load: @columns.load.read(cells, line, @columns.mark, @load_scale),
    extension: @columns.extension.read(cells, line, @columns.mark, @extension_scale),
  }
}

// What a spreadsheet writes in a cell that it has no value for.
const cell_errors = "#N/A #DIV/0! #VALUE! #REF! #NUM! #NAME? #NULL!"
const separators = ascii_set(",;\t|")

// A line that starts with # isn't a comment if it may hide a reading. That's so if its first cell
// is a spreadsheet's error, or if it holds a lone CR, which some programs take for the end of a
// line.
fn is_blank_or_comment(line: Str) -> Bool {
  content = line.trim()
  if not content.starts_with("#") { return content.is_empty() }
  first_cell = content[..content.find_in(separators) else content.size].trim()
  not content.has('\r') and not cell_errors.words().has(first_cell)
}

// Spreadsheets have too many errors to list, in too many languages. So among the readings, a
// comment isn't trusted if it has several cells, and the first is a # joined to one word in
// capitals.
fn may_be_a_row(comment: Str) -> Bool {
  content = comment.trim()
  end = content.find_in(separators) else return false
  word = content[..end].trim().trim_prefix("#")
  word.get(0) is some('A'..='Z' | '#' | 0x80..=0xff)
    and not word.bytes.any(byte => byte is 'a'..='z' | ' ')
}

// A row is always one line, so that the report can name readings by their line numbers.
fn Row.cells(self, separator: csv.Separator) -> List<Text> {
  var rows = csv.rows(@text.trim_suffix("\r"), separator) catch e {
    fail invalid_line(@line, "{e.kind.message()}")
  }

  rows.pop() else []
}

// Returns the first line below line `after` that isn't blank or a comment.
fn first_row(body: Str, after: Int) -> Row? {
  spec lines = body.split('\n').remaining()
  claim if result is some(row) {
    1 <= row.line <= lines.size and row.text == lines[row.line - 1]
  }

  var line = 0
  for text in body.split('\n') {
    invariant 0 <= line <= lines.size and _rest.remaining() == lines[line..]

    line += 1
    if line > after and not is_blank_or_comment(text) { return Row { line, text } }
  }

  none
}

// Returns every line above line `end`.
fn lines_above(body: Str, end: Int) -> List<Row> {
  var rows = List<Row>()
  for text in body.split('\n') {
    if rows.size + 1 >= end { break }
    rows.push(Row { line: rows.size + 1, text })
  }

  rows
}

// Reads every row below the header, but for the rows of units. `units_line` is the one with no #.
fn Layout.read_rows(self, body: Str, header_line: Int, units_line: Int?) -> List<Reading> {
  spec lines = body.split('\n').remaining()
  claim if succeeds {
    every at, text in lines {
      if at + 1 > header_line and at + 1 != units_line and not is_blank_or_comment(text) {
        any reading in result { reading.line == at + 1 }
      }
    }
  }

  var readings = List<Reading>(), line = 0
  for text in body.split('\n') {
    invariant 0 <= line <= lines.size and _rest.remaining() == lines[line..]

    line += 1
    if line <= header_line or line == units_line { continue }
    if not is_blank_or_comment(text) {
      readings.push(@read(Row { line, text }))
    } else if may_be_a_row(text) {
      if readings.is_empty() and @columns.units_in_any(Row { line, text }) is not none { continue }
      fail invalid_line(line, "this may be a row with an error. If not, put a space after the #")
    }
  }

  readings
}

fn no_readings() -> InvalidLog { InvalidLog { message: "the log has no readings" } }

// The readings are in the log's order. It fails unless there's at least one. `length` is the
// sample's, in mm, which turns a strain into an extension.
pub fn parse(text: Str, length: F64, format: Format = Format {}) -> PullLog {
  // No line that would pass as a reading is lost, whether it's above the header or below it.
  claim if succeeds {
    unmarked = text.trim_prefix("\u{feff}")
    format.find_header(unmarked) returns found
      and found.columns() returns named
      and every at, content in unmarked.split('\n').remaining() {
        row = Row { line: at + 1, text: content }
        if named.has_numbers(row) and not is_blank_or_comment(content) {
          row.line == found.line
            or named.units_in(row) is not none
            or any reading in result.readings { reading.line == row.line }
        }
      }
  }

  body = text.trim_prefix("\u{feff}")
  header = format.find_header(body)
  columns = header.columns()
  has_notes = check_notes(body, header.line, columns)
  units = columns.units_in(first_row(body, header.line) else fail no_readings())
  first_reading = first_row(body, units?.line else header.line) else fail no_readings()
  top = lines_above(body, first_reading.line)
  unit_rows = top[header.line..].filter_map(row => columns.units_in_any(row))
  load_unit = columns.load.unit_with(unit_rows, header.line, has_notes)
  if columns.load.unit is none and unit_rows.is_empty() {
    // The unit was only implied, so there are no notes, and the other lines are comments.
    check_mentions(top.filter(row => row.line != header.line))
  }

  extension_unit = columns.extension.unit_with(unit_rows, header.line, has_notes)
  layout = Layout {
    columns,
    load_scale: steps_per_unit(load_unit, length),
    extension_scale: steps_per_unit(extension_unit, length),
  }

  readings = layout.read_rows(body, header.line, units?.line)
  legend = Legend {
    line: header.line,
    load: Label { heading: columns.load.text, unit: load_unit },
    extension: Label { heading: columns.extension.text, unit: extension_unit },
  }

  PullLog { readings, legend: if header.line > 0 { legend } else { none } }
}
