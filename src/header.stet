// Finds the line of a log that's its header.
part of log

// A line's number, its cells, and the separator of the rows under it.
type Header { line: Int, cells: List<Text>, separator: csv.Separator, format: Format }

// Returns the header that a comment holds, if it has a cell that's named for each quantity, or else
// `earlier`, which is the one from the comments just above it.
fn Format.header_in_comment(self, comment: Str, line: Int, take earlier: Header?) -> Header? {
  content = comment.trim().trim_chars("#")
  separator = csv.guess_separator(content)
  cells = Row { line, text: content }.cells(separator) catch _ { return earlier }
  header = Header { line, cells, separator, format: self }
  if not header.mentions_both() { return earlier }

  // Remarks often mention strain, as in "# load cell 4, strain rate 0.001".
  is_remark = header.mentioned_name(:extension) == strain_name
    and (not header.has_both_columns() or earlier?.has_both_columns() == true)
  if is_remark { earlier } else { header }
}

// The likeliest is first. It may be wrong if a cell has commas in its text.
fn Row.separators(self, mark: DecimalMark) -> List<csv.Separator> {
  if mark == :comma {
    return if @text.has(';') { [';', '\t'] } else { ['\t'] }
  }

  var all: List<csv.Separator> = [csv.guess_separator(@text.trim_suffix("\r"))]
  all.push_unique(',')
  all.push_unique(';')
  all.push_unique('\t')
  all
}

// Returns the row as a header, if it has a cell that's named for each quantity.
fn Format.header_in_row(self, row: Row) -> Header? {
  // A log with no header is searched to its end, so its readings have to be quick to pass over.
  if not @has_choice() and row.text.bytes.skip(0, in_readings) == row.text.size { return none }

  var nearest: Header? = none
  for separator in row.separators(@mark) {
    cells = row.cells(separator) catch _ { continue }
    header = Header { line: row.line, cells, separator, format: self }
    if header.has_both_columns() { return header }
    if nearest is none and header.mentions_both() { nearest = header }
  }

  nearest
}

const in_readings = ascii_set("0123456789+-.eE,;|\" \t\r")

// Returns a comment's header with the separator of the row under it, if that's a reading or a row
// of units.
fn Header.fitted_to(self, row: Row) -> Header? {
  for separator in row.separators(@format.mark) {
    fitted = Header { ..self, separator }
    columns = fitted.columns() catch _ { return none }
    if columns.passes_as_reading(row) or columns.units_in(row) is not none { return fitted }
  }

  none
}

// Returns the usual header, on line 0, if the row is two numbers and no column was chosen.
fn Format.unwritten_header(self, row: Row) -> Header? {
  if @has_choice() { return none }
  header = Header {
    line: 0,
    cells: ["load", "extension"],
    separator: row.separators(@mark)[0],
    format: self,
  }

  if header.columns().passes_as_reading(row) { header } else { none }
}

fn Format.no_header(self, nearest_line: Int?) -> InvalidLog {
  wanted = Quantity.all.map(quantity => {
    if @chosen(quantity) is some(chosen) { "\"{chosen}\"" } else { "the {quantity.name}" }
  })

  hint = if nearest_line is some(line) { ". The nearest is on line {line}" } else { "" }
  InvalidLog {
    message: "no header has columns for {wanted.join(" and ")}, each with a known unit or none{hint}",
  }
}

// Returns the first line that's a header. If there's none, it returns the usual header, or else the
// line that's nearest to one, so that reading the log stops at what's wrong with it.
fn Format.find_header(self, body: Str) -> Header {
  first = first_row(body, 0) else fail no_readings()
  var unwritten = @unwritten_header(first), commented: Header? = none, nearest: Header? = none
  var line = 0
  for text in body.split('\n') {
    line += 1
    if is_blank_or_comment(text) {
      if nearest?.has_both_columns() != true {
        commented = @header_in_comment(text, line, commented)
      }

      continue
    }

    row = Row { line, text }
    if commented.take() is some(comment) {
      if line == first.line { unwritten = none }

      // Between readings that need no header, it's only a remark.
      is_remark = unwritten is not none and comment.cells.size == 2
      if not is_remark and comment.fitted_to(row) is some(header) { return header }
      if nearest is none or comment.has_both_columns() {
        nearest = Header { ..comment, separator: row.separators(@mark)[0] }
      }
    }

    if @header_in_row(row) is some(header) {
      if header.has_both_columns() { return header }
      nearest = header
    }
  }

  if @has_choice() and nearest?.has_both_columns() != true { fail @no_header(nearest?.line) }
  if (unwritten else nearest) is some(header) { return header }
  separator = first.separators(@mark)[0]
  Header { line: first.line, cells: first.cells(separator), separator, format: self }
}

// Returns whether there are notes above the header. It fails at one that would pass as a reading.
fn check_notes(body: Str, header_line: Int, columns: Columns) -> Bool {
  var has_notes = false, line = 0
  for text in body.split('\n') {
    line += 1
    if line >= header_line { break }
    if is_blank_or_comment(text) { continue }
    if columns.passes_as_reading(Row { line, text }) {
      fail invalid_line(line, "this would pass as a reading, but it's above the header")
    }

    has_notes = true
  }

  has_notes
}
