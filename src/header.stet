// Finds the line of a log that's its header.
part of log

// A line's number, its cells, and the separator of the rows under it.
type Header { line: Int, cells: List<Text>, separator: csv.Separator, format: Format }

// Returns the header that a comment holds, if its likeliest separator gives a cell that's named for
// each quantity. Such a comment is never passed over for the usual header, even if its units aren't
// known. The name strain is common in remarks such as "strain rate 0.001", so it's only enough with
// a sound heading for the load, and a length over a length that would otherwise be read as mm.
fn Format.evident_header_in(self, comment: Row) -> Header? {
  content = comment.text.trim().trim_chars("#")
  separator = csv.guess_separator(content)
  cells = Row { ..comment, text: content }.cells(separator) catch _ { return none }
  header = Header { line: comment.line, cells, separator, format: self }
  if not header.mentions_both() { return none }
  if header.mentioned_name(:extension) != strain_name { return header }
  has_ratio = cells.any(cell => has_other_ratio(cell, split_heading(cell, :extension)?.1))
  if has_ratio and not header.candidates(:load).is_empty() { header } else { none }
}

// The likeliest is first. It may be wrong if a cell has commas in its text.
fn Row.separators(self, mark: DecimalMark) -> List<csv.Separator> {
  if mark == :comma {
    return if @text.has(';') { [';', '\t'] } else { ['\t'] }
  }

  var all: List<csv.Separator> = [csv.guess_separator(@text.trim_suffix("\r"))]
  all.push_unique(',')
  all.push_unique(';')
  all.push_unique('\t')
  all
}

const in_readings = ascii_set("0123456789+-.eE,;|\" \t\r")

// Returns the row as a header, if it has a cell that's named for each quantity.
fn Format.header_in_row(self, row: Row) -> Header? {
  // A log with no header is searched to its end, so its readings have to be quick to pass over.
  if not @has_choice() and row.text.bytes.skip(0, in_readings) == row.text.size { return none }

  var nearest: Header? = none
  for separator in row.separators(@mark) {
    cells = row.cells(separator) catch _ { continue }
    header = Header { line: row.line, cells, separator, format: self }
    if header.has_both_columns() { return header }
    if nearest is none and header.mentions_both() { nearest = header }
  }

  nearest
}

// Returns each way to read a comment as a header whose units are known or missing. A tab at its end
// may be before an empty heading, or mean nothing.
fn Format.headers_in_comment(self, comment: Row) -> List<Header> {
  content = comment.text.trim_start().trim_start_chars("#").trim_start_chars(" ")
  [content.trim_end().trim_end_chars("#"), content]
    .filter_map(text => @header_in_row(Row { ..comment, text }))
    .filter(header => header.has_both_columns())
}

// Returns a comment's header with the separator of the row under it, if that's a reading or a row
// of units.
fn Header.fitted_to(self, row: Row) -> Header? {
  for separator in row.separators(@format.mark) {
    fitted = Header { ..self, separator }
    columns = fitted.columns() catch _ { return none }
    if columns.passes_as_reading(row) or columns.units_in(row) is not none { return fitted }
  }

  none
}

// Returns the usual header, on line 0, if the row is two numbers and no column was chosen.
fn Format.unwritten_header(self, row: Row) -> Header? {
  if @has_choice() { return none }
  header = Header {
    line: 0,
    cells: ["load", "extension"],
    separator: row.separators(@mark)[0],
    format: self,
  }

  if header.columns().passes_as_reading(row) { header } else { none }
}

fn Format.no_header(self, nearest_line: Int?) -> InvalidLog {
  wanted = Quantity.all.map(quantity => {
    if @chosen(quantity) is some(chosen) { "\"{chosen}\"" } else { "the {quantity.name}" }
  })

  hint = if nearest_line is some(line) { ". The nearest is on line {line}" } else { "" }
  InvalidLog {
    message: "no header has columns for {wanted.join(" and ")}, each with a known unit or none{hint}",
  }
}

// Returns the headers that a run of comments may hold, with the likeliest first. An evident one
// rules out those above it.
fn Format.headers_in(self, comments: [Row]) -> List<Header> {
  var headers = List<Header>()
  for comment in comments {
    if @evident_header_in(comment) is some(header) { headers = [header] }
    headers.append(@headers_in_comment(comment))
  }

  headers
}

// Returns the first line that's a header. If there's none, it returns the usual header, or else the
// line that's nearest to one, so that reading the log stops at what's wrong with it.
fn Format.find_header(self, body: Str) -> Header {
  first = first_row(body, 0) else fail no_readings()
  var unwritten = @unwritten_header(first), nearest: Header? = none, line = 0
  plain = unwritten?.columns()
  var comments = List<Row>()  // Those since the last row, if they may hold the header.
  for text in body.split('\n') {
    line += 1
    row = Row { line, text }
    if is_blank_or_comment(text) {
      if line < first.line and @evident_header_in(row) is not none { unwritten = none }
      if not text.is_blank() and nearest?.has_both_columns() != true { comments.push(row) }
      continue
    }

    // Between readings that need no header, comments are only remarks.
    may_follow_header =
      not comments.is_empty() and not (line > first.line and plain?.passes_as_reading(row) == true)
    if may_follow_header {
      commented = @headers_in(comments)
      for comment in commented {
        if comment.fitted_to(row) is some(header) { return header }
      }

      if commented.first() is some(comment) and (nearest is none or comment.has_both_columns()) {
        nearest = Header { ..comment, separator: row.separators(@mark)[0] }
      }
    }

    comments.clear()
    if @header_in_row(row) is some(header) {
      if header.has_both_columns() { return header }
      nearest = header
    }
  }

  if @has_choice() and nearest?.has_both_columns() != true { fail @no_header(nearest?.line) }
  if (unwritten else nearest) is some(header) { return header }
  separator = first.separators(@mark)[0]
  Header { line: first.line, cells: first.cells(separator), separator, format: self }
}

// Returns whether there are notes above the header. It fails at one that would pass as a reading.
fn check_notes(body: Str, header_line: Int, columns: Columns) -> Bool {
  spec lines = body.split('\n').remaining()
  claim if succeeds {
    every at, text in lines {
      if at + 1 < header_line and not is_blank_or_comment(text) {
        not columns.has_numbers(Row { line: at + 1, text })
      }
    }
  }

  var has_notes = false, line = 0
  for text in body.split('\n') {
    invariant 0 <= line <= lines.size and _rest.remaining() == lines[line..]
    invariant every at in 0..line {
      is_blank_or_comment(lines[at])
        or not columns.has_numbers(Row { line: at + 1, text: lines[at] })
    }

    line += 1
    if line >= header_line { break }
    if is_blank_or_comment(text) { continue }
    if columns.passes_as_reading(Row { line, text }) {
      fail invalid_line(line, "this would pass as a reading, but it's above the header")
    }

    has_notes = true
  }

  has_notes
}
