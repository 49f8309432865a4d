// Finds the line of a log that's its header, if it has one.
part of log

// A line's number, its cells, and the separator of the rows under it.
type Header { line: Int, cells: List<Text>, separator: csv.Separator, format: Format }

// Returns the columns that the log is read by. They come from the first of these that there is:
// 1. The first header that has both columns. One behind a # has to fit the row under it too.
// 2. No header, if the log starts as a plain one and no comment above that is evidently a header.
// 3. The line that's nearest to a header, or else the first row. Reading the log by such a line
//    stops at what's wrong with it.
fn Format.find_columns(self, body: Str) -> Columns {
  first = first_row(body) else fail no_readings()
  var search = HeaderSearch { format: self, first_line: first.line, plain: @plain_columns(first) }
  if search.run(body) is some(header) { return header.columns() }

  if search.plain is some(columns) and not @has_evident_header(body, first.line) { return columns }

  nearest = search.nearest
  if @has_choice() and nearest?.has_both_columns() != true { fail @no_header(nearest?.line) }
  if nearest is some(header) { return header.columns() }
  separator = first.separators(@mark)[0]
  Header { line: first.line, cells: first.cells(separator), separator, format: self }.columns()
}

type HeaderSearch {
  format: Format,
  first_line: Int,          // The first that isn't blank or a comment.
  plain: Columns?,          // How the log would be read with no header, if it starts that way.
  nearest: Header? = none,  // The line to blame if there's no header.
}

// Returns the first header that has both columns.
fn HeaderSearch.run(edit self, body: Str) -> Header? {
  var comments = List<Row>(), line = 0
  for text in body.split('\n') {
    line += 1
    row = Row { line, text }
    if is_blank_or_comment(text) {
      if not text.is_blank() { comments.push(row) }
      continue
    }

    if not comments.is_empty() and @try_comments(comments, row) is some(header) { return header }
    if @try_row(row) is some(header) { return header }
    comments.clear()
  }

  none
}

// Returns the header among the comments just above a row, if one of them fits that row.
fn HeaderSearch.try_comments(edit self, comments: [Row], row: Row) -> Header? {
  // An earlier comment had both columns, so it's more likely that the row under it was damaged.
  if @nearest?.has_both_columns() == true { return none }

  // Between readings that need no header, comments are only remarks.
  if row.line > @first_line and @plain?.passes_as_reading(row) == true { return none }

  headers = @format.headers_in(comments)
  for header in headers {
    if header.fitted_to(row) is some(fitted) { return fitted }
  }

  if headers.first() is some(likeliest) and (@nearest is none or likeliest.has_both_columns()) {
    @nearest = Header { ..likeliest, separator: row.separators(@format.mark)[0] }
  }

  none
}

// Returns the row if it's a header. One that only names both quantities is the nearest so far.
fn HeaderSearch.try_row(edit self, row: Row) -> Header? {
  header = try @format.header_in_row(row)
  if header.has_both_columns() { return header }
  @nearest = header
  none
}

// Returns the columns of a log with no header, if its first row is two numbers and no column was
// chosen.
fn Format.plain_columns(self, first: Row) -> Columns? {
  if @has_choice() { return none }
  columns = Columns {
    header_line: none,
    separator: first.separators(@mark)[0],
    mark: @mark,
    cell_count: 2,
    load: Heading { quantity: :load, position: 0, text: "load", unit: none },
    extension: Heading { quantity: :extension, position: 1, text: "extension", unit: none },
  }

  if columns.passes_as_reading(first) { columns } else { none }
}

fn Format.no_header(self, nearest_line: Int?) -> InvalidLog {
  wanted = Quantity.all.map(quantity => {
    if @chosen(quantity) is some(chosen) { "\"{chosen}\"" } else { "the {quantity.name}" }
  })

  hint = if nearest_line is some(line) { ". The nearest is on line {line}" } else { "" }
  InvalidLog {
    message: "no header has columns for {wanted.join(" and ")}, each with a known unit or none{hint}",
  }
}

// Returns the separators that a row may have, with the likeliest first. It may be wrong if a cell
// has commas in its text.
fn Row.separators(self, mark: DecimalMark) -> List<csv.Separator> {
  if mark == :comma {
    return if @text.has(';') { [';', '\t'] } else { ['\t'] }
  }

  var all: List<csv.Separator> = [csv.guess_separator(@text.trim_suffix("\r"))]
  all.push_unique(',')
  all.push_unique(';')
  all.push_unique('\t')
  all
}

const in_readings = ascii_set("0123456789+-.eE,;|\" \t\r")

// Returns the row as a header, if it has a cell that's named for each quantity.
fn Format.header_in_row(self, row: Row) -> Header? {
  // A log with no header is searched to its end, so its readings have to be quick to pass over.
  if not @has_choice() and row.text.bytes.skip(0, in_readings) == row.text.size { return none }

  var nearest: Header? = none
  for separator in row.separators(@mark) {
    cells = row.cells(separator) catch _ { continue }
    header = Header { line: row.line, cells, separator, format: self }
    if header.has_both_columns() { return header }
    if nearest is none and header.mentions_both() { nearest = header }
  }

  nearest
}

// Returns the headers that a run of comments may hold, with the likeliest first. An evident one
// rules out those above it.
fn Format.headers_in(self, comments: [Row]) -> List<Header> {
  var headers = List<Header>()
  for comment in comments {
    if @evident_header_in(comment) is some(header) { headers = [header] }
    for row in comment.unmarked_headers() {
      if @header_in_row(row) is some(header) and header.has_both_columns() { headers.push(header) }
    }
  }

  headers
}

// Whether a comment above the first row is evidently a header.
fn Format.has_evident_header(self, body: Str, first_line: Int) -> Bool {
  var line = 0
  for text in body.split('\n') {
    line += 1
    if line == first_line { break }
    if @evident_header_in(Row { line, text }) is not none { return true }
  }

  false
}

// Returns the header that a comment holds, if its likeliest separator gives a cell that's named for
// each quantity. Such a comment is never taken for a remark above a plain log, even if its units
// aren't known. The name strain is common in remarks such as "strain rate 0.001", so it's only
// enough with a sound heading for the load, and a length over a length that would otherwise be read
// as mm.
fn Format.evident_header_in(self, comment: Row) -> Header? {
  row = comment.unmarked_names()
  separator = csv.guess_separator(row.text)
  cells = row.cells(separator) catch _ { return none }
  header = Header { line: row.line, cells, separator, format: self }
  if not header.mentions_both() { return none }
  if header.mentioned_name(:extension) != strain_name { return header }
  has_ratio =
    cells.any(cell => unit.has_other_ratio(cell, Quantity.extension.split_heading(cell)?.1))
  if has_ratio and not header.candidates(:load).is_empty() { header } else { none }
}

// Returns a comment's header with the separator of the row under it, if that's a reading or a row
// of units.
fn Header.fitted_to(self, row: Row) -> Header? {
  for separator in row.separators(@format.mark) {
    fitted = Header { ..self, separator }
    columns = fitted.columns() catch _ { return none }
    if columns.passes_as_reading(row) or columns.as_unit_row(row) is not none { return fitted }
  }

  none
}
