// Finds the line of a log that's its header.
part of log

// A line's number, and its cells.
type Header { line: Int, cells: List<Text> }

// Returns the header that a comment holds, if it has a cell that's named for each quantity.
fn header_in(comment: Str, line: Int) -> Header? {
  content = comment.trim().trim_chars("#")
  cells = cells_of(content, csv.guess_separator(content), line) catch _ { return none }
  names_both = Quantity.all.all(quantity => {
    usual_names(quantity).words().any(name => cells.any(cell => unit_in(cell, name) is not none))
  })

  if names_both { Header { line, cells } } else { none }
}

// Returns the log's header, and the separator of its cells. If the first row is all numbers, the
// header is the last comment above it that holds one, or else the usual one, on line 0.
fn find_header(text: Str) -> (Header, csv.Separator) {
  var commented: Header? = none, line = 0
  for raw_line in text.split('\n') {
    line += 1
    if is_blank_or_comment(raw_line) {
      commented = header_in(raw_line, line) else commented
      continue
    }

    content = raw_line.trim_suffix("\r")
    separator = csv.guess_separator(content)
    cells = cells_of(content, separator, line)
    if cells.all(cell => cell.trim().to_float() is not none) {
      if commented is some(header) { return (header, separator) }
      if cells.size == 2 {
        return (Header { line: 0, cells: ["load", "extension"] }, separator)
      }
    }

    return (Header { line, cells }, separator)
  }

  fail no_readings()
}
