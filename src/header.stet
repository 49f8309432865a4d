// Finds the line of a log that's its header.
part of log

// A line's number, its cells, and the separator of the rows under it.
type Header { line: Int, cells: List<Text>, separator: csv.Separator }

// Returns the header that a comment holds, if it has a cell that's named for each quantity, or else
// `earlier`, which is the one from the comments just above it.
fn header_in(comment: Str, line: Int, take earlier: Header?) -> Header? {
  content = comment.trim().trim_chars("#")
  separator = csv.guess_separator(content)
  cells = Row { line, text: content }.cells(separator) catch _ { return earlier }
  header = Header { line, cells, separator }
  if not Quantity.all.all(quantity => header.usual_name(quantity) is not none) { return earlier }

  // Remarks often mention strain, as in "# load cell 4, strain rate 0.001".
  is_remark = header.usual_name(:extension) == strain_name
    and (not header.has_both_columns() or earlier?.has_both_columns() == true)
  if is_remark { earlier } else { header }
}

// Returns the log's header. If the first row is all numbers, the
// header is the last comment above it that holds one, or else the usual one, on line 0.
fn find_header(text: Str) -> Header {
  var commented: Header? = none, line = 0
  for raw_line in text.split('\n') {
    line += 1
    if is_blank_or_comment(raw_line) {
      commented = header_in(raw_line, line, commented)
      continue
    }

    content = raw_line.trim_suffix("\r")
    separator = csv.guess_separator(content)
    cells = Row { line, text: raw_line }.cells(separator)
    if cells.all(cell => cell.trim().to_float() is not none) {
      if commented is some(header) { return Header { ..header, separator } }
      if cells.size == 2 {
        return Header { line: 0, cells: ["load", "extension"], separator }
      }
    }

    return Header { line, cells, separator }
  }

  fail no_readings()
}
