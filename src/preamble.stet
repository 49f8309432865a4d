// Reads the lines above a log's first reading: its notes, comments and rows of units.
part of log

type Preamble {
  header_line: Int?,
  has_notes: Bool,
  unit_rows: List<UnitRow>,
  remarks: List<Row>,  // The comments that are neither the header nor a row of units.
  first_reading: Int,  // Its line.
}

// Fails at a note that would pass as a reading, or if there's no reading.
fn Columns.preamble(self, body: Str) -> Preamble {
  spec lines = body.split('\n').remaining()
  claim if succeeds {
    every at, text in lines {
      if at + 1 < result.first_reading { @may_skip(Row { line: at + 1, text }) }
    }
  }

  var unit_rows = List<UnitRow>(), remarks = List<Row>()
  var has_notes = false, has_unmarked_units = false, line = 0
  for text in body.split('\n') {
    // None of the lines so far is a reading.
    invariant 0 <= line <= lines.size and _rest.remaining() == lines[line..]
    invariant every at in 0..line { @may_skip(Row { line: at + 1, text: lines[at] }) }

    line += 1
    row = Row { line, text }
    if line == @header_line { continue }
    if is_blank_or_comment(text) {
      if text.is_blank() { continue }
      if @is_under_header(line) and @comment_as_unit_row(row) is some(units) {
        unit_rows.push(units)
      } else {
        remarks.push(row)
      }
    } else if not @is_under_header(line) {
      if @passes_as_reading(row) {
        fail invalid_line(line, "this would pass as a reading, but it's above the header")
      }

      has_notes = true
    } else if not has_unmarked_units and @as_unit_row(row) is some(units) {
      unit_rows.push(units)
      has_unmarked_units = true
    } else {
      return Preamble {
        header_line: @header_line,
        has_notes,
        unit_rows,
        remarks,
        first_reading: line,
      }
    }
  }

  fail no_readings()
}

// Whether skipping this line loses no reading.
spec fn Columns.may_skip(self, row: Row) -> Bool {
  not @has_numbers(row)
    or is_blank_or_comment(row.text)
    or row.line == @header_line
    or (@is_under_header(row.line) and @as_unit_row(row) is not none)
}
