// Reads the lines above a log's first reading, and works out each column's unit from them.
part of log

type Preamble {
  header_line: Int?,
  has_notes: Bool,
  unit_rows: List<UnitRow>,
  remarks: List<Row>,  // The comments that are neither the header nor a row of units.
  first_reading: Int,  // Its line.
}

// Fails at a note that would pass as a reading, or if there's no reading.
fn Columns.preamble(self, body: Str) -> Preamble {
  spec lines = body.split('\n').remaining()
  claim if succeeds {
    every at, text in lines {
      if at + 1 < result.first_reading { @may_skip(Row { line: at + 1, text }) }
    }
  }

  var unit_rows = List<UnitRow>(), remarks = List<Row>()
  var has_notes = false, has_unmarked_units = false, line = 0
  for text in body.split('\n') {
    invariant 0 <= line <= lines.size and _rest.remaining() == lines[line..]
    invariant every at in 0..line { @may_skip(Row { line: at + 1, text: lines[at] }) }

    line += 1
    row = Row { line, text }
    if line == @header_line { continue }
    if is_blank_or_comment(text) {
      if text.is_blank() { continue }
      if @is_under_header(line) and @units_in_any(row) is some(units) {
        unit_rows.push(units)
      } else {
        remarks.push(row)
      }
    } else if not @is_under_header(line) {
      if @passes_as_reading(row) {
        fail invalid_line(line, "this would pass as a reading, but it's above the header")
      }

      has_notes = true
    } else if not has_unmarked_units and @units_in(row) is some(units) {
      unit_rows.push(units)
      has_unmarked_units = true
    } else {
      return Preamble {
        header_line: @header_line,
        has_notes,
        unit_rows,
        remarks,
        first_reading: line,
      }
    }
  }

  fail no_readings()
}

// Whether skipping this line loses no reading.
spec fn Columns.may_skip(self, row: Row) -> Bool {
  not @has_numbers(row)
    or is_blank_or_comment(row.text)
    or row.line == @header_line
    or (@is_under_header(row.line) and @units_in(row) is not none)
}

// Returns the unit that a column's numbers are in. That's the one that its heading and the rows of
// units agree on. If none of them gives one, its name has to imply one.
fn Preamble.unit_of(self, column: Heading) -> Unit {
  given = column.unit else @unit_rows.first()?.unit_of(column.quantity)
  if @header_line is some(line) { @check_heading(column, line, given) }
  if given is some(stated) {
    @check_unit_rows(column, stated)
    return stated
  }

  if column.quantity == :load { @check_remarks() }
  column.quantity.usual_unit
}

// Fails if the heading leaves its unit in doubt.
fn Preamble.check_heading(self, column: Heading, line: Int, given: Unit?) {
  if column.quantity == :extension and has_other_ratio(column.text, given) {
    fail unsupported_unit(line, column.text)
  }

  // A note may give the unit, so under notes a name doesn't imply one.
  if given is none and (@has_notes or not column.implies_unit()) {
    fail invalid_line(
      line,
      "the column \"{column.text}\" needs a unit, in its heading or in a row under it",
    )
  }
}

// Fails at the first row of units that disagrees with the unit that was given first.
fn Preamble.check_unit_rows(self, column: Heading, given: Unit) {
  for row in @unit_rows {
    below = row.unit_of(column.quantity)
    if below == given { continue }
    other = if column.unit is none {
      "line {@unit_rows[0].line} gives {given.symbol}"
    } else {
      "the heading is \"{column.text}\""
    }

    fail invalid_line(row.line, "the unit here is {below.symbol}, but {other}")
  }
}

// Fails at the first remark that mentions a unit of load other than the usual one.
fn Preamble.check_remarks(self) {
  for remark in @remarks {
    for word in words_in(remark.text) {
      if Quantity.load.unit_called(word) is some(other) and other != Quantity.load.usual_unit {
        fail invalid_line(
          remark.line,
          "this comment mentions {other.symbol}, but the load has no unit. Give the log a header "
            + "with units, such as \"Load ({other.symbol}),Extension (mm)\"",
        )
      }
    }
  }
}
