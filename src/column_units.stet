// Works out which unit each column is in, from its heading and the lines above the readings.
// unit.stet has the units, and how they're spelled.
part of log

type UnitRow { line: Int, load: Unit, extension: Unit }

fn UnitRow.unit_of(self, quantity: Quantity) -> Unit {
  match quantity {
    :load => @load
    :extension => @extension
  }
}

// Returns none unless the row has a known unit in both columns.
fn Columns.as_unit_row(self, row: Row) -> UnitRow? {
  (load, extension) = try @cells_in(row)
  UnitRow {
    line: row.line,
    load: try Quantity.load.unit_in_cell(load),
    extension: try Quantity.extension.unit_in_cell(extension),
  }
}

// The same for a comment, whose # is either part of its first cell or before it.
fn Columns.comment_as_unit_row(self, comment: Row) -> UnitRow? {
  @as_unit_row(comment) else @as_unit_row(comment.unmarked_units())
}

// Returns the unit that a column's numbers are in. That's the one that its heading and the rows of
// units agree on. If none of them gives one, its name has to imply one.
fn Preamble.unit_of(self, column: Heading) -> Unit {
  given = column.unit else @unit_rows.first()?.unit_of(column.quantity)
  if @header_line is some(line) { @check_heading(column, line, given) }
  if given is some(stated) {
    @check_unit_rows(column, stated)
    return stated
  }

  if column.quantity == :load { @check_remarks() }
  column.quantity.usual_unit
}

// Fails if the heading leaves its unit in doubt.
fn Preamble.check_heading(self, column: Heading, line: Int, given: Unit?) {
  if column.quantity == :extension and unit.has_other_ratio(column.text, given) {
    fail unsupported_unit(line, column.text)
  }

  // A note may give the unit, so under notes a name doesn't imply one.
  if given is none and (@has_notes or not column.implies_unit()) {
    fail invalid_line(
      line,
      "the column \"{column.text}\" needs a unit, in its heading or in a row under it",
    )
  }
}

// Whether the heading is only one of the names that stand for the quantity's usual unit.
fn Heading.implies_unit(self) -> Bool {
  usual_names(@quantity)
    .words()
    .any(name => name != strain_name and unit.symbol_after(name, @text) == "")
}

// Fails at the first row of units that disagrees with the unit that was given first.
fn Preamble.check_unit_rows(self, column: Heading, given: Unit) {
  for row in @unit_rows {
    below = row.unit_of(column.quantity)
    if below == given { continue }
    other = if column.unit is none {
      "line {@unit_rows[0].line} gives {given.symbol}"
    } else {
      "the heading is \"{column.text}\""
    }

    fail invalid_line(row.line, "the unit here is {below.symbol}, but {other}")
  }
}

// Fails at the first remark that mentions a unit of load other than the usual one.
fn Preamble.check_remarks(self) {
  for remark in @remarks {
    mentioned = Quantity.load.units_mentioned(remark.text)
    other = mentioned.first_where(named => named != Quantity.load.usual_unit) else continue
    fail invalid_line(
      remark.line,
      "this comment mentions {other.symbol}, but the load has no unit. Give the log a header with "
        + "units, such as \"Load ({other.symbol}),Extension (mm)\"",
    )
  }
}
