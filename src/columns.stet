// Finds the load's and the extension's columns among a header's cells.
part of log

// A column's heading starts with one of these names. If a log has several of them, the one that's
// listed first is used.
table usual_names(quantity: Quantity) -> Str {
  :load      => "load force"
  :extension => "extension elongation displacement strain"
}

// Only this name doesn't imply its quantity's usual unit.
const strain_name = "strain"

const around_unit = ascii_set(" _()[]/")
const after_in = ascii_set(" _([")

// Returns the unit in a heading such as "Load (kN)" or "Load in kN", which is empty if it gives
// none. Returns none if the heading's first word isn't `name`.
fn unit_in(heading: Str, name: Str) -> Text? {
  lower = heading.trim().lower_ascii()
  rest = try lower.strip_prefix(name)
  if rest.get(0) is some(next) and not around_unit.has(next) { return none }
  unit = rest.trim_chars(around_unit)

  // Unless it leads into a unit, "in" is inches, as in "Extension (in)".
  has_in = unit.starts_with("in") and unit.get(2) is some(after) and after_in.has(after)
  if has_in { unit[2..].trim_chars(around_unit) } else { unit }
}

// A column as the header gives it. `unit` is the one in its heading, and `implied_unit` is the one
// that its name stands for.
type Heading { quantity: Quantity, position: Size, text: Text, unit: Unit?, implied_unit: Unit? }

// Returns the first of the quantity's usual names that a heading starts with.
fn Header.usual_name(self, quantity: Quantity) -> Str? {
  usual_names(quantity)
    .words()
    .first_where(name => @cells.any(cell => unit_in(cell, name) is not none))
}

// Returns none unless the cell at `position` is `name`, with a known unit or none.
fn Header.heading_at(self, position: Size, quantity: Quantity, name: Str) -> Heading? {
  text = @cells[position].trim()
  symbol = try unit_in(text, name)
  given = quantity.unit_called(symbol)
  if given is none and not symbol.is_empty() { return none }
  implied_unit: Unit? = if name == strain_name { none } else { quantity.usual_unit }
  Heading { quantity, position, text, unit: given, implied_unit }
}

// Whether it has a column for the quantity, with a known unit or none.
fn Header.has_column(self, quantity: Quantity) -> Bool {
  for position in 0..@cells.size {
    if usual_names(quantity)
        .words()
        .any(name => @heading_at(position, quantity, name) is not none) {
      return true
    }
  }

  false
}

// Whether it has a cell that's named for each quantity, whatever their units.
fn Header.mentions_both(self) -> Bool {
  Quantity.all.all(quantity => @usual_name(quantity) is not none)
}

fn Header.has_both_columns(self) -> Bool { Quantity.all.all(quantity => @has_column(quantity)) }

fn Header.find_column(self, quantity: Quantity) -> Heading {
  name = @usual_name(quantity) else fail invalid_line(
    @line,
    "expected two numbers, or a header with a column called {quantity.name}",
  )
  var found: Heading? = none
  for position, cell in @cells {
    if unit_in(cell, name) is none { continue }
    if found is not none { fail invalid_line(@line, "two columns are called {name}") }
    found = @heading_at(position, quantity, name)
      else fail invalid_line(@line, "the unit of \"{cell.trim()}\" isn't supported")
  }

  found else panic("a heading starts with that name")
}

// Where a log's rows have their loads and extensions.
type Columns { separator: csv.Separator, cell_count: Size, load: Heading, extension: Heading }

fn Header.columns(self) -> Columns {
  Columns {
    separator: @separator,
    cell_count: @cells.size,
    load: @find_column(:load),
    extension: @find_column(:extension),
  }
}

// Returns a row's cells for the load and the extension, if it has as many cells as the header.
fn Columns.cells_in(self, row: Row) -> (Text, Text)? {
  cells = row.cells(@separator) catch _ { return none }
  if cells.size != @cell_count { return none }
  (cells[@load.position], cells[@extension.position])
}

fn Columns.passes_as_reading(self, row: Row) -> Bool {
  (load, extension) = @cells_in(row) else return false
  load.trim().to_float() is not none and extension.trim().to_float() is not none
}

type UnitRow { line: Int, load: Unit, extension: Unit }

fn Columns.units_in(self, row: Row) -> UnitRow? {
  (load, extension) = try @cells_in(row)
  UnitRow {
    line: row.line,
    load: try Quantity.load.unit_in_cell(load),
    extension: try Quantity.extension.unit_in_cell(extension),
  }
}
