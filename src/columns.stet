// Finds the load's and the extension's columns among a header's cells.
part of log

// A column's heading starts with one of these names. If a log has several of them, the one that's
// listed first is used.
table usual_names(quantity: Quantity) -> Str {
  :load      => "load force"
  :extension => "extension elongation displacement strain"
}

// Only this name doesn't imply its quantity's usual unit.
const strain_name = "strain"

fn starts_with_name(heading: Str, name: Str) -> Bool {
  unit.symbol_after(name, heading) is not none
}

// A column as the header gives it. `unit` is the one in its heading.
type Heading { quantity: Quantity, position: Size, text: Text, unit: Unit? }

// Returns none unless the heading is this usual name, with a known unit or none.
fn Heading.as_usual(take self, name: Str) -> Heading? {
  symbol = try unit.symbol_after(name, @text)
  if symbol.is_empty() { return self }
  given = try @quantity.unit_called(symbol)
  Heading { ..self, unit: given }
}

// Returns none unless `chosen` is the whole heading, with or without its unit.
fn Heading.as_chosen(take self, chosen: Str) -> Heading? {
  whole = unit.close_slashes(unicode.name_key(@text))
  wanted = unit.close_slashes(unicode.name_key(chosen))
  if not whole.starts_with(wanted) { return none }
  (name, given) = @quantity.split_heading(whole) else {
    return if whole == wanted { self } else { none }
  }

  // "Extension (in) mm" may be in either unit.
  if @quantity.split_heading(name) is not none { return none }
  if wanted == whole or wanted == name { Heading { ..self, unit: given } } else { none }
}

// Returns the columns that could be the quantity's, each with a known unit or none.
fn Header.candidates(self, quantity: Quantity) -> List<Heading> {
  var found = List<Heading>()
  for position, cell in @cells {
    heading = Heading { quantity, position, text: cell.trim(), unit: none }
    if @format.chosen(quantity) is some(chosen) {
      if heading.as_chosen(chosen) is some(matched) { found.push(matched) }
    } else {
      found.append(usual_names(quantity).words().filter_map(name => heading.as_usual(name)))
    }
  }

  found
}

fn Header.has_both_columns(self) -> Bool {
  Quantity.all.all(quantity => not @candidates(quantity).is_empty())
}

// Returns the first of the quantity's names that a heading starts with, whatever its unit.
fn Header.mentioned_name(self, quantity: Quantity) -> Text? {
  names: List<Text> = if @format.chosen(quantity) is some(chosen) {
    [chosen.trim().lower_ascii()]
  } else {
    usual_names(quantity).words().map(name => "{name}")
  }

  names.first_where(name => @cells.any(cell => starts_with_name(cell, name)))
}

fn Header.mentions_both(self) -> Bool {
  Quantity.all.all(
    quantity => @mentioned_name(quantity) is not none or not @candidates(quantity).is_empty()
  )
}

fn Header.find_column(self, quantity: Quantity) -> Heading {
  candidates = @candidates(quantity)
  if @format.chosen(quantity) is some(chosen) {
    if candidates.size > 1 {
      fail invalid_line(@line, "two columns are called \"{chosen}\"")
    }

    return candidates.first() else fail @format.no_header(@line)
  }

  name = @mentioned_name(quantity) else fail invalid_line(
    @line,
    "expected two numbers, or a header with a column called {quantity.name}",
  )
  var found: Heading? = none
  for position, cell in @cells {
    if not starts_with_name(cell, name) { continue }
    if found is not none { fail invalid_line(@line, "two columns are called {name}") }
    found = candidates.first_where(heading => heading.position == position)
      else fail unsupported_unit(@line, cell.trim())
  }

  found else panic("a heading starts with that name")
}

// Where a log's rows have their loads and extensions.
type Columns {
  header_line: Int?,
  separator: csv.Separator,
  mark: DecimalMark,
  cell_count: Size,
  load: Heading,
  extension: Heading,
}

fn Header.columns(self) -> Columns {
  Columns {
    header_line: @line,
    separator: @separator,
    mark: @format.mark,
    cell_count: @cells.size,
    load: @find_column(:load),
    extension: @find_column(:extension),
  }
}

// Every line of a log with no header counts as under it.
fn Columns.is_under_header(self, line: Int) -> Bool {
  header_line = @header_line else return true
  line > header_line
}

// Returns a row's cells for the load and the extension, if it has as many cells as the header.
fn Columns.cells_in(self, row: Row) -> (Text, Text)? {
  cells = row.cells(@separator) catch _ { return none }
  if cells.size != @cell_count { return none }
  (cells[@load.position], cells[@extension.position])
}

// As many cells as the header, and numbers in both columns.
spec fn Columns.has_numbers(self, row: Row) -> Bool {
  row.cells(@separator) returns cells
    and cells.size == @cell_count
    and @load.position < cells.size
    and @extension.position < cells.size
    and @mark.number_in(cells[@load.position]) is not none
    and @mark.number_in(cells[@extension.position]) is not none
}

fn Columns.passes_as_reading(self, row: Row) -> Bool {
  claim result == @has_numbers(row)

  (load, extension) = @cells_in(row) else return false
  @mark.number_in(load) is not none and @mark.number_in(extension) is not none
}
