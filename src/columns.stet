// Finds the load's and the extension's columns among a header's cells.
part of log

// A column's heading starts with one of these names. If a log has several of them, the one that's
// listed first is used.
table usual_names(quantity: Quantity) -> Str {
  :load      => "load force"
  :extension => "extension elongation displacement strain"
}

// Only this name doesn't imply its quantity's usual unit.
const strain_name = "strain"

const around_unit = ascii_set(" _()[]/")
const before_unit = ascii_set(" _([/%")
const after_in = ascii_set(" _([")

// Returns the symbol in the end of a heading, such as " (kN)" or " in kN", in lower case.
fn symbol_in(ending: Str) -> Text {
  symbol = unit.close_slashes(ending.trim_chars(around_unit)).lower_ascii()

  // Unless it leads into a unit, "in" is inches, as in "Extension (in)".
  has_in = symbol.starts_with("in") and symbol.get(2) is some(after) and after_in.has(after)
  if has_in { symbol[2..].trim_chars(around_unit) } else { symbol }
}

// Returns the unit in a heading such as "Load (kN)" or "Load in kN", which is empty if it gives
// none. Returns none if the heading's first word isn't `name`.
fn unit_in(heading: Str, name: Str) -> Text? {
  lower = heading.trim().lower_ascii()
  rest = try lower.strip_prefix(name)
  if rest.get(0) is some(next) and not around_unit.has(next) { return none }
  symbol_in(rest)
}

// Splits any heading that ends with a known unit into its name and that unit.
fn split_heading(heading: Str, quantity: Quantity) -> (Str, Unit)? {
  for at in 1..heading.size {
    if not before_unit.has(heading[at]) { continue }
    known = quantity.unit_called(symbol_in(heading[at..])) else continue

    // The unit of "Travel (0.01 mm)" isn't mm.
    name = heading[..at]
    if name.count("(") + name.count("[") == name.count(")") + name.count("]") {
      return (name, known)
    }
  }

  none
}

// Returns the runs of letters in a text, in lower case.
fn words_in(text: Str) -> List<Text> {
  unicode
    .split_where(text, character => not unicode.is_letter(character))
    .filter(word => not word.is_empty())
    .map(word => word.lower_ascii())
}

const length_symbols = "m cm mm um \u{b5}m \u{3bc}m nm in uin \u{b5}in \u{3bc}in mil ft"
const length_endings = "inch inches meter meters metre metres micron microns"

fn is_length(word: Str) -> Bool {
  length_symbols.words().has(word) or length_endings.words().any(ending => word.ends_with(ending))
}

// Whether a heading ends with a length over a length, other than the very symbol of the unit that's
// `given` for its column. The last word of such a heading could pass for its unit.
fn has_other_ratio(heading: Str, given: Unit?) -> Bool {
  lower = unit.close_slashes(heading).lower_ascii()
  words = words_in(lower.replace("/", " per "))
  (over, under) = match words {
    [.., first, "per", second] => (first, second)
    // This "in" leads into a unit, as in "Strain in mm".
    [.., "in", second] if second != "in" and not lower.contains("in.") => return false
    [.., first, second] if words.has(strain_name) => (first, second)
    else => return false
  }

  symbol = "{over}/{under}"
  is_length(over) and is_length(under) and not (lower.contains(symbol) and given?.symbol == symbol)
}

// A column as the header gives it. `unit` is the one in its heading.
type Heading { quantity: Quantity, position: Size, text: Text, unit: Unit? }

// Whether the heading is only one of the names that stand for the quantity's usual unit.
fn Heading.implies_unit(self) -> Bool {
  usual_names(@quantity).words().any(name => name != strain_name and unit_in(@text, name) == "")
}

// Returns none unless the heading is this usual name, with a known unit or none.
fn Heading.as_usual(take self, name: Str) -> Heading? {
  symbol = try unit_in(@text, name)
  if symbol.is_empty() { return self }
  given = try @quantity.unit_called(symbol)
  Heading { ..self, unit: given }
}

// Returns none unless `chosen` is the whole heading, with or without its unit.
fn Heading.as_chosen(take self, chosen: Str) -> Heading? {
  whole = unit.close_slashes(unicode.name_key(@text))
  wanted = unit.close_slashes(unicode.name_key(chosen))
  if not whole.starts_with(wanted) { return none }
  (name, given) = split_heading(whole, @quantity) else {
    return if whole == wanted { self } else { none }
  }

  // "Extension (in) mm" may be in either unit.
  if split_heading(name, @quantity) is not none { return none }
  if wanted == whole or wanted == name { Heading { ..self, unit: given } } else { none }
}

// Returns the columns that could be the quantity's, each with a known unit or none.
fn Header.candidates(self, quantity: Quantity) -> List<Heading> {
  var found = List<Heading>()
  for position, cell in @cells {
    heading = Heading { quantity, position, text: cell.trim(), unit: none }
    if @format.chosen(quantity) is some(chosen) {
      if heading.as_chosen(chosen) is some(matched) { found.push(matched) }
    } else {
      found.append(usual_names(quantity).words().filter_map(name => heading.as_usual(name)))
    }
  }

  found
}

fn Header.has_both_columns(self) -> Bool {
  Quantity.all.all(quantity => not @candidates(quantity).is_empty())
}

// Returns the first of the quantity's names that a heading starts with, whatever its unit.
fn Header.mentioned_name(self, quantity: Quantity) -> Text? {
  names: List<Text> = if @format.chosen(quantity) is some(chosen) {
    [chosen.trim().lower_ascii()]
  } else {
    usual_names(quantity).words().map(name => "{name}")
  }

  names.first_where(name => @cells.any(cell => unit_in(cell, name) is not none))
}

fn Header.mentions_both(self) -> Bool {
  Quantity.all.all(
    quantity => @mentioned_name(quantity) is not none or not @candidates(quantity).is_empty()
  )
}

fn Header.find_column(self, quantity: Quantity) -> Heading {
  candidates = @candidates(quantity)
  if @format.chosen(quantity) is some(chosen) {
    if candidates.size > 1 {
      fail invalid_line(@line, "two columns are called \"{chosen}\"")
    }

    return candidates.first() else fail @format.no_header(@line)
  }

  name = @mentioned_name(quantity) else fail invalid_line(
    @line,
    "expected two numbers, or a header with a column called {quantity.name}",
  )
  var found: Heading? = none
  for position, cell in @cells {
    if unit_in(cell, name) is none { continue }
    if found is not none { fail invalid_line(@line, "two columns are called {name}") }
    found = candidates.first_where(heading => heading.position == position)
      else fail unsupported_unit(@line, cell.trim())
  }

  found else panic("a heading starts with that name")
}

// Where a log's rows have their loads and extensions.
type Columns {
  header_line: Int?,
  separator: csv.Separator,
  mark: DecimalMark,
  cell_count: Size,
  load: Heading,
  extension: Heading,
}

fn Header.columns(self) -> Columns {
  Columns {
    header_line: @line,
    separator: @separator,
    mark: @format.mark,
    cell_count: @cells.size,
    load: @find_column(:load),
    extension: @find_column(:extension),
  }
}

// Every line of a log with no header counts as under it.
fn Columns.is_under_header(self, line: Int) -> Bool {
  header_line = @header_line else return true
  line > header_line
}

// Returns a row's cells for the load and the extension, if it has as many cells as the header.
fn Columns.cells_in(self, row: Row) -> (Text, Text)? {
  cells = row.cells(@separator) catch _ { return none }
  if cells.size != @cell_count { return none }
  (cells[@load.position], cells[@extension.position])
}

// As many cells as the header, and numbers in both columns.
spec fn Columns.has_numbers(self, row: Row) -> Bool {
  row.cells(@separator) returns cells
    and cells.size == @cell_count
    and @load.position < cells.size
    and @extension.position < cells.size
    and @mark.number_in(cells[@load.position]) is not none
    and @mark.number_in(cells[@extension.position]) is not none
}

fn Columns.passes_as_reading(self, row: Row) -> Bool {
  claim result == @has_numbers(row)

  (load, extension) = @cells_in(row) else return false
  @mark.number_in(load) is not none and @mark.number_in(extension) is not none
}

type UnitRow { line: Int, load: Unit, extension: Unit }

fn UnitRow.unit_of(self, quantity: Quantity) -> Unit {
  match quantity {
    :load => @load
    :extension => @extension
  }
}

fn Columns.units_in(self, row: Row) -> UnitRow? {
  (load, extension) = try @cells_in(row)
  UnitRow {
    line: row.line,
    load: try Quantity.load.unit_in_cell(load),
    extension: try Quantity.extension.unit_in_cell(extension),
  }
}

// The same for a comment, whose # is either part of its first cell or before it.
fn Columns.units_in_any(self, comment: Row) -> UnitRow? {
  @units_in(comment) else @units_in(comment.as_units())
}
