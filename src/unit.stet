// The units that a log's loads and extensions may be in, and how to find one in a piece of text. A
// "symbol" is the text for a unit, which may not be one of these.
import unicode

pub table Quantity | usual_unit: Unit {
  load             | :newton
  extension        | :millimeter
}

// `size` is in the quantity's usual unit, or for a strain, in lengths of the sample.
pub table Unit  | symbol: Str | quantity: Quantity | size: F64       | is_strain: Bool {
  newton        | "N"         | :load              | 1.0             | false
  kilonewton    | "kN"        | :load              | 1000.0          | false
  pound_force   | "lbf"       | :load              | 4.4482216152605 | false
  kip           | "kip"       | :load              | 4448.2216152605 | false
  millimeter    | "mm"        | :extension         | 1.0             | false
  micrometer    | "\u{b5}m"   | :extension         | 0.001           | false
  inch          | "in"        | :extension         | 25.4            | false
  percent       | "%"         | :extension         | 0.01            | true
  mm_per_mm     | "mm/mm"     | :extension         | 1.0             | true
  inch_per_inch | "in/in"     | :extension         | 1.0             | true
}

// Returns the unit of this quantity that has this symbol, in any letter case.
pub fn Quantity.unit_called(self, symbol: Str) -> Unit? {
  is_micrometer = symbol.lower_ascii() is "um" | "\u{3bc}m"
  spelled = if is_micrometer { Unit.micrometer.symbol } else { symbol }
  for unit in Unit.all {
    if unit.quantity == self and unit.symbol.equals_no_case_ascii(spelled) { return unit }
  }

  none
}

// Takes out the spaces around each slash, so that "in / in" is "in/in".
pub fn close_slashes(text: Str) -> Text { text.split('/').map(piece => piece.trim()).join("/") }

// Returns the unit in a cell of a row of units, which is bare or in brackets.
pub fn Quantity.unit_in_cell(self, cell: Str) -> Unit? {
  text = cell.trim()
  in_brackets =
    text.strip_prefix("(")?.strip_suffix(")") else text.strip_prefix("[")?.strip_suffix("]")
  @unit_called(close_slashes(in_brackets else text))
}

const around_unit = ascii_set(" _()[]/")
const before_unit = ascii_set(" _([/%")
const after_in = ascii_set(" _([")

// Returns the symbol in the end of a heading, such as " (kN)" or " in kN", in lower case.
fn bare_symbol(ending: Str) -> Text {
  symbol = close_slashes(ending.trim_chars(around_unit)).lower_ascii()

  // Unless it leads into a unit, "in" is inches, as in "Extension (in)".
  has_in = symbol.starts_with("in") and symbol.get(2) is some(after) and after_in.has(after)
  if has_in { symbol[2..].trim_chars(around_unit) } else { symbol }
}

// Returns the symbol in a heading such as "Load (kN)" or "Load in kN", which is empty if it gives
// none. Returns none if the heading's first word isn't `name`.
pub fn symbol_after(name: Str, heading: Str) -> Text? {
  lower = heading.trim().lower_ascii()
  rest = try lower.strip_prefix(name)
  if rest.get(0) is some(next) and not around_unit.has(next) { return none }
  bare_symbol(rest)
}

// Splits any heading that ends with a known unit into its name and that unit.
pub fn Quantity.split_heading(self, heading: Str) -> (Str, Unit)? {
  for at in 1..heading.size {
    if not before_unit.has(heading[at]) { continue }
    known = @unit_called(bare_symbol(heading[at..])) else continue

    // The unit of "Travel (0.01 mm)" isn't mm.
    name = heading[..at]
    if name.count("(") + name.count("[") == name.count(")") + name.count("]") {
      return (name, known)
    }
  }

  none
}

// Returns the runs of letters in a text, in lower case.
fn words_in(text: Str) -> List<Text> {
  unicode
    .split_where(text, character => not unicode.is_letter(character))
    .filter(word => not word.is_empty())
    .map(word => word.lower_ascii())
}

// Returns the units of this quantity whose symbols are words of the text.
pub fn Quantity.units_mentioned(self, text: Str) -> List<Unit> {
  words_in(text).filter_map(word => @unit_called(word))
}

const length_symbols = "m cm mm um \u{b5}m \u{3bc}m nm in uin \u{b5}in \u{3bc}in mil ft"
const length_endings = "inch inches meter meters metre metres micron microns"

fn is_length(word: Str) -> Bool {
  length_symbols.words().has(word) or length_endings.words().any(ending => word.ends_with(ending))
}

// Whether a heading ends with a length over a length, other than the very symbol of the unit that's
// `given` for its column. The last word of such a heading could pass for its unit.
pub fn has_other_ratio(heading: Str, given: Unit?) -> Bool {
  lower = close_slashes(heading).lower_ascii()
  words = words_in(lower.replace("/", " per "))
  (over, under) = match words {
    [.., first, "per", second] => (first, second)
    // This "in" leads into a unit, as in "Strain in mm". But "in." is short for inches, so "Strain
    // in. mm" has two lengths. The words have lost that point, so it's looked for in the heading.
    [.., "in", second] if second != "in" and not lower.contains("in.") => return false
    [.., first, second] if words.has("strain") => (first, second)
    else => return false
  }

  symbol = "{over}/{under}"
  is_length(over) and is_length(under) and not (lower.contains(symbol) and given?.symbol == symbol)
}

expect Quantity.extension.unit_called(each("um", "UM", "\u{b5}m", "\u{3bc}M")) == :micrometer
expect has_other_ratio("Strain in. mm", :millimeter) and not has_other_ratio("Strain in mm", none)
expect Quantity.load.unit_called(each("mm", "kgf", "")) is none
