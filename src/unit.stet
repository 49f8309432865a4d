// The units that a log's loads and extensions may be in.

pub table Quantity | usual_unit: Unit {
  load             | :newton
  extension        | :millimeter
}

// `size` is in the quantity's usual unit, or for a strain, in lengths of the sample.
pub table Unit  | symbol: Str | quantity: Quantity | size: F64       | is_strain: Bool {
  newton        | "N"         | :load              | 1.0             | false
  kilonewton    | "kN"        | :load              | 1000.0          | false
  pound_force   | "lbf"       | :load              | 4.4482216152605 | false
  kip           | "kip"       | :load              | 4448.2216152605 | false
  millimeter    | "mm"        | :extension         | 1.0             | false
  micrometer    | "\u{b5}m"   | :extension         | 0.001           | false
  inch          | "in"        | :extension         | 25.4            | false
  percent       | "%"         | :extension         | 0.01            | true
  mm_per_mm     | "mm/mm"     | :extension         | 1.0             | true
  inch_per_inch | "in/in"     | :extension         | 1.0             | true
}

// Returns the unit of this quantity that has this symbol, in any letter case.
pub fn Quantity.unit_called(self, symbol: Str) -> Unit? {
  is_micrometer = symbol.lower_ascii() is "um" | "\u{3bc}m"
  spelled = if is_micrometer { Unit.micrometer.symbol } else { symbol }
  for unit in Unit.all {
    if unit.quantity == self and unit.symbol.equals_no_case_ascii(spelled) { return unit }
  }

  none
}

// Takes out the spaces around each slash, so that "in / in" is "in/in".
pub fn close_slashes(text: Str) -> Text { text.split('/').map(piece => piece.trim()).join("/") }

// Returns the unit in a cell of a row of units, which is bare or in brackets.
pub fn Quantity.unit_in_cell(self, cell: Str) -> Unit? {
  text = cell.trim()
  in_brackets =
    text.strip_prefix("(")?.strip_suffix(")") else text.strip_prefix("[")?.strip_suffix("]")
  @unit_called(close_slashes(in_brackets else text))
}

expect Quantity.extension.unit_called(each("um", "UM", "\u{b5}m", "\u{3bc}M")) == :micrometer
expect Quantity.load.unit_called(each("mm", "kgf", "")) is none
