// Finds the load's and the extension's columns among a header's cells.
part of log

// A column's heading starts with one of these names. If a log has several of them, the one that's
// listed first is used.
table usual_names(quantity: Quantity) -> Str {
  :load      => "load force"
  :extension => "extension elongation displacement"
}

const around_unit = ascii_set(" _()[]/")
const after_in = ascii_set(" _([")

// Returns the unit in a heading such as "Load (kN)" or "Load in kN", which is empty if it gives
// none. Returns none if the heading's first word isn't `name`.
fn unit_in(heading: Str, name: Str) -> Text? {
  lower = heading.trim().lower_ascii()
  rest = try lower.strip_prefix(name)
  if rest.get(0) is some(next) and not around_unit.has(next) { return none }
  unit = rest.trim_chars(around_unit)

  // Unless it leads into a unit, "in" is inches, as in "Extension (in)".
  has_in = unit.starts_with("in") and unit.get(2) is some(after) and after_in.has(after)
  if has_in { unit[2..].trim_chars(around_unit) } else { unit }
}

fn Header.find_column(self, quantity: Quantity) -> Column {
  for name in usual_names(quantity).words() {
    var found: Column? = none
    for position, heading in @cells {
      symbol = unit_in(heading, name) else continue
      if found is not none { fail invalid_line(@line, "two columns are called {name}") }
      given = if symbol.is_empty() { quantity.usual_unit } else { quantity.unit_called(symbol) }
      known =
        given else fail invalid_line(@line, "the unit of \"{heading.trim()}\" isn't supported")
      found = Column {
        quantity,
        position,
        label: Label { heading: heading.trim(), unit: known },
        steps_per_unit: known.size * steps_per_usual_unit(quantity),
      }
    }

    if found is some(column) { return column }
  }

  fail invalid_line(@line, "expected two numbers, or a header with a column called {quantity.name}")
}
