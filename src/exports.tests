// Writes a log as a testing machine might export it, and as a plain log of the same readings. Its
// units are written out here, so that a slip in the program's table would show.
import ./encoding { Encoding }
import ./metals { Truth }

table LoadUnit | symbol: Str | newtons: F64 {
  newton       | "N"         | 1.0
  kilonewton   | "kN"        | 1000.0
  pound        | "lbf"       | 4.4482216152605
  kip          | "kip"       | 4.4482216152605 * 1000.0
}

// `mm` is for a sample that's 80 mm long.
table ExtensionUnit | symbol: Str | mm: F64 {
  millimeter        | "mm"        | 1.0
  micrometer        | "\u{b5}m"   | 0.001
  inch              | "in"        | 25.4
  percent           | "%"         | 0.8
  metric_strain     | "mm/mm"     | 80.0
  inch_strain       | "in/in"     | 80.0
}

table Dialect        | separator: Str | mark: Str {
  commas             | ","            | "."
  semicolons         | ";"            | "."
  tabs               | "\t"           | "."
  decimal_semicolons | ";"            | ","
  decimal_tabs       | "\t"           | ","
}

// Commas stand for the separator.
table Note     | text: Str {
  blank        | ""
  comment      | "# 9900,6,1"
  field        | "Specimen,Bar 7"
  open_quote   | "Grips,\"2 wedge"
  summary      | "Load at break (kN),Extension at break (mm)"
  one_number   | "17"
  many_numbers | "1,2,3,4,5,6,7,8,9"
  accents      | "Pr\u{fc}fer,\u{10a}\u{1f600}"
}

table Other | heading: Str                 | cell: Str {
  time      | "Time (s)"                   | "12"
  day       | "Day"                        | "06.01.2027"
  stress    | "Stress"                     | "#N/A"
  remark    | "\"a, b; c, d, e, f, g, h\"" | "\"1,5; \"\"x\"\"\""
  unnamed   | ""                           | ""
}

// What's written before the row of units.
table UnitMark | text: Str {
  unmarked     | ""
  hash         | "#"
  spaced       | "# "
  doubled      | " ## "
}

type UnitPlace = headings | row | both
type Others = List<Other> where it.size <= 4
type Notes = List<Note> where it.size <= 8

pub data Export {
  load_unit: LoadUnit,
  extension_unit: ExtensionUnit,
  unit_place: UnitPlace,
  unit_mark: UnitMark,
  dialect: Dialect,
  encoding: Encoding,
  notes: Notes,
  others: Others,
  load_position: u8,
  extension_position: u8,
  has_own_names: Bool,
  is_commented: Bool,
  is_quoted: Bool,
  has_crs: Bool,
}

pub fn Export.length(self) -> F64 { 80.0 }

// The loads and extensions, in the export's units and to the digits that it shows.
pub fn Export.rows_of(self, points: [Truth]) -> List<(F64, F64)> {
  points.map(((strain, stress)) => {
    (
      (stress * 20.0 / @load_unit.newtons).round_to(4),
      (strain * @length() / @extension_unit.mm).round_to(7),
    )
  })
}

// Converts a number, to the places that NOTES.md says are kept. With more, a value that's exactly
// halfway could round up in one log and down in the other.
fn kept(number: F64, size: F64, places: Int) -> Text {
  "{(number * (size * 10.0.powi(places))).round()}e-{places}"
}

// Blank lines take the place of all that's above the readings, so that their numbers are the same.
pub fn Export.as_plain_log(self, rows: [(F64, F64)]) -> Text {
  "\n".repeat(@top().size)
    + rows
      .map(
        ((
          load,
          extension,
        )) => "{kept(load, @load_unit.newtons, 6)},{kept(extension, @extension_unit.mm, 9)}\n"
      )
      .join("")
}

fn Export.names(self) -> (Str, Str) {
  if @has_own_names { return ("Standard force", "Weg 1") }

  // "Strain in in" may mean inches per inch, and stops the run.
  ("Force", if @extension_unit == :inch { "Extension" } else { "Strain" })
}

pub fn Export.options(self) -> Text {
  chosen = if @has_own_names {
    `--load-column "standard FORCE" --extension-column "weg 1"`
  } else {
    ""
  }

  chosen + if @dialect.mark == "," { " --decimal-comma" } else { "" }
}

fn Export.headings(self) -> (Text, Text) {
  (load, extension) = @names()
  if @unit_place == :row { return ("{load}", "{extension}") }
  ("{load} [{@load_unit.symbol}]", "{extension} in {@extension_unit.symbol}")
}

fn Export.line(self, load: Str, extension: Str, other: fn(Other) -> Text) -> Text {
  var cells = @others.map(other)
  quote = if @is_quoted { "\"" } else { "" }
  cells.insert(Int(@load_position) % (cells.size + 1), "{quote}{load}{quote}")
  cells.insert(Int(@extension_position) % (cells.size + 1), "{quote}{extension}{quote}")
  cells.join(@dialect.separator)
}

// The lines above the readings.
fn Export.top(self) -> List<Text> {
  var lines = @notes.map(note => note.text.replace(",", @dialect.separator))
  (load, extension) = @headings()
  lines.push(
    (if @is_commented { "# " } else { "" }) + @line(load, extension, other => "{other.heading}")
  )
  if @unit_place != :headings {
    lines.push(@unit_mark.text + @line("({@load_unit.symbol})", @extension_unit.symbol, _ => ""))
  }

  lines
}

pub fn Export.bytes(self, rows: [(F64, F64)]) -> List<u8> {
  readings = rows.map(((load, extension)) => {
    @line(
      "{load}".replace(".", @dialect.mark),
      "{extension}".replace(".", @dialect.mark),
      other => "{other.cell}",
    )
  })

  encoding.encoded((@top() + readings).join(if @has_crs { "\r\n" } else { "\n" }), @encoding)
}

pub fn Export.header_row(self) -> Text {
  (load, extension) = @headings()
  "Header             line {@notes.size + 1}: \"{load}\" as {@load_unit.symbol}, \"{extension}\" as {@extension_unit.symbol}\n"
}
