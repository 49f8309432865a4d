fn readings_in(text: Str, format: Format = Format {}) -> List<Reading> {
  parse(text, 50.0, format).readings
}

fn problem_with(text: Str, format: Format = Format {}) -> Text {
  _ = readings_in(text, format) catch e { return e.message }
  "no problem"
}

// 1.5 N at 0.25 mm.
fn reading_on(line: Int) -> List<Reading> {
  [Reading { line, load: 1_500_000, extension: 250_000_000 }]
}

test "a log without a header is load in N, and then extension in mm" {
  expect readings_in(each("1.5,0.25", "1.5;.25\r\n", "1.5\t2.5e-1\n", "\u{feff} 1.5 , 0.25 "))
    == reading_on(1)
}

test "a header chooses the columns and their units" {
  expect readings_in(
    each(
      "load,extension\n1.5,0.25",
      "Time (s),Extension (mm),Load (kN)\n9,0.25,0.0015",
      "force_N;elongation_um;note\n1.5;250;fine",
      "\"Force [N]\"\t\"Displacement [\u{b5}m]\"\n\"1.5\"\t\"250\"",
      "displacement,loader,extension,load\n7,Ann,0.25,1.5",
    )
  ) == reading_on(2)
}

// That's how NumPy's savetxt writes one.
test "a header may be behind a #" {
  expect readings_in("# Load (kN),Extension (mm)\n0.0015,0.25") == reading_on(2)
  expect problem_with("# Load (kgf),Extension (mm)\n1.5,0.25")
    == `line 1: the unit of "Load (kgf)" isn't supported`
}

test "a comment that gives the usual units in words doesn't stop a log" {
  expect readings_in("# load in N, extension in mm\n1.5,0.25") == reading_on(2)
}

test "any heading with a unit means the same with the word in before that unit" {
  (name, other) = each(("Load", "extension"), ("force", "extension"), ("Elongation", "load"))
  unit = each("N", "kN", "mm", "\u{b5}m", "lbf", "in", "kgf")
  form = each(" in U", "_in_U", " IN  U", " (in U)", " in [U]", " in(U)")
  mark = each("", "# ")
  worded = "{mark}{name}{form.replace("U", unit)},{other}\n2,3"
  plain = "{mark}{name} {unit},{other}\n2,3"
  expect (readings_in(worded) catch _ { [] }) == (readings_in(plain) catch _ { [] })
}

test "a load may be in lbf or kip" {
  expect readings_in(each("Load (lbf),extension\n2000,0", "force_KIP,extension\n2,0"))[0].load
    == 8_896_443_231
}

test "the word in is inches, unless it leads into a unit" {
  heading = "Extension{each(" in", "_in", " (in)", " [IN]", " in ()", " in in")}"
  expect readings_in("load,{heading}\n2,3")[0].extension == 76_200_000_000
}

test "a heading that may be in inches or in mm stops the run" {
  heading = "Extension{each(" (in) mm", " in/mm", " inmm")}"
  expect problem_with("load,{heading}\n2,3") == "line 1: the unit of \"{heading}\" isn't supported"
}

test "a column in a unit of strain is multiplied by the length, whatever its name" {
  name = each("Strain", "Extension", "elongation", "Displacement")
  (symbol, cell) = each(("%", "0.5"), ("mm/mm", "0.005"), ("in/in", "5e-3"))
  text = "load,{name}{each(" U", " (U)", "_U", " in U", "/U").replace("U", symbol)}\n1.5,{cell}"
  expect readings_in(text) == reading_on(2)
  expect parse(text, 80.0).readings[0].extension == 400_000_000
}

test "strain is the last name for the extension, and has no usual unit" {
  expect readings_in("Strain (%),load,displacement\n9,1.5,0.25") == reading_on(2)
  expect readings_in("load,Strain (mm)\n1.5,0.25") == reading_on(2)
  expect problem_with("{each("", "# ")}load,Strain\n1.5,0.25")
    == `line 1: the column "Strain" needs a unit, in its heading or in a row under it`
}

test "a comment about strain is the header only if its units are known, and no other would do" {
  expect readings_in("# Load (kN),Strain (%)\n0.0015,0.5") == reading_on(2)
  remark =
    each("# load cell 4, strain rate 0.001", "# time,load,strain", "# load;extension;a, b, c, d")
  expect readings_in("{remark}\n1.5,0.25") == reading_on(2)
  expect readings_in("# load,extension\n# load in N, strain in %\n1.5,0.25") == reading_on(3)
}

test "a row of units may be the first row after the header" {
  header = each("time,Load,Strain", "time,Load (kN),Strain", "time,load_KN,Strain [%]")
  units = each("s,kN,%", "(s), (kN) ,(%)", `"","[KN]","[ % ]"`)
  expect readings_in("{header}\r\n\n# cold\n{units}\r\n9,0.0015,0.5") == reading_on(5)
  expect problem_with("{header}\n{units}\n") == "the log has no readings"
}

test "a heading and the row of units have to agree" {
  expect readings_in("load,Extension (um)\nN,\u{b5}m\n1.5,250") == reading_on(3)
  expect problem_with("Load (N),Extension\n\nkN,mm\n1,2")
    == `line 3: the unit here is kN, but the heading is "Load (N)"`
  expect problem_with("Load,Strain (mm/mm)\nkN,%\n1,2")
    == `line 2: the unit here is %, but the heading is "Strain (mm/mm)"`
}

test "any other row of units is a line that can't be read" {
  units = each("kN,", ",mm", "kgf,mm", "mm,kN", "(kN],mm", "(kN,mm)", "kN", "kN,mm,s")
  expect problem_with("load,extension\n{units}\n1,2").starts_with("line 2: ")
  expect problem_with("load,extension\n{each("1,2", "N,mm")}\nN,mm\n1,2").starts_with("line 3: ")
}

test "lines above the header are notes, whatever they hold" {
  note = each(
    "Specimen,Bar 7",
    `Grips,"2"" wedge`,
    "Ann's 5\" bar",
    "Load at break (kN),Extension at break (mm)",
    "8.6,8.17",
    "1,2,x",
    "1;2;3",
    "#N/A",
    "a\rb\u{fffd}",
  )
  mark = each("", "# ")
  expect readings_in("{note}\n{mark}time,Load (N),Extension (mm)\nnoon,1.5,0.25") == reading_on(3)
  expect readings_in("{note}\n{mark}time,Load,Extension\ns,N,mm\nnoon,1.5,0.25") == reading_on(4)
}

test "a note that would pass as a reading stops the run" {
  note = each("9,1.5,0.25", "noon, 1.5 ,\"0.25\"\r", "#N/A,1e99,-0")
  expect problem_with("bar 7\n\n{note}\ncold\n{each("", "# ")}time,load_N,extension_mm\n9,1,2")
    == "line 3: this would pass as a reading, but it's above the header"
}

test "under notes, a column has to give its unit" {
  (header, bare) = each(("Load,Extension (mm)", "Load"), ("Force (N),Elongation", "Elongation"))
  expect problem_with("Force unit,kN\n{header}\n1.5,0.25")
    == "line 2: the column \"{bare}\" needs a unit, in its heading or in a row under it"
  expect readings_in("# Force unit,N\n\n{header}\n1.5,0.25") == reading_on(4)
}

test "with no header, the last line that names both columns is the one at fault" {
  expect problem_with("bar 7\nLoad at break,Extension at break\n8,9\nLoad (kgf),Extension\n1,2")
    == `line 4: the unit of "Load (kgf)" isn't supported`
}

test "only the first header is one, so a footer or a second test stops the run" {
  start = each("bar 7\nload_N,extension_mm", "bar 7\n# load_N,extension_mm", "\n# load,extension")
  rest = each("End of test", "time,load_N,extension_mm\n1,2,3")
  expect problem_with("{start}\n1,2\n{rest}").starts_with("line 4: ")
  expect problem_with("{start}\n1,x\n# load_N,extension_mm\n1,2").starts_with("line 3: ")
}

test "a comment above the notes isn't the header, and nor is one among plain readings" {
  expect readings_in("# load in kN, extension in mm\nbar 7\n1,2\nt,load_N,extension_mm\n9,1.5,0.25")
    == reading_on(5)
  remark = each("# load in kN, extension in mm", "# time,Load (kgf),extension")
  expect readings_in("1.5,0.25\n{remark}\n1.5,0.25") == reading_on(1) + reading_on(3)
}

test "commas in another column don't hide the separator" {
  text = "{each("", "bar 7\n", "# ")}load_N;extension_mm;a, b, c, d\n1.5;0.25;e, f, g, h"
  expect readings_in(text) == reading_on(text.lines().size)
}

test "any header means the same behind a #, wherever it is among the other comments" {
  separator = each(",", ";", "\t", ", ")
  load = each("load", "Force [kN]", "LOAD_KN", "Load (kgf)")
  extension = each("extension", "Elongation (um)", "Displacement (in)", "Extension (ft)")
  columns: List<Text> = each([load, extension], [extension, load], ["time", load, extension])
  header = columns.join(separator)
  rest = "\n\n# cold\n{columns.map(_ => "2").join(separator)}"
  (plain, commented) =
    ("# bar 7\n{header}{rest}", "# bar 7\n{each("#", "# ", "## ")}{header}{rest}")
  expect problem_with(commented) == problem_with(plain)
  expect (readings_in(commented) catch _ { [] }) == (readings_in(plain) catch _ { [] })
}

test "a comment isn't the header if there's a real one, or if it doesn't name both columns" {
  expect readings_in("# Load (lbf),Extension (in)\nload_N,extension\n1.5,0.25") == reading_on(3)
  comment = each("# Load (N) was zeroed", "# load cell 4, bar 7", "# load, \"extension")
  expect readings_in("{comment}\n1.5,0.25") == reading_on(2)
}

test "comments and blank lines count as lines" {
  expect readings_in("# Ann's 5\" bar; cold\n\nload,extension\r\n\r\n1.5,0.25\n\n") == reading_on(5)
}

test "a line that can't be read stops the run" {
  expect problem_with("1,2\n3,x") == `line 2: the extension "x" isn't a number`
  expect problem_with("1,2\nnan,3") == `line 2: the load "nan" isn't a number`
  expect problem_with("1,2\n,3") == `line 2: the load "" isn't a number`
  expect problem_with("1,2\n3") == "line 2: expected 2 cells, but found 1"
  expect problem_with("1,2\n3,5,4") == "line 2: expected 2 cells, but found 3"
  expect problem_with("1;2\n3,5;4") == `line 2: the load "3,5" isn't a number`
  expect problem_with("1,2\n\"3,4\n5\",6") == "line 2: a quote isn't closed"
  expect problem_with("1e9,-1e6") == "no problem"
  expect problem_with("1.1e9,2") == "line 1: the load 1.1e9 is out of range"
  expect problem_with("1,-1e305") == "line 1: the extension -1e305 is out of range"
}

test "a reading isn't skipped as a comment" {
  cell = each("#N/A", "#DIV/0!", "#VALUE!", "#REF!", "#NUM!", "#NAME?", "#NULL!")
  separator = each(",", ";", "\t")
  expect problem_with("1{separator}2\n{cell} {separator}3")
    == "line 2: the load \"{cell}\" isn't a number"
  expect readings_in("time,load,extension\n{cell},1.5,0.25") == reading_on(2)
  expect problem_with("1,2\n# note\r3,4\n5,6") == "line 2: a CR isn't followed by an LF"
}

test "nor is one with an error that isn't among the usual seven" {
  cell = each("#SPILL!", "#NV", "#WERT!", "########")
  expect problem_with("1,2\n{cell},3\n4,5").starts_with("line 2: ")
}

// Spreadsheets write their errors in capitals, in the user's language.
const error_letters = "ABCDEFGHIJKLMNOPQRSTUVWXYZ#\u{a1}\u{c1}\u{41d}\u{414}"

test "no row that starts with an error is skipped, in any language or place" (
  letters: List<u8>,
  first_letter: u8,
  place: u8,
) {
  alphabet = error_letters.char_list()
  name = ([first_letter] + letters).map(at => "{alphabet[Int(at) % alphabet.size]}").join("")
  separator = each(",", ";", "\t")
  header = each("# no header", "load{separator}extension", "# load{separator}extension")
  var lines: List<Text> = [header, "1{separator}2", "3{separator}4"]
  at = 1 + Int(place) % lines.size
  lines.insert(at, "#{name}{each("", "!", "?", "/0!")}{separator}5")
  expect problem_with(lines.join("\n")).starts_with("line {at + 1}: ")
}

test "but a comment may look like a reading, or mention an error" {
  comment = each("#9,9", "# 9,9\r", "#N/A means no reading, here", "  #", "####")
  expect readings_in("{comment}\n1.5,0.25") == reading_on(2)
}

test "a comment in capitals is safe above the header, or with a space after its #" {
  expect readings_in(
    each("#AREA,78.5\nload,extension\n1.5,0.25", "# AREA,78.5\n#Area,78.5\n1.5,0.25")
  ) == reading_on(3)
  expect problem_with("#AREA,78.5\n1.5,0.25")
    == "line 1: this may be a row with an error. If not, put a space after the #"
}

test "a header that leaves any doubt is refused" {
  expect problem_with("Load (kgf),extension") == `line 1: the unit of "Load (kgf)" isn't supported`
  expect problem_with("load,load,extension") == "line 1: two columns are called load"
  expect problem_with(each("1,2,3", "1,x", "stress,strain"))
    == "line 1: expected two numbers, or a header with a column called load"
  expect problem_with(each("", "# nothing\n", "load,extension\n")) == "the log has no readings"
}

type Nanometers = Int where -1_000_000_000_000 <= it <= 1_000_000_000_000
type Mm = Decimal(9)

test "an extension with nine decimal places is read exactly" (whole: Nanometers, extra: u8) {
  steps = if whole > 0 { whole * 1000 - extra } else { whole * 1000 + extra }
  expect readings_in("0,{Mm.units(steps)}")[0].extension == steps
}

test "a damaged log is read in full or refused" (position: u8, character: Char) {
  sound = "# a\nForce (kN),\"extension\"\n1.5,0.25\n-2e0,3\n"
  at = Int(position) % sound.size
  damaged = "{sound[..at]}{character}{sound[at + 1..]}"
  readings = readings_in(damaged) catch _ { return }
  rows = damaged.lines().count(line => not line.is_blank() and not line.trim().starts_with("#"))
  expect rows - 1 <= readings.size <= rows
}

table Damage      | row: Str {
  word            | "12,high"
  empty_cell      | ",0.5"
  missing_cell    | "12"
  extra_cell      | "12,0.5,7"
  other_separator | "12;0.5"
  second_header   | "load,extension"
  cell_error      | "#N/A,0.5"
  too_large       | "1e10,0.5"
}

test "every row becomes its own reading, and a bad one anywhere stops the run" (
  rows: List<(i16, i16, Bool)>,
  place: u8,
  damage: Damage,
) {
  var lines: List<Text> = ["load,extension", "0,0"]
  var expected: List<Reading> = [Reading { line: 2, load: 0, extension: 0 }]
  for (load, extension, is_after_note) in rows {
    if is_after_note { lines.append(["", "# note"]) }
    lines.push("{load},{extension}e-3")
    expected.push(Reading {
      line: lines.size,
      load: Int(load) * 1_000_000,
      extension: Int(extension) * 1_000_000,
    })
  }

  expect readings_in(lines.join("\n")) == expected

  at = 1 + Int(place) % lines.size
  lines.insert(at, damage.row)
  expect problem_with(lines.join("\n")).starts_with("line {at + 1}: ")
}

fn choosing(extension: Str) -> Format { Format { extension_column: "{extension}" } }

test "a column is chosen by its whole heading, with or without its unit, in any case" {
  name = each("Strain 1", "Tensile strain (Strain 1)", "L\u{c4}ngung", "Gauge/B")
  (symbol, cell) = each(("%", "0.5"), ("mm/mm", "0.005"), ("\u{b5}m", "250"))
  heading = name + each(" U", " (U)", "_U", " in U", "[U]", " / U").replace("U", symbol)
  chosen = each(name, heading).upper_ascii().replace("\u{c4}", each("\u{c4}", "\u{e4}"))
  text = "{each("", "# ")}Extension,{heading},{name} 2 (mm),load\n9,{cell},9,1.5"
  expect readings_in(text, choosing(chosen)) == reading_on(2)
}

test "both columns may be chosen, and take their units from the row of units" {
  (load, extension) = each(("Kraft", "Weg"), ("1", "2"))
  format = Format { load_column: load, extension_column: extension }
  expect readings_in("load,extension\n{extension},0,{load}\n%,s,kN\n0.5,9,0.0015", format)
    == reading_on(4)
}

test "a chosen column needs a unit, unless it has a usual name for its quantity" {
  expect readings_in("load,Extension,Displacement\n1.5,9,0.25", choosing("displacement"))
    == reading_on(2)
  name = each("Weg", "Strain", "Extension 2", "Force", "Travel (0.01 mm)")
  expect problem_with("load,{name}\n1,2", choosing(name))
    .starts_with("line 1: the column \"{name}\" needs a unit")
}

const no_header = `no header has columns for the load and "Strain", each with a known unit or none`

test "a name that no header has stops the run" {
  text = each("1,2", "load,extension\n1,2", "# load,extension\n1,2", "time,Strain (%)\n1,2")
  expect problem_with(text, choosing("Strain")) == no_header
  heading = each("Strain 1 (%)", "Strain (ppm)", "Strain (in) mm", "Strain in/mm")
  expect problem_with("bar 7\nload_N,{heading}\n1,2", choosing("Strain"))
    == "{no_header}. The nearest is on line 2"
}

test "choosing a heading doesn't settle which of two units it's in" {
  heading = each("Extension (in) mm", "Extension in/mm", "Strain \u{b5}m/mm")
  chosen = each(heading, heading.trim_suffix("mm").trim_chars(ascii_set(" /")))
  expect problem_with("load,{heading}\n{each("", "N,mm\n")}1,2", choosing(chosen))
    .starts_with("no header has ")
}

test "a name that two headings match stops the run" {
  text = "load,Strain (%),STRAIN{each("", " (mm/mm)")}\n1.5,0.5,9"
  expect problem_with(text, choosing("Strain")) == `line 1: two columns are called "Strain"`
  expect readings_in(text, choosing("strain (%)")) == reading_on(2)
}

test "a load rate beside the load stops the run, unless the column is chosen" {
  text = "Load rate,Load,Extension\n9,1.5,0.25"
  expect problem_with(text) == `line 1: the unit of "Load rate" isn't supported`
  expect readings_in(text, Format { load_column: "Load" }) == reading_on(2)
}

const with_commas = Format { mark: :comma }

test "with decimal commas, cells are separated by semicolons or tabs" {
  text = each(
    "1,5;,25",
    "\"1,5\"; 2,5e-1\r\n",
    "a, b, c, d;load;extension\n6.1.2027;1,5;0,25",
    "# load in kN, extension in mm\n0,0015;0,25",
  )
  expect readings_in(text.replace(";", each(";", "\t")), with_commas)
    == reading_on(text.lines().size)
  expect problem_with(each("1,2", "1|2", "load,extension\n1,2"), with_commas)
    .starts_with("line 1: ")
}

test "and a point in a load or an extension stops the run" {
  cell = each("1.600", "1.600,5", "1,600,5", "1 600")
  expect problem_with("0;0\n{cell};1", with_commas)
    == "line 2: the load \"{cell}\" isn't a number with a decimal comma"
  expect problem_with("0;0\n1;{cell}", with_commas).starts_with("line 2: the extension ")
  expect problem_with("{cell};1\n0;0", with_commas).starts_with("line 1: ")
}

test "a note passes as a reading by the log's own decimal mark" {
  (point, comma) = ("9.5;6\nload_N;extension_um\n2;3", "9,5;6\nload_N;extension_um\n2;3")
  expect problem_with(point).starts_with("line 1: this would pass")
  expect problem_with(comma, with_commas).starts_with("line 1: this would pass")
  expect readings_in(comma).size == 1 and readings_in(point, with_commas).size == 1
}

test "a comment with a unit that isn't known isn't passed over for one above it" {
  expect problem_with(
    "# load,extension\n# Load (kgf),extension\n{each("", "# t,load,strain\n")}1,2"
  ) == `line 2: the unit of "Load (kgf)" isn't supported`
}

test "a header behind a # may be quoted, or end with a tab" {
  expect readings_in("# \"Load (kN)\",\"Extension\"\n0.0015,0.25") == reading_on(2)
  expect readings_in(
    "# Load (kN)\t{each("Extension", "Strain (mm)")}\t\r\n0.0015\t0.25{each("", "\t")}"
  ) == reading_on(2)
}

test "a tab after a # is before an empty heading, but may be just a space before units" {
  expect readings_in("#\tload\textension\n9\t1.5\t0.25") == reading_on(2)
  expect readings_in("load\textension\n#\tkN\tmm\n0.0015\t0.25") == reading_on(3)
  expect readings_in("n\tload\textension\n#\tkN\tmm\n9\t0.0015\t0.25") == reading_on(3)
}

test "a quoted heading with an unknown unit stops a plain log only if it's right after the #" {
  expect problem_with("#\"Load (kgf)\",extension\n1.5,0.25").starts_with("line 1: the unit of ")
  expect readings_in("# \"Load (kgf)\",extension\n1.5,0.25") == reading_on(2)
}

fn picked(choices: [Str], at: u8) -> Str { choices[Int(at) % choices.size] }

test "spaces around the slash of a strain's unit don't matter" {
  (length, slash) = (each("in", "mm", "IN"), each(" / ", "/ ", " /", "  /  "))
  symbol = "{length}{slash}{length}"
  name = each("Strain", "Extension")
  heading = name + each(" U", " (U)", "_U", " in U", " / U").replace("U", symbol)
  for mark in ["", "# "] {
    text = "{mark}load,{heading}\n1.5,0.005"
    expect readings_in(text) == reading_on(2)
    expect readings_in(text, choosing(name)) == reading_on(2)
    expect readings_in(text, choosing(heading)) == reading_on(2)
    expect readings_in(text, choosing(heading.replace(slash, "/"))) == reading_on(2)
    expect readings_in("{mark}load,{name}\nN,({symbol})\n1.5,0.005") == reading_on(3)
  }
}

test "a length over a length is read as a strain or stops the run, however it's spelled" (
  picks: [u8; 5],
) {
  lengths = ["in", "mm", "in", "mm", "in.", "Inch", "inches", "\u{b5}m", "\u{b5}in", "millimetres"]
  (over, under) = (picked(lengths, picks[0]), picked(lengths, picks[1]))
  name = picked(["Strain", "Extension", "Axial strain", "Gauge 2"], picks[2])

  // The last three only divide in a strain's heading, and never in "in mm" or "in inches".
  joints = ["/", " / ", " per ", "_per_", "_", " ", "-"]
  joint = picked(joints[..if name.ends_with("train") { 7 } else { 4 }], picks[3])
  if over == "in" and joint is "_" | " " | "-" and under is not "in" | "in." { return }

  is_known = over == under and over is "in" | "mm" and joint.has('/')
  heading = name + picked([" U", "_U", " (U)", "[U]"], picks[4]).replace("U", over + joint + under)
  var formats: List<Format> = [choosing(name), choosing(heading)]
  if not name.has(' ') { formats.push(Format {}) }
  for format in formats {
    for mark in ["", "# "] {
      header = "{mark}load,{heading}\n"
      if is_known {
        expect readings_in("{header}1.5,0.005", format) == reading_on(2)
      } else {
        expect problem_with("{header}1.5,0.005", format).contains("line 1")
        expect problem_with("{header}N,in\n1.5,0.005", format).contains("line 1")
      }
    }
  }
}

test "a heading with just one length as its unit is a length" {
  (heading, steps) = each(
    ("Extension in in", 25_400_000_000),
    ("Strain / in", 25_400_000_000),
    ("Extension / mm", 1_000_000_000),
    ("Strain (mm)", 1_000_000_000),
    ("strain_in_mm", 1_000_000_000),
  )
  format = each(Format {}, choosing(heading))
  expect readings_in("load,{heading}\n2,1", format)[0].extension == steps
}

test "a strain that's misspelled doesn't stop the run if its column isn't used" {
  expect readings_in("{each("", "# ")}load,strain_in_in,extension\n1.5,9,0.25") == reading_on(2)
}

test "nor does a remark that mentions a strain" {
  remark = each("# load in N, strain rate 2 mm/min", "# load cell 4, strain gauge 25 mm - 50 mm")
  expect readings_in("{remark}\n1.5,0.25") == reading_on(2)
}

test "a # before a row of units changes nothing" {
  (header, units, row) = each(
    ("Load,Extension", "kN,mm", "2,3"),
    ("Load,Extension", "N,IN", "2,3"),
    ("Load (lbf),Strain", `"lbf","%"`, "2,3"),
    ("Point,Load,Extension", ",(kip),[um]", "1,2,3"),
    ("Time,Extension,Load,", "S,in / in,KN,", "1,2,3,"),
  )
  (top, separator) = (each("", "# ", "bar 7\n", "# 50 kN load cell\n"), each(",", ";", "\t"))
  text = "{top}{header}\r\n\n# cold\n?{units}\r\n# dry\n{row}".replace(",", separator)
  expect parse(text.replace("?", each("#", "# ", " ##")), 50.0)
    == parse(text.replace("?", ""), 50.0)
}

test "a row of units behind a # needs no header" {
  expect readings_in(each("# kN,mm\n0.0015,0.25", "#N,um\n1.5,250")) == reading_on(2)
  expect readings_in("# N,in\n2,3")[0].extension == 76_200_000_000
}

test "a row of units behind a # is only a comment if one of them isn't known" {
  expect readings_in("{each("", "load,extension")}\n# kgf,mm\n1.5,0.25") == reading_on(3)
}

test "units may be given any number of times, but have to agree" (
  rows: List<(Bool, Bool)>,
  place: u8,
) {
  // One of the rows may have no #.
  var lines: List<Text> = [each("Load,Extension", "Load (kN),Extension"), "# kN,mm"]
  for at, (is_newtons, is_inches) in rows {
    mark = if at == Int(place) % 4 { "" } else { "#" }
    lines.push("{mark}{if is_newtons { "N" } else { "kN" }},{if is_inches { "in" } else { "mm" }}")
  }

  text = "{lines.join("\n")}\n0.0015,0.25"
  if (rows.find_where(row => row.0) else rows.find_where(row => row.1)) is some(at) {
    expect problem_with(text).starts_with("line {at + 3}: the unit here is ")
  } else {
    expect readings_in(text) == reading_on(lines.size + 1)
  }
}

test "a comment that mentions another unit stops a log whose load has none" {
  comment = each("# U", "#50U cell", "# load_U, cold", "# Force (U),Stroke (mm)", "# U\u{b7}m")
    .replace("U", each("kN", "KN", "lbf", "Kip"))
  top = each(
    "# bar 7\nC\nC",
    "\nC\nload,extension\nC",
    "load,Extension (mm)\nC",
    "# load,Strain (%)\nC",
  )
  expect problem_with("{top.replace("C", comment)}\n1,2")
    .starts_with("line 2: this comment mentions")

  given = each("# bar 7\nLoad (N),extension", "load,extension\nN,mm", "load,extension\n# N,mm")
  expect readings_in("{comment}\n{given}\n{comment}\n1.5,0.25") == reading_on(5)
}

test "a unit isn't mentioned by part of a word, by the header, or below the first reading" {
  top = each("# unknown knee, skipped", "# 5 kips", "# kn\u{e4}ckt", "# N and mm")
  expect readings_in("{top}\n1.5,0.25") == reading_on(2)
  expect readings_in("{each("", "# ")}load,extension,Limit (kN)\n1.5,0.25,9") == reading_on(2)
  expect readings_in("load,extension\n1.5,0.25\n# kN,in\n1.5,0.25") == reading_on(2) + reading_on(4)
  expect problem_with("load,extension\n1.5,0.25\n#N,mm").starts_with("line 3: ")
}
