// How the command reads a log with a header, notes or other units, and when it stops at one.
import server/scenarios { CommandResult, run_command }
import ./command { expect_outcome, run_on }
import ./encoding { Encoding }
import ./exports { Export }
import ./main { with_tool }
import ./metals { Specimen }
import ./steel_bar {
  Report, bar_log, bar_report, exported_bar, in_kilonewtons, rewritten, rows, straight_part,
}

// Units

test "a log in kN that's unloaded in small steps gets its figures" with scenarios {
  rest = "8100,0.15 8200,0.25 8300,0.4 8400,0.8 8500,1 8600,1.2 6400,1.1725 4000,1.1425 "
    + "2000,1.1175 0,1.0925 4000,1.1425 8000,1.1925 8700,1.4 9400,5 9000,7 0,7.2"
  input = "# load in kN, extension in mm\n" + in_kilonewtons(straight_part + rows(rest))
  report = Report {
    ..bar_report(1, `line 1: "load in kN" as kN, "extension in mm" as mm`),
    offset_yield: "417.6 MPa at 1% offset",
    yield_lines: "between lines 15 and 16",
    peak_line: 26,
  }

  with_tool(() => expect_outcome(input, :reported(report), "--offset 1%"))
}

// This is another sample, so its readings aren't the bar's.
test "a log in lbf and inches gets its figures in MPa and mm" with scenarios {
  readings = "0.00000,0 0.00040,180 0.00079,355 0.00119,540 0.00158,715 0.00199,900 0.00238,1080 "
    + "0.00279,1260 0.00319,1445 0.00358,1620 0.00398,1800 0.00600,1820 0.01000,1840 0.01400,1860 "
    + "0.02000,1890 0.08000,2020 0.20000,2110 0.28000,2020 0.31000,1930 0.32000,0"
  input = "Extension (in)\tForce [lbf]\n" + rows(readings).replace(",", "\t")
  report = Report {
    modulus: "198.2",
    offset_yield: "407.0 MPa at 0.2% offset",
    ultimate: "469.3",
    stretch: "lines 6 to 10: 5 readings, from 159.0 to 321.4",
    error: "0.42%",
    zero: "0.00001",
    yield_lines: "between lines 13 and 14",
    peak_line: 18,
    header: `line 1: "Force [lbf]" as lbf, "Extension (in)" as in`,
  }

  with_tool(() => expect_outcome(input, :reported(report)))
}

test "the report gives the headings as they're written, and the units in one spelling"
    with scenarios {
  header = each(
    `"Force_KN", Elongation (um) `,
    `#"Force_KN"," Elongation (um)"`,
    "## Force_KN,Elongation (um)\r",
  )
  with_tool(() => {
    expect run_on("\n{header}\n{straight_part}").stdout.ends_with(
      "\nHeader             line 2: \"Force_KN\" as kN, \"Elongation (um)\" as \u{b5}m\n"
    )
  })
}

test "a strain in inches per inch isn't read as inches" with scenarios {
  strains = rewritten(bar_log, (load, mm) => "{load},{(mm / 50.0).round_to(6)}")
  report = bar_report(1, `line 1: "Load (N)" as N, "Strain (in / in)" as in/in`)
  with_tool(() => {
    expect_outcome("Load (N),Strain (in / in)\n{strains}", :reported(report))
    expect_outcome(
      "load_N,strain_in_per_in\n{strains}",
      :stopped(`line 1: the unit of "strain_in_per_in" isn't supported`),
      "--extension-column strain_in_per_in",
    )
    expect_outcome(
      "Load (N),Strain in in\n{strains}",
      :stopped(`line 1: the unit of "Strain in in" isn't supported`),
    )
  })
}

test "units behind a # aren't missed" with scenarios {
  readings = in_kilonewtons(bar_log).lines().map(line => "{line}\n")
  counted = List.filled_by(readings.size, at => "{at + 1},{readings[at]}").join("")
  report = bar_report(2, `line 1: "Load" as kN, "Extension" as mm`)
  message = "line 2: this comment mentions kN, but the load has no unit. Give the log a header "
    + `with units, such as "Load (kN),Extension (mm)"`
  with_tool(() => {
    expect_outcome("Point,Load,Extension\n#,kN,mm\n{counted}", :reported(report))
    expect_outcome("# Bar 7\n# Force (kN),Stroke (mm)\n{readings.join("")}", :stopped(message))
  })
}

test "the last of several comments is the header, and one among the readings gives no unit"
    with scenarios {
  top =
    "# Bar 7, 50 kN load cell\n# load,extension\n# Load (kN),Extension (mm)\n# kN,mm\n(kN),(mm)\n"
  readings = in_kilonewtons(bar_log).replace("8.2,0.25", "# load in lbf, extension in in\n8.2,0.25")
  report = Report {
    ..bar_report(5, `line 3: "Load (kN)" as kN, "Extension (mm)" as mm`),
    yield_lines: "between lines 17 and 19",
    peak_line: 23,
  }

  with_tool(() => expect_outcome(top + readings, :reported(report)))
}

test "two rows of units that disagree stop the run" with scenarios {
  input = "Load,Extension\n# kN,mm\nN,mm\n{in_kilonewtons(bar_log)}"
  message = "line 3: the unit here is N, but line 2 gives kN"
  with_tool(() => expect_outcome(input, :stopped(message)))
}

// Exports

test "an export is read with its notes and its row of units" with scenarios {
  report = Report {
    ..bar_report(7, `line 6: "Load" as kN, "Extension" as mm`),
    modulus: "40.01",
    error: "0.06%",
  }

  with_tool(() => expect_outcome(exported_bar, :reported(report)))
}

test "the extensometer's strain may be chosen over the crosshead's travel" with scenarios {
  report = bar_report(7, `line 6: "Load" as kN, "Strain 1" as %`)
  message = `no header has columns for "Kraft" and the extension, each with a known unit or none`
  with_tool(() => {
    expect_outcome(exported_bar, :reported(report), `--extension-column "strain 1"`)
    expect_outcome(exported_bar, :stopped(message), "--load-column Kraft")
  })
}

test "an export that leaves a reading or a unit in doubt stops the run" with scenarios {
  with_tool(() => {
    expect_outcome(
      "Specimen,Bar 7\n9900,6\nLoad (N),Extension (mm)\n{bar_log}",
      :stopped("line 2: this would pass as a reading, but it's above the header"),
    )
    expect_outcome(
      "Load (N),Extension\nkN,mm\n{in_kilonewtons(bar_log)}",
      :stopped(`line 2: the unit here is kN, but the heading is "Load (N)"`),
    )
    expect_outcome(
      "Force unit,kN\nSpecimen,Bar 7\nLoad,Extension\n{in_kilonewtons(bar_log)}",
      :stopped(`line 3: the column "Load" needs a unit, in its heading or in a row under it`),
    )
  })
}

fn with_comma(number: Str) -> Text { number.replace(".", ",") }

test "an export with decimal commas gets its figures, with a point" with scenarios {
  top = """
    Sample;B-12
    Date;06.01.2027
    "Day";"Strain";"Standard force"
    "";"%";"N"

    """
  readings =
    rewritten(bar_log, (load, mm) => "06.01.2027;" + with_comma("{2.0 * mm};{load.to_fixed(1)}"))
  report = bar_report(4, `line 3: "Standard force" as N, "Strain" as %`)
  options = `--load-column "Standard force" --decimal-comma`
  with_tool(() => expect_outcome(top + readings, :reported(report), options))
}

test "a point between the thousands isn't taken for a decimal mark" with scenarios {
  readings = rewritten(bar_log, (load, mm) => {
    newtons = if load < 1000.0 { "{load}" } else { (load / 1000.0).to_fixed(3) }
    "{newtons};{with_comma("{mm}")}"
  })

  input = "Load (N);Extension (mm)\n{readings}"
  message = `line 4: the load "1.600" isn't a number with a decimal comma`
  with_tool(() => expect_outcome(input, :stopped(message), "--decimal-comma"))
}

test "a log in UTF-16 gets the same report, unless it's cut off inside a character" with scenarios {
  unquoted = exported_bar.trim().replace("\"", "")
  bytes = encoding.encoded(unquoted, each(Encoding.little_endian, :big_endian))
  options = `--extension-column "Strain 1"`
  message = "line 27: the extension \"16.\u{fffd}\" isn't a number"
  with_tool(() => {
    expect run_on(bytes, options) == run_on(exported_bar, options)
    expect_outcome(bytes[..bytes.size - 1], :stopped(message), options)
  })
}

test "an export gets the same figures as a plain log of the same readings" (
  specimen: Specimen,
  exported: Export,
) with scenarios {
  readings = exported.rows_of(specimen.pulled())
  options = "--area 20 --length {exported.length()}"
  with_tool(() => {
    for form in ["", "--curve"] {
      plain = run_command("- {options} {form}", input: exported.as_plain_log(readings))
      result =
        run_command("- {options} {form} {exported.options()}", input: exported.bytes(readings))
      header_row = if form == "" and plain.exit_code == 0 { exported.header_row() } else { "" }
      expect plain.exit_code <= 1
      expect result == CommandResult { ..plain, stdout: plain.stdout + header_row }
    }
  })
}
