// The command's files, options and exit codes, with the real main on a simulated machine. The tests
// in tests/ run it by the helpers here, too.
import server/scenarios { CommandResult, run_command, start_command, write_file }
import ./building { Records }
import ./listing { Listing }
import ./tests/samples {
  crowded_deal, crowded_records, example_in, example_inquiry, example_records, example_waiving,
  example_with_package, records, sample_in,
}

// Runs a test's commands on a machine that has the files "building" and "deal".
pub fn with_files(on_file: Records, proposed: Proposal, scene: fn()) {
  building_json = json.encode(on_file)
  deal_json = json.encode(proposed)
  files: [(Str, [u8]); 2] = [("building", building_json.bytes), ("deal", deal_json.bytes)]
  scenarios.run(main, autostart: false, files: files, scene)
}

// Runs a test's commands on these records, and on the example's deal for this area with no suites.
pub fn with_inquiry(on_file: Records, area: Int, scene: fn()) {
  with_files(on_file, example_in(["302"]), () => {
    write_file("deal", json.encode(Inquiry { ..example_inquiry(), area }))
    scene()
  })
}

// Returns what --find prints for the example's deal.
pub fn printed_list(size: Str, lines: Str) -> Text {
  dates = "2027-04-01 to 2032-03-31, signing 2027-02-01"
  "SPACE: deal D-41 for Dunn & Reyes (law), {size} sq ft, {dates}\n\n{lines}\n"
}

pub fn refused_with(message: Str) -> CommandResult {
  CommandResult { exit_code: 2, stderr: "tenant-rights: {message}\n" }
}

test "--json prints the same report that the library returns" with scenarios {
  with_files(records(), sample_in(["301"]), () => {
    result = run_command("building deal --json")
    expect result.exit_code == 4
    expect json.decode_strict<Report>(result.stdout)
      == rights.check(Building.new(records()), sample_in(["301"]))
  })
}

test "--json keeps every part of a full report" with scenarios {
  with_files(crowded_records(), crowded_deal(), () => {
    expect json.decode_strict<Report>(run_command("building deal --json").stdout)
      == rights.check(Building.new(crowded_records()), crowded_deal())
  })
}

test "--json prints the same listing that the library returns" with scenarios {
  with_inquiry(example_with_package(), 2000, () => {
    expect json.decode_strict<Listing>(run_command("building deal --find --json").stdout)
      == search.find(Building.new(example_with_package()), example_inquiry())
  })
}

test "bad input exits with 2, and names the file at fault" with scenarios {
  with_files(records(), sample_in(["999"]), () => {
    expect run_command("building deal")
      == refused_with(`deal: suites: the building has no suite "999"`)
    expect run_command("missing deal") == refused_with("missing: no such file or folder")
    write_file("empty", "\{}")
    expect run_command("empty deal") == refused_with("empty: businesses: is needed")
    expect run_command("building empty") == refused_with("empty: deal: is needed")
    expect run_command("building").exit_code == 2
  })
}

test "a report that can't be written doesn't exit as if the deal were clear" with scenarios {
  with_files(records(), sample_in(["302"]), () => {
    process = start_command("building deal")
    process.close_output()
    expect process.wait_for_exit(1m) == 1
  })
}

test "a list that can't be written doesn't exit as if a block were clear" with scenarios {
  with_inquiry(example_records(), 2000, () => {
    process = start_command(each("building deal --find", "building deal --find --json"))
    process.close_output()
    expect process.wait_for_exit(1m) == 1
  })
}

test "--find exits with 4 if no block would do" with scenarios {
  with_inquiry(example_records(), 4000, () => {
    stdout = printed_list("at least 4,000", "No block of up to 6 adjoining suites would do.")
    expect run_command("building deal --find") == CommandResult { exit_code: 4, stdout }
    expect run_command("building deal --find --json")
      == CommandResult { exit_code: 4, stdout: "\{\"blocks\": []}\n" }
  })
}

test "--find exits with 3 if no block is clear, and --json has the check's offers" with scenarios {
  with_inquiry(example_waiving([("W-1", "acme-12", "302 303")]), 4000, () => {
    lines = """
      1. CONDITIONAL: suites 302, 303, floor 3, 4,200 sq ft
         Offers: Acme Legal (acme-14), Birch Software (birch-7)
      """
    expect run_command("building deal --find")
      == CommandResult { exit_code: 3, stdout: printed_list("at least 4,000", lines) }

    write_file("moved", json.encode(Proposal { ..example_in(["302", "303"]), area: 4000 }))
    report = json.parse(run_command("building moved --json").stdout)
    block = `"suites":["302","303"],"floors":[3],"area":4200,"verdict":"conditional"`
    findings = "\"consents_needed\":[],\"offers\":{report.at("offers").json()}"
    stdout = "\{\"blocks\": [\n  \{{block},{findings}}\n]}\n"
    expect run_command("building deal --find --json") == CommandResult { exit_code: 3, stdout }
  })
}

test "--max-area leaves out larger blocks, and is shown on the first line" with scenarios {
  with_inquiry(example_with_package(), 2000, () => {
    expect run_command("building deal --find --max-area 4200").stdout
      .contains("\n2. CLEAR: suites 302, 303, floor 3, 4,200 sq ft\n")
    expect not run_command("building deal --find --max-area 4199").stdout.contains("303")
    lines = """
      1. CONDITIONAL: suite 402, floor 4, 2,200 sq ft
         Consents: Birch Software (birch-9)
         Offers: Birch Software (birch-7)
      2. CONDITIONAL: suite 302, floor 3, 2,400 sq ft
         Offers: Acme Legal (acme-14), Birch Software (birch-7)
      """
    expect run_command("building deal --find --max-area 2999")
      == CommandResult { exit_code: 3, stdout: printed_list("2,000 to 2,999", lines) }
  })
}

test "--max-area needs --find, and a whole number no less than the area" with scenarios {
  with_files(example_records(), example_in(["302"]), () => {
    expect run_command("building deal --find --max-area 1999")
      == refused_with("deal: area: is more than the maximum area of 1,999 sq ft")
    expect run_command("building deal --find --max-area 2000").exit_code == 4
    options = each(
      "--max-area 3000",
      "--find --max-area 3000.5",
      "--find --max-area 3,000",
      "--find --max-area -3000",
      "--find --max-area",
    )
    result = run_command("building deal {options}")
    expect result.exit_code == 2 and result.stdout == ""
  })
}
