// What a waiver clears, and when it stops counting. packages.tests has waivers of several suites
// that were offered together.
import json
import server/scenarios { run_command }
import ../building { Building, Records }
import ../clause { Clause, Right }
import ../main { with_files }
import ../proposal { Proposal }
import ../report { Report, WaiverUse }
import ../search
import ./helpers { blocks_listed, clause_ids, report_for, suggested, waivers_used }
import ./samples {
  day, days, example_in, example_inquiry, example_records, example_turned_down, first_refusal,
  no_law_firms, records_with, sample_in, waiver_of,
}

const turned_down_file: [u8] = embed "../../examples/turned_down.json"

// The first of these clauses is waived for Dunn's deal in suite 302.
fn with_waiver(clauses: [Clause]) -> Records {
  var on_file = records_with(clauses)
  on_file.waivers["W1"] = waiver_of(on_file, "C1", sample_in(["302"]))
  on_file
}

test "a waiver clears any kind of right, and the report says that it was used" {
  on_file = with_waiver([Clause { ..no_law_firms(), right: each(Right.all) }])
  report = report_for(on_file, sample_in(["302"]))
  expect report.verdict == :clear
  expect report.waivers_used
    == [WaiverUse { waiver: "W1", clause: "C1", holder: "Acme", suites: ["302"] }]
}

test "a waiver doesn't clear another tenant or another deal" {
  other = each(
    Proposal { ..sample_in(["302"]), tenant: "Ellis" },
    Proposal { ..sample_in(["302"]), deal: "D-2" },
  )
  report = report_for(with_waiver([no_law_firms()]), other)
  expect report.verdict == :blocked and report.waivers_used.is_empty()
}

test "a waiver is outdated once its deal's businesses or dates change" {
  changed = each(
    Proposal { ..sample_in(["302"]), businesses: Set.of(["law", "dental"]) },
    Proposal { ..sample_in(["302"]), term: days("2027-01-01", "2032-01-01") },
    Proposal { ..sample_in(["302"]), term: days("2027-01-02", "2031-12-31") },
  )
  report = report_for(with_waiver([no_law_firms()]), changed)
  expect report.verdict == :blocked and report.outdated_waivers == ["W1"]
}

test "a waiver still counts if the signing day moves" {
  later = Proposal { ..example_in(["302"]), signing: day("2027-03-01") }
  report = report_for(example_records(), later)
  expect report.verdict == :conditional and waivers_used(report) == "W-1"
}

test "a waiver whose holder is misspelled isn't refused, and doesn't count" {
  var on_file = example_records()
  on_file.waivers["W-1"].holder = "Acme Legl"
  report = report_for(on_file, example_in(["302"]))
  expect report.verdict == :blocked and clause_ids(report.waivers_needed) == "acme-12"
  expect report.outdated_waivers == ["W-1"]
  expect blocks_listed(on_file, example_in(["302"])) == ["201", "402"]
}

test "a waiver is outdated if it has this deal's id, and never if it has another's" {
  on_file = with_waiver([no_law_firms()])
  renamed = Proposal { ..sample_in(["302"]), tenant: "Ellis" }
  expect report_for(on_file, renamed).outdated_waivers == ["W1"]
  other = Proposal { ..each(sample_in(["302"]), renamed), deal: "D-2" }
  expect report_for(on_file, other).outdated_waivers.is_empty()
}

test "a waiver isn't reported if its clause doesn't reach the deal" {
  out_of_reach = each(
    Clause { ..no_law_firms(), space: :floors(Set.of([4])) },
    Clause { ..no_law_firms(), businesses: Set.of(["dental"]) },
    Clause { ..no_law_firms(), through: day("2026-12-31") },
  )
  report = report_for(with_waiver([out_of_reach]), sample_in(["302"]))
  expect report.verdict == :clear
  expect report.waivers_used.is_empty() and report.outdated_waivers.is_empty()
}

test "a waiver is reported for just the suites that its clause covers" {
  var on_file = records_with([no_law_firms()])
  on_file.waivers["W1"] = waiver_of(on_file, "C1", sample_in(["302", "402"]))
  expect report_for(on_file, sample_in(["302", "402"])).waivers_used
    == [WaiverUse { waiver: "W1", clause: "C1", holder: "Acme", suites: ["302"] }]
}

test "two waivers of one clause clear their suites together" {
  var on_file = with_waiver([no_law_firms()])
  on_file.waivers["W2"] = waiver_of(on_file, "C1", sample_in(["303"]))
  report = report_for(on_file, sample_in(["302", "303"]))
  expect report.verdict == :clear
  expect report.waivers_used.map(used => (used.waiver, used.suites))
    == [("W1", ["302"]), ("W2", ["303"])]
}

test "a waiver for one suite leaves the deal's other suites blocked" {
  report = report_for(with_waiver([no_law_firms()]), sample_in(["302", "303"]))
  expect report.verdict == :blocked and report.waivers_needed[0].suites == ["303"]
  expect report.waivers_used[0].suites == ["302"]
}

test "a waiver of one clause doesn't clear its holder's other clauses" {
  on_file = with_waiver([no_law_firms(), first_refusal("acme", "2021-01-01")])
  report = report_for(on_file, sample_in(["302"]))
  expect report.verdict == :conditional and report.offers[0].clause == "C2"
}

test "when the senior holder declines, the next one is still owed its offer" {
  on_file = with_waiver([first_refusal("acme", "2021-01-01"), first_refusal("birch", "2023-01-01")])
  expect report_for(on_file, sample_in(["302"])).offers.map(offer => offer.holder) == ["Birch"]
}

test "README.md's deal is cleared by two more waivers, and no other change" {
  on_file = Building.from_json(turned_down_file).records
  expect on_file == example_turned_down()
  expect report_for(on_file, example_in(["302"])).verdict == :clear
}

test "a waiver doesn't free a suite that's leased" {
  var on_file = records_with([no_law_firms()])
  on_file.waivers["W1"] = waiver_of(on_file, "C1", sample_in(["301"]))
  expect report_for(on_file, sample_in(["301"])).verdict == :blocked
}

test "a waiver carries over only to the other suites that it names" {
  expect suggested(report_for(with_waiver([no_law_firms()]), sample_in(["302"]))) == "402 201"
  expect suggested(report_for(with_waiver([no_law_firms()]), sample_in(["303"]))) == "302 402 201"
}

test "a first offer that was turned down doesn't waive the option that it's amended to" {
  var on_file = example_turned_down()
  expect report_for(on_file, example_in(["302"])).verdict == :clear
  on_file.clauses["birch-7"].right = :expansion
  on_file.clauses["birch-7"].granted = day("2027-01-20")
  report = report_for(on_file, example_in(["302"]))
  expect report.verdict == :blocked
  expect report.waivers_needed.map(finding => finding.clause) == ["birch-7"]
  expect waivers_used(report) == "W-1 W-2" and report.outdated_waivers == ["W-3"]
  expect search.find(Building.new(on_file), example_inquiry()).blocks.map(block => block.suites)
    == [["201"]]

  on_file.waivers["W-3"].right = :expansion
  expect report_for(on_file, example_in(["302"])).verdict == :clear
}

test "a waiver doesn't pass with its lease to a new tenant" {
  var on_file = example_turned_down()
  on_file.leases["birch"].tenant = "Elm Bank"
  report = report_for(on_file, example_in(["302"]))
  expect report.verdict == :conditional and report.offers.map(offer => offer.holder) == ["Elm Bank"]
  expect waivers_used(report) == "W-1 W-2" and report.outdated_waivers == ["W-3"]

  elsewhere = report_for(on_file, example_in(["201"]))
  expect elsewhere.verdict == :clear and elsewhere.outdated_waivers == ["W-3"]
  expect suggested(elsewhere) == ""

  on_file.waivers["W-3"].deal = "D-40"
  for_another_deal = report_for(on_file, example_in(["302"]))
  expect waivers_used(for_another_deal) == "W-1 W-2"
    and for_another_deal.outdated_waivers.is_empty()
}

test "a waiver of a clause that has changed is listed as not counting, in --json too"
    with scenarios {
  var on_file = samples.example_turned_down()
  on_file.clauses["birch-7"].right = :expansion
  with_files(on_file, example_in(["302"]), () => {
    result = run_command("building deal")
    heading = "Waivers that don't count, as the deal or the clause has changed"
    expect result.exit_code == 4 and result.stdout.contains("\n{heading}:\n  W-3\n\n")
    report = json.decode_strict<Report>(run_command("building deal --json").stdout)
    expect report.outdated_waivers == ["W-3"]
  })
}
