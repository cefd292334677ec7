// Variations on the building and the deal in examples/.
import ./building { Building, Records }
import ./input { Invalid }
import ./report { Report }
import ./tests/helpers { offers_owed, report_for, suggested }
import ./tests/samples {
  day, days, example_in, example_inquiry, example_records, example_turned_down, example_waiving,
  example_with_package, example_with_renewal,
}
import ./search

fn used(report: Report) -> Text {
  report.waivers_used.map(entry => Text(entry.waiver)).join(" ")
}

test "holders who turned down two suites together are owed an offer of one alone" {
  report = report_for(example_with_package(), example_in(["302"]))
  expect report.verdict == :conditional
  expect offers_owed(report) == ["acme-14 on 302", "birch-7 on 302"]
  expect used(report) == "W-1" and report.outdated_waivers == ["W-2", "W-3"]
  expect suggested(report) == "201"
}

test "the two suites that were turned down together are clear together" {
  report = report_for(example_with_package(), example_in(["302", "303"]))
  expect report.verdict == :clear
  expect used(report) == "W-1 W-2 W-3" and report.outdated_waivers.is_empty()
}

test "a suite isn't suggested alone if it was only turned down with another" {
  report = report_for(example_with_package(), example_in(["201"]))
  expect report.verdict == :clear
  expect used(report) == "" and report.outdated_waivers.is_empty()
  expect suggested(report) == ""
}

// Acme has waived its exclusive in 302 and 303, but only 302 has been offered to anyone.
fn with_302_turned_down() -> Records {
  example_waiving([
    ("W-1", "acme-12", "302 303"),
    ("W-2", "acme-14", "302"),
    ("W-3", "birch-7", "302"),
  ])
}

test "a suite that was turned down alone is clear alone, and is suggested" {
  expect report_for(with_302_turned_down(), example_in(["302"])).verdict == :clear
  elsewhere = report_for(with_302_turned_down(), example_in(["201"]))
  expect elsewhere.verdict == :clear
  expect used(elsewhere) == "" and elsewhere.outdated_waivers.is_empty()
  expect suggested(elsewhere) == "302"
}

test "a deal that gains a suite keeps its waivers for the suites that they name" {
  report = report_for(with_302_turned_down(), example_in(["302", "303"]))
  expect report.verdict == :conditional and offers_owed(report) == ["birch-7 on 303"]
  expect used(report) == "W-1 W-2 W-3" and report.outdated_waivers.is_empty()
}

test "a first offer that was turned down doesn't waive the option that it's amended to" {
  var on_file = example_turned_down()
  expect report_for(on_file, example_in(["302"])).verdict == :clear
  on_file.clauses["birch-7"].right = :expansion
  on_file.clauses["birch-7"].granted = day("2027-01-20")
  report = report_for(on_file, example_in(["302"]))
  expect report.verdict == :blocked
  expect report.waivers_needed.map(finding => finding.clause) == ["birch-7"]
  expect used(report) == "W-1 W-2" and report.outdated_waivers == ["W-3"]
  expect search.find(Building.new(on_file), example_inquiry()).blocks.map(block => block.suites)
    == [["201"]]

  on_file.waivers["W-3"].right = :expansion
  expect report_for(on_file, example_in(["302"])).verdict == :clear
}

test "a waiver doesn't pass with its lease to a new tenant" {
  var on_file = example_turned_down()
  on_file.leases["birch"].tenant = "Elm Bank"
  report = report_for(on_file, example_in(["302"]))
  expect report.verdict == :conditional and report.offers.map(offer => offer.holder) == ["Elm Bank"]
  expect used(report) == "W-1 W-2" and report.outdated_waivers == ["W-3"]

  elsewhere = report_for(on_file, example_in(["201"]))
  expect elsewhere.verdict == :clear and elsewhere.outdated_waivers == ["W-3"]
  expect suggested(elsewhere) == ""

  on_file.waivers["W-3"].deal = "D-40"
  for_another_deal = report_for(on_file, example_in(["302"]))
  expect used(for_another_deal) == "W-1 W-2" and for_another_deal.outdated_waivers.is_empty()
}

test "a right on adjoining space is refused until one suite or the other lists its neighbor" {
  var on_file = example_waiving([("W-3", "birch-7", "302")])
  on_file.suites["301"].adjoins = Set()
  expect report_for(on_file, example_in(["302"])) fails Invalid { place: "clauses.acme-14", .. }

  on_file.suites["302"].adjoins = Set.of(["301", "303"])
  report = report_for(on_file, example_in(["302"]))
  expect report.verdict == :conditional and offers_owed(report) == ["acme-14 on 302"]
}

test "a right on adjoining space is refused if its lease's suites adjoin only each other" {
  var on_file = example_records()
  on_file.leases["acme"].suites = Set.of(["301", "302", "303"])
  expect report_for(on_file, example_in(["302"])) fails Invalid { place: "clauses.acme-14", .. }
}
