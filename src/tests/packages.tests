// A package is several suites that a holder turned down together. Its waiver counts only while the
// deal has them all. finding_space.tests has what that means for a search.
import json
import server/scenarios { run_command }
import ../building { Records }
import ../clause { Clause, Right }
import ../main { with_files }
import ../report { Report }
import ./helpers { offers_owed, report_for, suggested, waivers_used }
import ./samples {
  example_in, example_waiving, example_with_package, no_law_firms, records_with, sample_in,
  waiver_of,
}

// Acme has waived its exclusive in 302 and 303, but only 302 has been offered to anyone.
fn with_302_turned_down() -> Records {
  example_waiving([
    ("W-1", "acme-12", "302 303"),
    ("W-2", "acme-14", "302"),
    ("W-3", "birch-7", "302"),
  ])
}

test "holders who turned down two suites together are owed an offer of one alone" {
  report = report_for(example_with_package(), example_in(["302"]))
  expect report.verdict == :conditional
  expect offers_owed(report) == ["acme-14 on 302", "birch-7 on 302"]
  expect waivers_used(report) == "W-1" and report.outdated_waivers == ["W-2", "W-3"]
  expect suggested(report) == "201"
}

test "the two suites that were turned down together are clear together" {
  report = report_for(example_with_package(), example_in(["302", "303"]))
  expect report.verdict == :clear
  expect waivers_used(report) == "W-1 W-2 W-3" and report.outdated_waivers.is_empty()
}

test "a suite isn't suggested alone if it was only turned down with another" {
  report = report_for(example_with_package(), example_in(["201"]))
  expect report.verdict == :clear
  expect waivers_used(report) == "" and report.outdated_waivers.is_empty()
  expect suggested(report) == ""
}

test "a suite that was turned down alone is clear alone, and is suggested" {
  expect report_for(with_302_turned_down(), example_in(["302"])).verdict == :clear
  elsewhere = report_for(with_302_turned_down(), example_in(["201"]))
  expect elsewhere.verdict == :clear
  expect waivers_used(elsewhere) == "" and elsewhere.outdated_waivers.is_empty()
  expect suggested(elsewhere) == "302"
}

test "a deal that gains a suite keeps its waivers for the suites that they name" {
  report = report_for(with_302_turned_down(), example_in(["302", "303"]))
  expect report.verdict == :conditional and offers_owed(report) == ["birch-7 on 303"]
  expect waivers_used(report) == "W-1 W-2 W-3" and report.outdated_waivers.is_empty()
}

test "when a deal drops a suite, only a waiver of an offer stops counting" {
  right = each(Right.all)
  var on_file = records_with([Clause { ..no_law_firms(), right }])
  on_file.waivers["W1"] = waiver_of(on_file, "C1", sample_in(["302", "303"]))
  report = report_for(on_file, sample_in(["302"]))
  if right is :first_offer | :first_refusal {
    expect report.verdict == :conditional
    expect report.waivers_used.is_empty() and report.outdated_waivers == ["W1"]
    expect suggested(report_for(on_file, sample_in(["302"]))) == "402 201"
  } else {
    expect report.verdict == :clear
    expect report.waivers_used.size == 1 and report.outdated_waivers.is_empty()
    expect suggested(report_for(on_file, sample_in(["302"]))) == "303 402 201"
  }
}

test "waivers of a larger package are listed as not counting, in --json too" with scenarios {
  with_files(example_with_package(), example_in(["302"]), () => {
    result = run_command("building deal")
    heading = "Waivers that don't count, as the deal or the clause has changed"
    expect result.exit_code == 3 and result.stdout.contains("\n{heading}:\n  W-2\n  W-3\n\n")
    report = json.decode_strict<Report>(run_command("building deal --json").stdout)
    expect report.outdated_waivers == ["W-2", "W-3"]
  })
}
