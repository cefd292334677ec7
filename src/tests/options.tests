// An expansion option that's over before the term counts only if its holder is staying.
import server/scenarios { CommandResult, run_command }
import ../main { printed_list, with_files }
import ../names { SuiteId }
import ./helpers { report_for, suggested }
import ./samples {
  day, days, example_in, example_with_clause, example_with_renewal, right_on_201, signed_early,
  with_option,
}

test "an option that can still be used once the deal is signed blocks it, even before the term" {
  on_file = each(
    with_option("2020-01-01", "2026-10-01"),
    with_option("2020-01-01", "2026-12-31"),
    with_option("2026-11-01", "2026-11-30"),
  )
  report = report_for(on_file, signed_early("302"))
  expect report.verdict == :blocked
  expect report.waivers_needed.map(finding => finding.clause) == ["C1"]
  expect suggested(report_for(on_file, signed_early("201"))) == "303 402"
}

test "an option that lapses before the signing doesn't count" {
  expect report_for(with_option("2020-01-01", "2026-09-30"), signed_early("302")).verdict == :clear
}

test "an option that's over before the term blocks the deal only if its holder is staying" {
  var on_file = example_with_clause(right_on_201(:expansion, "2027-03-15"))
  on_file.leases["birch"].term = days("2022-06-01", "2027-03-31")
  expect report_for(on_file, example_in(["201"])).verdict == :clear
  on_file.leases["birch"].term = days("2022-06-01", "2027-04-01")
  expect report_for(on_file, example_in(["201"])).verdict == :blocked
}

test "an option in a lease that has been renewed blocks the deal, and its suite isn't suggested" {
  report = report_for(example_with_renewal(), example_in(["201"]))
  expect report.verdict == :blocked
  expect report.waivers_needed.map(finding => (finding.clause, finding.term))
    == [("birch-10", days("2022-03-01", "2027-03-15"))]
  expect suggested(report_for(example_with_renewal(), example_in(["302"]))) == ""
}

test "a holder is staying if any lease in its name ends on or after the term's first day" {
  var on_file = example_with_renewal()
  on_file.leases["birch-2"].suites = Set.of([SuiteId(each("401", "303"))])
  expect report_for(on_file, example_in(["201"])).verdict == :blocked
  on_file.leases["birch-2"].term = days("2026-11-01", "2027-04-01")
  expect report_for(on_file, example_in(["201"])).verdict == :blocked
  on_file.leases["birch-2"].term = days("2040-01-01", "9999-12-31")
  expect report_for(on_file, example_in(["201"])).verdict == :blocked
  on_file.leases["birch-2"].term = days("2026-11-01", "2027-03-31")
  expect report_for(on_file, example_in(["201"])).verdict == :clear
}

test "a lease in another name doesn't keep an option in play" {
  var on_file = example_with_renewal()
  on_file.leases["birch-2"].tenant = "Birch Holdings"
  expect report_for(on_file, example_in(["201"])).verdict == :clear
}

test "a renewal doesn't change an option's dates or its space" {
  var lapsed = example_with_renewal()
  lapsed.clauses["birch-10"].through = day("2027-01-31")
  expect report_for(lapsed, example_in(["201"])).verdict == :clear

  var moved = example_with_renewal()
  moved.leases["birch-2"].suites = Set.of(["303"])
  moved.clauses["birch-10"].space = :same_floor
  expect report_for(moved, example_in(["302", "402"])).waivers_needed.map(finding => finding.suites)
    == [["402"]]
}

test "--find leaves out a suite that a tenant who has renewed could still take" with scenarios {
  lines = """
    1. CONDITIONAL: suite 402, floor 4, 2,200 sq ft
       Consents: Birch Software (birch-9)
       Offers: Birch Software (birch-7)
    2. CONDITIONAL: suite 302, floor 3, 2,400 sq ft
       Offers: Acme Legal (acme-14), Birch Software (birch-7)
    """
  with_files(example_with_renewal(), example_in(["201"]), () => {
    expect run_command("building deal --find")
      == CommandResult { exit_code: 3, stdout: printed_list("at least 2,000", lines) }
    expect run_command("building deal").exit_code == 4
  })
}
