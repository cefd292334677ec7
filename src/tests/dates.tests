// The days on which a right counts. options.tests has the exception for expansion options.
import ../clause { Clause, Right }
import ../lease { Lease }
import ../proposal { Proposal }
import ../report { Verdict }
import ./helpers { offers_owed, report_for, suggested }
import ./samples {
  day, days, example_in, example_records, example_with_clause, no_law_firms, records_with,
  right_on_201, sample_in, with_option,
}

fn verdict_with_option(from: Str, through: Str) -> Verdict {
  report_for(with_option(from, through), sample_in(["302"])).verdict
}

test "a right that begins partway through the proposed lease counts, even on its last day" {
  expect verdict_with_option("2029-07-01", "2029-12-31") == :blocked
  expect verdict_with_option("2031-12-31", "9999-12-31") == :blocked
  expect verdict_with_option("2032-01-01", "9999-12-31") == :clear
}

test "a right counts until its own last day" {
  expect verdict_with_option("2020-01-01", "2027-01-01") == :blocked
  expect verdict_with_option("2020-01-01", "2026-12-31") == :clear
}

test "a right with no dates of its own ends with its lease" {
  term = days("2035-01-01", "2039-12-31")
  later = Proposal { ..sample_in(["302"]), term, signing: term.from }
  expect report_for(records_with([no_law_firms()]), later).verdict == :clear
}

test "a right that ended with its lease has to be filed again under a renewal" {
  var on_file = example_records()
  on_file.leases["birch"].term.through = day("2026-12-31")
  on_file.leases["birch-2"] = Lease {
    tenant: "Birch Software",
    suites: Set.of(["401"]),
    signed: day("2026-10-01"),
    term: days("2027-01-01", "2036-12-31"),
  }

  expect report_for(on_file, example_in(["402"])).verdict == :clear

  on_file.clauses["birch-7"].lease = "birch-2"
  on_file.clauses["birch-7"].granted = day("2022-03-01")
  report = report_for(on_file, example_in(["402"]))
  expect report.verdict == :conditional and report.consents_needed.is_empty()
  expect report.offers.map(offer => (offer.clause, offer.term))
    == [("birch-7", days("2022-03-01", "2036-12-31"))]
}

test "a right counts on the signing day, even if it lapses before the term" {
  lapsing = Clause { ..no_law_firms(), through: day("2026-10-01") }
  asked = records_with([Clause { ..lapsing, right: each(:consent, :first_offer, :first_refusal) }])
  in_time = Proposal { ..sample_in(["302"]), signing: day("2026-10-01") }
  expect report_for(asked, in_time).verdict == :conditional
  expect report_for(asked, Proposal { ..in_time, signing: day("2026-10-02") }).verdict == :clear
  expect report_for(records_with([lapsing]), in_time).verdict == :blocked
}

test "a deal that's signed late still answers to a right from the first day of its term" {
  lapsing = Clause { ..no_law_firms(), right: each(Right.all), through: day("2027-01-01") }
  late = Proposal { ..sample_in(["302"]), signing: day("2027-06-01") }
  expect report_for(records_with([lapsing]), late).verdict != :clear
  lapsed = Clause { ..lapsing, through: day("2026-12-31") }
  expect report_for(records_with([lapsed]), late).verdict == :clear
}

test "an exclusive that's in force on the signing day blocks the deal" {
  exclusive = Clause { ..right_on_201(:exclusive, "2027-02-01"), businesses: Set.of(["law"]) }
  report = report_for(example_with_clause(exclusive), example_in(["201"]))
  expect report.verdict == :blocked
  expect report.waivers_needed.map(finding => finding.clause) == ["birch-10"]
  lapsed = Clause { ..exclusive, through: day("2027-01-31") }
  expect report_for(example_with_clause(lapsed), example_in(["201"])).verdict == :clear
}

test "a first refusal that begins and ends between the signing and the term is owed its offer" {
  refusal = Clause { ..right_on_201(:first_refusal, "2027-03-15"), from: day("2027-02-15") }
  report = report_for(example_with_clause(refusal), example_in(["201"]))
  expect report.verdict == :conditional and offers_owed(report) == ["birch-10 on 201"]
  expect suggested(report_for(example_with_clause(refusal), example_in(["302"]))) == ""
}
