// A deal's suites have to be vacant for its whole term, and large enough together.
import ../lease { Lease }
import ../proposal { Proposal }
import ../report { Occupancy }
import ./helpers { report_for }
import ./samples { days, records, sample_in, signed_early }

test "a vacant suite that's large enough is clear" {
  expect report_for(records(), sample_in(["303"])).verdict == :clear
}

test "a suite that's leased for any day of the term is blocked" {
  late = Proposal { ..sample_in(["401", "402"]), term: days("2032-05-31", "2035-12-31") }
  report = report_for(records(), late)
  expect report.verdict == :blocked
  term = days("2022-06-01", "2032-05-31")
  expect report.occupied == [Occupancy { lease: "birch", tenant: "Birch", suites: ["401"], term }]
}

test "every lease in the way is listed, even a sublease of the same suite" {
  var on_file = records()
  on_file.leases["sublet"] = Lease { ..on_file.leases["acme"], tenant: "Cole" }
  report = report_for(on_file, sample_in(["401", "302", "301"]))
  expect report.occupied.map(held => (held.lease, held.tenant, held.suites))
    == [("acme", "Acme", ["301"]), ("birch", "Birch", ["401"]), ("sublet", "Cole", ["301"])]
}

test "a suite can be let from the day after its lease ends" {
  next = Proposal { ..sample_in(["401"]), term: days("2032-06-01", "2035-12-31") }
  expect report_for(records(), next).verdict == :clear
}

test "a lease that hasn't begun yet holds its suite too" {
  term = days("2021-01-01", "2022-06-01")
  early = Proposal { ..sample_in(["401"]), term, signing: term.from }
  expect report_for(records(), early).verdict == :blocked
}

test "a suite can be signed for while it's still occupied" {
  next = Proposal { ..signed_early("401"), term: days("2032-06-01", "2035-12-31") }
  expect report_for(records(), next).verdict == :clear
}

test "the suites' areas add up, and too little blocks the deal" {
  expect report_for(records(), Proposal { ..sample_in(["302", "303"]), area: 3000 }).verdict
    == :clear
  report = report_for(records(), Proposal { ..sample_in(["302", "303"]), area: 3001 })
  expect report.verdict == :blocked and report.missing_area == 1
}

test "huge areas don't overflow" {
  var on_file = records()
  for _, edit suite in on_file.suites { suite.area = Int.max_value() }
  huge = Proposal { ..sample_in(["302", "303"]), area: Int.max_value() }
  expect report_for(on_file, huge).verdict == :clear
}
