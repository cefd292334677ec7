import ./samples { days, proposal, records }

fn report_for(take on_file: Records, proposed: Proposal) -> Report {
  check(Building.new(on_file), proposed)
}

test "a vacant suite that's large enough is clear" {
  expect report_for(records(), proposal(["303"])).verdict == :clear
}

test "a suite that's leased for any day of the term is blocked" {
  late = Proposal { ..proposal(["401", "402"]), term: days("2032-05-31", "2035-12-31") }
  report = report_for(records(), late)
  expect report.verdict == :blocked
  term = days("2022-06-01", "2032-05-31")
  expect report.occupied == [Occupancy { lease: "birch", tenant: "Birch", suites: ["401"], term }]
}

test "a suite can be let from the day after its lease ends" {
  next = Proposal { ..proposal(["401"]), term: days("2032-06-01", "2035-12-31") }
  expect report_for(records(), next).verdict == :clear
}

test "a lease that hasn't begun yet holds its suite too" {
  early = Proposal { ..proposal(["401"]), term: days("2021-01-01", "2022-06-01") }
  expect report_for(records(), early).verdict == :blocked
}

test "the suites' areas add up, and too little blocks the deal" {
  expect report_for(records(), Proposal { ..proposal(["302", "303"]), area: 3000 }).verdict
    == :clear
  report = report_for(records(), Proposal { ..proposal(["302", "303"]), area: 3001 })
  expect report.verdict == :blocked and report.missing_area == 1
}

test "huge areas don't overflow" {
  var on_file = records()
  for _, edit suite in on_file.suites { suite.area = Int.max_value() }
  huge = Proposal { ..proposal(["302", "303"]), area: Int.max_value() }
  expect report_for(on_file, huge).verdict == :clear
}

test "a proposal with an unknown suite or business is refused" {
  expect report_for(records(), proposal(["999"])) fails Invalid {
    place: "suites",
    problem: :unknown_suite("999"),
  }

  expect report_for(records(), Proposal {
    ..proposal(["302"]),
    businesses: Set.of(["Law"]),
  }) fails Invalid { place: "businesses", problem: :unknown_business("Law") }
}
