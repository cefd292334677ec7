// A claim about a case that never arises would be proved too, so these show that the cases do.
import ./clause { Right }
import ./tests/samples {
  day, example_in, example_with_package, no_law_firms, records_with, sample_in,
}

// Says whether the right begins partway through the sample deal's term, and the claim about rights
// in force applies to it on that day, in this suite.
fn is_at_stake_partway(clause: Clause, suite: Str) -> Bool {
  on_file = records_with([clause])
  proposal = sample_in([suite])
  lease = on_file.leases[clause.lease]
  first_day = begins(clause, lease)
  proposal.term.from < first_day
    and is_at_stake_on(first_day, on_file, proposal, clause, lease)
    and is_against(on_file, proposal, clause, lease, SuiteId(suite))
}

test "the claim about rights in force covers a later exclusive on a floor" {
  later = Clause { ..no_law_firms(), from: day("2031-12-31") }
  expect is_at_stake_partway(later, "303") and not is_at_stake_partway(later, "402")
  expect is_at_stake_partway(Clause { ..later, space: :floors(Set.of([4])) }, "402")
}

test "the claim about rights in force covers a later first refusal on adjoining space" {
  later = Clause {
    lease: "acme",
    right: :first_refusal,
    space: :adjoining,
    granted: day("2029-01-01"),
  }

  expect is_at_stake_partway(later, "302") and not is_at_stake_partway(later, "303")
  expect is_at_stake_partway(Clause { ..later, lease: "birch" }, "402")
}

test "the claim about rights in force covers a later right on the building, or on named suites" {
  later = Clause { lease: "acme", right: :consent, space: :building, from: day("2029-01-01") }
  expect is_at_stake_partway(later, "201")
  expect is_at_stake_partway(Clause { ..later, space: :suites(Set.of(["201"])) }, "201")
}

test "the claim about rights in force covers any kind of right between the signing and the term" {
  clause = Clause { ..no_law_firms(), right: each(Right.all), through: day("2027-03-15") }
  on_file = samples.records()
  asked = day(each("2027-02-01", "2027-03-15"))
  expect is_at_stake_on(asked, on_file, example_in(["302"]), clause, on_file.leases["acme"])
}

test "the claim about rights in force covers an option in a lease that has been renewed" {
  on_file = samples.example_with_renewal()
  option = on_file.clauses["birch-10"]
  expect is_at_stake_on(
    day("2027-03-15"),
    on_file,
    example_in(["201"]),
    option,
    on_file.leases["birch"],
  )
}

test "the claim about smaller deals covers a package that has lost a suite, and not a whole one" {
  on_file = example_with_package()
  expect was_only_offered_with_more(on_file, example_in(["302"]), "acme-14", "302")
  expect not was_only_offered_with_more(on_file, example_in(["302", "303"]), "acme-14", "302")
}

test "the claim about missed space covers suites that adjoin, whichever lists the other" {
  on_file = samples.records()
  expect each_adjoins_an_earlier_one(on_file, ["302", "303", "301"])
  expect each_adjoins_an_earlier_one(on_file, ["201"])
  expect not each_adjoins_an_earlier_one(on_file, ["301", "303"])
}
