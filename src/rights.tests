import ./tests/helpers { report_for }
import ./tests/samples { records, sample_in }

test "a proposal with an unknown suite or business is refused" {
  expect report_for(records(), sample_in(["999"])) fails Invalid {
    place: "suites",
    problem: :unknown_suite("999"),
  }

  expect report_for(records(), Proposal {
    ..sample_in(["302"]),
    businesses: Set.of(["Law"]),
  }) fails Invalid { place: "businesses", problem: :unknown_business("Law") }
}
