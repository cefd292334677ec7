import ./clause { Right }
import ./tests/helpers { report_for, suggested }
import ./tests/samples {
  day, days, first_refusal, no_law_firms, records, records_with, sample_in, waiver_of,
}

test "a proposal with an unknown suite or business is refused" {
  expect report_for(records(), sample_in(["999"])) fails Invalid {
    place: "suites",
    problem: :unknown_suite("999"),
  }

  expect report_for(records(), Proposal {
    ..sample_in(["302"]),
    businesses: Set.of(["Law"]),
  }) fails Invalid { place: "businesses", problem: :unknown_business("Law") }
}

// The first of these clauses is waived for Dunn's deal in suite 302.
fn with_waiver(clauses: [Clause]) -> Records {
  var on_file = records_with(clauses)
  on_file.waivers["W1"] = waiver_of(on_file, "C1", sample_in(["302"]))
  on_file
}

test "a waiver clears any kind of right, and the report says that it was used" {
  on_file = with_waiver([Clause { ..no_law_firms(), right: each(Right.all) }])
  report = report_for(on_file, sample_in(["302"]))
  expect report.verdict == :clear
  expect report.waivers_used
    == [WaiverUse { waiver: "W1", clause: "C1", holder: "Acme", suites: ["302"] }]
}

test "a waiver doesn't clear another tenant or another deal" {
  other = each(
    Proposal { ..sample_in(["302"]), tenant: "Ellis" },
    Proposal { ..sample_in(["302"]), deal: "D-2" },
  )
  report = report_for(with_waiver([no_law_firms()]), other)
  expect report.verdict == :blocked and report.waivers_used.is_empty()
}

test "a waiver is outdated once its deal's businesses or dates change" {
  changed = each(
    Proposal { ..sample_in(["302"]), businesses: Set.of(["law", "dental"]) },
    Proposal { ..sample_in(["302"]), term: days("2027-01-01", "2032-01-01") },
    Proposal { ..sample_in(["302"]), term: days("2027-01-02", "2031-12-31") },
  )
  report = report_for(with_waiver([no_law_firms()]), changed)
  expect report.verdict == :blocked and report.outdated_waivers == ["W1"]
}

test "a waiver is outdated if it has this deal's id, and never if it has another's" {
  on_file = with_waiver([no_law_firms()])
  renamed = Proposal { ..sample_in(["302"]), tenant: "Ellis" }
  expect report_for(on_file, renamed).outdated_waivers == ["W1"]
  other = Proposal { ..each(sample_in(["302"]), renamed), deal: "D-2" }
  expect report_for(on_file, other).outdated_waivers.is_empty()
}

test "a waiver isn't reported if its clause doesn't reach the deal" {
  out_of_reach = each(
    Clause { ..no_law_firms(), space: :floors(Set.of([4])) },
    Clause { ..no_law_firms(), businesses: Set.of(["dental"]) },
    Clause { ..no_law_firms(), through: day("2026-12-31") },
  )
  report = report_for(with_waiver([out_of_reach]), sample_in(["302"]))
  expect report.verdict == :clear
  expect report.waivers_used.is_empty() and report.outdated_waivers.is_empty()
}

test "a waiver is reported for just the suites that its clause covers" {
  var on_file = records_with([no_law_firms()])
  on_file.waivers["W1"] = waiver_of(on_file, "C1", sample_in(["302", "402"]))
  expect report_for(on_file, sample_in(["302", "402"])).waivers_used
    == [WaiverUse { waiver: "W1", clause: "C1", holder: "Acme", suites: ["302"] }]
}

test "two waivers of one clause clear their suites together" {
  var on_file = with_waiver([no_law_firms()])
  on_file.waivers["W2"] = waiver_of(on_file, "C1", sample_in(["303"]))
  report = report_for(on_file, sample_in(["302", "303"]))
  expect report.verdict == :clear
  expect report.waivers_used.map(used => (used.waiver, used.suites))
    == [("W1", ["302"]), ("W2", ["303"])]
}

test "a waiver for one suite leaves the deal's other suites blocked" {
  report = report_for(with_waiver([no_law_firms()]), sample_in(["302", "303"]))
  expect report.verdict == :blocked and report.waivers_needed[0].suites == ["303"]
  expect report.waivers_used[0].suites == ["302"]
}

test "when a deal drops a suite, only a waiver of an offer stops counting" {
  right = each(Right.all)
  var on_file = records_with([Clause { ..no_law_firms(), right }])
  on_file.waivers["W1"] = waiver_of(on_file, "C1", sample_in(["302", "303"]))
  report = report_for(on_file, sample_in(["302"]))
  if right is :first_offer | :first_refusal {
    expect report.verdict == :conditional
    expect report.waivers_used.is_empty() and report.outdated_waivers == ["W1"]
    expect suggested(report_for(on_file, sample_in(["302"]))) == "402 201"
  } else {
    expect report.verdict == :clear
    expect report.waivers_used.size == 1 and report.outdated_waivers.is_empty()
    expect suggested(report_for(on_file, sample_in(["302"]))) == "303 402 201"
  }
}

test "a waiver of one clause doesn't clear its holder's other clauses" {
  on_file = with_waiver([no_law_firms(), first_refusal("acme", "2021-01-01")])
  report = report_for(on_file, sample_in(["302"]))
  expect report.verdict == :conditional and report.offers[0].clause == "C2"
}

test "when the senior holder declines, the next one is still owed its offer" {
  on_file = with_waiver([first_refusal("acme", "2021-01-01"), first_refusal("birch", "2023-01-01")])
  expect report_for(on_file, sample_in(["302"])).offers.map(offer => offer.holder) == ["Birch"]
}

test "a waiver doesn't free a suite that's leased" {
  var on_file = records_with([no_law_firms()])
  on_file.waivers["W1"] = waiver_of(on_file, "C1", sample_in(["301"]))
  expect report_for(on_file, sample_in(["301"])).verdict == :blocked
}

test "a waiver carries over only to the other suites that it names" {
  expect suggested(report_for(with_waiver([no_law_firms()]), sample_in(["302"]))) == "402 201"
  expect suggested(report_for(with_waiver([no_law_firms()]), sample_in(["303"]))) == "302 402 201"
}
