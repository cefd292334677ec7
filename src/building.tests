import json
import ./clause { Right }
import ./tests/samples { day, no_law_firms, sample_in, records_with, waiver_of }

// Reads the sample building's JSON with one piece of it changed, and returns why it's refused.
fn refusal(right: Str, wrong: Str) -> Text {
  source = json.encode(samples.records())
  expect source.contains(right)
  _ = Building.from_json(source.replace(right, wrong)) catch e { return "{e}" }
  "accepted"
}

test "sound records are kept as they are" {
  expect Building.from_json(json.encode(samples.records())).records == samples.records()
}

test "a suite that isn't in the layout is refused" {
  expect refusal(`"adjoins":["401"]`, `"adjoins":["410"]`)
    == `suites.402.adjoins: the building has no suite "410"`
  expect refusal(`"suites":["301"]`, `"suites":["310"]`)
    == `leases.acme.suites: the building has no suite "310"`
}

test "a misspelled field, a repeated id, a blank name and an empty suite are refused" {
  expect refusal(`"adjoins":["401"]`, `"adjoin":["401"]`)
    == "suites.402.adjoin: line 1: adjoin isn't allowed here. Did you mean adjoins?"
  expect refusal(`"402":`, `"401":`) == "suites.401: appears twice"
  expect refusal(`"Acme"`, `" "`) == "leases.acme.tenant: can't be blank"
  expect refusal(`"area":3000`, `"area":0`) == "suites.201.area: must be at least 1"
  expect refusal(`"suites":["301"]`, `"suites":[]`)
    == "leases.acme.suites: must name at least one suite"
  expect refusal(`"suites":["301"]`, `"suites":["301","301"]`)
    == "leases.acme.suites[1]: appears twice"
}

fn clause_refusal(clause: Clause) -> Text {
  _ = Building.new(records_with([clause])) catch e { return "{e}" }
  "accepted"
}

test "a clause that names something unknown is refused" {
  expect clause_refusal(Clause { ..no_law_firms(), lease: "acne" })
    == `clauses.C1.lease: the building has no lease "acne"`
  expect clause_refusal(Clause { ..no_law_firms(), businesses: Set.of(["legal"]) })
    == `clauses.C1.businesses: "legal" isn't in the building's list of businesses`
  expect clause_refusal(Clause { ..no_law_firms(), space: :suites(Set.of(["310"])) })
    == `clauses.C1.space: the building has no suite "310"`
  expect clause_refusal(Clause { ..no_law_firms(), space: :floors(Set.of([3, 13])) })
    == "clauses.C1.space: the building has no suite on floor 13"
}

test "an exclusive has to say whom it bars" {
  expect clause_refusal(Clause { ..no_law_firms(), businesses: none })
    == "clauses.C1: an exclusive has to name the businesses that it bars"
}

test "a right that would begin after its lease ends needs an end of its own" {
  late = Clause { ..no_law_firms(), from: day("2035-01-01") }
  expect clause_refusal(late) == "clauses.C1: the right would end before it begins"
  expect clause_refusal(Clause { ..late, through: day("2035-01-01") }) == "accepted"
}

test "a right can't be granted after it has ended" {
  clause = Clause { ..no_law_firms(), from: day("2029-01-01"), granted: day("2034-12-31") }
  expect clause_refusal(clause) == "accepted"
  expect clause_refusal(Clause { ..clause, granted: day(each("2035-01-01", "2091-11-01")) })
    == "clauses.C1: the right would be granted after it ends (see granted, or its lease's signed)"
}

test "nor can it come with a lease that's signed after it has ended" {
  var on_file = records_with([Clause { ..no_law_firms(), from: day("2029-01-01") }])
  on_file.leases["acme"].signed = day("2091-11-01")
  expect Building.new(on_file) fails Invalid { place: "clauses.C1", .. }
}

test "a suite that lists itself doesn't give a right on adjoining space anything to cover" {
  var on_file =
    records_with([Clause { ..no_law_firms(), right: each(Right.all), space: :adjoining }])
  on_file.suites["301"].adjoins = Set.of(["301"])
  expect Building.new(on_file) fails Invalid { place: "clauses.C1", .. }
}

test "a lease that nothing adjoins is accepted if its rights are on other space" {
  var on_file = records_with([no_law_firms()])
  on_file.suites["301"].adjoins = Set()
  expect Building.new(on_file).records == on_file
}

fn waiver_refusal(waiver: Waiver) -> Text {
  var on_file = records_with([no_law_firms()])
  on_file.waivers["W1"] = waiver
  _ = Building.new(on_file) catch e { return "{e}" }
  "accepted"
}

test "a waiver that names something unknown is refused" {
  sound = waiver_of(records_with([no_law_firms()]), "C1", sample_in(["302"]))
  expect waiver_refusal(Waiver { ..sound, clause: "C2" })
    == `waivers.W1.clause: the building has no clause "C2"`
  expect waiver_refusal(Waiver { ..sound, suites: Set.of(["320"]) })
    == `waivers.W1.suites: the building has no suite "320"`
  expect waiver_refusal(Waiver { ..sound, businesses: Set.of(["legal"]) })
    == `waivers.W1.businesses: "legal" isn't in the building's list of businesses`
}
