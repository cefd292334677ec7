// The mistakes for which a building's records are refused.
import json
import server/scenarios { run_command, write_file }
import ../building { Building }
import ../clause { Clause, Right }
import ../input { Invalid }
import ../main { refused_with, with_files }
import ../waiver { Waiver }
import ./helpers { edited_json, offers_owed, refusal, report_for }
import ./samples {
  day, example_in, example_records, example_waiving, no_law_firms, records, records_with, sample_in,
  waiver_of,
}

test "sound records are kept as they are" {
  expect Building.from_json(json.encode(records())).records == records()
}

test "a suite that isn't in the layout is refused" {
  (before, after, message) = each(
    (
      `"adjoins":["401"]`,
      `"adjoins":["410"]`,
      `suites.402.adjoins: the building has no suite "410"`,
    ),
    (`"suites":["301"]`, `"suites":["310"]`, `leases.acme.suites: the building has no suite "310"`),
  )
  source = edited_json(records(), before, after)
  expect refusal(() => Building.from_json(source)) == message
}

test "a misspelled field, a repeated id, a blank name and an empty suite are refused" {
  (before, after, message) = each(
    (
      `"adjoins":["401"]`,
      `"adjoin":["401"]`,
      "suites.402.adjoin: line 1: adjoin isn't allowed here. Did you mean adjoins?",
    ),
    (`"402":`, `"401":`, "suites.401: appears twice"),
    (`"Acme"`, `" "`, "leases.acme.tenant: can't be blank"),
    (`"area":3000`, `"area":0`, "suites.201.area: must be at least 1"),
    (`"suites":["301"]`, `"suites":[]`, "leases.acme.suites: must name at least one suite"),
    (`"suites":["301"]`, `"suites":["301","301"]`, "leases.acme.suites[1]: appears twice"),
  )
  source = edited_json(records(), before, after)
  expect refusal(() => Building.from_json(source)) == message
}

test "a clause that names something unknown is refused" {
  (clause, message) = each(
    (
      Clause { ..no_law_firms(), lease: "acne" },
      `clauses.C1.lease: the building has no lease "acne"`,
    ),
    (
      Clause { ..no_law_firms(), businesses: Set.of(["legal"]) },
      `clauses.C1.businesses: "legal" isn't in the building's list of businesses`,
    ),
    (
      Clause { ..no_law_firms(), space: :suites(Set.of(["310"])) },
      `clauses.C1.space: the building has no suite "310"`,
    ),
    (
      Clause { ..no_law_firms(), space: :floors(Set.of([3, 13])) },
      "clauses.C1.space: the building has no suite on floor 13",
    ),
  )
  on_file = records_with([clause])
  expect refusal(() => Building.new(on_file)) == message
}

test "an exclusive has to say whom it bars" {
  on_file = records_with([Clause { ..no_law_firms(), businesses: none }])
  expect refusal(() => Building.new(on_file))
    == "clauses.C1: an exclusive has to name the businesses that it bars"
}

test "a right that would begin after its lease ends needs an end of its own" {
  var on_file = records_with([Clause { ..no_law_firms(), from: day("2035-01-01") }])
  expect refusal(() => Building.new(on_file)) == "clauses.C1: the right would end before it begins"
  on_file.clauses["C1"].through = day("2035-01-01")
  expect Building.new(on_file) succeeds
}

test "a right can't be granted after it has ended" {
  clause = Clause { ..no_law_firms(), from: day("2029-01-01"), granted: day("2034-12-31") }
  var on_file = records_with([clause])
  expect Building.new(on_file) succeeds
  on_file.clauses["C1"].granted = day(each("2035-01-01", "2091-11-01"))
  expect refusal(() => Building.new(on_file))
    == "clauses.C1: the right would be granted after it ends (see granted, or its lease's signed)"
}

test "nor can it come with a lease that's signed after it has ended" {
  var on_file = records_with([Clause { ..no_law_firms(), from: day("2029-01-01") }])
  on_file.leases["acme"].signed = day("2091-11-01")
  expect Building.new(on_file) fails Invalid { place: "clauses.C1", .. }
}

test "a suite that lists itself doesn't give a right on adjoining space anything to cover" {
  var on_file =
    records_with([Clause { ..no_law_firms(), right: each(Right.all), space: :adjoining }])
  on_file.suites["301"].adjoins = Set.of(["301"])
  expect Building.new(on_file) fails Invalid { place: "clauses.C1", .. }
}

test "a lease that nothing adjoins is accepted if its rights are on other space" {
  var on_file = records_with([no_law_firms()])
  on_file.suites["301"].adjoins = Set()
  expect Building.new(on_file).records == on_file
}

test "a right on adjoining space is refused until one suite or the other lists its neighbor" {
  var on_file = example_waiving([("W-3", "birch-7", "302")])
  on_file.suites["301"].adjoins = Set()
  expect report_for(on_file, example_in(["302"])) fails Invalid { place: "clauses.acme-14", .. }

  on_file.suites["302"].adjoins = Set.of(["301", "303"])
  report = report_for(on_file, example_in(["302"]))
  expect report.verdict == :conditional and offers_owed(report) == ["acme-14 on 302"]
}

test "a right on adjoining space is refused if its lease's suites adjoin only each other" {
  var on_file = example_records()
  on_file.leases["acme"].suites = Set.of(["301", "302", "303"])
  expect report_for(on_file, example_in(["302"])) fails Invalid { place: "clauses.acme-14", .. }
}

test "a forgotten adjoins exits with 2, and names the clause that needs it" with scenarios {
  var on_file = example_records()
  on_file.suites["301"].adjoins = Set()
  with_files(on_file, example_in(["302"]), () => {
    reason = `nothing adjoins its lease "acme" (see the suites' adjoins)`
    expect run_command("building deal") == refused_with("building: clauses.acme-14: {reason}")
  })
}

test "a waiver that names something unknown is refused" {
  var on_file = records_with([no_law_firms()])
  sound = waiver_of(on_file, "C1", sample_in(["302"]))
  (waiver, message) = each(
    (Waiver { ..sound, clause: "C2" }, `waivers.W1.clause: the building has no clause "C2"`),
    (
      Waiver { ..sound, suites: Set.of(["320"]) },
      `waivers.W1.suites: the building has no suite "320"`,
    ),
    (
      Waiver { ..sound, businesses: Set.of(["legal"]) },
      `waivers.W1.businesses: "legal" isn't in the building's list of businesses`,
    ),
  )
  on_file.waivers["W1"] = waiver
  expect refusal(() => Building.new(on_file)) == message
}

test "a waiver has to give its holder and the right that was waived" with scenarios {
  (before, after, message) = each(
    (`"holder": "Acme Legal", `, "", "holder: is needed"),
    (`"Acme Legal", "right": "exclusive",`, `"Acme Legal",`, "right: is needed"),
    (`"Acme Legal", "right": "exclusive"`, `"Acme Legal", "right": "exclusiv"`, "right: "),
  )
  with_files(example_records(), example_in(["302"]), () => {
    write_file("building", samples.example_building.replace(before, after))
    result = run_command(each("building deal", "building deal --find"))
    expect result.exit_code == 2 and result.stdout == ""
    expect result.stderr.starts_with("tenant-rights: building: waivers.W-1.{message}")
  })
}
