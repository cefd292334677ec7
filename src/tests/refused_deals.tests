// The mistakes for which a deal is refused, by a check or by a search.
import json
import server/scenarios { run_command, write_file }
import ../building { Building }
import ../clause { Clause }
import ../input { Invalid }
import ../inquiry { Inquiry }
import ../main { refused_with, with_files, with_inquiry }
import ../proposal { Proposal }
import ../rights
import ../search
import ./helpers { edited_json, refusal, report_for }
import ./samples {
  day, example_in, example_inquiry, example_records, first_refusal, records, records_with,
  sample_in,
}

test "a proposal with an unknown suite or business is refused" {
  expect report_for(records(), sample_in(["999"])) fails Invalid {
    place: "suites",
    problem: :unknown_suite("999"),
  }

  expect report_for(records(), Proposal {
    ..sample_in(["302"]),
    businesses: Set.of(["Law"]),
  }) fails Invalid { place: "businesses", problem: :unknown_business("Law") }
}

test "a proposal without its signing day is refused" with scenarios {
  with_files(example_records(), example_in(["302"]), () => {
    source = json.encode(example_in(["302"]))
    write_file("undated", source.replace(`,"signing":"2027-02-01"`, ""))
    expect run_command("building undated") == refused_with("undated: signing: is needed")
    write_file("null", source.replace(`"2027-02-01"`, "null"))
    result = run_command("building null")
    expect result.exit_code == 2 and result.stdout == ""
    expect result.stderr.starts_with("tenant-rights: null: signing: ")
  })
}

test "a deal can be signed on its last day, but not after it" with scenarios {
  on_file =
    records_with([Clause { ..first_refusal("acme", "2021-01-01"), through: day("2026-12-31") }])
  with_files(on_file, Proposal { ..sample_in(["302"]), signing: day("2031-12-31") }, () => {
    expect run_command("building deal").exit_code == 0
    late = Proposal { ..sample_in(["302"]), signing: day(each("2032-01-01", "2062-10-01")) }
    write_file("late", json.encode(late))
    expect run_command("building late")
      == refused_with("late: signing: can't be after the term ends")
  })
}

test "any proposal can be read as an inquiry, and nothing of it is lost" (whole: Proposal) {
  inquiry = Inquiry.from_json(json.encode(whole))
  expect inquiry.suites == whole.suites and inquiry.moved_to(whole.suites) == whole
}

test "an inquiry may leave out its suites, and a proposal may not" {
  source = edited_json(example_in(["302"]), `"suites":["302"],`, "")
  expect Inquiry.from_json(source) == example_inquiry()
  expect search.find(Building.new(example_records()), Inquiry.from_json(source)) succeeds
  expect Proposal.from_json(source) fails Invalid { place: "suites", .. }
}

test "of a proposal's missing fields, the first is the one that's named" {
  source = `{"deal": "D-1", "tenant": "Dunn", "businesses": ["law"], "area": 1000}`
  expect refusal(() => Proposal.from_json(source)) == "suites: is needed"
  expect refusal(() => Inquiry.from_json(source)) == "term: is needed"
}

test "without --find, the suites are still required" with scenarios {
  with_inquiry(example_records(), 2000, () => {
    expect run_command("building deal") == refused_with("deal: suites: is needed")
  })
}

test "an inquiry is refused for the same mistakes as a proposal, in the same words" {
  (before, after) = each(
    (`["302"]`, `["320"]`),
    (`["302"]`, `[]`),
    (`["302"]`, `null`),
    (`"suites"`, `"suits"`),
    (`"law"`, `"legal"`),
    (`"area":2000`, `"area":0`),
    (`"signing":"2027-02-01"`, `"signing":"2032-04-01"`),
    (`"deal":"D-41",`, ""),
    (`"tenant":"Dunn & Reyes",`, ""),
    (`"businesses":["law"],`, ""),
    (`"area":2000,`, ""),
    (`"term":{"from":"2027-04-01","through":"2032-03-31"},`, ""),
    (`,"signing":"2027-02-01"`, ""),
  )
  source = edited_json(example_in(["302"]), before, after)
  building = Building.new(example_records())
  message = refusal(() => search.find(building, Inquiry.from_json(source)))
  expect message != "accepted"
  expect message == refusal(() => rights.check(building, Proposal.from_json(source)))
}

test "--find refuses a proposal's mistakes as the check does" with scenarios {
  (before, after) = each(
    (`"302"`, `"320"`),
    (`"suites"`, `"suits"`),
    (`"law"`, `"legal"`),
    (`,"signing":"2027-02-01"`, ""),
  )
  with_files(example_records(), example_in(["302"]), () => {
    write_file("deal", json.encode(example_in(["302"])).replace(before, after))
    result = run_command("building deal --find")
    expect result.exit_code == 2 and result.stdout == "" and result == run_command("building deal")
  })
}

test "an inquiry without suites still has its businesses and its signing day checked" {
  building = Building.new(example_records())
  misspelled = Inquiry { ..example_inquiry(), businesses: Set.of(["legal"]) }
  expect search.find(building, misspelled) fails Invalid { place: "businesses", .. }
  late = Inquiry { ..example_inquiry(), signing: day("2032-04-01") }
  expect search.find(building, late) fails Invalid { place: "signing", .. }
}

test "an inquiry is verified before anything is searched" {
  misspelled = Inquiry { ..example_inquiry(), suites: Set.of(["320"]) }
  expect search.find(Building.new(example_records()), misspelled) fails Invalid {
    place: "suites",
    ..,
  }
}

test "of several mistakes, the first is the one that's reported" with scenarios {
  mended = each(0..5)
  var on_file = example_records(), proposed = example_in(["302"])
  if mended < 1 { on_file.leases["acme"].suites = Set.of(["310"]) }
  if mended < 2 { proposed.suites = Set.of(["320"]) }
  if mended < 3 { proposed.businesses = Set.of(["legal"]) }
  if mended < 4 { proposed.signing = day("2033-01-01") }
  places = [
    "building: leases.acme.suites",
    "deal: suites",
    "deal: businesses",
    "deal: signing",
    "deal: area",
  ]
  with_files(on_file, proposed, () => {
    result = run_command("building deal --find --max-area 1999")
    expect result.exit_code == 2 and result.stderr.starts_with("tenant-rights: {places[mended]}: ")
  })
}
