import ./building { Building }
import ./tests/samples { day, example_deal, example_in, example_inquiry, example_records }

fn example_with(before: Str, after: Str) -> Text {
  source = json.encode(example_in(["302"]))
  expect source.contains(before)
  source.replace(before, after)
}

fn refusal_of_inquiry(source: Str) -> Invalid? {
  building = Building.new(example_records())
  building.verify_inquiry(Inquiry.from_json(source)) catch e { return e }
  none
}

fn refusal_of_proposal(source: Str) -> Invalid? {
  building = Building.new(example_records())
  building.verify(Proposal.from_json(source)) catch e { return e }
  none
}

test "any proposal can be read as an inquiry, and nothing of it is lost" (whole: Proposal) {
  inquiry = Inquiry.from_json(json.encode(whole))
  expect inquiry.suites == whole.suites and inquiry.moved_to(whole.suites) == whole
}

test "an inquiry may leave out its suites, and a proposal may not" {
  source = example_with(`"suites":["302"],`, "")
  expect Inquiry.from_json(source) == example_inquiry()
  expect refusal_of_inquiry(source) is none
  expect refusal_of_proposal(source)?.place == "suites"
}

test "an inquiry is refused for the same mistakes as a proposal, in the same words" {
  (before, after) = each(
    (`["302"]`, `["320"]`),
    (`["302"]`, `[]`),
    (`["302"]`, `null`),
    (`"suites"`, `"suits"`),
    (`"law"`, `"legal"`),
    (`"area":2000`, `"area":0`),
    (`"signing":"2027-02-01"`, `"signing":"2032-04-01"`),
    (`"deal":"D-41",`, ""),
    (`"tenant":"Dunn & Reyes",`, ""),
    (`"businesses":["law"],`, ""),
    (`"area":2000,`, ""),
    (`"term":{"from":"2027-04-01","through":"2032-03-31"},`, ""),
    (`,"signing":"2027-02-01"`, ""),
  )
  source = example_with(before, after)
  expect refusal_of_inquiry(source) is not none
  expect refusal_of_inquiry(source) == refusal_of_proposal(source)
}

test "an inquiry without suites still has its businesses and its signing day checked" {
  building = Building.new(example_records())
  misspelled = Inquiry { ..example_inquiry(), businesses: Set.of(["legal"]) }
  expect building.verify_inquiry(misspelled) fails Invalid { place: "businesses", .. }
  late = Inquiry { ..example_inquiry(), signing: day("2032-04-01") }
  expect building.verify_inquiry(late) fails Invalid { place: "signing", .. }
}
