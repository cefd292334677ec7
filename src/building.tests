import json
import ./samples

// Reads the sample building's JSON with one piece of it changed, and returns why it's refused.
fn refusal(right: Str, wrong: Str) -> Text {
  source = json.encode(samples.records())
  expect source.contains(right)
  _ = Building.from_json(source.replace(right, wrong)) catch e { return "{e}" }
  "accepted"
}

test "sound records are kept as they are" {
  expect Building.from_json(json.encode(samples.records())).records == samples.records()
}

test "a suite that isn't in the layout is refused" {
  expect refusal(`"adjoins":["401"]`, `"adjoins":["410"]`)
    == `suites.402.adjoins: the building has no suite "410"`
  expect refusal(`"suites":["301"]`, `"suites":["310"]`)
    == `leases.acme.suites: the building has no suite "310"`
}

test "a misspelled field, a repeated id, a blank name and an empty suite are refused" {
  expect refusal(`"adjoins":["401"]`, `"adjoin":["401"]`)
    == "suites.402.adjoin: line 1: adjoin isn't allowed here. Did you mean adjoins?"
  expect refusal(`"402":`, `"401":`) == "suites.401: appears twice"
  expect refusal(`"Acme"`, `" "`) == "leases.acme.tenant: can't be blank"
  expect refusal(`"area":3000`, `"area":0`) == "suites.201.area: must be at least 1"
  expect refusal(`"suites":["301"]`, `"suites":[]`)
    == "leases.acme.suites: must name at least one suite"
  expect refusal(`"suites":["301"]`, `"suites":["301","301"]`)
    == "leases.acme.suites[1]: appears twice"
}
