// The order in which offers are owed, and how a tie is pointed out.
import server/scenarios { run_command }
import ../clause { Clause }
import ../main { with_files }
import ./helpers { clause_ids, report_for }
import ./samples { day, first_refusal, records_with, sample_in }

fn offer_order(clauses: [Clause]) -> Text {
  clause_ids(report_for(records_with(clauses), sample_in(["302", "402"])).offers)
}

test "a right over several of the suites is one offer, which makes the deal conditional" {
  on_file = records_with([first_refusal("acme", "2021-01-01")])
  report = report_for(on_file, sample_in(["302", "402"]))
  expect report.verdict == :conditional
  expect report.offers.size == 1 and report.offers[0].suites == ["302", "402"]
}

test "offers go by the day that each right was granted, whatever its kind or holder" {
  first_offer = Clause { ..first_refusal("birch", "2023-01-01"), right: :first_offer }
  clauses = [first_refusal("acme", "2024-01-01"), first_offer, first_refusal("acme", "2021-01-01")]
  expect offer_order(clauses) == "C3 C2 C1"
}

test "a right with no date of its own ranks from when its lease was signed" {
  original = Clause { lease: "birch", right: :first_refusal, space: :adjoining }
  expect offer_order([original, first_refusal("acme", "2022-02-28")]) == "C2 C1"
  expect offer_order([first_refusal("acme", "2022-03-02"), original]) == "C2 C1"
}

test "a senior right stays ahead even if it takes effect later" {
  senior = Clause { ..first_refusal("acme", "2021-01-01"), from: day("2030-01-01") }
  expect offer_order([first_refusal("birch", "2023-01-01"), senior]) == "C2 C1"
}

test "rights that were granted on the same day keep the records' order" {
  tied = [first_refusal("birch", "2023-01-01"), first_refusal("acme", "2023-01-01")]
  expect offer_order(tied) == "C1 C2" and offer_order(tied.reversed()) == "C1 C2"
}

test "a tie is judged by the day granted, against the offer just above" with scenarios {
  // C2 and C3 tie. C4 takes effect on the same day as C3, but was granted later.
  on_file = records_with([
    first_refusal("acme", "2021-01-01"),
    first_refusal("birch", "2023-01-01"),
    Clause { ..first_refusal("acme", "2023-01-01"), from: day("2024-01-01") },
    first_refusal("birch", "2024-01-01"),
  ])
  with_files(on_file, sample_in(["302"]), () => {
    lines = run_command("building deal").stdout.lines().map(line => Text(line.trim()))
    expect lines.filter(line => line.starts_with("granted")) == [
      "granted 2021-01-01",
      "granted 2023-01-01",
      "granted 2023-01-01, the same day as the one above, so confirm their order",
      "granted 2024-01-01",
    ]
  })
}
