// Shorthand for running a check, reading its report, and catching a refusal.
import json { Json }
import ../building { Building, Records }
import ../input { Invalid }
import ../inquiry { Inquiry }
import ../names { SuiteId }
import ../proposal { Proposal }
import ../report { Finding, Report }
import ../rights
import ../search

pub fn report_for(take on_file: Records, proposed: Proposal) -> Report {
  rights.check(Building.new(on_file), proposed)
}

pub fn suite_names(suites: [SuiteId], separator: Str = " ") -> Text {
  suites.map(id => Text(id)).join(separator)
}

pub fn clause_ids(findings: [Finding]) -> Text {
  findings.map(finding => Text(finding.clause)).join(" ")
}

pub fn offers_owed(report: Report) -> List<Text> {
  report.offers.map(offer => "{offer.clause} on {suite_names(offer.suites)}")
}

pub fn waivers_used(report: Report) -> Text {
  report.waivers_used.map(entry => Text(entry.waiver)).join(" ")
}

pub fn suggested(report: Report) -> Text {
  suite_names(report.alternatives.map(other => other.suite))
}

// Returns the suites of each block that a search lists for this deal.
pub fn blocks_listed(take on_file: Records, proposed: Proposal) -> List<Text> {
  listing = search.find(Building.new(on_file), Inquiry.from_json(json.encode(proposed)))
  listing.blocks.map(block => suite_names(block.suites, "+"))
}

// Returns the message with which the call is refused, or "accepted".
pub fn refusal<T>(call: fn() -> T fails Invalid) -> Text {
  _ = call() catch e { return "{e}" }
  "accepted"
}

// Returns a value's JSON, with a piece of it changed.
pub fn edited_json<T: Json>(value: T, before: Str, after: Str) -> Text {
  source = json.encode(value)
  expect source.contains(before)
  source.replace(before, after)
}
