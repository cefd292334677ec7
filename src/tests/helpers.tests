// Shorthand for running a check, and for reading its report.
import ../building { Building, Records }
import ../names { SuiteId }
import ../proposal { Proposal }
import ../report { Finding, Report }
import ../rights

pub fn report_for(take on_file: Records, proposed: Proposal) -> Report {
  rights.check(Building.new(on_file), proposed)
}

pub fn suite_names(suites: [SuiteId], separator: Str = " ") -> Text {
  suites.map(id => Text(id)).join(separator)
}

pub fn clause_ids(findings: [Finding]) -> Text {
  findings.map(finding => Text(finding.clause)).join(" ")
}

pub fn offers_owed(report: Report) -> List<Text> {
  report.offers.map(offer => "{offer.clause} on {suite_names(offer.suites)}")
}

pub fn waivers_used(report: Report) -> Text {
  report.waivers_used.map(entry => Text(entry.waiver)).join(" ")
}

pub fn suggested(report: Report) -> Text {
  suite_names(report.alternatives.map(other => other.suite))
}
