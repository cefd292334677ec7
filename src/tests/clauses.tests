// Which tenants and which suites a clause applies to, and what it then asks of the deal.
import ../clause { Clause, Space }
import ../names { LeaseId }
import ../proposal { Proposal }
import ../report { Finding }
import ./helpers { blocks_listed, report_for, suite_names }
import ./samples { day, days, example_in, example_records, no_law_firms, records_with, sample_in }

fn vacant_suites_covered(lease: Str, space: Space) -> Text {
  on_file = records_with([Clause { lease: LeaseId(lease), right: :consent, space }])
  report = report_for(on_file, sample_in(["201", "302", "303", "402"]))
  suite_names(report.consents_needed[0].suites)
}

test "an exclusive blocks a competitor, and the report names the clause" {
  report = report_for(records_with([no_law_firms()]), sample_in(["303", "402"]))
  expect report.verdict == :blocked
  expect report.waivers_needed == [
    Finding {
      clause: "C1",
      holder: "Acme",
      right: :exclusive,
      suites: ["303"],
      granted: day("2019-11-01"),
      term: days("2019-11-01", "2034-12-31"),
    },
  ]
}

test "an exclusive lets other businesses in, but not a competitor's sideline" {
  on_file = records_with([no_law_firms()])
  dentist = Proposal { ..sample_in(["302"]), businesses: Set.of(["dental"]) }
  expect report_for(on_file, dentist).verdict == :clear
  both = Proposal { ..dentist, businesses: Set.of(["dental", "law"]) }
  expect report_for(on_file, both).verdict == :blocked
}

test "a tenant's own clause doesn't stop it from expanding" {
  expansion = Proposal { ..sample_in(["302"]), tenant: "Acme" }
  expect report_for(records_with([no_law_firms()]), expansion).verdict == :clear
}

test "the senior holder still owes a junior one its offer, if it takes the space itself" {
  proposed = Proposal { ..example_in(["302"]), tenant: "Acme Legal" }
  report = report_for(example_records(), proposed)
  expect report.verdict == :conditional and report.outdated_waivers == ["W-1"]
  expect report.offers.map(offer => (offer.holder, offer.clause)) == [("Birch Software", "birch-7")]
  expect blocks_listed(example_records(), proposed) == ["201", "302", "402"]
}

test "a tenant owes itself no consent or offer, but its own lease still occupies its suite" {
  both = Proposal {
    ..example_in(["401", "402"]),
    deal: "D-42",
    tenant: "Birch Software",
    businesses: Set.of(["software"]),
  }

  report = report_for(example_records(), both)
  expect report.verdict == :blocked and report.missing_area == 0
  expect report.occupied.map(held => (held.tenant, held.suites, held.lease))
    == [("Birch Software", ["401"], "birch")]
  expect (report.waivers_needed + report.consents_needed + report.offers).is_empty()
  expect report_for(example_records(), Proposal { ..both, suites: Set.of(["402"]) }).verdict
    == :clear
}

test "a consent right makes a deal conditional, unless something else blocks it" {
  consent = Clause { lease: "birch", right: :consent, space: :building }
  on_file = records_with([consent, no_law_firms()])
  expect report_for(on_file, sample_in(["201"])).verdict == :conditional
  report = report_for(on_file, sample_in(["302"]))
  expect report.verdict == :blocked
  expect report.consents_needed.map(finding => finding.holder) == ["Birch"]
}

test "each kind of space covers the suites that it should" {
  expect vacant_suites_covered("acme", :building) == "201 302 303 402"
  expect vacant_suites_covered("acme", :same_floor) == "302 303"
  expect vacant_suites_covered("acme", :floors(Set.of([2, 4]))) == "201 402"
  expect vacant_suites_covered("acme", :suites(Set.of(["303", "401"]))) == "303"
}

test "suites adjoin whichever of them lists the other, and only if they touch" {
  expect vacant_suites_covered("acme", :adjoining) == "302"
  expect vacant_suites_covered("birch", :adjoining) == "402"
}
