// Harms that must never happen. These are claims about real calls of `check`, and only their
// proof steps use definitions.stet, so a mistake in a definition can't hide one of these harms.
import time { Date }
import ./building { Building, Records }
import ./clause { Clause }
import ./definitions
import ./lease { Lease }
import ./names { ClauseId, LeaseId, SuiteId }
import ./proposal { Proposal }
import ./report { Finding }
import ./rights { check }

// A tenant never finds someone else in its suite, whatever has been waived.
pub fn no_suite_is_let_twice(
  building: Building,
  proposal: Proposal,
  id: LeaseId,
  suite: SuiteId,
  day: Date,
) -> Bool {
  claim if succeeds { result }

  lease = building.records.leases.get(id) else return true
  is_held = lease.suites.has(suite) and lease.term.from <= day <= lease.term.through
  is_wanted = proposal.suites.has(suite) and proposal.term.from <= day <= proposal.term.through
  if not (is_held and is_wanted) { return true }

  // The proof can be found without these steps, but only by a long search.
  prove definitions.is_taken_by(lease, proposal, suite)
  prove not definitions.is_vacant(building.records, proposal, suite)
  check(building, proposal).verdict == :blocked
}

// A right that begins on any day of the proposed term is never passed over, whatever its kind, its
// space or its businesses, unless one and the same waiver names that clause, tenant, suite and
// deal. The report names it, under what it needs.
pub fn a_later_right_is_never_lost(
  building: Building,
  proposal: Proposal,
  id: ClauseId,
  suite: SuiteId,
) -> Bool {
  claim never panics
  claim if succeeds { result }

  records = building.records
  clause = records.clauses.get(id) else return true
  if not is_later_right_at_stake(records, proposal, clause, suite) { return true }
  has_waiver = records.waivers.any(
    (_, waiver) => waiver.clause == id
      and waiver.tenant == proposal.tenant
      and waiver.suites.has(suite)
      and waiver.deal == proposal.deal
  )
  if has_waiver { return true }
  prove definitions.would_break(records, proposal, id, clause, suite)
  report = check(building, proposal)
  match clause.right {
    :exclusive | :expansion =>
      report.verdict == :blocked and names(report.waivers_needed, id, suite)
    :consent => report.verdict != :clear and names(report.consents_needed, id, suite)
    :first_offer | :first_refusal => report.verdict != :clear and names(report.offers, id, suite)
  }
}

// Another tenant's right over this suite, against a business of the deal's, begins during the term.
// proved.tests shows that this is true of the spec's own examples.
fn is_later_right_at_stake(
  records: Records,
  proposal: Proposal,
  clause: Clause,
  suite: SuiteId,
) -> Bool {
  lease = records.leases.get(clause.lease) else return false
  begins = clause.from else clause.granted else lease.signed
  if clause.businesses is some(named) and not proposal.businesses.any(each => named.has(each)) {
    return false
  }

  lease.tenant != proposal.tenant
    and proposal.suites.has(suite)
    and proposal.term.from <= begins <= proposal.term.through
    and is_in_promised_space(records, clause, lease, suite)
}

fn is_in_promised_space(records: Records, clause: Clause, lease: Lease, id: SuiteId) -> Bool {
  suite = records.suites.get(id) else return false
  match clause.space {
    :building => true
    :same_floor =>
      lease.suites.any(held => records.suites.get(held) is some(home) and home.floor == suite.floor)
    :adjoining => lease.suites.any(
      held => suite.adjoins.has(held)
        or (records.suites.get(held) is some(home) and home.adjoins.has(id))
    )
    :floors(floors) => floors.has(suite.floor)
    :suites(suites) => suites.has(id)
  }
}

fn names(findings: [Finding], id: ClauseId, suite: SuiteId) -> Bool {
  findings.any(finding => finding.clause == id and finding.suites.has(suite))
}

// A leasing agent who moves the deal to a suggested suite is told that it's clear.
pub fn a_suggestion_holds_up(building: Building, proposal: Proposal, index: Int) -> Bool {
  claim if succeeds { result }

  report = check(building, proposal)
  other = report.alternatives.get(index) else return true
  moved = Proposal { ..proposal, suites: Set.of([other.suite]) }
  spec records = building.records
  prove definitions.is_clear(records, proposal, [other.suite])
  prove every id, clause in records.clauses {
    definitions.would_break(records, moved, id, clause, other.suite)
      == definitions.would_break(records, proposal, id, clause, other.suite)
  }

  check(building, moved).verdict == :clear
}
