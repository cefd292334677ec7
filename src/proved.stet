// Harms that must never happen. These are claims about real calls of `check`, and only their
// proof steps use definitions.stet, so a mistake in a definition can't hide one of these harms.
import time { Date }
import ./building { Building }
import ./definitions
import ./names { ClauseId, LeaseId, SuiteId }
import ./proposal { Proposal }
import ./rights { check }

// A tenant never finds someone else in its suite, whatever has been waived.
pub fn no_suite_is_let_twice(
  building: Building,
  proposal: Proposal,
  id: LeaseId,
  suite: SuiteId,
  day: Date,
) -> Bool {
  claim if succeeds { result }

  lease = building.records.leases.get(id) else return true
  is_held = lease.suites.has(suite) and lease.term.from <= day <= lease.term.through
  is_wanted = proposal.suites.has(suite) and proposal.term.from <= day <= proposal.term.through
  if not (is_held and is_wanted) { return true }

  // The proof can be found without these steps, but only by a long search.
  prove definitions.is_taken_by(lease, proposal, suite)
  prove not definitions.is_vacant(building.records, proposal, suite)
  check(building, proposal).verdict == :blocked
}

// A right over the building that begins on any day of the proposed term is never passed over,
// unless one and the same waiver names that clause, tenant, suite and deal.
pub fn a_later_right_is_never_lost(
  building: Building,
  proposal: Proposal,
  id: ClauseId,
  suite: SuiteId,
) -> Bool {
  claim if succeeds { result }

  records = building.records
  clause = records.clauses.get(id) else return true
  begins = clause.from else return true
  is_at_stake = clause.space is :building
    and clause.businesses is none
    and records.leases[clause.lease].tenant != proposal.tenant
    and proposal.suites.has(suite)
    and proposal.term.from <= begins <= proposal.term.through
  has_waiver = records.waivers.any(
    (_, waiver) => waiver.clause == id
      and waiver.tenant == proposal.tenant
      and waiver.suites.has(suite)
      and waiver.deal == proposal.deal
  )
  if not is_at_stake or has_waiver { return true }
  prove definitions.would_break(records, proposal, id, clause, suite)
  check(building, proposal).verdict != :clear
}

// A leasing agent who moves the deal to a suggested suite is told that it's clear.
pub fn a_suggestion_holds_up(building: Building, proposal: Proposal, index: Int) -> Bool {
  claim if succeeds { result }

  report = check(building, proposal)
  other = report.alternatives.get(index) else return true
  moved = Proposal { ..proposal, suites: Set.of([other.suite]) }
  spec records = building.records
  prove definitions.is_clear(records, proposal, [other.suite])
  prove every id, clause in records.clauses {
    definitions.would_break(records, moved, id, clause, other.suite)
      == definitions.would_break(records, proposal, id, clause, other.suite)
  }

  check(building, moved).verdict == :clear
}
