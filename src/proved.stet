// Harms that must never happen. These are claims about real calls of `check` and `find`, and only
// their proof steps use the definitions, so a mistake in a definition can't hide one of them.
part proofs/proved

import time { Date }
import ./building { Building, Records }
import ./clause { Clause, Need }
import ./definitions
import ./inquiry { Inquiry }
import ./lease { Lease }
import ./letters
import ./names { ClauseId, LeaseId, SuiteId, SuiteIds }
import ./proofs/lemmas
import ./proposal { Proposal }
import ./report { Finding, Report }
import ./rights { check }
import ./search { find }

// A tenant never finds someone else in its suite, whatever has been waived.
pub fn no_suite_is_let_twice(
  building: Building,
  proposal: Proposal,
  id: LeaseId,
  suite: SuiteId,
  day: Date,
) -> Bool {
  claim if succeeds { result }

  lease = building.records.leases.get(id) else return true
  is_held = lease.suites.has(suite) and lease.term.from <= day <= lease.term.through
  is_wanted = proposal.suites.has(suite) and proposal.term.from <= day <= proposal.term.through
  if not (is_held and is_wanted) { return true }

  // The proof can be found without this step, but only by a long search.
  prove definitions.is_taken_by(lease, proposal, suite)
  check(building, proposal).verdict == :blocked
}

// A right that begins partway through the proposed term still counts, and so does any other that's
// in force on a day of the term, or between the signing and the term. Whatever its kind, its space
// or its businesses, the report names it under what it needs, unless one and the same waiver names
// that clause, its holder and its right, and the tenant, suite and deal.
pub fn a_right_in_force_is_never_lost(
  building: Building,
  proposal: Proposal,
  id: ClauseId,
  suite: SuiteId,
  day: Date,
) -> Bool {
  claim never panics
  claim if succeeds { result }

  records = building.records
  clause = records.clauses.get(id) else return true
  lease = records.leases[clause.lease]
  if not is_at_stake_on(day, records, proposal, clause, lease) { return true }
  if not is_against(records, proposal, clause, lease, suite) { return true }
  if has_waiver(records, proposal, id, suite) { return true }
  prove definitions.is_timely(records, clause, lease, proposal)
  prove definitions.would_break(records, proposal, proposal.suites.keys(), id, clause, suite)
  is_honored(check(building, proposal), id, clause, suite)
}

// Once the deal is signed, its suite can't be claimed by another tenant too. That would happen if
// an expansion option could be used on some later day, by a tenant who is then still in the
// building on a day of the deal's term, under that lease or any other.
pub fn no_suite_is_promised_twice(
  building: Building,
  proposal: Proposal,
  id: ClauseId,
  suite: SuiteId,
  used: Date,
  kept: LeaseId,
  shared_day: Date,
) -> Bool {
  claim if succeeds { result }

  records = building.records
  clause = records.clauses.get(id) else return true
  lease = records.leases[clause.lease]
  kept_lease = records.leases.get(kept) else return true
  is_usable = clause.right == :expansion
    and proposal.signing <= used
    and begins(clause, lease) <= used <= (clause.through else lease.term.through)
  is_held = kept_lease.tenant == lease.tenant and used <= shared_day <= kept_lease.term.through
  is_wanted = proposal.term.from <= shared_day <= proposal.term.through
  if not (is_usable and is_held and is_wanted) { return true }
  if not is_against(records, proposal, clause, lease, suite) { return true }
  if has_waiver(records, proposal, id, suite) { return true }
  prove definitions.is_timely(records, clause, lease, proposal)
  prove definitions.would_break(records, proposal, proposal.suites.keys(), id, clause, suite)
  is_honored(check(building, proposal), id, clause, suite)
}

// A holder may want a suite that it turned down as part of something larger. So it's owed an offer
// if, each time that it turned the suite down, that was along with one that the deal doesn't have.
pub fn a_smaller_deal_is_offered_again(
  building: Building,
  proposal: Proposal,
  id: ClauseId,
  suite: SuiteId,
  day: Date,
) -> Bool {
  claim if succeeds { result }

  records = building.records
  clause = records.clauses.get(id) else return true
  lease = records.leases[clause.lease]
  if clause.right is not (:first_offer | :first_refusal) { return true }
  if not is_at_stake_on(day, records, proposal, clause, lease) { return true }
  if not is_against(records, proposal, clause, lease, suite) { return true }
  if not was_only_offered_with_more(records, proposal, id, suite) { return true }

  // The proof can be found without this step, but only by a long search.
  prove every _, waiver in records.waivers {
    if waiver.clause == id and waiver.right == clause.right and waiver.suites.has(suite) {
      definitions.turned_down_more(waiver, proposal.suites.keys())
    }
  }

  prove definitions.is_timely(records, clause, lease, proposal)
  prove definitions.would_break(records, proposal, proposal.suites.keys(), id, clause, suite)
  is_honored(check(building, proposal), id, clause, suite)
}

// A report never says that a tenant has waived something that it didn't: a right of another kind,
// or one that another tenant waived.
pub fn no_waiver_is_misattributed(building: Building, proposal: Proposal, index: Int) -> Bool {
  claim if succeeds { result }

  report = check(building, proposal)
  used = report.waivers_used.get(index) else return true
  waiver = building.records.waivers.get(used.waiver) else return false
  clause = building.records.clauses.get(used.clause) else return false
  prove definitions.frees(building.records, proposal, waiver, used.suites[0])
  used.holder == waiver.holder and clause.right == waiver.right
}

// However its space is given, a promise that's on file covers some suite. One about adjoining space
// covers a suite that its lease doesn't already have.
pub fn no_right_covers_nothing(building: Building, id: ClauseId) -> Bool {
  claim result

  records = building.records
  clause = records.clauses.get(id) else return true
  lease = records.leases[clause.lease]
  prove definitions.is_sound_clause(records, clause)
  prove lease.suites.has(lease.suites.keys()[0])
  prove records.suites.has(lease.suites.keys()[0])
  prove if clause.space is :floors(floors) { floors.has(floors.keys()[0]) }
  prove if clause.space is :suites(suites) { suites.has(suites.keys()[0]) }
  records.suites.any(
    (suite, _) => is_in_promised_space(records, clause, lease, suite)
      and not (clause.space is :adjoining and lease.suites.has(suite))
  )
}

// No right is offered the space twice, or before one that the records show was granted earlier.
pub fn nobody_jumps_the_queue(
  building: Building,
  proposal: Proposal,
  ahead: Int,
  behind: Int,
) -> Bool {
  claim if succeeds { result }

  offers = check(building, proposal).offers
  if not 0 <= ahead < behind < offers.size { return true }
  records = building.records
  first = records.clauses.get(offers[ahead].clause) else return false
  second = records.clauses.get(offers[behind].clause) else return false
  first_lease = records.leases.get(first.lease) else return false
  second_lease = records.leases.get(second.lease) else return false
  offers[ahead].clause != offers[behind].clause
    and (first.granted else first_lease.signed) <= (second.granted else second_lease.signed)
}

// Sharing a letter never takes a right ahead of one that the records show was granted earlier. Each
// right is given by its letter's number and its place in that letter.
pub fn no_letter_jumps_the_queue(
  building: Building,
  proposal: Proposal,
  ahead: (Int, Int),
  behind: (Int, Int),
) -> Bool {
  claim if succeeds { result }

  offers = check(building, proposal).offers
  sent = letters.group(offers)
  if behind <= ahead { return true }
  first_letter = sent.get(ahead.0) else return true
  second_letter = sent.get(behind.0) else return true
  first_at = first_letter.get(ahead.1) else return true
  second_at = second_letter.get(behind.1) else return true
  records = building.records
  first = records.clauses.get(offers[first_at].clause) else return false
  second = records.clauses.get(offers[second_at].clause) else return false
  first_lease = records.leases.get(first.lease) else return false
  second_lease = records.leases.get(second.lease) else return false
  (first.granted else first_lease.signed) <= (second.granted else second_lease.signed)
}

// No offer is left out of the letters, or put in one that's addressed to another tenant.
pub fn every_offer_reaches_its_holder(building: Building, proposal: Proposal, at: Int) -> Bool {
  claim if succeeds { result }

  offers = check(building, proposal).offers
  offer = offers.get(at) else return true
  clause = building.records.clauses.get(offer.clause) else return false
  lease = building.records.leases.get(clause.lease) else return false
  letters.group(offers).any(letter => letter.has(at) and offers[letter[0]].holder == lease.tenant)
}

// A leasing agent who moves the deal to a suggested suite is told that it's clear.
pub fn a_suggestion_holds_up(building: Building, proposal: Proposal, index: Int) -> Bool {
  claim if succeeds { result }

  report = check(building, proposal)
  other = report.alternatives.get(index) else return true
  moved = Proposal { ..proposal, suites: Set.of([other.suite]) }
  spec records = building.records
  prove definitions.is_clear(records, proposal, [other.suite])
  prove every id, clause in records.clauses {
    definitions.would_break(records, moved, moved.suites.keys(), id, clause, other.suite)
      == definitions.would_break(records, proposal, [other.suite], id, clause, other.suite)
  }

  second_report = check(building, moved) catch _ { return false }
  second_report.verdict == :clear
}

// A leasing agent who moves the deal to a listed block gets the verdict that the list gave, and is
// never told that it's blocked. Nobody has to be asked who wasn't listed, or the other way around.
pub fn a_listed_block_holds_up(
  building: Building,
  inquiry: Inquiry,
  max_area: i128?,
  index: Int,
  suites: SuiteIds,
  id: ClauseId,
  suite: SuiteId,
) -> Bool {
  claim if succeeds { result }

  listing = find(building, inquiry, max_area)
  block = listing.blocks.get(index) else return true
  if suites.keys() != block.suites { return true }
  moved = inquiry.moved_to(suites)
  spec records = building.records
  proof same_verdict(records, inquiry, moved, block.suites)
  report = check(building, moved) catch _ { return false }
  proof same_findings(
    report.consents_needed, block.consents_needed, records, inquiry, moved, :consent, id, suite,
  )
  proof same_findings(report.offers, block.offers, records, inquiry, moved, :offer, id, suite)
  report.verdict == block.verdict
    and report.verdict != :blocked
    and names(report.consents_needed, id, suite) == names(block.consents_needed, id, suite)
    and names(report.offers, id, suite) == names(block.offers, id, suite)
}

// An agent who puts up to six suites together by hand, each adjoining one that was already chosen,
// never finds space that the search missed. If the deal isn't blocked there, then those suites, or
// some of them, are on the list.
pub fn no_space_is_missed(building: Building, inquiry: Inquiry, suites: SuiteIds) -> Bool {
  claim if succeeds { result }

  records = building.records
  chosen = suites.keys()
  if chosen.size > 6 or not each_adjoins_an_earlier_one(records, chosen) { return true }
  moved = inquiry.moved_to(suites)
  if check(building, moved).verdict == :blocked { return true }
  proof same_verdict(records, inquiry, moved, chosen)
  proof chain_has_a_qualifying_part(records, inquiry, chosen)
  find(building, inquiry).blocks.any(block => block.suites.all(suite => chosen.has(suite)))
}

// No file crashes the reader of either kind of deal, however damaged it is.
pub fn no_deal_crashes_its_reader(source: [u8]) {
  claim never panics

  _ = Proposal.from_json(source) catch _ {}
  _ = Inquiry.from_json(source) catch _ {}
}

fn each_adjoins_an_earlier_one(records: Records, chosen: [SuiteId]) -> Bool {
  claim if result { is_chain(records, chosen) }

  for at in 1..chosen.size {
    suite = chosen[at]
    if not chosen[..at].any(other => lists(records, other, suite) or lists(records, suite, other)) {
      return false
    }
  }

  true
}

fn lists(records: Records, id: SuiteId, other: SuiteId) -> Bool {
  records.suites.get(id) is some(suite) and suite.adjoins.has(other)
}

// The right is in force on this day, and the deal has been signed or has begun, and hasn't ended.
// The one exception is an option that's used before the term, by a tenant who's gone by then.
fn is_at_stake_on(
  day: Date,
  records: Records,
  proposal: Proposal,
  clause: Clause,
  lease: Lease,
) -> Bool {
  is_gone_in_time = day < proposal.term.from
    and records.leases.all(
      (_, other) => other.tenant != lease.tenant or other.term.through < proposal.term.from
    )
  begins(clause, lease) <= day <= (clause.through else lease.term.through)
    and (proposal.signing <= day or proposal.term.from <= day)
    and day <= proposal.term.through
    and not (clause.right == :expansion and is_gone_in_time)
}

fn begins(clause: Clause, lease: Lease) -> Date {
  clause.from else clause.granted else lease.signed
}

// The clause is another tenant's, and is about this proposed suite and a business of the deal's.
fn is_against(
  records: Records,
  proposal: Proposal,
  clause: Clause,
  lease: Lease,
  suite: SuiteId,
) -> Bool {
  if clause.businesses is some(named) and not proposal.businesses.any(name => named.has(name)) {
    return false
  }

  lease.tenant != proposal.tenant
    and proposal.suites.has(suite)
    and is_in_promised_space(records, clause, lease, suite)
}

fn is_in_promised_space(records: Records, clause: Clause, lease: Lease, id: SuiteId) -> Bool {
  suite = records.suites.get(id) else return false
  match clause.space {
    :building => true
    :same_floor =>
      lease.suites.any(held => records.suites.get(held) is some(home) and home.floor == suite.floor)
    :adjoining => lease.suites.any(
      held => suite.adjoins.has(held)
        or (records.suites.get(held) is some(home) and home.adjoins.has(id))
    )
    :floors(floors) => floors.has(suite.floor)
    :suites(suites) => suites.has(id)
  }
}

fn has_waiver(records: Records, proposal: Proposal, id: ClauseId, suite: SuiteId) -> Bool {
  clause = records.clauses.get(id) else return false
  lease = records.leases.get(clause.lease) else return false
  records.waivers.any(
    (_, waiver) => waiver.clause == id
      and waiver.holder == lease.tenant
      and waiver.right == clause.right
      and waiver.tenant == proposal.tenant
      and waiver.suites.has(suite)
      and waiver.deal == proposal.deal
  )
}

fn was_only_offered_with_more(
  records: Records,
  proposal: Proposal,
  id: ClauseId,
  suite: SuiteId,
) -> Bool {
  records.waivers.all(
    (_, waiver) => not (waiver.clause == id and waiver.suites.has(suite))
      or waiver.suites.any(other => not proposal.suites.has(other))
  )
}

// The deal is held up, and the report names the clause and the suite under what the clause needs.
fn is_honored(report: Report, id: ClauseId, clause: Clause, suite: SuiteId) -> Bool {
  match clause.right {
    :exclusive | :expansion =>
      report.verdict == :blocked and names(report.waivers_needed, id, suite)
    :consent => report.verdict != :clear and names(report.consents_needed, id, suite)
    :first_offer | :first_refusal => report.verdict != :clear and names(report.offers, id, suite)
  }
}

fn names(findings: [Finding], id: ClauseId, suite: SuiteId) -> Bool {
  findings.any(finding => finding.clause == id and finding.suites.has(suite))
}
