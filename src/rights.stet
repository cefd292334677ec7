// Tests a proposed lease against a building's records. This is the library's entry point.
import ./building { Building, Records }
import ./clause { Clause, Need }
import ./definitions {
  applies, are_the_alternatives, are_the_occupants, are_the_outdated_waivers, are_the_waivers_used,
  counts, frees, has_suites, is_accurate, is_blocked, is_broken, is_by_seniority, is_clear,
  is_needed, is_smallest_first, is_sound, is_sound_clause, is_sound_proposal, is_sound_waiver,
  is_true_occupancy, is_true_use, is_used, is_vacant, lists_exactly, takes_space, total_area,
  would_break,
}
import ./input { Invalid }
import ./lease { Lease }
import ./names { ClauseId, LeaseId, SuiteId, SuiteIds, WaiverId }
import ./promises { Promises, finding_of }
import ./proposal { Proposal }
import ./report { Alternative, Finding, Occupancy, Report, Verdict, WaiverUse }
import ./waiver { Waiver }

// Fails only if the proposal names a suite or a business that the building doesn't know, or would
// be signed after its term ends.
pub fn check(building: Building, proposal: Proposal) -> Report fails Invalid {
  spec on_file = building.records
  spec wanted = proposal.suites.keys()

  // Every other proposal gets a report, so the claims below leave no case out.
  claim never panics
  claim terminates
  claim succeeds == is_sound_proposal(on_file, proposal)

  claim if succeeds {
    (result.verdict == :clear) == is_clear(on_file, proposal, wanted)
  }

  claim if succeeds {
    (result.verdict == :blocked) == is_blocked(on_file, proposal, wanted)
  }

  claim if succeeds {
    result.missing_area == max(0, proposal.area - total_area(on_file, wanted))
  }

  claim if succeeds { are_the_occupants(result.occupied, on_file, proposal) }
  claim if succeeds {
    lists_exactly(result.waivers_needed, on_file, proposal, wanted, :waiver)
  }

  claim if succeeds {
    lists_exactly(result.consents_needed, on_file, proposal, wanted, :consent)
  }

  claim if succeeds {
    lists_exactly(result.offers, on_file, proposal, wanted, :offer)
  }

  claim if succeeds { is_by_seniority(result.offers) }
  claim if succeeds { are_the_waivers_used(result.waivers_used, on_file, proposal) }
  claim if succeeds {
    are_the_outdated_waivers(result.outdated_waivers, on_file, proposal)
  }

  claim if succeeds { are_the_alternatives(result.alternatives, on_file, proposal) }
  claim if succeeds { is_smallest_first(result.alternatives) }

  building.verify(proposal, proposal.suites)
  records = building.records
  promises = Promises.new(records, proposal)
  missing_area = find_missing_area(records, proposal)
  occupied = find_occupied(records, proposal)
  waivers_needed = find_clauses(promises, :waiver)
  consents_needed = find_clauses(promises, :consent)
  offers = find_offers(promises)
  is_barred = missing_area > 0 or not occupied.is_empty() or not waivers_needed.is_empty()
  verdict: Verdict = if is_barred {
    :blocked
  } else if consents_needed.is_empty() and offers.is_empty() {
    :clear
  } else {
    :conditional
  }

  Report {
    verdict,
    missing_area,
    occupied,
    waivers_needed,
    consents_needed,
    offers,
    waivers_used: find_waivers_used(promises),
    outdated_waivers: find_outdated_waivers(records, proposal),
    alternatives: find_alternatives(promises),
  }
}

// Each step of a check says which names it needs to be known, and proves by itself that it can't
// panic, which keeps those proofs small. `would_pass` leaves that to its caller's proof.

// Returns none if the clause isn't in the way of any of the proposed suites.
fn examine(promises: Promises<SuiteIds>, id: ClauseId, clause: Clause) -> Finding? {
  spec wanted = promises.deal.suites.keys()
  proved require promises.records.clauses.get(id) is some(stored) and identical(stored, clause)
  proved require is_sound(promises.records), has_suites(promises.records, promises.deal.suites)
  claim never panics
  claim (result is not none) == is_broken(promises.records, promises.deal, wanted, id, clause)
  claim if result is some(finding) {
    finding.clause == id and is_accurate(promises.records, promises.deal, wanted, finding)
  }

  records = promises.records
  proposal = promises.deal
  prove is_sound_clause(records, clause)
  prove every suite in proposal.suites.keys() { records.suites.has(suite) }
  reached = proposal.suites.keys().filter(suite => promises.reaches(clause, suite))
  prove every suite: SuiteId {
    reached.has(suite) == (proposal.suites.has(suite) and applies(records, proposal, clause, suite))
  }

  suites = promises.without_waived(proposal.suites, id, reached)
  prove every suite: SuiteId {
    suites.has(suite)
      == (proposal.suites.has(suite) and would_break(records, proposal, wanted, id, clause, suite))
  }

  if suites.is_empty() { return none }
  prove suites.has(suites[0])
  finding_of(records, id, suites)
}

fn find_clauses(promises: Promises<SuiteIds>, need: Need) -> List<Finding> {
  spec wanted = promises.deal.suites.keys()
  proved require is_sound(promises.records), has_suites(promises.records, promises.deal.suites)
  claim never panics
  claim lists_exactly(result, promises.records, promises.deal, wanted, need)
  claim result.is_empty() == not is_needed(promises.records, promises.deal, wanted, need)

  var findings = List<Finding>()
  for id, clause in promises.records.clauses {
    invariant every finding in findings { not _rest.has(finding.clause) }

    if clause.right.need != need { continue }
    if examine(promises, id, clause) is some(finding) { findings.push(finding) }
  }

  findings
}

// The sort is stable, so rights that were granted on the same day stay in the records' order.
fn find_offers(promises: Promises<SuiteIds>) -> List<Finding> {
  spec wanted = promises.deal.suites.keys()
  proved require is_sound(promises.records), has_suites(promises.records, promises.deal.suites)
  claim never panics
  claim lists_exactly(result, promises.records, promises.deal, wanted, :offer)
  claim result.is_empty() == not is_needed(promises.records, promises.deal, wanted, :offer)
  claim is_by_seniority(result)

  find_clauses(promises, :offer).sorted_by(offer => offer.granted)
}

fn find_missing_area(records: Records, proposal: Proposal) -> Int {
  proved require has_suites(records, proposal.suites)
  claim never panics
  claim result == max(0, proposal.area - total_area(records, proposal.suites.keys()))

  // This counts down, because the sum of the areas could overflow.
  var missing: Int = proposal.area
  for id in proposal.suites.keys() { missing -= min(missing, records.suites[id].area) }
  missing
}

// Returns none if the lease has none of the proposed suites during the term.
fn find_occupancy(proposal: Proposal, id: LeaseId, lease: Lease) -> Occupancy? {
  claim (result is not none) == takes_space(lease, proposal)
  claim if result is some(held) {
    held.lease == id and is_true_occupancy(proposal, lease, held)
  }

  suites = proposal.suites.keys().filter(suite => lease.occupies(suite, proposal.term))
  if suites.is_empty() { return none }
  Occupancy { lease: id, tenant: lease.tenant, suites, term: lease.term }
}

fn find_occupied(records: Records, proposal: Proposal) -> List<Occupancy> {
  claim are_the_occupants(result, records, proposal)
  claim result.is_empty() == every suite in proposal.suites { is_vacant(records, proposal, suite) }

  var occupied = List<Occupancy>()
  for id, lease in records.leases {
    invariant every held in occupied { not _rest.has(held.lease) }

    if find_occupancy(proposal, id, lease) is some(held) { occupied.push(held) }
  }

  occupied
}

// Returns none if the waiver does nothing for this proposal.
fn find_use(promises: Promises<SuiteIds>, id: WaiverId, waiver: Waiver) -> WaiverUse? {
  proved require is_sound(promises.records), has_suites(promises.records, promises.deal.suites)
  proved require is_sound_waiver(promises.records, waiver)
  claim never panics
  claim (result is not none) == is_used(promises.records, promises.deal, waiver)
  claim if result is some(used) {
    used.waiver == id and is_true_use(promises.records, promises.deal, waiver, used)
  }

  records = promises.records
  proposal = promises.deal
  if not (waiver.is_for(records, proposal) and waiver.counts_in(proposal.suites)) { return none }
  clause = records.clauses[waiver.clause]
  prove is_sound_clause(records, clause)
  lease = records.leases[clause.lease]
  prove every suite in proposal.suites.keys() { records.suites.has(suite) }
  suites = proposal.suites.keys()
    .filter(suite => waiver.suites.has(suite) and promises.reaches(clause, suite))

  // The proof can be found without these steps, but only by a long search.
  prove every suite: SuiteId {
    frees(records, proposal, waiver, suite)
      == (waiver.suites.has(suite) and applies(records, proposal, clause, suite))
  } by {
    prove counts(records, proposal, proposal.suites.keys(), waiver)
  }

  // This follows from the step above.
  prove every suite: SuiteId {
    suites.has(suite) == (proposal.suites.has(suite) and frees(records, proposal, waiver, suite))
  }

  if suites.is_empty() { return none }
  WaiverUse { waiver: id, clause: waiver.clause, holder: lease.tenant, suites }
}

fn find_waivers_used(promises: Promises<SuiteIds>) -> List<WaiverUse> {
  proved require is_sound(promises.records), has_suites(promises.records, promises.deal.suites)
  claim never panics
  claim are_the_waivers_used(result, promises.records, promises.deal)

  records = promises.records
  var entries = List<WaiverUse>()
  for id, waiver in records.waivers {
    invariant every used in entries { not _rest.has(used.waiver) }

    if find_use(promises, id, waiver) is some(used) { entries.push(used) }
  }

  entries
}

fn find_outdated_waivers(records: Records, proposal: Proposal) -> List<WaiverId> {
  proved require is_sound(records)
  claim never panics
  claim are_the_outdated_waivers(result, records, proposal)

  records.waivers.filter((_, waiver) => waiver.is_outdated(records, proposal)).keys()
}

fn find_alternatives(promises: Promises<SuiteIds>) -> List<Alternative> {
  proved require is_sound(promises.records)
  claim never panics
  claim are_the_alternatives(result, promises.records, promises.deal)
  claim is_smallest_first(result)

  records = promises.records
  proposal = promises.deal
  var passing = List<Alternative>()
  for id, suite in records.suites {
    invariant every other in passing { not _rest.has(other.suite) }

    if proposal.suites.has(id) or not would_pass(promises, id) { continue }
    passing.push(Alternative { suite: id, floor: suite.floor, area: suite.area })
  }

  passing.sorted_by(alternative => alternative.area)
}

// The deal is judged as if it were moved to the suite, since that changes which waivers count.
fn would_pass(promises: Promises<SuiteIds>, suite: SuiteId) -> Bool {
  claim result == is_clear(promises.records, promises.deal, [suite])

  records = promises.records
  proposal = promises.deal
  records.suites[suite].area >= proposal.area
    and not records.leases.any((_, lease) => lease.occupies(suite, proposal.term))
    and not records.clauses.any((id, clause) => promises.is_in_the_way(id, clause, suite))
}
