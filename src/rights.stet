// Tests a proposed lease against a building's records. This is the library's entry point.
import ./building { Building, Records }
import ./clause { Clause }
import ./input { Invalid }
import ./names { ClauseId, SuiteId, WaiverId }
import ./proposal { Proposal }
import ./report { Alternative, Finding, Occupancy, Report, Verdict, WaiverUse }
import ./waiver { Waiver }

// Fails only if the proposal names a suite or a business that the building doesn't know.
pub fn check(building: Building, proposal: Proposal) -> Report fails Invalid {
  building.verify(proposal)
  records = building.records
  missing_area = find_missing_area(records, proposal)
  occupied = find_occupied(records, proposal)
  findings = records.clauses.filter_map((id, clause) => examine(records, proposal, id, clause))
  waivers_needed = findings.filter(finding => finding.right.need == :waiver)
  consents_needed = findings.filter(finding => finding.right.need == :consent)
  offers = by_seniority(findings.filter(finding => finding.right.need == :offer))
  is_blocked = missing_area > 0 or not occupied.is_empty() or not waivers_needed.is_empty()
  verdict: Verdict = if is_blocked {
    :blocked
  } else if findings.is_empty() {
    :clear
  } else {
    :conditional
  }

  Report {
    verdict,
    missing_area,
    occupied,
    waivers_needed,
    consents_needed,
    offers,
    waivers_used: records.waivers.filter_map(
      (id, waiver) => find_use(records, proposal, id, waiver)
    ),
    outdated_waivers: find_outdated_waivers(records, proposal),
    alternatives: find_alternatives(records, proposal),
  }
}

// Says whether the clause applies to this deal in this suite, before any waiver is counted.
fn reaches(records: Records, proposal: Proposal, clause: Clause, suite: SuiteId) -> Bool {
  lease = records.leases[clause.lease]
  clause.binds(lease, proposal) and clause.covers(lease, records.suites, suite)
}

fn is_in_the_way(
  records: Records,
  proposal: Proposal,
  id: ClauseId,
  clause: Clause,
  suite: SuiteId,
) -> Bool {
  reaches(records, proposal, clause, suite)
    and not records.waivers.any((_, waiver) => waiver.clears(id, proposal, suite))
}

// Returns none if the clause isn't in the way of any of the proposed suites.
fn examine(records: Records, proposal: Proposal, id: ClauseId, clause: Clause) -> Finding? {
  suites =
    proposal.suites.keys().filter(suite => is_in_the_way(records, proposal, id, clause, suite))
  if suites.is_empty() { return none }
  lease = records.leases[clause.lease]
  Finding {
    clause: id,
    holder: lease.tenant,
    right: clause.right,
    suites,
    granted: clause.granted_on(lease),
    term: clause.term(lease),
  }
}

// The sort is stable, so rights that were granted on the same day stay in the records' order.
fn by_seniority(offers: [Finding]) -> List<Finding> {
  offers.sorted_by(offer => offer.granted.day_number())
}

fn find_missing_area(records: Records, proposal: Proposal) -> Int {
  // This counts down, because the sum of the areas could overflow.
  var missing: Int = proposal.area
  for id in proposal.suites.keys() { missing -= min(missing, records.suites[id].area) }
  missing
}

fn find_occupied(records: Records, proposal: Proposal) -> List<Occupancy> {
  wanted = proposal.suites.keys()
  records.leases.filter_map((id, lease) => {
    suites = wanted.filter(suite => lease.occupies(suite, proposal.term))
    if suites.is_empty() { return none }
    Occupancy { lease: id, tenant: lease.tenant, suites, term: lease.term }
  })
}

// Returns none if the waiver does nothing for this proposal.
fn find_use(records: Records, proposal: Proposal, id: WaiverId, waiver: Waiver) -> WaiverUse? {
  clause = records.clauses[waiver.clause]
  suites = proposal.suites.keys().filter(
    suite => waiver.clears(waiver.clause, proposal, suite)
      and reaches(records, proposal, clause, suite)
  )
  if suites.is_empty() { return none }
  WaiverUse {
    waiver: id,
    clause: waiver.clause,
    holder: records.leases[clause.lease].tenant,
    suites,
  }
}

fn find_outdated_waivers(records: Records, proposal: Proposal) -> List<WaiverId> {
  records.waivers
    .filter((_, waiver) => waiver.deal == proposal.deal and not waiver.is_for(proposal))
    .keys()
}

fn find_alternatives(records: Records, proposal: Proposal) -> List<Alternative> {
  passing = records.suites.filter_map((id, suite) => {
    if proposal.suites.has(id) or not would_pass(records, proposal, id) { return none }
    Alternative { suite: id, floor: suite.floor, area: suite.area }
  })

  passing.sorted_by(alternative => alternative.area)
}

fn would_pass(records: Records, proposal: Proposal, suite: SuiteId) -> Bool {
  records.suites[suite].area >= proposal.area
    and not records.leases.any((_, lease) => lease.occupies(suite, proposal.term))
    and not records.clauses.any((id, clause) => is_in_the_way(records, proposal, id, clause, suite))
}
