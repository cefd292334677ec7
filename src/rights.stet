// Tests a proposed lease against a building's records. This is the library's entry point.
import ./building { Building, Records }
import ./input { Invalid }
import ./proposal { Proposal }
import ./report { Occupancy, Report, Verdict }

// Fails only if the proposal names a suite or a business that the building doesn't know.
pub fn check(building: Building, proposal: Proposal) -> Report fails Invalid {
  building.verify(proposal)
  records = building.records
  missing_area = find_missing_area(records, proposal)
  occupied = find_occupied(records, proposal)
  verdict: Verdict = if missing_area > 0 or not occupied.is_empty() { :blocked } else { :clear }
  Report { verdict, missing_area, occupied }
}

fn find_missing_area(records: Records, proposal: Proposal) -> Int {
  // This counts down, because the sum of the areas could overflow.
  var missing: Int = proposal.area
  for id in proposal.suites.keys() { missing -= min(missing, records.suites[id].area) }
  missing
}

fn find_occupied(records: Records, proposal: Proposal) -> List<Occupancy> {
  wanted = proposal.suites.keys()
  records.leases.filter_map((id, lease) => {
    suites = wanted.filter(suite => lease.occupies(suite, proposal.term))
    if suites.is_empty() { return none }
    Occupancy { lease: id, tenant: lease.tenant, suites, term: lease.term }
  })
}
