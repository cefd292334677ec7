// What a report has to list.
part of definitions

// The finding is true of its clause, and names just those of the suites that would break it.
pub spec fn is_accurate<S>(
  records: Records,
  deal: Deal<S>,
  suites: [SuiteId],
  finding: Finding,
) -> Bool {
  records.clauses.get(finding.clause) is some(clause)
    and records.leases.get(clause.lease) is some(lease)
    and finding.holder == lease.tenant
    and finding.right == clause.right
    and finding.granted == grant_day(clause, lease)
    and finding.term.from == start_day(clause, lease)
    and finding.term.through == end_day(clause, lease)
    and finding.suites.size > 0
    and every suite: SuiteId {
      finding.suites.has(suite)
        == (suites.has(suite) and would_break(records, deal, suites, finding.clause, clause, suite))
    }
}

pub spec fn is_broken<S>(
  records: Records,
  deal: Deal<S>,
  suites: [SuiteId],
  id: ClauseId,
  clause: Clause,
) -> Bool {
  any suite in suites { would_break(records, deal, suites, id, clause, suite) }
}

// The findings name each clause with this need that the deal would break, once, and no others.
pub spec fn lists_exactly<S>(
  findings: [Finding],
  records: Records,
  deal: Deal<S>,
  suites: [SuiteId],
  need: Need,
) -> Bool {
  (every finding in findings {
    is_accurate(records, deal, suites, finding)
      and records.clauses.get(finding.clause) is some(clause)
      and need_of(clause.right) == need
  })
    and (every id, clause in records.clauses {
      if need_of(clause.right) == need and is_broken(records, deal, suites, id, clause) {
        any finding in findings { finding.clause == id }
      }
    })
    and findings.all_distinct(finding => finding.clause)
}

pub spec fn is_by_seniority(offers: [Finding]) -> Bool {
  every i in 0..offers.size {
    every j in 0..i { offers[j].granted <= offers[i].granted }
  }
}

// The entry is true of its lease, and names just the proposed suites that the lease has.
pub spec fn is_true_occupancy(proposal: Proposal, lease: Lease, held: Occupancy) -> Bool {
  held.tenant == lease.tenant
    and held.term == lease.term
    and held.suites.size > 0
    and every suite: SuiteId {
      held.suites.has(suite) == (proposal.suites.has(suite) and is_taken_by(lease, proposal, suite))
    }
}

pub spec fn takes_space(lease: Lease, proposal: Proposal) -> Bool {
  any suite in proposal.suites { is_taken_by(lease, proposal, suite) }
}

// These name each lease that has a proposed suite during the term, once, and no others.
pub spec fn are_the_occupants(occupied: [Occupancy], records: Records, proposal: Proposal) -> Bool {
  (every held in occupied {
    records.leases.get(held.lease) is some(lease) and is_true_occupancy(proposal, lease, held)
  })
    and (every id, lease in records.leases {
      if takes_space(lease, proposal) {
        any held in occupied { held.lease == id }
      }
    })
    and occupied.all_distinct(held => held.lease)
}

// The waiver frees this suite of a clause that applies to the deal there.
pub spec fn frees(records: Records, proposal: Proposal, waiver: Waiver, suite: SuiteId) -> Bool {
  opaque

  counts(records, proposal, proposal.suites.keys(), waiver)
    and waiver.suites.has(suite)
    and records.clauses.get(waiver.clause) is some(clause)
    and applies(records, proposal, clause, suite)
}

pub spec fn is_used(records: Records, proposal: Proposal, waiver: Waiver) -> Bool {
  any suite in proposal.suites { frees(records, proposal, waiver, suite) }
}

// The entry is true of its waiver, and names just the proposed suites that the waiver frees.
pub spec fn is_true_use(
  records: Records,
  proposal: Proposal,
  waiver: Waiver,
  used: WaiverUse,
) -> Bool {
  used.clause == waiver.clause
    and records.clauses.get(waiver.clause) is some(clause)
    and records.leases.get(clause.lease) is some(lease)
    and used.holder == lease.tenant
    and used.suites.size > 0
    and every suite: SuiteId {
      used.suites.has(suite)
        == (proposal.suites.has(suite) and frees(records, proposal, waiver, suite))
    }
}

// These name each waiver that frees a proposed suite, once, and no others.
pub spec fn are_the_waivers_used(
  entries: [WaiverUse],
  records: Records,
  proposal: Proposal,
) -> Bool {
  (every used in entries {
    records.waivers.get(used.waiver) is some(waiver)
      and is_true_use(records, proposal, waiver, used)
  })
    and (every id, waiver in records.waivers {
      if is_used(records, proposal, waiver) {
        any used in entries { used.waiver == id }
      }
    })
    and entries.all_distinct(used => used.waiver)
}

// The waiver has this deal's id, but other terms, another holder or another right, or is of an
// offer that the deal has only part of.
spec fn is_outdated(records: Records, proposal: Proposal, waiver: Waiver) -> Bool {
  waiver.deal == proposal.deal
    and (not is_given_for(records, proposal, waiver)
      or (turned_down_more(waiver, proposal.suites.keys())
        and any suite in waiver.suites { proposal.suites.has(suite) }))
}

// These name each outdated waiver, once, and no others.
pub spec fn are_the_outdated_waivers(
  ids: [WaiverId],
  records: Records,
  proposal: Proposal,
) -> Bool {
  (every id in ids {
    records.waivers.get(id) is some(waiver) and is_outdated(records, proposal, waiver)
  })
    and (every id, waiver in records.waivers {
      if is_outdated(records, proposal, waiver) { ids.has(id) }
    })
    and ids.all_distinct(id => id)
}

// These are all the suites outside the proposal in which the deal would be clear, once each, and
// no others.
pub spec fn are_the_alternatives(
  others: [Alternative],
  records: Records,
  proposal: Proposal,
) -> Bool {
  (every other in others {
    records.suites.get(other.suite) is some(suite)
      and other.floor == suite.floor
      and other.area == suite.area
      and not proposal.suites.has(other.suite)
      and is_clear(records, proposal, [other.suite])
  })
    and (every id, _ in records.suites {
      if not proposal.suites.has(id) and is_clear(records, proposal, [id]) {
        any other in others { other.suite == id }
      }
    })
    and others.all_distinct(other => other.suite)
}

pub spec fn is_smallest_first(others: [Alternative]) -> Bool {
  every i in 0..others.size {
    every j in 0..i { others[j].area <= others[i].area }
  }
}
