// Which records and deals have to be accepted. All others have to be refused.
part of definitions

pub spec fn has_suites(records: Records, suites: Set<SuiteId>) -> Bool {
  every id in suites { records.suites.has(id) }
}

pub spec fn has_businesses(records: Records, businesses: Set<Business>) -> Bool {
  every name in businesses { records.businesses.has(name) }
}

pub spec fn has_floors(records: Records, floors: Set<Int>) -> Bool {
  every floor in floors {
    any _, suite in records.suites { suite.floor == floor }
  }
}

// Some suite outside the lease adjoins one of the lease's suites.
pub spec fn has_neighbor(records: Records, lease: Lease) -> Bool {
  any id, _ in records.suites {
    not lease.suites.has(id) and any held in lease.suites { are_adjoining(records, held, id) }
  }
}

pub spec fn is_sound_clause(records: Records, clause: Clause) -> Bool {
  records.leases.get(clause.lease) is some(lease)
    and start_day(clause, lease) <= end_day(clause, lease)
    and grant_day(clause, lease) <= end_day(clause, lease)
    and (if clause.businesses is some(named) {
      has_businesses(records, named)
    } else {
      clause.right != :exclusive
    })
    and match clause.space {
      :floors(floors) => has_floors(records, floors)
      :suites(suites) => has_suites(records, suites)
      :adjoining => has_neighbor(records, lease)
      :building | :same_floor => true
    }
}

pub spec fn is_sound_waiver(records: Records, waiver: Waiver) -> Bool {
  records.clauses.has(waiver.clause)
    and has_suites(records, waiver.suites)
    and has_businesses(records, waiver.businesses)
}

// Every name in the records refers to something, and no clause is incomplete, backward or empty.
pub spec fn is_sound(records: Records) -> Bool {
  (every _, suite in records.suites { has_suites(records, suite.adjoins) })
    and (every _, lease in records.leases { has_suites(records, lease.suites) })
    and (every _, clause in records.clauses { is_sound_clause(records, clause) })
    and every _, waiver in records.waivers { is_sound_waiver(records, waiver) }
}

spec fn is_sound_deal<S>(records: Records, deal: Deal<S>) -> Bool {
  has_businesses(records, deal.businesses) and deal.signing <= deal.term.through
}

pub spec fn is_sound_proposal(records: Records, proposal: Proposal) -> Bool {
  has_suites(records, proposal.suites) and is_sound_deal(records, proposal)
}

pub spec fn is_sound_inquiry(records: Records, inquiry: Inquiry, max_area: i128?) -> Bool {
  (if inquiry.suites is some(suites) { has_suites(records, suites) } else { true })
    and is_sound_deal(records, inquiry)
    and (if max_area is some(most) { most >= inquiry.area } else { true })
}
