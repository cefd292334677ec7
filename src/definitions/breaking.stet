// When a deal breaks a clause, and so whether it's clear or blocked.
part of definitions

spec fn is_during(term: Term, day: Date) -> Bool { term.from <= day <= term.through }

pub spec fn grant_day(clause: Clause, lease: Lease) -> Date { clause.granted else lease.signed }

pub spec fn start_day(clause: Clause, lease: Lease) -> Date {
  clause.from else grant_day(clause, lease)
}

pub spec fn end_day(clause: Clause, lease: Lease) -> Date { clause.through else lease.term.through }

spec fn is_in_force(clause: Clause, lease: Lease, day: Date) -> Bool {
  start_day(clause, lease) <= day <= end_day(clause, lease)
}

pub spec fn need_of(right: Right) -> Need {
  match right {
    :exclusive | :expansion => :waiver
    :consent => :consent
    :first_offer | :first_refusal => :offer
  }
}

// The right is in force on some day from the signing, or the term's first day if that's earlier,
// through the term's last day.
pub spec fn is_timely<S>(records: Records, clause: Clause, lease: Lease, deal: Deal<S>) -> Bool {
  not is_spent_option(records, clause, lease, deal) and any day: Date {
    is_in_force(clause, lease, day)
      and (is_during(deal.term, day) or deal.signing <= day < deal.term.from)
  }
}

// This is an option that's over before the term, and whose holder isn't staying.
spec fn is_spent_option<S>(records: Records, clause: Clause, lease: Lease, deal: Deal<S>) -> Bool {
  clause.right == :expansion
    and end_day(clause, lease) < deal.term.from
    and not is_staying(records, lease.tenant, deal.term)
}

// Some lease in the tenant's name, of any suites, ends on or after the term's first day.
pub spec fn is_staying(records: Records, tenant: Tenant, term: Term) -> Bool {
  any _, lease in records.leases { lease.tenant == tenant and lease.term.through >= term.from }
}

spec fn is_on_floor(records: Records, id: SuiteId, floor: Int) -> Bool {
  records.suites.get(id) is some(suite) and suite.floor == floor
}

spec fn lists_as_adjoining(records: Records, id: SuiteId, other: SuiteId) -> Bool {
  records.suites.get(id) is some(suite) and suite.adjoins.has(other)
}

pub spec fn are_adjoining(records: Records, one: SuiteId, other: SuiteId) -> Bool {
  lists_as_adjoining(records, one, other) or lists_as_adjoining(records, other, one)
}

pub spec fn is_covered(records: Records, clause: Clause, lease: Lease, id: SuiteId) -> Bool {
  match clause.space {
    :building => true
    :same_floor => records.suites.get(id) is some(suite)
      and any held in lease.suites { is_on_floor(records, held, suite.floor) }
    :adjoining => any held in lease.suites { are_adjoining(records, held, id) }
    :floors(floors) => records.suites.get(id) is some(suite) and floors.has(suite.floor)
    :suites(suites) => suites.has(id)
  }
}

spec fn is_about_the_business<S>(clause: Clause, deal: Deal<S>) -> Bool {
  if clause.businesses is some(named) {
    any business in deal.businesses { named.has(business) }
  } else {
    true
  }
}

// The clause has a say in this deal in this suite, whether or not it has been waived.
pub spec fn applies<S>(records: Records, deal: Deal<S>, clause: Clause, suite: SuiteId) -> Bool {
  opaque

  records.leases.get(clause.lease) is some(lease)
    and lease.tenant != deal.tenant
    and is_about_the_business(clause, deal)
    and is_timely(records, clause, lease, deal)
    and is_covered(records, clause, lease, suite)
}

// The waiver names this very tenant and deal, with the deal's businesses and dates as they now are,
// and its clause's holder and kind of right as they now are. Every other definition goes by this.
pub spec fn is_given_for<S>(records: Records, deal: Deal<S>, waiver: Waiver) -> Bool {
  waiver.tenant == deal.tenant
    and waiver.deal == deal.deal
    and waiver.businesses == deal.businesses
    and waiver.term == deal.term
    and records.clauses.get(waiver.clause) is some(clause)
    and records.leases.get(clause.lease) is some(lease)
    and waiver.holder == lease.tenant
    and waiver.right == clause.right
}

// The waiver turned down an offer that had some suite besides these.
pub spec fn turned_down_more(waiver: Waiver, suites: [SuiteId]) -> Bool {
  need_of(waiver.right) == :offer and any suite in waiver.suites { not suites.has(suite) }
}

// The waiver counts if the deal is in these suites.
pub spec fn counts<S>(records: Records, deal: Deal<S>, suites: [SuiteId], waiver: Waiver) -> Bool {
  is_given_for(records, deal, waiver) and not turned_down_more(waiver, suites)
}

// Some waiver names this clause and this suite, and counts if the deal is in `suites`.
pub spec fn is_waived<S>(
  records: Records,
  deal: Deal<S>,
  suites: [SuiteId],
  id: ClauseId,
  suite: SuiteId,
) -> Bool {
  any _, waiver in records.waivers {
    waiver.clause == id and waiver.suites.has(suite) and counts(records, deal, suites, waiver)
  }
}

// Signing this deal for `suites`, with nothing more done, would break the clause in this suite.
pub spec fn would_break<S>(
  records: Records,
  deal: Deal<S>,
  suites: [SuiteId],
  id: ClauseId,
  clause: Clause,
  suite: SuiteId,
) -> Bool {
  opaque

  applies(records, deal, clause, suite) and not is_waived(records, deal, suites, id, suite)
}

pub spec fn total_area(records: Records, suites: [SuiteId]) -> Int {
  suites.sum(id => if records.suites.get(id) is some(suite) { suite.area } else { 0 })
}

// The lease has this suite on some day of the proposed term.
pub spec fn is_taken_by<S>(lease: Lease, deal: Deal<S>, suite: SuiteId) -> Bool {
  lease.suites.has(suite)
    and any day: Date { is_during(lease.term, day) and is_during(deal.term, day) }
}

pub spec fn is_vacant<S>(records: Records, deal: Deal<S>, suite: SuiteId) -> Bool {
  every _, lease in records.leases { not is_taken_by(lease, deal, suite) }
}

pub spec fn breaks_nothing<S>(
  records: Records,
  deal: Deal<S>,
  suites: [SuiteId],
  suite: SuiteId,
) -> Bool {
  every id, clause in records.clauses { not would_break(records, deal, suites, id, clause, suite) }
}

// The deal could be signed in these suites as things stand.
pub spec fn is_clear<S>(records: Records, deal: Deal<S>, suites: [SuiteId]) -> Bool {
  total_area(records, suites) >= deal.area and every suite in suites {
    is_vacant(records, deal, suite) and breaks_nothing(records, deal, suites, suite)
  }
}

pub spec fn is_needed<S>(records: Records, deal: Deal<S>, suites: [SuiteId], need: Need) -> Bool {
  any id, clause in records.clauses {
    need_of(clause.right) == need
      and any suite in suites { would_break(records, deal, suites, id, clause, suite) }
  }
}

// No consent or offer would be enough.
pub spec fn is_blocked<S>(records: Records, deal: Deal<S>, suites: [SuiteId]) -> Bool {
  total_area(records, suites) < deal.area
    or (any suite in suites { not is_vacant(records, deal, suite) })
    or is_needed(records, deal, suites, :waiver)
}
