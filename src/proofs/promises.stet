// What the claims say of the tenants and the waivers that Promises keeps.
part of promises

spec fn are_staying(tenants: Set<Tenant>, records: Records, term: Term) -> Bool {
  every tenant: Tenant { tenants.has(tenant) == is_staying(records, tenant, term) }
}

spec fn is_waiver_of<S>(waiver: Waiver, records: Records, deal: Deal<S>, id: ClauseId) -> Bool {
  waiver.clause == id and is_given_for(records, deal, waiver)
}

spec fn is_among(waiver: Waiver, listed: [read Waiver]) -> Bool {
  any other in listed { identical(other, waiver) }
}

// These are on file, and are the clause's waivers for this deal, though perhaps not all of them.
spec fn are_some_waivers_of<S>(
  listed: [read Waiver],
  records: Records,
  deal: Deal<S>,
  id: ClauseId,
) -> Bool {
  every waiver in listed {
    is_waiver_of(waiver, records, deal, id)
      and any _, filed in records.waivers { identical(filed, waiver) }
  }
}

spec fn are_the_waivers_of<S>(
  listed: [read Waiver],
  records: Records,
  deal: Deal<S>,
  id: ClauseId,
) -> Bool {
  are_some_waivers_of(listed, records, deal, id) and every _, filed in records.waivers {
    if is_waiver_of(filed, records, deal, id) { is_among(filed, listed) }
  }
}

spec fn are_the_waivers<S>(waivers: WaiversByClause, records: Records, deal: Deal<S>) -> Bool {
  every id: ClauseId {
    are_the_waivers_of(waivers.get(id) else [], records, deal, id)
  }
}
