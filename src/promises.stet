// Says which of a building's clauses stand in a deal's way, in any suites. The check and the search
// both go by this.
part proofs/promises

import ./building { Records }
import ./clause { Clause }
import ./deal { Deal }
import ./definitions { applies, is_given_for, is_sound, is_staying, is_waived, would_break }
import ./lease { Lease }
import ./names { ClauseId, SuiteId, SuiteIds, Tenant }
import ./report { Finding }
import ./term { Term }
import ./waiver { Waiver }

// The records as they bear on one deal. What would be slow to work out again for each clause and
// suite is kept here.
internal type Promises<S> {
  pub readonly records: read Records,
  pub readonly deal: read Deal<S>,
  staying: Set<Tenant>,
  waivers: WaiversByClause,
}
  claim are_staying(@staying, @records, @deal.term)
  claim are_the_waivers(@waivers, @records, @deal)

type WaiversByClause = Map<ClauseId, List<read Waiver>>

internal fn Promises.new(records: Records, deal: Deal<S>) -> Promises<S> {
  proved require is_sound(records)
  claim never panics
  claim identical(result.records, records) and identical(result.deal, deal)

  staying = find_staying(records, deal.term)
  Promises { records, deal, staying, waivers: find_waivers(records, deal) }
}

// Returns the tenants who won't have left by the term's first day.
fn find_staying(records: Records, term: Term) -> Set<Tenant> {
  claim never panics
  claim are_staying(result, records, term)

  var staying = Set<Tenant>()
  for _, lease in records.leases {
    if lease.term.through >= term.from { staying.add(lease.tenant) }
  }

  staying
}

fn find_waivers<S>(records: Records, deal: Deal<S>) -> WaiversByClause {
  proved require is_sound(records)
  claim never panics
  claim are_the_waivers(result, records, deal)

  var waivers = Map<ClauseId, List<read Waiver>>()
  for _, waiver in records.waivers {
    invariant every id, listed in waivers { are_some_waivers_of(listed, records, deal, id) }
    invariant every key, filed in records.waivers {
      if not _rest.has(key) and is_given_for(records, deal, filed) {
        waivers.get(filed.clause) is some(listed) and is_among(filed, listed)
      }
    }

    if waiver.is_for(records, deal) { waivers.get_or_insert(waiver.clause, []).push(waiver) }
  }

  waivers
}

// Returns the clause's waivers that were given for this deal, whichever suites they name.
internal fn Promises.waivers_of(self, id: ClauseId) -> [read Waiver] {
  claim are_the_waivers_of(result, @records, @deal, id)

  @waivers.get(id) else []
}

// Says whether the clause applies to the deal in this suite, before any waiver is counted.
//
// This and `is_in_the_way` need sound records and one of their suites, but leave that to their
// callers' proofs, since a `proved require` would hide their claims from the closures that call
// them.
internal fn Promises.reaches(self, clause: Clause, suite: SuiteId) -> Bool {
  claim result == applies(@records, @deal, clause, suite)

  lease = @records.leases[clause.lease]
  clause.binds(lease, @deal)
    and not @is_spent_option(clause, lease)
    and clause.covers(lease, @records.suites, suite)
}

// Space that an option adds before the term is given back if its holder has left by then.
fn Promises.is_spent_option(self, clause: Clause, lease: Lease) -> Bool {
  clause.right == :expansion
    and clause.last_day(lease) < @deal.term.from
    and not @staying.has(lease.tenant)
}

// Says whether the deal would break the clause if it had just this suite.
internal fn Promises.is_in_the_way(self, id: ClauseId, clause: Clause, suite: SuiteId) -> Bool {
  claim result == would_break(@records, @deal, [suite], id, clause, suite)

  @reaches(clause, suite)
    and not @waivers_of(id)
      .any(waiver => waiver.suites.has(suite) and waiver.counts_in(Set.of([suite])))
}

// Returns those of `reached` in which the clause isn't waived, if the deal has `suites`. Each
// waiver is judged once here, and not again for each suite, which would be slow for a large deal.
internal fn Promises.without_waived(
  self,
  suites: SuiteIds,
  id: ClauseId,
  reached: [SuiteId],
) -> List<SuiteId> {
  claim never panics
  claim every suite: SuiteId {
    result.has(suite)
      == (reached.has(suite) and not is_waived(@records, @deal, suites.keys(), id, suite))
  }

  waivers = @waivers_of(id).filter(waiver => waiver.counts_in(suites))
  prove every suite: SuiteId {
    (any waiver in waivers { waiver.suites.has(suite) })
      == is_waived(@records, @deal, suites.keys(), id, suite)
  }

  reached.filter(suite => not waivers.any(waiver => waiver.suites.has(suite)))
}

internal fn finding_of(records: Records, id: ClauseId, take suites: List<SuiteId>) -> Finding {
  clause = records.clauses[id]
  lease = records.leases[clause.lease]
  Finding {
    clause: id,
    holder: lease.tenant,
    right: clause.right,
    suites,
    granted: clause.granted_on(lease),
    term: clause.term(lease),
  }
}
