// Says which of a building's clauses stand in a deal's way, in any suites. The check and the search
// both go by this.
import ./building { Records }
import ./clause { Clause }
import ./deal { Deal }
import ./definitions { applies, are_staying, would_break }
import ./lease { Lease }
import ./names { ClauseId, SuiteId, Tenant }
import ./report { Finding }
import ./term { Term }

// The records as they bear on one deal. What would be slow to work out again for each clause and
// suite is kept here.
internal type Promises<S> {
  pub readonly records: read Records,
  pub readonly deal: read Deal<S>,
  staying: Set<Tenant>,
}
  claim are_staying(@staying, @records, @deal.term)

internal fn Promises.new(records: Records, deal: Deal<S>) -> Promises<S> {
  claim never panics
  claim identical(result.records, records) and identical(result.deal, deal)

  Promises { records, deal, staying: find_staying(records, deal.term) }
}

// Returns the tenants who won't have left by the term's first day.
fn find_staying(records: Records, term: Term) -> Set<Tenant> {
  claim never panics
  claim are_staying(result, records, term)

  var staying = Set<Tenant>()
  for _, lease in records.leases {
    if lease.term.through >= term.from { staying.add(lease.tenant) }
  }

  staying
}

// Says whether the clause applies to the deal in this suite, before any waiver is counted.
//
// This and `is_in_the_way` need sound records and one of their suites, but leave that to their
// callers' proofs, since a `proved require` would hide their claims from the closures that call
// them.
internal fn Promises.reaches(self, clause: Clause, suite: SuiteId) -> Bool {
  claim result == applies(@records, @deal, clause, suite)

  lease = @records.leases[clause.lease]
  clause.binds(lease, @deal)
    and not @is_spent_option(clause, lease)
    and clause.covers(lease, @records.suites, suite)
}

// Space that an option adds before the term is given back if its holder has left by then.
fn Promises.is_spent_option(self, clause: Clause, lease: Lease) -> Bool {
  clause.right == :expansion
    and clause.last_day(lease) < @deal.term.from
    and not @staying.has(lease.tenant)
}

// Says whether the deal would break the clause if it had just this suite.
internal fn Promises.is_in_the_way(self, id: ClauseId, clause: Clause, suite: SuiteId) -> Bool {
  claim result == would_break(@records, @deal, [suite], id, clause, suite)

  @reaches(clause, suite)
    and not @records.waivers.any(
      (_, waiver) => waiver.clause == id
        and waiver.suites.has(suite)
        and waiver.is_for(@records, @deal)
        and waiver.counts_in(Set.of([suite]))
    )
}

internal fn finding_of(records: Records, id: ClauseId, take suites: List<SuiteId>) -> Finding {
  clause = records.clauses[id]
  lease = records.leases[clause.lease]
  Finding {
    clause: id,
    holder: lease.tenant,
    right: clause.right,
    suites,
    granted: clause.granted_on(lease),
    term: clause.term(lease),
  }
}
