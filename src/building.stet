// A building's records, checked so that every name in them refers to something. A misspelled name
// would otherwise match nothing, and a promise would silently go unchecked.
import json { Json }
import ./clause { Clause }
import ./deal { Deal }
import ./definitions {
  has_businesses, has_floors, has_neighbor, has_suites, is_sound, is_sound_clause, is_sound_waiver,
}
import ./input { Invalid }
import ./layout { Layout }
import ./lease { Lease }
import ./names { Business, ClauseId, LeaseId, SuiteId, SuiteIds, WaiverId }
import ./waiver { Waiver }

// What the leasing team keeps on file. Nothing has checked it yet.
pub data Records is Json {
  // Every kind of business that a clause or a proposal may name. With one list, a proposal for
  // "legal" is refused, and can't slip past a clause about "law".
  businesses: Set<Business>,
  suites: Layout,
  leases: Map<LeaseId, Lease>,
  clauses: Map<ClauseId, Clause>,
  waivers: Map<WaiverId, Waiver> = Map(),
}

pub type Building { pub readonly records: Records }
  claim is_sound(@records)

pub fn Building.new(take records: Records) -> Building fails Invalid {
  claim never panics
  claim terminates
  claim succeeds == is_sound(old records)
  claim if succeeds { identical(result.records, old records) }

  for id, suite in records.suites { records.verify_suites("suites.{id}.adjoins", suite.adjoins) }
  for id, lease in records.leases { records.verify_suites("leases.{id}.suites", lease.suites) }
  for id, clause in records.clauses { records.verify_clause("clauses.{id}", clause) }
  for id, waiver in records.waivers { records.verify_waiver("waivers.{id}", waiver) }
  Building { records }
}

pub fn Building.from_json(source: [u8]) -> Building fails Invalid {
  claim never panics

  Building.new(input.decode<Records>(source))
}

// Refuses a deal that names a suite or a business that this building doesn't know, or that would be
// signed after its term ends. `suites` are the deal's own, if it has any.
pub fn Building.verify<S>(self, deal: Deal<S>, suites: SuiteIds?) fails Invalid {
  if suites is some(named) { @records.verify_suites("suites", named) }
  @records.verify_businesses("businesses", deal.businesses)
  if deal.signing > deal.term.through {
    fail Invalid { place: "signing", problem: :signed_after_it_ends }
  }
}

fn Records.verify_clause(self, place: Str, clause: Clause) fails Invalid {
  claim succeeds == is_sound_clause(self, clause)

  lease = @leases.get(clause.lease)
    else fail Invalid { place: "{place}.lease", problem: :unknown_lease(clause.lease) }
  if clause.first_day(lease) > clause.last_day(lease) {
    fail Invalid { place, problem: :never_in_force }
  }

  if clause.granted_on(lease) > clause.last_day(lease) {
    fail Invalid { place, problem: :granted_after_it_ends }
  }

  if clause.businesses is some(businesses) {
    @verify_businesses("{place}.businesses", businesses)
  } else if clause.right is :exclusive {
    fail Invalid { place, problem: :exclusive_without_businesses }
  }

  match clause.space {
    :floors(floors) => @verify_floors("{place}.space", floors)
    :suites(suites) => @verify_suites("{place}.space", suites)
    :adjoining => if not @is_adjoined(lease) {
      fail Invalid { place, problem: :nothing_adjoins(clause.lease) }
    }
    :building | :same_floor => {}
  }
}

// Says whether a suite outside the lease adjoins one of its suites, whichever lists the other.
fn Records.is_adjoined(self, lease: Lease) -> Bool {
  claim result == has_neighbor(self, lease)

  lease.suites.any(
    held => @suites.get(held) is some(suite)
      and suite.adjoins.any(other => @suites.has(other) and not lease.suites.has(other))
  ) or @suites.any((id, suite) => suite.adjoins.has_any(lease.suites) and not lease.suites.has(id))
}

fn Records.verify_waiver(self, place: Str, waiver: Waiver) fails Invalid {
  claim succeeds == is_sound_waiver(self, waiver)

  if not @clauses.has(waiver.clause) {
    fail Invalid { place: "{place}.clause", problem: :unknown_clause(waiver.clause) }
  }

  @verify_suites("{place}.suites", waiver.suites)
  @verify_businesses("{place}.businesses", waiver.businesses)
}

fn Records.verify_floors(self, place: Str, floors: Set<Int>) fails Invalid {
  claim succeeds == has_floors(self, floors)

  for floor in floors {
    if not @suites.any((_, suite) => suite.floor == floor) {
      fail Invalid { place, problem: :unknown_floor(floor) }
    }
  }
}

fn Records.verify_suites(self, place: Str, suites: Set<SuiteId>) fails Invalid {
  claim succeeds == has_suites(self, suites)

  for id in suites {
    if not @suites.has(id) { fail Invalid { place, problem: :unknown_suite(id) } }
  }
}

fn Records.verify_businesses(self, place: Str, businesses: Set<Business>) fails Invalid {
  claim succeeds == has_businesses(self, businesses)

  for name in businesses {
    if not @businesses.has(name) { fail Invalid { place, problem: :unknown_business(name) } }
  }
}
