// A building's records, checked so that every name in them refers to something. A misspelled name
// would otherwise match nothing, and a promise would silently go unchecked.
import json { Json }
import ./input { Invalid }
import ./layout { Layout }
import ./lease { Lease }
import ./names { LeaseId, SuiteId }

// What the leasing team keeps on file. Nothing has checked it yet.
pub data Records is Json { suites: Layout, leases: Map<LeaseId, Lease> }

pub type Building { pub readonly records: Records }

pub fn Building.new(take records: Records) -> Building fails Invalid {
  for id, suite in records.suites { records.verify_suites("suites.{id}.adjoins", suite.adjoins) }
  for id, lease in records.leases { records.verify_suites("leases.{id}.suites", lease.suites) }
  Building { records }
}

pub fn Building.from_json(source: [u8]) -> Building fails Invalid {
  Building.new(input.decode<Records>(source))
}

fn Records.verify_suites(self, place: Str, suites: Set<SuiteId>) fails Invalid {
  for id in suites {
    if not @suites.has(id) { fail Invalid { place, problem: :unknown_suite(id) } }
  }
}
