// The leases that have already been signed.
import json { Json }
import time { Date }
import ./names { SuiteId, SuiteIds, Tenant }
import ./term { Term }

pub data Lease is Json { tenant: Tenant, suites: SuiteIds, signed: Date, term: Term }

pub fn Lease.occupies(self, suite: SuiteId, term: Term) -> Bool {
  @suites.has(suite) and @term.overlaps(term)
}
