// The leases that have already been signed.
import json { Json }
import time { Date }
import ./names { SuiteIds, Tenant }
import ./term { Term }

pub data Lease is Json { tenant: Tenant, suites: SuiteIds, signed: Date, term: Term }
