// What a check finds.
import json { Json }
import ./names { LeaseId, SuiteId, Tenant }
import ./term { Term }

pub type Verdict = clear | conditional | blocked

pub data Report is Json {
  verdict: Verdict,
  missing_area: Int,  // How many square feet the suites fall short by, or 0.
  occupied: List<Occupancy>,
}

// A lease that has some of the proposed suites for part of the proposed term.
pub data Occupancy { lease: LeaseId, tenant: Tenant, suites: List<SuiteId>, term: Term }
