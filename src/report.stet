// What a check finds.
import json { Json }
import time { Date }
import ./clause { Right }
import ./layout { SquareFeet }
import ./names { ClauseId, LeaseId, SuiteId, Tenant, WaiverId }
import ./term { Term }

pub type Verdict = clear | conditional | blocked

pub data Report is Json {
  verdict: Verdict,
  missing_area: Int,  // How many square feet the suites fall short by, or 0.
  occupied: List<Occupancy>,
  waivers_needed: List<Finding>,
  consents_needed: List<Finding>,
  offers: List<Finding>,  // In the order that they have to be made.
  waivers_used: List<WaiverUse>,
  // Waivers that have this deal's id, but another tenant, other businesses or other dates, or
  // another holder or right than their clause has, or that turned down several suites together of
  // which the deal has only some.
  outdated_waivers: List<WaiverId>,
  alternatives: List<Alternative>,  // Smallest first.
}

// A lease that has some of the proposed suites for part of the proposed term.
pub data Occupancy { lease: LeaseId, tenant: Tenant, suites: List<SuiteId>, term: Term }

// A clause that stands in the way of some of the proposed suites.
pub data Finding {
  clause: ClauseId,
  holder: Tenant,
  right: Right,
  suites: List<SuiteId>,
  granted: Date,
  term: Term,  // When the right is in force.
}

// A waiver that clears these suites of a clause that applies to them.
pub data WaiverUse { waiver: WaiverId, clause: ClauseId, holder: Tenant, suites: List<SuiteId> }

// A suite outside the proposal in which, by itself, the same deal would be clear.
pub data Alternative { suite: SuiteId, floor: Int, area: SquareFeet }
