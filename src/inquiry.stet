// A deal that's still looking for its space.
import json { Json }
import time { Date }
import ./input { Invalid }
import ./layout { SquareFeet }
import ./names { Businesses, DealId, SuiteIds, Tenant }
import ./proposal { Proposal }
import ./term { Term }

// This is a Proposal that may leave out its suites, so that one file serves for both.
pub data Inquiry {
  deal: DealId,
  tenant: Tenant,
  businesses: Businesses,
  area: SquareFeet,
  suites: SuiteIds? = none,  // These have to be valid, but play no part in a search.
  term: Term,
  signing: Date,
}

pub Inquiry is Json { null_is_none = false }

pub fn Inquiry.from_json(source: [u8]) -> Inquiry fails Invalid {
  claim never panics

  input.decode<Inquiry>(source)
}

pub fn Inquiry.moved_to(self, take suites: SuiteIds) -> Proposal {
  Proposal {
    deal: @deal,
    tenant: @tenant,
    businesses: @businesses,
    area: @area,
    suites,
    term: @term,
    signing: @signing,
  }
}
