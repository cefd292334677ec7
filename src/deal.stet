// The lease that the leasing team would like to sign.
import json { Json }
import time { Date }
import ./input { Invalid }
import ./layout { SquareFeet }
import ./names { Businesses, DealId, SuiteIds, Tenant }
import ./term { Term }

// A Proposal has to give its suites, and an Inquiry needn't. A rule that takes any Deal can't read
// them, so it's told which suites to judge the deal in.
//
// No field has a default, since a wrong guess about the deal could hide a right.
pub data Deal<Suites> {
  deal: DealId,
  tenant: Tenant,
  businesses: Businesses,  // Everything that the tenant will do there.
  area: SquareFeet,        // The least that the tenant needs.
  suites: Suites,
  term: Term,
  signing: Date,  // When it will be signed.
}

pub Deal<Suites: Json> is Json { null_is_none = false }

pub fn Deal.from_json<Suites: Json + Owned>(source: [u8]) -> Deal<Suites> fails Invalid {
  claim never panics

  input.decode<Deal<Suites>>(source)
}

// Returns the Proposal for the same deal in these suites.
pub fn Deal.moved_to(self, take suites: SuiteIds) -> Deal<SuiteIds> {
  Deal {
    deal: @deal,
    tenant: @tenant,
    businesses: @businesses,
    area: @area,
    suites,
    term: @term,
    signing: @signing,
  }
}
