// The lease that the leasing team would like to sign.
import json { Json }
import time { Date }
import ./input { Invalid }
import ./layout { SquareFeet }
import ./names { Businesses, DealId, SuiteIds, Tenant }
import ./term { Term }

// No field has a default, since a wrong guess about the deal could hide a right.
pub data Proposal is Json {
  deal: DealId,
  tenant: Tenant,
  businesses: Businesses,  // Everything that the tenant will do there.
  area: SquareFeet,        // The least that the tenant needs.
  suites: SuiteIds,
  term: Term,
  signing: Date,  // When it will be signed.
}

pub fn Proposal.from_json(source: [u8]) -> Proposal fails Invalid {
  claim never panics

  input.decode<Proposal>(source)
}
