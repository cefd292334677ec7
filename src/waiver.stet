// A holder's written release from one clause, for one deal. It's also how a consent that was given,
// or an offer that was turned down, goes on file.
import json { Json }
import ./names { Businesses, ClauseId, DealId, SuiteId, SuiteIds, Tenant }
import ./proposal { Proposal }
import ./term { Term }

// No field has a default, so a waiver never covers something by leaving it out.
pub data Waiver is Json {
  clause: ClauseId,
  tenant: Tenant,  // The tenant who is moving in.
  suites: SuiteIds,
  deal: DealId,
  businesses: Businesses,
  term: Term,
}

// The holder agreed to the deal that it was shown, so reusing that deal's id isn't enough.
pub fn Waiver.is_for(self, proposal: Proposal) -> Bool {
  @deal == proposal.deal
    and @tenant == proposal.tenant
    and @businesses == proposal.businesses
    and @term == proposal.term
}

pub fn Waiver.clears(self, clause: ClauseId, proposal: Proposal, suite: SuiteId) -> Bool {
  @clause == clause and @suites.has(suite) and @is_for(proposal)
}
