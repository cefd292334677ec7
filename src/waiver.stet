// A holder's written release from one clause, for one deal. It's also how a consent that was given,
// or an offer that was turned down, goes on file.
import json { Json }
import ./building { Records }
import ./clause { Right }
import ./deal { Deal }
import ./definitions { is_given_for, turned_down_more }
import ./names { Businesses, ClauseId, DealId, SuiteIds, Tenant }
import ./proposal { Proposal }
import ./term { Term }

// No field has a default, so a waiver never covers something by leaving it out.
pub data Waiver is Json {
  clause: ClauseId,
  holder: Tenant,  // The tenant who gave the waiver.
  right: Right,    // What the clause gave it at the time.
  tenant: Tenant,  // The tenant who is moving in.
  suites: SuiteIds,
  deal: DealId,
  businesses: Businesses,
  term: Term,
}

// The holder gave up the right that it had then, for the deal that it was shown, so reusing the
// clause's id or the deal's isn't enough. Any new condition on a waiver belongs here.
pub fn Waiver.is_for<S>(self, records: Records, deal: Deal<S>) -> Bool {
  claim result == is_given_for(records, deal, self)

  is_same_deal = @deal == deal.deal
    and @tenant == deal.tenant
    and @businesses == deal.businesses
    and @term == deal.term
  if not is_same_deal { return false }
  clause = records.clauses[@clause]
  @holder == records.leases[clause.lease].tenant and @right == clause.right
}

// Says whether a waiver that's for a deal counts while the deal has these suites. A holder who
// turned down several suites together may still want some of them, so a waiver of an offer counts
// only while the deal has them all.
pub fn Waiver.counts_in(self, suites: SuiteIds) -> Bool {
  claim result == not turned_down_more(self, suites.keys())

  @right.need != :offer or suites.has_all(@suites)
}

// A waiver that's only for other suites isn't outdated, as the deal could still be moved there.
pub fn Waiver.is_outdated(self, records: Records, proposal: Proposal) -> Bool {
  if not @is_for(records, proposal) { return @deal == proposal.deal }
  @suites.has_any(proposal.suites) and not @counts_in(proposal.suites)
}
