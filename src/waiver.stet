// A holder's written release from one clause, for one deal. It's also how a consent that was given,
// or an offer that was turned down, goes on file.
import json { Json }
import ./clause { Clause, Right }
import ./deal { Deal }
import ./definitions { names_the_deal, names_the_right, turned_down_more }
import ./lease { Lease }
import ./names { Businesses, ClauseId, DealId, SuiteIds, Tenant }
import ./proposal { Proposal }
import ./term { Term }

// No field has a default, so a waiver never covers something by leaving it out.
pub data Waiver is Json {
  clause: ClauseId,
  holder: Tenant,  // The tenant who gave the waiver.
  right: Right,    // What the clause gave it at the time.
  tenant: Tenant,  // The tenant who is moving in.
  suites: SuiteIds,
  deal: DealId,
  businesses: Businesses,
  term: Term,
}

// The holder gave up the right that it had then, for the deal that it was shown, so reusing the
// clause's id or the deal's isn't enough. The lease is the clause's.
pub fn Waiver.is_for<S>(self, deal: Deal<S>, clause: Clause, lease: Lease) -> Bool {
  @deal == deal.deal
    and @tenant == deal.tenant
    and @businesses == deal.businesses
    and @term == deal.term
    and @holder == lease.tenant
    and @right == clause.right
}

// A holder who turned down several suites together may still want some of them, so a waiver of an
// offer counts only while the deal has them all.
pub fn Waiver.counts_for<S>(
  self,
  deal: Deal<S>,
  suites: SuiteIds,
  clause: Clause,
  lease: Lease,
) -> Bool {
  claim result
    == (names_the_deal(self, deal)
      and names_the_right(self, clause, lease)
      and not turned_down_more(self, clause, suites.keys()))

  @is_for(deal, clause, lease) and (clause.right.need != :offer or suites.has_all(@suites))
}

// A waiver that's only for other suites isn't outdated, as the deal could still be moved there.
pub fn Waiver.is_outdated(self, proposal: Proposal, clause: Clause, lease: Lease) -> Bool {
  if not @is_for(proposal, clause, lease) { return @deal == proposal.deal }
  @suites.has_any(proposal.suites) and not @counts_for(proposal, proposal.suites, clause, lease)
}
