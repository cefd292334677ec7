// The promises in current tenants' leases, and when and where each one applies.
import json { Json }
import time { Date }
import ./deal { Deal }
import ./layout { Layout }
import ./lease { Lease }
import ./names { Businesses, LeaseId, SuiteId, SuiteIds }
import ./term { Term }

// What the landlord needs from a right's holder, or owes it, before signing with someone else.
pub type Need = waiver | consent | offer

pub table Right | need: Need | title: Str {
  exclusive     | :waiver    | "exclusive"
  expansion     | :waiver    | "expansion option"
  consent       | :consent   | "consent right"
  first_offer   | :offer     | "right of first offer"
  first_refusal | :offer     | "right of first refusal"
}

// `same_floor` and `adjoining` are measured from the suites of the lease that has the clause.
pub type Space = building | same_floor | adjoining | floors(Floors) | suites(SuiteIds)

pub type Floors = Set<Int> where it.size > 0, "must name at least one floor"

pub data Clause {
  lease: LeaseId,
  right: Right,
  space: Space,
  businesses: Businesses? = none,  // If this is none, the clause is about every business.
  granted: Date? = none,           // For a right that was added after its lease was signed.
  from: Date? = none,
  through: Date? = none,
}

// A null could be meant as "no end", which isn't what leaving a date out means.
pub Clause is Json { null_is_none = false }

pub fn Clause.granted_on(self, lease: Lease) -> Date { @granted else lease.signed }

// Unless it says otherwise, a right runs from the day it's granted to the end of its lease.
pub fn Clause.first_day(self, lease: Lease) -> Date { @from else @granted_on(lease) }
pub fn Clause.last_day(self, lease: Lease) -> Date { @through else lease.term.through }

// A Building has no clause that ends before it begins.
pub fn Clause.term(self, lease: Lease) -> Term {
  Term { from: @first_day(lease), through: @last_day(lease) }
}

// Says whether the clause is another tenant's, is about the deal's business, and is in force in
// time. Promises has the one exception, which depends on the other leases.
pub fn Clause.binds<S>(self, lease: Lease, deal: Deal<S>) -> Bool {
  // A promise to a tenant doesn't stand in that tenant's own way.
  lease.tenant != deal.tenant and @is_about(deal.businesses) and @is_in_force_for(lease, deal)
}

// The records can't say whether a clause forbids signing or only moving in, so a right counts from
// whichever of those comes first.
fn Clause.is_in_force_for<S>(self, lease: Lease, deal: Deal<S>) -> Bool {
  @term(lease).overlaps(Term { ..deal.term, from: min(deal.signing, deal.term.from) })
}

fn Clause.is_about(self, businesses: Businesses) -> Bool {
  named = @businesses else return true
  businesses.any(business => named.has(business))
}

pub fn Clause.covers(self, lease: Lease, layout: Layout, suite: SuiteId) -> Bool {
  match @space {
    :building => true
    :same_floor => lease.suites.any(held => layout[held].floor == layout[suite].floor)
    :adjoining =>
      lease.suites.any(held => layout[held].adjoins.has(suite) or layout[suite].adjoins.has(held))
    :floors(floors) => floors.has(layout[suite].floor)
    :suites(suites) => suites.has(suite)
  }
}
