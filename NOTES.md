# Notes

## Open questions about the spec
- **When is a deal blocked, and when is it conditional?** We call it conditional when the leases
  themselves give a way forward (ask for consent, or make an offer first), and blocked when a tenant
  would have to give up a promise (an exclusive or an expansion option), or the space is taken or too
  small. A blocked report still names the waivers that would lift the block.
- **Which tenant does a waiver name,** the one who gives it or the one moving in? We require both. It
  names one clause, which has one holder, and it names the incoming tenant.
- **Is a deal still the same deal after its terms change?** We say no. A waiver names the deal's id,
  businesses and dates, and stops counting if any of them changes, even to a shorter term.
- **What makes a right senior?** We use the day it was granted, and not the day it takes effect.
  Rights granted on the same day keep the order of the building's records, and the report points out
  the tie.
- **Is "once each" per right or per tenant?** We list one offer per right, however many of the
  proposed suites it covers. A tenant with two rights appears twice, since merging them could move its
  junior right ahead of another tenant's.
- **Does "its floor" mean every floor that a tenant is on?** We measure `same_floor` and `adjoining`
  from the suites of the lease that has the clause. A floor that the tenant has under another lease
  is unprotected, unless the clause lists it in `floors`.
- **Does a holder who takes the space itself owe offers to junior holders?** We say yes.
- **Is "area" a size or a place?** A proposal gives both: the suites on offer, and the square feet
  that the tenant needs.
- **Does a conditional suite "pass"?** We say no. Only suites that would be clear are suggested.

## Rules that must always hold
1. We're never told that a deal is clear while it would break a promise to a current tenant, and every
   promise in its way is named.
2. No right is passed over that's in force on any day from the signing, or the term's first day if
   that's earlier, through the term's last day, even if it begins partway through. The one exception
   is an expansion option that's over before the term, if its holder's lease doesn't run into the term.
3. A waiver clears only the tenant, space and deal that it names. A holder who turned down several
   suites together is still owed an offer when the deal drops any of them.
4. Every required offer is listed once, and nobody is listed ahead of a more senior right.
5. No suite is let to two tenants on the same day, or let while an option could give it to another.
6. A suite that's suggested instead really would be clear, and none outside the proposal that would be
   is left out.
7. A misspelled suite, business, lease, clause or field is refused. It never makes a promise vanish.
   Nor does an `adjoining` right go on file with no suite outside its lease to cover.

## Other rules that a user would notice
- Names are compared exactly, so "Acme" and "ACME" are different tenants. A tenant that's spelled
  differently in a proposal loses the use of its waivers, and is held to its own clauses.
- Businesses have no hierarchy. A patent firm has to list "law" too, if a clause bars that.
- A tenant's own clauses don't stand in the way of its own deal, but its own lease still occupies its
  suites.
- A right may begin before its lease does, or outlast it.
- A suite is let whole. Current leases may overlap each other, as a sublease does.
- A blocked report still lists the consents and offers that would be owed.
- A waiver for this deal is shown as used only where its clause applies. One with this deal's id but
  other terms is always shown as outdated, as is a waiver of an offer that names suites both in and
  outside the deal. Another deal's waivers aren't shown at all.
- A deal can be signed, or a right granted, after it has begun, but not after it has ended.
- A lease's `signed` day that's typed too late delays its rights, and can't be caught if it's possible.
- Suggestions are single suites, smallest first. Combinations of suites aren't searched.
- Today's date plays no part, so a deal can be checked for any dates.
