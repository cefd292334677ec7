# Notes

## Open questions about the spec
None.

## Rules that must always hold
1. We're never told that a deal is clear while it would break a promise to a current tenant, and every
   promise in its way is named.
2. No right is passed over that's in force on any day from the signing, or the term's first day if
   that's earlier, through the term's last day, even if it begins partway through. The one exception
   is an expansion option that's over before the term, if its holder has no lease, of any suites, that
   ends on or after the term's first day.
3. A waiver clears only the holder, kind of right, tenant, space and deal that it names. A holder who
   turned down several suites together is still owed an offer when the deal drops any of them.
4. Every required offer is listed once, and nobody is listed ahead of a more senior right, even if a
   tenant then gets two numbers. If Acme has rights from 2019 and 2023, and Birch has one from 2022,
   the list is 1. Acme, 2. Birch, 3. Acme.
5. No suite is let to two tenants on the same day, or let while an option could give it to another.
   That includes an option in the old lease of a tenant who is staying.
6. A suite that's suggested instead really would be clear, and none outside the proposal that would be
   is left out.
7. A misspelled suite, business, lease, clause or field is refused, as is a `null` in either file. It
   never makes a promise vanish. Nor does an `adjoining` right go on file with no suite outside its
   lease to cover.
8. A deal that's moved to a block that `--find` lists gets the same verdict, consents and offers from
   the check. It's never blocked.
9. Every block that qualifies is listed, once. When we're told that no block would do, none would.
10. No clause drops out of the printed report. Each is shown with its own suites and dates.
11. `--find` groups a block's offers just as the report for that block does.

## Other rules that a user would notice
- A waiver stops counting if the deal's id, tenant, businesses or dates change, even to a shorter term.
  It doesn't name the signing day.
- A waiver's `holder` needn't have a lease. If it's misspelled, the waiver doesn't count.
- Seniority goes by the day that a right was granted, and not the day it takes effect. Rights granted
  on the same day keep the order of the building's records, unless printing groups them by tenant.
- There's one offer per right, however many of the proposed suites it covers, and each is a step.
- In print, a tenant's offers share one number, where the first of them stands, even if they're under
  different leases. To join it, a right may pass other tenants' rights of the same day, but no earlier
  one. If it can't, it starts a new number, which the tenant's later rights may join in the same way.
- The printed report points out a tie only where the right printed just above was granted on the same
  day, and is another tenant's.
- Consents aren't grouped by tenant, and nor is anything in `--json` or the library's findings.
- A holder who takes the space itself still owes offers to junior holders.
- `same_floor` and `adjoining` go by the suites of the clause's own lease. A floor that the tenant has
  under another lease is unprotected, unless the clause lists it in `floors`.
- Names are compared exactly, so "Acme" and "ACME" are different tenants. A tenant that's spelled
  differently in a proposal loses the use of its waivers, and is held to its own clauses.
- Businesses have no hierarchy. A patent firm has to list "law" too, if a clause bars that.
- A tenant's own clauses don't stand in the way of its own deal, but its own lease still occupies its
  suites.
- A right may begin before its lease does, or outlast it.
- A suite is let whole. Current leases may overlap each other, as a sublease does.
- A blocked report names the waivers that would lift the block, and still lists the consents and
  offers that would be owed.
- A waiver for this deal is shown as used only where its clause applies. One with this deal's id but
  other terms, another holder or another right is always shown as outdated, as is a waiver of an offer
  that names suites both in and outside the deal. Another deal's waivers aren't shown at all.
- A deal can be signed, or a right granted, after it has begun, but not after it has ended.
- A date that's wrong but possible can't be caught. A lease's `signed` day that's typed too late
  delays its rights, for example.
- A check's suggestions are single suites, smallest first, and never conditional ones. Only `--find`
  searches combinations of suites.
- `--find` doesn't point out offers that were granted on the same day. Checking the block does.
- With `--find`, `suites` may be left out, but can't be empty.
- Today's date plays no part, so a deal can be checked for any dates.
