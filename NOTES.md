# Notes

## Open questions about the spec
None.

## Rules that must always hold
1. We're never told that a deal is clear while it would break a promise to a current tenant. Every
   promise in its way is named, and is printed with its own suites and dates.
2. No right is passed over that's in force on any day from the signing, or the term's first day if
   that's earlier, through the term's last day, even if it begins partway through. The one exception
   is an expansion option that's over before the term, if its holder has no lease, of any suites, that
   ends on or after the term's first day. So no suite is let while an option could give it to a tenant
   who is staying, even one in an old lease.
3. No suite is let to two tenants on the same day, whatever has been waived.
4. A waiver clears only the clause, holder, kind of right, tenant, space and deal that it names. A
   holder who turned down several suites together is still owed an offer when the deal drops any of them.
5. Every required offer is listed once, and nobody is listed ahead of a more senior right, even if a
   tenant then gets two numbers. If Acme has rights from 2019 and 2023, and Birch has one from 2022,
   the list is 1. Acme, 2. Birch, 3. Acme.
6. A suite that's suggested instead really would be clear, and none outside the proposal that would be
   is left out.
7. A misspelled suite, floor, business, lease, clause or field is refused, as is a repeated id or a
   `null` in either file. It never makes a promise vanish. Nor does an `adjoining` right go on file
   with no suite outside its lease to cover.
8. A deal that's moved to a block that `--find` lists is never blocked. Its check gives the same
   verdict, consents and offers, and groups the offers in the same way.
9. Every block that qualifies is listed, once. When we're told that no block would do, none would.

## Other rules that a user would notice
Dates and space
- The records can't say whether a clause forbids signing or only moving in, so rule 2 may flag one whose
  wording allows the deal. Whether a suite is occupied goes by the term alone.
- A right may begin before its lease does, or outlast it, but can't end before it begins.
- A deal can be signed, or a right granted, after it has begun, but not after it has ended.
- Today's date plays no part.
- A suite is let whole. Current leases may overlap each other, as a sublease does.
- A tenant's own clauses don't stand in the way of its own deal, but its own lease still occupies its
  suites, and it still owes offers to junior holders. Under another spelling of its name, it's held to
  its own clauses and loses its waivers.

Waivers
- A waiver stops counting if the deal's id, tenant, businesses or term change, even to a shorter term.
  It doesn't name the signing day.
- Its `holder` needn't have a lease. If that's misspelled, the waiver doesn't count, and isn't refused.
- Suites that were offered separately need a waiver each. Waivers of anything but an offer count suite
  by suite. A deal that gains a suite keeps its waivers for the suites that they name.
- A waiver is shown as used only where its clause applies. One with this deal's id but other terms,
  another holder or another right is always shown as outdated, as is a waiver of an offer that names
  suites both in and outside the deal. Another deal's waivers aren't shown.

Offers
- Seniority goes by the day that a right was granted, and not the day it takes effect. Rights granted
  on the same day keep the order of the building's records, unless printing groups them by tenant.
- There's one offer per right, however many of the proposed suites it covers.
- In print, a tenant's offers share one number, where the first of them stands, even if they're under
  different leases. To join it, a right may pass other tenants' rights of the same day, but no earlier
  one. If it can't, it starts a new number, which the tenant's later rights may join in the same way.
  Consents aren't grouped, and nor is anything in `--json` or the library's findings.
- A tie is pointed out only in the printed report, where the right just above was granted on the same
  day and is another tenant's. `--find` doesn't show ties, so check the block before making offers.
- A blocked report names the waivers that would lift the block, and still lists the consents and
  offers that would be owed.

Other space
- A check's suggestions are single suites, smallest first, and never conditional ones.
- Each of a block's suites can be reached from the others without leaving it. It may span floors.
- A block's steps are its consents plus its offers, whether or not they share a number. It qualifies if
  the deal isn't blocked there, it's within `--max-area`, and it isn't padded. It's padded if some of
  its suites make a smaller block that's also large enough, and has no more steps.
- Blocks are listed by fewest steps, then smallest area, then fewest suites, and then the order of the
  building's records, which is also the order in which a block's suites are named.
- If no six vacant suites add up to the area needed, `--find` says so within two seconds, however they
  adjoin.
- With `--find`, any `suites` that the deal gives have to be valid and can't be empty, but don't affect
  the list. `--max-area` can't be less than the deal's `area`.
- `--find --json` prints `{"blocks": [...]}`, with each block's `suites`, `floors`, `area`, `verdict`,
  `consents_needed` and `offers`.

Bad input
- Of several mistakes, the first is reported. The building comes first, then the deal's `suites`,
  `businesses` and `signing`, and then `--max-area`.
- A backward term, a blank name, an area below 1, or an empty list where one item is needed is refused
  in JSON. Code that builds such a value panics there.
