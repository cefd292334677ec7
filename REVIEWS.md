# Reviews

## 2027-01-07, of commit 7471fbb

**No bug was found.** The gaps below are for the owner to decide.

### What was tried
- The cases of the ticket "One number for each tenant's offers".
- 5,000 random buildings of up to eight suites, with many ties, repeated tenants and waivers, against
  a separate model of the rules. The verdicts, exit codes, clauses, suggestions, printed offers with
  their tie notes, `--find --json` and `--find`'s "Offers:" lines all agreed.
- About 80 odd inputs: repeated ids and fields, misspelled fields, nulls, bad dates, the largest
  areas, control characters, other encodings, files that are cut short, doubled or swapped, the
  program's own output, and odd values of `--max-area`. Each was refused or read as written. A full
  disk gives exit code 1.
- Towers of 3,000 suites, and suites with dozens of neighbors.

### For the owner to decide
Worst first. Items 1, 2 and 5 start from examples/building.json and examples/deal.json.

1. **A renewal that's filed as a new lease doesn't keep an expansion option in play.** End lease
   birch on 2027-03-31, and add birch-2 for the same tenant and suite, from 2027-04-01 to 2037-03-31.
   Give birch an `expansion` on 201 through 2027-03-15. The deal for 201, signing 2027-02-01, is
   CLEAR with no warning, and `--find` lists 201 first. Yet Birch can still use the option after the
   signing, and stays through the whole term. If the same renewal is filed by extending lease birch,
   the deal is BLOCKED. This is rule 2's exception, with "its holder's lease" read as the clause's own
   lease, but it may go against rule 5. Should a later lease of the same tenant count?
2. **A tenant can still get two numbers, which the ticket didn't ask for.** Take the ticket's case 3,
   with acme-2 signed on 2023-01-15 and beginning on 2023-03-01. The report lists 1. Acme Legal,
   2. Birch Software, 3. Acme Legal, and doesn't say why. One number would put Acme's 2023 right ahead
   of Birch's from 2022, so this follows SPEC.md. It's the open question in NOTES.md.
3. **Many building-wide rights take `--find` past the ten seconds that its ticket allows.** The tower
   has 100 floors of 30 suites of 1,000 sq ft, each adjoining those beside, above and below it. The top
   1,000 are vacant, and the tenant needs 6,000 sq ft, which makes 185,301 blocks. There are 1,200
   clauses, half of them consents and half first offers. If 20 are on the `building` and the rest on
   leased floors, it takes 3 seconds and 2 GB. With 80 it takes 12 seconds and 7.7 GB. With 120 it had
   printed nothing when it was stopped, at 15 seconds and 12 GB. That's within the ticket's sizes, but
   isn't counted as a bug, since no real building is likely to come near it.
4. **Suites with dozens of neighbors make `--find` slow, even when it finds nothing.** Take 50 vacant
   suites of 1,000 sq ft that all list each other in `adjoins`, with no leases or clauses, and a tenant
   who needs 7,000. It takes 135 seconds and 7.7 GB to say that no block would do, though no six suites
   could be large enough. A whole-floor suite of 30,000 sq ft, with a row of 30 such suites above it and
   another below, takes 13 seconds and 2.5 GB to say so to a tenant who needs 40,000.
5. **`--find` doesn't show that two tenants' offers are tied.** In the ticket's case 5, 402's line is
   `Offers: Birch Software (birch-7), Cedar Dental (cedar-3)`, which reads as a settled order. Only a
   check of the block says to confirm it. NOTES.md has this as a rule.

The limits that the owner has already settled behave as they're described. Each of these still gives
CLEAR with no warning: an `adjoins` list that's only partly right, a signing day that's typed a year
late, and a `same_floor` exclusive whose holder has the floor under another lease.

## 2027-01-07, a second review, of commit 2e5888d

**No bug was found.** The code is the same as in the review above, whose five gaps are still open.

### What was tried
- Long lists of ties: 150 random buildings of 10 to 13 suites, with up to 600 clauses granted on three
  days, and waivers of up to seven suites together. Each `--find` list matched a separate model. For 551
  of the blocks, with up to 345 offers each, the check gave the same findings, order and grouping.
- The library, from a test that isn't committed: records that are edited in place, and records, reports
  and lists that are written as JSON and read back. The answers stayed the same.
- About 80 other ways to write a space, a right, a date, a number or a name, such as two spaces in one
  clause, a date with a time, and `2e3`. Each was refused or read as written, apart from item 1 below.
- Links, pipes, odd file names, a closed standard output, a byte-order mark, and mistyped options.
- Towers of 3,000 suites with 50,000 waivers, one waiver of 1,000 suites, a deal for every suite, a
  lease of 2,000 suites, or two rows of suites on each floor. None took over 5 seconds or 700 MB.
- Rules that meet: a lease that begins on the term's last day or the next, a holder who takes the space,
  a junior holder who waives first, and records that change after a waiver is filed.

### For the owner to decide
Worst first. Each starts from examples/building.json and examples/deal.json, and gives CLEAR with no
warning.

1. **`"through": null` on a clause ends the right with its lease, though it may mean "no end".** End
   lease birch on 2026-12-31, and give it a `first_refusal` on 201 with `"through": null`. The deal for
   201 is CLEAR. With `"through": "9999-12-31"` it's CONDITIONAL. Reading null as "left out" is a fair
   choice, but README.md and NOTES.md don't mention it, and null is refused for `adjoins`, `waivers` and
   a proposal's `suites`. Should it be refused in a clause too?
2. **A waiver still counts after its clause is rewritten.** Add waivers like W-1 for acme-14 and
   birch-7, so that both have turned 302 down. Then amend birch-7 in place to an `expansion`, granted on
   2027-01-20. The deal is still CLEAR, though Birch only turned down an offer, and never waived the
   option. Without that old waiver it's BLOCKED. Likewise, if lease birch's tenant is changed to Elm
   Bank, the report shows Birch's waiver as Elm Bank's. A waiver records only the clause's id, so an
   amended right is safe only under a new id, and nothing tells the user that.
3. **A narrower name for a business gets past an exclusive.** Add "patent law" to `businesses`, and keep
   only clause acme-12, which bars "law". A new deal for 302 whose only business is "patent law" is CLEAR.
   NOTES.md has this as a rule. But the printed report never shows the deal's businesses, so its reader
   can't see the slip, as they could a mistyped date.
