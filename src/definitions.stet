// The terms in which the library's claims are stated. They're written from the rules in NOTES.md,
// and deliberately call none of the code that they judge.
import time { Date }
import ./building { Records }
import ./clause { Clause, Need }
import ./inquiry { Inquiry }
import ./lease { Lease }
import ./listing { Block }
import ./names { Business, ClauseId, SuiteId, SuiteIds, Tenant, WaiverId }
import ./proposal { Proposal }
import ./report { Alternative, Finding, Occupancy, WaiverUse }
import ./term { Term }
import ./waiver { Waiver }

spec fn is_during(term: Term, day: Date) -> Bool { term.from <= day <= term.through }

// The lease has this suite on some day of the proposed term.
pub spec fn is_taken_by(lease: Lease, proposal: Proposal, suite: SuiteId) -> Bool {
  lease.suites.has(suite)
    and any day: Date { is_during(lease.term, day) and is_during(proposal.term, day) }
}

pub spec fn grant_day(clause: Clause, lease: Lease) -> Date { clause.granted else lease.signed }

spec fn is_in_force(clause: Clause, lease: Lease, day: Date) -> Bool {
  (clause.from else grant_day(clause, lease)) <= day <= (clause.through else lease.term.through)
}

pub spec fn need_of(clause: Clause) -> Need {
  match clause.right {
    :exclusive | :expansion => :waiver
    :consent => :consent
    :first_offer | :first_refusal => :offer
  }
}

// The right is in force on some day from the signing, or the term's first day if that's earlier,
// through the term's last day.
pub spec fn is_timely(records: Records, clause: Clause, lease: Lease, proposal: Proposal) -> Bool {
  not is_spent_option(records, clause, lease, proposal) and any day: Date {
    is_in_force(clause, lease, day)
      and (is_during(proposal.term, day) or proposal.signing <= day < proposal.term.from)
  }
}

// This is an option that's over before the term, and whose holder isn't staying.
spec fn is_spent_option(
  records: Records,
  clause: Clause,
  lease: Lease,
  proposal: Proposal,
) -> Bool {
  clause.right == :expansion
    and (clause.through else lease.term.through) < proposal.term.from
    and not is_staying(records, lease.tenant, proposal.term)
}

// Some lease in the tenant's name, of any suites, ends on or after the term's first day.
spec fn is_staying(records: Records, tenant: Tenant, term: Term) -> Bool {
  any _, lease in records.leases { lease.tenant == tenant and lease.term.through >= term.from }
}

pub spec fn are_staying(tenants: Set<Tenant>, records: Records, term: Term) -> Bool {
  every tenant: Tenant { tenants.has(tenant) == is_staying(records, tenant, term) }
}

spec fn is_on_floor(records: Records, id: SuiteId, floor: Int) -> Bool {
  records.suites.get(id) is some(suite) and suite.floor == floor
}

spec fn lists_as_adjoining(records: Records, id: SuiteId, other: SuiteId) -> Bool {
  records.suites.get(id) is some(suite) and suite.adjoins.has(other)
}

pub spec fn is_covered(records: Records, clause: Clause, lease: Lease, id: SuiteId) -> Bool {
  match clause.space {
    :building => true
    :same_floor => records.suites.get(id) is some(suite)
      and any held in lease.suites { is_on_floor(records, held, suite.floor) }
    :adjoining => any held in lease.suites {
      lists_as_adjoining(records, held, id) or lists_as_adjoining(records, id, held)
    }
    :floors(floors) => records.suites.get(id) is some(suite) and floors.has(suite.floor)
    :suites(suites) => suites.has(id)
  }
}

spec fn is_about_the_business(clause: Clause, proposal: Proposal) -> Bool {
  if clause.businesses is some(named) {
    any business in proposal.businesses { named.has(business) }
  } else {
    true
  }
}

// The waiver names this very tenant and deal, with the deal's businesses and dates as they now are.
pub spec fn names_the_deal(waiver: Waiver, proposal: Proposal) -> Bool {
  waiver.tenant == proposal.tenant
    and waiver.deal == proposal.deal
    and waiver.businesses == proposal.businesses
    and waiver.term == proposal.term
}

// The waiver names the clause's holder and its kind of right, as they now are.
pub spec fn names_the_right(waiver: Waiver, clause: Clause, lease: Lease) -> Bool {
  waiver.holder == lease.tenant and waiver.right == clause.right
}

// The waiver turned down an offer that had some suite besides these.
pub spec fn turned_down_more(waiver: Waiver, clause: Clause, suites: [SuiteId]) -> Bool {
  need_of(clause) == :offer and any suite in waiver.suites { not suites.has(suite) }
}

// Some waiver names this very clause, holder, right, tenant, suite and deal, and counts if the deal
// is in `suites`.
pub spec fn is_waived(
  records: Records,
  proposal: Proposal,
  suites: [SuiteId],
  id: ClauseId,
  clause: Clause,
  suite: SuiteId,
) -> Bool {
  any _, waiver in records.waivers {
    waiver.clause == id
      and waiver.suites.has(suite)
      and names_the_deal(waiver, proposal)
      and records.leases.get(clause.lease) is some(lease)
      and names_the_right(waiver, clause, lease)
      and not turned_down_more(waiver, clause, suites)
  }
}

// The clause has a say in this deal in this suite, whether or not it has been waived.
pub spec fn applies(records: Records, proposal: Proposal, clause: Clause, suite: SuiteId) -> Bool {
  opaque

  records.leases.get(clause.lease) is some(lease)
    and lease.tenant != proposal.tenant
    and is_about_the_business(clause, proposal)
    and is_timely(records, clause, lease, proposal)
    and is_covered(records, clause, lease, suite)
}

// Signing this deal for `suites`, with nothing more done, would break the clause in this suite.
pub spec fn would_break(
  records: Records,
  proposal: Proposal,
  suites: [SuiteId],
  id: ClauseId,
  clause: Clause,
  suite: SuiteId,
) -> Bool {
  opaque

  applies(records, proposal, clause, suite)
    and not is_waived(records, proposal, suites, id, clause, suite)
}

pub spec fn total_area(records: Records, suites: [SuiteId]) -> Int {
  suites.sum(id => if records.suites.get(id) is some(suite) { suite.area } else { 0 })
}

pub spec fn is_vacant(records: Records, proposal: Proposal, suite: SuiteId) -> Bool {
  every _, lease in records.leases { not is_taken_by(lease, proposal, suite) }
}

pub spec fn breaks_nothing(
  records: Records,
  proposal: Proposal,
  suites: [SuiteId],
  suite: SuiteId,
) -> Bool {
  every id, clause in records.clauses {
    not would_break(records, proposal, suites, id, clause, suite)
  }
}

// The deal could be signed in these suites as things stand.
pub spec fn is_clear(records: Records, proposal: Proposal, suites: [SuiteId]) -> Bool {
  total_area(records, suites) >= proposal.area and every suite in suites {
    is_vacant(records, proposal, suite) and breaks_nothing(records, proposal, suites, suite)
  }
}

pub spec fn is_needed(records: Records, proposal: Proposal, suites: [SuiteId], need: Need) -> Bool {
  any id, clause in records.clauses {
    need_of(clause) == need
      and any suite in suites { would_break(records, proposal, suites, id, clause, suite) }
  }
}

// No consent or offer would be enough.
pub spec fn is_blocked(records: Records, proposal: Proposal, suites: [SuiteId]) -> Bool {
  total_area(records, suites) < proposal.area
    or (any suite in suites { not is_vacant(records, proposal, suite) })
    or is_needed(records, proposal, suites, :waiver)
}

// The finding is true of its clause, and names just the proposed suites that would break it.
pub spec fn is_accurate(records: Records, proposal: Proposal, finding: Finding) -> Bool {
  records.clauses.get(finding.clause) is some(clause)
    and records.leases.get(clause.lease) is some(lease)
    and finding.holder == lease.tenant
    and finding.right == clause.right
    and finding.granted == grant_day(clause, lease)
    and finding.term.from == (clause.from else grant_day(clause, lease))
    and finding.term.through == (clause.through else lease.term.through)
    and finding.suites.size > 0
    and every suite: SuiteId {
      finding.suites.has(suite)
        == (proposal.suites.has(suite)
          and would_break(records, proposal, proposal.suites.keys(), finding.clause, clause, suite))
    }
}

pub spec fn is_broken(records: Records, proposal: Proposal, id: ClauseId, clause: Clause) -> Bool {
  any suite in proposal.suites {
    would_break(records, proposal, proposal.suites.keys(), id, clause, suite)
  }
}

// The findings name each clause with this need that the deal would break, once, and no others.
pub spec fn lists_exactly(
  findings: [Finding],
  records: Records,
  proposal: Proposal,
  need: Need,
) -> Bool {
  (every finding in findings {
    is_accurate(records, proposal, finding)
      and records.clauses.get(finding.clause) is some(clause)
      and need_of(clause) == need
  })
    and (every id, clause in records.clauses {
      if need_of(clause) == need and is_broken(records, proposal, id, clause) {
        any finding in findings { finding.clause == id }
      }
    })
    and findings.all_distinct(finding => finding.clause)
}

// The entry is true of its lease, and names just the proposed suites that the lease has.
pub spec fn is_true_occupancy(proposal: Proposal, lease: Lease, held: Occupancy) -> Bool {
  held.tenant == lease.tenant
    and held.term == lease.term
    and held.suites.size > 0
    and every suite: SuiteId {
      held.suites.has(suite) == (proposal.suites.has(suite) and is_taken_by(lease, proposal, suite))
    }
}

pub spec fn takes_space(lease: Lease, proposal: Proposal) -> Bool {
  any suite in proposal.suites { is_taken_by(lease, proposal, suite) }
}

// These name each lease that has a proposed suite during the term, once, and no others.
pub spec fn are_the_occupants(occupied: [Occupancy], records: Records, proposal: Proposal) -> Bool {
  (every held in occupied {
    records.leases.get(held.lease) is some(lease) and is_true_occupancy(proposal, lease, held)
  })
    and (every id, lease in records.leases {
      if takes_space(lease, proposal) {
        any held in occupied { held.lease == id }
      }
    })
    and occupied.all_distinct(held => held.lease)
}

// The waiver frees this suite of a clause that applies to the deal there.
pub spec fn frees(records: Records, proposal: Proposal, waiver: Waiver, suite: SuiteId) -> Bool {
  opaque

  names_the_deal(waiver, proposal)
    and waiver.suites.has(suite)
    and records.clauses.get(waiver.clause) is some(clause)
    and records.leases.get(clause.lease) is some(lease)
    and names_the_right(waiver, clause, lease)
    and not turned_down_more(waiver, clause, proposal.suites.keys())
    and applies(records, proposal, clause, suite)
}

pub spec fn is_used(records: Records, proposal: Proposal, waiver: Waiver) -> Bool {
  any suite in proposal.suites { frees(records, proposal, waiver, suite) }
}

// The entry is true of its waiver, and names just the proposed suites that the waiver frees.
pub spec fn is_true_use(
  records: Records,
  proposal: Proposal,
  waiver: Waiver,
  used: WaiverUse,
) -> Bool {
  used.clause == waiver.clause
    and records.clauses.get(waiver.clause) is some(clause)
    and records.leases.get(clause.lease) is some(lease)
    and used.holder == lease.tenant
    and used.suites.size > 0
    and every suite: SuiteId {
      used.suites.has(suite)
        == (proposal.suites.has(suite) and frees(records, proposal, waiver, suite))
    }
}

// These name each waiver that frees a proposed suite, once, and no others.
pub spec fn are_the_waivers_used(
  entries: [WaiverUse],
  records: Records,
  proposal: Proposal,
) -> Bool {
  (every used in entries {
    records.waivers.get(used.waiver) is some(waiver)
      and is_true_use(records, proposal, waiver, used)
  })
    and (every id, waiver in records.waivers {
      if is_used(records, proposal, waiver) {
        any used in entries { used.waiver == id }
      }
    })
    and entries.all_distinct(used => used.waiver)
}

// The waiver has this deal's id, but other terms, another holder or another right, or is of an
// offer that the deal has only part of.
spec fn is_outdated(records: Records, proposal: Proposal, waiver: Waiver) -> Bool {
  waiver.deal == proposal.deal
    and records.clauses.get(waiver.clause) is some(clause)
    and records.leases.get(clause.lease) is some(lease)
    and (not names_the_deal(waiver, proposal)
      or not names_the_right(waiver, clause, lease)
      or (turned_down_more(waiver, clause, proposal.suites.keys())
        and any suite in waiver.suites { proposal.suites.has(suite) }))
}

// These name each outdated waiver, once, and no others.
pub spec fn are_the_outdated_waivers(
  ids: [WaiverId],
  records: Records,
  proposal: Proposal,
) -> Bool {
  (every id in ids {
    records.waivers.get(id) is some(waiver) and is_outdated(records, proposal, waiver)
  })
    and (every id, waiver in records.waivers {
      if is_outdated(records, proposal, waiver) { ids.has(id) }
    })
    and ids.all_distinct(id => id)
}

pub spec fn is_by_seniority(offers: [Finding]) -> Bool {
  every i in 0..offers.size {
    every j in 0..i { offers[j].granted <= offers[i].granted }
  }
}

// Each letter lists some of one tenant's offers by their positions, in order. Every offer is in
// exactly one letter, and the letters are in the order of their first offers.
pub spec fn are_letters_of(letters: [List<Int>], offers: [Finding]) -> Bool {
  (every letter in letters { is_one_tenants(letter, offers) })
    and (every at in 0..offers.size {
      any letter in letters { letter.has(at) }
    })
    and every i in 0..letters.size {
      every j in 0..i {
        letters[j][0] < letters[i][0] and every at in letters[j] { not letters[i].has(at) }
      }
    }
}

spec fn is_one_tenants(letter: [Int], offers: [Finding]) -> Bool {
  letter.size > 0
    and (every at in letter { 0 <= at < offers.size })
    and (every at in letter { offers[at].holder == offers[letter[0]].holder })
    and every i in 0..letter.size {
      every j in 0..i { letter[j] < letter[i] }
    }
}

// No right is in a letter that goes out before that of a right which was granted earlier.
pub spec fn keeps_seniority(letters: [List<Int>], offers: [Finding]) -> Bool {
  every i in 0..letters.size {
    every j in 0..i {
      every ahead in letters[j] {
        every behind in letters[i] { offers[ahead].granted <= offers[behind].granted }
      }
    }
  }
}

// Between any two letters to one tenant is another tenant's, with a right that's senior to the
// second of them.
pub spec fn splits_only_for_seniority(letters: [List<Int>], offers: [Finding]) -> Bool {
  every i in 0..letters.size {
    every j in 0..i {
      first = offers[letters[i][0]]
      if offers[letters[j][0]].holder == first.holder {
        any k in j + 1..i {
          between = offers[letters[k][0]]
          between.holder != first.holder and between.granted < first.granted
        }
      }
    }
  }
}

// These are all the suites outside the proposal in which the deal would be clear, once each, and
// no others.
pub spec fn are_the_alternatives(
  others: [Alternative],
  records: Records,
  proposal: Proposal,
) -> Bool {
  (every other in others {
    records.suites.get(other.suite) is some(suite)
      and other.floor == suite.floor
      and other.area == suite.area
      and not proposal.suites.has(other.suite)
      and is_clear(records, proposal, [other.suite])
  })
    and (every id, _ in records.suites {
      if not proposal.suites.has(id) and is_clear(records, proposal, [id]) {
        any other in others { other.suite == id }
      }
    })
    and others.all_distinct(other => other.suite)
}

pub spec fn is_smallest_first(others: [Alternative]) -> Bool {
  every i in 0..others.size {
    every j in 0..i { others[j].area <= others[i].area }
  }
}

pub spec fn has_suites(records: Records, suites: Set<SuiteId>) -> Bool {
  every id in suites { records.suites.has(id) }
}

pub spec fn has_businesses(records: Records, businesses: Set<Business>) -> Bool {
  every name in businesses { records.businesses.has(name) }
}

pub spec fn has_floors(records: Records, floors: Set<Int>) -> Bool {
  every floor in floors {
    any _, suite in records.suites { suite.floor == floor }
  }
}

// Some suite outside the lease adjoins one of the lease's suites.
pub spec fn has_neighbor(records: Records, lease: Lease) -> Bool {
  any id, _ in records.suites {
    not lease.suites.has(id) and any held in lease.suites {
      lists_as_adjoining(records, held, id) or lists_as_adjoining(records, id, held)
    }
  }
}

pub spec fn is_sound_clause(records: Records, clause: Clause) -> Bool {
  records.leases.get(clause.lease) is some(lease)
    and (clause.from else grant_day(clause, lease)) <= (clause.through else lease.term.through)
    and grant_day(clause, lease) <= (clause.through else lease.term.through)
    and (if clause.businesses is some(named) {
      has_businesses(records, named)
    } else {
      clause.right != :exclusive
    })
    and match clause.space {
      :floors(floors) => has_floors(records, floors)
      :suites(suites) => has_suites(records, suites)
      :adjoining => has_neighbor(records, lease)
      :building | :same_floor => true
    }
}

pub spec fn is_sound_waiver(records: Records, waiver: Waiver) -> Bool {
  records.clauses.has(waiver.clause)
    and has_suites(records, waiver.suites)
    and has_businesses(records, waiver.businesses)
}

pub spec fn is_sound_proposal(records: Records, proposal: Proposal) -> Bool {
  has_suites(records, proposal.suites)
    and has_businesses(records, proposal.businesses)
    and proposal.signing <= proposal.term.through
}

// Every name in the records refers to something, and no clause is incomplete, backward or empty.
pub spec fn is_sound(records: Records) -> Bool {
  (every _, suite in records.suites { has_suites(records, suite.adjoins) })
    and (every _, lease in records.leases { has_suites(records, lease.suites) })
    and (every _, clause in records.clauses { is_sound_clause(records, clause) })
    and every _, waiver in records.waivers { is_sound_waiver(records, waiver) }
}

// The rest is about a search for space.

const no_suite_yet: SuiteIds = Set.of(["?"])

// This is for the definitions that are given a list of suites, and so ignore the proposal's own.
pub spec fn deal_of(inquiry: Inquiry) -> Proposal {
  Proposal {
    deal: inquiry.deal,
    tenant: inquiry.tenant,
    businesses: inquiry.businesses,
    area: inquiry.area,
    suites: no_suite_yet,
    term: inquiry.term,
    signing: inquiry.signing,
  }
}

// The two differ in nothing but their suites.
pub spec fn is_same_deal(one: Proposal, other: Proposal) -> Bool {
  identical(one, Proposal { ..other, suites: one.suites })
}

pub spec fn are_adjoining(records: Records, one: SuiteId, other: SuiteId) -> Bool {
  lists_as_adjoining(records, one, other) or lists_as_adjoining(records, other, one)
}

// The suite is vacant, and no right would block the deal there.
pub spec fn is_available(records: Records, deal: Proposal, suite: SuiteId) -> Bool {
  records.suites.has(suite)
    and is_vacant(records, deal, suite)
    and not is_needed(records, deal, [suite], :waiver)
}

// Signing the deal for `suites` would break the clause at this position in the records.
pub spec fn breaks_at(
  records: Records,
  deal: Proposal,
  suites: [SuiteId],
  at: Int,
  suite: SuiteId,
) -> Bool {
  0 <= at < records.clauses.size
    and would_break(
      records,
      deal,
      suites,
      records.clauses.key_at(at),
      records.clauses.value_at(at),
      suite,
    )
}

// The block says what a check would, of any proposal that's this deal in the block's suites.
pub spec fn is_judged_truly(block: Block, records: Records, deal: Proposal) -> Bool {
  block.area.square_feet == total_area(records, block.suites)
    and block.verdict != :blocked
    and (block.verdict == :clear) == is_clear(records, deal, block.suites)
    and block.consents_needed.size + block.offers.size == step_count(records, deal, block.suites)
    and is_by_seniority(block.offers)
    and every moved: Proposal {
      if is_same_deal(moved, deal) and moved.suites.keys() == block.suites {
        lists_exactly(block.consents_needed, records, moved, :consent)
          and lists_exactly(block.offers, records, moved, :offer)
      }
    }
}

// However the suites are split in two, a suite on one side adjoins a suite on the other. So each
// can be reached from the others without leaving them.
pub spec fn hangs_together(records: Records, suites: [SuiteId]) -> Bool {
  opaque

  every side: List<SuiteId> {
    if splits(side, suites) { is_bridged(records, side, suites) }
  }
}

pub spec fn splits(side: [SuiteId], suites: [SuiteId]) -> Bool {
  (any suite in suites { side.has(suite) }) and any suite in suites { not side.has(suite) }
}

pub spec fn is_bridged(records: Records, side: [SuiteId], suites: [SuiteId]) -> Bool {
  any inside in suites {
    any outside in suites {
      side.has(inside) and not side.has(outside) and are_adjoining(records, inside, outside)
    }
  }
}

pub spec fn rank(records: Records, suite: SuiteId) -> Int { records.suites.position(suite) else -1 }

// These are suites of the building, each named once, in the order of its records.
pub spec fn is_in_order(records: Records, suites: [SuiteId]) -> Bool {
  (every suite in suites { records.suites.has(suite) }) and every i in 0..suites.size {
    every j in 0..i { rank(records, suites[j]) < rank(records, suites[i]) }
  }
}

pub spec fn is_block(records: Records, suites: [SuiteId]) -> Bool {
  1 <= suites.size <= 6 and is_in_order(records, suites) and hangs_together(records, suites)
}

// The deal could go in this block, padded or not.
pub spec fn would_do(records: Records, deal: Proposal, max_area: i128?, suites: [SuiteId]) -> Bool {
  is_block(records, suites)
    and not is_blocked(records, deal, suites)
    and (if max_area is some(most) { total_area(records, suites) <= most } else { true })
}

// The clause at this position would be listed by a check of the deal in these suites.
pub spec fn is_step(records: Records, deal: Proposal, suites: [SuiteId], at: Int) -> Bool {
  any suite in suites { breaks_at(records, deal, suites, at, suite) }
}

// If the deal isn't blocked, each clause that it would break needs a consent or an offer.
pub spec fn step_count(records: Records, deal: Proposal, suites: [SuiteId]) -> Int {
  opaque

  range_list(0, records.clauses.size).count(at => is_step(records, deal, suites, at))
}

pub spec fn is_within(part: [SuiteId], whole: [SuiteId]) -> Bool {
  every suite in part { whole.has(suite) }
}

// The part is a smaller block that's also large enough, and has no more steps.
pub spec fn shows_padding(
  records: Records,
  deal: Proposal,
  part: [SuiteId],
  suites: [SuiteId],
) -> Bool {
  is_block(records, part)
    and is_within(part, suites)
    and part.size < suites.size
    and total_area(records, part) >= deal.area
    and step_count(records, deal, part) <= step_count(records, deal, suites)
}

pub spec fn qualifies(
  records: Records,
  deal: Proposal,
  max_area: i128?,
  suites: [SuiteId],
) -> Bool {
  opaque

  would_do(records, deal, max_area, suites)
    and every part: List<SuiteId> { not shows_padding(records, deal, part, suites) }
}

// These are all the blocks that qualify, once each, and no others.
pub spec fn are_the_blocks(
  blocks: [Block],
  records: Records,
  deal: Proposal,
  max_area: i128?,
) -> Bool {
  (every block in blocks { qualifies(records, deal, max_area, block.suites) })
    and (every suites: List<SuiteId> {
      if qualifies(records, deal, max_area, suites) {
        any block in blocks { block.suites == suites }
      }
    })
    and blocks.all_distinct(block => block.suites)
}

pub spec fn comes_before(
  records: Records,
  deal: Proposal,
  one: [SuiteId],
  other: [SuiteId],
) -> Bool {
  opaque

  if step_count(records, deal, one) != step_count(records, deal, other) {
    step_count(records, deal, one) < step_count(records, deal, other)
  } else if total_area(records, one) != total_area(records, other) {
    total_area(records, one) < total_area(records, other)
  } else if one.size != other.size {
    one.size < other.size
  } else {
    any at in 0..one.size {
      (every same in 0..at { one[same] == other[same] })
        and rank(records, one[at]) < rank(records, other[at])
    }
  }
}

pub spec fn is_best_first(blocks: [Block], records: Records, deal: Proposal) -> Bool {
  every i in 0..blocks.size {
    every j in 0..i {
      comes_before(records, deal, blocks[j].suites, blocks[i].suites)
    }
  }
}

pub spec fn is_sound_inquiry(records: Records, inquiry: Inquiry, max_area: i128?) -> Bool {
  (if inquiry.suites is some(suites) { has_suites(records, suites) } else { true })
    and has_businesses(records, inquiry.businesses)
    and inquiry.signing <= inquiry.term.through
    and (if max_area is some(most) { most >= inquiry.area } else { true })
}
