// Which blocks a search has to list, and in what order.
part of definitions

const no_suite_yet: SuiteIds = Set.of(["?"])

// This is for the definitions that are given a list of suites, and so ignore the proposal's own.
pub spec fn deal_of(inquiry: Inquiry) -> Proposal {
  Proposal {
    deal: inquiry.deal,
    tenant: inquiry.tenant,
    businesses: inquiry.businesses,
    area: inquiry.area,
    suites: no_suite_yet,
    term: inquiry.term,
    signing: inquiry.signing,
  }
}

// The two differ in nothing but their suites.
pub spec fn is_same_deal(one: Proposal, other: Proposal) -> Bool {
  identical(one, Proposal { ..other, suites: one.suites })
}

// The suite is vacant, and no right would block the deal there.
pub spec fn is_available(records: Records, deal: Proposal, suite: SuiteId) -> Bool {
  records.suites.has(suite)
    and is_vacant(records, deal, suite)
    and not is_needed(records, deal, [suite], :waiver)
}

// Signing the deal for `suites` would break the clause at this position in the records.
pub spec fn breaks_at(
  records: Records,
  deal: Proposal,
  suites: [SuiteId],
  at: Int,
  suite: SuiteId,
) -> Bool {
  0 <= at < records.clauses.size
    and would_break(
      records,
      deal,
      suites,
      records.clauses.key_at(at),
      records.clauses.value_at(at),
      suite,
    )
}

// The block says what a check would, of any proposal that's this deal in the block's suites.
pub spec fn is_judged_truly(block: Block, records: Records, deal: Proposal) -> Bool {
  block.area.square_feet == total_area(records, block.suites)
    and block.verdict != :blocked
    and (block.verdict == :clear) == is_clear(records, deal, block.suites)
    and block.consents_needed.size + block.offers.size == step_count(records, deal, block.suites)
    and is_by_seniority(block.offers)
    and every moved: Proposal {
      if is_same_deal(moved, deal) and moved.suites.keys() == block.suites {
        lists_exactly(block.consents_needed, records, moved, :consent)
          and lists_exactly(block.offers, records, moved, :offer)
      }
    }
}

// However the suites are split in two, a suite on one side adjoins a suite on the other. So each
// can be reached from the others without leaving them.
pub spec fn hangs_together(records: Records, suites: [SuiteId]) -> Bool {
  opaque

  every side: List<SuiteId> {
    if splits(side, suites) { is_bridged(records, side, suites) }
  }
}

pub spec fn splits(side: [SuiteId], suites: [SuiteId]) -> Bool {
  (any suite in suites { side.has(suite) }) and any suite in suites { not side.has(suite) }
}

pub spec fn is_bridged(records: Records, side: [SuiteId], suites: [SuiteId]) -> Bool {
  any inside in suites {
    any outside in suites {
      side.has(inside) and not side.has(outside) and are_adjoining(records, inside, outside)
    }
  }
}

pub spec fn rank(records: Records, suite: SuiteId) -> Int { records.suites.position(suite) else -1 }

// These are suites of the building, each named once, in the order of its records.
pub spec fn is_in_order(records: Records, suites: [SuiteId]) -> Bool {
  (every suite in suites { records.suites.has(suite) }) and every i in 0..suites.size {
    every j in 0..i { rank(records, suites[j]) < rank(records, suites[i]) }
  }
}

pub spec fn is_block(records: Records, suites: [SuiteId]) -> Bool {
  1 <= suites.size <= 6 and is_in_order(records, suites) and hangs_together(records, suites)
}

// The deal could go in this block, padded or not.
pub spec fn would_do(records: Records, deal: Proposal, max_area: i128?, suites: [SuiteId]) -> Bool {
  is_block(records, suites)
    and not is_blocked(records, deal, suites)
    and (if max_area is some(most) { total_area(records, suites) <= most } else { true })
}

// The clause at this position would be listed by a check of the deal in these suites.
pub spec fn is_step(records: Records, deal: Proposal, suites: [SuiteId], at: Int) -> Bool {
  any suite in suites { breaks_at(records, deal, suites, at, suite) }
}

// If the deal isn't blocked, each clause that it would break needs a consent or an offer.
pub spec fn step_count(records: Records, deal: Proposal, suites: [SuiteId]) -> Int {
  opaque

  range_list(0, records.clauses.size).count(at => is_step(records, deal, suites, at))
}

pub spec fn is_within(part: [SuiteId], whole: [SuiteId]) -> Bool {
  every suite in part { whole.has(suite) }
}

// The part is a smaller block that's also large enough, and has no more steps.
pub spec fn shows_padding(
  records: Records,
  deal: Proposal,
  part: [SuiteId],
  suites: [SuiteId],
) -> Bool {
  is_block(records, part)
    and is_within(part, suites)
    and part.size < suites.size
    and total_area(records, part) >= deal.area
    and step_count(records, deal, part) <= step_count(records, deal, suites)
}

pub spec fn qualifies(
  records: Records,
  deal: Proposal,
  max_area: i128?,
  suites: [SuiteId],
) -> Bool {
  opaque

  would_do(records, deal, max_area, suites)
    and every part: List<SuiteId> { not shows_padding(records, deal, part, suites) }
}

// These are all the blocks that qualify, once each, and no others.
pub spec fn are_the_blocks(
  blocks: [Block],
  records: Records,
  deal: Proposal,
  max_area: i128?,
) -> Bool {
  (every block in blocks { qualifies(records, deal, max_area, block.suites) })
    and (every suites: List<SuiteId> {
      if qualifies(records, deal, max_area, suites) {
        any block in blocks { block.suites == suites }
      }
    })
    and blocks.all_distinct(block => block.suites)
}

pub spec fn comes_before(
  records: Records,
  deal: Proposal,
  one: [SuiteId],
  other: [SuiteId],
) -> Bool {
  opaque

  if step_count(records, deal, one) != step_count(records, deal, other) {
    step_count(records, deal, one) < step_count(records, deal, other)
  } else if total_area(records, one) != total_area(records, other) {
    total_area(records, one) < total_area(records, other)
  } else if one.size != other.size {
    one.size < other.size
  } else {
    any at in 0..one.size {
      (every same in 0..at { one[same] == other[same] })
        and rank(records, one[at]) < rank(records, other[at])
    }
  }
}

pub spec fn is_best_first(blocks: [Block], records: Records, deal: Proposal) -> Bool {
  every i in 0..blocks.size {
    every j in 0..i {
      comes_before(records, deal, blocks[j].suites, blocks[i].suites)
    }
  }
}
