// Which blocks a search has to list, and in what order.
part of definitions

// The suite is vacant, and no right would block the deal there.
pub spec fn is_available(records: Records, inquiry: Inquiry, suite: SuiteId) -> Bool {
  records.suites.has(suite)
    and is_vacant(records, inquiry, suite)
    and not is_needed(records, inquiry, [suite], :waiver)
}

// Signing the deal for `suites` would break the clause at this position in the records.
pub spec fn breaks_at(
  records: Records,
  inquiry: Inquiry,
  suites: [SuiteId],
  at: Int,
  suite: SuiteId,
) -> Bool {
  0 <= at < records.clauses.size
    and would_break(
      records,
      inquiry,
      suites,
      records.clauses.key_at(at),
      records.clauses.value_at(at),
      suite,
    )
}

// The block says what a check would of this deal in the block's suites.
pub spec fn is_judged_truly(block: Block, records: Records, inquiry: Inquiry) -> Bool {
  block.area.square_feet == total_area(records, block.suites)
    and block.verdict != :blocked
    and (block.verdict == :clear) == is_clear(records, inquiry, block.suites)
    and block.consents_needed.size + block.offers.size == step_count(records, inquiry, block.suites)
    and is_by_seniority(block.offers)
    and lists_exactly(block.consents_needed, records, inquiry, block.suites, :consent)
    and lists_exactly(block.offers, records, inquiry, block.suites, :offer)
}

// However the suites are split in two, a suite on one side adjoins a suite on the other. So each
// can be reached from the others without leaving them.
pub spec fn hangs_together(records: Records, suites: [SuiteId]) -> Bool {
  opaque

  every side: List<SuiteId> {
    if splits(side, suites) { is_bridged(records, side, suites) }
  }
}

pub spec fn splits(side: [SuiteId], suites: [SuiteId]) -> Bool {
  (any suite in suites { side.has(suite) }) and any suite in suites { not side.has(suite) }
}

pub spec fn is_bridged(records: Records, side: [SuiteId], suites: [SuiteId]) -> Bool {
  any inside in suites {
    any outside in suites {
      side.has(inside) and not side.has(outside) and are_adjoining(records, inside, outside)
    }
  }
}

pub spec fn rank(records: Records, suite: SuiteId) -> Int { records.suites.position(suite) else -1 }

// These are suites of the building, each named once, in the order of its records.
pub spec fn is_in_order(records: Records, suites: [SuiteId]) -> Bool {
  (every suite in suites { records.suites.has(suite) }) and every i in 0..suites.size {
    every j in 0..i { rank(records, suites[j]) < rank(records, suites[i]) }
  }
}

pub spec fn is_block(records: Records, suites: [SuiteId]) -> Bool {
  1 <= suites.size <= 6 and is_in_order(records, suites) and hangs_together(records, suites)
}

// The deal could go in this block, padded or not.
pub spec fn would_do(
  records: Records,
  inquiry: Inquiry,
  max_area: i128?,
  suites: [SuiteId],
) -> Bool {
  is_block(records, suites)
    and not is_blocked(records, inquiry, suites)
    and (if max_area is some(most) { total_area(records, suites) <= most } else { true })
}

// The clause at this position would be listed by a check of the deal in these suites.
pub spec fn is_step(records: Records, inquiry: Inquiry, suites: [SuiteId], at: Int) -> Bool {
  any suite in suites { breaks_at(records, inquiry, suites, at, suite) }
}

// If the deal isn't blocked, each clause that it would break needs a consent or an offer.
pub spec fn step_count(records: Records, inquiry: Inquiry, suites: [SuiteId]) -> Int {
  opaque

  range_list(0, records.clauses.size).count(at => is_step(records, inquiry, suites, at))
}

pub spec fn is_within(part: [SuiteId], whole: [SuiteId]) -> Bool {
  every suite in part { whole.has(suite) }
}

// The part is a smaller block that's also large enough, and has no more steps.
pub spec fn shows_padding(
  records: Records,
  inquiry: Inquiry,
  part: [SuiteId],
  suites: [SuiteId],
) -> Bool {
  is_block(records, part)
    and is_within(part, suites)
    and part.size < suites.size
    and total_area(records, part) >= inquiry.area
    and step_count(records, inquiry, part) <= step_count(records, inquiry, suites)
}

pub spec fn qualifies(
  records: Records,
  inquiry: Inquiry,
  max_area: i128?,
  suites: [SuiteId],
) -> Bool {
  opaque

  would_do(records, inquiry, max_area, suites)
    and every part: List<SuiteId> { not shows_padding(records, inquiry, part, suites) }
}

// These are all the blocks that qualify, once each, and no others.
pub spec fn are_the_blocks(
  blocks: [Block],
  records: Records,
  inquiry: Inquiry,
  max_area: i128?,
) -> Bool {
  (every block in blocks { qualifies(records, inquiry, max_area, block.suites) })
    and (every suites: List<SuiteId> {
      if qualifies(records, inquiry, max_area, suites) {
        any block in blocks { block.suites == suites }
      }
    })
    and blocks.all_distinct(block => block.suites)
}

pub spec fn comes_before(
  records: Records,
  inquiry: Inquiry,
  one: [SuiteId],
  other: [SuiteId],
) -> Bool {
  opaque

  if step_count(records, inquiry, one) != step_count(records, inquiry, other) {
    step_count(records, inquiry, one) < step_count(records, inquiry, other)
  } else if total_area(records, one) != total_area(records, other) {
    total_area(records, one) < total_area(records, other)
  } else if one.size != other.size {
    one.size < other.size
  } else {
    any at in 0..one.size {
      (every same in 0..at { one[same] == other[same] })
        and rank(records, one[at]) < rank(records, other[at])
    }
  }
}

pub spec fn is_best_first(blocks: [Block], records: Records, inquiry: Inquiry) -> Bool {
  every i in 0..blocks.size {
    every j in 0..i {
      comes_before(records, inquiry, blocks[j].suites, blocks[i].suites)
    }
  }
}
