// Facts about definitions.stet that the proofs of a search use.
import ./building { Records }
import ./clause { Need }
import ./definitions {
  are_adjoining, breaks_at, hangs_together, is_available, is_blocked, is_bridged, is_clear,
  is_in_order, is_same_deal, is_step, is_within, lists_exactly, need_of, qualifies, rank,
  shows_padding, splits, step_count, total_area, would_break, would_do,
}
import ./names { ClauseId, SuiteId }
import ./proposal { Proposal }
import ./report { Finding }

pub proof fn own_suites_are_ignored(
  records: Records,
  one: Proposal,
  other: Proposal,
  suites: [SuiteId],
) {
  require is_same_deal(one, other)
  claim every id, clause in records.clauses {
    every suite: SuiteId {
      would_break(records, one, suites, id, clause, suite)
        == would_break(records, other, suites, id, clause, suite)
    }
  }
}

pub proof fn same_verdict(records: Records, one: Proposal, other: Proposal, suites: [SuiteId]) {
  require is_same_deal(one, other)
  claim is_blocked(records, one, suites) == is_blocked(records, other, suites)
  claim is_clear(records, one, suites) == is_clear(records, other, suites)

  own_suites_are_ignored(records, one, other, suites)
}

spec fn names(findings: [Finding], id: ClauseId, suite: SuiteId) -> Bool {
  any finding in findings { finding.clause == id and finding.suites.has(suite) }
}

pub proof fn same_findings(
  one: [Finding],
  other: [Finding],
  records: Records,
  moved: Proposal,
  need: Need,
  id: ClauseId,
  suite: SuiteId,
) {
  require lists_exactly(one, records, moved, need), lists_exactly(other, records, moved, need)
  claim names(one, id, suite) == names(other, id, suite)
}

// In any one suite, a deal that gains others can only gain waivers.
pub proof fn more_suites_break_no_more(
  records: Records,
  deal: Proposal,
  part: [SuiteId],
  whole: [SuiteId],
  at: Int,
  suite: SuiteId,
) {
  require every other in part { whole.has(other) }
  claim if breaks_at(records, deal, whole, at, suite) { breaks_at(records, deal, part, at, suite) }
}

// What blocks a deal in one suite doesn't depend on its other suites.
pub proof fn blocked_suite_by_suite(records: Records, deal: Proposal, suites: [SuiteId]) {
  require every suite in suites { records.suites.has(suite) }
  claim (not is_blocked(records, deal, suites))
    == (total_area(records, suites) >= deal.area
      and every suite in suites { is_available(records, deal, suite) })

  prove every id, clause in records.clauses {
    every suite in suites {
      if need_of(clause) == :waiver {
        would_break(records, deal, suites, id, clause, suite)
          == would_break(records, deal, [suite], id, clause, suite)
      }
    }
  }
}

// The child has the parent's suites, and this one.
pub spec fn is_child(child: [SuiteId], parent: [SuiteId], suite: SuiteId) -> Bool {
  child.size == parent.size + 1
    and every other: SuiteId { child.has(other) == (parent.has(other) or other == suite) }
}

pub proof fn child_hangs_together(
  records: Records,
  child: [SuiteId],
  parent: [SuiteId],
  member: SuiteId,
  suite: SuiteId,
) {
  require hangs_together(records, parent), is_child(child, parent, suite)
  require parent.has(member), are_adjoining(records, member, suite)
  claim hangs_together(records, child)

  prove child.has(member) and child.has(suite)
  prove every side: List<SuiteId> {
    if splits(side, child) { is_bridged(records, side, child) }
  } by {
    if splits(side, parent) {
      prove is_bridged(records, side, parent)
    } else {
      prove side.has(member) != side.has(suite)
    }
  }
}

// A part that has all of a block's suites is that block. Any other is shorter.
pub proof fn part_is_whole_or_shorter(records: Records, part: [SuiteId], whole: [SuiteId]) {
  require is_in_order(records, part), is_in_order(records, whole), is_within(part, whole)
  claim if is_within(whole, part) { part == whole } else { part.size < whole.size }
  claim total_area(records, part) <= total_area(records, whole)

  spec kept = whole.filter(suite => part.has(suite))
  same_members_sorted(part, kept, (one, other) => rank(records, one) < rank(records, other))
}

pub proof fn steps_are_counted(
  records: Records,
  deal: Proposal,
  suites: [SuiteId],
  steps: List<Int>,
) {
  require steps.all_distinct(at => at)
  require every at: Int { steps.has(at) == is_step(records, deal, suites, at) }
  claim steps.size == step_count(records, deal, suites)

  spec positions = range_list(0, records.clauses.size)
  spec counted = positions.filter(at => is_step(records, deal, suites, at))
  prove every at in steps { 0 <= at < positions.size and positions[at] == at }
  pigeonhole(steps, at => at, counted)
  pigeonhole(counted, at => at, steps)
}

// Taking the padding out of a block that would do leaves one that qualifies, with no more steps.
pub proof fn some_part_qualifies(
  records: Records,
  deal: Proposal,
  max_area: i128?,
  suites: List<SuiteId>,
) {
  require would_do(records, deal, max_area, suites)
  claim any part: List<SuiteId> {
    qualifies(records, deal, max_area, part) and is_as_good(records, deal, part, suites)
  }

  decreases suites.size

  prove every smaller: List<SuiteId> {
    if shows_padding(records, deal, smaller, suites) {
      any part: List<SuiteId> {
        qualifies(records, deal, max_area, part) and is_as_good(records, deal, part, suites)
      }
    }
  } by {
    part_would_do(records, deal, max_area, smaller, suites)
    some_part_qualifies(records, deal, max_area, smaller)
  }
}

pub proof fn part_would_do(
  records: Records,
  deal: Proposal,
  max_area: i128?,
  part: [SuiteId],
  suites: [SuiteId],
) {
  require would_do(records, deal, max_area, suites), shows_padding(records, deal, part, suites)
  claim would_do(records, deal, max_area, part)

  part_is_whole_or_shorter(records, part, suites)
  blocked_suite_by_suite(records, deal, part)
}

pub spec fn is_as_good(
  records: Records,
  deal: Proposal,
  part: [SuiteId],
  suites: [SuiteId],
) -> Bool {
  is_within(part, suites)
    and part.size <= suites.size
    and step_count(records, deal, part) <= step_count(records, deal, suites)
}

pub spec fn is_chain(records: Records, suites: [SuiteId]) -> Bool {
  every i in 1..suites.size {
    any j in 0..i { are_adjoining(records, suites[j], suites[i]) }
  }
}

proof fn chain_hangs_together(records: Records, chain: [SuiteId]) {
  require chain.size > 0, is_chain(records, chain)
  claim hangs_together(records, chain)
  decreases chain.size

  spec last = chain.size - 1
  if last > 0 { chain_hangs_together(records, chain[..last]) }
}

proof fn order_is_ignored(records: Records, one: [SuiteId], other: [SuiteId]) {
  require hangs_together(records, one), is_within(one, other), is_within(other, one)
  claim hangs_together(records, other)
}

proof fn same_area(records: Records, one: [SuiteId], other: [SuiteId]) {
  require is_permutation(one, other)
  claim total_area(records, one) == total_area(records, other)
}

pub proof fn chain_has_a_qualifying_part(records: Records, deal: Proposal, chain: List<SuiteId>) {
  require 1 <= chain.size <= 6, is_chain(records, chain), chain.all_distinct(suite => suite)
  require every suite in chain { records.suites.has(suite) }
  require not is_blocked(records, deal, chain)
  claim any part: List<SuiteId> {
    qualifies(records, deal, none, part) and is_within(part, chain)
  }

  spec block = chain.sorted_by(suite => rank(records, suite))
  prove block.all_distinct(suite => suite)
  prove is_in_order(records, block)
  same_area(records, block, chain)
  chain_hangs_together(records, chain)
  order_is_ignored(records, chain, block)
  some_part_qualifies(records, deal, none, block)
}
