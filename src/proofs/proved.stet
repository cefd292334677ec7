// Why the harms of a search are ruled out by what `find` claims.
part of proved

// A deal's own suites play no part in what it would break in `suites`.
proof fn breaks_the_same(records: Records, inquiry: Inquiry, moved: Proposal, suites: [SuiteId]) {
  require identical(moved, inquiry.moved_to(moved.suites))
  claim every id, clause in records.clauses {
    every suite: SuiteId {
      definitions.would_break(records, moved, suites, id, clause, suite)
        == definitions.would_break(records, inquiry, suites, id, clause, suite)
    }
  }
}

proof fn same_verdict(records: Records, inquiry: Inquiry, moved: Proposal, suites: [SuiteId]) {
  require identical(moved, inquiry.moved_to(moved.suites))
  claim definitions.is_blocked(records, moved, suites)
    == definitions.is_blocked(records, inquiry, suites)
  claim definitions.is_clear(records, moved, suites)
    == definitions.is_clear(records, inquiry, suites)

  breaks_the_same(records, inquiry, moved, suites)
}

spec fn is_named_in(findings: [Finding], id: ClauseId, suite: SuiteId) -> Bool {
  any finding in findings { finding.clause == id and finding.suites.has(suite) }
}

// What's listed for a block is just what a check of the moved deal has to report.
proof fn same_findings(
  reported: [Finding],
  listed: [Finding],
  records: Records,
  inquiry: Inquiry,
  moved: Proposal,
  need: Need,
  id: ClauseId,
  suite: SuiteId,
) {
  require identical(moved, inquiry.moved_to(moved.suites))
  require definitions.lists_exactly(reported, records, moved, moved.suites.keys(), need)
  require definitions.lists_exactly(listed, records, inquiry, moved.suites.keys(), need)
  claim definitions.lists_exactly(listed, records, moved, moved.suites.keys(), need)
  claim is_named_in(reported, id, suite) == is_named_in(listed, id, suite)

  breaks_the_same(records, inquiry, moved, moved.suites.keys())
}

spec fn is_chain(records: Records, suites: [SuiteId]) -> Bool {
  every i in 1..suites.size {
    any j in 0..i { definitions.are_adjoining(records, suites[j], suites[i]) }
  }
}

proof fn chain_hangs_together(records: Records, chain: [SuiteId]) {
  require chain.size > 0, is_chain(records, chain)
  claim definitions.hangs_together(records, chain)
  decreases chain.size

  spec last = chain.size - 1
  if last > 0 { chain_hangs_together(records, chain[..last]) }
}

proof fn order_is_ignored(records: Records, one: [SuiteId], other: [SuiteId]) {
  require definitions.hangs_together(records, one),
    definitions.is_within(one, other),
    definitions.is_within(other, one)
  claim definitions.hangs_together(records, other)
}

proof fn same_area(records: Records, one: [SuiteId], other: [SuiteId]) {
  require is_permutation(one, other)
  claim definitions.total_area(records, one) == definitions.total_area(records, other)
}

proof fn chain_has_a_qualifying_part(records: Records, inquiry: Inquiry, chain: List<SuiteId>) {
  require 1 <= chain.size <= 6, is_chain(records, chain), chain.all_distinct(suite => suite)
  require every suite in chain { records.suites.has(suite) }
  require not definitions.is_blocked(records, inquiry, chain)
  claim any part: List<SuiteId> {
    definitions.qualifies(records, inquiry, none, part) and definitions.is_within(part, chain)
  }

  spec block = chain.sorted_by(suite => definitions.rank(records, suite))
  prove block.all_distinct(suite => suite)
  prove definitions.is_in_order(records, block)
  same_area(records, block, chain)
  chain_hangs_together(records, chain)
  order_is_ignored(records, chain, block)
  lemmas.some_part_qualifies(records, inquiry, none, block)
}
