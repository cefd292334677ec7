// Why the harms of a search are ruled out by what `find` claims.
part of proved

proof fn same_verdict(records: Records, one: Proposal, other: Proposal, suites: [SuiteId]) {
  require definitions.is_same_deal(one, other)
  claim definitions.is_blocked(records, one, suites)
    == definitions.is_blocked(records, other, suites)
  claim definitions.is_clear(records, one, suites) == definitions.is_clear(records, other, suites)

  lemmas.own_suites_are_ignored(records, one, other, suites)
}

spec fn is_named_in(findings: [Finding], id: ClauseId, suite: SuiteId) -> Bool {
  any finding in findings { finding.clause == id and finding.suites.has(suite) }
}

proof fn same_findings(
  one: [Finding],
  other: [Finding],
  records: Records,
  moved: Proposal,
  need: Need,
  id: ClauseId,
  suite: SuiteId,
) {
  require definitions.lists_exactly(one, records, moved, need),
    definitions.lists_exactly(other, records, moved, need)
  claim is_named_in(one, id, suite) == is_named_in(other, id, suite)
}

spec fn is_chain(records: Records, suites: [SuiteId]) -> Bool {
  every i in 1..suites.size {
    any j in 0..i { definitions.are_adjoining(records, suites[j], suites[i]) }
  }
}

proof fn chain_hangs_together(records: Records, chain: [SuiteId]) {
  require chain.size > 0, is_chain(records, chain)
  claim definitions.hangs_together(records, chain)
  decreases chain.size

  spec last = chain.size - 1
  if last > 0 { chain_hangs_together(records, chain[..last]) }
}

proof fn order_is_ignored(records: Records, one: [SuiteId], other: [SuiteId]) {
  require definitions.hangs_together(records, one),
    definitions.is_within(one, other),
    definitions.is_within(other, one)
  claim definitions.hangs_together(records, other)
}

proof fn same_area(records: Records, one: [SuiteId], other: [SuiteId]) {
  require is_permutation(one, other)
  claim definitions.total_area(records, one) == definitions.total_area(records, other)
}

proof fn chain_has_a_qualifying_part(records: Records, deal: Proposal, chain: List<SuiteId>) {
  require 1 <= chain.size <= 6, is_chain(records, chain), chain.all_distinct(suite => suite)
  require every suite in chain { records.suites.has(suite) }
  require not definitions.is_blocked(records, deal, chain)
  claim any part: List<SuiteId> {
    definitions.qualifies(records, deal, none, part) and definitions.is_within(part, chain)
  }

  spec block = chain.sorted_by(suite => definitions.rank(records, suite))
  prove block.all_distinct(suite => suite)
  prove definitions.is_in_order(records, block)
  same_area(records, block, chain)
  chain_hangs_together(records, chain)
  order_is_ignored(records, chain, block)
  lemmas.some_part_qualifies(records, deal, none, block)
}
