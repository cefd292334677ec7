// The terms and lemmas that only search.stet's proofs use.
part of search

// Padding.

spec fn are_the_candidates(
  candidates: Candidates,
  records: Records,
  inquiry: Inquiry,
  max_area: i128?,
) -> Bool {
  (every suites, steps in candidates {
    would_do(records, inquiry, max_area, suites) and steps == step_count(records, inquiry, suites)
  })
    and every suites: List<SuiteId> {
      if qualifies(records, inquiry, max_area, suites) { candidates.has(suites) }
    }
}

proof fn steps_are_counted(
  records: Records,
  inquiry: Inquiry,
  suites: [SuiteId],
  steps: List<Int>,
) {
  require steps.all_distinct(at => at)
  require every at: Int { steps.has(at) == is_step(records, inquiry, suites, at) }
  claim steps.size == step_count(records, inquiry, suites)

  spec positions = range_list(0, records.clauses.size)
  spec counted = positions.filter(at => is_step(records, inquiry, suites, at))
  prove every at in steps { 0 <= at < positions.size and positions[at] == at }
  pigeonhole(steps, at => at, counted)
  pigeonhole(counted, at => at, steps)
}

proof fn steps_are_exact(
  steps: Set<Int>,
  vacancies: Vacancies,
  records: Records,
  inquiry: Inquiry,
  block: [SuiteId],
) {
  require is_survey(vacancies, records, inquiry), every suite in block { vacancies.has(suite) }
  require every at: Int {
    steps.has(at) == any suite in block { owes(vacancies, block, at, suite) }
  }

  claim steps.size == step_count(records, inquiry, block)

  prove every at: Int {
    every suite in block {
      owes(vacancies, block, at, suite) == breaks_at(records, inquiry, block, at, suite)
    }
  } by {
    survey_is_exact(vacancies, records, inquiry, block, at, suite)
  }

  steps_are_counted(records, inquiry, block, steps.keys())
}

spec fn is_no_worse(candidates: Candidates, part: List<SuiteId>, steps: Int) -> Bool {
  candidates.get(part) is some(fewer) and fewer <= steps
}

spec fn has_better_part(candidates: Candidates, block: [SuiteId], steps: Int) -> Bool {
  any part, fewer in candidates {
    is_within(part, block) and part.size < block.size and fewer <= steps
  }
}

// A part that shows padding may not be a candidate, but then some part of that part is.
proof fn padding_is_found(
  candidates: Candidates,
  records: Records,
  inquiry: Inquiry,
  max_area: i128?,
  suites: List<SuiteId>,
) {
  require are_the_candidates(candidates, records, inquiry, max_area), candidates.has(suites)
  claim qualifies(records, inquiry, max_area, suites)
    == not has_better_part(candidates, suites, candidates[suites])

  prove every part: List<SuiteId> {
    if shows_padding(records, inquiry, part, suites) {
      has_better_part(candidates, suites, candidates[suites])
    }
  } by {
    lemmas.part_would_do(records, inquiry, max_area, part, suites)
    lemmas.some_part_qualifies(records, inquiry, max_area, part)
  }
}

spec fn is_union(part: [SuiteId], one: [SuiteId], other: [SuiteId]) -> Bool {
  every suite: SuiteId { part.has(suite) == (one.has(suite) or other.has(suite)) }
}

spec fn without(part: [SuiteId], dropped: SuiteId) -> [SuiteId] {
  part.filter(suite => suite != dropped)
}

spec fn are_each_without(
  smaller: [List<SuiteId>],
  records: Records,
  least: Int,
  parts: [List<SuiteId>],
  dropped: SuiteId,
) -> Bool {
  (every rest in smaller {
    any part in parts { rest == without(part, dropped) }
  })
    and every part in parts {
      if total_area(records, without(part, dropped)) >= least {
        any rest in smaller { rest == without(part, dropped) }
      }
    }
}

proof fn are_smaller_parts(
  records: Records,
  least: Int,
  parts: [List<SuiteId>],
  smaller: [List<SuiteId>],
  block: [SuiteId],
  done: Int,
) {
  require is_in_order(records, block), 0 <= done < block.size
  require every part in parts {
    is_in_order(records, part) and is_within(part, block) and is_within(block[done..], part)
  }

  require are_each_without(smaller, records, least, parts, block[done])
  claim every part in smaller {
    is_in_order(records, part) and is_within(part, block) and is_within(block[done + 1..], part)
  }

  claim every part in smaller { part.size < block.size }

  prove not block[done + 1..].has(block[done])
  prove every part in parts { is_in_order(records, without(part, block[done])) }
  prove every part in smaller {
    is_in_order(records, part) and is_within(part, block) and not part.has(block[done])
  }

  prove every part in smaller { part.size < block.size } by {
    lemmas.part_is_whole_or_shorter(records, part, block)
  }
}

// Some part is the target and the suites that are yet to be dropped, so it's large enough to keep.
proof fn a_part_still_leads_there(
  records: Records,
  least: Int,
  parts: [List<SuiteId>],
  smaller: [List<SuiteId>],
  block: [SuiteId],
  done: Int,
  target: [SuiteId],
) {
  require is_in_order(records, block), 0 <= done < block.size
  require is_in_order(records, target), total_area(records, target) >= least
  require every part in parts { is_in_order(records, part) }
  require any part in parts { is_union(part, target, block[done..]) }
  require are_each_without(smaller, records, least, parts, block[done])
  claim any part in parts + smaller { is_union(part, target, block[done + 1..]) }

  spec dropped = block[done]
  prove block[done..] == [dropped] + block[done + 1..] and not block[done + 1..].has(dropped)
  if parts.first_where(part => is_union(part, target, block[done..])) is some(part) {
    if target.has(dropped) {
      prove is_union(part, target, block[done + 1..])
    } else {
      prove is_union(without(part, dropped), target, block[done + 1..])
      lemmas.part_is_whole_or_shorter(records, target, without(part, dropped))
      prove any rest in smaller { is_union(rest, target, block[done + 1..]) }
    }
  }
}

// Order.

spec fn has_true_key(entry: Ranked, records: Records, inquiry: Inquiry) -> Bool {
  is_in_order(records, entry.suites)
    and entry.key.0 == step_count(records, inquiry, entry.suites)
    and entry.key.1 == total_area(records, entry.suites)
    and entry.key.2 == entry.suites.size
    and entry.key.3.size == entry.suites.size
    and every at, suite in entry.suites { entry.key.3[at] == rank(records, suite) }
}

proof fn keys_can_be_sorted(ranked: [Ranked]) {
  claim is_strict_weak_order(ranked, (one, other) => one.key < other.key)
}

proof fn keys_give_the_order(one: Ranked, other: Ranked, records: Records, inquiry: Inquiry) {
  require has_true_key(one, records, inquiry), has_true_key(other, records, inquiry)
  require one.suites != other.suites, not other.key < one.key
  claim comes_before(records, inquiry, one.suites, other.suites)

  if one.suites.size == other.suites.size {
    prove every at in 0..one.suites.size {
      (one.key.3[at] == other.key.3[at]) == (one.suites[at] == other.suites[at])
    }

    prove one.key.3 != other.key.3
  }
}

// Findings.

spec fn is_all_owed(
  owed: Map<Int, List<SuiteId>>,
  records: Records,
  inquiry: Inquiry,
  suites: [SuiteId],
) -> Bool {
  (every _, held in owed { held.size > 0 }) and every at: Int {
    every suite: SuiteId {
      is_noted(owed, at, suite)
        == (suites.has(suite) and breaks_at(records, inquiry, suites, at, suite))
    }
  }
}

spec fn is_finding_of(
  finding: Finding,
  records: Records,
  owed: Map<Int, List<SuiteId>>,
  need: Need,
) -> Bool {
  records.clauses.position(finding.clause) is some(at)
    and owed.get(at) is some(suites)
    and finding.suites == suites
    and records.clauses.get(finding.clause) is some(clause)
    and need_of(clause.right) == need
    and records.leases.get(clause.lease) is some(lease)
    and finding.holder == lease.tenant
    and finding.right == clause.right
    and finding.granted == grant_day(clause, lease)
    and finding.term.from == start_day(clause, lease)
    and finding.term.through == end_day(clause, lease)
}

spec fn are_findings_of(
  listed: [Finding],
  records: Records,
  owed: Map<Int, List<SuiteId>>,
  need: Need,
) -> Bool {
  (every finding in listed { is_finding_of(finding, records, owed, need) })
    and (every at in 0..records.clauses.size {
      if owed.has(at) and need_of(records.clauses.value_at(at).right) == need {
        any finding in listed { finding.clause == records.clauses.key_at(at) }
      }
    })
    and listed.all_distinct(finding => finding.clause)
}

proof fn clear_if_nothing_is_owed(
  owed: Map<Int, List<SuiteId>>,
  records: Records,
  inquiry: Inquiry,
  suites: [SuiteId],
) {
  require is_all_owed(owed, records, inquiry, suites), not is_blocked(records, inquiry, suites)
  claim (owed.size == 0) == is_clear(records, inquiry, suites)

  prove every at, held in owed { is_noted(owed, at, held[0]) }
  prove every id, clause in records.clauses {
    every suite in suites {
      would_break(records, inquiry, suites, id, clause, suite)
        == is_noted(owed, records.clauses.position(id) else -1, suite)
    }
  }
}

proof fn findings_are_exact(
  listed: [Finding],
  records: Records,
  owed: Map<Int, List<SuiteId>>,
  inquiry: Inquiry,
  suites: [SuiteId],
  need: Need,
) {
  require is_all_owed(owed, records, inquiry, suites), are_findings_of(listed, records, owed, need)
  claim lists_exactly(listed, records, inquiry, suites, need)
}

proof fn each_step_has_a_finding(
  owed: Map<Int, List<SuiteId>>,
  records: Records,
  inquiry: Inquiry,
  suites: [SuiteId],
) {
  require is_all_owed(owed, records, inquiry, suites), not is_blocked(records, inquiry, suites)
  claim count_owed(owed, records, :consent) + count_owed(owed, records, :offer)
    == step_count(records, inquiry, suites)

  prove every at, held in owed { is_noted(owed, at, held[0]) }

  steps_are_counted(records, inquiry, suites, owed.keys())
  prove every at in owed.keys() {
    has_need(records, at, :consent) != has_need(records, at, :offer)
  }
}

spec fn has_need(records: Records, at: Int, need: Need) -> Bool {
  0 <= at < records.clauses.size and need_of(records.clauses.value_at(at).right) == need
}

spec fn count_owed(owed: Map<Int, List<SuiteId>>, records: Records, need: Need) -> Int {
  owed.keys().count(at => has_need(records, at, need))
}
