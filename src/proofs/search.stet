// The terms and lemmas that only search.stet's proofs use.
part of search

spec fn is_all_owed(
  owed: Map<Int, List<SuiteId>>,
  records: Records,
  deal: Proposal,
  suites: [SuiteId],
) -> Bool {
  (every _, held in owed { held.size > 0 }) and every at: Int {
    every suite: SuiteId {
      is_noted(owed, at, suite)
        == (suites.has(suite) and breaks_at(records, deal, suites, at, suite))
    }
  }
}

spec fn is_finding_of(
  finding: Finding,
  records: Records,
  owed: Map<Int, List<SuiteId>>,
  need: Need,
) -> Bool {
  records.clauses.position(finding.clause) is some(at)
    and owed.get(at) is some(suites)
    and finding.suites == suites
    and records.clauses.get(finding.clause) is some(clause)
    and need_of(clause) == need
    and records.leases.get(clause.lease) is some(lease)
    and finding.holder == lease.tenant
    and finding.right == clause.right
    and finding.granted == grant_day(clause, lease)
    and finding.term.from == (clause.from else grant_day(clause, lease))
    and finding.term.through == (clause.through else lease.term.through)
}

spec fn are_findings_of(
  listed: [Finding],
  records: Records,
  owed: Map<Int, List<SuiteId>>,
  need: Need,
) -> Bool {
  (every finding in listed { is_finding_of(finding, records, owed, need) })
    and (every at in 0..records.clauses.size {
      if owed.has(at) and need_of(records.clauses.value_at(at)) == need {
        any finding in listed { finding.clause == records.clauses.key_at(at) }
      }
    })
    and listed.all_distinct(finding => finding.clause)
}

proof fn clear_if_nothing_is_owed(
  owed: Map<Int, List<SuiteId>>,
  records: Records,
  deal: Proposal,
  suites: [SuiteId],
) {
  require is_all_owed(owed, records, deal, suites), not is_blocked(records, deal, suites)
  claim (owed.size == 0) == is_clear(records, deal, suites)

  prove every at, held in owed { is_noted(owed, at, held[0]) }
  prove every id, clause in records.clauses {
    every suite in suites {
      would_break(records, deal, suites, id, clause, suite)
        == is_noted(owed, records.clauses.position(id) else -1, suite)
    }
  }
}

proof fn findings_are_exact(
  listed: [Finding],
  records: Records,
  owed: Map<Int, List<SuiteId>>,
  deal: Proposal,
  moved: Proposal,
  need: Need,
) {
  require is_same_deal(moved, deal), is_all_owed(owed, records, deal, moved.suites.keys())
  require are_findings_of(listed, records, owed, need)
  claim lists_exactly(listed, records, moved, need)

  lemmas.own_suites_are_ignored(records, moved, deal, moved.suites.keys())
  prove every id, clause in records.clauses {
    every suite: SuiteId {
      (moved.suites.has(suite)
          and would_break(records, moved, moved.suites.keys(), id, clause, suite))
        == is_noted(owed, records.clauses.position(id) else -1, suite)
    }
  }

  prove every finding in listed { is_accurate(records, moved, finding) }
  prove every id, clause in records.clauses {
    if is_broken(records, moved, id, clause) { owed.has(records.clauses.position(id) else -1) }
  }
}
