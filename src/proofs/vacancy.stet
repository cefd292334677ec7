// What the claims say of a survey, and why it's enough to judge any block.
part of vacancy

pub spec fn is_survey(vacancies: Vacancies, records: Records, inquiry: Inquiry) -> Bool {
  (every suite: SuiteId {
    vacancies.has(suite) == is_available(records, inquiry, suite)
  }) and every suite, vacancy in vacancies { describes(vacancy, records, inquiry, suite) }
}

pub spec fn describes(
  vacancy: Vacancy,
  records: Records,
  inquiry: Inquiry,
  suite: SuiteId,
) -> Bool {
  are_the_neighbors(vacancy.neighbors, records, suite)
    and (every ask in vacancy.asks { is_true_ask(ask, records, inquiry, suite) })
    and every at in 0..records.clauses.size {
      if breaks_at(records, inquiry, [suite], at, suite) {
        any ask in vacancy.asks { ask.clause == at }
      }
    }
}

pub spec fn are_the_neighbors(neighbors: [SuiteId], records: Records, suite: SuiteId) -> Bool {
  every other: SuiteId {
    neighbors.has(other) == (records.suites.has(other) and are_adjoining(records, suite, other))
  }
}

spec fn is_true_ask(ask: Ask, records: Records, inquiry: Inquiry, suite: SuiteId) -> Bool {
  breaks_at(records, inquiry, [suite], ask.clause, suite)
    and are_the_packages(ask.packages, records, inquiry, records.clauses.key_at(ask.clause), suite)
}

spec fn are_the_packages(
  packages: [SuiteIds],
  records: Records,
  inquiry: Inquiry,
  id: ClauseId,
  suite: SuiteId,
) -> Bool {
  (every package in packages {
    any _, waiver in records.waivers {
      is_package(waiver, records, inquiry, id, suite) and identical(waiver.suites, package)
    }
  })
    and every _, waiver in records.waivers {
      if is_package(waiver, records, inquiry, id, suite) {
        any package in packages { identical(waiver.suites, package) }
      }
    }
}

spec fn is_package(
  waiver: Waiver,
  records: Records,
  inquiry: Inquiry,
  id: ClauseId,
  suite: SuiteId,
) -> Bool {
  waiver.clause == id and waiver.suites.has(suite) and is_given_for(records, inquiry, waiver)
}

pub spec fn owes(vacancies: Vacancies, block: [SuiteId], at: Int, suite: SuiteId) -> Bool {
  vacancies.get(suite) is some(vacancy) and has_ask(vacancy.asks, block, at)
}

spec fn has_ask(asks: [Ask], block: [SuiteId], at: Int) -> Bool {
  any ask in asks { ask.clause == at and is_still_owed(ask, block) }
}

pub spec fn is_noted(owed: Map<Int, List<SuiteId>>, at: Int, suite: SuiteId) -> Bool {
  owed.get(at) is some(suites) and suites.has(suite)
}

spec fn is_still_owed(ask: Ask, block: [SuiteId]) -> Bool {
  every package in ask.packages {
    any suite in package { not block.has(suite) }
  }
}

pub spec fn has_whole_packages(vacancies: Vacancies, block: [SuiteId]) -> Bool {
  every suite in block {
    if vacancies.get(suite) is some(vacancy) {
      every ask in vacancy.asks {
        every package in ask.packages {
          every other in package { block.has(other) }
        }
      }
    }
  }
}

proof fn ask_is_exact(
  ask: Ask,
  records: Records,
  inquiry: Inquiry,
  block: [SuiteId],
  suite: SuiteId,
) {
  require is_true_ask(ask, records, inquiry, suite), block.has(suite)
  claim is_still_owed(ask, block) == breaks_at(records, inquiry, block, ask.clause, suite)
}

// In any one suite, a deal that gains others can only gain waivers.
proof fn more_suites_break_no_more(
  records: Records,
  inquiry: Inquiry,
  part: [SuiteId],
  whole: [SuiteId],
  at: Int,
  suite: SuiteId,
) {
  require every other in part { whole.has(other) }
  claim if breaks_at(records, inquiry, whole, at, suite) {
    breaks_at(records, inquiry, part, at, suite)
  }
}

// A survey knows just what the records would say of any block.
pub proof fn survey_is_exact(
  vacancies: Vacancies,
  records: Records,
  inquiry: Inquiry,
  block: [SuiteId],
  at: Int,
  suite: SuiteId,
) {
  require is_survey(vacancies, records, inquiry), block.has(suite), vacancies.has(suite)
  claim owes(vacancies, block, at, suite) == breaks_at(records, inquiry, block, at, suite)

  prove describes(vacancies[suite], records, inquiry, suite)

  more_suites_break_no_more(records, inquiry, [suite], block, at, suite)
  prove every ask in vacancies[suite].asks {
    is_still_owed(ask, block) == breaks_at(records, inquiry, block, ask.clause, suite)
  } by {
    ask_is_exact(ask, records, inquiry, block, suite)
  }
}

// If a block splits no package, no suite that's added to it can save a step.
pub proof fn growing_saves_nothing(
  vacancies: Vacancies,
  records: Records,
  inquiry: Inquiry,
  part: [SuiteId],
  whole: [SuiteId],
) {
  require is_survey(vacancies, records, inquiry), has_whole_packages(vacancies, part)
  require is_within(part, whole), every suite in whole { vacancies.has(suite) }
  claim step_count(records, inquiry, part) <= step_count(records, inquiry, whole)

  prove every at in 0..records.clauses.size {
    every suite in part {
      if breaks_at(records, inquiry, part, at, suite) {
        breaks_at(records, inquiry, whole, at, suite)
      }
    }
  } by {
    survey_is_exact(vacancies, records, inquiry, part, at, suite)
    survey_is_exact(vacancies, records, inquiry, whole, at, suite)
  }
}
