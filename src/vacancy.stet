// Works out once what each suite would mean for a deal, so that a search can judge many blocks of
// them without going back through all of the records.
part proofs/vacancy

import ./building { Records }
import ./definitions {
  are_adjoining, breaks_at, is_available, is_given_for, is_sound, is_within, need_of, step_count,
}
import ./inquiry { Inquiry }
import ./names { ClauseId, SuiteId, SuiteIds }
import ./promises { Promises }
import ./proofs/lemmas
import ./waiver { Waiver }

// A suite that isn't leased during the term, and where no right would block the deal. Neither
// depends on the deal's other suites.
pub data Vacancy {
  neighbors: List<SuiteId>,  // These may be leased.
  asks: List<Ask>,
}

// A consent or an offer that the deal would owe if it had just the one suite.
pub data Ask {
  clause: Int,  // Its position in the records, which is quicker to compare than its id.
  packages: List<SuiteIds>,  // The holder has turned the suite down as part of each of these.
}

pub type Vacancies = Map<SuiteId, Vacancy>

pub fn survey(records: Records, inquiry: Inquiry) -> Vacancies {
  proved require is_sound(records)
  claim never panics
  claim is_survey(result, records, inquiry)

  promises = Promises.new(records, inquiry)
  var vacancies = Map<SuiteId, Vacancy>()
  for suite, _ in records.suites {
    if find_vacancy(promises, suite) is some(vacancy) { vacancies[suite] = vacancy }
  }

  vacancies
}

fn find_vacancy(promises: Promises<SuiteIds?>, suite: SuiteId) -> Vacancy? {
  proved require is_sound(promises.records), promises.records.suites.has(suite)
  claim never panics
  claim (result is not none) == is_available(promises.records, promises.deal, suite)
  claim if result is some(vacancy) { describes(vacancy, promises.records, promises.deal, suite) }

  records = promises.records
  inquiry = promises.deal
  if records.leases.any((_, lease) => lease.occupies(suite, inquiry.term)) { return none }
  var asks = List<Ask>()
  for position in 0..records.clauses.size {
    invariant every ask in asks { is_true_ask(ask, records, inquiry, suite) }
    invariant every at in 0..position {
      if breaks_at(records, inquiry, [suite], at, suite) {
        need_of(records.clauses.value_at(at).right) != :waiver
          and any ask in asks { ask.clause == at }
      }
    }

    id = records.clauses.key_at(position)
    clause = records.clauses.value_at(position)
    if not promises.is_in_the_way(id, clause, suite) { continue }
    if clause.right.need == :waiver { return none }
    asks.push(Ask { clause: position, packages: find_packages(promises, id, suite) })
  }

  Vacancy { neighbors: find_neighbors(records, suite), asks }
}

// As the clause is in the way of the suite alone, each of these is an offer of several suites.
fn find_packages(promises: Promises<SuiteIds?>, id: ClauseId, suite: SuiteId) -> List<SuiteIds> {
  claim are_the_packages(result, promises.records, promises.deal, id, suite)

  promises.waivers_of(id).filter(waiver => waiver.suites.has(suite)).map(waiver => waiver.suites)
}

fn find_neighbors(records: Records, id: SuiteId) -> List<SuiteId> {
  proved require records.suites.has(id)
  claim never panics
  claim are_the_neighbors(result, records, id)

  listed = records.suites[id].adjoins
  records.suites.filter((other, suite) => listed.has(other) or suite.adjoins.has(id)).keys()
}

fn Ask.is_owed(self, block: [SuiteId]) -> Bool {
  claim result == is_still_owed(self, block)

  not @packages.any(package => is_inside(package, block))
}

fn is_inside(package: SuiteIds, block: [SuiteId]) -> Bool { package.all(suite => block.has(suite)) }

// Says whether the block has some of the suites that a holder turned down together, but not all.
pub fn has_split_package(vacancies: Vacancies, block: [SuiteId]) -> Bool {
  proved require every suite in block { vacancies.has(suite) }
  claim never panics
  claim result == not has_whole_packages(vacancies, block)

  block.any(
    suite => vacancies[suite].asks.any(
      ask => not ask.packages.all(package => is_inside(package, block))
    )
  )
}

// Returns the position of each clause that needs a consent or an offer if the deal has the block,
// with the suites where it does.
pub fn clauses_owed(vacancies: Vacancies, block: [SuiteId]) -> Map<Int, List<SuiteId>> {
  proved require every suite in block { vacancies.has(suite) }
  claim never panics
  claim every _, suites in result { suites.size > 0 }
  claim every at: Int {
    every suite: SuiteId {
      is_noted(result, at, suite) == (block.has(suite) and owes(vacancies, block, at, suite))
    }
  }

  var owed = Map<Int, List<SuiteId>>()
  for done, suite in block {
    invariant every _, suites in owed { suites.size > 0 }
    invariant every at: Int {
      every other: SuiteId {
        is_noted(owed, at, other)
          == (block[..done].has(other) and owes(vacancies, block, at, other))
      }
    }

    asks = vacancies[suite].asks
    for index, ask in asks {
      invariant every _, suites in owed { suites.size > 0 }
      invariant every at: Int {
        every other: SuiteId {
          is_noted(owed, at, other)
            == ((block[..done].has(other) and owes(vacancies, block, at, other))
              or (other == suite and has_ask(asks[..index], block, at)))
        }
      }

      if ask.is_owed(block) { owed.get_or_insert(ask.clause, []).push(suite) }
    }
  }

  owed
}

// These are just the keys of `clauses_owed`, which is too slow to build for every block that's
// tried.
pub fn steps_owed(vacancies: Vacancies, block: [SuiteId]) -> Set<Int> {
  proved require every suite in block { vacancies.has(suite) }
  claim never panics
  claim every at: Int {
    result.has(at) == any suite in block { owes(vacancies, block, at, suite) }
  }

  var owed = Set<Int>()
  for done, suite in block {
    invariant every at: Int {
      owed.has(at) == any other in block[..done] { owes(vacancies, block, at, other) }
    }

    spec before = owed
    asks = vacancies[suite].asks
    for index, ask in asks {
      invariant every at: Int {
        owed.has(at) == (before.has(at) or has_ask(asks[..index], block, at))
      }

      if ask.is_owed(block) { owed.add(ask.clause) }
    }
  }

  owed
}
