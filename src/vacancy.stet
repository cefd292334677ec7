// Works out once what each suite would mean for a deal, so that a search can judge many blocks of
// them without going back through all of the records.
import ./building { Records }
import ./inquiry { Inquiry }
import ./names { ClauseId, SuiteId, SuiteIds }
import ./proposal { Proposal }
import ./rights { is_in_the_way }

// A suite that isn't leased during the term, and where no right would block the deal. Neither
// depends on the deal's other suites.
pub data Vacancy {
  neighbors: List<SuiteId>,  // These may be leased.
  asks: List<Ask>,
}

// A consent or an offer that the deal would owe if it had just the one suite.
pub data Ask {
  clause: Int,  // Its position in the records, which is quicker to compare than its id.
  packages: List<SuiteIds>,  // The holder has turned the suite down as part of each of these.
}

pub type Vacancies = Map<SuiteId, Vacancy>

pub fn survey(records: Records, inquiry: Inquiry) -> Vacancies {
  var vacancies = Map<SuiteId, Vacancy>()
  for suite, _ in records.suites {
    if find_vacancy(records, inquiry, suite) is some(vacancy) { vacancies[suite] = vacancy }
  }

  vacancies
}

fn find_vacancy(records: Records, inquiry: Inquiry, suite: SuiteId) -> Vacancy? {
  alone = inquiry.moved_to(Set.of([suite]))
  if records.leases.any((_, lease) => lease.occupies(suite, alone.term)) { return none }
  var asks = List<Ask>()
  for position in 0..records.clauses.size {
    id = records.clauses.key_at(position)
    clause = records.clauses.value_at(position)
    if not is_in_the_way(records, alone, id, clause, suite) { continue }
    if clause.right.need == :waiver { return none }
    asks.push(Ask { clause: position, packages: find_packages(records, alone, id, suite) })
  }

  Vacancy { neighbors: find_neighbors(records, suite), asks }
}

// As the clause is in the way of the suite alone, each of these is an offer of several suites.
fn find_packages(
  records: Records,
  alone: Proposal,
  id: ClauseId,
  suite: SuiteId,
) -> List<SuiteIds> {
  records.waivers
    .filter(
      (_, waiver) => waiver.clause == id and waiver.suites.has(suite) and waiver.is_for(alone)
    )
    .map((_, waiver) => waiver.suites)
}

fn find_neighbors(records: Records, id: SuiteId) -> List<SuiteId> {
  listed = records.suites[id].adjoins
  records.suites.filter((other, suite) => listed.has(other) or suite.adjoins.has(id)).keys()
}

fn Ask.is_owed(self, block: [SuiteId]) -> Bool {
  not @packages.any(package => is_within(package, block))
}

fn is_within(package: SuiteIds, block: [SuiteId]) -> Bool { package.all(suite => block.has(suite)) }

// Says whether the block has some of the suites that a holder turned down together, but not all.
pub fn has_split_package(vacancies: Vacancies, block: [SuiteId]) -> Bool {
  block.any(
    suite => vacancies[suite].asks.any(
      ask => not ask.packages.all(package => is_within(package, block))
    )
  )
}

// Returns the position of each clause that needs a consent or an offer if the deal has the block,
// with the suites where it does.
pub fn clauses_owed(vacancies: Vacancies, block: [SuiteId]) -> Map<Int, List<SuiteId>> {
  var owed = Map<Int, List<SuiteId>>()
  for suite in block {
    for ask in vacancies[suite].asks {
      if ask.is_owed(block) { owed.get_or_insert(ask.clause, []).push(suite) }
    }
  }

  owed
}

// This is the size of `clauses_owed`, which is too slow to build for every block that's tried.
pub fn count_steps(vacancies: Vacancies, block: [SuiteId]) -> Int {
  var owed = Set<Int>()
  for suite in block {
    for ask in vacancies[suite].asks {
      if ask.is_owed(block) { owed.add(ask.clause) }
    }
  }

  owed.size
}
