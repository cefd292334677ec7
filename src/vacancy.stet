// Works out once what each suite would mean for a deal, so that a search can judge many blocks of
// them without going back through all of the records.
import ./building { Records }
import ./inquiry { Inquiry }
import ./names { ClauseId, SuiteId }
import ./rights { is_in_the_way }
import ./waiver { Waiver }

// A suite that isn't leased during the term, and where no right would block the deal. Neither
// depends on the deal's other suites.
pub data Vacancy {
  neighbors: List<SuiteId>,  // These may be leased.
  asks: Set<ClauseId>,       // The consents and offers that the deal owes in this suite alone.
  packages: List<Waiver>,    // Offers of this suite that were turned down along with others.
}

pub type Vacancies = Map<SuiteId, Vacancy>

pub fn survey(records: Records, inquiry: Inquiry) -> Vacancies {
  var vacancies = Map<SuiteId, Vacancy>()
  for suite, _ in records.suites {
    if find_vacancy(records, inquiry, suite) is some(vacancy) { vacancies[suite] = vacancy }
  }

  vacancies
}

fn find_vacancy(records: Records, inquiry: Inquiry, suite: SuiteId) -> Vacancy? {
  alone = inquiry.moved_to(Set.of([suite]))
  if records.leases.any((_, lease) => lease.occupies(suite, alone.term)) { return none }
  var asks = Set<ClauseId>()
  for id, clause in records.clauses {
    if not is_in_the_way(records, alone, id, clause, suite) { continue }
    if clause.right.need == :waiver { return none }
    asks.add(id)
  }

  // Any other waiver for this deal and suite would have kept its clause out of `asks`.
  packages = records.waivers.values()
    .filter(waiver => waiver.suites.has(suite) and waiver.is_for(alone) and asks.has(waiver.clause))
  Vacancy { neighbors: find_neighbors(records, suite), asks, packages }
}

fn find_neighbors(records: Records, id: SuiteId) -> List<SuiteId> {
  listed = records.suites[id].adjoins
  records.suites.filter((other, suite) => listed.has(other) or suite.adjoins.has(id)).keys()
}

// Says whether the clause needs a consent or an offer in this suite, if the deal has the block.
pub fn Vacancy.owes(self, clause: ClauseId, block: [SuiteId]) -> Bool {
  @asks.has(clause)
    and not @packages.any(waiver => waiver.clause == clause and is_within(waiver, block))
}

fn is_within(package: Waiver, block: [SuiteId]) -> Bool {
  package.suites.all(suite => block.has(suite))
}

// Returns each clause that needs a consent or an offer, if the deal has the block.
pub fn clauses_owed(vacancies: Vacancies, block: [SuiteId]) -> Set<ClauseId> {
  var owed = Set<ClauseId>()
  for suite in block {
    vacancy = vacancies[suite]
    for clause in vacancy.asks {
      if vacancy.owes(clause, block) { owed.add(clause) }
    }
  }

  owed
}

// Says whether the block has some of the suites that a holder turned down together, but not all.
pub fn has_split_package(vacancies: Vacancies, block: [SuiteId]) -> Bool {
  block.any(suite => vacancies[suite].packages.any(package => not is_within(package, block)))
}
