// Finds the blocks of space where a deal could go. This is the library's second entry point.
import ./building { Building, Records }
import ./clause { Need }
import ./growth { grow, position_of }
import ./input { Invalid }
import ./inquiry { Inquiry }
import ./layout { Layout }
import ./listing { Block, Listing, TotalArea }
import ./names { ClauseId, SuiteId }
import ./report { Finding }
import ./rights { finding_of }
import ./vacancy { Vacancies, clauses_owed, count_steps, has_split_package, survey }

// Fails for the same mistakes as `rights.check`, or if `max_area` is less than the inquiry's area.
pub fn find(building: Building, inquiry: Inquiry, max_area: i128? = none) -> Listing fails Invalid {
  building.verify_inquiry(inquiry)
  if max_area is some(most) and most < inquiry.area {
    fail Invalid { place: "area", problem: :above_max_area(most) }
  }

  records = building.records
  vacancies = survey(records, inquiry)
  candidates = find_candidates(records.suites, vacancies, inquiry.area, max_area)
  unpadded = candidates.filter(
    (suites, steps) => not is_padded(records.suites, candidates, inquiry.area, suites, steps)
  )
  Listing {
    blocks: best_first(records.suites, unpadded).map(suites => judge(records, vacancies, suites)),
  }
}

// These are blocks of the right size that aren't blocked, each with its number of steps.
type Candidates = Map<List<SuiteId>, Int>

// Returns every block that qualifies, and some that are padded.
fn find_candidates(layout: Layout, vacancies: Vacancies, least: Int, most: i128?) -> Candidates {
  blocks = grow(layout, vacancies, block => is_worth_growing(layout, vacancies, least, most, block))
  var candidates = Map<List<SuiteId>, Int>()
  for block in blocks {
    area = area_of(layout, block)
    if area >= least and is_at_most(area, most) {
      candidates[block] = count_steps(vacancies, block)
    }
  }

  candidates
}

// Once a block is large enough, more suites are padding unless they save a step. They can only do
// that by completing a package that a holder has turned down.
fn is_worth_growing(
  layout: Layout,
  vacancies: Vacancies,
  least: Int,
  most: i128?,
  block: [SuiteId],
) -> Bool {
  area = area_of(layout, block)
  is_at_most(area, most) and (area < least or has_split_package(vacancies, block))
}

fn is_at_most(area: i128, most: i128?) -> Bool { area <= (most else area) }

fn area_of(layout: Layout, block: [SuiteId]) -> i128 {
  var area: i128 = 0
  for suite in block { area += layout[suite].area }
  area
}

// Every part is tried, since a single suite may have fewer steps than any pair that it's in.
fn is_padded(
  layout: Layout,
  candidates: Candidates,
  least: Int,
  block: [SuiteId],
  steps: Int,
) -> Bool {
  var parts: List<List<SuiteId>> = [copy block]
  for dropped in block {
    smaller = parts.filter_map(part => without(layout, least, part, dropped))
    if smaller.any(part => candidates.get(part) is some(fewer) and fewer <= steps) { return true }
    parts += smaller
  }

  false
}

// Returns none if the rest would be too small.
fn without(layout: Layout, least: Int, block: [SuiteId], dropped: SuiteId) -> List<SuiteId>? {
  if area_of(layout, block) - layout[dropped].area < least { return none }
  block.filter(suite => suite != dropped)
}

fn best_first(layout: Layout, candidates: Candidates) -> List<List<SuiteId>> {
  var ranked = candidates.map((suites, steps) => {
    positions = suites.map(suite => position_of(layout, suite))
    (steps, area_of(layout, suites), suites.size, positions)
  })

  ranked.sort()
  ranked.map(((_, _, _, positions)) => positions.map(at => copy layout.key_at(at)))
}

fn judge(records: Records, vacancies: Vacancies, suites: [SuiteId]) -> Block {
  owed = clauses_owed(vacancies, suites)
  var floors = suites.map(suite => records.suites[suite].floor).sorted()
  floors.dedup()
  var offers = findings(records, owed, :offer)
  offers.sort_by(offer => offer.granted)
  Block {
    suites,
    floors,
    area: TotalArea { square_feet: area_of(records.suites, suites) },
    verdict: if owed.is_empty() { :clear } else { :conditional },
    consents_needed: findings(records, owed, :consent),
    offers,
  }
}

// These are in the order of the records, as a check's are.
fn findings(records: Records, owed: Map<Int, List<SuiteId>>, need: Need) -> List<Finding> {
  owed.keys()
    .filter(position => records.clauses.value_at(position).right.need == need)
    .sorted()
    .map(position => finding_of(records, records.clauses.key_at(position), owed[position]))
}
