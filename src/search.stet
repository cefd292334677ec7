// Finds the blocks of space where a deal could go. This is the library's second entry point.
part proofs/search

import ./building { Building, Records }
import ./clause { Need }
import ./definitions {
  breaks_at, deal_of, grant_day, is_accurate, is_block, is_blocked, is_broken, is_clear,
  is_judged_truly, is_same_deal, is_sound, is_sound_clause, is_sound_inquiry, lists_exactly,
  need_of, would_break, would_do,
}
import ./growth { area_of, grow, is_at_most, position_of }
import ./input { Invalid }
import ./inquiry { Inquiry }
import ./lemmas
import ./listing { Block, Listing, TotalArea }
import ./names { SuiteId }
import ./proposal { Proposal }
import ./report { Finding }
import ./rights { finding_of }
import ./vacancy {
  Vacancies, clauses_owed, count_steps, is_noted, is_survey, survey, survey_is_exact,
}

// Fails for the same mistakes as `rights.check`, or if `max_area` is less than the inquiry's area.
pub fn find(building: Building, inquiry: Inquiry, max_area: i128? = none) -> Listing fails Invalid {
  spec on_file = building.records
  spec deal = deal_of(inquiry)

  claim never panics
  claim terminates
  claim succeeds == is_sound_inquiry(on_file, inquiry, max_area)
  claim if succeeds {
    every block in result.blocks {
      would_do(on_file, deal, max_area, block.suites) and is_judged_truly(block, on_file, deal)
    }
  }

  building.verify_inquiry(inquiry)
  if max_area is some(most) and most < inquiry.area {
    fail Invalid { place: "area", problem: :above_max_area(most) }
  }

  records = building.records
  vacancies = survey(records, inquiry)
  candidates = find_candidates(records, inquiry, max_area, vacancies)
  var blocks = List<Block>()
  for entry in shortlist(records, candidates, inquiry.area) {
    invariant every block in blocks {
      would_do(records, deal, max_area, block.suites) and is_judged_truly(block, records, deal)
    }

    prove would_do(records, deal, max_area, entry.suites)
    blocks.push(judge(records, inquiry, vacancies, entry.suites))
  }

  Listing { blocks }
}

// These are blocks of the right size that aren't blocked, each with its number of steps.
type Candidates = Map<List<SuiteId>, Int>

// Returns every block that qualifies, and some that are padded.
fn find_candidates(
  records: Records,
  inquiry: Inquiry,
  max_area: i128?,
  vacancies: Vacancies,
) -> Candidates {
  spec deal = deal_of(inquiry)
  proved require is_survey(vacancies, records, deal)
  claim never panics
  claim every block, _ in result { would_do(records, deal, max_area, block) }

  var candidates = Map<List<SuiteId>, Int>()
  for block in grow(records, inquiry, max_area, vacancies) {
    proof lemmas.blocked_suite_by_suite(records, deal, block)
    area = area_of(records, block)
    if area >= inquiry.area and is_at_most(area, max_area) {
      candidates[block] = count_steps(vacancies, block)
    }
  }

  candidates
}

// Every part is tried, since a single suite may have fewer steps than any pair that it's in.
fn is_padded(
  records: Records,
  candidates: Candidates,
  least: Int,
  block: [SuiteId],
  steps: Int,
) -> Bool {
  proved require is_block(records, block)
  claim never panics

  var parts: List<List<SuiteId>> = [copy block]
  for dropped in block {
    invariant every part in parts {
      every suite in part { block.has(suite) }
    }

    smaller = parts.filter_map(part => without(records, least, part, dropped))
    if smaller.any(part => candidates.get(part) is some(fewer) and fewer <= steps) { return true }
    parts += smaller
  }

  false
}

// Returns none if the rest would be too small.
fn without(records: Records, least: Int, block: [SuiteId], dropped: SuiteId) -> List<SuiteId>? {
  if area_of(records, block) - records.suites[dropped].area < least { return none }
  block.filter(suite => suite != dropped)
}

// Blocks are listed by their steps, their area, their number of suites, and then those suites'
// positions in the records.
data Ranked { key: (Int, i128, Int, List<Int>), suites: List<SuiteId> }

// Returns the candidates that aren't padded, best first.
fn shortlist(records: Records, candidates: Candidates, least: Int) -> List<Ranked> {
  proved require every suites, _ in candidates { is_block(records, suites) }
  claim never panics
  claim every entry in result { candidates.has(entry.suites) }

  var ranked = List<Ranked>()
  for suites, steps in candidates {
    if is_padded(records, candidates, least, suites, steps) { continue }
    positions = suites.map(suite => position_of(records, suite))
    ranked.push(Ranked { key: (steps, area_of(records, suites), suites.size, positions), suites })
  }

  ranked.sort_with((one, other) => one.key < other.key)
  ranked
}

fn judge(records: Records, inquiry: Inquiry, vacancies: Vacancies, suites: [SuiteId]) -> Block {
  spec deal = deal_of(inquiry)
  proved require is_sound(records), is_survey(vacancies, records, deal)
  proved require every suite in suites { records.suites.has(suite) }
  proved require not is_blocked(records, deal, suites)
  claim never panics
  claim result.suites == suites and is_judged_truly(result, records, deal)

  proof lemmas.blocked_suite_by_suite(records, deal, suites)
  owed = clauses_owed(vacancies, suites)
  prove every at: Int {
    every suite in suites {
      is_noted(owed, at, suite) == breaks_at(records, deal, suites, at, suite)
    }
  } by {
    survey_is_exact(vacancies, records, deal, suites, at, suite)
  }

  prove is_all_owed(owed, records, deal, suites)
  prove every at, held in owed {
    breaks_at(records, deal, suites, at, held[0]) and suites.has(held[0])
  }

  proof clear_if_nothing_is_owed(owed, records, deal, suites)
  var floors = suites.map(suite => records.suites[suite].floor).sorted()
  floors.dedup()
  consents_needed = findings(records, owed, :consent)
  var offers = findings(records, owed, :offer)
  offers.sort_by(offer => offer.granted)
  prove are_findings_of(offers, records, owed, :offer)
  prove every moved: Proposal {
    if is_same_deal(moved, deal) and moved.suites.keys() == suites {
      lists_exactly(consents_needed, records, moved, :consent)
        and lists_exactly(offers, records, moved, :offer)
    }
  } by {
    findings_are_exact(consents_needed, records, owed, deal, moved, :consent)
    findings_are_exact(offers, records, owed, deal, moved, :offer)
  }

  Block {
    suites,
    floors,
    area: TotalArea { square_feet: area_of(records, suites) },
    verdict: if owed.is_empty() { :clear } else { :conditional },
    consents_needed,
    offers,
  }
}

// These are in the order of the records, as a check's are.
fn findings(records: Records, owed: Map<Int, List<SuiteId>>, need: Need) -> List<Finding> {
  proved require is_sound(records), every at, _ in owed { 0 <= at < records.clauses.size }
  claim never panics
  claim are_findings_of(result, records, owed, need)

  prove every at, _ in owed { is_sound_clause(records, records.clauses.value_at(at)) }
  positions =
    owed.keys().filter(position => records.clauses.value_at(position).right.need == need).sorted()
  prove positions.all_distinct(position => position)
  prove positions.all_distinct(position => records.clauses.key_at(position))
  positions.map(position => finding_of(records, records.clauses.key_at(position), owed[position]))
}
