// Finds the blocks of space where a deal could go. This is the library's second entry point.
part proofs/search

import ./building { Building, Records }
import ./clause { Need }
import ./definitions {
  are_the_blocks, breaks_at, comes_before, end_day, grant_day, is_accurate, is_best_first,
  is_blocked, is_broken, is_clear, is_in_order, is_judged_truly, is_sound, is_sound_clause,
  is_sound_inquiry, is_step, is_within, lists_exactly, need_of, qualifies, rank, shows_padding,
  start_day, step_count, total_area, would_break, would_do,
}
import ./growth { area_of, grow, is_at_most, position_of }
import ./input { Invalid }
import ./inquiry { Inquiry }
import ./listing { Block, Listing, TotalArea }
import ./names { SuiteId }
import ./promises { finding_of }
import ./proofs/lemmas
import ./report { Finding }
import ./room { find_unleased, is_too_small }
import ./vacancy {
  Vacancies, clauses_owed, is_noted, is_survey, owes, steps_owed, survey, survey_is_exact,
}

// Fails for the same mistakes as `rights.check`, or if `max_area` is less than the inquiry's area.
pub fn find(building: Building, inquiry: Inquiry, max_area: i128? = none) -> Listing fails Invalid {
  spec on_file = building.records

  claim never panics
  claim terminates
  claim succeeds == is_sound_inquiry(on_file, inquiry, max_area)
  claim if succeeds {
    every block in result.blocks {
      would_do(on_file, inquiry, max_area, block.suites)
        and is_judged_truly(block, on_file, inquiry)
    }
  }

  claim if succeeds { are_the_blocks(result.blocks, on_file, inquiry, max_area) }
  claim if succeeds { is_best_first(result.blocks, on_file, inquiry) }

  building.verify(inquiry, inquiry.suites)
  if max_area is some(most) and most < inquiry.area {
    fail Invalid { place: "area", problem: :above_max_area(most) }
  }

  // The leases are tried first, since a survey can take seconds too. It may then rule out more.
  records = building.records
  if is_too_small(records, inquiry, find_unleased(records, inquiry)) {
    return Listing { blocks: [] }
  }

  vacancies = survey(records, inquiry)
  if is_too_small(records, inquiry, vacancies.keys()) { return Listing { blocks: [] } }
  candidates = find_candidates(records, inquiry, max_area, vacancies)
  ranked = shortlist(records, inquiry, max_area, candidates)
  var blocks = List<Block>()
  for done, entry in ranked {
    invariant blocks.size == done
    invariant every at, block in blocks {
      block.suites == ranked[at].suites and is_judged_truly(block, records, inquiry)
    }

    prove would_do(records, inquiry, max_area, entry.suites)
    blocks.push(judge(records, inquiry, vacancies, entry.suites))
  }

  prove every at, entry in ranked { blocks[at].suites == entry.suites }
  Listing { blocks }
}

// These are blocks of the right size that aren't blocked, each with its number of steps.
type Candidates = Map<List<SuiteId>, Int>

// Returns every block that qualifies, and some that are padded.
fn find_candidates(
  records: Records,
  inquiry: Inquiry,
  max_area: i128?,
  vacancies: Vacancies,
) -> Candidates {
  proved require is_survey(vacancies, records, inquiry)
  claim never panics
  claim are_the_candidates(result, records, inquiry, max_area)

  var candidates = Map<List<SuiteId>, Int>()
  blocks = grow(records, inquiry, max_area, vacancies)
  for block in blocks {
    invariant every suites, steps in candidates {
      would_do(records, inquiry, max_area, suites) and steps == step_count(records, inquiry, suites)
    }

    invariant every suites in blocks {
      if would_do(records, inquiry, max_area, suites) {
        _rest.has(suites) or candidates.has(suites)
      }
    }

    proof lemmas.blocked_suite_by_suite(records, inquiry, block)
    area = area_of(records, block)
    if area < inquiry.area or not is_at_most(area, max_area) { continue }
    steps = steps_owed(vacancies, block)
    proof steps_are_exact(steps, vacancies, records, inquiry, block)
    candidates[block] = steps.size
  }

  candidates
}

// Every part is tried, since a single suite may have fewer steps than any pair that it's in.
fn is_padded(
  records: Records,
  candidates: Candidates,
  least: Int,
  block: [SuiteId],
  steps: Int,
) -> Bool {
  proved require is_in_order(records, block)
  proved require every other, _ in candidates {
    is_in_order(records, other) and total_area(records, other) >= least
  }

  claim never panics
  claim result == has_better_part(candidates, block, steps)

  var parts: List<List<SuiteId>> = [copy block]
  for done, dropped in block {
    invariant every part in parts { part == block or not is_no_worse(candidates, part, steps) }

    // Each candidate within the block is some part, less suites that are yet to be dropped.
    invariant every other, _ in candidates {
      if is_within(other, block) {
        any part in parts { is_union(part, other, block[done..]) }
      }
    }

    smaller = each_without(records, least, parts, dropped)
    proof are_smaller_parts(records, least, parts, smaller, block, done)
    if smaller.any(part => candidates.get(part) is some(fewer) and fewer <= steps) { return true }
    prove every other, _ in candidates {
      if is_within(other, block) {
        any part in parts + smaller { is_union(part, other, block[done + 1..]) }
      }
    } by {
      a_part_still_leads_there(records, least, parts, smaller, block, done, other)
    }

    parts += smaller
  }

  prove every other, _ in candidates {
    every part in parts {
      if is_union(part, other, block[block.size..]) { part == other }
    }
  } by {
    lemmas.part_is_whole_or_shorter(records, other, part)
  }

  false
}

// Drops the suite from each part that's large enough without it.
fn each_without(
  records: Records,
  least: Int,
  parts: [List<SuiteId>],
  dropped: SuiteId,
) -> List<List<SuiteId>> {
  proved require every part in parts { is_in_order(records, part) and part.has(dropped) }
  claim never panics
  claim are_each_without(result, records, least, parts, dropped)

  var smaller = List<List<SuiteId>>()
  for part in parts {
    if area_of(records, part) - records.suites[dropped].area < least { continue }
    smaller.push(part.filter(suite => suite != dropped))
  }

  smaller
}

// Blocks are listed by their steps, their area, their number of suites, and then those suites'
// positions in the records.
data Ranked { key: (Int, i128, Int, List<Int>), suites: List<SuiteId> }

// Returns the candidates that aren't padded, best first.
fn shortlist(
  records: Records,
  inquiry: Inquiry,
  max_area: i128?,
  candidates: Candidates,
) -> List<Ranked> {
  proved require are_the_candidates(candidates, records, inquiry, max_area)
  claim never panics
  claim every entry in result { qualifies(records, inquiry, max_area, entry.suites) }
  claim every suites, _ in candidates {
    if qualifies(records, inquiry, max_area, suites) {
      any entry in result { entry.suites == suites }
    }
  }

  claim result.all_distinct(entry => entry.suites)
  claim every i in 0..result.size {
    every j in 0..i {
      comes_before(records, inquiry, result[j].suites, result[i].suites)
    }
  }

  var ranked = List<Ranked>()
  for suites, steps in candidates {
    invariant every entry in ranked {
      not _rest.has(entry.suites) and has_true_key(entry, records, inquiry)
    }

    proof padding_is_found(candidates, records, inquiry, max_area, suites)
    if is_padded(records, candidates, inquiry.area, suites, steps) { continue }
    positions = suites.map(suite => position_of(records, suite))
    ranked.push(Ranked { key: (steps, area_of(records, suites), suites.size, positions), suites })
  }

  proof keys_can_be_sorted(ranked)
  ranked.sort_with((one, other) => one.key < other.key)
  prove every entry in ranked { has_true_key(entry, records, inquiry) }
  prove every i in 0..ranked.size {
    every j in 0..i { ranked[j].suites != ranked[i].suites }
  }

  prove every i in 0..ranked.size {
    every j in 0..i { not ranked[i].key < ranked[j].key }
  }

  prove every i in 0..ranked.size {
    every j in 0..i {
      comes_before(records, inquiry, ranked[j].suites, ranked[i].suites)
    }
  } by {
    keys_give_the_order(ranked[j], ranked[i], records, inquiry)
  }

  ranked
}

// Reports what a check would find in these suites. Only the claims need the inquiry.
fn judge(records: Records, inquiry: Inquiry, vacancies: Vacancies, suites: [SuiteId]) -> Block {
  proved require is_sound(records), is_survey(vacancies, records, inquiry)
  proved require every suite in suites { records.suites.has(suite) }
  proved require not is_blocked(records, inquiry, suites)
  claim never panics
  claim result.suites == suites and is_judged_truly(result, records, inquiry)

  proof lemmas.blocked_suite_by_suite(records, inquiry, suites)
  owed = clauses_owed(vacancies, suites)
  prove every at: Int {
    every suite in suites {
      is_noted(owed, at, suite) == breaks_at(records, inquiry, suites, at, suite)
    }
  } by {
    survey_is_exact(vacancies, records, inquiry, suites, at, suite)
  }

  prove every at, held in owed {
    breaks_at(records, inquiry, suites, at, held[0]) and suites.has(held[0])
  }

  proof clear_if_nothing_is_owed(owed, records, inquiry, suites)
  proof each_step_has_a_finding(owed, records, inquiry, suites)
  var floors = suites.map(suite => records.suites[suite].floor).sorted()
  floors.dedup()
  consents_needed = findings(records, owed, :consent)
  var offers = findings(records, owed, :offer)
  offers.sort_by(offer => offer.granted)
  prove are_findings_of(offers, records, owed, :offer)
  proof findings_are_exact(consents_needed, records, owed, inquiry, suites, :consent)
  proof findings_are_exact(offers, records, owed, inquiry, suites, :offer)
  Block {
    suites,
    floors,
    area: TotalArea { square_feet: area_of(records, suites) },
    verdict: if owed.is_empty() { :clear } else { :conditional },
    consents_needed,
    offers,
  }
}

// These are in the order of the records, as a check's are.
fn findings(records: Records, owed: Map<Int, List<SuiteId>>, need: Need) -> List<Finding> {
  proved require is_sound(records), every at, _ in owed { 0 <= at < records.clauses.size }
  claim never panics
  claim are_findings_of(result, records, owed, need)
  claim result.size == count_owed(owed, records, need)

  positions = positions_needing(records, owed, need)
  var listed = List<Finding>()
  for done, position in positions {
    invariant listed.size == done
    invariant every at, finding in listed {
      finding.clause == records.clauses.key_at(positions[at])
        and is_finding_of(finding, records, owed, need)
    }

    prove is_sound_clause(records, records.clauses.value_at(position))
    listed.push(finding_of(records, records.clauses.key_at(position), owed[position]))
  }

  prove every at, position in positions { listed[at].clause == records.clauses.key_at(position) }
  listed
}

fn positions_needing(records: Records, owed: Map<Int, List<SuiteId>>, need: Need) -> List<Int> {
  proved require every at, _ in owed { 0 <= at < records.clauses.size }
  claim never panics
  claim every at: Int {
    result.has(at) == (owed.has(at) and has_need(records, at, need))
  }

  claim result.all_distinct(at => at)
  claim result.size == count_owed(owed, records, need)

  owed.keys().filter(at => records.clauses.value_at(at).right.need == need).sorted()
}
