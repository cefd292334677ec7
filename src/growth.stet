// Puts vacant suites together into blocks, one adjoining suite at a time.
part proofs/growth

import ./building { Records }
import ./definitions {
  are_adjoining, hangs_together, is_block, is_bridged, is_in_order, is_within, qualifies, rank,
  splits, total_area,
}
import ./inquiry { Inquiry }
import ./names { SuiteId }
import ./proofs/lemmas
import ./vacancy {
  Vacancies, are_the_neighbors, growing_saves_nothing, has_split_package, has_whole_packages,
  is_survey,
}

pub const max_suites = 6

// A block's suites are kept in the records' order, so that it has only one spelling.
pub type Blocks = Set<List<SuiteId>>

// Returns every block that qualifies, along with some that are too small, too large or padded.
pub fn grow(records: Records, inquiry: Inquiry, max_area: i128?, vacancies: Vacancies) -> Blocks {
  proved require is_survey(vacancies, records, inquiry)
  claim never panics
  claim are_vacant_blocks(result, records, vacancies)
  claim every block: List<SuiteId> {
    if qualifies(records, inquiry, max_area, block) { result.has(block) }
  }

  var blocks = Set<List<SuiteId>>()
  for suite, _ in vacancies {
    invariant every other, _ in vacancies { _rest.has(other) or blocks.has([other]) }

    blocks.add([suite])
  }

  for size in 1..max_suites {
    invariant are_vacant_blocks(blocks, records, vacancies)
    invariant is_grown_below(size, blocks, records, inquiry, max_area, vacancies)

    spec before = blocks
    parents = blocks.keys().filter(block => block.size == size)
    for done, parent in parents {
      invariant only_adds(before, blocks, size + 1)
      invariant every block in parents[..done] {
        if could_grow(block, records, inquiry, max_area, vacancies) {
          has_children(blocks, block, records, vacancies)
        }
      }

      if is_worth_growing(records, inquiry, max_area, vacancies, parent) {
        spec earlier = blocks
        add_children(edit blocks, records, vacancies, parent)
        proof children_stay(earlier, blocks, records, vacancies)
      }
    }

    proof children_stay(before, blocks, records, vacancies)
  }

  prove every block: List<SuiteId> {
    if qualifies(records, inquiry, max_area, block) { blocks.has(block) }
  } by {
    is_reached(blocks, records, inquiry, max_area, vacancies, block)
  }

  blocks
}

// Once a block is large enough, more suites are padding unless they save a step. They can only do
// that by completing a package that a holder has turned down.
fn is_worth_growing(
  records: Records,
  inquiry: Inquiry,
  max_area: i128?,
  vacancies: Vacancies,
  block: [SuiteId],
) -> Bool {
  proved require is_vacant_block(block, records, vacancies)
  claim never panics
  claim result == could_grow(block, records, inquiry, max_area, vacancies)

  area = area_of(records, block)
  is_at_most(area, max_area) and (area < inquiry.area or has_split_package(vacancies, block))
}

fn add_children(edit blocks: Blocks, records: Records, vacancies: Vacancies, parent: [SuiteId]) {
  proved require are_vacant_blocks(blocks, records, vacancies)
  proved require is_vacant_block(parent, records, vacancies), parent.size < max_suites
  proved require every suite, vacancy in vacancies {
    records.suites.has(suite) and are_the_neighbors(vacancy.neighbors, records, suite)
  }

  claim never panics
  claim are_vacant_blocks(blocks, records, vacancies)
  claim only_adds(old blocks, blocks, parent.size + 1)
  claim has_children(blocks, parent, records, vacancies)

  for done, suite in parent {
    invariant are_vacant_blocks(blocks, records, vacancies)
    invariant only_adds(old blocks, blocks, parent.size + 1)
    invariant every member in parent[..done] {
      every other in vacancies[member].neighbors { has_child(blocks, parent, vacancies, other) }
    }

    spec before = blocks
    neighbors = vacancies[suite].neighbors
    for index, neighbor in neighbors {
      invariant are_vacant_blocks(blocks, records, vacancies)
      invariant only_adds(before, blocks, parent.size + 1)
      invariant every other in neighbors[..index] { has_child(blocks, parent, vacancies, other) }

      if parent.has(neighbor) or not vacancies.has(neighbor) { continue }
      child = with_suite(records, parent, neighbor)
      proof child_hangs_together(records, child, parent, suite, neighbor)
      prove is_vacant_block(child, records, vacancies)
      blocks.put(child)
    }
  }
}

fn with_suite(records: Records, block: [SuiteId], suite: SuiteId) -> List<SuiteId> {
  proved require is_in_order(records, block), records.suites.has(suite), not block.has(suite)
  claim never panics
  claim is_in_order(records, result) and is_child(result, block, suite)

  position = position_of(records, suite)
  at = block.find_where(other => position_of(records, other) > position) else block.size
  block[..at] + [suite] + block[at..]
}

pub fn position_of(records: Records, suite: SuiteId) -> Int {
  claim result == rank(records, suite)

  records.suites.position(suite) else panic("a block has only the building's suites")
}

pub fn area_of(records: Records, block: [SuiteId]) -> i128 {
  claim result == total_area(records, block)

  var area: i128 = 0
  for suite in block { area += records.suites[suite].area }
  area
}

pub fn is_at_most(area: i128, max_area: i128?) -> Bool { area <= (max_area else area) }
