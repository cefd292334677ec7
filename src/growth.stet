// Puts vacant suites together into blocks, one adjoining suite at a time.
import ./building { Records }
import ./definitions { deal_of, is_block, is_in_order, rank, total_area }
import ./inquiry { Inquiry }
import ./lemmas { is_child }
import ./names { SuiteId }
import ./vacancy { Vacancies, are_the_neighbors, has_split_package, is_survey }

pub const max_suites = 6

// A block's suites are kept in the records' order, so that it has only one spelling.
pub type Blocks = Set<List<SuiteId>>

// Returns every block that qualifies, along with some that are too small, too large or padded.
pub fn grow(records: Records, inquiry: Inquiry, max_area: i128?, vacancies: Vacancies) -> Blocks {
  spec deal = deal_of(inquiry)
  proved require is_survey(vacancies, records, deal)
  claim never panics
  claim are_vacant_blocks(result, records, vacancies)

  var blocks = Set<List<SuiteId>>()
  for suite, _ in vacancies {
    invariant are_vacant_blocks(blocks, records, vacancies)

    proof lemmas.one_suite_hangs_together(records, suite)
    blocks.add([suite])
  }

  for size in 1..max_suites {
    invariant are_vacant_blocks(blocks, records, vacancies)

    parents = blocks.keys().filter(block => block.size == size)
    for parent in parents {
      invariant are_vacant_blocks(blocks, records, vacancies)

      if is_worth_growing(records, inquiry, max_area, vacancies, parent) {
        add_children(edit blocks, records, vacancies, parent)
      }
    }
  }

  blocks
}

// Once a block is large enough, more suites are padding unless they save a step. They can only do
// that by completing a package that a holder has turned down.
fn is_worth_growing(
  records: Records,
  inquiry: Inquiry,
  max_area: i128?,
  vacancies: Vacancies,
  block: [SuiteId],
) -> Bool {
  area = area_of(records, block)
  is_at_most(area, max_area) and (area < inquiry.area or has_split_package(vacancies, block))
}

fn add_children(edit blocks: Blocks, records: Records, vacancies: Vacancies, parent: [SuiteId]) {
  proved require are_vacant_blocks(blocks, records, vacancies)
  proved require is_vacant_block(parent, records, vacancies), parent.size < max_suites
  proved require every suite, vacancy in vacancies {
    records.suites.has(suite) and are_the_neighbors(vacancy.neighbors, records, suite)
  }

  claim never panics
  claim are_vacant_blocks(blocks, records, vacancies)

  for suite in parent {
    invariant are_vacant_blocks(blocks, records, vacancies)

    for neighbor in vacancies[suite].neighbors {
      invariant are_vacant_blocks(blocks, records, vacancies)

      if parent.has(neighbor) or not vacancies.has(neighbor) { continue }
      child = with_suite(records, parent, neighbor)
      proof lemmas.child_hangs_together(records, child, parent, suite, neighbor)
      prove is_vacant_block(child, records, vacancies)
      blocks.put(child)
    }
  }
}

fn with_suite(records: Records, block: [SuiteId], suite: SuiteId) -> List<SuiteId> {
  proved require is_in_order(records, block), records.suites.has(suite), not block.has(suite)
  claim never panics
  claim is_in_order(records, result) and is_child(result, block, suite)

  position = position_of(records, suite)
  at = block.find_where(other => position_of(records, other) > position) else block.size
  prove every i in 0..at { rank(records, block[i]) < position }
  prove every i in at..block.size { rank(records, block[i]) > position }
  block[..at] + [suite] + block[at..]
}

pub fn position_of(records: Records, suite: SuiteId) -> Int {
  claim result == rank(records, suite)

  records.suites.position(suite) else panic("a block has only the building's suites")
}

pub fn area_of(records: Records, block: [SuiteId]) -> i128 {
  claim result == total_area(records, block)

  var area: i128 = 0
  for suite in block { area += records.suites[suite].area }
  area
}

pub fn is_at_most(area: i128, max_area: i128?) -> Bool { area <= (max_area else area) }

pub spec fn is_vacant_block(block: [SuiteId], records: Records, vacancies: Vacancies) -> Bool {
  is_block(records, block) and every suite in block { vacancies.has(suite) }
}

pub spec fn are_vacant_blocks(blocks: Blocks, records: Records, vacancies: Vacancies) -> Bool {
  every block in blocks { is_vacant_block(block, records, vacancies) }
}
