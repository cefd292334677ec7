// Puts vacant suites together into blocks, one adjoining suite at a time.
import ./layout { Layout }
import ./names { SuiteId }
import ./vacancy { Vacancies }

pub const max_suites = 6

// A block's suites are kept in the layout's order, so that it has only one spelling.
pub type Blocks = Set<List<SuiteId>>

// Returns each vacant suite, and each block of up to six that can be made by adding adjoining ones.
// Nothing is added to a block unless it's worth growing.
pub fn grow(
  layout: Layout,
  vacancies: Vacancies,
  is_worth_growing: fn([SuiteId]) -> Bool,
) -> Blocks {
  var blocks = Set<List<SuiteId>>()
  for suite, _ in vacancies { blocks.add([suite]) }
  for size in 1..max_suites {
    parents = blocks.keys().filter(block => block.size == size and is_worth_growing(block))
    for parent in parents { add_children(edit blocks, layout, vacancies, parent) }
  }

  blocks
}

fn add_children(edit blocks: Blocks, layout: Layout, vacancies: Vacancies, parent: [SuiteId]) {
  for suite in parent {
    for neighbor in vacancies[suite].neighbors {
      if parent.has(neighbor) or not vacancies.has(neighbor) { continue }
      blocks.put(with_suite(layout, parent, neighbor))
    }
  }
}

fn with_suite(layout: Layout, block: [SuiteId], suite: SuiteId) -> List<SuiteId> {
  position = position_of(layout, suite)
  at = block.find_where(other => position_of(layout, other) > position) else block.size
  block[..at] + [suite] + block[at..]
}

pub fn position_of(layout: Layout, suite: SuiteId) -> Int {
  layout.position(suite) else panic("a block has only the building's suites")
}
