// Why growing reaches every block that qualifies.
part of growth

pub spec fn is_vacant_block(block: [SuiteId], records: Records, vacancies: Vacancies) -> Bool {
  is_block(records, block) and every suite in block { vacancies.has(suite) }
}

pub spec fn are_vacant_blocks(blocks: Blocks, records: Records, vacancies: Vacancies) -> Bool {
  every block in blocks { is_vacant_block(block, records, vacancies) }
}

// The child has the parent's suites, and this one.
spec fn is_child(child: [SuiteId], parent: [SuiteId], suite: SuiteId) -> Bool {
  child.size == parent.size + 1
    and every other: SuiteId { child.has(other) == (parent.has(other) or other == suite) }
}

proof fn child_hangs_together(
  records: Records,
  child: [SuiteId],
  parent: [SuiteId],
  member: SuiteId,
  suite: SuiteId,
) {
  require hangs_together(records, parent), is_child(child, parent, suite)
  require parent.has(member), are_adjoining(records, member, suite)
  claim hangs_together(records, child)

  prove child.has(member) and child.has(suite)
  prove every side: List<SuiteId> {
    if splits(side, child) { is_bridged(records, side, child) }
  } by {
    if splits(side, parent) {
      prove is_bridged(records, side, parent)
    } else {
      prove side.has(member) != side.has(suite)
    }
  }
}

spec fn could_grow(
  block: [SuiteId],
  records: Records,
  inquiry: Inquiry,
  max_area: i128?,
  vacancies: Vacancies,
) -> Bool {
  (if max_area is some(most) { total_area(records, block) <= most } else { true })
    and (total_area(records, block) < inquiry.area or not has_whole_packages(vacancies, block))
}

// No block was lost, and any that's new has this size.
spec fn only_adds(before: Blocks, after: Blocks, size: Int) -> Bool {
  (every block in before { after.has(block) })
    and every block in after { before.has(block) or block.size == size }
}

// If the suite could be added to the parent, it has been.
spec fn has_child(blocks: Blocks, parent: [SuiteId], vacancies: Vacancies, suite: SuiteId) -> Bool {
  parent.has(suite)
    or not vacancies.has(suite)
    or any child in blocks { is_child(child, parent, suite) }
}

spec fn has_children(
  blocks: Blocks,
  parent: [SuiteId],
  records: Records,
  vacancies: Vacancies,
) -> Bool {
  opaque

  every member in parent {
    every suite: SuiteId {
      if are_adjoining(records, member, suite) { has_child(blocks, parent, vacancies, suite) }
    }
  }
}

spec fn is_grown_below(
  size: Int,
  blocks: Blocks,
  records: Records,
  inquiry: Inquiry,
  max_area: i128?,
  vacancies: Vacancies,
) -> Bool {
  every block in blocks {
    if block.size < size and could_grow(block, records, inquiry, max_area, vacancies) {
      has_children(blocks, block, records, vacancies)
    }
  }
}

proof fn children_stay(before: Blocks, after: Blocks, records: Records, vacancies: Vacancies) {
  require every block in before { after.has(block) }
  claim every parent in before {
    if has_children(before, parent, records, vacancies) {
      has_children(after, parent, records, vacancies)
    }
  }
}

proof fn is_reached(
  blocks: Blocks,
  records: Records,
  inquiry: Inquiry,
  max_area: i128?,
  vacancies: Vacancies,
  target: List<SuiteId>,
) {
  require is_survey(vacancies, records, inquiry), are_vacant_blocks(blocks, records, vacancies)
  require every suite, _ in vacancies { blocks.has([suite]) }
  require is_grown_below(max_suites, blocks, records, inquiry, max_area, vacancies)
  require qualifies(records, inquiry, max_area, target)
  claim blocks.has(target)

  lemmas.blocked_suite_by_suite(records, inquiry, target)
  is_reached_from(blocks, records, inquiry, max_area, vacancies, target, [target[0]])
}

// Each smaller part of the target was worth growing, since the target would otherwise be padded.
proof fn is_reached_from(
  blocks: Blocks,
  records: Records,
  inquiry: Inquiry,
  max_area: i128?,
  vacancies: Vacancies,
  target: List<SuiteId>,
  part: List<SuiteId>,
) {
  require is_survey(vacancies, records, inquiry), are_vacant_blocks(blocks, records, vacancies)
  require is_grown_below(max_suites, blocks, records, inquiry, max_area, vacancies)
  require qualifies(records, inquiry, max_area, target), is_vacant_block(target, records, vacancies)
  require blocks.has(part), is_within(part, target)
  claim blocks.has(target)
  decreases max_suites - part.size

  prove is_vacant_block(part, records, vacancies)

  lemmas.part_is_whole_or_shorter(records, part, target)
  if is_within(target, part) { return }
  if has_whole_packages(vacancies, part) {
    growing_saves_nothing(vacancies, records, inquiry, part, target)
  }

  some_child_is_within(blocks, records, vacancies, target, part)
  if blocks.keys().first_where(child => child.size == part.size + 1 and is_within(child, target))
      is some(child) {
    is_reached_from(blocks, records, inquiry, max_area, vacancies, target, child)
  }
}

// The target hangs together, so another of its suites adjoins the part.
proof fn some_child_is_within(
  blocks: Blocks,
  records: Records,
  vacancies: Vacancies,
  target: List<SuiteId>,
  part: List<SuiteId>,
) {
  require hangs_together(records, target), every suite in target { vacancies.has(suite) }
  require has_children(blocks, part, records, vacancies)
  require part.size > 0, is_within(part, target), not is_within(target, part)
  claim any child in blocks.keys() { child.size == part.size + 1 and is_within(child, target) }

  prove any suite in target {
    not part.has(suite) and has_child(blocks, part, vacancies, suite)
  }

  prove every suite in target {
    every child in blocks {
      if is_child(child, part, suite) { is_within(child, target) }
    }
  }
}
