// Why no six suites have more area than the six largest.
part of room

// The first suite is at least as large as any one that's chosen, and so on for the rest.
proof fn the_first_are_largest(records: Records, ranked: [SuiteId], count: Int, chosen: [SuiteId]) {
  require every suite in ranked { records.suites.has(suite) }
  require every i in 0..ranked.size {
    every j in 0..i {
      records.suites[ranked[j]].area >= records.suites[ranked[i]].area
    }
  }

  require chosen.size <= count, chosen.all_distinct(suite => suite), is_within(chosen, ranked)
  claim total_area(records, chosen) <= total_area(records, ranked[..min(count, ranked.size)])
  decreases count

  if chosen.size == 0 { return }
  spec at = chosen.find(ranked[0]) else 0
  the_first_are_largest(records, ranked[1..], count - 1, chosen.without(at))
}
