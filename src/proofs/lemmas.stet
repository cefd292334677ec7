// Facts about the definitions that several modules' proofs use. Each other file in this folder is
// part of the module that it's named for, and has the terms and lemmas for that module's code.
import ../building { Records }
import ../definitions {
  is_available, is_blocked, is_in_order, is_within, need_of, qualifies, rank, shows_padding,
  step_count, total_area, would_break, would_do,
}
import ../names { SuiteId }
import ../inquiry { Inquiry }

// What blocks a deal in one suite doesn't depend on its other suites.
pub proof fn blocked_suite_by_suite(records: Records, inquiry: Inquiry, suites: [SuiteId]) {
  require every suite in suites { records.suites.has(suite) }
  claim (not is_blocked(records, inquiry, suites))
    == (total_area(records, suites) >= inquiry.area
      and every suite in suites { is_available(records, inquiry, suite) })

  prove every id, clause in records.clauses {
    every suite in suites {
      if need_of(clause.right) == :waiver {
        would_break(records, inquiry, suites, id, clause, suite)
          == would_break(records, inquiry, [suite], id, clause, suite)
      }
    }
  }
}

// A part that has all of a block's suites is that block. Any other is shorter.
pub proof fn part_is_whole_or_shorter(records: Records, part: [SuiteId], whole: [SuiteId]) {
  require is_in_order(records, part), is_in_order(records, whole), is_within(part, whole)
  claim if is_within(whole, part) { part == whole } else { part.size < whole.size }
  claim total_area(records, part) <= total_area(records, whole)

  spec kept = whole.filter(suite => part.has(suite))
  same_members_sorted(part, kept, (one, other) => rank(records, one) < rank(records, other))
}

// Taking the padding out of a block that would do leaves one that qualifies, with no more steps.
pub proof fn some_part_qualifies(
  records: Records,
  inquiry: Inquiry,
  max_area: i128?,
  suites: List<SuiteId>,
) {
  require would_do(records, inquiry, max_area, suites)
  claim any part: List<SuiteId> {
    qualifies(records, inquiry, max_area, part) and is_as_good(records, inquiry, part, suites)
  }

  decreases suites.size

  prove every smaller: List<SuiteId> {
    if shows_padding(records, inquiry, smaller, suites) {
      any part: List<SuiteId> {
        qualifies(records, inquiry, max_area, part) and is_as_good(records, inquiry, part, suites)
      }
    }
  } by {
    part_would_do(records, inquiry, max_area, smaller, suites)
    some_part_qualifies(records, inquiry, max_area, smaller)
  }
}

pub proof fn part_would_do(
  records: Records,
  inquiry: Inquiry,
  max_area: i128?,
  part: [SuiteId],
  suites: [SuiteId],
) {
  require would_do(records, inquiry, max_area, suites),
    shows_padding(records, inquiry, part, suites)
  claim would_do(records, inquiry, max_area, part)

  part_is_whole_or_shorter(records, part, suites)
  blocked_suite_by_suite(records, inquiry, part)
}

spec fn is_as_good(records: Records, inquiry: Inquiry, part: [SuiteId], suites: [SuiteId]) -> Bool {
  is_within(part, suites)
    and part.size <= suites.size
    and step_count(records, inquiry, part) <= step_count(records, inquiry, suites)
}
