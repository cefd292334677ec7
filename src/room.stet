// Tells from areas alone that no block could be large enough. Growing blocks to find that out can
// take minutes, if suites have many neighbors.
part proofs/room

import ./building { Records }
import ./definitions {
  is_available, is_block, is_blocked, is_taken_by, is_vacant, is_within, total_area,
}
import ./growth { area_of, max_suites }
import ./inquiry { Inquiry }
import ./names { SuiteId }
import ./proofs/lemmas

// Returns the suites that nobody has during the term. Some right may still bar the deal there.
pub fn find_unleased(records: Records, inquiry: Inquiry) -> List<SuiteId> {
  claim never panics
  claim every suite: SuiteId {
    result.has(suite) == (records.suites.has(suite) and is_vacant(records, inquiry, suite))
  }

  var leased = Set<SuiteId>()
  for _, lease in records.leases {
    invariant every suite: SuiteId {
      leased.has(suite) == any id, other in records.leases {
        not _rest.has(id) and is_taken_by(other, inquiry, suite)
      }
    }

    if lease.term.overlaps(inquiry.term) { leased.add_all(lease.suites) }
  }

  records.suites.keys().filter(suite => not leased.has(suite))
}

// Says whether even the six largest of these suites have too little area together. They have to
// include every suite that the deal could have.
pub fn is_too_small(records: Records, inquiry: Inquiry, suites: [SuiteId]) -> Bool {
  proved require every suite in suites { records.suites.has(suite) }
  proved require every suite: SuiteId {
    if is_available(records, inquiry, suite) { suites.has(suite) }
  }

  claim never panics
  claim every block: List<SuiteId> {
    if result and is_block(records, block) { is_blocked(records, inquiry, block) }
  }

  ranked = suites.sorted_by(suite => -records.suites[suite].area)
  largest = ranked.first_items(max_suites)
  prove every block: List<SuiteId> {
    if is_block(records, block) and not is_blocked(records, inquiry, block) {
      total_area(records, block) <= total_area(records, largest)
    }
  } by {
    lemmas.blocked_suite_by_suite(records, inquiry, block)
    the_first_are_largest(records, ranked, max_suites, block)
  }

  area_of(records, largest) < inquiry.area
}
