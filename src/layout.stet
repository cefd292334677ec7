// A building's suites, and where they lie in relation to each other.
import json { Json }
import ./names { SuiteId }

pub type SquareFeet = Int where it >= 1

// Two suites adjoin if either one lists the other. They can be on different floors.
pub data Suite is Json { floor: Int, area: SquareFeet, adjoins: Set<SuiteId> = Set() }

pub type Layout = Map<SuiteId, Suite>
