// A deal that's still looking for its space, which is what `search.find` takes.
import ./deal { Deal }
import ./names { SuiteIds }

// It may have suites, so that one file serves for a check and a search. They have to be valid, but
// play no part in the search.
pub type Inquiry = Deal<SuiteIds?>
