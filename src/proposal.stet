// A deal for particular suites, which is what `rights.check` takes.
import ./deal { Deal }
import ./names { SuiteIds }

pub type Proposal = Deal<SuiteIds>
