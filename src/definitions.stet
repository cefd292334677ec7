// The terms in which the library's claims are stated. They're written from the rules in NOTES.md,
// and deliberately call none of the code that they judge.
part definitions/breaking     // When a deal breaks a clause.
part definitions/reports      // What a report has to list.
part definitions/letters      // How offers may be grouped.
part definitions/blocks       // What a search has to list.
part definitions/sound_input  // Which input has to be accepted.

import time { Date }
import ./building { Records }
import ./clause { Clause, Need, Right }
import ./deal { Deal }
import ./inquiry { Inquiry }
import ./lease { Lease }
import ./listing { Block }
import ./names { Business, ClauseId, SuiteId, Tenant, WaiverId }
import ./proposal { Proposal }
import ./report { Alternative, Finding, Occupancy, WaiverUse }
import ./term { Term }
import ./waiver { Waiver }
