// The other suites that a report suggests. waivers.tests has how a waiver affects them.
import ../clause { Clause }
import ../proposal { Proposal }
import ./helpers { report_for, suggested }
import ./samples { no_law_firms, records, records_with, sample_in }

test "the other suites that are vacant and large enough are suggested, smallest first" {
  expect suggested(report_for(records(), sample_in(["301"]))) == "303 302 402 201"
  expect suggested(report_for(records(), Proposal { ..sample_in(["302"]), area: 2500 }))
    == "402 201"
}

test "a suite that would be blocked or conditional isn't suggested" {
  next_door = Clause { lease: "birch", right: :first_refusal, space: :adjoining }
  expect suggested(report_for(records_with([no_law_firms(), next_door]), sample_in(["302"])))
    == "201"
}
