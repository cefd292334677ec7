// Variations on the building and the deal in examples/.
import ./input { Invalid }
import ./tests/helpers { offers_owed, report_for }
import ./tests/samples { example_in, example_records, example_waiving }

test "a right on adjoining space is refused until one suite or the other lists its neighbor" {
  var on_file = example_waiving([("W-3", "birch-7", "302")])
  on_file.suites["301"].adjoins = Set()
  expect report_for(on_file, example_in(["302"])) fails Invalid { place: "clauses.acme-14", .. }

  on_file.suites["302"].adjoins = Set.of(["301", "303"])
  report = report_for(on_file, example_in(["302"]))
  expect report.verdict == :conditional and offers_owed(report) == ["acme-14 on 302"]
}

test "a right on adjoining space is refused if its lease's suites adjoin only each other" {
  var on_file = example_records()
  on_file.leases["acme"].suites = Set.of(["301", "302", "303"])
  expect report_for(on_file, example_in(["302"])) fails Invalid { place: "clauses.acme-14", .. }
}
