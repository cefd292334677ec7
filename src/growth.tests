import ./tests/helpers { suite_names }
import ./tests/samples {
  empty_building, example_inquiry, example_records, example_with_package, in_a_row,
}
import ./vacancy { survey }

// By default, no block is ever large enough.
fn grown(on_file: Records, area: Int = 99_000) -> List<Text> {
  inquiry = Inquiry { ..example_inquiry(), area }
  blocks = grow(on_file, inquiry, none, survey(on_file, inquiry))
  blocks.map(block => suite_names(block, "+")).sorted()
}

test "a block's suites hang together, and are named in the order of the records" {
  expect grown(in_a_row("C B A")) == ["A", "B", "B+A", "C", "C+B", "C+B+A"]
}

test "a block that can be put together in several ways is made once" {
  ring = empty_building([("A", "B"), ("B", "C"), ("C", "A")])
  expect grown(ring) == ["A", "A+B", "A+B+C", "A+C", "B", "B+C", "C"]
}

test "a suite that lists itself as adjoining isn't counted twice" {
  expect grown(empty_building([("A", "A")])) == ["A"]
}

test "a block can't be joined through a suite that's leased" {
  var on_file = example_records()
  on_file.suites["201"].adjoins.add("301")
  expect grown(on_file) == ["201", "302", "402"]
}

test "a block has up to six suites" {
  blocks = grown(in_a_row("G F E D C B A"))
  expect blocks.size == 7 + 6 + 5 + 4 + 3 + 2 and blocks.has("G+F+E+D+C+B")
}

test "nothing is added to a block that's large enough, if it can't save a step" {
  expect grown(in_a_row("A B C"), 2000) == ["A", "A+B", "B", "B+C", "C"]
  expect grown(example_with_package(), 1000) == ["201", "302", "302+303", "303", "402"]
}
