import ./building { Records }
import ./samples { empty_building, example_inquiry, example_records, in_a_row }
import ./vacancy { survey }

fn grown(on_file: Records, is_worth_growing: fn([SuiteId]) -> Bool) -> List<Text> {
  blocks = grow(on_file.suites, survey(on_file, example_inquiry()), is_worth_growing)
  blocks.map(block => block.map(id => Text(id)).join("+")).sorted()
}

test "a block's suites hang together, and are named in the order of the records" {
  expect grown(in_a_row("C B A"), _ => true) == ["A", "B", "B+A", "C", "C+B", "C+B+A"]
}

test "a block that can be put together in several ways is made once" {
  ring = empty_building([("A", "B"), ("B", "C"), ("C", "A")])
  expect grown(ring, _ => true) == ["A", "A+B", "A+B+C", "A+C", "B", "B+C", "C"]
}

test "a suite that lists itself as adjoining isn't counted twice" {
  expect grown(empty_building([("A", "A")]), _ => true) == ["A"]
}

test "a block can't be joined through a suite that's leased" {
  var on_file = example_records()
  on_file.suites["201"].adjoins.add("301")
  expect grown(on_file, _ => true) == ["201", "302", "402"]
}

test "a block has up to six suites" {
  blocks = grown(in_a_row("G F E D C B A"), _ => true)
  expect blocks.size == 7 + 6 + 5 + 4 + 3 + 2 and blocks.has("G+F+E+D+C+B")
}

test "nothing is added to a block that isn't worth growing" {
  expect grown(in_a_row("A B C"), block => block == ["A"]) == ["A", "A+B", "B", "C"]
}
