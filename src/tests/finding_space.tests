// Which blocks a search lists, and in what order. ../main.tests has --find's options.
import json
import server/scenarios { CommandResult, run_command }
import ../building { Building, Records }
import ../input { Invalid }
import ../inquiry { Inquiry }
import ../layout { Suite }
import ../listing { Block, Listing }
import ../main { printed_list, with_inquiry }
import ../names { SuiteId }
import ../proposal { Proposal }
import ../search
import ./helpers { clause_ids, report_for, suggested, suite_names }
import ./samples {
  example_in, example_inquiry, example_records, example_waiving, example_with_package, in_a_row,
}

fn blocks_for(take on_file: Records, area: Int, max_area: i128? = none) -> List<Block> {
  search.find(Building.new(on_file), Inquiry { ..example_inquiry(), area }, max_area).blocks
}

// Returns each block's suites, followed by the clauses of its consents and then of its offers.
fn outline(blocks: [Block]) -> List<Text> {
  blocks.map(block => {
    steps = clause_ids(block.consents_needed + block.offers)
    Text("{suite_names(block.suites, "+")} {steps}".trim_end())
  })
}

const only_402 = "402 birch-9 birch-7"
const only_302 = "302 acme-14 birch-7"

test "the fewest steps come first, and then the smallest area" {
  blocks = blocks_for(example_records(), 2000)
  expect outline(blocks) == ["201", only_402, only_302]
  expect blocks.map(block => block.verdict) == [:clear, :conditional, :conditional]
}

test "the suites that an inquiry names don't affect the list" {
  building = Building.new(example_records())
  named = Inquiry { ..example_inquiry(), suites: Set.of([SuiteId(each("201", "302", "401"))]) }
  expect search.find(building, named) == search.find(building, example_inquiry())
}

test "adjoining suites make up the area, unless one of them is barred" {
  expect blocks_for(example_records(), 4000).is_empty()
  [block] = blocks_for(example_waiving([("W-1", "acme-12", "302 303")]), 4000) else panic("not one")
  expect block.suites == ["302", "303"] and block.floors == [3] and block.area.square_feet == 4200
  expect block.offers.map(offer => "{offer.clause} {suite_names(offer.suites, "+")}")
    == ["acme-14 302", "birch-7 302+303"]
}

test "a larger block stays if it's clear only as a whole, up to the maximum area" {
  all: List<Text> = ["201", "302+303", only_402, only_302]
  expect outline(blocks_for(example_with_package(), 2000)) == all
  expect outline(blocks_for(example_with_package(), 2000, 4200)) == all
  expect outline(blocks_for(example_with_package(), 2000, 4199)) == ["201", only_402, only_302]
  expect outline(blocks_for(example_with_package(), 2000, 2999)) == [only_402, only_302]
}

test "a clear block is padding if a part of it is clear too" {
  on_file = example_waiving([
    ("W-1", "acme-12", "302 303"),
    ("W-2", "acme-14", "302"),
    ("W-3", "birch-7", "302"),
    ("W-4", "birch-7", "303"),
  ])
  expect outline(blocks_for(on_file, 2000)) == ["302", "201", only_402]
}

test "a larger block stays if it saves even one step" {
  on_file = example_waiving([("W-1", "acme-12", "302 303"), ("W-3", "birch-7", "302 303")])
  expect outline(blocks_for(on_file, 2000)) == ["201", "302+303 acme-14", only_402, only_302]
}

test "a block may span floors, but can't be joined through a leased suite" {
  var on_file = example_records()
  on_file.suites["402"].adjoins.add("303")
  on_file.suites["201"].adjoins.add("301")
  building = Building.new(on_file)
  firm = Inquiry { ..example_inquiry(), businesses: Set.of(["accounting"]) }
  expect outline(search.find(building, Inquiry { ..firm, area: 4000 }).blocks)
    == ["303+402 birch-9 birch-7", "302+303 acme-14 birch-7"]
  blocks = search.find(building, Inquiry { ..firm, area: 5000 }).blocks
  expect outline(blocks) == ["302+303+402 birch-9 acme-14 birch-7"]
  expect blocks[0].floors == [3, 4] and blocks[0].area.square_feet == 6400
  expect search.find(building, Inquiry { ..firm, area: 6401 }).blocks.is_empty()
}

test "a block has up to six suites, and ties go by the order of the records" {
  expect outline(blocks_for(in_a_row("G F E D C B A"), 6000)) == ["G+F+E+D+C+B", "F+E+D+C+B+A"]
  expect blocks_for(in_a_row("G F E D C B A"), 6001).is_empty()
}

test "the six largest suites are found with no area to spare, wherever they're recorded" {
  var on_file = in_a_row("A B C D E F G H")
  on_file.suites["A"].area = 1
  on_file.suites["H"].area = 999
  on_file.suites["G"].area = 30_000
  expect outline(blocks_for(on_file, 35_000)) == ["B+C+D+E+F+G"]
  expect blocks_for(on_file, 35_001).is_empty()
}

test "of two blocks with one area, the one with fewer suites comes first" {
  var on_file = in_a_row("A B")
  on_file.suites["C"] = Suite { floor: 1, area: 2000 }
  expect outline(blocks_for(on_file, 2000)) == ["C", "A+B"]
}

test "the maximum area can't be less than the area that's needed" {
  expect blocks_for(example_records(), 2200, 2199) fails Invalid {
    place: "area",
    problem: :above_max_area(2199),
  }

  expect outline(blocks_for(example_records(), 2200, 2200)) == [only_402]
}

test "a building with no suites has no blocks" { expect blocks_for(in_a_row(""), 1).is_empty() }

test "huge areas add up exactly, and are numbers in JSON" {
  var on_file = in_a_row("A B")
  for _, edit suite in on_file.suites { suite.area = Int.max_value() - 1 }
  listing = Listing { blocks: blocks_for(on_file, Int.max_value()) }
  expect json.encode(listing).contains(`"area":18446744073709551612,`)
  expect json.decode_strict<Listing>(json.encode(listing)) == listing
}

test "--find names each of a block's floors once, lowest first" with scenarios {
  var on_file = in_a_row("C B A")
  on_file.suites["C"].floor = 10
  on_file.suites["B"].floor = 9
  on_file.suites["A"].floor = 10
  with_inquiry(on_file, 3000, () => {
    stdout = printed_list("at least 3,000", "1. CLEAR: suites C, B, A, floors 9, 10, 3,000 sq ft")
    expect run_command("building deal --find") == CommandResult { stdout }
  })
}

test "a suite may have any name, on any floor" with scenarios {
  var on_file = example_records()
  on_file.suites["?"] = Suite { floor: -1, area: 1500, adjoins: Set.of(["L"]) }
  on_file.suites["L"] = Suite { floor: 0, area: 2500 }
  with_inquiry(on_file, 4000, () => {
    stdout = printed_list("at least 4,000", "1. CLEAR: suites ?, L, floors -1, 0, 4,000 sq ft")
    expect run_command("building deal --find") == CommandResult { stdout }
  })

  expect suggested(report_for(on_file, Proposal { ..example_in(["302"]), area: 1500 })) == "? L 201"
}
