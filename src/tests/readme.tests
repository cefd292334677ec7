// The library example in README.md, as it's written there.
import ../building { Building }
import ../inquiry { Inquiry }
import ../names { SuiteId }
import ../proposal { Proposal }
import ../rights
import ./samples { example_building, example_deal }
import ../search

fn who_to_ask(building_json: [u8], deal_json: [u8]) -> List<Text> {
  report = rights.check(Building.from_json(building_json), Proposal.from_json(deal_json))
  report.offers.map(offer => Text(offer.holder))
}

fn where_to_go(building_json: [u8], deal_json: [u8]) -> List<List<SuiteId>> {
  inquiry = Inquiry.from_json(deal_json)  // This is a proposal that may leave out its suites.
  listing = search.find(Building.from_json(building_json), inquiry, max_area: 2500)
  listing.blocks.map(block => block.suites)
}

test "the example lists the holders in order" {
  expect who_to_ask(example_building, example_deal) == ["Acme Legal", "Birch Software"]
}

test "the example lists the blocks, best first" {
  expect where_to_go(example_building, example_deal) == [["402"], ["302"]]
}

test "damaged records are refused or checked, and never crash" (position: u16, new_byte: u8?) {
  var damaged = copy example_building
  index = Int(position) % damaged.size
  if new_byte is some(byte) { damaged[index] = byte } else { damaged.truncate(index) }
  _ = who_to_ask(damaged, example_deal) catch _ { return }
}
