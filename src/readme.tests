// The library example in README.md, as it's written there.
import ./building { Building }
import ./proposal { Proposal }
import ./rights
import ./samples { example_building, example_deal }

fn who_to_ask(building_json: [u8], deal_json: [u8]) -> List<Text> {
  report = rights.check(Building.from_json(building_json), Proposal.from_json(deal_json))
  report.offers.map(offer => Text(offer.holder))
}

test "the example lists the holders in order" {
  expect who_to_ask(example_building, example_deal) == ["Acme Legal", "Birch Software"]
}

test "damaged records are refused or checked, and never crash" (position: u16, new_byte: u8?) {
  var damaged = copy example_building
  index = Int(position) % damaged.size
  if new_byte is some(byte) { damaged[index] = byte } else { damaged.truncate(index) }
  _ = who_to_ask(damaged, example_deal) catch _ { return }
}
