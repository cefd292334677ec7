// The library's example. Run it with `stet run examples/library.stet`.
import /src/building { Building }
import /src/inquiry { Inquiry }
import /src/names { SuiteId }
import /src/proposal { Proposal }
import /src/rights
import /src/search

const building_file: [u8] = embed "building.json"
const deal_file: [u8] = embed "deal.json"

fn who_to_ask(building_json: [u8], deal_json: [u8]) -> List<Text> {
  report = rights.check(Building.from_json(building_json), Proposal.from_json(deal_json))
  report.offers.map(offer => Text(offer.holder))
}

fn where_to_go(building_json: [u8], deal_json: [u8]) -> List<List<SuiteId>> {
  inquiry = Inquiry.from_json(deal_json)  // This is a proposal that may leave out its suites.
  listing = search.find(Building.from_json(building_json), inquiry, max_area: 2500)
  listing.blocks.map(block => block.suites)
}

fn main() {
  Console.print("Offers go to: {who_to_ask(building_file, deal_file).join(", ")}")
  for suites in where_to_go(building_file, deal_file) {
    Console.print("Could go in: {suites.map(id => Text(id)).join(", ")}")
  }
}
