// What a search finds.
import json { Json }
import ./names { SuiteId }
import ./report { Finding, Verdict }

pub data Listing is Json { blocks: List<Block> }  // Best first.

// Each block has a line of its own. Indenting them as a report is would double the size and the
// time, and a large building can have hundreds of thousands.
pub fn Listing.to_json(self) -> Text {
  var text = "\{\"blocks\": ["
  for index, block in @blocks {
    text.add(if index == 0 { "\n  " } else { ",\n  " })
    json.encode_to(block, edit text)
  }

  text.add(if @blocks.is_empty() { "]}\n" } else { "\n]}\n" })
  text
}

// Adjoining suites where the deal could go, with what a check of the deal there would report.
pub data Block is Json {
  suites: List<SuiteId>,  // In the order of the building's records.
  floors: List<Int>,      // Each once, lowest first.
  area: TotalArea,
  verdict: Verdict,
  consents_needed: List<Finding>,
  offers: List<Finding>,
}

// The sum of several areas may not fit in an Int.
pub data TotalArea { square_feet: i128 }

// JSON would put a bare i128 in quotes, unlike every other area.
pub TotalArea is StandIn {
  fn stand_in(self) -> json.Number {
    json.Number.of("{@square_feet}") else panic("an integer is a JSON number")
  }

  fn from_stand_in(take number: json.Number) -> TotalArea? {
    square_feet = i128.parse(number.source) catch _ { return none }
    TotalArea { square_feet }
  }
}
