import ./names { ClauseId }
import ./tests/samples { day, days }

// Makes an offer of each word, such as "A1" for a right that was granted to A in 2021.
fn offers_of(words: Str) -> List<Finding> {
  words.words().map(word => Finding {
    clause: ClauseId(word),
    holder: Tenant(word[..1]),
    right: :first_offer,
    suites: ["302"],
    granted: day("202{word[1..]}-01-01"),
    term: days("2020-01-01", "2040-12-31"),
  })
}

fn grouped(words: Str) -> Text {
  offers = offers_of(words)
  group(offers).map(letter => letter.map(at => Text(offers[at].clause)).join(" ")).join(", ")
}

test "a tenant's rights share a letter" {
  expect grouped("") == ""
  expect grouped("A1 B2") == "A1, B2"
  expect grouped("A1 A2 A3 B4 B4") == "A1 A2 A3, B4 B4"
}

test "names are compared exactly" { expect grouped("A1 a1") == "A1, a1" }

test "a right passes others of its own day to join its tenant's letter" {
  expect grouped("A1 B1 C1 B1 A1") == "A1 A1, B1 B1, C1"
  expect grouped("A1 B2 A2 B3") == "A1 A2, B2 B3"
}

test "a right never passes a more senior one" {
  expect grouped("A1 B2 A3") == "A1, B2, A3"
  expect grouped("A1 B1 A2") == "A1, B1, A2"
  expect grouped("A1 B2 C3 B3 A3") == "A1, B2 B3, C3, A3"
}

test "later rights join a tenant's further letter" {
  expect grouped("A1 A1 B2 A3 C4 A4") == "A1 A1, B2, A3 A4, C4"
}

// This slow model tries each of the tenant's letters from the top, and keeps the first choice that
// leaves the whole list in order of seniority.
fn model(offers: [Finding]) -> List<Letter> {
  var letters = List<Letter>()
  for at, offer in offers {
    var choices = List<List<Letter>>()
    for number, letter in letters {
      if offers[letter[0]].holder != offer.holder { continue }
      var joined = letters
      joined[number].push(at)
      choices.push(joined)
    }

    letters = choices.first_where(
      choice => choice.flat_map(letter => letter.map(other => offers[other].granted)).is_sorted()
    ) else letters + [[at]]
  }

  letters
}

type Small = Int where 0 <= it <= 3

test "grouping matches the model" (rights: List<(Small, Small)>) {
  words = rights
    .sorted_by(((_, year)) => year)
    .map(((holder, year)) => "{["A", "B", "C", "D"][holder]}{year}")
  offers = offers_of(words.join(" "))
  expect group(offers) == model(offers)
}
