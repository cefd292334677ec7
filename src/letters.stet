// Groups the offers that are owed into letters, each of which goes to one tenant.
import ./definitions { are_letters_of, is_by_seniority, keeps_seniority, splits_only_for_seniority }
import ./names { Tenant }
import ./report { Finding }

// A letter has the positions of its offers, in their order.
pub type Letter = List<Int>

// Takes offers in order of seniority, and returns the letters in the order that they go out. A
// tenant gets a further letter only for a right that would otherwise pass a more senior one.
pub fn group(offers: [Finding]) -> List<Letter> {
  claim never panics
  claim are_letters_of(result, offers)
  claim if is_by_seniority(offers) { keeps_seniority(result, offers) }
  claim splits_only_for_seniority(result, offers)

  var letters = List<Letter>(), latest = Map<read Tenant, Int>()
  for at, offer in offers {
    invariant are_letters_of(letters, offers[..at])
    invariant every holder, number in latest {
      0 <= number < letters.size and offers[letters[number][0]].holder == holder
    }

    invariant every number, letter in letters {
      latest.get(offers[letter[0]].holder) is some(last) and number <= last
    }

    invariant if is_by_seniority(offers) { keeps_seniority(letters, offers) }
    invariant splits_only_for_seniority(letters, offers)

    if latest.get(offer.holder) is some(number) and not would_jump(offers, letters, number, offer) {
      letters[number].push(at)
    } else {
      latest[offer.holder] = letters.size
      letters.push([at])
    }
  }

  letters
}

// Says whether the offer would pass a more senior right by joining this letter. Of the rights that
// it would pass, the first in the next letter is the most senior.
fn would_jump(offers: [Finding], letters: [Letter], number: Int, offer: Finding) -> Bool {
  letters.get(number + 1) is some(next) and offers[next[0]].granted < offer.granted
}
