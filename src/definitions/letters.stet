// How offers may be grouped into letters.
part of definitions

// Each letter lists some of one tenant's offers by their positions, in order. Every offer is in
// exactly one letter, and the letters are in the order of their first offers.
pub spec fn are_letters_of(letters: [List<Int>], offers: [Finding]) -> Bool {
  (every letter in letters { is_one_tenants(letter, offers) })
    and (every at in 0..offers.size {
      any letter in letters { letter.has(at) }
    })
    and every i in 0..letters.size {
      every j in 0..i {
        letters[j][0] < letters[i][0] and every at in letters[j] { not letters[i].has(at) }
      }
    }
}

spec fn is_one_tenants(letter: [Int], offers: [Finding]) -> Bool {
  letter.size > 0
    and (every at in letter { 0 <= at < offers.size })
    and (every at in letter { offers[at].holder == offers[letter[0]].holder })
    and every i in 0..letter.size {
      every j in 0..i { letter[j] < letter[i] }
    }
}

// No right is in a letter that goes out before that of a right which was granted earlier.
pub spec fn keeps_seniority(letters: [List<Int>], offers: [Finding]) -> Bool {
  every i in 0..letters.size {
    every j in 0..i {
      every ahead in letters[j] {
        every behind in letters[i] { offers[ahead].granted <= offers[behind].granted }
      }
    }
  }
}

// Between any two letters to one tenant is another tenant's, with a right that's senior to the
// second of them.
pub spec fn splits_only_for_seniority(letters: [List<Int>], offers: [Finding]) -> Bool {
  every i in 0..letters.size {
    every j in 0..i {
      first = offers[letters[i][0]]
      if offers[letters[j][0]].holder == first.holder {
        any k in j + 1..i {
          between = offers[letters[k][0]]
          between.holder != first.holder and between.granted < first.granted
        }
      }
    }
  }
}
