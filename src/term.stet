// The days on which a lease or a right is in force.
import json { Json }
import time { Date }

// Both days are included, as they are in a lease.
pub data Term is Json { from: Date, through: Date }
  where from <= through, "can't end before it begins"

Term is Shown {
  fn text(self) -> Text { "{@from} to {@through}" }
}

pub fn Term.includes(self, day: Date) -> Bool { @from <= day <= @through }

pub fn Term.overlaps(self, other: Term) -> Bool {
  // One shared day is enough, wherever it falls in either term.
  claim result == any day: Date { @includes(day) and other.includes(day) }

  @includes(other.from) or other.includes(@from)
}
