// How input is read, and why it may be refused.
import json { Json }
import ./names { Business, ClauseId, LeaseId, SuiteId }

// `place` says where the fault is, as in "leases.acme.suites". It's empty for a whole document.
pub data Invalid { place: Text, problem: Problem }

pub type Problem =
  | malformed(Text)
  | unknown_suite(SuiteId)
  | unknown_floor(Int)
  | unknown_business(Business)
  | unknown_lease(LeaseId)
  | unknown_clause(ClauseId)
  | exclusive_without_businesses
  | nothing_adjoins(LeaseId)
  | never_in_force
  | granted_after_it_ends
  | signed_after_it_ends
  | above_max_area(i128)

Invalid is Shown {
  fn text(self) -> Text {
    reason: Text = match @problem {
      :malformed(why) => why
      :unknown_suite(id) => "the building has no suite \"{id}\""
      :unknown_floor(floor) => "the building has no suite on floor {floor}"
      :unknown_business(name) => "\"{name}\" isn't in the building's list of businesses"
      :unknown_lease(id) => "the building has no lease \"{id}\""
      :unknown_clause(id) => "the building has no clause \"{id}\""
      :exclusive_without_businesses => "an exclusive has to name the businesses that it bars"
      :nothing_adjoins(id) => "nothing adjoins its lease \"{id}\" (see the suites' adjoins)"
      :never_in_force => "the right would end before it begins"
      :granted_after_it_ends =>
        "the right would be granted after it ends (see granted, or its lease's signed)"
      :signed_after_it_ends => "can't be after the term ends"
      :above_max_area(most) => "is more than the maximum area of {most.text().with_commas()} sq ft"
    }

    if @place.is_empty() { reason } else { "{@place}: {reason}" }
  }
}

// Unknown fields are refused, since a misspelled one would otherwise be left at its default.
pub fn decode<T: Json + Owned>(source: [u8]) -> T fails Invalid {
  json.decode_strict<T>(source) catch e {
    fail Invalid { place: e.path, problem: :malformed("{e.reason}") }
  }
}
