import json
import ./tests/samples { days }

test "terms that share even one day overlap" {
  year = days("2027-01-01", "2027-12-31")
  other = each(
    days("2026-01-01", "2027-01-01"),
    days("2027-12-31", "9999-12-31"),
    days("2027-06-15", "2027-06-15"),
    days("2020-01-01", "2030-01-01"),
  )

  expect year.overlaps(other) and other.overlaps(year)
}

test "a term that starts the day after another ends doesn't overlap it" {
  first = days("2027-01-01", "2027-12-31")
  second = days("2028-01-01", "2028-12-31")
  expect not first.overlaps(second) and not second.overlaps(first)
}

test "a backward term, or a day that doesn't exist, can't be read" {
  expect json.decode<Term>(`{"from":"2027-01-02","through":"2027-01-01"}`) fails json.Error { .. }
  expect json.decode<Term>(`{"from":"2027-02-29","through":"2028-01-01"}`) fails json.Error { .. }
}
