import ./tests/samples { day, days, example_inquiry, example_records, example_waiving }

fn owed_in(on_file: Records, block: [SuiteId]) -> List<ClauseId> {
  vacancies = survey(on_file, example_inquiry())
  owed = clauses_owed(vacancies, block)
  expect steps_owed(vacancies, block).keys() == owed.keys()
  owed.map((position, _) => copy on_file.clauses.key_at(position))
}

test "a suite that's leased, or barred by a right that isn't waived, is no vacancy" {
  expect survey(example_records(), example_inquiry()).keys() == ["201", "302", "402"]
  waived = example_waiving([("W-1", "acme-12", "302 303")])
  expect survey(waived, example_inquiry()).keys() == ["201", "302", "303", "402"]
}

test "a suite is a vacancy from the day after its lease ends" {
  next = Inquiry { ..example_inquiry(), term: days("2032-06-01", "2035-12-31") }
  expect survey(example_records(), next).has("401")
  early = Inquiry { ..next, term: days("2032-05-31", "2035-12-31") }
  expect not survey(example_records(), early).has("401")
}

test "a suite's neighbors are those that it lists, and those that list it" {
  expect survey(example_records(), example_inquiry())["302"].neighbors == ["301", "303"]
}

test "a clause is owed once, however many of a block's suites it covers" {
  on_file = example_waiving([("W-1", "acme-12", "302 303")])
  expect owed_in(on_file, ["201"]) == []
  expect owed_in(on_file, ["402"]) == ["birch-7", "birch-9"]
  expect owed_in(on_file, ["302", "303"]) == ["birch-7", "acme-14"]
}

test "suites that were turned down together are free of the offer only together" {
  on_file = example_waiving([("W-1", "acme-12", "302 303"), ("W-3", "birch-7", "302 303")])
  expect owed_in(on_file, ["303"]) == ["birch-7"]
  expect owed_in(on_file, ["302", "303"]) == ["acme-14"]
  expect owed_in(on_file, ["302", "303", "402"]) == ["acme-14", "birch-7", "birch-9"]
}

test "a consent counts suite by suite" {
  expect owed_in(example_waiving([("W-2", "birch-9", "201 402")]), ["402"]) == ["birch-7"]
}

test "a package that was turned down for other dates frees nothing" {
  var on_file = example_waiving([("W-1", "acme-12", "302 303"), ("W-3", "birch-7", "302 303")])
  on_file.waivers["W-3"].term.through = day("2032-04-01")
  expect owed_in(on_file, ["302", "303"]) == ["birch-7", "acme-14"]
}

test "a package that was turned down by another holder, or under another right, frees nothing" {
  var on_file = example_waiving([("W-1", "acme-12", "302 303"), ("W-3", "birch-7", "302 303")])
  sound = on_file.waivers["W-3"]
  on_file.waivers["W-3"] =
    each(Waiver { ..sound, holder: "Elm Bank" }, Waiver { ..sound, right: :first_refusal })
  expect owed_in(on_file, ["302", "303"]) == ["birch-7", "acme-14"]
}
