// A field that's misspelled, missing or null is refused in either file. It would otherwise be left
// at its default, and could make a promise vanish.
import json { Json }
import server/scenarios { run_command, write_file }
import ../building { Building, Records }
import ../clause { Clause }
import ../input { Invalid }
import ../inquiry { Inquiry }
import ../main { refused_with, with_files }
import ../proposal { Proposal }
import ./samples {
  day, days, example_in, example_records, no_law_firms, records_with, sample_in, waiver_of,
}

// Returns a copy of the JSON for each place that has this field, with just that one misspelled.
fn misspellings(source: Str, field: Str) -> List<Text> {
  key = "\"{field}\":"
  pieces = source.split_text(key).map(piece => Text(piece))
  expect pieces.size > 1
  var copies = List<Text>()
  for at in 1..pieces.size {
    copies.push("{pieces[..at].join(key)}\"{field}x\":{pieces[at..].join(key)}")
  }

  copies
}

// The JSON reader escapes a name's control characters, and cuts a long one short.
fn as_shown(name: Str) -> Text {
  _ = json.decode<Map<Text, Int>>("\{{json.quote(name)}:true}") catch e { return e.path }
  panic("true isn't a number")
}

// Returns a copy of the JSON for each value in it, at any depth, with just that one made null. Each
// comes with the value's place.
fn with_each_null(node: json.Node, place: Str) -> List<(Text, Text)> {
  var parts = List<Text>(), inner = List<(Text, List<(Text, Text)>)>()
  (open, close) = if node.value() is :object(_) { ("\{", "}") } else { ("[", "]") }
  match node.value() {
    :object(_) => for member in node.entries() {
      key = "{json.quote(member.name)}:"
      name = as_shown(member.name)
      below = if place.is_empty() { name } else { "{place}.{name}" }
      inner.push((key, with_each_null(member.value, below)))
      parts.push("{key}{member.value.json()}")
    }
    :list(_) => for item in node.items() {
      inner.push(("", with_each_null(item, "{place}[{parts.size}]")))
      parts.push(item.json())
    }
    else => {}
  }

  var copies: List<(Text, Text)> = [(place, "null")]
  for at, (key, nulled) in inner {
    for (below, value) in nulled {
      changed = parts[..at] + ["{key}{value}"] + parts[at + 1..]
      copies.push((below, "{open}{changed.join(",")}{close}"))
    }
  }

  copies
}

fn expect_no_null<T: Json + Owned + Equal>(whole: T) {
  source = json.encode(whole)
  expect input.decode<T>(source) == whole
  document = json.parse(source)
  for (place, nulled) in with_each_null(document.root(), "") {
    _ = input.decode<T>(nulled) catch e {
      expect e.place == place
      continue
    }

    panic("accepted a null for {place}")
  }
}

test "any misspelled field of a building is refused" {
  var on_file = records_with([
    Clause {
      ..no_law_firms(),
      space: :floors(Set.of([3])),
      granted: day("2021-01-01"),
      from: day("2022-01-01"),
      through: day("2040-01-01"),
    },
  ])
  on_file.waivers["W1"] = waiver_of(on_file, "C1", sample_in(["302"]))
  source = json.encode(on_file)
  expect Building.from_json(source).records == on_file

  fields = """
    businesses suites leases clauses waivers floor area adjoins tenant signed term from through
    lease right space floors granted clause holder deal
    """
  for field in fields.words() {
    for misspelled in misspellings(source, field) {
      expect Building.from_json(misspelled) fails Invalid { problem: :malformed(_), .. }
    }
  }
}

test "any misspelled field of a proposal is refused" {
  signed = sample_in(["302"])
  source = json.encode(signed)
  expect Proposal.from_json(source) == signed

  for field in "deal tenant businesses area suites term from through signing".words() {
    for misspelled in misspellings(source, field) {
      expect Proposal.from_json(misspelled) fails Invalid { problem: :malformed(_), .. }
    }
  }
}

// A default would stand in for a fact about the deal. This covers fields that are added later, too.
test "a proposal that leaves out any field is refused, and the field is named" (whole: Proposal) {
  document = json.parse(json.encode(whole))
  fields = document.root().entries().list()
  for left_out in fields {
    kept = fields.filter(field => field.name != left_out.name)
    source = kept.map(field => "\"{field.name}\":{field.value.json()}").join(",")
    _ = Proposal.from_json("\{{source}}") catch e {
      expect e.place == left_out.name
      continue
    }

    panic("accepted without {left_out.name}")
  }
}

// These cover fields that are added later, too.
test "a building reads back as it's written, and is refused with a null anywhere" (whole: Records) {
  expect_no_null(whole)
}

test "a deal reads back as it's written, and is refused with a null anywhere" (
  proposal: Proposal,
  inquiry: Inquiry,
) {
  expect_no_null(proposal)
  expect_no_null(inquiry)
}

test "a right with no end needs a far date, and a null is refused" with scenarios {
  var on_file = example_records()
  on_file.leases["birch"].term = days("2022-06-01", "2026-12-31")
  on_file.clauses["birch-10"] = Clause {
    lease: "birch",
    right: :first_refusal,
    space: :suites(Set.of(["201"])),
    through: day("9999-12-31"),
  }

  with_files(on_file, example_in(["201"]), () => {
    expect run_command("building deal").exit_code == 3
    source = json.encode(on_file)
    write_file("building", source.replace(`,"through":"9999-12-31"`, ""))
    expect run_command("building deal").exit_code == 0
    write_file("building", source.replace(`"9999-12-31"`, "null"))
    expect run_command(each("building deal", "building deal --find"))
      == refused_with("building: clauses.birch-10.through: is null")
  })
}

test "a null is refused in a clause's other optional fields too" with scenarios {
  field = each("from", "granted", "businesses")
  with_files(example_records(), example_in(["302"]), () => {
    start = `"birch-7": {`
    write_file("building", samples.example_building.replace(start, "{start}\"{field}\": null, "))
    expect run_command("building deal")
      == refused_with("building: clauses.birch-7.{field}: is null")
  })
}
