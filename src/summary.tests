// Reads the printed text back, for reports of any shape. tests/wording.tests has the exact wording.
import json
import time { Date }
import ./building { Building }
import ./clause { Clause, Space }
import ./lease { Lease }
import ./names { ClauseId, LeaseId, Tenant }
import ./rights
import ./tests/helpers { suite_names }
import ./tests/samples
import ./search

// Returns the indented lines below a heading, or none of them if it isn't printed.
fn lines_under(heading: Str, text: Str) -> List<Text> {
  var lines = List<Text>(), is_inside = false
  for line in text.lines() {
    if line.strip_prefix("  ") is some(item) {
      if is_inside { lines.push(item) }
    } else {
      is_inside = line.starts_with(heading)
    }
  }

  lines
}

// Expects one line for each item, in order, which mentions all of that item's facts.
fn expect_lines<T>(lines: [Text], items: [T], facts_of: fn(T) -> List<Text>) {
  expect lines.size == items.size
  for index, item in items {
    for fact in facts_of(item) {
      expect lines[index].contains(printf.replace_control_chars(fact))
    }
  }
}

fn right_facts(finding: Finding) -> List<Text> {
  [
    suite_names(finding.suites, ", "),
    "clause {finding.clause}",
    "{finding.term.from} to {finding.term.through}",
  ]
}

fn finding_facts(finding: Finding) -> List<Text> {
  right_facts(finding) + ["{finding.holder}: {finding.right.title}"]
}

test "whatever the verdict, all that's in the way is printed under its heading" (
  proposal: Proposal,
  report: Report,
) {
  text = describe(proposal, report)
  expect text.starts_with("{report.verdict.name.upper_ascii()}: ")

  var space = lines_under("The space isn't available", text)
  if report.missing_area > 0 {
    expect space.pop() == "It's {report.missing_area.with_commas()} sq ft too small"
  }

  expect_lines(space, report.occupied, held => [
    "{held.tenant} has",
    suite_names(held.suites, ", "),
    "lease {held.lease}",
    "{held.term}",
  ])
  expect_lines(lines_under("Waivers needed", text), report.waivers_needed, finding_facts)
  expect_lines(lines_under("Consents needed", text), report.consents_needed, finding_facts)

  offers = lines_under("Offers to make first", text)
  expect offers.size == 2 * report.offers.size
  var row = 0
  for index, letter in letters.group(report.offers) {
    for place, at in letter {
      offer = report.offers[at]
      lead = if place == 0 { "{index + 1}. {offer.holder}:" } else { "   and" }
      expect offers[row].starts_with(printf.replace_control_chars("{lead} {offer.right.title} on "))
      expect_lines([offers[row]], [offer], right_facts)
      expect offers[row + 1].starts_with("   granted {offer.granted}")
      row += 2
    }
  }
}

test "whatever the verdict, every waiver and suggestion is printed under its heading" (
  proposal: Proposal,
  report: Report,
) {
  text = describe(proposal, report)
  expect_lines(lines_under("Already waived", text), report.waivers_used, used => [
    "{used.holder}: clause {used.clause}",
    suite_names(used.suites, ", "),
    "waiver {used.waiver}",
  ])
  expect_lines(lines_under("Waivers that don't count", text), report.outdated_waivers, id => [
    "{id}",
  ])
  expect_lines(
    lines_under("Other suites that would be clear", text),
    report.alternatives,
    other => ["{other.suite}: floor {other.floor}, {other.area.with_commas()} sq ft"],
  )
  expect text.ends_with("\nNo other suite would be clear by itself.\n")
    == report.alternatives.is_empty()
}

test "each run of tenants with one grant day is marked as a tie, from its second offer on" (
  finding: Finding,
) {
  // These are the numbers of offers that were granted in three successive years.
  runs = [each(0..=3), each(0..=3), each(0..=3)]
  var offers = List<Finding>(), expected = List<Bool>()
  for year, count in runs {
    for place in 0..count {
      holder = Tenant("T{offers.size}")
      offers.push(Finding { ..finding, holder, granted: samples.day("{2020 + year}-06-01") })
      expected.push(place > 0)
    }
  }

  grant_lines = offer_lines(offers).filter(line => line.starts_with("   granted"))
  expect grant_lines.map(line => line.ends_with("so confirm their order")) == expected
}

type Few = Int where 1 <= it <= 3

// This goes by the text alone, as the leasing team would, and doesn't call the grouping.
test "each right is printed once, under its own tenant, and never ahead of a more senior one" (
  rights: List<(Few, Few)>,
) {
  var unseen = List<Finding>()
  for at, (holder, year) in rights.sorted_by(((_, year)) => year) {
    unseen.push(Finding {
      clause: ClauseId("C{at}"),
      holder: Tenant("T{holder}"),
      right: :first_offer,
      suites: [SuiteId("S{at}")],
      granted: samples.day("{2020 + year}-06-01"),
      term: samples.days("2025-01-01", "{2030 + at}-12-31"),
    })
  }

  var count = 0, addressee = "", above: Finding? = none
  for pair in offer_lines(unseen).chunks(2) {
    var right = Text(pair[0].trim_prefix("   and "))
    if pair[0].strip_prefix("{count + 1}. ") is some(entry) {
      (name, some(rest)) = entry.cut_text(": ") else panic("an entry names its tenant")
      expect name != addressee
      count += 1
      addressee = name
      right = rest
    }

    at = unseen.find_where(
      owed => right
        == "right of first offer on suite {owed.suites[0]} (clause {owed.clause}, in force {owed.term})"
    ) else panic("no such right is left: {right}")
    offer = unseen.remove(at)
    expect Text(offer.holder) == addressee
    expect unseen.all(later => offer.granted <= later.granted)
    is_tied =
      above is some(other) and other.granted == offer.granted and other.holder != offer.holder
    tie = if is_tied { ", the same day as the one above, so confirm their order" } else { "" }
    expect pair[1] == "   granted {offer.granted}{tie}"
    above = offer
  }

  expect unseen.is_empty()
}

// Rewrites a printed report's numbered offers as --find would show them.
fn in_brief(report: Str) -> Text {
  var entries = List<Text>()
  for pair in lines_under("Offers to make first", report).chunks(2) {
    clause = (pair[0].cut_text("(clause ").1 else panic("no clause is named")).cut(',').0
    if pair[0].starts_with("   and ") {
      entry = entries.pop() else panic("no entry is above")
      entries.push("{entry.trim_suffix(")")}, {clause})")
    } else {
      name = (pair[0].cut_text(". ").1 else panic("no number is given")).cut(':').0
      entries.push("{name} ({clause})")
    }
  }

  entries.join(", ")
}

test "--find groups each block's offers as the report for that block does" (
  promises: List<(Few, Few, Few?)>,
  suites_needed: Few,
) {
  var on_file = samples.in_a_row("1 2 3 annex")
  term = samples.days("2020-01-01", "2040-12-31")
  for at, (holder, year, suite) in promises {
    // The ids don't sort as the records do.
    id = "C{promises.size - at}"
    signed = samples.day("{2020 + year}-06-01")
    on_file.leases[LeaseId(id)] = Lease {
      tenant: Tenant("T{holder}"),
      suites: Set.of(["annex"]),
      signed,
      term,
    }

    space: Space = if suite is some(only) {
      :suites(Set.of([SuiteId("{only}")]))
    } else {
      :building
    }

    on_file.clauses[ClauseId(id)] = Clause { lease: LeaseId(id), right: :first_offer, space }
  }

  building = Building.new(on_file)
  inquiry = Inquiry { ..samples.example_inquiry(), area: 1000 * suites_needed }
  blocks = search.find(building, inquiry).blocks
  expect not blocks.is_empty()
  for block in blocks {
    moved = inquiry.moved_to(Set.of(block.suites))
    offers = in_brief(describe(moved, rights.check(building, moved)))
    lines = describe_listing(inquiry, none, Listing { blocks: [block] }).lines()
    expect (lines.get(3) else "") == if offers.is_empty() { "" } else { "   Offers: {offers}" }
  }
}

// A wrong but possible date can't be refused, so the reader has to be able to see it.
test "the first line shows every date that the proposal gives" (
  proposal: Proposal,
  report: Report,
) {
  first_line = Text(describe(proposal, report).lines()[0])
  for piece in json.encode(proposal).split('"') {
    if Date.read(piece) is not none { expect first_line.contains(piece) }
  }
}

// Returns the text in a field of a deal, with a list's items in their order.
fn wording(value: json.Node) -> List<Text> {
  match value.value() {
    :text(text) => [Text(text)]
    :list(_) => [value.items().map(item => item.text()).join(", ")]
    :object(_) => value.entries().map(member => member.value.text())
    else => []
  }
}

// Any name may be wrong but possible, too. This covers fields that are added later.
test "the first line of a report or a list shows every name that the deal was checked by" (
  proposal: Proposal,
  report: Report,
) {
  of_report = Text(describe(proposal, report).lines()[0])
  source = json.encode(proposal)
  listing = Listing { blocks: [] }
  of_list = Text(describe_listing(Inquiry.from_json(source), none, listing).lines()[0])
  document = json.parse(source)
  for field in document.root().entries() {
    for fact in wording(field.value) {
      shown = printf.replace_control_chars(fact)
      expect of_report.contains(shown)
      if field.name != "suites" { expect of_list.contains(shown) }
    }
  }
}
