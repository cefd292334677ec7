// Words a report, or a search's listing, for the leasing team.
import printf
import ./deal { Deal }
import ./growth { max_suites }
import ./inquiry { Inquiry }
import ./letters
import ./listing { Block, Listing }
import ./names { SuiteId }
import ./proposal { Proposal }
import ./report { Alternative, Finding, Report, WaiverUse }

pub fn describe(proposal: Proposal, report: Report) -> Text {
  claim never panics

  var text = ""
  deal = deal_text(proposal)
  space = suite_list(proposal.suites.keys())
  dates = "{proposal.term}, signing {proposal.signing}"
  add_line(edit text, "{report.verdict.name.upper_ascii()}: {deal}, {space}, {dates}")
  add_section(edit text, "The space isn't available", space_lines(report))
  add_section(edit text, "Waivers needed", report.waivers_needed.map(finding_line))
  add_section(edit text, "Consents needed", report.consents_needed.map(finding_line))
  add_section(edit text, "Offers to make first, in this order", offer_lines(report.offers))
  add_section(edit text, "Already waived", report.waivers_used.map(waiver_line))
  add_section(
    edit text,
    "Waivers that don't count, as the deal or the clause has changed",
    report.outdated_waivers.map(id => Text(id)),
  )
  add_section(
    edit text,
    "Other suites that would be clear",
    report.alternatives.map(alternative_line),
  )
  if report.alternatives.is_empty() { text.add("\nNo other suite would be clear by itself.\n") }
  text
}

pub fn describe_listing(inquiry: Inquiry, max_area: i128?, listing: Listing) -> Text {
  claim never panics

  var text = ""
  deal = deal_text(inquiry)
  least = inquiry.area.with_commas()
  size = if max_area is some(most) {
    "{least} to {most.text().with_commas()}"
  } else {
    "at least {least}"
  }

  add_line(edit text, "SPACE: {deal}, {size} sq ft, {inquiry.term}, signing {inquiry.signing}")
  text.add("\n")
  for index, block in listing.blocks {
    add_line(edit text, "{index + 1}. {block_line(block)}")
    add_holders(edit text, "Consents", consent_holders(block.consents_needed))
    add_holders(edit text, "Offers", offer_holders(block.offers))
  }

  if listing.blocks.is_empty() {
    text.add("No block of up to {max_suites} adjoining suites would do.\n")
  }

  text
}

fn deal_text<S>(deal: Deal<S>) -> Text {
  "deal {deal.deal} for {deal.tenant} ({deal.businesses.map(name => Text(name)).join(", ")})"
}

fn block_line(block: Block) -> Text {
  noun = if block.floors.size == 1 { "floor" } else { "floors" }
  floors = "{noun} {block.floors.map(floor => "{floor}").join(", ")}"
  area = "{block.area.square_feet.text().with_commas()} sq ft"
  "{block.verdict.name.upper_ascii()}: {suite_list(block.suites)}, {floors}, {area}"
}

fn add_holders(edit text: Text, title: Str, holders: [Text]) {
  if holders.is_empty() { return }
  add_line(edit text, "   {title}: {holders.join(", ")}")
}

fn consent_holders(consents: [Finding]) -> List<Text> {
  consents.map(consent => "{consent.holder} ({consent.clause})")
}

fn offer_holders(offers: [Finding]) -> List<Text> {
  letters.group(offers).map(letter => {
    clauses = letter.map(at => Text(offers[at].clause))
    "{offers[letter[0]].holder} ({clauses.join(", ")})"
  })
}

fn space_lines(report: Report) -> List<Text> {
  var lines = report.occupied.map(
    held => "{held.tenant} has {suite_list(held.suites)} under lease {held.lease}, {held.term}"
  )
  if report.missing_area > 0 {
    lines.push("It's {report.missing_area.with_commas()} sq ft too small")
  }

  lines
}

fn offer_lines(offers: [Finding]) -> List<Text> {
  var lines = List<Text>(), above: read Finding? = none
  for index, letter in letters.group(offers) {
    for place, at in letter {
      offer = offers[at]
      is_tied =
        above is some(other) and other.granted == offer.granted and other.holder != offer.holder
      tie = if is_tied { ", the same day as the one above, so confirm their order" } else { "" }
      lead = if place == 0 { "{index + 1}. {offer.holder}:" } else { "   and" }
      lines.push("{lead} {right_text(offer)}")
      lines.push("   granted {offer.granted}{tie}")
      above = offer
    }
  }

  lines
}

fn finding_line(finding: Finding) -> Text { "{finding.holder}: {right_text(finding)}" }

fn right_text(finding: Finding) -> Text {
  right = "{finding.right.title} on {suite_list(finding.suites)}"
  "{right} (clause {finding.clause}, in force {finding.term})"
}

fn waiver_line(used: WaiverUse) -> Text {
  "{used.holder}: clause {used.clause} on {suite_list(used.suites)} (waiver {used.waiver})"
}

fn alternative_line(other: Alternative) -> Text {
  "{other.suite}: floor {other.floor}, {other.area.with_commas()} sq ft"
}

fn suite_list(suites: [SuiteId]) -> Text {
  noun = if suites.size == 1 { "suite" } else { "suites" }
  "{noun} {suites.map(id => Text(id)).join(", ")}"
}

// A section with no lines is left out.
fn add_section(edit text: Text, title: Str, lines: [Text]) {
  if lines.is_empty() { return }
  text.add("\n{title}:\n")
  for line in lines { add_line(edit text, "  {line}") }
}

// Control characters are replaced, so that a name can't add a line of its own to the report.
fn add_line(edit text: Text, line: Str) { text.add("{printf.replace_control_chars(line)}\n") }
