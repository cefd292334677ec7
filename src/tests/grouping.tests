// How a tenant's offers share one number, in a report and in --find's list. ../letters.tests and
// ../summary.tests try the same rule on generated offers.
import json
import server/scenarios { CommandResult, run_command }
import ../building { Records }
import ../clause { Clause }
import ../lease { Lease }
import ../listing { Listing }
import ../main { printed_list, with_files, with_inquiry }
import ../names { Tenant }
import ../report { Report }
import ./helpers { clause_ids }
import ./samples { day, days, example_in, example_records, example_waiving }

// The right is birch-8, on 302, and is recorded last.
fn with_second_right_for_birch(take on_file: Records) -> Records {
  on_file.clauses["birch-8"] = Clause {
    lease: "birch",
    right: :first_refusal,
    space: :suites(Set.of(["302"])),
  }

  on_file
}

// The example, where this tenant has leased 201, with acme-20, a first offer on the building.
fn with_first_offer_held_by(tenant: Tenant, signed: Str) -> Records {
  var on_file = example_records()
  term = days("2021-03-01", "2030-12-31")
  on_file.leases["acme-2"] = Lease { tenant, suites: Set.of(["201"]), signed: day(signed), term }
  on_file.clauses["acme-20"] = Clause { lease: "acme-2", right: :first_offer, space: :building }
  on_file
}

// Cedar's right is recorded between Birch's two, and all three were granted on the same day.
fn with_three_rights_of_one_day() -> Records {
  var on_file = example_records()
  on_file.leases["cedar"] = Lease {
    ..on_file.leases["birch"],
    tenant: "Cedar Dental",
    suites: Set.of(["201"]),
  }

  on_file.clauses["cedar-3"] = Clause { lease: "cedar", right: :first_offer, space: :building }
  with_second_right_for_birch(on_file)
}

fn printed_offers() -> Text {
  stdout = run_command("building deal").stdout
  (_, some(rest)) = stdout.cut_text("Offers to make first, in this order:\n") else return ""
  rest.cut_text("\n\n").0
}

fn offers_in_json() -> Text {
  report = json.decode_strict<Report>(run_command("building deal --json").stdout)
  clause_ids(report.offers)
}

test "a tenant's two rights share a number, and aren't tied with each other" with scenarios {
  stdout = """
    CONDITIONAL: deal D-41 for Dunn & Reyes (law), suite 302, 2027-04-01 to 2032-03-31, signing 2027-02-01

    Offers to make first, in this order:
      1. Acme Legal: right of first refusal on suite 302 (clause acme-14, in force 2029-01-01 to 2034-12-31)
         granted 2019-11-01
      2. Birch Software: right of first offer on suite 302 (clause birch-7, in force 2022-03-01 to 2032-05-31)
         granted 2022-03-01
         and right of first refusal on suite 302 (clause birch-8, in force 2022-03-01 to 2032-05-31)
         granted 2022-03-01

    Already waived:
      Acme Legal: clause acme-12 on suite 302 (waiver W-1)

    Other suites that would be clear:
      201: floor 2, 3,000 sq ft

    """
  with_files(with_second_right_for_birch(example_records()), example_in(["302"]), () => {
    expect run_command("building deal") == CommandResult { exit_code: 3, stdout }
    expect offers_in_json() == "acme-14 birch-7 birch-8"
  })
}

test "a tenant's rights share a number even if they're under different leases" with scenarios {
  offers = """
      1. Acme Legal: right of first refusal on suite 302 (clause acme-14, in force 2029-01-01 to 2034-12-31)
         granted 2019-11-01
         and right of first offer on suite 302 (clause acme-20, in force 2021-01-15 to 2030-12-31)
         granted 2021-01-15
      2. Birch Software: right of first offer on suite 302 (clause birch-7, in force 2022-03-01 to 2032-05-31)
         granted 2022-03-01
    """
  with_files(with_first_offer_held_by("Acme Legal", "2021-01-15"), example_in(["302"]), () => {
    expect printed_offers() == offers
  })
}

test "a tenant with another name has its own number" with scenarios {
  offers = """
      1. Acme Legal: right of first refusal on suite 302 (clause acme-14, in force 2029-01-01 to 2034-12-31)
         granted 2019-11-01
      2. Acme Holdings: right of first offer on suite 302 (clause acme-20, in force 2021-01-15 to 2030-12-31)
         granted 2021-01-15
      3. Birch Software: right of first offer on suite 302 (clause birch-7, in force 2022-03-01 to 2032-05-31)
         granted 2022-03-01
    """
  with_files(with_first_offer_held_by("Acme Holdings", "2021-01-15"), example_in(["302"]), () => {
    expect printed_offers() == offers
  })
}

test "a right that's a day junior to another tenant's has its own number" with scenarios {
  offers = """
      1. Acme Legal: right of first refusal on suite 302 (clause acme-14, in force 2029-01-01 to 2034-12-31)
         granted 2019-11-01
      2. Birch Software: right of first offer on suite 302 (clause birch-7, in force 2022-03-01 to 2032-05-31)
         granted 2022-03-01
      3. Acme Legal: right of first offer on suite 302 (clause acme-20, in force 2022-03-02 to 2030-12-31)
         granted 2022-03-02
    """
  with_files(with_first_offer_held_by("Acme Legal", "2022-03-02"), example_in(["302"]), () => {
    expect printed_offers() == offers
  })
}

test "a right joins its tenant's number past another tenant's of the same day" with scenarios {
  offers = """
      1. Acme Legal: right of first refusal on suite 302 (clause acme-14, in force 2029-01-01 to 2034-12-31)
         granted 2019-11-01
      2. Birch Software: right of first offer on suite 302 (clause birch-7, in force 2022-03-01 to 2032-05-31)
         granted 2022-03-01
         and right of first refusal on suite 302 (clause birch-8, in force 2022-03-01 to 2032-05-31)
         granted 2022-03-01
      3. Cedar Dental: right of first offer on suite 302 (clause cedar-3, in force 2022-03-01 to 2032-05-31)
         granted 2022-03-01, the same day as the one above, so confirm their order
    """
  with_files(with_three_rights_of_one_day(), example_in(["302"]), () => {
    expect printed_offers() == offers
    expect offers_in_json() == "acme-14 birch-7 cedar-3 birch-8"
  })
}

test "once a tenant's first right is waived, its second takes the number" with scenarios {
  offers = """
      1. Acme Legal: right of first refusal on suite 302 (clause acme-14, in force 2029-01-01 to 2034-12-31)
         granted 2019-11-01
      2. Birch Software: right of first refusal on suite 302 (clause birch-8, in force 2022-03-01 to 2032-05-31)
         granted 2022-03-01
    """
  waived = """
    Already waived:
      Acme Legal: clause acme-12 on suite 302 (waiver W-1)
      Birch Software: clause birch-7 on suite 302 (waiver W-2)
    """
  on_file = with_second_right_for_birch(example_waiving([("W-2", "birch-7", "302")]))
  with_files(on_file, example_in(["302"]), () => {
    expect printed_offers() == offers
    expect run_command("building deal").stdout.contains("\n\n{waived}\n\n")
  })
}

test "--find groups a tenant's offers, and still counts each as a step" with scenarios {
  lines = """
    1. CLEAR: suite 201, floor 2, 3,000 sq ft
    2. CONDITIONAL: suite 402, floor 4, 2,200 sq ft
       Consents: Birch Software (birch-9)
       Offers: Birch Software (birch-7)
    3. CONDITIONAL: suite 302, floor 3, 2,100 sq ft
       Offers: Acme Legal (acme-14), Birch Software (birch-7, birch-8)
    """
  var on_file = with_second_right_for_birch(example_records())
  on_file.suites["302"].area = 2100
  with_inquiry(on_file, 2000, () => {
    stdout = printed_list("at least 2,000", lines)
    expect run_command("building deal --find") == CommandResult { stdout }
  })
}

test "--find groups offers past another tenant's of the same day, but not in --json"
    with scenarios {
  with_inquiry(with_three_rights_of_one_day(), 2000, () => {
    offers = "Acme Legal (acme-14), Birch Software (birch-7, birch-8), Cedar Dental (cedar-3)"
    expect run_command("building deal --find").stdout
      .contains("suite 302, floor 3, 2,400 sq ft\n   Offers: {offers}\n")
    listing = json.decode_strict<Listing>(run_command("building deal --find --json").stdout)
    expect listing.blocks.last().map(block => clause_ids(block.offers))
      == "acme-14 birch-7 cedar-3 birch-8"
  })
}

test "--find doesn't group an offer ahead of a more senior one" with scenarios {
  with_inquiry(with_first_offer_held_by("Acme Legal", "2022-03-02"), 2000, () => {
    offers = "Acme Legal (acme-14), Birch Software (birch-7), Acme Legal (acme-20)"
    expect run_command("building deal --find").stdout
      .contains("suite 302, floor 3, 2,400 sq ft\n   Offers: {offers}\n")
  })
}

test "--find doesn't group a tenant's consents" with scenarios {
  var on_file = example_records()
  on_file.clauses["birch-10"] = on_file.clauses["birch-9"]
  with_inquiry(on_file, 2000, () => {
    expect run_command("building deal --find").stdout
      .contains("\n   Consents: Birch Software (birch-9), Birch Software (birch-10)\n")
  })
}
