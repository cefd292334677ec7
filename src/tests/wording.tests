// The exact text of a report, as JSON too, and of --find's list. ../summary.tests reads back
// generated ones.
import json
import server/scenarios { CommandResult, run_command, write_file }
import ../clause { Clause }
import ../layout { Suite }
import ../main { with_files, with_inquiry }
import ../proposal { Proposal }
import ./samples {
  crowded_deal, crowded_records, days, example_in, example_records, first_refusal, no_law_firms,
  records, records_with, sample_in, waiver_of,
}

const blocked_report: [u8] = embed "blocked_report.json"

test "a clear deal exits with 0" with scenarios {
  stdout = """
    CLEAR: deal D-1 for Dunn (law), suite 302, 2027-01-01 to 2031-12-31, signing 2027-01-01

    Other suites that would be clear:
      303: floor 3, 1,000 sq ft
      402: floor 4, 2,500 sq ft
      201: floor 2, 3,000 sq ft

    """
  with_files(records(), sample_in(["302"]), () => {
    expect run_command("building deal") == CommandResult { stdout }
  })
}

test "a blocked deal exits with 4, and says what's wrong with the space" with scenarios {
  stdout = """
    BLOCKED: deal D-1 for Dunn (law), suites 301, 302, 2027-01-01 to 2031-12-31, signing 2027-01-01

    The space isn't available:
      Acme has suite 301 under lease acme, 2020-01-01 to 2034-12-31
      It's 1,500 sq ft too small

    No other suite would be clear by itself.

    """
  with_files(records(), Proposal { ..sample_in(["301", "302"]), area: 5500 }, () => {
    expect run_command("building deal") == CommandResult { exit_code: 4, stdout }
  })
}

test "a conditional deal exits with 3, and lists its steps, pointing out a tie" with scenarios {
  stdout = """
    CONDITIONAL: deal D-1 for Dunn (law), suite 302, 2027-01-01 to 2031-12-31, signing 2027-01-01

    Consents needed:
      Acme: consent right on suite 302 (clause C3, in force 2019-11-01 to 2034-12-31)

    Offers to make first, in this order:
      1. Birch: right of first refusal on suite 302 (clause C1, in force 2023-01-01 to 2032-05-31)
         granted 2023-01-01
      2. Acme: right of first refusal on suite 302 (clause C2, in force 2023-01-01 to 2034-12-31)
         granted 2023-01-01, the same day as the one above, so confirm their order

    No other suite would be clear by itself.

    """
  on_file = records_with([
    first_refusal("birch", "2023-01-01"),
    first_refusal("acme", "2023-01-01"),
    Clause { lease: "acme", right: :consent, space: :adjoining },
  ])
  with_files(on_file, sample_in(["302"]), () => {
    expect run_command("building deal") == CommandResult { exit_code: 3, stdout }
  })
}

test "the report tells waivers that are needed, used and outdated apart" with scenarios {
  stdout = """
    BLOCKED: deal D-1 for Dunn (law), suites 302, 303, 2027-01-01 to 2031-12-31, signing 2027-01-01

    Waivers needed:
      Acme: exclusive on suite 303 (clause C1, in force 2019-11-01 to 2034-12-31)

    Already waived:
      Acme: clause C1 on suite 302 (waiver W1)

    Waivers that don't count, as the deal or the clause has changed:
      W2

    Other suites that would be clear:
      402: floor 4, 2,500 sq ft
      201: floor 2, 3,000 sq ft

    """
  var on_file = records_with([no_law_firms()])
  on_file.waivers["W1"] = waiver_of(on_file, "C1", sample_in(["302"]))
  shorter = Proposal { ..sample_in(["303"]), term: days("2027-01-01", "2029-12-31") }
  on_file.waivers["W2"] = waiver_of(on_file, "C1", shorter)
  with_files(on_file, sample_in(["302", "303"]), () => {
    expect run_command("building deal") == CommandResult { exit_code: 4, stdout }
  })
}

test "a blocked deal's report has all that's in its way, with consents and offers" with scenarios {
  stdout = """
    BLOCKED: deal D-1 for Dunn (law), suites 301, 302, 401, 2027-01-01 to 2031-12-31, signing 2027-01-01

    The space isn't available:
      Acme has suite 301 under lease acme, 2020-01-01 to 2034-12-31
      Birch has suite 401 under lease birch, 2022-06-01 to 2032-05-31
      It's 1 sq ft too small

    Waivers needed:
      Acme: exclusive on suite 302 (clause C1, in force 2019-11-01 to 2034-12-31)
      Birch: expansion option on suite 302 (clause C2, in force 2022-03-01 to 2032-05-31)

    Consents needed:
      Acme: consent right on suite 302 (clause C3, in force 2019-11-01 to 2034-12-31)
      Birch: consent right on suite 302 (clause C4, in force 2022-03-01 to 2032-05-31)

    Offers to make first, in this order:
      1. Acme: right of first refusal on suite 302 (clause C6, in force 2019-11-01 to 2034-12-31)
         granted 2019-11-01
      2. Birch: right of first offer on suites 301, 302 (clause C5, in force 2022-03-01 to 2032-05-31)
         granted 2022-03-01

    Already waived:
      Acme: clause C1 on suite 301 (waiver W1)
      Birch: clause C4 on suite 301 (waiver W2)

    Waivers that don't count, as the deal or the clause has changed:
      W3
      W4

    Other suites that would be clear:
      601: floor 6, 8,000 sq ft
      501: floor 5, 9,000 sq ft

    """
  with_files(crowded_records(), crowded_deal(), () => {
    expect run_command("building deal") == CommandResult { exit_code: 4, stdout }
  })
}

test "--json keeps the names, order and spacing of what's in a deal's way" with scenarios {
  with_files(example_records(), Proposal { ..example_in(["301", "402"]), area: 7000 }, () => {
    result = run_command("building deal --json")
    expect result.exit_code == 4 and result.stdout.bytes == blocked_report
  })
}

test "--json keeps the names, order and spacing of waivers and suggestions" with scenarios {
  ending = """
      "waivers_used": [
        \{
          "waiver": "W-1",
          "clause": "acme-12",
          "holder": "Acme Legal",
          "suites": [
            "302"
          ]
        }
      ],
      "outdated_waivers": [],
      "alternatives": [
        \{
          "suite": "201",
          "floor": 2,
          "area": 3000
        }
      ]
    }

    """
  with_files(example_records(), example_in(["302"]), () => {
    result = run_command("building deal --json")
    expect result.exit_code == 3 and result.stdout.ends_with(ending)
  })
}

test "--find lists the example's blocks, whichever suites the proposal names" with scenarios {
  stdout = """
    SPACE: deal D-41 for Dunn & Reyes (law), at least 2,000 sq ft, 2027-04-01 to 2032-03-31, signing 2027-02-01

    1. CLEAR: suite 201, floor 2, 3,000 sq ft
    2. CONDITIONAL: suite 402, floor 4, 2,200 sq ft
       Consents: Birch Software (birch-9)
       Offers: Birch Software (birch-7)
    3. CONDITIONAL: suite 302, floor 3, 2,400 sq ft
       Offers: Acme Legal (acme-14), Birch Software (birch-7)

    """
  with_inquiry(example_records(), 2000, () => {
    expect run_command("building deal --find") == CommandResult { stdout }
    write_file("named", json.encode(example_in([each("302", "401")])))
    expect run_command("building named --find") == CommandResult { stdout }
  })
}

test "the report's first line ends with the signing day" with scenarios {
  with_files(example_records(), example_in(["302"]), () => {
    deal = "deal D-41 for Dunn & Reyes (law), suite 302, 2027-04-01 to 2032-03-31"
    expect run_command("building deal").stdout.lines()[0]
      == "CONDITIONAL: {deal}, signing 2027-02-01"
  })
}

test "the first line shows the deal's businesses, in the proposal's order" with scenarios {
  dates = "2027-04-01 to 2032-03-31, signing 2027-02-01"
  with_files(example_records(), example_in(["302"]), () => {
    expect run_command("building deal").stdout.lines()[0]
      == "CONDITIONAL: deal D-41 for Dunn & Reyes (law), suite 302, {dates}"
    write_file("deal", samples.example_deal.replace(`["law"]`, `["software", "accounting"]`))
    expect run_command("building deal --find").stdout.lines()[0]
      == "SPACE: deal D-41 for Dunn & Reyes (software, accounting), at least 2,000 sq ft, {dates}"
  })
}

test "a name can't add a line to the report" with scenarios {
  with_files(records(), Proposal { ..sample_in(["302"]), tenant: "Dunn\nCLEAR" }, () => {
    expect run_command("building deal").stdout.lines()[0]
      == "CLEAR: deal D-1 for Dunn\u{fffd}CLEAR (law), suite 302, 2027-01-01 to 2031-12-31, signing 2027-01-01"
  })
}

test "a name in the records can't add a line to the report" with scenarios {
  var on_file = records()
  on_file.leases["acme"].tenant = "Acme\nCLEAR"
  with_files(on_file, sample_in(["301"]), () => {
    expect run_command("building deal").stdout.lines()[3]
      == "  Acme\u{fffd}CLEAR has suite 301 under lease acme, 2020-01-01 to 2034-12-31"
  })
}

test "a name can't add a line to the list" with scenarios {
  var on_file = example_records()
  on_file.leases["birch"].tenant = "Birch\n4. CLEAR"
  on_file.suites["501\n5. CLEAR"] = Suite { floor: 5, area: 9000 }
  with_files(on_file, Proposal { ..example_in(["302"]), tenant: "Dunn\n6. CLEAR" }, () => {
    expect run_command("building deal --find").stdout.lines().size == 7
  })
}
