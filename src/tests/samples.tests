// Values that several modules' tests share.
import json
import time { Date }
import ../building { Records }
import ../clause { Clause, Right }
import ../inquiry { Inquiry }
import ../layout { Suite }
import ../lease { Lease }
import ../names { ClauseId, LeaseId, SuiteId, WaiverId }
import ../proposal { Proposal }
import ../term { Term }
import ../waiver { Waiver }

pub fn day(text: Str) -> Date { Date.read(text) else panic("not a date: {text}") }

pub fn days(from: Str, through: Str) -> Term { Term { from: day(from), through: day(through) } }

// Acme leases 301, and Birch leases 401. The other suites are vacant.
//
//     floor 4   401 Birch | 402
//     floor 3   301 Acme  | 302 | 303
//     floor 2   201
pub fn records() -> Records {
  source = `
    {
      "businesses": ["law", "dental", "software"],
      "suites": {
        "201": {"floor": 2, "area": 3000},
        "301": {"floor": 3, "area": 2000, "adjoins": ["302"]},
        "302": {"floor": 3, "area": 2000},
        "303": {"floor": 3, "area": 1000, "adjoins": ["302"]},
        "401": {"floor": 4, "area": 2000},
        "402": {"floor": 4, "area": 2500, "adjoins": ["401"]}
      },
      "leases": {
        "acme": {
          "tenant": "Acme", "suites": ["301"], "signed": "2019-11-01",
          "term": {"from": "2020-01-01", "through": "2034-12-31"}
        },
        "birch": {
          "tenant": "Birch", "suites": ["401"], "signed": "2022-03-01",
          "term": {"from": "2022-06-01", "through": "2032-05-31"}
        }
      },
      "clauses": {}
    }
    `
  json.decode_strict<Records>(source)
}

// The same building with these clauses, whose ids are C1, C2 and so on.
pub fn records_with(clauses: [Clause]) -> Records {
  var on_file = records()
  for index, clause in clauses { on_file.clauses[ClauseId("C{index + 1}")] = clause }
  on_file
}

// Acme bars other law firms from its floor.
pub fn no_law_firms() -> Clause {
  Clause { lease: "acme", right: :exclusive, space: :same_floor, businesses: Set.of(["law"]) }
}

// The sample building, where Acme can add suite 302 to its lease on any of these days.
pub fn with_option(from: Str, through: Str) -> Records {
  option = Clause { lease: "acme", right: :expansion, space: :adjoining }
  records_with([Clause { ..option, from: day(from), through: day(through) }])
}

// Dunn, a law firm, wants at least 1,000 square feet for the years 2027 to 2031, and signs on the
// first day.
pub fn sample_in(suites: [Str]) -> Proposal {
  Proposal {
    deal: "D-1",
    tenant: "Dunn",
    businesses: Set.of(["law"]),
    area: 1000,
    suites: Set.of(suites.map(id => SuiteId(id))),
    term: days("2027-01-01", "2031-12-31"),
    signing: day("2027-01-01"),
  }
}

// The same deal, signed three months before its term.
pub fn signed_early(suite: Str) -> Proposal {
  Proposal { ..sample_in([suite]), signing: day("2026-10-01") }
}

// A right of first refusal on the whole building.
pub fn first_refusal(lease: Str, granted: Str) -> Clause {
  Clause { lease: LeaseId(lease), right: :first_refusal, space: :building, granted: day(granted) }
}

// A waiver of one clause, as it now stands, for exactly this proposal.
pub fn waiver_of(on_file: Records, id: Str, proposed: Proposal) -> Waiver {
  clause = on_file.clauses[ClauseId(id)]
  Waiver {
    clause: ClauseId(id),
    holder: on_file.leases[clause.lease].tenant,
    right: clause.right,
    tenant: proposed.tenant,
    suites: proposed.suites,
    deal: proposed.deal,
    businesses: proposed.businesses,
    term: proposed.term,
  }
}

// A deal for suites 301, 302 and 401 has something under every heading of its report.
pub fn crowded_records() -> Records {
  var on_file = records_with([
    no_law_firms(),
    Clause { lease: "birch", right: :expansion, space: :suites(Set.of(["302"])) },
    Clause { lease: "acme", right: :consent, space: :adjoining },
    Clause { lease: "birch", right: :consent, space: :floors(Set.of([3])) },
    Clause { lease: "birch", right: :first_offer, space: :floors(Set.of([3])) },
    Clause { lease: "acme", right: :first_refusal, space: :adjoining },
  ])
  on_file.suites["501"] = Suite { floor: 5, area: 9000 }
  on_file.suites["601"] = Suite { floor: 6, area: 8000 }
  on_file.waivers["W1"] = waiver_of(on_file, "C1", sample_in(["301"]))
  on_file.waivers["W2"] = waiver_of(on_file, "C4", sample_in(["301"]))
  on_file.waivers["W3"] =
    waiver_of(on_file, "C2", Proposal { ..sample_in(["302"]), tenant: "Ellis" })
  on_file.waivers["W4"] =
    waiver_of(on_file, "C3", Proposal { ..sample_in(["302"]), tenant: "Ellis" })
  on_file
}

pub fn crowded_deal() -> Proposal { Proposal { ..sample_in(["301", "302", "401"]), area: 6001 } }

pub const example_building: [u8] = embed "../../examples/building.json"
pub const example_deal: [u8] = embed "../../examples/deal.json"

pub fn example_records() -> Records { json.decode_strict<Records>(example_building) }

// The example building, with this clause as birch-10.
pub fn example_with_clause(clause: Clause) -> Records {
  var on_file = example_records()
  on_file.clauses["birch-10"] = clause
  on_file
}

// A right of Birch's on 201, which lapses on this day.
pub fn right_on_201(right: Right, through: Str) -> Clause {
  Clause { lease: "birch", right, space: :suites(Set.of(["201"])), through: day(through) }
}

// The example's deal D-41, in these suites. It's signed on 2027-02-01, for a term from 2027-04-01.
pub fn example_in(suites: [Str]) -> Proposal {
  Proposal { ..Proposal.from_json(example_deal), suites: Set.of(suites.map(id => SuiteId(id))) }
}

// The same deal, before any suite is chosen.
pub fn example_inquiry() -> Inquiry { Inquiry { ..Inquiry.from_json(example_deal), suites: none } }

// The example building, with each of these waivers of a clause in some suites, for deal D-41.
pub fn example_waiving(waivers: [(Str, Str, Str)]) -> Records {
  var on_file = example_records()
  for (id, clause, suites) in waivers {
    on_file.waivers[WaiverId(id)] = waiver_of(on_file, clause, example_in(suites.words().list()))
  }

  on_file
}

// The example building, once both holders have turned down 302 for deal D-41.
pub fn example_turned_down() -> Records {
  example_waiving([("W-2", "acme-14", "302"), ("W-3", "birch-7", "302")])
}

// The example building, once every holder has let 302 and 303 go to deal D-41 together.
pub fn example_with_package() -> Records {
  example_waiving([
    ("W-1", "acme-12", "302 303"),
    ("W-2", "acme-14", "302 303"),
    ("W-3", "birch-7", "302 303"),
  ])
}

// The example building, where Birch's lease ends the day before deal D-41's term, and its renewal
// is filed as a second lease. The old lease has an option on 201 that's open after D-41's signing.
pub fn example_with_renewal() -> Records {
  var on_file = example_records()
  on_file.leases["birch"].term = days("2022-06-01", "2027-03-31")
  on_file.leases["birch-2"] = Lease {
    tenant: "Birch Software",
    suites: Set.of(["401"]),
    signed: day("2026-10-01"),
    term: days("2027-04-01", "2037-03-31"),
  }

  on_file.clauses["birch-10"] = right_on_201(:expansion, "2027-03-15")
  on_file
}

// A building with no leases. Each suite has 1,000 square feet on floor 1, and is given with the
// suites that it lists as adjoining.
pub fn empty_building(suites: [(Str, Str)]) -> Records {
  var on_file = Records {
    businesses: Set.of(["law"]),
    suites: Map(),
    leases: Map(),
    clauses: Map(),
  }

  for (id, others) in suites {
    adjoins = Set.of(others.words().map(other => SuiteId(other)))
    on_file.suites[SuiteId(id)] = Suite { floor: 1, area: 1000, adjoins }
  }

  on_file
}

// The same, with each of these suites adjoining the next.
pub fn in_a_row(suites: Str) -> Records {
  ids = suites.words().list()
  empty_building(List.filled_by(ids.size, at => (ids[at], ids.get(at + 1) else "")))
}
