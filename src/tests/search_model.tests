// Compares the search with a slow model that tries every choice of suites in a small building, and
// runs the check on each. The model calls none of the search's logic.
import json
import ../building { Building, Records }
import ../clause { Clause, Right }
import ../inquiry { Inquiry }
import ../layout { Suite }
import ../lease { Lease }
import ../listing { Block, TotalArea }
import ../names { ClauseId, SuiteId, WaiverId }
import ../proposal { Proposal }
import ../rights
import ./samples { day, days, waiver_of }
import ../search

// There's one more suite than a block may have, even if one of them is leased.
const suite_count = 8

type SuiteNumber = Int where 0 <= it < suite_count
type Small = Int where 1 <= it <= 3
type Wanted = Int where 1 <= it <= 14

// A suite lists another as adjoining, and usually the next one too.
data Plan { floor: Small, area: Small, other: SuiteNumber?, wall: Small }

// These are one to three suites in a row, and perhaps one elsewhere.
data Suites { first: SuiteNumber, count: Small, other: SuiteNumber? }

// A promise without suites is about the whole building.
data Promise { right: Right, suites: Suites?, year: Small, releases: List<Release> }
data Release { suites: Suites, flaw: Flaw? }
type Flaw = term | holder | right

data World {
  plans: [Plan; suite_count],
  leased: SuiteNumber?,
  promises: List<Promise>,
  wanted: Wanted,
  slack: Wanted?,  // How far the maximum area is above the least, plus one.
}

// The ids sort in the opposite order to the records.
fn suite_id(suite: Int) -> SuiteId { SuiteId("{suite_count - suite}") }

fn Suites.list(self) -> List<Int> {
  var suites = List.filled_by(@count, at => (@first + at) % suite_count)
  if @other is some(suite) { suites.push_unique(suite) }
  suites
}

fn suite_ids(suites: [Int]) -> Set<SuiteId> { Set.of(suites.map(suite_id)) }

fn World.listed_by(self, suite: Int) -> List<Int> {
  plan = @plans[suite]
  var suites = List<Int>()
  if plan.wall != 3 { suites.push((suite + 1) % suite_count) }
  if plan.other is some(other) { suites.push(other) }
  suites
}

fn World.deal_in(self, suites: [Int]) -> Proposal {
  Proposal { ..samples.sample_in(["any"]), area: @wanted, suites: suite_ids(suites) }
}

fn World.max_area(self) -> i128? { @slack.map(slack => i128(@wanted + slack - 1)) }

fn World.records(self) -> Records {
  var records = samples.empty_building([("annex", "")])
  for suite, plan in @plans {
    adjoins = suite_ids(@listed_by(suite))
    records.suites[suite_id(suite)] = Suite { floor: plan.floor, area: plan.area, adjoins }
  }

  var held: Set<SuiteId> = Set.of(["annex"])
  if @leased is some(suite) { held.add(suite_id(suite)) }
  term = days("2020-01-01", "2040-12-31")
  records.leases["acme"] = Lease { tenant: "Acme", suites: held, signed: term.from, term }
  for index, promise in @promises {
    id = "C{@promises.size - index}"
    records.clauses[ClauseId(id)] = Clause {
      lease: "acme",
      right: promise.right,
      space: if promise.suites is some(suites) {
        :suites(suite_ids(suites.list()))
      } else {
        :building
      },
      businesses: Set.of(["law"]),
      granted: day("{2020 + promise.year}-01-01"),
    }

    for number, release in promise.releases {
      var waiver = waiver_of(records, id, @deal_in(release.suites.list()))
      match release.flaw {
        some(:term) => waiver.term = term
        some(:holder) => waiver.holder = "Birch"
        some(:right) => waiver.right = Right.all[(Int(promise.right) + 1) % Right.all.size]
        none => {}
      }

      records.waivers[WaiverId("{id}.{number}")] = waiver
    }
  }

  records
}

// The model.

fn World.hangs_together(self, suites: [Int]) -> Bool {
  var reached: List<Int> = [suites[0]]
  for _ in suites {
    for suite in suites {
      if reached.any(other => @listed_by(suite).has(other) or @listed_by(other).has(suite)) {
        reached.push_unique(suite)
      }
    }
  }

  reached.size == suites.size
}

// Returns each block that isn't blocked, with its suites and its steps.
fn World.open_blocks(self, building: Building) -> List<(List<Int>, Int, Block)> {
  var open = List<(List<Int>, Int, Block)>()
  for choice in 1..(1 << suite_count) {
    suites =
      List.filled_by(suite_count, suite => suite).filter(suite => ((choice >> suite) & 1) == 1)
    if suites.size > 6 or not @hangs_together(suites) { continue }
    report = rights.check(building, @deal_in(suites))
    if report.verdict == :blocked { continue }
    block = Block {
      suites: suites.map(suite_id),
      floors: [1, 2, 3].filter(floor => suites.any(suite => @plans[suite].floor == floor)),
      area: TotalArea { square_feet: suites.sum(suite => Int(@plans[suite].area)) },
      verdict: report.verdict,
      consents_needed: report.consents_needed,
      offers: report.offers,
    }

    open.push((suites, report.consents_needed.size + report.offers.size, block))
  }

  open
}

fn World.blocks(self, building: Building) -> List<Block> {
  open = @open_blocks(building)
  var listed = open.filter(
    ((suites, steps, _)) => not open.any(
      ((part, part_steps, _)) => part.size < suites.size
        and part.all(suite => suites.has(suite))
        and part_steps <= steps
    )
  )
  if @max_area() is some(most) {
    listed.retain(((_, _, block)) => block.area.square_feet <= most)
  }

  // Each sort is stable, so the last one counts most.
  listed.sort_by(((suites, _, _)) => suites.map(suite => "{suite}").join(""))
  listed.sort_by(((suites, _, _)) => suites.size)
  listed.sort_by(((_, _, block)) => Int(block.area.square_feet))
  listed.sort_by(((_, steps, _)) => steps)
  listed.map(((_, _, block)) => block)
}

fn expect_to_match(world: World) {
  building = Building.new(world.records())
  inquiry = Inquiry.from_json(json.encode(world.deal_in([0])))
  expect search.find(building, inquiry, world.max_area()).blocks == world.blocks(building)
}

test "a search matches the model" (world: World) { expect_to_match(world) }

// With many clauses, nearly every suite is barred. Here they only ask for offers, and a few of
// those have been turned down, so that padding decides.
test "a search matches the model where packages were turned down" (
  plans: [Plan; suite_count],
  offers: [(Suites?, Suites, Suites); 3],
  wanted: Wanted,
  slack: Wanted?,
) {
  promises = offers.map(((suites, first, second)) => Promise {
    right: :first_offer,
    suites,
    year: first.count,
    releases: [first, second].map(package => Release { suites: package, flaw: none }),
  })

  expect_to_match(World { plans, leased: none, promises, wanted, slack })
}
