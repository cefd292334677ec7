// Compares the search with a slow model that tries every choice of suites in a small building, and
// runs the check on each. The model calls none of the search's logic.
import json
import ../building { Building, Records }
import ../clause { Clause, Right }
import ../inquiry { Inquiry }
import ../layout { Suite }
import ../lease { Lease }
import ../listing { Block, TotalArea }
import ../names { ClauseId, SuiteId, WaiverId }
import ../proposal { Proposal }
import ../rights
import ./samples { day, days, waiver_of }
import ../search

// There's one more room than a block may have, even if one of them is leased.
const room_count = 8

type Room = Int where 0 <= it < room_count
type Small = Int where 1 <= it <= 3
type Wanted = Int where 1 <= it <= 14

// A room lists another as adjoining, and usually the next one too.
data Plan { floor: Small, area: Small, other: Room?, wall: Small }

// These are one to three rooms in a row, and perhaps one elsewhere.
data Rooms { first: Room, count: Small, other: Room? }

// A promise without rooms is about the whole building.
data Promise { right: Right, rooms: Rooms?, year: Small, releases: List<Release> }
data Release { rooms: Rooms, flaw: Flaw? }
type Flaw = term | holder | right

data World {
  plans: [Plan; room_count],
  leased: Room?,
  promises: List<Promise>,
  wanted: Wanted,
  slack: Wanted?,  // How far the maximum area is above the least, plus one.
}

// The ids sort in the opposite order to the records.
fn suite_id(room: Int) -> SuiteId { SuiteId("{room_count - room}") }

fn Rooms.list(self) -> List<Int> {
  var rooms = List.filled_by(@count, at => (@first + at) % room_count)
  if @other is some(room) { rooms.push_unique(room) }
  rooms
}

fn suites(rooms: [Int]) -> Set<SuiteId> { Set.of(rooms.map(suite_id)) }

fn World.listed_by(self, room: Int) -> List<Int> {
  plan = @plans[room]
  var rooms = List<Int>()
  if plan.wall != 3 { rooms.push((room + 1) % room_count) }
  if plan.other is some(other) { rooms.push(other) }
  rooms
}

fn World.deal_in(self, rooms: [Int]) -> Proposal {
  Proposal { ..samples.sample_in(["any"]), area: @wanted, suites: suites(rooms) }
}

fn World.max_area(self) -> i128? { @slack.map(slack => i128(@wanted + slack - 1)) }

fn World.records(self) -> Records {
  var records = samples.empty_building([("annex", "")])
  for room, plan in @plans {
    adjoins = suites(@listed_by(room))
    records.suites[suite_id(room)] = Suite { floor: plan.floor, area: plan.area, adjoins }
  }

  var held: Set<SuiteId> = Set.of(["annex"])
  if @leased is some(room) { held.add(suite_id(room)) }
  term = days("2020-01-01", "2040-12-31")
  records.leases["acme"] = Lease { tenant: "Acme", suites: held, signed: term.from, term }
  for index, promise in @promises {
    id = "C{@promises.size - index}"
    records.clauses[ClauseId(id)] = Clause {
      lease: "acme",
      right: promise.right,
      space: if promise.rooms is some(rooms) { :suites(suites(rooms.list())) } else { :building },
      businesses: Set.of(["law"]),
      granted: day("{2020 + promise.year}-01-01"),
    }

    for number, release in promise.releases {
      var waiver = waiver_of(records, id, @deal_in(release.rooms.list()))
      match release.flaw {
        some(:term) => waiver.term = term
        some(:holder) => waiver.holder = "Birch"
        some(:right) => waiver.right = Right.all[(Int(promise.right) + 1) % Right.all.size]
        none => {}
      }

      records.waivers[WaiverId("{id}.{number}")] = waiver
    }
  }

  records
}

// The model.

fn World.hangs_together(self, rooms: [Int]) -> Bool {
  var reached: List<Int> = [rooms[0]]
  for _ in rooms {
    for room in rooms {
      if reached.any(other => @listed_by(room).has(other) or @listed_by(other).has(room)) {
        reached.push_unique(room)
      }
    }
  }

  reached.size == rooms.size
}

// Returns each block that isn't blocked, with its rooms and its steps.
fn World.open_blocks(self, building: Building) -> List<(List<Int>, Int, Block)> {
  var open = List<(List<Int>, Int, Block)>()
  for choice in 1..(1 << room_count) {
    rooms = List.filled_by(room_count, room => room).filter(room => ((choice >> room) & 1) == 1)
    if rooms.size > 6 or not @hangs_together(rooms) { continue }
    report = rights.check(building, @deal_in(rooms))
    if report.verdict == :blocked { continue }
    block = Block {
      suites: rooms.map(suite_id),
      floors: [1, 2, 3].filter(floor => rooms.any(room => @plans[room].floor == floor)),
      area: TotalArea { square_feet: rooms.sum(room => Int(@plans[room].area)) },
      verdict: report.verdict,
      consents_needed: report.consents_needed,
      offers: report.offers,
    }

    open.push((rooms, report.consents_needed.size + report.offers.size, block))
  }

  open
}

fn World.blocks(self, building: Building) -> List<Block> {
  open = @open_blocks(building)
  var listed = open.filter(
    ((rooms, steps, _)) => not open.any(
      ((part, part_steps, _)) => part.size < rooms.size
        and part.all(room => rooms.has(room))
        and part_steps <= steps
    )
  )
  if @max_area() is some(most) {
    listed.retain(((_, _, block)) => block.area.square_feet <= most)
  }

  // Each sort is stable, so the last one counts most.
  listed.sort_by(((rooms, _, _)) => rooms.map(room => "{room}").join(""))
  listed.sort_by(((rooms, _, _)) => rooms.size)
  listed.sort_by(((_, _, block)) => Int(block.area.square_feet))
  listed.sort_by(((_, steps, _)) => steps)
  listed.map(((_, _, block)) => block)
}

fn expect_to_match(world: World) {
  building = Building.new(world.records())
  inquiry = Inquiry.from_json(json.encode(world.deal_in([0])))
  expect search.find(building, inquiry, world.max_area()).blocks == world.blocks(building)
}

test "a search matches the model" (world: World) { expect_to_match(world) }

// With many clauses, nearly every room is barred. Here they only ask for offers, and a few of those
// have been turned down, so that padding decides.
test "a search matches the model where packages were turned down" (
  plans: [Plan; room_count],
  offers: [(Rooms?, Rooms, Rooms); 3],
  wanted: Wanted,
  slack: Wanted?,
) {
  promises = offers.map(((rooms, first, second)) => Promise {
    right: :first_offer,
    rooms,
    year: first.count,
    releases: [first, second].map(package => Release { rooms: package, flaw: none }),
  })

  expect_to_match(World { plans, leased: none, promises, wanted, slack })
}
