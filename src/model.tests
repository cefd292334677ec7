// Compares the library with a slow model that goes through a small building a day at a time. The
// model works on plain numbers, and calls none of the library's logic.
import time { Date }
import ./building { Building, Records }
import ./clause { Clause, Right, Space }
import ./layout { Suite }
import ./lease { Lease }
import ./names { Business, ClauseId, DealId, LeaseId, SuiteId, Tenant, WaiverId }
import ./proposal { Proposal }
import ./report { Report, Verdict }
import ./rights
import ./term { Term }
import ./waiver { Waiver }

// There are two floors of three suites each, in a row: 0 1 2 and 3 4 5. Suite n has area n % 4 + 1.
type Room = Int where 0 <= it <= 5
type Day = Int where 0 <= it <= 5
type Party = Int where 0 <= it <= 3
type Trade = Int where 0 <= it <= 1
type Wanted = Int where 1 <= it <= 3
type Reach = building | same_floor | adjoining | floor_of(Room) | room(Room)

data Span { one_end: Day, other_end: Day }

data Deal {
  tenant: Party,
  trades: (Trade, Trade),
  area: Wanted,
  rooms: (Room, Room),
  span: Span,
  signing: Day?,
}

// Each promise is in a lease of its own, and may have been waived.
data Promise {
  holder: Party,
  room: Room,
  leased: Span,
  right: Right,
  reach: Reach,
  trade: Trade?,
  granted: Day,
  in_force: Span,
  release: Release?,
}

// A waiver for some rooms, which is for the deal under test unless it has a flaw.
data Release { rooms: List<Room>, flaw: Flaw? }
type Flaw = tenant | deal | trade | dates

fn Span.first(self) -> Int { min(@one_end, @other_end) }
fn Span.last(self) -> Int { max(@one_end, @other_end) }
fn Span.has(self, day: Int) -> Bool { @first() <= day <= @last() }

fn Deal.room_list(self) -> List<Int> {
  if @rooms.0 == @rooms.1 { [@rooms.0] } else { [@rooms.0, @rooms.1] }
}

fn area_of(room: Int) -> Int { room % 4 + 1 }

// An exclusive has to name a business.
fn Promise.named_trade(self) -> Int? {
  if @right == :exclusive { @trade else 0 } else { @trade }
}

// The model.

fn Promise.is_ask(self) -> Bool { @right is :consent | :first_offer | :first_refusal }
fn Promise.is_offer(self) -> Bool { @right is :first_offer | :first_refusal }

fn Promise.is_living_in(self, deal: Deal, room: Int) -> Bool {
  for day in 0..6 {
    if @room == room and @leased.has(day) and deal.span.has(day) { return true }
  }

  false
}

fn Promise.is_broken(self, deal: Deal, room: Int) -> Bool {
  if @holder == deal.tenant { return false }
  if @named_trade() is some(trade) and trade != deal.trades.0 and trade != deal.trades.1 {
    return false
  }

  if @release is some(release)
      and release.flaw is none
      and release.rooms.any(each => each == room) {
    return false
  }

  is_covered = match @reach {
    :building => true
    :same_floor => room / 3 == @room / 3
    :adjoining => room / 3 == @room / 3 and (room - @room).abs() == 1
    :floor_of(other) => room / 3 == other / 3
    :room(other) => room == other
  }

  for day in 0..6 {
    matters = deal.span.has(day) or (@is_ask() and deal.signing is some(signing) and signing == day)
    if is_covered and matters and @in_force.has(day) { return true }
  }

  false
}

fn model_verdict(promises: [Promise], deal: Deal, rooms: [Int]) -> Verdict {
  if rooms.sum(room => area_of(room)) < deal.area { return :blocked }
  var verdict = Verdict.clear
  for promise in promises {
    for room in rooms {
      if promise.is_living_in(deal, room) { return :blocked }
      if not promise.is_broken(deal, room) { continue }
      if not promise.is_ask() { return :blocked }
      verdict = :conditional
    }
  }

  verdict
}

// Lists the chosen promises that the deal would break, each with the rooms that break it.
fn model_findings(promises: [Promise], deal: Deal, is_chosen: fn(Promise) -> Bool) -> List<Text> {
  var lines = List<Text>()
  for index, promise in promises {
    rooms = deal.room_list().filter(room => promise.is_broken(deal, room))
    if is_chosen(promise) and rooms.size > 0 {
      lines.push("{index} of {promise.holder} on {rooms.map(room => "{room}").join(" ")}")
    }
  }

  lines
}

// The same world, as the library takes it.

fn date(day: Int) -> Date { Date.of(2027, 1, day + 1) else panic("a day in January") }
fn Span.term(self) -> Term { Term { from: date(@first()), through: date(@last()) } }
fn suite_ids(rooms: [Int]) -> Set<SuiteId> { Set.of(rooms.map(room => SuiteId("{room}"))) }
fn businesses(trades: [Int]) -> Set<Business> { Set.of(trades.map(trade => Business("{trade}"))) }

fn Deal.proposal(self) -> Proposal {
  Proposal {
    deal: "deal",
    tenant: Tenant("{@tenant}"),
    businesses: businesses([@trades.0, @trades.1]),
    area: @area,
    suites: suite_ids(@room_list()),
    term: @span.term(),
    signing: @signing.map(day => date(day)),
  }
}

fn Promise.clause(self, lease: LeaseId) -> Clause {
  space: Space = match @reach {
    :building => :building
    :same_floor => :same_floor
    :adjoining => :adjoining
    :floor_of(room) => :floors(Set.of([room / 3]))
    :room(room) => :suites(suite_ids([room]))
  }

  var clause = Clause {
    lease,
    right: @right,
    space,
    from: date(@in_force.first()),
    through: date(@in_force.last()),
  }

  if @named_trade() is some(trade) { clause.businesses = businesses([trade]) }
  clause
}

fn Release.waiver(self, clause: ClauseId, deal: Deal) -> Waiver {
  proposal = deal.proposal()
  Waiver {
    clause,
    suites: suite_ids(@rooms.map(room => Int(room))),
    tenant: if @flaw == :tenant { Tenant("other") } else { proposal.tenant },
    deal: if @flaw == :deal { DealId("other") } else { proposal.deal },
    businesses: if @flaw == :trade { businesses([0, 1, 2]) } else { proposal.businesses },
    term: if @flaw == :dates { Term { from: date(0), through: date(9) } } else { proposal.term },
  }
}

fn building_with(promises: [Promise], deal: Deal) -> Building {
  var records = Records {
    businesses: businesses([0, 1, 2]),
    suites: Map(),
    leases: Map(),
    clauses: Map(),
  }

  for room in 0..6 {
    adjoins = if room % 3 == 2 { Set<SuiteId>() } else { suite_ids([room + 1]) }
    records.suites[SuiteId("{room}")] = Suite { floor: room / 3, area: area_of(room), adjoins }
  }

  for index, promise in promises {
    id = "{index}"
    records.leases[LeaseId(id)] = Lease {
      tenant: Tenant("{promise.holder}"),
      suites: suite_ids([promise.room]),
      signed: date(promise.granted),
      term: promise.leased.term(),
    }

    records.clauses[ClauseId(id)] = promise.clause(LeaseId(id))
    if promise.release is some(release) and release.rooms.size > 0 {
      records.waivers[WaiverId(id)] = release.waiver(ClauseId(id), deal)
    }
  }

  Building.new(records)
}

fn lines_of(findings: [report.Finding]) -> List<Text> {
  findings.map(
    each => "{each.clause} of {each.holder} on {each.suites.map(id => Text(id)).join(" ")}"
  )
}

test "a report matches the model" (promises: List<Promise>, deal: Deal) {
  found = rights.check(building_with(promises, deal), deal.proposal())
  expect found.verdict == model_verdict(promises, deal, deal.room_list())
  expect lines_of(found.waivers_needed)
    == model_findings(promises, deal, promise => not promise.is_ask())
  expect lines_of(found.consents_needed)
    == model_findings(promises, deal, promise => promise.right == :consent)

  var offers = List<Text>()
  for day in 0..6 {
    offers += model_findings(
      promises,
      deal,
      promise => promise.is_offer() and promise.granted == day,
    )
  }

  expect lines_of(found.offers) == offers

  var others = List<Text>()
  for area in 1..=4 {
    for room in 0..6 {
      if area_of(room) != area or deal.room_list().has(room) { continue }
      if model_verdict(promises, deal, [room]) == :clear { others.push("{room}") }
    }
  }

  expect found.alternatives.map(other => Text(other.suite)) == others
}
