// Compares the library with a slow model that goes through a small building a day at a time. The
// model works on plain numbers, and calls none of the library's logic.
import time { Date }
import ../building { Building, Records }
import ../clause { Clause, Right, Space }
import ../input { Invalid, Problem }
import ../layout { Suite }
import ../lease { Lease }
import ../names { Business, ClauseId, LeaseId, SuiteId, Tenant, WaiverId }
import ../proposal { Proposal }
import ../report { Alternative, Finding, Occupancy, Report, Verdict, WaiverUse }
import ../rights
import ../term { Term }
import ../waiver { Waiver }

// There are two floors of three suites each, in a row: 0 1 2 and 3 4 5. Suite n has area n % 4 + 1.
type SuiteNumber = Int where 0 <= it <= 5
type Day = Int where 0 <= it <= 5
type Party = Int where 0 <= it <= 3
type Trade = Int where 0 <= it <= 2
type Wanted = Int where 1 <= it <= 5
type Reach = building | same_floor | adjoining | floors_of(Suites) | suites(Suites)

// These may repeat, so there are one to three suites, and one or two trades.
data Suites { first: SuiteNumber, second: SuiteNumber?, third: SuiteNumber? }
data Trades { first: Trade, second: Trade }

data Span { one_end: Day, other_end: Day }
data Deal { tenant: Party, trades: Trades, area: Wanted, suites: Suites, span: Span, signing: Day }
data Tenancy { holder: Party, suites: Suites, signed: Day, span: Span }

data Promise {
  lease: u8,  // This counts around the leases, so one lease may have many promises, or none.
  right: Right,
  reach: Reach,
  trades: Trades?,
  granted: Day?,
  from: Day?,
  through: Day?,
  releases: List<Release>,
}

// A waiver for some suites, which is for its promise and the deal under test unless it has a flaw.
data Release { suites: Suites, flaw: Flaw? }

type Flaw =
  | tenant
  | deal
  | deal_and_tenant
  | more_trades
  | other_trades
  | first_day
  | last_day
  | holder(Shift)
  | right(Shift)

// How far along to go for another holder or another right, counting around them.
type Shift = Int where 1 <= it <= 4

data World { tenancies: List<Tenancy>, promises: List<Promise>, deal: Deal }

fn Span.first(self) -> Int { min(@one_end, @other_end) }
fn Span.last(self) -> Int { max(@one_end, @other_end) }
fn Span.has(self, day: Int) -> Bool { @first() <= day <= @last() }

fn Suites.list(self) -> List<Int> {
  var suites: List<Int> = [@first]
  if @second is some(suite) { suites.push_unique(suite) }
  if @third is some(suite) { suites.push_unique(suite) }
  suites
}

fn Trades.list(self) -> List<Int> { [@first, @second] }

fn area_of(suite: Int) -> Int { suite % 4 + 1 }

fn is_next_to(suite: Int, others: [Int]) -> Bool {
  others.any(other => suite / 3 == other / 3 and (suite - other).abs() == 1)
}

// An exclusive has to name a business.
fn Promise.named_trades(self) -> Trades? {
  if @right == :exclusive { @trades else Trades { first: 0, second: 0 } } else { @trades }
}

fn World.lease_index(self, promise: Promise) -> Int { Int(promise.lease) % @tenancies.size }
fn World.tenancy_of(self, promise: Promise) -> Tenancy { @tenancies[@lease_index(promise)] }

// The model.

fn Promise.is_ask(self) -> Bool { @right is :consent | :first_offer | :first_refusal }
fn Promise.is_offer(self) -> Bool { @right is :first_offer | :first_refusal }

fn World.day_granted(self, promise: Promise) -> Int {
  promise.granted else @tenancy_of(promise).signed
}

fn World.days_in_force(self, promise: Promise) -> List<Int> {
  var days = List<Int>()
  for day in 0..6 {
    has_begun = if promise.from is some(from) { day >= from } else { day >= @day_granted(promise) }
    if has_begun and day <= (promise.through else @tenancy_of(promise).span.last()) {
      days.push(day)
    }
  }

  days
}

fn World.problem_with(self, promise: Promise) -> Problem? {
  last = @days_in_force(promise).last() else return :never_in_force
  if @day_granted(promise) > last { return :granted_after_it_ends }
  held = @tenancy_of(promise).suites.list()
  has_neighbor = [0, 1, 2, 3, 4, 5].any(suite => not held.has(suite) and is_next_to(suite, held))
  if promise.reach is :adjoining and not has_neighbor {
    return :nothing_adjoins(LeaseId("{@lease_index(promise)}"))
  }

  none
}

fn World.is_lived_in(self, tenancy: Tenancy, suite: Int) -> Bool {
  for day in 0..6 {
    if tenancy.suites.list().has(suite) and tenancy.span.has(day) and @deal.span.has(day) {
      return true
    }
  }

  false
}

fn World.is_staying(self, holder: Party) -> Bool {
  for day in @deal.span.first()..6 {
    if @tenancies.any(tenancy => tenancy.holder == holder and tenancy.span.has(day)) { return true }
  }

  false
}

// Says whether the deal would break the promise in this suite if nothing had been waived.
fn World.is_at_stake(self, promise: Promise, suite: Int) -> Bool {
  tenancy = @tenancy_of(promise)
  if tenancy.holder == @deal.tenant { return false }
  if promise.named_trades() is some(named)
      and not named.list().any(trade => @deal.trades.list().has(trade)) {
    return false
  }

  held = tenancy.suites.list()
  is_covered = match promise.reach {
    :building => true
    :same_floor => held.any(other => suite / 3 == other / 3)
    :adjoining => is_next_to(suite, held)
    :floors_of(others) => others.list().any(other => suite / 3 == other / 3)
    :suites(others) => others.list().has(suite)
  }

  days = @days_in_force(promise)
  if promise.right == :expansion
      and days.all(day => day < @deal.span.first())
      and not @is_staying(tenancy.holder) {
    return false
  }

  is_covered and days.any(day => @deal.span.has(day) or @deal.signing <= day < @deal.span.first())
}

// Says whether the holder turned down a suite that the deal doesn't have.
fn World.has_shrunk(self, promise: Promise, release: Release) -> Bool {
  promise.is_offer() and release.suites.list().any(suite => not @deal.suites.list().has(suite))
}

fn World.frees(self, promise: Promise, release: Release, suite: Int) -> Bool {
  release.flaw is none and release.suites.list().has(suite) and not @has_shrunk(promise, release)
}

fn World.is_broken(self, promise: Promise, suite: Int) -> Bool {
  @is_at_stake(promise, suite)
    and not promise.releases.any(release => @frees(promise, release, suite))
}

fn World.verdict(self) -> Verdict {
  suites = @deal.suites.list()
  if suites.sum(suite => area_of(suite)) < @deal.area { return :blocked }
  var verdict = Verdict.clear
  for suite in suites {
    if @tenancies.any(tenancy => @is_lived_in(tenancy, suite)) { return :blocked }
    for promise in @promises {
      if not @is_broken(promise, suite) { continue }
      if not promise.is_ask() { return :blocked }
      verdict = :conditional
    }
  }

  verdict
}

fn World.occupied(self) -> List<Occupancy> {
  var occupied = List<Occupancy>()
  for index, tenancy in @tenancies {
    suites = @deal.suites.list().filter(suite => @is_lived_in(tenancy, suite))
    if suites.is_empty() { continue }
    occupied.push(Occupancy {
      lease: LeaseId("{index}"),
      tenant: Tenant("{tenancy.holder}"),
      suites: suite_ids(suites),
      term: tenancy.span.term(),
    })
  }

  occupied
}

// Lists the chosen promises that the deal would break, each with the suites that break it.
fn World.findings(self, is_chosen: fn(Promise) -> Bool) -> List<Finding> {
  var findings = List<Finding>()
  for index, promise in @promises {
    suites = @deal.suites.list().filter(suite => @is_broken(promise, suite))
    if suites.is_empty() or not is_chosen(promise) { continue }
    days = @days_in_force(promise)
    findings.push(Finding {
      clause: ClauseId("{index}"),
      holder: Tenant("{@tenancy_of(promise).holder}"),
      right: promise.right,
      suites: suite_ids(suites),
      granted: date(@day_granted(promise)),
      term: Term { from: date(days[0]), through: date(days[days.size - 1]) },
    })
  }

  findings
}

fn World.offers(self) -> List<Finding> {
  var offers = List<Finding>()
  for day in 0..6 {
    offers += @findings(promise => promise.is_offer() and @day_granted(promise) == day)
  }

  offers
}

fn World.waivers_used(self) -> List<WaiverUse> {
  var used = List<WaiverUse>()
  for index, promise in @promises {
    for number, release in promise.releases {
      suites = @deal.suites.list()
        .filter(suite => @frees(promise, release, suite) and @is_at_stake(promise, suite))
      if suites.is_empty() { continue }
      used.push(WaiverUse {
        waiver: waiver_id(index, number),
        clause: ClauseId("{index}"),
        holder: Tenant("{@tenancy_of(promise).holder}"),
        suites: suite_ids(suites),
      })
    }
  }

  used
}

fn World.outdated_waivers(self) -> List<WaiverId> {
  var outdated = List<WaiverId>()
  for index, promise in @promises {
    for number, release in promise.releases {
      if release.flaw is some(:deal | :deal_and_tenant) { continue }
      has_a_suite = release.suites.list().any(suite => @deal.suites.list().has(suite))
      if release.flaw is not none or (has_a_suite and @has_shrunk(promise, release)) {
        outdated.push(waiver_id(index, number))
      }
    }
  }

  outdated
}

fn World.alternatives(self) -> List<Alternative> {
  var others = List<Alternative>()
  for area in 1..=4 {
    for suite in 0..6 {
      if area_of(suite) != area or @deal.suites.list().has(suite) { continue }
      var moved = copy self
      moved.deal.suites = Suites { first: suite, second: none, third: none }
      if moved.verdict() == :clear {
        others.push(Alternative { suite: SuiteId("{suite}"), floor: suite / 3, area })
      }
    }
  }

  others
}

fn World.report(self) -> Report {
  suites = @deal.suites.list()
  Report {
    verdict: @verdict(),
    missing_area: max(0, @deal.area - suites.sum(suite => area_of(suite))),
    occupied: @occupied(),
    waivers_needed: @findings(promise => not promise.is_ask()),
    consents_needed: @findings(promise => promise.right == :consent),
    offers: @offers(),
    waivers_used: @waivers_used(),
    outdated_waivers: @outdated_waivers(),
    alternatives: @alternatives(),
  }
}

// The same world, as the library takes it.

// The days run across a new year, so that they can't be compared by their day or month alone.
fn date(day: Int) -> Date {
  Date.of(2026, 12, 29)?.plus_days(day) else panic("a day near the new year")
}

fn Span.term(self) -> Term { Term { from: date(@first()), through: date(@last()) } }
fn suite_ids(suites: [Int]) -> List<SuiteId> { suites.map(suite => SuiteId("{suite}")) }
fn Suites.ids(self) -> Set<SuiteId> { Set.of(suite_ids(@list())) }
fn businesses(trades: [Int]) -> Set<Business> { Set.of(trades.map(trade => Business("{trade}"))) }
fn waiver_id(promise: Int, number: Int) -> WaiverId { WaiverId("{promise}.{number}") }

fn Deal.proposal(self) -> Proposal {
  Proposal {
    deal: "deal",
    tenant: Tenant("{@tenant}"),
    businesses: businesses(@trades.list()),
    area: @area,
    suites: @suites.ids(),
    term: @span.term(),
    signing: date(@signing),
  }
}

fn Promise.clause(self, lease: LeaseId) -> Clause {
  space: Space = match @reach {
    :building => :building
    :same_floor => :same_floor
    :adjoining => :adjoining
    :floors_of(suites) => :floors(Set.of(suites.list().map(suite => suite / 3)))
    :suites(suites) => :suites(suites.ids())
  }

  var clause = Clause {
    lease,
    right: @right,
    space,
    granted: @granted.map(day => date(day)),
    from: @from.map(day => date(day)),
    through: @through.map(day => date(day)),
  }

  if @named_trades() is some(trades) { clause.businesses = businesses(trades.list()) }
  clause
}

fn Release.waiver(self, clause: ClauseId, holder: Party, right: Right, deal: Deal) -> Waiver {
  var waiver = Waiver {
    clause,
    holder: Tenant("{holder}"),
    right,
    tenant: Tenant("{deal.tenant}"),
    suites: @suites.ids(),
    deal: "deal",
    businesses: businesses(deal.trades.list().reversed()),  // Their order mustn't matter.
    term: deal.span.term(),
  }

  flaw = @flaw else return waiver
  match flaw {
    :tenant => waiver.tenant = "other"
    :deal => waiver.deal = "other"
    :deal_and_tenant => waiver = Waiver { ..waiver, deal: "other", tenant: "other" }
    :more_trades => waiver.businesses = businesses(deal.trades.list() + [3])
    :other_trades => waiver.businesses = businesses([3])
    :first_day => waiver.term = Term { ..waiver.term, from: date(-1) }
    :last_day => waiver.term = Term { ..waiver.term, through: date(6) }
    :holder(shift) => waiver.holder = Tenant("{(holder + shift) % 5}")
    :right(shift) => waiver.right = Right.all[(Int(right) + shift) % Right.all.size]
  }

  waiver
}

fn World.records(self) -> Records {
  var records = Records {
    businesses: businesses([0, 1, 2, 3]),
    suites: Map(),
    leases: Map(),
    clauses: Map(),
  }

  for suite in 0..6 {
    adjoins = if suite % 3 == 2 { Set<SuiteId>() } else { Set.of(suite_ids([suite + 1])) }
    records.suites[SuiteId("{suite}")] = Suite { floor: suite / 3, area: area_of(suite), adjoins }
  }

  for index, tenancy in @tenancies {
    records.leases[LeaseId("{index}")] = Lease {
      tenant: Tenant("{tenancy.holder}"),
      suites: tenancy.suites.ids(),
      signed: date(tenancy.signed),
      term: tenancy.span.term(),
    }
  }

  for index, promise in @promises {
    id = ClauseId("{index}")
    records.clauses[id] = promise.clause(LeaseId("{@lease_index(promise)}"))
    holder = @tenancy_of(promise).holder
    for number, release in promise.releases {
      records.waivers[waiver_id(index, number)] = release.waiver(id, holder, promise.right, @deal)
    }
  }

  records
}

fn problem_in(take records: Records) -> Problem? {
  _ = Building.new(records) catch e { return e.problem }
  none
}

fn expect_to_match(drawn: World) {
  var world = copy drawn
  if world.tenancies.is_empty() { world.promises.clear() }

  // Impossible dates and empty rights have to be refused. The rest is then checked.
  expect problem_in(world.records())
    == world.promises.filter_map(promise => drawn.problem_with(promise)).first()
  world.promises.retain(promise => drawn.problem_with(promise) is none)
  if world.deal.signing > world.deal.span.last() {
    expect rights.check(Building.new(world.records()), world.deal.proposal()) fails Invalid {
      problem: :signed_after_it_ends,
      ..,
    }

    world.deal.signing = world.deal.span.first()
  }

  expect rights.check(Building.new(world.records()), world.deal.proposal()) == world.report()
}

test "a report matches the model" (world: World) { expect_to_match(world) }

// With many leases, the space is nearly always taken. Here the clauses more often decide.
test "a report matches the model in a building with two leases" (
  first: Tenancy,
  second: Tenancy,
  promises: List<Promise>,
  deal: Deal,
) {
  expect_to_match(World { tenancies: [first, second], promises, deal })
}

// An option is seldom drawn to end between the signing and the term. Here each one does, and all of
// the leases are of a suite that the deal doesn't want.
test "a report matches the model where options end just before the term" (
  leases: [(Party, Span); 3],
  options: List<(u8, Reach)>,
  deal: Deal,
) {
  home = Suites { first: 1, second: none, third: none }
  expect_to_match(World {
    tenancies: leases.map(((holder, span)) => Tenancy { holder, suites: home, signed: 0, span }),
    promises: options.map(((lease, reach)) => Promise {
      lease,
      right: :expansion,
      reach,
      trades: none,
      granted: none,
      from: none,
      through: 2,
      releases: [],
    }),
    deal: Deal {
      ..deal,
      suites: Suites { ..home, first: 2 },
      span: Span { one_end: 3, other_end: 4 },
      signing: 1,
    },
  })
}
