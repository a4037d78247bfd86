import random
import ./events { Event }
import ./fixtures { collect, deliver, entry, farm, sample_route, tanker_after }
import ./route { Capacities }
import ./tanker { Mark }

fn stop(milk: MilkKind, expected_liters: Liters) -> Stop {
  Stop { farm: farm("1", milk), expected_liters, chart: [(0, 0), (1, 1)] }
}

test "a compartment that's in use is topped up before another is opened" {
  tanker = tanker_after([100, 100], [collect(1, :conventional, [0, 50])])
  expect propose(tanker, :conventional, 50, []) == [0, 50]
  expect propose(tanker, :organic, 50, []) == [50, 0]
}

test "milk is split only when that's needed" {
  tanker = tanker_after([100, 100], [collect(1, :conventional, [90, 0])])
  expect propose(tanker, :conventional, 100, []) == [0, 100]
  expect propose(tanker, :conventional, 110, []) == [10, 100]
  expect propose(tanker, :conventional, 111, []) is none
}

test "the large compartment is kept for a large organic farm" {
  tanker = Tanker.new([100, 40, 40])
  expect propose(tanker, :conventional, 60, []) == [60, 0, 0]
  expect propose(tanker, :conventional, 60, [stop(:organic, 90)]) == [0, 40, 20]
}

test "room is kept for the stops beyond one that can't fit" {
  later = [stop(:conventional, 16_000), stop(:organic, 7000), stop(:organic, 7000)]
  expect propose(Tanker.new([8000, 6000, 4000]), :conventional, 3000, later) == [0, 0, 3000]
}

test "of two choices that fit the later stops, the one with more to spare wins" {
  later = [stop(:organic, 10), stop(:conventional, 48)]
  expect propose(Tanker.new([50, 100]), :conventional, 1, later) == [0, 1]
}

test "splitting less comes before opening fewer, unless a farm of the other kind doesn't fit" {
  tanker = tanker_after([100, 100, 100], [collect(1, :conventional, [70, 70, 0])])
  expect propose(tanker, :conventional, 50, []) == [0, 0, 50]
  expect propose(tanker, :conventional, 50, [stop(:conventional, 111)]) == [0, 0, 50]
  expect propose(tanker, :conventional, 50, [stop(:organic, 101)]) == [30, 20, 0]
}

test "opening fewer compartments comes before room to spare" {
  tanker = tanker_after([50, 30, 30, 100], [collect(1, :conventional, [0, 0, 0, 90])])
  later = [stop(:conventional, 1), stop(:organic, 20)]

  // This leaves 10 L to spare, where opening both of the small compartments would leave 14 L.
  expect propose(tanker, :conventional, 55, later) == [50, 0, 0, 5]
}

test "organic milk isn't proposed for a compartment that's empty but unwashed" {
  history: List<Event> = [collect(1, :conventional, [10]), deliver(0, 10)]
  expect propose(tanker_after([100], history), :organic, 1, []) is none
  expect propose(tanker_after([100], history + [:wash(0)]), :organic, 1, []) == [1]
}

test "the driver's own choice is filled in the order given" {
  tanker = tanker_after([100, 100, 100], [collect(1, :conventional, [100, 0, 70])])
  expect fill_in_order(tanker, [2, 1], 50) == [0, 20, 30]
  expect fill_in_order(tanker, [1, 2], 50) == [0, 50, 0]
  expect fill_in_order(tanker, [0, 2], 50) == [0, 0, 30]
}

// Follows the proposals until a stop doesn't fit, and returns how many did.
fn drive(edit tanker: Tanker, stops: [Stop]) -> Int {
  for at, next in stops {
    shares = propose(tanker, next.farm.milk, next.expected_liters, stops[at + 1..]) else return at
    tanker.record(entry(collect(at, next.farm.milk, shares))) catch _ { panic("it was refused") }
  }

  stops.size
}

test "the whole sample route fits" {
  route = sample_route()
  var tanker = Tanker.new(route.compartments)
  expect drive(edit tanker, route.stops) == 5
}

// A slow model, which tries every way of giving each compartment to one kind of milk.
fn can_hold(capacities: [Int], organic: Int, conventional: Int) -> Bool {
  first = capacities.first() else return organic <= 0 and conventional <= 0
  can_hold(capacities[1..], organic - first, conventional)
    or can_hold(capacities[1..], organic, conventional - first)
}

type Small = Int where 1 <= it <= 12
type SmallTanker = List<Small> where 1 <= it.size <= 5

test "the proposals fit as many stops as anything could, and never mix the kinds" (
  sizes: SmallTanker,
  farms: List<(MilkKind, Small)>,
) {
  capacities: Capacities = sizes.map(size => size)
  var tanker = Tanker.new(capacities)
  stops_made = drive(edit tanker, farms.map(((milk, liters)) => stop(milk, liters)))

  var totals = [0, 0], most = 0
  for (milk, liters) in farms {
    totals[Int(milk)] += liters
    if can_hold(sizes.map(size => size), totals[0], totals[1]) { most += 1 }
  }

  expect stops_made == most
  for at in 0..sizes.size {
    expect Set.of(tanker.trace(at).map(sample => sample.reading.farm.milk)).size <= 1
  }
}

test "a farm is left behind only if nothing could hold its milk and what came before" (seed: u64) {
  var rng = random.new(seed)
  capacities: Capacities = List.filled_by(2 + rng.below(4), _ => 1 + rng.below(12))
  stops = List.filled_by(8, _ => stop(draw_milk(edit rng), 1 + rng.below(16)))
  var tanker = Tanker.new(capacities), aboard = [0, 0]
  for at, next in stops {
    (milk, liters) = (next.farm.milk, next.expected_liters)
    var needed = aboard
    needed[Int(milk)] += liters
    proposal = propose(tanker, milk, liters, stops[at + 1..])
    expect (proposal is not none) == can_hold(capacities.map(size => size), needed[0], needed[1])

    shares = proposal else continue
    tanker.record(entry(collect(at, milk, shares)))
    aboard = needed
  }
}

test "a compartment that has failed its check isn't proposed until it's washed" {
  history: List<Event> = [collect(1, :conventional, [10]), :fail_check(0), deliver(0, 10)]
  expect propose(tanker_after([100], history), :conventional, 1, []) is none
  expect propose(tanker_after([100], history + [:wash(0)]), :conventional, 1, []) == [1]
}

test "a suspect compartment isn't proposed, and its room doesn't count for later stops" {
  tanker = tanker_after([100, 100, 100], [collect(1, :conventional, [10, 10, 0]), :fail_check(0)])
  expect propose(tanker, :conventional, 101, []) is none
  expect stops_that_fit(tanker, :conventional, [0, 0, 60], [stop(:conventional, 40)]) == 1
  expect stops_that_fit(tanker, :conventional, [0, 0, 60], [stop(:conventional, 41)]) == 0
}

// A model of a compartment. `walls` is what its milk has counted as since its wash.
data Tank { capacity: Int, liters: Int, walls: MilkKind?, mark: Mark }

fn Tank.room(self) -> Int { @capacity - @liters }

fn Tank.takes(self, milk: MilkKind) -> Bool {
  if @mark is not :unmarked { return false }
  @walls is none or @walls == milk or (@walls == :organic and @liters == 0)
}

fn poured(tanks: [Tank], milk: MilkKind, shares: [Liters]) -> List<Tank> {
  List.filled_by(tanks.size, at => if shares[at] == 0 {
    tanks[at]
  } else {
    Tank { ..tanks[at], liters: tanks[at].liters + shares[at], walls: milk }
  })
}

// Returns every way to place the milk, by filling the tanks that take it in every order.
fn placings(tanks: [Tank], milk: MilkKind, liters: Int) -> List<List<Liters>> {
  if liters == 0 { return [List.filled(tanks.size, 0)] }

  var found = List<List<Liters>>()
  for at, tank in tanks {
    if not tank.takes(milk) or tank.room() == 0 { continue }
    share = min(tank.room(), liters)
    var others = copy tanks
    others[at].liters = tank.capacity
    for rest in placings(others, milk, liters - share) {
      var shares = rest
      shares[at] = share
      found.push_unique(shares)
    }
  }

  found
}

// Gives each tank to each kind of milk in turn, on top of the room that the kinds already have.
// Returns which stops fit, the nearest first, and the most that's then to spare at the tightest.
fn foresee(
  tanks: [Tank],
  later: [Stop],
  organic: Int = 0,
  conventional: Int = 0,
) -> (List<Bool>, Int) {
  if tanks.first() is some(tank) {
    room = MilkKind.all.map(milk => if tank.takes(milk) { tank.room() } else { 0 })
    return max(
      foresee(tanks[1..], later, organic + room[Int(MilkKind.organic)], conventional),
      foresee(tanks[1..], later, organic, conventional + room[Int(MilkKind.conventional)]),
    )
  }

  var collected = List<Stop>(), spare = List<Int>()
  for next in later {
    milk = next.farm.milk
    aboard = collected.filter(other => other.farm.milk == milk).sum(other => other.expected_liters)
    left = (if milk is :organic { organic } else { conventional }) - aboard - next.expected_liters
    spare.push(left)
    if left >= 0 { collected.push(next) }
  }

  tightest = spare.filter(liters => liters >= 0).min() else Int.max_value()
  (spare.map(liters => liters >= 0), tightest)
}

// The ranking in NOTES.md, where more is better.
fn merit(
  tanks: [Tank],
  milk: MilkKind,
  shares: [Liters],
  later: [Stop],
) -> (List<Bool>, Int, Int, Int) {
  (fits, spare) = foresee(poured(tanks, milk, shares), later)
  var used = 0, opened = 0
  for at, tank in tanks {
    if shares[at] == 0 { continue }
    used += 1
    if tank.takes(:organic) and tank.takes(:conventional) { opened += 1 }
  }

  var ties = (-used, -opened)
  for at, next in later {
    if next.farm.milk != milk and not fits[at] { ties = (-opened, -used) }
  }

  (fits, ties.0, ties.1, spare)
}

// Generated numbers lean toward the ends of their ranges, where few proposals are close, so the
// tankers and the routes are drawn evenly from a seed.
fn draw_milk(edit rng: random.Rng) -> MilkKind { MilkKind.all[rng.below(2)] }

fn draw_tanks(edit rng: random.Rng) -> List<Tank> {
  List.filled_by(2 + rng.below(4), at => {
    capacity = 1 + rng.below(12)
    if rng.below(2) == 0 {
      return Tank { capacity, liters: 0, walls: none, mark: :unmarked }
    }

    liters = if rng.below(3) == 0 { 0 } else { 1 + rng.below(capacity) }
    mark: Mark = match rng.below(6) {
      0 => :failed
      1 if at > 0 => :suspect
      else => :unmarked
    }

    Tank { capacity, liters, walls: draw_milk(edit rng), mark }
  })
}

fn draw_stops(edit rng: random.Rng) -> List<Stop> {
  List.filled_by(1 + rng.below(5), _ => stop(draw_milk(edit rng), 1 + rng.below(7)))
}

// A tank becomes suspect by sharing its pickup with the first, which then fails and is washed.
fn tanker_like(tanks: [Tank]) -> Tanker {
  var history = List<Event>()
  for at, tank in reverse tanks {
    milk = tank.walls else continue
    var shares: List<Liters> =
      List.filled_by(tanks.size, other => if other == at { max(tank.liters, 1) } else { 0 })
    if tank.mark is :suspect { shares[0] = 1 }
    history.push(collect(at, milk, shares))
    if tank.mark is :suspect { history.extend([:fail_check(0), deliver(0, 1), :wash(0)]) }
    if tank.mark is :failed { history.push(:fail_check(at)) }
    if tank.liters == 0 { history.push(deliver(at, 1)) }
  }

  tanker_after(tanks.map(tank => tank.capacity), history)
}

test "from any tanker, and whatever the farms give, no placing ranks above the proposal" (
  seed: u64,
) {
  var rng = random.new(seed)
  var tanks = draw_tanks(edit rng), tanker = tanker_like(tanks)
  stops = draw_stops(edit rng)
  for at, next in stops {
    (milk, liters, later) = (next.farm.milk, 1 + rng.below(9), stops[at + 1..])
    choices = placings(tanks, milk, liters)
    proposal = propose(tanker, milk, liters, later)
    expect (proposal is none) == choices.is_empty()

    shares = proposal else continue
    achieved = merit(tanks, milk, shares, later)
    expect choices.has(shares)
    expect achieved == choices.map(choice => merit(tanks, milk, choice, later)).max()
    expect stops_that_fit(tanker, milk, shares, later) == (achieved.0.find(false) else later.size)

    tanks = poured(tanks, milk, shares)
    tanker.record(entry(collect(tanks.size + at, milk, shares)))
  }
}

test "the stops that room was kept for do fit, unless a farm gives more than expected" (seed: u64) {
  var rng = random.new(seed)
  var tanker = tanker_like(draw_tanks(edit rng))
  stops = draw_stops(edit rng)
  var promised = 0
  for at, next in stops {
    (milk, later) = (next.farm.milk, stops[at + 1..])
    shares = propose(tanker, milk, 1 + rng.below(next.expected_liters), later) else {
      expect at >= promised
      return
    }

    promised = max(promised, at + 1 + stops_that_fit(tanker, milk, shares, later))
    tanker.record(entry(collect(tanker.compartments.size + at, milk, shares)))
  }
}

test "a farm that's too big loses no room to the other kind of milk, if that can be topped up" (
  seed: u64,
) {
  var rng = random.new(seed)
  tanks = draw_tanks(edit rng)
  tanker = tanker_like(tanks)
  var later = draw_stops(edit rng)
  (milk, other) = each((MilkKind.organic, MilkKind.conventional), (:conventional, :organic))
  to_top_up =
    tanks.filter(tank => tank.takes(milk) and not tank.takes(other)).sum(tank => tank.room())
  room = room_to_propose(tanker, other)
  later.insert(rng.below(later.size + 1), stop(other, room + 1))
  for liters in 1..=to_top_up {
    var after = copy tanker
    shares = propose(tanker, milk, liters, later) else panic("there's room")
    after.record(entry(collect(tanks.size, milk, shares)))
    expect room_to_propose(after, other) == room
  }
}
