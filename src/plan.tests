import ./events { Event }
import ./route { Capacities }
import ./samples { collect, deliver, entry, farm, sample_route, tanker_after }

fn stop(milk: MilkKind, expected_liters: Liters) -> Stop {
  Stop { farm: farm("1", milk), expected_liters, chart: [(0, 0), (1, 1)] }
}

test "a compartment that's in use is topped up before another is opened" {
  tanker = tanker_after([100, 100], [collect(1, :conventional, [0, 50])])
  expect propose(tanker, :conventional, 50, []) == [0, 50]
  expect propose(tanker, :organic, 50, []) == [50, 0]
}

test "milk is split only when that's needed" {
  tanker = tanker_after([100, 100], [collect(1, :conventional, [90, 0])])
  expect propose(tanker, :conventional, 100, []) == [0, 100]
  expect propose(tanker, :conventional, 110, []) == [10, 100]
  expect propose(tanker, :conventional, 111, []) is none
}

test "the large compartment is kept for a large organic farm" {
  tanker = Tanker.new([100, 40, 40])
  expect propose(tanker, :conventional, 60, []) == [60, 0, 0]
  expect propose(tanker, :conventional, 60, [stop(:organic, 90)]) == [0, 40, 20]
}

test "of two choices that fit the later stops, the one with more to spare wins" {
  later = [stop(:organic, 10), stop(:conventional, 48)]
  expect propose(Tanker.new([50, 100]), :conventional, 1, later) == [0, 1]
}

test "organic milk isn't proposed for a compartment that's empty but unwashed" {
  history: List<Event> = [collect(1, :conventional, [10]), deliver(0, 10)]
  expect propose(tanker_after([100], history), :organic, 1, []) is none
  expect propose(tanker_after([100], history + [:wash(0)]), :organic, 1, []) == [1]
}

test "the driver's own choice is filled in the order given" {
  tanker = tanker_after([100, 100, 100], [collect(1, :conventional, [100, 0, 70])])
  expect fill_in_order(tanker, [2, 1], 50) == [0, 20, 30]
  expect fill_in_order(tanker, [1, 2], 50) == [0, 50, 0]
  expect fill_in_order(tanker, [0, 2], 50) == [0, 0, 30]
}

// Follows the proposals until a stop doesn't fit, and returns how many did.
fn drive(edit tanker: Tanker, stops: [Stop]) -> Int {
  for at, next in stops {
    shares = propose(tanker, next.farm.milk, next.expected_liters, stops[at + 1..]) else return at
    tanker.record(entry(collect(at, next.farm.milk, shares))) catch _ { panic("it was refused") }
  }

  stops.size
}

test "the whole sample route fits" {
  route = sample_route()
  var tanker = Tanker.new(route.compartments)
  expect drive(edit tanker, route.stops) == 5
}

// A slow model, which tries every way of giving each compartment to one kind of milk.
fn can_hold(capacities: [Int], organic: Int, conventional: Int) -> Bool {
  first = capacities.first() else return organic <= 0 and conventional <= 0
  can_hold(capacities[1..], organic - first, conventional)
    or can_hold(capacities[1..], organic, conventional - first)
}

type Small = Int where 1 <= it <= 12
type SmallTanker = List<Small> where 1 <= it.size <= 5

test "the proposals fit as many stops as anything could, and never mix the kinds" (
  sizes: SmallTanker,
  farms: List<(MilkKind, Small)>,
) {
  capacities: Capacities = sizes.map(size => size)
  var tanker = Tanker.new(capacities)
  stops_made = drive(edit tanker, farms.map(((milk, liters)) => stop(milk, liters)))

  var totals = [0, 0], most = 0
  for (milk, liters) in farms {
    totals[Int(milk)] += liters
    if can_hold(sizes.map(size => size), totals[0], totals[1]) { most += 1 }
  }

  expect stops_made == most
  for at in 0..sizes.size {
    expect Set.of(tanker.trace(at).map(sample => sample.reading.farm.milk)).size <= 1
  }
}

test "a compartment that has failed its check isn't proposed until it's washed" {
  history: List<Event> = [collect(1, :conventional, [10]), :fail_check(0), deliver(0, 10)]
  expect propose(tanker_after([100], history), :conventional, 1, []) is none
  expect propose(tanker_after([100], history + [:wash(0)]), :conventional, 1, []) == [1]
}
