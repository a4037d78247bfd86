// The routes, farms and events that several files of tests share.
import ./events { Bottle, Correction, Delivery, Entry, Event, LateResult, Pickup, Pumping, Reading }
import ./route { Capacities, Farm, MilkKind, Name, Route, Stop }
import ./tanker { Tanker }
import ./units { Liters }

pub const route_json: [u8] = embed "../examples/route.json"

pub fn sample_route() -> Route {
  Route.parse(route_json) catch e { panic("{e}") }
}

pub fn farm(supplier: Name, milk: MilkKind) -> Farm {
  Farm { supplier, name: "Farm {supplier}", milk }
}

// Farms A, B and C are conventional, and have a liter to the millimeter.
pub fn plain_route() -> Route {
  stops = ["A", "B", "C"].map(supplier => Stop {
    farm: farm(supplier, :conventional),
    expected_liters: 1000,
    chart: [(0, 0), (10_000, 10_000)],
  })

  Route { name: "Plain", compartments: [8000, 6000, 4000], max_celsius: 6, stops }
}

// Cold milk from a farm whose supplier number is its bottle's.
pub fn pickup(bottle: Bottle, milk: MilkKind, shares: List<Liters>) -> Pickup {
  reading = Reading {
    farm: farm("{bottle}", milk),
    depth: 500,
    liters: shares.sum(),
    celsius: 4,
    max_celsius: 6,
    bottle,
  }

  Pickup { reading, shares }
}

pub fn collect(bottle: Bottle, milk: MilkKind, shares: List<Liters>) -> Event {
  :collect(pickup(bottle, milk, shares))
}

pub fn pump(from: Size, to: Size, liters: Liters) -> Event { :pump(Pumping { from, to, liters }) }

pub fn deliver(compartment: Size, liters: Liters) -> Event {
  :deliver(Delivery { compartment, liters, metered: liters })
}

pub fn fail_delivery(delivery: Size, compartment: Size) -> Event {
  :fail_delivery(LateResult { delivery, compartment, delivered_at: Moment.epoch() })
}

// Corrects a pickup that `collect` made with bottle `first` and conventional milk.
pub fn correct(source: Size, first: Bottle, from: Bottle, to: Bottle) -> Event {
  :correct_bottle(Correction { source, farm: farm("{first}", :conventional), from, to })
}

pub fn entry(event: Event) -> Entry { Entry { time: Moment.epoch(), event } }

pub fn tanker_after(capacities: Capacities, history: [Event]) -> Tanker {
  var tanker = Tanker.new(capacities)
  for event in history {
    tanker.record(entry(event)) catch _ { panic("an event was refused") }
  }

  tanker
}
