// What several files of tests share.
import ./events { Bottle, Delivery, Entry, Event, Pickup, Pumping, Reading }
import ./route { Capacities, Farm, MilkKind, Name, Route }
import ./tanker { Tanker }
import ./units { Liters }

pub const route_json: [u8] = embed "../examples/route.json"

pub fn sample_route() -> Route {
  Route.parse(route_json) catch e { panic("{e}") }
}

pub fn farm(supplier: Name, milk: MilkKind) -> Farm {
  Farm { supplier, name: "Farm {supplier}", milk }
}

// Cold milk from a farm whose supplier number is its bottle's.
pub fn pickup(bottle: Bottle, milk: MilkKind, shares: List<Liters>) -> Pickup {
  reading = Reading {
    farm: farm("{bottle}", milk),
    depth: 500,
    liters: shares.sum(),
    celsius: 4,
    max_celsius: 6,
    bottle,
  }

  Pickup { reading, shares }
}

pub fn collect(bottle: Bottle, milk: MilkKind, shares: List<Liters>) -> Event {
  :collect(pickup(bottle, milk, shares))
}

pub fn pump(from: Size, to: Size, liters: Liters) -> Event { :pump(Pumping { from, to, liters }) }

pub fn deliver(compartment: Size, liters: Liters) -> Event {
  :deliver(Delivery { compartment, liters, metered: liters })
}

pub fn entry(event: Event) -> Entry { Entry { time: Moment.epoch(), event } }

pub fn tanker_after(capacities: Capacities, history: [Event]) -> Tanker {
  var tanker = Tanker.new(capacities)
  for event in history {
    tanker.record(entry(event)) catch _ { panic("an event was refused") }
  }

  tanker
}
