// The route file: the tanker's compartments, the dairy's limits and the farms in the order that
// they're visited.
import json { Json }
import ./chart { Chart }
import ./units { Celsius, Liters, Percent }

// A compartment is chosen with one of the keys 1 to 9.
pub const max_compartments = 9

pub type Capacity = Liters where it > 0, "must be more than 0"
pub type Capacities = List<Capacity> where 1 <= it.size <= max_compartments, "must list 1 to 9"

pub type Name = Text where not it.is_blank(), "can't be blank"

pub table MilkKind | title: Str {
  organic          | "organic"
  conventional     | "conventional"
}

// `supplier` is the dairy's number for the farm, since two farms can have the same name.
pub data Farm { supplier: Name, name: Name, milk: MilkKind }

pub data Stop { farm: Farm, expected_liters: Liters, chart: Chart }

pub data Route {
  name: Name,
  compartments: Capacities,
  max_celsius: Celsius,
  // How far the dairy's meter may be from the docket before the form queries it.
  tolerance_percent: Percent = 0.5,
  stops: List<Stop>,
}
  where not stops.is_empty(), "a route needs a stop",
    has_distinct_suppliers(stops), "two stops have the same supplier"

pub Route is Json

fn has_distinct_suppliers(stops: [Stop]) -> Bool {
  Set.of(stops.map(stop => stop.farm.supplier)).size == stops.size
}

// An unknown field is refused, since it's probably a misspelling.
pub fn Route.parse(source: [u8]) -> Route { json.decode_strict<Route>(source) }
