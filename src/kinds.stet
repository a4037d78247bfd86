// Whether the route and the traces give each farm the same kind of milk. If they don't, the form
// can't know which is right.
import ./events { Entry }
import ./mixing { could_reach, is_aboard }
import ./route { Farm, MilkKind, Route }
import ./tanker { Tanker }

// True if every pickup in a present trace has the kind of milk that the route gives its supplier.
pub spec fn kinds_agree(route: Route, entries: [Entry]) -> Bool {
  every stop in route.stops {
    every source, entry in entries {
      every at: Size {
        if could_reach(entries, source, at)
            and entry.event is :collect(pickup)
            and pickup.reading.farm.supplier == stop.farm.supplier {
          pickup.reading.farm.milk == stop.farm.milk
        }
      }
    }
  }
}

// `farm` is as the route has it. A docket from before this was checked may have both kinds from one
// farm, and then neither would agree.
pub data ChangedKind { farm: Farm, collected_as: MilkKind, has_both: Bool }

table other_kind(milk: MilkKind) -> MilkKind {
  :organic      => :conventional
  :conventional => :organic
}

// Returns the route's first farm that has a pickup of the other kind in a present trace.
pub fn changed_kind(route: Route, tanker: Tanker) -> ChangedKind? {
  claim (result is none) == kinds_agree(route, tanker.entries)

  aboard = kinds_aboard(tanker)
  for stop in route.stops {
    (supplier, other) = (stop.farm.supplier, other_kind(stop.farm.milk))
    if aboard.has(Supply { supplier, milk: other }) {
      has_both = aboard.has(Supply { supplier, milk: stop.farm.milk })
      return ChangedKind { farm: stop.farm, collected_as: other, has_both }
    }
  }

  none
}

data Supply { supplier: Text, milk: MilkKind }

fn kinds_aboard(tanker: Tanker) -> Set<Supply> {
  claim every supply: Supply {
    result.has(supply) == any source: Size {
      is_aboard(tanker.entries, source)
        and tanker.entries[source].event is :collect(pickup)
        and pickup.reading.farm.supplier == supply.supplier
        and pickup.reading.farm.milk == supply.milk
    }
  }

  var sources = Set<Size>()
  for at, compartment in tanker.compartments {
    invariant every source: Size {
      sources.has(source) == any done in 0..at { could_reach(tanker.entries, source, done) }
    }

    sources.add_all(compartment.sources)
  }

  Set.of(sources.map(source => supply_of(tanker.entries[source])))
}

fn supply_of(entry: Entry) -> Supply {
  farm = entry.pickup().reading.farm
  Supply { supplier: farm.supplier, milk: farm.milk }
}
