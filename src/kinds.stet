// Whether the route and the traces give each farm the same kind of milk. If they don't, the form
// can't know which is right.
import ./events { Entry }
import ./mixing { could_reach }
import ./route { Route }

// True if every pickup in a present trace has the kind of milk that the route gives its supplier.
pub spec fn kinds_agree(route: Route, entries: [Entry]) -> Bool {
  every stop in route.stops {
    every source, entry in entries {
      every at: Size {
        if could_reach(entries, source, at)
            and entry.event is :collect(pickup)
            and pickup.reading.farm.supplier == stop.farm.supplier {
          pickup.reading.farm.milk == stop.farm.milk
        }
      }
    }
  }
}
