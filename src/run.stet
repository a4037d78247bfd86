// How far the tanker has got on one run of the route.
import ./events { Entry, Pickup }
import ./route { Farm, Route, Stop }
import ./units { Celsius }

pub type Visit = collected(Pickup) | too_warm(Celsius) | skipped

pub type Run {
  // The last visit to each farm, by its supplier number.
  visits: Map<Text, Visit> = Map(),
  pub readonly collected: Int = 0,
  pub readonly delivered: Int = 0,
  pub readonly metered: Int = 0,
}

pub fn Run.current(entries: [Entry]) -> Run {
  start = entries.find_last_where(entry => entry.event is :start_run) else 0
  var run = Run {}
  for entry in entries[start..] {
    match entry.event {
      :collect(pickup) => {
        run.visits[pickup.reading.farm.supplier] = :collected(pickup)
        run.collected += pickup.reading.liters
      }
      :refuse(milk) => run.visits[milk.farm.supplier] = :too_warm(milk.celsius)
      :skip(farm) => run.visits[farm.supplier] = :skipped
      :deliver(delivery) => {
        run.delivered += delivery.liters
        run.metered += delivery.metered
      }
      :pump(_) | :fail_check(_) | :fail_delivery(_) | :wash(_) | :start_run => {}
    }
  }

  run
}

pub fn Run.visit(self, farm: Farm) -> Visit? { @visits.get(farm.supplier) }

// Returns the positions of the other stops that haven't been visited, in the order that the driver
// will reach them from stop `at`. Any that were passed by come last.
pub fn Run.waiting_after(self, route: Route, at: Size) -> List<Size> {
  count = route.stops.size
  others: List<Size> = List.filled_by(count - 1, step => (at + 1 + step) % count)
  others.filter(other => @visit(route.stops[other].farm) is none)
}

pub fn Run.stops_to_come(self, route: Route, at: Size) -> List<Stop> {
  @waiting_after(route, at).map(other => route.stops[other])
}
