// How far the tanker has got on one run of the route.
import ./events { Entry, Pickup, Reading }
import ./route { Farm, Route, Stop }
import ./units { Celsius, Liters }

pub type Visit = collected | too_warm(Celsius) | skipped

// The liters of all of a farm's pickups in this run, and the last one, whose index in the entries
// is `source`.
pub data Tally { taken: Int, last: Pickup, source: Size }

pub fn Tally.left(self) -> Liters { @last.reading.liters_left() }

pub data Shortfall { left: Liters, found: Int }

pub type Run {
  // The last visit to each farm, by its supplier number.
  visits: Map<Text, Visit> = Map(),
  tallies: Map<Text, Tally> = Map(),
  pub readonly collected: Int = 0,
  pub readonly delivered: Int = 0,
  pub readonly metered: Int = 0,
}

pub fn Run.current(entries: [Entry]) -> Run {
  start = entries.find_last_where(entry => entry.event is :start_run) else 0
  var run = Run {}
  for index in start..entries.size {
    match entries[index].event {
      :collect(pickup) => {
        (farm, liters) = (pickup.reading.farm, pickup.reading.liters)
        taken = (run.tally(farm)?.taken else 0) + liters
        run.tallies[farm.supplier] = Tally { taken, last: pickup, source: index }
        run.visits[farm.supplier] = :collected
        run.collected += liters
      }
      :refuse(milk) => run.visits[milk.farm.supplier] = :too_warm(milk.celsius)
      :skip(farm) => run.visits[farm.supplier] = :skipped
      :deliver(delivery) => {
        run.delivered += delivery.liters
        run.metered += delivery.metered
      }
      :pump(_)
        | :fail_check(_)
        | :fail_delivery(_)
        | :wash(_)
        | :start_run
        | :correct_bottle(_) => {}
    }
  }

  run
}

pub fn Run.visit(self, farm: Farm) -> Visit? { @visits.get(farm.supplier) }

pub fn Run.tally(self, farm: Farm) -> Tally? { @tallies.get(farm.supplier) }

// Returns none unless the farm's last pickup left some milk.
pub fn Run.liters_left(self, farm: Farm) -> Liters? {
  left = try @tally(farm)?.left()
  if left > 0 { left } else { none }
}

// Returns every farm that has milk left, even one that's no longer in the route file.
pub fn Run.leftovers(self) -> List<Tally> { @tallies.values().filter(tally => tally.left() > 0) }

// Returns none unless the reading finds fewer liters than were left at its farm.
pub fn Run.shortfall(self, reading: Reading) -> Shortfall? {
  (left, found) = (try @liters_left(reading.farm), reading.liters_found())
  if found < left { Shortfall { left, found } } else { none }
}

pub fn Run.is_waiting(self, farm: Farm) -> Bool {
  match @visit(farm) {
    none => true
    some(:collected) => @liters_left(farm) is not none
    some(:too_warm(_) | :skipped) => false
  }
}

pub fn Run.is_emptied(self, farm: Farm) -> Bool {
  @visit(farm) is some(:collected) and @liters_left(farm) is none
}

// Returns the positions of the other stops that are waiting, in the order that the driver will
// reach them from stop `at`. Any that were passed by come last.
pub fn Run.waiting_after(self, route: Route, at: Size) -> List<Size> {
  count = route.stops.size
  others: List<Size> = List.filled_by(count - 1, step => (at + 1 + step) % count)
  others.filter(other => @is_waiting(route.stops[other].farm))
}

// A farm that has had a part taken expects the liters that were left.
pub fn Run.stops_to_come(self, route: Route, at: Size) -> List<Stop> {
  @waiting_after(route, at).map(other => {
    stop = route.stops[other]
    Stop { ..stop, expected_liters: @liters_left(stop.farm) else stop.expected_liters }
  })
}
