// How far the tanker has got on one run of the route.
import ./events { Entry, Pickup, Reading }
import ./route { Farm, Route, Stop }
import ./units { Celsius, Liters }

// A farm's pickups in this run: the liters of them all, and the last one. The two sources are the
// first's and the last's indexes in the entries.
pub data Tally { taken: Int, last: Pickup, first_source: Size, last_source: Size }

pub fn Tally.liters_left(self) -> Liters { @last.reading.liters_left() }

// Why a visit took no milk.
pub type Miss = too_warm(Celsius) | skipped

// What has happened at one farm in this run. It has a `miss` if its latest visit took no milk.
pub data Progress { tally: Tally? = none, miss: Miss? = none }

pub fn Progress.liters_left(self) -> Liters { @tally?.liters_left() else 0 }

fn Progress.add_pickup(edit self, pickup: Pickup, source: Size) {
  @tally = Tally {
    taken: (@tally?.taken else 0) + pickup.reading.liters,
    last: pickup,
    first_source: @tally?.first_source else source,
    last_source: source,
  }

  @miss = none
}

pub data Shortfall { left: Liters, found: Int }

pub type Run {
  // The farms that have been visited, by their supplier numbers.
  farms: Map<Text, Progress> = Map(),
  pub readonly collected: Int = 0,
  pub readonly delivered: Int = 0,
  pub readonly metered: Int = 0,
}

pub fn Run.current(entries: [Entry]) -> Run {
  start = entries.find_last_where(entry => entry.event is :start_run) else 0
  var run = Run {}
  for index in start..entries.size {
    match entries[index].event {
      :collect(pickup) => {
        run.visit(pickup.reading.farm).add_pickup(pickup, index)
        run.collected += pickup.reading.liters
      }
      :refuse(milk) => run.visit(milk.farm).miss = :too_warm(milk.celsius)
      :skip(farm) => run.visit(farm).miss = :skipped
      :deliver(delivery) => {
        run.delivered += delivery.liters
        run.metered += delivery.metered
      }
      :pump(_)
        | :fail_check(_)
        | :fail_delivery(_)
        | :wash(_)
        | :start_run
        | :correct_bottle(_) => {}
    }
  }

  run
}

fn Run.visit(edit self, farm: Farm) -> edit Progress {
  @farms.get_or_insert(farm.supplier, Progress {})
}

pub fn Run.progress(self, farm: Farm) -> Progress { @farms.get(farm.supplier) else Progress {} }

pub fn Run.liters_left(self, farm: Farm) -> Liters {
  @farms.get(farm.supplier)?.liters_left() else 0
}

// Returns every farm that has milk left, even one that's no longer in the route file, in the order
// of their first pickups.
pub fn Run.leftovers(self) -> List<Tally> {
  @farms
    .filter_map((_, progress) => progress.tally)
    .filter(tally => tally.liters_left() > 0)
    .sorted_by(tally => tally.first_source)
}

// Returns none unless the reading finds fewer liters than were left at its farm.
pub fn Run.shortfall(self, reading: Reading) -> Shortfall? {
  (left, found) = (@liters_left(reading.farm), reading.liters_found())
  if found < left { Shortfall { left, found } } else { none }
}

pub fn Run.is_waiting(self, farm: Farm) -> Bool {
  progress = @farms.get(farm.supplier) else return true
  progress.miss is none and progress.liters_left() > 0
}

pub fn Run.is_emptied(self, farm: Farm) -> Bool {
  progress = @farms.get(farm.supplier) else return false
  progress.miss is none and progress.liters_left() == 0
}

// Returns the positions of the other stops that are waiting, in the order that the driver will
// reach them from stop `at`. Any that were passed by come last.
pub fn Run.waiting_after(self, route: Route, at: Size) -> List<Size> {
  count = route.stops.size
  others: List<Size> = List.filled_by(count - 1, step => (at + 1 + step) % count)
  others.filter(other => @is_waiting(route.stops[other].farm))
}

// A farm that has had a part taken expects the liters that were left.
pub fn Run.stops_to_come(self, route: Route, at: Size) -> List<Stop> {
  @waiting_after(route, at).map(other => {
    stop = route.stops[other]
    left = @liters_left(stop.farm)
    Stop { ..stop, expected_liters: if left > 0 { left } else { stop.expected_liters } }
  })
}
