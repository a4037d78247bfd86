// A farm's tank chart, which converts a dipstick depth to liters.
import ./units { Liters, Millimeters }

// Each row is a depth and the liters in the tank at that depth.
pub type Chart = List<(Millimeters, Liters)>
  where it.size >= 2, "needs at least two rows",
    every i in 1..it.size { it[i - 1].0 < it[i].0 }, "must have depths that rise",
    every i in 1..it.size { it[i - 1].1 <= it[i].1 }, "can't have fewer liters at a greater depth"

// Returns none for a depth outside the chart, since the tank's shape isn't known there.
pub fn liters_at(chart: Chart, depth: Int) -> Liters? {
  claim (result is not none) == (chart[0].0 <= depth <= chart[chart.size - 1].0)
  claim if result is some(liters) {
    every i in 1..chart.size {
      if chart[i - 1].0 <= depth <= chart[i].0 {
        is_near_line(chart[i - 1], chart[i], depth, liters)
      }
    }
  }

  // A farmer who reads the printed chart gets the same figure.
  claim every row in chart {
    if row.0 == depth { result == some(row.1) }
  }

  if depth < chart[0].0 { return none }
  for i in 1..chart.size {
    if depth <= chart[i].0 { return interpolate(chart[i - 1], chart[i], depth) }
  }

  none
}

// True if `liters` is within half a liter of the straight line between two rows.
spec fn is_near_line(
  low: (Millimeters, Liters),
  high: (Millimeters, Liters),
  depth: Int,
  liters: Int,
) -> Bool {
  span = high.0 - low.0
  exact_times_span = low.1 * (high.0 - depth) + high.1 * (depth - low.0)
  -span <= 2 * (liters * span - exact_times_span) <= span
}

// Half a liter is rounded up.
fn interpolate(low: (Millimeters, Liters), high: (Millimeters, Liters), depth: Int) -> Liters {
  require low.0 <= depth <= high.0, low.0 < high.0, low.1 <= high.1

  span = high.0 - low.0
  low.1 + (2 * (high.1 - low.1) * (depth - low.0) + span) / (2 * span)
}

// Where to stop pumping, and the liters that takes.
pub data Advice { depth: Millimeters, liters: Liters }

// True if `depth` is on the chart, and pumping down to it from `found` liters takes at most `room`.
spec fn fits(chart: Chart, found: Int, depth: Millimeters, room: Int) -> Bool {
  liters_at(chart, depth) is some(left) and found - left <= room
}

// True if the advised depth takes some milk and fits, and no lower one fits. With no advice, it's
// true if no depth that fits would take any.
pub spec fn is_best_advice(advice: Advice?, chart: Chart, found: Int, room: Int) -> Bool {
  best = advice else return every depth: Millimeters {
    if fits(chart, found, depth, room) { (liters_at(chart, depth) else 0) >= found }
  }

  liters_at(chart, best.depth) is some(left)
    and best.liters == found - left
    and 0 < best.liters <= room
    and every lower: Millimeters { lower >= best.depth or not fits(chart, found, lower, room) }
}

// Returns the lowest depth that a tank of `found` liters can be pumped down to, or none if there's
// no room for what any depth would take.
pub fn advise(chart: Chart, found: Liters, room: Int) -> Advice? {
  require found <= chart[chart.size - 1].1, room >= 0

  claim is_best_advice(result, chart, found, room)

  // A chart may have a million depths, so the range is halved. `high` always fits.
  var low: Millimeters = chart[0].0, high: Millimeters = chart[chart.size - 1].0
  while low < high {
    invariant chart[0].0 <= low <= high and fits(chart, found, high, room)
    invariant every lower: Millimeters { lower >= low or not fits(chart, found, lower, room) }

    middle = (low + high) / 2
    prove every lower: Millimeters {
      if lower <= middle and fits(chart, found, lower, room) { fits(chart, found, middle, room) }
    } by {
      deeper_is_no_less(chart, lower, middle)
    }

    if found - liters_on_chart(chart, middle) <= room { high = middle } else { low = middle + 1 }
  }

  prove every depth: Millimeters {
    if depth >= high and liters_at(chart, depth) is some(left) {
      left >= (liters_at(chart, high) else 0)
    }
  } by {
    deeper_is_no_less(chart, high, depth)
  }

  liters = found - liters_on_chart(chart, high)
  if liters > 0 { Advice { depth: high, liters } } else { none }
}

pub fn liters_on_chart(chart: Chart, depth: Millimeters) -> Liters {
  liters_at(chart, depth) else panic("the depth is on the chart")
}

// Rounding never gives a greater depth fewer liters.
proof fn deeper_is_no_less(chart: Chart, low: Millimeters, high: Millimeters) {
  require chart[0].0 <= low <= high <= chart[chart.size - 1].0

  claim (liters_at(chart, low) else 0) <= (liters_at(chart, high) else 0)

  if low < high {
    deeper_is_no_less(chart, low, high - 1)
    row = chart.find_where(row => row.0 >= high) else return
    (less, more) = (liters_at(chart, high - 1) else 0, liters_at(chart, high) else 0)
    line_does_not_fall(chart[row - 1], chart[row], high, less, more)
  }
}

proof fn line_does_not_fall(
  low: (Millimeters, Liters),
  high: (Millimeters, Liters),
  depth: Int,
  less: Int,
  more: Int,
) {
  require low.0 < high.0, low.1 <= high.1
  require is_near_line(low, high, depth - 1, less), is_near_line(low, high, depth, more)

  claim less <= more
}
