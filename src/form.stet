// What the driver types at a farm, and how it's checked.
import ./bottles { bottle_holder, is_in_use }
import ./chart { Chart, liters_at, liters_on_chart }
import ./events { Bottle, Reading, Rest }
import ./route { Route, Stop }
import ./tanker { Tanker }
import ./units { Celsius, Liters, Millimeters, celsius_text }

pub type Field = depth | temperature | bottle

pub data Form { depth: Text = "", temperature: Text = "", bottle: Text = "" }

pub data Mistake { field: Field, message: Text }
pub data TooWarm { celsius: Celsius }

fn measure(chart: Chart, typed: Str) -> (Millimeters, Liters) {
  depth = typed.trim().to_int()
    else fail Mistake { field: :depth, message: "Type the depth in whole millimeters." }
  liters = liters_at(chart, depth) else {
    range = "{chart[0].0} to {chart[chart.size - 1].0} mm"
    fail Mistake { field: :depth, message: "This farm's chart only covers {range}." }
  }

  (depth, liters)
}

pub fn Form.depth_and_liters(self, stop: Stop) -> (Millimeters, Liters) {
  (depth, liters) = measure(stop.chart, @depth)
  if liters == 0 {
    fail Mistake { field: :depth, message: "At that depth there's no milk." }
  }

  (depth, liters)
}

// Milk freezes at about this, so a lower reading is a slip, and could hide warm milk.
const min_celsius: Celsius = -0.5

// A second decimal place is refused, since rounding could take a reading under the limit. So is a
// letter, since `read` would take an e for an exponent.
fn parse_celsius(typed: Str) -> Celsius? {
  if typed.bytes.any(byte => byte.is_letter()) { none } else { Celsius.read(typed.trim()) }
}

fn Form.celsius(self, route: Route) -> Celsius {
  celsius = parse_celsius(@temperature) else fail Mistake {
    field: :temperature,
    message: "Type the temperature to one decimal place, as in 3.8.",
  }

  if celsius < min_celsius {
    fail Mistake {
      field: :temperature,
      message: "Milk freezes below {celsius_text(min_celsius)}, so check the temperature.",
    }
  }

  if celsius > route.max_celsius { fail TooWarm { celsius } }
  celsius
}

pub fn parse_bottle(typed: Str) -> Bottle {
  typed.trim().parse_digits(10)
    else fail Mistake { field: :bottle, message: "Type the number on the sample bottle." }
}

fn Form.free_bottle(self, tanker: Tanker) -> Bottle {
  bottle = parse_bottle(@bottle)
  if bottle_holder(tanker, bottle) is some(farm) {
    fail Mistake {
      field: :bottle,
      message: "Bottle {bottle} already has the sample from {farm.name}.",
    }
  }

  bottle
}

pub fn Form.reading(self, route: Route, stop: Stop, tanker: Tanker) -> Reading {
  claim if succeeds {
    result.farm == stop.farm
      and liters_at(stop.chart, result.depth) == some(result.liters)
      and result.rest is none
      and result.celsius <= result.max_celsius == route.max_celsius
  }

  // No reading is colder than milk can be.
  claim if succeeds { result.celsius >= -0.5 }

  // What's read is what was typed.
  claim if succeeds {
    @depth.trim().to_int() == some(result.depth)
      and Celsius.read(@temperature.trim()) == some(result.celsius)
      and @bottle.trim().parse_digits(10) == some(result.bottle)
  }

  // A temperature with a letter is a slip, and never a number.
  claim if succeeds {
    every byte in @temperature.bytes { not byte.is_letter() }
  }

  claim if succeeds { not is_in_use(tanker.entries, result.bottle) }

  // A form with nothing wrong in it is accepted.
  claim if @depth.trim().to_int() is some(depth)
      and (liters_at(stop.chart, depth) else 0) > 0
      and not @temperature.bytes.any(byte => byte.is_letter())
      and Celsius.read(@temperature.trim()) is some(celsius)
      and -0.5 <= celsius <= route.max_celsius
      and @bottle.trim().parse_digits(10) is some(bottle)
      and not is_in_use(tanker.entries, bottle) {
    succeeds
  }

  celsius = @celsius(route)
  (depth, liters) = @depth_and_liters(stop)
  bottle = @free_bottle(tanker)
  Reading { farm: stop.farm, depth, liters, celsius, max_celsius: route.max_celsius, bottle }
}

// Checks one field by itself, so that warm milk can be refused before it has been measured.
pub fn Form.check(self, field: Field, route: Route, stop: Stop, tanker: Tanker) {
  match field {
    :depth => _ = @depth_and_liters(stop)
    :temperature => _ = @celsius(route)
    :bottle => _ = @free_bottle(tanker)
  }
}

// Returns the reading for pumping down to the depth that was typed, or for the whole tank if
// nothing was.
pub fn pumped_down(reading: Reading, chart: Chart, typed: Str) -> Reading {
  // The liters taken and the liters left add up to the chart's for the first depth.
  claim if succeeds {
    liters_at(chart, reading.depth) is some(found) and result.liters + result.liters_left() == found
  }

  claim if succeeds {
    result == Reading { ..reading, liters: result.liters, rest: result.rest }
  }

  claim if succeeds { (result.rest is none) == typed.is_blank() }
  claim if succeeds and result.rest is some(rest) {
    typed.trim().to_int() == some(rest.depth) and liters_at(chart, rest.depth) == some(rest.liters)
  }

  // A depth is accepted just when it takes something and leaves something.
  claim succeeds
    == (typed.is_blank()
      or (typed.trim().to_int() is some(depth)
        and 0 < (liters_at(chart, depth) else 0) < (liters_at(chart, reading.depth) else 0)))

  found = liters_on_chart(chart, reading.depth)
  if typed.is_blank() { return Reading { ..reading, liters: found, rest: none } }

  (depth, left) = measure(chart, typed)
  if left >= found {
    fail Mistake { field: :depth, message: "That depth takes no milk." }
  }

  if left == 0 {
    fail Mistake {
      field: :depth,
      message: "That depth leaves no milk. For the whole tank, leave this empty.",
    }
  }

  Reading { ..reading, liters: found - left, rest: Rest { depth, liters: left } }
}
