import ./fixtures { collect, sample_route, tanker_after }

// Reads a form for the sample route's first stop, when bottle 7 is in use.
fn read(depth: Str, temperature: Str, bottle: Str) -> Reading {
  route = sample_route()
  tanker = tanker_after([100], [collect(7, :organic, [10])])
  Form { depth, temperature, bottle }.reading(route, route.stops[0], tanker)
}

test "a form becomes a reading, in liters" {
  reading = read(" 600 ", "3.8", "0042")
  expect (reading.depth, reading.liters, reading.bottle) == (600, 2400, 42)
    and reading.celsius == 3.8
}

test "a depth has to be on the chart" {
  depth = each("", "6OO", "600.5", "-600", "99", "1201", "99999999999999999999")
  expect read(depth, "4", "1") fails Mistake { field: :depth, .. }
}

test "an empty tank has nothing to collect" {
  stop = Stop { ..sample_route().stops[0], chart: [(0, 0), (10, 10)] }
  expect Form { depth: "0" }.depth_and_liters(stop) fails Mistake { field: :depth, .. }
}

test "milk is accepted up to the limit" {
  expect read("600", each("6", "6.0", "-0.3"), "1").liters == 2400
  expect read("600", "6.1", "1") fails TooWarm { .. }
  expect read("", "6.1", "") fails TooWarm { .. }
}

test "a temperature isn't guessed at" {
  expect read("600", each("", "6.04", "3,8", "cold"), "1") fails Mistake { field: :temperature, .. }
}

test "a bottle has a number, and holds one sample" {
  expect read("600", "4", each("", "-1", "A1", "7", "007", "9223372036854775808")) fails Mistake {
    field: :bottle,
    ..,
  }
}

// Tries a letter at each place in each field, with digits after it or without.
test "a letter in any field is a mistake in that field" {
  (field, letter) = (each(Field.all), Char(each("abcdefghijklmnopqrstuvwxyzEX".bytes)))
  for (before, after) in [("", "1"), ("0", "1"), ("4", "0"), ("200", "0"), ("4", "-1"), ("4", "")] {
    var typed: List<Text> = ["600", "4", "1"]
    typed[Int(field)] = "{before}{letter}{after}"
    expect read(typed[0], typed[1], typed[2]) fails Mistake { field: found, .. } and found == field
  }
}
