import json
import random
import system { FakeDisk }
import ./cab { Cab, backspace, down, escape, moves, up, saved_docket, with_two_farms }
import ./docket { Docket }
import ./events { receivers }
import ./fixtures { collect, deliver, farm, plain_route, tanker_after }
import ./route { MilkKind, Route, Stop }

with Fs, Disk, FileInfo, FileControl = FakeDisk.new()

test "the screen shows the compartments and the route's farms" {
  screen = Cab.new([collect(1, :organic, [1500, 10, 0]), deliver(1, 10)]).press("")
  expect screen.contains("Limit 6.0 °C") and screen.contains("Kilbehenny")
  expect screen.contains("1,500 of 8,000 L  organic, 1 sample")
  expect screen.contains("0 of 6,000 L  unwashed after organic")
  expect screen.contains("0 of 4,000 L  clean")
}

test "two stops with one name are told apart by their supplier numbers" {
  var route = plain_route()
  for at, supplier in ["1041", "1042"] {
    route.stops[at].farm = Farm { supplier, name: "Murphy, Ballygiblin", milk: :conventional }
  }

  var cab = Cab.on(route)
  rows =
    cab.press("\r1000\r-0.5\r11\r\r").lines().filter(row => row.starts_with("Murphy, Ballygiblin "))
  expect rows.size == 2 and rows[0].contains(" 1041 ") and rows[1].contains(" 1042 ")
}

test "a stop is measured, placed and saved" {
  var cab = Cab.new()
  expect cab.press("\r800").contains("= 3,300 L")
  expect cab.press("\r3.8\r501\r").contains("Proposed: 3,300 L into 1.")
  expect cab.press("\r").contains("Collected 3,300 L into 1 from Murphy, Ballygiblin.")
  expect cab.levels() == [3300, 0, 0] and cab.app.selected_stop == 1
  expect saved_docket() == cab.app.docket.value
  expect cab.press(up + "\r").contains("has been collected on this run")
}

test "a mistake stays in its field, to be corrected" {
  var cab = Cab.new()
  expect cab.press("\r8000\r").contains("only covers 100 to 1200 mm")
  expect cab.press(backspace + "\r3.8\r501\r").contains("3,300 L into 1")
}

test "a field that was passed by is asked for" {
  var cab = Cab.new()
  expect cab.press("\r\t3.8\t501\r").contains("Type the depth")
  expect cab.session.focused_name() == "depth"
}

test "Esc goes back, and records nothing" {
  var cab = Cab.new()
  cab.press("\r800\r3.8\r501\r")
  expect cab.press(escape).contains("= 3,300 L")
  expect cab.press(escape).contains("about 3,200") and cab.levels() == [0, 0, 0]
}

test "warm milk isn't collected" {
  var cab = Cab.new()
  expect cab.press("\r800\r6.1\r").contains("Don't take this milk")
  expect cab.press("n\t501\r\r").contains("Don't take this milk")
  expect cab.press("y").contains("too warm  6.1")
  expect cab.levels() == [0, 0, 0] and cab.app.selected_stop == 1
}

test "a temperature at which milk would be frozen is refused at its field" {
  var cab = Cab.on(plain_route())
  temperature = each("-38", "-0.6")
  screen = cab.press(each("\r1000\r{temperature}\r", "\r1000\t{temperature}\t11\r"))
  expect screen.contains("Milk freezes") and cab.session.focused_name() == "temperature"
  cab.press("\t11\r\r")
  expect cab.app.docket.tanker.entries.is_empty() and cab.app.question is none
}

test "a temperature with an exponent is refused at its field" {
  var cab = Cab.on(plain_route())
  temperature = each("1e1", "4e0", "4e-1", "4E0")
  screen = cab.press(each("\r1000\r{temperature}\r", "\r1000\t{temperature}\t11\r"))
  expect screen.contains("Type the temperature") and cab.session.focused_name() == "temperature"
  cab.press("\t11\r\r")
  expect cab.entry_count() == 0 and cab.app.question is none
}

test "milk from just above freezing up to the limit is accepted" {
  var cab = Cab.on(plain_route())
  expect cab.press("\r1000\r{each("-0.5", "0", "3.8", "4")}\r11\r\r")
    .contains("Collected 1,000 L into")
}

test "a farm whose milk has cooled can be collected after all" {
  var cab = Cab.new()
  cab.press("\r\t7\ry")
  expect cab.press(up + "\r800\r5.5\r501\r\r").contains("Collected 3,300 L")
}

test "no room is kept for a farm that was skipped" {
  var cab = Cab.new()
  expect cab.press(down + "\r600\r4\r1\r").contains("1,800 L into 2")
  cab.press(escape)
  cab.press(escape)
  expect cab.press(down + down + down + "s").contains("Skipped Brennan")
  expect cab.press(down + "\r600\r4\r1\r").contains("1,800 L into 3")
}

test "a farm that was collected can't be skipped, but is waiting again on a new run" {
  var cab = Cab.new([collect(1041, :conventional, [900, 0, 0])])
  expect cab.press(up + "s").contains("has been collected")
  expect cab.press("ny").contains("about 3,200") and cab.levels() == [900, 0, 0]
}

test "milk that there's no room for isn't collected" {
  var cab = Cab.new([collect(1, :conventional, [8000, 6000, 701])])
  expect cab.press("\r800\r3.8\r501\r").contains("There isn't room")
  cab.press("\r")
  expect cab.levels() == [8000, 6000, 701]
}

test "the driver can choose other compartments, and has to place every liter" {
  var cab = Cab.new()
  expect cab.press("\r1200\r4\r1\r3").contains("1,000 L still needs a compartment")
  expect cab.press("\r").contains("Every liter has to be") and cab.levels() == [0, 0, 0]
  expect cab.press("1124").contains("Your choice: 4,000 L into 3, then 1,000 L into 2.")
  cab.press("\r")
  expect cab.levels() == [0, 1000, 4000]
}

test "mixing organic milk is recorded only after a yes, and it's then conventional" {
  var cab = Cab.new([collect(9, :organic, [0, 0, 100])])
  expect cab.press("\r800\r4\r1\r3\r\r").contains("will mix") and cab.levels() == [0, 0, 100]
  expect cab.press("y").contains("3,400 of 4,000 L  conventional, 2 samples")
}

test "whatever would spoil milk is recorded after a yes, and not after anything else" {
  (keys, warning) = each(
    ("\r800\r4\r1\r2\r", "will mix in compartment 2"),
    ("\r800\r4\r1\r3\r", "compartment 3 will count as"),
    ("1p2\r", "will mix in compartment 2"),
    ("2p1\r", "will mix in compartment 1"),
    ("1p3\r", "compartment 3 will count as"),
    ("3p1\r", "compartment 1 will count as"),
  )
  var cab = Cab.new([
    collect(6, :conventional, [100, 0, 0]),
    collect(7, :conventional, [0, 0, 100]),
    collect(8, :organic, [0, 100, 0]),
    :fail_check(2),
  ])
  expect cab.press(keys).contains(warning) and cab.levels() == [100, 100, 100]
  expect cab.press("\r1u").contains(warning)
  expect not cab.press(each("n", escape)).contains(warning) and cab.levels() == [100, 100, 100]
  cab.press("\ry")
  expect cab.levels() != [100, 100, 100]
}

test "a compartment's number shows whose milk is in it" {
  var cab = with_two_farms()
  screen = cab.press("3")
  expect screen.contains("Compartment 3 since its last wash: 1 sample")
  expect screen.contains("Farm 72")
    and screen.contains("01/01/70 00:00")
    and not screen.contains("Farm 71")
  expect cab.press("2").contains("0 samples")
}

test "pumping moves the liters and adds to the trace" {
  var cab = with_two_farms()
  screen = cab.press("1p3250\r")
  expect screen.contains("Pumped 250 L from 1 to 3.") and cab.levels() == [4750, 0, 1250]
  expect screen.contains("Farm 71") and screen.contains("Farm 72")
}

test "with no amount, as much is pumped as will go" {
  var cab = with_two_farms()
  cab.press("1p3\r")
  expect cab.levels() == [2000, 0, 4000]
  cab.press("1p2\r")
  expect cab.levels() == [0, 2000, 4000]
}

test "pumping that can't be done is explained" {
  (keys, reason) = each(
    ("2p", "no milk to move"),
    ("1p1", "Choose a different compartment"),
    ("1p33001\r", "Compartment 3 only has room for 3,000 L"),
    ("3p21001\r", "Compartment 3 only holds 1,000 L"),
    ("1p2lots\r", "in whole liters"),
  )
  var cab = with_two_farms()
  expect cab.press(keys).contains(reason) and cab.levels() == [5000, 0, 1000]
}

test "a wash needs an empty compartment and a yes" {
  var cab = with_two_farms()
  expect cab.press("3w").contains("still has milk in it")
  expect cab.press("p2\r3wn").contains("Farm 72")
  expect cab.press("wy").contains("0 of 4,000 L  clean")
}

test "each delivery is compared with the docket, and so is the whole run" {
  var cab = with_two_farms()
  expect cab.press("1d4990\r")
    .contains("Delivered 5,000 L from 1, metered 4,990 L, 10 L short (0.20%).")
  expect cab.press("3d1002\r").contains("2 L over (0.20%)") and cab.levels() == [0, 0, 0]
  expect cab.press(escape)
    .contains("Collected 6,000 L, delivered 6,000 L, metered 5,992 L, 8 L short (0.14%)")
}

test "a meter reading beyond the tolerance is queried first" {
  var cab = with_two_farms()
  expect cab.press("1d500\r").contains("Record it anyway?") and cab.levels() == [5000, 0, 1000]
  expect cab.press("y").contains("4,500 L short (90.00%)") and cab.levels() == [0, 0, 1000]
}

// A's 1,000 L are in 1. The route's file has `field` in place of its tolerance.
fn with_tolerance_field(field: Str) -> Cab {
  source = json.encode(plain_route()).replace(`"tolerance_percent":0.50,`, field)
  expect source.contains("tolerance_percent") != field.is_empty()
  var cab = Cab.on(Route.parse(source))
  cab.collect("A", 1000, 11, "1")
  cab
}

test "the meter's tolerance is the route's, or 0.5% if that's left out" {
  (field, within, beyond, off_by, allowed) = each(
    (`"tolerance_percent":1,`, 990, 989, "1.10%", "1.00%"),
    (`"tolerance_percent":0,`, 1000, 1001, "0.10%", "0.00%"),
    ("", 995, 994, "0.60%", "0.50%"),
  )
  var cab = with_tolerance_field(field)
  cab.work("1d{beyond}\r")
  expect cab.question().contains("({off_by}). That's more than the {allowed} allowed.")
  cab.press("n")
  expect cab.work("1d{within}\r").contains("Delivered 1,000 L") and cab.levels() == [0, 0, 0]
}

test "a delivery needs milk and a reading" {
  var cab = with_two_farms()
  expect cab.press("2d").contains("no milk to move")
  expect cab.press("1d\r").contains("Type the meter's reading") and cab.levels() == [5000, 0, 1000]
}

test "a failed check names the samples to test" {
  var cab = with_two_farms()
  expect cab.press("2f").contains("No milk has been in compartment 2")
  screen = cab.press("1p31\rfy")
  expect screen.contains("Compartment 3 failed its check. To test: 2 samples")
  expect screen.contains("Farm 71") and screen.contains("Farm 72") and screen.contains("FAILED")
}

test "a delivery can still be traced after its compartment has been washed and used again" {
  var cab = Cab.new([
    collect(71, :conventional, [500, 0, 0]),
    deliver(0, 500),
    :wash(0),
    :start_run,
    collect(72, :conventional, [900, 0, 0]),
  ])
  expect cab.press("h\r").contains("Choose a delivery")
  screen = cab.at_entry(1, "\r")
  expect screen.contains("Compartment 1 on 01/01/70 00:00: 1 sample")
  expect screen.contains("Farm 71") and not screen.contains("Farm 72")
  expect cab.press(escape).contains("Delivered 500 L from 1, metered the same")
}

test "an empty history has nothing to trace" { expect Cab.new().press("h\r").contains("Entry") }

test "an empty history has nothing to fail" {
  expect Cab.new().press("hf").contains("Choose a delivery")
}

test "a mistyped stop is undone, and entered again with the same bottle" {
  var cab = Cab.new()
  expect cab.press("u").contains("nothing to undo")
  expect cab.press("\r400\r4\r501\r\ru").contains("Undo this? Collected 1,500 L")
  expect cab.press("y").contains("Undone") and cab.levels() == [0, 0, 0]
  expect saved_docket() == cab.app.docket.value
  expect cab.press("\r800\r4\r501\r\r").contains("Collected 3,300 L into 1 from Murphy")
}

test "an undone stop is entered again at its own farm, even if another was passed by" {
  var cab = Cab.new()
  cab.press(down + down + "\r800\r4\r501\r\ruy")
  expect cab.press("\r900\r4\r501\r\r").contains("Collected 5,500 L into 1 from Walsh")
}

test "undoing a pickup or a pumping says to enter it again if the milk moved" {
  (keys, is_reminded) = each(("", true), ("1p2\r", true), ("1d1000\r", false))
  var cab = Cab.on(plain_route())
  cab.collect("A", 1000, 11, "1")
  cab.work(keys + "u")
  reminder =
    "If the milk did move, enter it again with the same compartments, or the traces will miss it."
  expect cab.question().ends_with(reminder) == is_reminded
}

test "a pickup keeps its figures when the route's limit and charts change" {
  var cab = Cab.on(plain_route())
  cab.collect("A", 1000, 11, "1")
  var route = Route { ..plain_route(), max_celsius: 3 }
  for edit stop in route.stops { stop.chart = [(0, 0), (10_000, 20_000)] }
  cab.restart_on(route)
  expect cab.row("A") == "1,000 4.0 11 1" and cab.selected_supplier() == "B"
  expect cab.press("\r1000").contains("= 2,000 L")
  expect cab.press("\r4.0\r").contains("Don't take this milk")
}

test "a farm that's taken off the route keeps its liters, its trace and its bottle" {
  var cab = Cab.on(plain_route())
  cab.collect("A", 1000, 11, "1")
  cab.restart_on(Route { ..plain_route(), stops: plain_route().stops[1..] })
  expect cab.press("").contains("Collected 1,000 L")
  cab.work("1")
  expect cab.listed() == ["11 A"]
  expect cab.measure("B", 1000, 11).contains("Bottle 11 already has the sample from Farm A")

  cab.work(down + "uy")
  expect cab.states()[0] == "clean" and cab.selected_supplier() == "C"
}

test "undoing a wash brings its trace back" {
  var cab = Cab.new([collect(71, :conventional, [500, 0, 0]), deliver(0, 500), :wash(0)])
  expect cab.press("1uy").contains("Farm 71")
}

test "the driver is told if a later farm may not fit" {
  expect not Cab.new().press("\r800\r4\r501\r").contains("no room left")
  expect Cab.new().press("\r1200\r4\r501\r").contains("There may be no room left for Brennan")
}

// 1 and 2 each have 1,000 L of room, and C is next. A last farm, D, may expect 4,100 L.
fn before_a_large_farm(milk: MilkKind?) -> Cab {
  var route = plain_route()
  if milk is some(kind) {
    route.stops.push(Stop { ..route.stops[0], farm: farm("D", kind), expected_liters: 4100 })
  }

  var cab = Cab.on(route)
  cab.collect("A", 7000, 11, "1")
  cab.collect("B", 5000, 12, "2")
  cab
}

test "the last clean compartment is kept for an organic farm that's slightly too big for it" {
  var cab = before_a_large_farm(:organic)
  screen = cab.press("\r2000\r4\r13\r")
  expect screen.contains("Proposed: 1,000 L into 1, then 1,000 L into 2.")
  expect screen.contains("There may be no room left for Farm D.")
  expect cab.press("\r\r3900\r4\r14\r").contains("Proposed: 3,900 L into 3.")
}

test "milk isn't split to keep a compartment clean unless the other kind needs it" {
  var cab = before_a_large_farm(each(some(MilkKind.conventional), none))
  expect cab.press("\r2000\r4\r13\r").contains("Proposed: 2,000 L into 3.")
}

test "a long bottle number is shown in full" {
  var cab = Cab.new()
  expect cab.press("\r800\r4\r5391234567890123\r\r").contains("5391234567890123")
  expect cab.press("1").contains("5391234567890123")
}

test "the largest compartment's liters are shown in full" {
  var cab = Cab.new()
  tanker = tanker_after([1_000_000], [collect(1, :organic, [1_000_000])])
  cab.app.docket = Frozen.of(Docket { tanker })
  expect cab.press("").contains("1,000,000 of 1,000,000 L  organic, 1 sample")
}

test "a trace that's longer than the screen can be read to its end" {
  var cab = Cab.new(List.filled_by(40, at => collect(100 + at, :conventional, [1, 0, 0])))
  expect cab.press("1").contains("since its last wash: 40 samples")
  for bottle in 101..140 { expect cab.press(down).contains("{bottle} Farm {bottle}") }
}

test "whatever is typed, the screen can be drawn and the file matches it" (
  choices: List<u8>,
  columns: u8,
  rows: u8,
) {
  var cab = with_two_farms()
  cab.session.resize((Int(columns), Int(rows)))
  for choice in choices.first_items(40) { cab.press(moves[Int(choice) % moves.size]) }
  expect saved_docket() == cab.app.docket.value
}

test "nine compartments leave room for a stop on a small screen" {
  var cab = Cab.new()
  cab.app.docket = Frozen.of(Docket.new(List.filled(9, 3000)))
  screen = cab.press("\r800\r4\r1\r98")
  expect screen.contains("Your choice: 3,000 L into 9, then 300 L into 8.")
    and screen.contains("enter record")
}

// Returns the words on the screen, as if no line had been wrapped.
fn unwrapped(screen: Str) -> Text { screen.replace("│", " ").words().list().join(" ") }

test "a choice of all nine compartments is shown to its end" {
  var route = Route { ..plain_route(), compartments: List.filled(9, 2000) }
  route.stops[0].chart = [(0, 0), (20_000, 20_000)]
  var cab = Cab.on(route)
  screen = cab.press("\r18500\r4\r11\rl1000\r987654321")
  full = [9, 8, 7, 6, 5, 4, 3, 2].map(number => "2,000 L into {number}, then ").join("")
  expect unwrapped(screen).contains("Your choice: {full}1,500 L into 1.")
}

fn Cab.expect_whole_placing(edit self) {
  screen = unwrapped(@press(""))
  :placing(placing) = @app.screen else panic("the form was filled in")
  expect screen.contains("enter record") and screen.contains("bottle 11")
  expect screen.contains("Down to") == (placing.reading.rest is not none)
  expect screen.contains("enter the depth.") == (@app.advice(placing) is not none)
  expect screen.contains(@app.notice?.text else "")

  shares = @app.shares(placing) else return
  order = if placing.chosen.is_empty() { receivers(shares) } else { placing.chosen }
  steps = order.map(at => "{shares[at].with_commas()} L into {at + 1}").join(", then ")
  expect screen.contains(
    "{if placing.chosen.is_empty() { "Proposed" } else { "Your choice" }}: {steps}."
  )
  expect screen.contains("still needs a compartment.") == (shares.sum() < placing.reading.liters)
}

test "on the smallest screen, all that Enter would record is shown, whatever else is" (seed: u64) {
  var rng = random.new(seed), route = plain_route()
  capacity = [9, 2000, 20_000, 110_000][rng.below(4)]
  route.compartments = List.filled(9 - rng.below(3), capacity)
  route.stops[0].chart = [(0, 0), (1_000_000, 1_000_000)]
  route.stops[1].farm.name = "Ballygiblin ".repeat(1 + rng.below(20))
  route.stops[1].expected_liters = capacity * rng.below(3)

  var cab = Cab.on(route)
  cab.measure("A", capacity * (route.compartments.size - rng.below(2)) + 2 * rng.below(3), 11)
  if rng.below(3) > 0 { cab.press("l1\r") }
  var numbers = List.filled_by(route.compartments.size, at => "{at + 1}")
  rng.shuffle(edit numbers)

  // Enter then adds a warning, and leaves the screen as it is.
  Fs.free_bytes = 0
  numbers.insert(0, "")
  for number in numbers {
    for key in [number[..], "\r"] {
      cab.press(key)
      cab.expect_whole_placing()
    }
  }
}
