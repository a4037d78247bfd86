// Correcting a bottle number, as the driver sees it.
import system { FakeDisk }
import ./cab { Cab, escape, up }
import ./events { Event }
import ./fixtures { collect, correct, deliver, fail_delivery, plain_route, pump }

with Fs, Disk, FileInfo, FileControl = FakeDisk.new()

fn Cab.correct(edit self, index: Size, bottle: Int) {
  expect @at_entry(index, "b{bottle}\r").contains("Corrected bottle")
}

// Returns the list of samples for the compartment with this number.
fn Cab.traced(edit self, number: Str) -> List<Text> {
  @work(number)
  @listed()
}

fn with_one_pickup() -> Cab {
  var cab = Cab.on(plain_route())
  cab.collect("A", 1000, 501, "1")
  cab
}

test "a correction shows in the row, the trace and the history, until it's undone" {
  var cab = with_one_pickup()
  cab.now += 5m
  cab.collect("B", 1000, 502, "1")
  cab.now += 1h
  cab.correct(0, 510)
  expect cab.app.screen is :history and cab.app.selected_entry == 0

  if each(false, true) { cab.restart() }
  expect cab.row("A") == "1,000 4.0 510 1" and cab.levels() == [2000, 0, 0]
  expect cab.traced("1") == ["510 A", "502 B"] and cab.press("").contains("01/01/70 00:00")
  expect cab.work("h").contains("01:05 Corrected bottle 501 to 510 for Farm A (A)")
  expect cab.entry_count() == 3

  expect cab.work("uy").contains("Undone: Corrected bottle 501 to 510")
  expect cab.row("A") == "1,000 4.0 501 1" and cab.traced("1") == ["501 A", "502 B"]
  expect cab.selected_supplier() == "C"
}

test "the old number is free for another pickup, and the new one isn't" {
  var cab = with_one_pickup()
  cab.correct(0, 510)
  expect cab.measure("C", 1000, 510).contains("Bottle 510 already has the sample from Farm A")
  cab.collect("C", 1000, 501, "1")
  expect cab.traced("1") == ["510 A", "501 C"]
}

test "b shows the farm and its number, and refuses anything but digits at the field" {
  var cab = with_one_pickup()
  screen = cab.at_entry(0, "b")
  expect screen.contains("Farm A · supplier A") and screen.contains("bottle 501")

  typed = each("", "5a", "-1", "+1", "5.5", "5 1", "9223372036854775808")
  expect cab.press("{typed}\r").contains("Type the number") and cab.entry_count() == 1
  expect cab.session.focused_name() == "right_bottle"
}

test "Esc, or the number that it already has, records nothing" {
  var cab = with_one_pickup()
  cab.at_entry(0, "b")
  cab.press(each(escape, "510{escape}", "501\r", "0501\r"))
  expect cab.app.screen is :history and cab.entry_count() == 1
  expect cab.press("b0510\r").contains("Corrected bottle 501 to 510")
}

test "on any other entry, or on none, b says to choose a pickup" {
  var cab = Cab.on(plain_route())
  expect cab.press("hb").contains("Choose a pickup")

  cab.collect("A", 1000, 501, "1")
  cab.work("s\r\t7\ry1p2\rd1000\rfywy")
  cab.at_entry(4, "fy")
  cab.work("ny")
  cab.correct(0, 510)
  expect cab.at_entry(each(1..10), "b").contains("Choose a pickup") and cab.entry_count() == 10
}

test "one part of a tank is corrected twice, wherever it was pumped, and the other is left alone" {
  var cab = Cab.on(plain_route())
  cab.collect_part("A", 3000, 2000, 11, "1")
  cab.collect("A", 2000, 12, "2")
  cab.work("1p3500\r")
  cab.correct(0, 21)
  expect cab.press("b").contains("bottle 21")
  expect cab.press("31\r").contains("Corrected bottle 21 to 31")
  expect cab.traced("1") == ["31 A"] and cab.traced("3") == ["31 A"] and cab.traced("2") == ["12 A"]
  expect cab.row("A") == "3,000 4.0 12 2"

  cab.work("uy")
  expect cab.traced("1") == ["21 A"] and cab.traced("3") == ["21 A"]
}

test "a failed load's pickup is corrected after its run, and no mark changes" {
  var cab = Cab.on(plain_route())
  cab.collect("A", 1000, 11, "1")
  cab.work("1d1000\rwy")
  cab.at_entry(1, "fy")
  cab.work("ny")
  cab.correct(0, 21)
  cab.at_entry(each(1, 2, 3), "\r")
  expect cab.listed() == ["21 A"] and cab.states() == ["clean", "clean", "clean"]
  expect cab.work("h").contains("suspect: Delivered") and cab.row("A") == "about 1,000"

  cab.at_entry(1, "fy")
  expect cab.listed() == ["21 A"]
}

test "reused comes and goes with the corrections, and is only ever on the earlier pickup" {
  var cab = Cab.on(plain_route())
  cab.collect("A", 1000, 11, "1")
  cab.work("1d1000\rwy")
  cab.work("ny")
  cab.collect("B", 1000, 11, "1")
  cab.at_entry(1, "\r")
  expect cab.listed() == ["11 A reused"]

  cab.correct(4, 12)
  cab.at_entry(1, "\r")
  expect cab.listed() == ["11 A"]

  cab.correct(0, 12)
  cab.at_entry(1, "\r")
  expect cab.listed() == ["12 A reused"] and cab.traced("1") == ["12 B"]
}

test "two pickups in the present traces can't share a number, but can swap by way of a spare" {
  var cab = with_one_pickup()
  cab.collect("B", 1000, 502, "2")
  expect cab.at_entry(0, "b502\r").contains("Bottle 502 already has the sample from Farm B")
  expect cab.entry_count() == 2 and cab.session.focused_name() == "right_bottle"

  cab.correct(1, 0)
  cab.correct(0, 502)
  cab.correct(1, 501)
  expect cab.traced("1") == ["502 A"] and cab.traced("2") == ["501 B"]
}

test "the history has the farm and both numbers whole, however long they are" {
  var cab = Cab.new()
  (from, to) = (Int.max_value(), Int.max_value() - 1)
  cab.measure("2207", 600, from)
  cab.press("\r")
  cab.correct(0, to)
  screen = cab.work("h").words().list().join(" ")
  expect screen.contains("{from} to {to} for Ó Súilleabháin, Kilbehenny (2207)")
}

test "every list of samples has a pickup's latest number, even a list from before the correction" {
  history: List<Event> = [
    collect(11, :conventional, [1000, 0, 0]),
    pump(0, 1, 500),
    :fail_check(0),
    deliver(0, 500),
    correct(0, first: 11, from: 11, to: 21),
    :wash(0),
    fail_delivery(3, 0),
    correct(0, first: 11, from: 21, to: 31),
  ]
  var cab = Cab.on(plain_route(), history)
  if each(false, true) { cab.work("2") } else { cab.at_entry(each(2, 3, 5, 6), "\r") }
  expect cab.listed() == ["31 11"]
}

test "a farm's row has its pickup's latest number" {
  var cab = Cab.new([
    :start_run,
    collect(1041, :conventional, [1000, 0, 0]),
    correct(1, first: 1041, from: 1041, to: 510),
  ])
  expect cab.row("Ballygiblin") == "1,000 4.0 510 1"
}
