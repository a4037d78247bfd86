// Taking part of a farm's tank, as the driver sees it.
import system { FakeDisk }
import ./cab { Cab, down, escape, up }
import ./events { Event, Rest }
import ./fixtures { farm, pickup, plain_route }
import ./route { Capacities, Route, Stop }

with Fs, Disk, FileInfo, FileControl = FakeDisk.new()

// The route is M, whose chart is uneven, and then A and B.
fn cab_with(compartments: Capacities) -> Cab {
  stop = Stop {
    farm: farm("M", :conventional),
    expected_liters: 1000,
    chart: [(100, 300), (400, 1500), (800, 3300), (1200, 5000)],
  }

  Cab.on(Route { ..plain_route(), compartments, stops: [stop] + plain_route().stops[..2] })
}

test "a part that fits is proposed and recorded, with both of its depths" {
  var cab = cab_with([3000])
  expect cab.measure("M", 1000, 11).contains("1000 mm = 4,150 L")
  screen = cab.press("l312\r")
  expect screen.contains("3,002 L taken, 1,148 L left") and screen.contains("There isn't room")
  cab.press("\r")
  expect cab.entry_count() == 0

  expect cab.press("l313\r").contains("Proposed: 2,998 L into 1.")
  cab.press("\r")
  cab.restart()
  expect cab.press("").contains("Collected 2,998 L") and cab.levels() == [2998]
  expect cab.press("h").contains("Collected 2,998 L (1,152 L left) into 1 from Farm M")
  expect cab.app.docket.tanker.entries[0].event is :collect(saved)
    and saved.reading.depth == 1000
    and saved.reading.rest == Rest { depth: 313, liters: 1152 }
}

test "a depth after has to be whole and on the chart, take something and leave something" {
  (supplier, depth, reason) = each(
    ("M", "99", "only covers 100 to 1200 mm"),
    ("M", "1000", "takes no milk"),
    ("M", "1001", "takes no milk"),
    ("M", "312.5", "whole millimeters"),
    ("A", "0", "leaves no milk"),
  )
  var cab = cab_with([8000])
  cab.measure(supplier, 1000, 11)
  expect cab.press("l{depth}\r\r").contains(reason) and cab.entry_count() == 0
  expect cab.session.focused_name() == "depth_after"
}

test "a part can be taken when it all fits, and an empty field takes the whole tank again" {
  var cab = cab_with([8000])
  cab.measure("M", 1000, 11)
  screen = cab.press("l800\r")
  expect screen.contains("850 L taken, 3,300 L left") and screen.contains("Proposed: 850 L into 1.")
  cab.press("l900")
  expect cab.press(escape) == screen

  expect cab.press("l\r").contains("Proposed: 4,150 L into 1.")
  expect cab.press("\r").contains("Collected 4,150 L into 1 from Farm M.")
}

test "a part goes where the driver chose, before or after its depth, and is questioned as usual" {
  var cab = cab_with([8000, 6000])
  cab.collect("A", 1000, 11, "2")
  cab.work("2fy")
  cab.measure("M", 1000, 12)
  expect cab.press(each("2l800\r", "l800\r2")).contains("Your choice: 850 L into 2.")
  expect cab.press("\r").contains("Record it anyway?") and cab.levels() == [0, 1000]
  cab.press("y")
  expect cab.levels() == [0, 1850]
}

fn after_a_part() -> Cab {
  var cab = cab_with([3000])
  cab.collect_part("M", 1000, 313, 11)
  cab
}

fn after_delivering_a_part() -> Cab {
  var cab = after_a_part()
  cab.work("1d2998\r")
  cab
}

test "a farm with milk left shows both figures, and is still waiting after a restart" {
  var cab = after_a_part()
  expect cab.selected_supplier() == "A"
  cab.restart()
  expect cab.row("M") == "2,998 1,152 4.0 11 1" and cab.selected_supplier() == "M"
}

test "the rest is a pickup of its own, which empties the tank until it's undone" {
  var cab = after_delivering_a_part()
  expect cab.measure("M", 313, 11).contains("Bottle 11 already has the sample")
  cab.measure("M", 313, 12)
  expect cab.press("\r").contains("Collected 1,152 L into 1 from Farm M.")
  expect cab.row("M") == "4,150 4.0 12 1" and not cab.press("").contains("Left")
  expect cab.work(up + each("\r", "s")).contains("has been collected on this run")
  cab.work("1")
  expect cab.listed() == ["11 M", "12 M"]

  cab.work(down + "uy")
  expect cab.selected_supplier() == "M" and cab.row("M") == "2,998 1,152 4.0 11 1"
}

test "the rest can be taken in parts too" {
  var cab = after_delivering_a_part()
  expect cab.collect_part("M", 313, 100, 12).contains("Collected 3,850 L")
  expect cab.row("M") == "3,850 300 4.0 12 1"
}

test "a farm that's skipped or too warm keeps both figures, and can be tried again" {
  var cab = after_delivering_a_part()
  (keys, remark) = each(("s", "skipped"), ("\r313\r6.1\ry", "too warm"))
  cab.work(up + keys)
  cab.restart()
  expect cab.row("M") == "2,998 1,152 4.0 11 1 {remark}" and cab.selected_supplier() == "A"
  cab.measure("M", 313, 12)
  expect cab.press("\r").contains("Collected 4,150 L")
}

test "a row keeps its last pickup's figures, and shows a refused temperature only if it has none" {
  var cab = Cab.on(plain_route())
  cab.collect_part("A", 3000, 2000, 11, "1")
  cab.press(up + "s")
  expect cab.row("A") == "1,000 2,000 4.0 11 1 skipped"

  cab.press(up + "\r2000\r7.5\ry")
  expect cab.row("A") == "1,000 2,000 4.0 11 1 too warm"
  expect cab.press("h").contains("Refused milk at 7.5 °C from Farm A")

  cab.work("\r1000\r7.5\ry")
  expect cab.row("B") == "too warm 7.5"

  cab.at_entry(0, "b21\r")
  expect cab.row("A") == "1,000 2,000 4.0 21 1 too warm"
}

// A is organic, and is followed by B. 1,000 L of its 5,000 L have filled compartment 3.
fn with_organic_milk_left() -> Cab {
  var route = Route { ..plain_route(), compartments: [5000, 3000, 1000] }
  route.stops.truncate(2)
  route.stops[0].farm.milk = :organic
  var cab = Cab.on(route)
  expect cab.collect_part("A", 5000, 4000, 11, "3")
    .contains("Collected 1,000 L (4,000 L left) into 3")
  cab
}

test "room is kept for the liters left, until the farm is skipped or too warm" {
  var cab = with_organic_milk_left()
  screen = cab.measure("B", 2000, 12)
  expect screen.contains("Proposed: 2,000 L into 2.") and not screen.contains("no room left")
  tight = cab.measure("B", 4500, 12)
  expect tight.contains("Proposed: 4,500 L into 1.") and tight.contains("no room left for Farm A")

  cab.work(up + each("s", "\r4000\r6.1\ry"))
  freed = cab.measure("B", 4500, 12)
  expect freed.contains("Proposed: 4,500 L into 1.") and not freed.contains("no room left")
}

test "a farm's own proposal keeps no room for what it leaves" {
  var cab = cab_with([5000])
  cab.measure("M", 1200, 11)
  screen = cab.press("l800\r")
  expect screen.contains("Proposed: 1,700 L into 1.") and not screen.contains("no room left")
}

test "both figures are whole on a small screen, however long the rest of the row is" {
  var route = Route { ..plain_route(), compartments: List.filled(9, 100_000) }
  route.stops[0].farm.name = "Ballygiblin ".repeat(9)
  route.stops[0].chart = [(0, 0), (1000, 1_000_000)]
  var cab = Cab.on(route)
  cab.collect_part("A", 1000, 123, Int.max_value())
  cab.press(each("", up + "s", up + "\r123\r6.1\ry"))
  expect cab.press("").contains(" 877,000 123,000 ")
}

test "the example's longest name is still whole beside the liters left" {
  var cab = Cab.new()
  screen = cab.collect_part("1041", 1200, 313, 501)
  expect screen.contains("3,848 1,152") and screen.contains("Ó Súilleabháin, Kilbehenny")
}

test "finding fewer liters than were left gives both figures, and needs a yes" {
  var cab = after_delivering_a_part()
  cab.measure("M", 300, 12)
  screen = cab.press(each("\r", "l200\r\r"))
  expect screen.contains("You left 1,152 L here, but found only 1,100 L.")
  cab.press("\rn")
  expect cab.entry_count() == 2
  cab.press("\ry")
  expect cab.entry_count() == 3
}

test "finding as much as was left, or more, isn't questioned, however little is taken" {
  var cab = after_delivering_a_part()
  cab.measure("M", each(313, 400), 12)
  cab.press(each("\r", "l312\r\r"))
  expect cab.entry_count() == 3
}

test "the question about fewer liters doesn't hide one about spoiling milk" {
  var cab = with_organic_milk_left()
  cab.collect("B", 1000, 12, "1")
  cab.measure("A", 3999, 13)
  screen = cab.press("1\r")
  expect screen.contains("found only 3,999 L") and screen.contains("will mix")
}

test "one question has the fewer liters, then the mixing, and then the failed check" {
  var route = plain_route()
  route.stops[0].farm.milk = :organic
  var cab = Cab.on(route)
  cab.collect_part("A", 3000, 2000, 11, "3")
  cab.collect("B", 1000, 12, "1")
  cab.work("1fy")
  cab.measure("A", 1500, 13)
  cab.press("1\r")
  sentences = [
    "You left 2,000 L here, but found only 1,500 L.",
    "Organic and conventional milk will mix in compartment 1, and none of it will count as organic.",
    "All of the milk in compartment 1 will count as having failed its check.",
    "Record it anyway?",
  ]
  expect cab.question() == sentences.join(" ")

  cab.press("y")
  expect cab.row("A") == "2,500 4.0 13 1"
  cab.work("1")
  expect cab.listed() == ["12 B", "13 A"] and cab.to_test() == ["12 B"]
}

test "a new run names the milk that was left, and then forgets it until it's undone" {
  var cab = after_delivering_a_part()
  cab.work(up + each("", "s", "\r313\r6.1\ry"))
  cab.collect("A", 100, 12, "1")
  cab.collect_part("B", 1000, 70, 13)
  screen = cab.press("n")
  expect screen.contains("1,152 L at Farm M (M)") and screen.contains("70 L at Farm B (B)")
  expect not screen.contains("at Farm A")

  cab.press("y")
  expect cab.row("M") == "about 1,000" and not cab.press("n").contains("forget")
  cab.press("n")
  cab.measure("M", 300, 14)
  expect cab.press("\r").contains("Collected 1,100 L into 1")
  cab.press("uyuy")
  expect cab.row("M").starts_with("2,998 1,152")
}

test "a new run names the farms in the order of their first pickups" {
  var cab = Cab.on(plain_route())
  cab.press("s")
  cab.collect_part("B", 1000, 500, 11)
  cab.collect_part("A", 1000, 300, 12)
  cab.collect_part("B", 500, 200, 13)
  cab.press("n")
  expect cab.question().ends_with("\n200 L at Farm B (B)\n300 L at Farm A (A)")
}

fn part_from(supplier: Size) -> Event {
  var part = pickup(supplier, :conventional, [1, 0, 0])
  part.reading.rest = Rest { depth: 9, liters: 9 }
  :collect(part)
}

test "a new run's question can be read to its end, and has farms from another route" {
  var cab = Cab.on(plain_route(), List.filled_by(30, supplier => part_from(supplier)))
  expect cab.press("n").contains("9 L at Farm 0 (0)")
  page_down = "\x1b[6~"
  expect cab.press(page_down).contains("9 L at Farm 29 (29)")
}

test "milk that doesn't fit gets the lowest depth that would" {
  var cab = cab_with([3000])
  advice = "You can pump down to 313 mm, taking 2,998 L."
  expect cab.measure("M", 1000, 11).contains(advice)
  expect cab.press("l312\r").contains(advice)
  expect not cab.press("l313\r").contains("You can pump")
}

test "no depth is advised if the least that one takes is too much" {
  var cab = cab_with([3])
  screen = cab.measure("M", 1000, 11) + cab.press("1")
  expect screen.contains("There isn't room") and not screen.contains("You can pump")
}

test "the advice counts no room that's failed or organic, and holds none back" {
  var cab = with_organic_milk_left()
  cab.work("3p2400\r")
  expect cab.measure("B", 9000, 12).contains("down to 4000 mm, taking 5,000 L.")

  var other = cab_with([8000, 600, 400])
  other.collect("A", 1000, 11, "1")
  other.work("1fy")
  expect other.measure("B", 1001, 12).contains("down to 1 mm, taking 1,000 L.")
}

test "once the driver has chosen compartments, the advice is for those" {
  var cab = with_organic_milk_left()
  expect not cab.measure("B", 4500, 12).contains("You can pump")
  expect cab.press("2").contains("down to 1500 mm, taking 3,000 L.")
  expect not cab.press("1").contains("You can pump")
  expect cab.press("1l1500\r\r").contains("Collected 3,000 L (1,500 L left) into 2")
}

test "the advice is on a small screen with nine compartments" {
  var cab = cab_with(List.filled(9, 1000))
  cab.measure("A", 9500, 11)
  expect cab.press("l600\r12345678\r").contains("down to 1500 mm, taking 8,000 L.")
}
