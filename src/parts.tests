// Taking part of a farm's tank, as the driver sees it.
import system { FakeDisk }
import ./cab { Cab, escape }
import ./events { Rest }
import ./route { Capacities, Route, Stop }
import ./samples { farm, plain_route }

with Fs, Disk, FileInfo, FileControl = FakeDisk.new()

const farm_m = 0
const farm_a = 1

// The route is M, whose chart is uneven, and then A and B.
fn cab_with(compartments: Capacities) -> Cab {
  stop = Stop {
    farm: farm("M", :conventional),
    expected_liters: 1000,
    chart: [(100, 300), (400, 1500), (800, 3300), (1200, 5000)],
  }

  Cab.on(Route { ..plain_route(), compartments, stops: [stop] + plain_route().stops[..2] })
}

test "a part that fits is proposed and recorded, with both of its depths" {
  var cab = cab_with([3000])
  expect cab.measure(farm_m, 1000, 11).contains("1000 mm = 4,150 L")
  screen = cab.press("l312\r")
  expect screen.contains("3,002 L taken, 1,148 L left") and screen.contains("There isn't room")
  cab.press("\r")
  expect cab.entry_count() == 0

  expect cab.press("l313\r").contains("Proposed: 2,998 L into 1.")
  cab.press("\r")
  cab.restart()
  expect cab.press("").contains("Collected 2,998 L") and cab.levels() == [2998]
  expect cab.press("h").contains("Collected 2,998 L (1,152 L left) into 1 from Farm M")
  expect cab.app.docket.tanker.entries[0].event is :collect(pickup)
    and pickup.reading.depth == 1000
    and pickup.reading.rest == Rest { depth: 313, liters: 1152 }
}

test "a depth after has to be whole and on the chart, take something and leave something" {
  (stop, depth, reason) = each(
    (farm_m, "99", "only covers 100 to 1200 mm"),
    (farm_m, "1000", "takes no milk"),
    (farm_m, "1001", "takes no milk"),
    (farm_m, "312.5", "whole millimeters"),
    (farm_a, "0", "leaves no milk"),
  )
  var cab = cab_with([8000])
  cab.measure(stop, 1000, 11)
  expect cab.press("l{depth}\r\r").contains(reason) and cab.entry_count() == 0
  expect cab.session.focused_name() == "depth_after"
}

test "a part can be taken when it all fits, and an empty field takes the whole tank again" {
  var cab = cab_with([8000])
  cab.measure(farm_m, 1000, 11)
  screen = cab.press("l800\r")
  expect screen.contains("850 L taken, 3,300 L left") and screen.contains("Proposed: 850 L into 1.")
  cab.press("l900")
  expect cab.press(escape) == screen

  expect cab.press("l\r").contains("Proposed: 4,150 L into 1.")
  expect cab.press("\r").contains("Collected 4,150 L into 1 from Farm M.")
}

test "a part goes where the driver chose, before or after its depth, and is questioned as usual" {
  var cab = cab_with([8000, 6000])
  cab.collect(farm_a, 1000, 11, "2")
  cab.work("2fy")
  cab.measure(farm_m, 1000, 12)
  expect cab.press(each("2l800\r", "l800\r2")).contains("Your choice: 850 L into 2.")
  expect cab.press("\r").contains("Record it anyway?") and cab.levels() == [0, 1000]
  cab.press("y")
  expect cab.levels() == [0, 1850]
}
