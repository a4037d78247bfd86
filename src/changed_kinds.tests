// Changing a farm's kind of milk in the route file, as the driver sees it.
import system { FakeDisk }
import ./cab { Cab }
import ./fixtures { collect, deliver, farm, plain_route }

with Fs, Disk, FileInfo, FileControl = FakeDisk.new()

test "a wash can't be undone if that would bring back milk whose kind has since been changed" {
  var route = plain_route()
  route.stops[0].farm = farm("7", :conventional)
  var cab = Cab.on(route, [collect(7, :organic, [0, 1000, 0]), deliver(1, 1000), :wash(1)])
  cab.work("uy")
  expect cab.states() == ["clean", "clean", "clean"] and cab.entry_count() == 3
  expect cab.app.notice is some(notice)
    and notice.is_warning
    and notice.text.contains("Farm 7 (7) is conventional in the route")
    and notice.text.contains("put organic back")
}
