// Changing a farm's kind of milk in the route file, as the driver sees it.
import io
import system { FakeDisk }
import server/scenarios { main_host, read_file, run_command, start_command, write_file }
import ./cab { Cab }
import ./docket { Docket }
import ./docket_file { DocketFile }
import ./fixtures { collect, deliver, farm, pickup, plain_route, route_json, tanker_after }
import ./machine { press, quit, start, with_route, write_route }
import ./route { MilkKind }

fn expect_kind_is_refused(collected_as: MilkKind, changed_to: MilkKind) {
  before = read_file("tanker/docket.json")
  write_route(changed_to)
  process = start_command("route.json tanker", has_terminal: true)
  expect process.wait_for_exit(1s) == 1 and read_file("tanker/docket.json") == before

  message = process.stderr() + process.terminal_output()
  expect message.contains("Farm A (A) is {changed_to.title} in the route")
  expect message.contains(
    "Put {collected_as.title} back until that milk is washed out or its pickup is undone"
  )
  write_route(collected_as)
}

test "a farm's kind of milk can't be changed until its milk is washed out" with scenarios {
  (first, second) = each((MilkKind.organic, MilkKind.conventional), (:conventional, :organic))
  with_route(() => {
    write_route(first)
    var process = start("--new route.json tanker")
    press(process, "\r1000\r4\r11\r2\r", "Collected 1,000 L into 2")
    quit(process)
    expect_kind_is_refused(first, second)

    // B hasn't been collected.
    write_route(first, b: :organic)
    process = start("route.json tanker")
    press(process, "2d1000\r", "Delivered")
    quit(process)
    expect_kind_is_refused(first, second)

    process = start("route.json tanker")
    press(process, "2wy", "Washed")
    quit(process)
    write_route(second)
    quit(start("route.json tanker"))
  })
}

test "an older docket with both kinds from one farm opens once that farm is off the route"
    with scenarios {
  with_route(() => {
    var (before, after) = (pickup(1, :organic, [9, 0, 0]), pickup(2, :conventional, [0, 9, 0]))
    (before.reading.farm.supplier, after.reading.farm.supplier) = ("A", "A")
    tanker = tanker_after(plain_route().compartments, [:collect(before), :collect(after)])
    main_host().run_function(() => {
      io.make_folders("tanker")
      _ = DocketFile.create("tanker", Docket { tanker })
    })

    write_route(each(MilkKind.all))
    outcome = run_command("route.json tanker")
    expect outcome.exit_code == 1 and outcome.stderr.contains("Take it off the route")

    write_file("route.json", route_json)
    quit(start("route.json tanker"))
  })
}

test "a wash can't be undone if that would bring back milk whose kind has since been changed"
    with Fs, Disk, FileInfo, FileControl = FakeDisk.new() {
  var route = plain_route()
  route.stops[0].farm = farm("7", :conventional)
  var cab = Cab.on(route, [collect(7, :organic, [0, 1000, 0]), deliver(1, 1000), :wash(1)])
  cab.work("uy")
  expect cab.states() == ["clean", "clean", "clean"] and cab.entry_count() == 3
  expect cab.app.notice is some(notice)
    and notice.is_warning
    and notice.text.contains("Farm 7 (7) is conventional in the route")
    and notice.text.contains("put organic back")
}
