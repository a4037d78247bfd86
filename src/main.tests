// These tests run the real main on a simulated machine.
import json
import extra/tui
import server/scenarios {
  HostProcess, becomes_true, main_host, power_loss, read_file, run_command, start_command, wait,
  write_file,
}
import ./route { MilkKind }
import ./fixtures { pickup, plain_route, route_json, tanker_after }

fn with_route(scene: fn()) {
  scenarios.run(main, autostart: false, () => {
    write_file("route.json", route_json)
    scene()
  })
}

fn screen(process: HostProcess) -> Text {
  var pane = tui.Pane.new(80, 24, 0)
  _ = pane.push(process.terminal_output().bytes)
  pane.frame(0).text()
}

fn start(arguments: Str) -> HostProcess {
  process = start_command(arguments, has_terminal: true)
  expect becomes_true(1s, () => screen(process).contains("Limit 6.0 °C"))
  process
}

test "q quits, and Ctrl-C isn't a success" with scenarios {
  (keys, exit_code) = each(("q", 0), ("\x03", 130))
  with_route(() => {
    process = start("--new route.json tanker")
    process.type_text(keys)
    expect process.wait_for_exit(1s) == exit_code
  })
}

const other_tanker = `{"compartments":[500],"entries":[]}`

test "it says why it can't start" with scenarios {
  with_route(() => {
    write_file("list.json", "[]")
    write_file("other/docket.json", other_tanker)
    write_file("torn/docket.json", other_tanker[..20])
    pumping = `{"time":"2026-01-01T06:00:00Z","event":{"pump":{"from":0,"to":1,"liters":5}}}`
    write_file("edited/docket.json", other_tanker.replace("[]", "[{pumping}]"))
    (arguments, reason) = each(
      ("missing.json other", "can't read the route"),
      ("list.json other", "the route has a mistake"),
      ("route.json tanker", "there's no docket in that folder"),
      ("route.json other", "it's for another tanker"),
      ("route.json torn", "the docket is damaged"),
      ("route.json edited", "entry 1 can't have happened"),
      ("--new route.json other", "already has a docket"),
      ("--new route.json tanker", "can't use the terminal"),
    )
    outcome = run_command(arguments)
    expect outcome.exit_code == 1 and outcome.stderr.contains(reason)
    expect read_file("other/docket.json") == other_tanker
  })
}

test "a docket can't be open twice at once" with scenarios {
  with_route(() => {
    first = start("--new route.json tanker")
    expect run_command("route.json tanker").stderr.contains("open in another window")
    first.signal(:kill)
    _ = first.wait_for_exit(1s)
    start("route.json tanker").type_text("q")
  })
}

test "whatever fails, the docket can be opened and has what was shown as recorded" with scenarios {
  with_route(() => {
    process = start("--new route.json tanker")
    process.type_text("\r800\r3.8\r501\r")
    expect becomes_true(1s, () => screen(process).contains("Proposed"))

    simulate(() => {
      process.type_text("\r")
      wait(1s)
    })

    was_shown = screen(process).contains("Collected 3,300 L")
    power_loss()
    restarted = start("route.json tanker")
    expect screen(restarted).contains("Collected 3,300 L")
      or (not was_shown and screen(restarted).contains("Collected 0 L"))
    restarted.type_text("q")
  })
}

fn press(process: HostProcess, keys: Str, shown: Str) {
  process.type_text(keys)
  expect becomes_true(1s, () => screen(process).contains(shown))
}

fn quit(process: HostProcess) {
  press(process, "\x1b", "q quit")
  wait(1s)
  process.type_text("q")
  expect process.wait_for_exit(1s) == 0
}

// Writes the plain route, with these kinds of milk for farms A and B.
fn write_route(a: MilkKind, b: MilkKind = :conventional) {
  var route = plain_route()
  (route.stops[0].farm.milk, route.stops[1].farm.milk) = (a, b)
  write_file("route.json", json.encode(route))
}

fn expect_kind_is_refused(collected_as: MilkKind, changed_to: MilkKind) {
  before = read_file("tanker/docket.json")
  write_route(changed_to)
  process = start_command("route.json tanker", has_terminal: true)
  expect process.wait_for_exit(1s) == 1 and read_file("tanker/docket.json") == before

  message = process.stderr() + process.terminal_output()
  expect message.contains("Farm A (A) is {changed_to.title} in the route")
  expect message.contains(
    "Put {collected_as.title} back until that milk is washed out or its pickup is undone"
  )
  write_route(collected_as)
}

test "a farm's kind of milk can't be changed until its milk is washed out" with scenarios {
  (first, second) = each((MilkKind.organic, MilkKind.conventional), (:conventional, :organic))
  with_route(() => {
    write_route(first)
    var process = start("--new route.json tanker")
    press(process, "\r1000\r4\r11\r2\r", "Collected 1,000 L into 2")
    quit(process)
    expect_kind_is_refused(first, second)

    // B hasn't been collected.
    write_route(first, b: :organic)
    process = start("route.json tanker")
    press(process, "2d1000\r", "Delivered")
    quit(process)
    expect_kind_is_refused(first, second)

    process = start("route.json tanker")
    press(process, "2wy", "Washed")
    quit(process)
    write_route(second)
    quit(start("route.json tanker"))
  })
}

test "an older docket with both kinds from one farm opens once that farm is off the route"
    with scenarios {
  with_route(() => {
    var (before, after) = (pickup(1, :organic, [9, 0, 0]), pickup(2, :conventional, [0, 9, 0]))
    (before.reading.farm.supplier, after.reading.farm.supplier) = ("A", "A")
    tanker = tanker_after(plain_route().compartments, [:collect(before), :collect(after)])
    main_host().run_function(() => {
      io.make_folders("tanker")
      _ = DocketFile.create("tanker", Docket { tanker })
    })

    write_route(each(MilkKind.all))
    outcome = run_command("route.json tanker")
    expect outcome.exit_code == 1 and outcome.stderr.contains("Take it off the route")

    write_file("route.json", route_json)
    quit(start("route.json tanker"))
  })
}

// Collects A, and leaves that window open on a folder that's then replaced by a copy of itself.
fn start_and_replace_folder() -> HostProcess {
  write_route(:conventional)
  first = start("--new route.json tanker")
  press(first, "\r1000\r4\r11\r\r", "from Farm A.")
  main_host().run_function(() => {
    io.rename("tanker", "aside")
    io.make_folders("tanker")
    io.copy_file("aside/docket.json", "tanker/docket.json")
  })

  first
}

test "a window whose folder was replaced doesn't wipe out another's pickup" with scenarios {
  with_route(() => {
    first = start_and_replace_folder()
    second = start("route.json tanker")
    press(second, "\r1000\r4\r12\r\r", "from Farm B.")
    saved = read_file("tanker/docket.json")

    for keys in ["s", "uy"] {
      press(first, "h", "Entry")
      press(first, "\x1b", "q quit")
      press(first, keys, "Quit and restart")
      expect read_file("tanker/docket.json") == saved
    }

    quit(first)
    quit(second)
    restarted = start("route.json tanker")
    press(restarted, "", "Collected 2,000 L")
    quit(restarted)
  })
}

test "if two windows record at once, one is refused, and the other's entry is kept" with scenarios {
  with_route(() => {
    first = start_and_replace_folder()
    second = start("route.json tanker")
    press(first, "\r1000\r4\r12\r", "Proposed")
    press(second, "\r2000\r4\r13\r", "Proposed")

    simulate(only: [:slow], () => {
      first.type_text("\r")
      second.type_text("\r")
      wait(10s)
    })

    (winner, loser) = if screen(first).contains("from Farm B.") {
      (first, second)
    } else {
      (second, first)
    }

    expect screen(winner).contains("from Farm B.") and screen(loser).contains("Quit and restart")
    totals = screen(winner).lines().first_where(line => line.starts_with("Collected")) else ""
    power_loss()
    restarted = start("route.json tanker")
    expect screen(restarted).lines().has(totals) and not totals.contains("1,000 L")
    quit(restarted)
  })
}
