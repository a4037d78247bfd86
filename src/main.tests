// These tests run the real main on a simulated machine.
import server/scenarios {
  HostProcess, becomes_true, main_host, power_loss, read_file, run_command, start_command, wait,
  write_file,
}
import ./fixtures { route_json }
import ./machine { press, quit, screen, start, with_route, write_route }

test "q quits, and Ctrl-C isn't a success" with scenarios {
  (keys, exit_code) = each(("q", 0), ("\x03", 130))
  with_route(() => {
    process = start("--new route.json tanker")
    process.type_text(keys)
    expect process.wait_for_exit(1s) == exit_code
  })
}

test "the example in README.md runs as it's shown" with scenarios {
  with_route(() => {
    process = start("--new route.json tanker")
    press(process, "\r800\r3.8\r501\r", "Proposed: 3,300 L into 1.")
    press(process, "\r", "Collected 3,300 L into 1 from Murphy, Ballygiblin.")
    press(process, "\r600\r3.5\r502\r", "Proposed: 1,800 L into 2.")
    press(process, "\r\r500\r4.1\r503\r", "Proposed: 2,900 L into 1.")
    press(process, "\r1", "Compartment 1 since its last wash: 2 samples")
    press(process, "d6190\r", "Delivered 6,200 L from 1, metered 6,190 L, 10 L short (0.17%).")
    press(process, "fy", "Compartment 1 failed its check. To test: 2 samples")
    to_test = screen(process).lines().filter(row => row.contains(" test") and row.contains("/"))
    expect to_test.size == 2
    expect to_test[0].contains("501 Murphy") and to_test[1].contains("503 Walsh")
    press(process, "wy", "Washed compartment 1.")
    quit(process)
  })
}

const other_tanker = `{"compartments":[500],"entries":[]}`

test "it says why it can't start" with scenarios {
  with_route(() => {
    write_file("list.json", "[]")
    write_file("other/docket.json", other_tanker)
    write_file("torn/docket.json", other_tanker[..20])
    pumping = `{"time":"2026-01-01T06:00:00Z","event":{"pump":{"from":0,"to":1,"liters":5}}}`
    write_file("edited/docket.json", other_tanker.replace("[]", "[{pumping}]"))
    (arguments, reason) = each(
      ("missing.json other", "can't read the route"),
      ("list.json other", "the route has a mistake"),
      ("route.json tanker", "there's no docket in that folder"),
      ("route.json other", "it's for another tanker"),
      ("route.json torn", "the docket is damaged"),
      ("route.json edited", "entry 1 can't have happened"),
      ("--new route.json other", "already has a docket"),
      ("--new route.json tanker", "can't use the terminal"),
    )
    outcome = run_command(arguments)
    expect outcome.exit_code == 1 and outcome.stderr.contains(reason)
    expect read_file("other/docket.json") == other_tanker
  })
}

test "a route with a misspelled field is refused before the folder is made" with scenarios {
  with_route(() => {
    write_file("route.json", route_json.replace("tolerance_percent", "tolerance"))
    outcome = run_command("--new route.json tanker")
    expect outcome.exit_code == 1 and outcome.stderr.contains("the route has a mistake")
    main_host().run_function(() => { expect not io.exists("tanker") })
  })
}

// A zone's file in the TZif format, with no past changes of the clock and Ireland's present rule.
fn dublin_zone_file() -> List<u8> {
  var block = concat(["TZif2", List.filled(15, u8(0))])
  for count in [0, 0, 0, 0, 1, 4] { block.put_be32(u32(count)) }
  block += concat([List.filled(6, u8(0)), "GMT\x00"])
  concat([block, block, "\nIST-1GMT0,M10.5.0,M3.5.0/1\n"])
}

fn in_zone(name: Str, scene: fn()) {
  with_route(settings: ["TZ={name}"], () => {
    write_file("/usr/share/zoneinfo/Europe/Dublin", dublin_zone_file())
    scene()
  })
}

test "the history has local times, in winter and in summer" with scenarios {
  in_zone("Europe/Dublin", () => {
    entry = `{"time":"2026-MM-15T23:30:00Z","event":"start_run"}`
    entries = ["01", "07"].map(month => entry.replace("MM", month)).join(",")
    write_file("tanker/docket.json", "\{\"compartments\":[8000,6000,4000],\"entries\":[{entries}]}")
    process = start("route.json tanker")
    press(process, "h", "15/01/26 23:30")
    expect screen(process).contains("16/07/26 00:30")
    quit(process)
  })
}

test "it won't start in a time zone that's unknown" with scenarios {
  in_zone("Europe/Nowhere", () => {
    outcome = run_command("--new route.json tanker")
    expect outcome.exit_code == 1 and outcome.stderr.contains("the time zone is unknown")
  })
}

test "a docket can't be open twice at once" with scenarios {
  with_route(() => {
    first = start("--new route.json tanker")
    expect run_command("route.json tanker").stderr.contains("open in another window")
    first.signal(:kill)
    _ = first.wait_for_exit(1s)
    start("route.json tanker").type_text("q")
  })
}

test "whatever fails, the docket can be opened and has what was shown as recorded" with scenarios {
  with_route(() => {
    process = start("--new route.json tanker")
    process.type_text("\r800\r3.8\r501\r")
    expect becomes_true(1s, () => screen(process).contains("Proposed"))

    simulate(() => {
      process.type_text("\r")
      wait(1s)
    })

    was_shown = screen(process).contains("Collected 3,300 L")
    power_loss()
    restarted = start("route.json tanker")
    expect screen(restarted).contains("Collected 3,300 L")
      or (not was_shown and screen(restarted).contains("Collected 0 L"))
    restarted.type_text("q")
  })
}

// Collects A, and leaves that window open on a folder that's then replaced by a copy of itself.
fn start_and_replace_folder() -> HostProcess {
  write_route(:conventional)
  first = start("--new route.json tanker")
  press(first, "\r1000\r4\r11\r\r", "from Farm A.")
  main_host().run_function(() => {
    io.rename("tanker", "aside")
    io.make_folders("tanker")
    io.copy_file("aside/docket.json", "tanker/docket.json")
  })

  first
}

test "a window whose folder was replaced doesn't wipe out another's pickup" with scenarios {
  with_route(() => {
    first = start_and_replace_folder()
    second = start("route.json tanker")
    press(second, "\r1000\r4\r12\r\r", "from Farm B.")
    saved = read_file("tanker/docket.json")

    for keys in ["s", "uy"] {
      press(first, "h", "Entry")
      press(first, "\x1b", "q quit")
      press(first, keys, "Quit and restart")
      expect read_file("tanker/docket.json") == saved
    }

    quit(first)
    quit(second)
    restarted = start("route.json tanker")
    press(restarted, "", "Collected 2,000 L")
    quit(restarted)
  })
}

test "if two windows record at once, one is refused, and the other's entry is kept" with scenarios {
  with_route(() => {
    first = start_and_replace_folder()
    second = start("route.json tanker")
    press(first, "\r1000\r4\r12\r", "Proposed")
    press(second, "\r2000\r4\r13\r", "Proposed")

    simulate(only: [:slow], () => {
      first.type_text("\r")
      second.type_text("\r")
      wait(10s)
    })

    (winner, loser) = if screen(first).contains("from Farm B.") {
      (first, second)
    } else {
      (second, first)
    }

    expect screen(winner).contains("from Farm B.") and screen(loser).contains("Quit and restart")
    totals = screen(winner).lines().first_where(line => line.starts_with("Collected")) else ""
    power_loss()
    restarted = start("route.json tanker")
    expect screen(restarted).lines().has(totals) and not totals.contains("1,000 L")
    quit(restarted)
  })
}
