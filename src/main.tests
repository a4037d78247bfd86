// These tests run the real main on a simulated machine.
import extra/tui
import server/scenarios { HostProcess, becomes_true, run_command, start_command, write_file }
import ./samples { route_json }

fn with_route(scene: fn()) {
  scenarios.run(main, autostart: false, () => {
    write_file("route.json", route_json)
    scene()
  })
}

fn screen(process: HostProcess) -> Text {
  var pane = tui.Pane.new(80, 24, 0)
  _ = pane.push(process.terminal_output().bytes)
  pane.frame(0).text()
}

fn start(arguments: Str) -> HostProcess {
  process = start_command(arguments, has_terminal: true)
  expect becomes_true(1s, () => screen(process).contains("Mitchelstown"))
  process
}

test "q quits, and Ctrl-C isn't a success" with scenarios {
  (keys, exit_code) = each(("q", 0), ("\x03", 130))
  with_route(() => {
    process = start("route.json")
    process.type_text(keys)
    expect process.wait_for_exit(1s) == exit_code
  })
}

test "it says why it can't start" with scenarios {
  with_route(() => {
    write_file("list.json", "[]")
    (arguments, reason) = each(
      ("missing.json", "can't read the route"),
      ("list.json", "the route has a mistake"),
      ("route.json", "can't use the terminal"),
    )
    outcome = run_command(arguments)
    expect outcome.exit_code == 1 and outcome.stderr.contains(reason)
  })
}
