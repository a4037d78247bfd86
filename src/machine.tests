// Helpers for the tests that run the real main on a simulated machine.
import json
import extra/tui
import server/scenarios { HostProcess, becomes_true, start_command, wait, write_file }
import ./fixtures { plain_route, route_json }
import ./main
import ./route { MilkKind }

pub fn with_route(settings: [Str] = [], scene: fn()) {
  scenarios.run(main.main, autostart: false, settings: settings, () => {
    write_file("route.json", route_json)
    scene()
  })
}

pub fn screen(process: HostProcess) -> Text {
  var pane = tui.Pane.new(80, 24, 0)
  _ = pane.push(process.terminal_output().bytes)
  pane.frame(0).text()
}

pub fn start(arguments: Str) -> HostProcess {
  process = start_command(arguments, has_terminal: true)
  expect becomes_true(1s, () => screen(process).contains("Limit 6.0 °C"))
  process
}

pub fn press(process: HostProcess, keys: Str, shown: Str) {
  process.type_text(keys)
  expect becomes_true(1s, () => screen(process).contains(shown))
}

pub fn quit(process: HostProcess) {
  press(process, "\x1b", "q quit")
  wait(1s)
  process.type_text("q")
  expect process.wait_for_exit(1s) == 0
}

// Writes the plain route, with these kinds of milk for farms A and B.
pub fn write_route(a: MilkKind, b: MilkKind = :conventional) {
  var route = plain_route()
  (route.stops[0].farm.milk, route.stops[1].farm.milk) = (a, b)
  write_file("route.json", json.encode(route))
}
