// Types into the built program, PROGRAM, on a terminal of its own. It drives one stop to the dairy,
// with nine compartments, a long route and years of entries in the docket. Then it fails the oldest
// delivery, takes the largest tank in two parts, and corrects the oldest pickup's bottle.
import exec
import io
import net
import settings
import tasks
import extra/tui

const stop_count = 500
const earlier_loads = 20_000
const time = "2026-01-01T06:00:00Z"

fn farm_json(number: Int) -> Text {
  milk = if number % 5 == 0 { "organic" } else { "conventional" }
  `{"supplier":` + "\"{number}\",\"name\":\"Farm {number}\",\"milk\":\"{milk}\"}"
}

fn write_files() {
  compartments = "\"compartments\":[{List.filled(9, "1000000").join(",")}]"
  chart = List.filled_by(2000, depth => "[{depth},{depth * 5}]").join(",") + ",[1000000,1000000]"
  stops = List.filled_by(
    stop_count,
    number => "\{\"farm\":{farm_json(number)},\"expected_liters\":3000,\"chart\":[{chart}]}",
  )
  io.save(
    "route.json",
    "\{\"name\":\"Long\",{compartments},\"max_celsius\":6,\"stops\":[{stops.join(",")}]}",
  )

  var events = List<Text>()
  for number in 0..earlier_loads {
    reading = "\"farm\":{farm_json(number)},\"depth\":1,\"liters\":5,\"celsius\":4,\"max_celsius\":6,\"bottle\":{number}"
    events.push("\{\"collect\":\{\"reading\":\{{reading}},\"shares\":[5,0,0,0,0,0,0,0,0]}}")
    events.push(`{"deliver":{"compartment":0,"liters":5,"metered":5}}`)
    events.push(`{"wash":0}`)
    if number % 10 == 4 {
      bottles = "\"from\":{number},\"to\":{earlier_loads + number}"
      correction = "\"source\":{events.size - 3},\"farm\":{farm_json(number)},{bottles}"
      events.push("\{\"correct_bottle\":\{{correction}}}")
    }

    if number % 10 == 9 {
      late = "\"delivery\":{events.size - 2},\"compartment\":0,\"delivered_at\":\"{time}\""
      events.push("\{\"fail_delivery\":\{{late}}}")
    }
  }

  events.push(`"start_run"`)
  entries = events.map(event => "\{\"time\":\"{time}\",\"event\":{event}}")
  io.make_folders("tanker")
  io.save("tanker/docket.json", "\{{compartments},\"entries\":[{entries.join(",")}]}")
}

// Types the keys, and plays the program's output on `screen` until that shows `text`.
fn press(terminal: net.Conn, edit screen: tui.Pane, keys: Str, text: Str) {
  terminal.add(keys.bytes)
  while not screen.frame(0).text().contains(text) {
    output = tasks.limit_waits(30s, () => terminal.next()) catch _ { none }
    _ = screen.push(output else panic("it didn't show {text}, but {screen.frame(0).text()}"))
  }
}

// Each step is the keys to type, and what the screen should then show.
fn drive(steps: [(Str, Str)]) {
  program = settings.program("PROGRAM") else panic("PROGRAM isn't set")
  options = exec.Start {
    input: :terminal,
    output: :terminal,
    rows: 24,
    columns: 80,
    input_permit: exec.any_input(),
  }

  :started(child) = exec.start("{program} route.json tanker", options) else panic("it didn't start")
  terminal = Exec.stream(child, :input) else panic("it has no terminal")
  var screen = tui.Pane.new(80, 24, 0)
  for (keys, text) in steps { press(terminal, edit screen, keys, text) }
  terminal.add("q".bytes)

  // Read to the end, since it can't end while the terminal's buffer is full.
  while tasks.limit_waits(30s, () => terminal.next()) is not none {}
  if not exec.wait_for_end(child) is :exited(0) { panic("it didn't end cleanly") }
}

fn main() {
  write_files()
  drive([
    ("", "Collected 0 L"),
    ("\r600\r3.8\r0\r", "Proposed: 3,000 L into 1."),
    ("\r", "Collected 3,000 L into 1 from Farm 0."),
    ("1p2\r", "Pumped 3,000 L from 1 to 2."),
    ("\x1b", "q quit"),
  ])
  drive([
    ("", "Collected 3,000 L"),
    ("2fy", "Compartment 2 failed its check. To test: 1 sample"),
    ("d2990\r", "10 L short"),
    ("uy", "Undone"),
    ("\x1b", "q quit"),
    ("h\x1b[H\x1b[Bfy", "reused"),
    ("\x1b", "f failed delivery"),
    ("\x1b[H", "suspect: Delivered 5 L from 1"),
    ("\x1b", "q quit"),
  ])
  drive([
    ("", "Collected 3,000 L"),
    ("\r1000000\r3.8\r1\r2", "taking 997,000 L"),
    ("l2000\r", "990,004 L taken, 9,996 L left"),
    ("\r", "Record it anyway?"),
    ("y", "990,004 9,996"),
    ("\x1b[A\r2000\r3.8\r2\r3\r", "Collected 1,003,000 L"),
    ("3fy", "Compartment 3 failed its check. To test: 1 sample"),
    ("\x1b", "q quit"),
  ])
  drive([
    ("", "Collected 1,003,000 L"),
    ("h\x1b[Hb", "bottle 0"),
    ("9223372036854775807\r", "Corrected bottle 0 to 9223372036854775807 for Farm 0"),
    ("\x1b[B\r", "9223372036854775807 Farm 0"),
    ("\x1b", "b correct bottle"),
    ("\x1b", "q quit"),
    ("uy", "Undone: Corrected bottle 0"),
  ])
}
