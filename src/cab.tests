// What the tests of the screens share. A Session runs the view with no terminal.
import io
import zone { Zone }
import extra/term_ui as ui
import ./app { App }
import ./docket { Docket }
import ./docket_file { DocketFile }
import ./events { Event }
import ./fixtures { collect, sample_route, tanker_after }
import ./route { Route }
import ./view

pub const down = "\x1b[B"
pub const up = "\x1b[A"
pub const escape = "\x1b"
pub const backspace = "\x7f"

// The program as a driver meets it.
pub data Cab { app: App, session: ui.Session, now: Moment = Moment.epoch() }

pub fn Cab.new(history: [Event] = []) -> Cab { Cab.on(sample_route(), history) }

pub fn Cab.on(route: Route, history: [Event] = []) -> Cab {
  docket = Docket { tanker: tanker_after(route.compartments, history) }
  file = {
    io.remove("docket.json")
    DocketFile.create(".", docket)
  } catch _ {
    panic("the docket wasn't saved")
  }

  Cab { app: App.new(route, docket, file, Zone.new_utc()), session: ui.Session.new((80, 24)) }
}

pub fn with_two_farms() -> Cab {
  Cab.new([collect(71, :conventional, [5000, 0, 0]), collect(72, :conventional, [0, 0, 1000])])
}

// Types the keys, and returns what the screen then shows.
pub fn Cab.press(edit self, keys: Str) -> ignorable Text {
  @session.send_keys(keys)
  frame =
    @session.render((edit provider) => with ui.View = edit provider { view.show(edit @app, @now) })

  frame.text()
}

// Returns the docket that a restart would find.
pub fn saved_docket() -> Docket { DocketFile.open(".").1 }

pub fn Cab.restart(edit self) { @restart_on(@app.route.value) }

pub fn Cab.restart_on(edit self, route: Route) {
  (file, docket) = DocketFile.open(".") catch _ { panic("the docket didn't open") }
  @app = App.new(route, docket, file, Zone.new_utc())
}

pub fn Cab.levels(self) -> List<Int> {
  @app.docket.tanker.compartments.map(compartment => compartment.liters)
}

// Goes back to the list of stops, and types the keys there.
pub fn Cab.work(edit self, keys: Str) -> ignorable Text {
  while @app.screen is not :stops { @press(escape) }
  @press(keys)
}

// Selects the entry at this index in the history, and types the keys there.
pub fn Cab.at_entry(edit self, index: Size, keys: Str) -> ignorable Text {
  @work("h" + up.repeat(@entry_count() - 1 - index) + keys)
}

// Fills in the form of the farm with this supplier number, as far as its proposal.
pub fn Cab.measure(edit self, supplier: Str, depth: Int, bottle: Int) -> ignorable Text {
  stops = @app.route.stops
  at = stops.find_where(stop => stop.farm.supplier == supplier) else panic("it has no stop")
  @work(up.repeat(stops.size - 1) + down.repeat(at) + "\r{depth}\r4\r{bottle}\r")
}

pub fn Cab.collect(edit self, supplier: Str, liters: Int, bottle: Int, into: Str) {
  @measure(supplier, liters, bottle)
  expect @press("{into}\r").contains("Collected {liters.with_commas()} L into")
}

// Pumps the tank from `depth` down to `depth_after`. With nothing in `into`, it takes the proposal.
pub fn Cab.collect_part(
  edit self,
  supplier: Str,
  depth: Int,
  depth_after: Int,
  bottle: Int,
  into: Str = "",
) -> ignorable Text {
  @measure(supplier, depth, bottle)
  screen = @press("l{depth_after}\r{into}\r")
  expect screen.contains("left) into {into}")
  screen
}

// Returns the first word that the tanker's list has for each compartment's contents.
pub fn Cab.states(edit self) -> List<Text> {
  rows = @press("").lines()[2..5].map(row => row.cut_text(" L  ").1 else panic("it's covered"))
  rows.map(row => Text(row.cut(' ').0.trim_suffix(",")))
}

// Returns the words in each row of the list of samples.
fn Cab.sample_rows(edit self) -> List<List<Text>> {
  rows = @press("").lines().map(line => line.replace("│", " ").words().map(word => Text(word)))
  rows.filter(row => row.get(1) == "Farm" and row[0] != "Bottle")
}

// Returns the bottle and the farm in each row of the list of samples, and whether it says "reused".
pub fn Cab.listed(edit self) -> List<Text> {
  @sample_rows().map(row => "{row[0]} {row[2]}" + if row.has("reused") { " reused" } else { "" })
}

// Returns the bottle and the farm in each row that says "test".
pub fn Cab.to_test(edit self) -> List<Text> {
  @sample_rows().filter(row => row.has("test")).map(row => "{row[0]} {row[2]}")
}

// Returns what the list of stops has after this supplier's name, number and kind of milk.
pub fn Cab.row(edit self, supplier: Str) -> Text {
  rows = @work("").lines().map(line => line.words().list())
  row = rows.first_where(words => words.get(1) == supplier) else panic("it has no row")
  row[4..].join(" ")
}

pub fn Cab.selected_supplier(self) -> Text { @app.stop().farm.supplier }

pub fn Cab.question(self) -> Text { @app.question?.text else panic("nothing is being asked") }

pub fn Cab.entry_count(self) -> Int { @app.docket.tanker.entries.size }

// Single keys seldom fill in a form, so some of these are whole answers.
pub const moves: List<Text> = [
  "1",
  "2",
  "3",
  "9",
  "p",
  "d",
  "f",
  "w",
  "s",
  "u",
  "h",
  "l",
  "n",
  "y",
  "y",
  "\r",
  "\r",
  "\t",
  escape,
  up,
  down,
  "\r800\r4\r1\r",
  "\r600\r6\r2\r\r",
  "\r900\r3\r3\r\r",
  "\r500\r6.1\r",
  "1p2\r",
  "2p3100\r",
  "1d3300\ry",
]
