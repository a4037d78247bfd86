// What the tests of the screens share. A Session runs the view with no terminal.
import zone { Zone }
import extra/term_ui as ui
import ./app { App }
import ./docket { Docket }
import ./events { Event }
import ./route { Route }
import ./samples { collect, sample_route, tanker_after }
import ./view

pub const down = "\x1b[B"
pub const up = "\x1b[A"
pub const escape = "\x1b"
pub const backspace = "\x7f"

// The program as a driver meets it.
pub data Cab { app: App, session: ui.Session, now: Moment = Moment.epoch() }

pub fn Cab.new(history: [Event] = []) -> Cab { Cab.on(sample_route(), history) }

pub fn Cab.on(route: Route, history: [Event] = []) -> Cab {
  docket = Docket { tanker: tanker_after(route.compartments, history) }
  Cab { app: App.new(route, docket, ".", Zone.new_utc()), session: ui.Session.new((80, 24)) }
}

pub fn with_two_farms() -> Cab {
  Cab.new([collect(71, :conventional, [5000, 0, 0]), collect(72, :conventional, [0, 0, 1000])])
}

// Types the keys, and returns what the screen then shows.
pub fn Cab.press(edit self, keys: Str) -> ignorable Text {
  @session.send_keys(keys)
  frame =
    @session.render((edit provider) => with ui.View = edit provider { view.show(edit @app, @now) })

  frame.text()
}

pub fn Cab.restart(edit self) {
  docket = Docket.load(".") catch _ { panic("the docket didn't open") }
  @app = App.new(@app.route.value, docket, ".", Zone.new_utc())
}

pub fn Cab.levels(self) -> List<Int> {
  @app.docket.tanker.compartments.map(compartment => compartment.liters)
}

// Single keys seldom fill in a form, so some of these are whole answers.
pub const moves: List<Text> = [
  "1",
  "2",
  "3",
  "9",
  "p",
  "d",
  "f",
  "w",
  "s",
  "u",
  "h",
  "n",
  "y",
  "y",
  "\r",
  "\r",
  "\t",
  escape,
  up,
  down,
  "\r800\r4\r1\r",
  "\r600\r6\r2\r\r",
  "\r900\r3\r3\r\r",
  "\r500\r6.1\r",
  "1p2\r",
  "2p3100\r",
  "1d3300\ry",
]
