// docket ROUTE
//
// A milk tanker driver's form, which fills the terminal.
import cli
import io
import json
import screen_io { ScreenIo }
import terminal
import extra/term_ui as ui
import ./app { App }
import ./route { Route }
import ./view

// Records the milk that a tanker collects on a route.
data Options { route: cli.File }

Options is cli.Cli { route as "ROUTE" }

type Failure { message: LogLine }

// How long the program has to finish after a signal such as SIGTERM.
const time_to_stop = 5s

// Takes over the terminal, runs the view until it ends, and then puts the terminal back.
fn run_on_screen(edit app: App) -> ui.Ending {
  (ending, received) = terminal.full_screen(time_to_stop, screen => with ScreenIo = screen.io() {
    ui.run(edit app, (edit draft, edit provider) => with ui.View = edit provider {
      view.show(edit draft)
    })
  })

  // If a signal stopped the program, it exits by that signal once main has returned.
  if received is some(signal) { Signals.exit_with_signal(signal) }
  ending
}

fn read_route(path: Path) -> Route {
  Route.parse(io.read(path)) catch e {
    fail match e {
      io.Error(reason) => Failure { message: "can't read the route: {reason}" }
      json.Error(reason) => Failure { message: "the route has a mistake: {reason}" }
    }
  }
}

fn run(options: Options) -> ui.Ending {
  var app = App.new(read_route(options.route.path()))
  run_on_screen(edit app) catch e { fail Failure { message: "can't use the terminal: {e}" } }
}

fn main() -> u8 {
  options = cli.read<Options>("docket") catch e { return cli.report(e) }
  ending = run(options) catch failure { return io.report(1, "docket: {failure.message}") }
  match ending {
    :quit => 0
    :interrupted => 130  // as a shell reports Ctrl-C
  }
}
