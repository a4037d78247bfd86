// docket [--new] ROUTE FOLDER
//
// A milk tanker driver's form, which fills the terminal.
import cli
import io
import json
import screen_io { ScreenIo }
import system
import terminal
import zone
import extra/term_ui as ui
import ./app { App }
import ./docket { Docket, ImpossibleEntry }
import ./docket_file { DocketFile }
import ./kinds { changed_kind, kinds_agree }
import ./route { Route }
import ./tanker { Tanker }
import ./view
import ./words { kind_at_start_text }

// An entry is made only by `submit`, which asks before milk is spoiled, or by a yes to a question.
claim never uses App.record except [App.submit, App.answer_yes]
claim never uses Tanker.record except [App.record, docket.replay]
claim never uses App.answer_yes except [view.question_dialog]

// The docket's file changes only by an entry or an undo.
claim never uses DocketFile.save except [App.record, App.undo]
claim never uses DocketFile.put_back except [DocketFile.save]
claim never uses DocketFile.replace except [DocketFile.save, DocketFile.put_back]

claim never uses files except [
  files.read,
  io.make_folders,
  io.lock,
  DocketFile.create,
  DocketFile.replace,
]

// A window doesn't take in what something else has written by opening the file again.
claim never uses DocketFile.create except [start_docket]
claim never uses DocketFile.open except [read_docket, DocketFile.put_back]

// An entry is taken back only by `undo`, and only after a yes.
claim never uses Docket.without_last_entry except [App.undo]
claim never uses App.undo except [App.answer_yes]

// The form never starts with a route and a trace that disagree on a farm's kind of milk.
claim before App.new(route, docket, _, _) { kinds_agree(route, docket.tanker.entries) }

// Records the milk that a tanker collects on a route.
data Options {
  route: cli.File,   // a JSON file of the compartments, the limits and the farms
  folder: cli.File,  // where this tanker's docket is kept
  is_new: Bool,      // start a docket, for a tanker that's empty and washed
}

Options is cli.Cli { route as "ROUTE", folder as "FOLDER", is_new as "--new" }

type Failure { message: LogLine }

// How long the program has to finish after a signal such as SIGTERM.
const time_to_stop = 5s

// Takes over the terminal, runs the view until it ends, and then puts the terminal back.
fn run_on_screen(edit app: App) -> ui.Ending {
  (ending, received) = terminal.full_screen(time_to_stop, screen => with ScreenIo = screen.io() {
    ui.run(edit app, (edit draft, edit provider) => with ui.View = edit provider {
      view.show(edit draft, Clock.now())
    })
  })

  // If a signal stopped the program, it exits by that signal once main has returned.
  if received is some(signal) { Signals.exit_with_signal(signal) }
  ending
}

fn read_route(path: Path) -> Route {
  Route.parse(io.read(path)) catch e {
    fail match e {
      io.Error(reason) => Failure { message: "can't read the route: {reason}" }
      json.Error(reason) => Failure { message: "the route has a mistake: {reason}" }
    }
  }
}

// A missing docket isn't started unasked, since a mistyped folder would then lose the traces.
fn folder_failure(error: io.Error) -> Failure {
  message: LogLine = match error.reason {
    :missing => "there's no docket in that folder, so check its name, or start one with --new"
    :exists => "that folder already has a docket, so leave out --new"
    :busy => "the docket is open in another window"
    else => "can't open the docket: {error}"
  }

  Failure { message }
}

fn read_docket(folder: Path) -> (DocketFile, Docket) {
  DocketFile.open(folder) catch e {
    fail match e {
      io.Error(error) => folder_failure(error)
      json.Error(reason) => Failure { message: "the docket is damaged: {reason}" }
      ImpossibleEntry(entry) => Failure {
        message: "the docket is damaged: entry {entry.number} can't have happened",
      }
    }
  }
}

fn start_docket(folder: Path, route: Route) -> (DocketFile, Docket) {
  docket = Docket.new(route.compartments)
  file = DocketFile.create(folder, docket) catch e { fail folder_failure(e) }
  (file, docket)
}

fn run(options: Options) -> ui.Ending {
  route = read_route(options.route.path())
  local_zone = zone.local(system.time_zone()) catch _ {
    fail Failure { message: "the time zone is unknown, so set TZ, as in TZ=Europe/Dublin" }
  }

  folder = options.folder.path()
  if options.is_new {
    io.make_folders(folder) catch e { fail Failure { message: "can't make the folder: {e}" } }
  }

  // With two windows on one docket, each one's entries would stop the other from saving.
  _lock = io.lock("{folder}/", 0s) catch e { fail folder_failure(e) }
  (file, docket) = if options.is_new { start_docket(folder, route) } else { read_docket(folder) }
  if docket.capacities() != route.compartments {
    fail Failure {
      message: "the route's compartments aren't the docket's, so it's for another tanker",
    }
  }

  if changed_kind(route, docket.tanker) is some(change) {
    fail Failure { message: system.unquoted_line(kind_at_start_text(change)) }
  }

  var app = App.new(route, docket, file, local_zone)
  run_on_screen(edit app) catch e { fail Failure { message: "can't use the terminal: {e}" } }
}

fn main() -> u8 {
  options = cli.read<Options>("docket") catch e { return cli.report(e) }
  ending = run(options) catch failure { return io.report(1, "docket: {failure.message}") }
  match ending {
    :quit => 0
    :interrupted => 130  // as a shell reports Ctrl-C
  }
}
