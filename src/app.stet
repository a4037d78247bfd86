// The state of the interface, and what the driver can do to it.
import ./docket { Docket }
import ./route { Route }

// This is copied for every key, so the large parts are frozen.
pub data App {
  route: Frozen<Route>,
  // What's saved in `folder`.
  docket: Frozen<Docket>,
  folder: Path,
  selected_stop: Size = 0,
}

pub fn App.new(take route: Route, take docket: Docket, folder: Path) -> App {
  App { route: Frozen.of(route), docket: Frozen.of(docket), folder }
}
