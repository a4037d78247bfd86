// The state of the interface, and what the driver can do to it.
import ./route { Route }

pub data App { route: Frozen<Route>, selected_stop: Size = 0 }

pub fn App.new(take route: Route) -> App { App { route: Frozen.of(route) } }
