// What several files of tests share.
import ./route { Route }

pub const route_json: [u8] = embed "../examples/route.json"

pub fn sample_route() -> Route {
  Route.parse(route_json) catch e { panic("{e}") }
}
