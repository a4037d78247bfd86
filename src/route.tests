import ./fixtures { route_json, sample_route }

// Returns why the sample route is refused once `from` has been replaced by `to`.
fn refusal(from: Str, to: Str) -> Text {
  _ = Route.parse(route_json.replace(from, to)) catch e { return "{e}" }
  "accepted"
}

test "the sample route is read" {
  route = sample_route()
  expect route.compartments == [8000, 6000, 4000] and route.max_celsius == 6.0
  expect route.stops[4].farm
    == Farm { supplier: "2215", name: "Brennan, Glanworth", milk: :organic }
}

test "a mistake in a route is explained" {
  expect refusal("2215", "1041").contains("two stops have the same supplier")
  expect refusal("[8000, 6000, 4000]", "[]").contains("must list 1 to 9")
  expect refusal("[8000, 6000, 4000]", "[1,1,1,1,1,1,1,1,1,1]").contains("must list 1 to 9")
  expect refusal("[8000, 6000, 4000]", "[8000, 0]").contains("compartments[1]")
  expect refusal("Walsh, Anglesboro", " ").contains("can't be blank")
  expect refusal(`"organic"`, `"organik"`).contains("stops[1].farm.milk")
  expect refusal(`"max_celsius": 6.0,`, "").contains("max_celsius")
  expect refusal("6.0", "6.05").contains("max_celsius")
}

test "a tank chart has to rise" {
  expect refusal("[400, 1500]", "[100, 1500]").contains("must have depths that rise")
  expect refusal("[400, 1500]", "[400, 299]").contains("can't have fewer liters")
  expect refusal(", [500, 2000], [1000, 4300]", "").contains("needs at least two rows")
}
