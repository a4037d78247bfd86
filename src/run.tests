import ./events { Event }
import ./samples { collect, deliver, sample_route, tanker_after }

test "the stops to come begin after this one, and end with any that were passed by" {
  tanker = tanker_after([100], [collect(1310, :conventional, [10])])
  expect Run.current(tanker.entries).waiting_after(sample_route(), 2) == [4, 0, 1]
}

test "a bottle stays in use for the whole run" {
  history: List<Event> = [collect(7, :organic, [10]), deliver(0, 10), :wash(0)]
  expect bottle_holder(tanker_after([100], history), 7)?.supplier == "7"
  expect bottle_holder(tanker_after([100], history), 8) is none
}

test "after its run, a bottle stays in use until its milk has been washed out" {
  history: List<Event> = [collect(7, :organic, [10]), deliver(0, 10), :start_run]
  expect bottle_holder(tanker_after([100], history), 7)?.supplier == "7"
  expect bottle_holder(tanker_after([100], history + [:wash(0)]), 7) is none
}
