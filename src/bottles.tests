import ./events { Event }
import ./samples { collect, deliver, farm, pump, tanker_after }

test "a bottle stays in use for the whole run" {
  history: List<Event> = [collect(7, :organic, [10]), deliver(0, 10), :wash(0)]
  expect bottle_holder(tanker_after([100], history), 7)?.supplier == "7"
  expect bottle_holder(tanker_after([100], history), 8) is none
}

test "after its run, a bottle stays in use until its milk has been washed out" {
  history: List<Event> = [collect(7, :organic, [10]), deliver(0, 10), :start_run]
  expect bottle_holder(tanker_after([100], history), 7)?.supplier == "7"
  expect bottle_holder(tanker_after([100], history + [:wash(0)]), 7) is none
}

test "a bottle stays in use while its milk is wherever it was pumped" {
  history: List<Event> = [collect(7, :organic, [10, 0]), pump(0, 1, 10), :wash(0), :start_run]
  expect bottle_holder(tanker_after([100, 100], history), 7)?.supplier == "7"
}

test "a bottle stays in use if an edited file has its farm twice in a run" {
  history: List<Event> = [
    collect(7, :organic, [10]),
    deliver(0, 10),
    :wash(0),
    :skip(farm("7", :organic)),
  ]
  expect bottle_holder(tanker_after([100], history), 7)?.supplier == "7"
}
