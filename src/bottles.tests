import ./events { Event }
import ./fixtures { collect, correct, deliver, farm, pump, tanker_after }

test "a bottle stays in use for the whole run" {
  history: List<Event> = [collect(7, :organic, [10]), deliver(0, 10), :wash(0)]
  expect bottle_holder(tanker_after([100], history), 7)?.supplier == "7"
  expect bottle_holder(tanker_after([100], history), 8) is none
}

test "after its run, a bottle stays in use until its milk has been washed out" {
  history: List<Event> = [collect(7, :organic, [10]), deliver(0, 10), :start_run]
  expect bottle_holder(tanker_after([100], history), 7)?.supplier == "7"
  expect bottle_holder(tanker_after([100], history + [:wash(0)]), 7) is none
}

test "a bottle stays in use while its milk is wherever it was pumped" {
  history: List<Event> = [collect(7, :organic, [10, 0]), pump(0, 1, 10), :wash(0), :start_run]
  expect bottle_holder(tanker_after([100, 100], history), 7)?.supplier == "7"
}

test "a bottle stays in use if an edited file has its farm twice in a run" {
  history: List<Event> = [
    collect(7, :organic, [10]),
    deliver(0, 10),
    :wash(0),
    :skip(farm("7", :organic)),
  ]
  expect bottle_holder(tanker_after([100], history), 7)?.supplier == "7"
}

test "a correction frees the old number, and the new one is in use for as long as the old was" {
  pickup = collect(7, :conventional, [10])
  (later, is_needed): (List<Event>, Bool) = each(
    ([deliver(0, 10), :wash(0)], true),
    ([:start_run], true),
    ([deliver(0, 10), :wash(0), :start_run], false),
  )
  tanker = tanker_after([100], [pickup] + later + [correct(0, first: 7, from: 7, to: 8)])
  expect bottle_holder(tanker, 7) is none and (bottle_holder(tanker, 8) is not none) == is_needed
}

test "reuse goes by the corrected numbers, in the order of the pickups" {
  history: List<Event> = [
    collect(7, :conventional, [10]),
    deliver(0, 10),
    :wash(0),
    :start_run,
    collect(8, :conventional, [10]),
  ]
  (corrections, expected): (List<Event>, List<Bool>) = each(
    ([correct(0, first: 7, from: 7, to: 8)], [true, false]),
    ([correct(4, first: 8, from: 8, to: 7)], [true, false]),
    ([correct(0, first: 7, from: 7, to: 9), correct(4, first: 8, from: 8, to: 7)], [false, false]),
  )
  tanker = tanker_after([100], history + corrections)
  expect are_reused(tanker, tanker.trace_before(1, 0) + tanker.trace(0)) == expected
}

test "a correction clashes just when both pickups are in the present traces" {
  var history: List<Event> = [
    collect(7, :conventional, [10, 0]),
    collect(8, :conventional, [0, 10]),
  ]
  washed: List<Size> = each([], [0], [1], [0, 1])
  for at in 0..2 {
    history.push(deliver(at, 10))
    if washed.has(at) { history.push(:wash(at)) }
  }

  if each(false, true) { history.push(:start_run) }
  tanker = tanker_after([100, 100], history)
  (source, from, to) = each((0, 7, 8), (1, 8, 7))
  correction = Correction { source, farm: farm("{from}", :conventional), from, to }
  expected: Farm? = if washed.is_empty() { farm("{to}", :conventional) } else { none }
  expect clashing_farm(tanker, correction) == expected
  expect clashing_farm(tanker, Correction { ..correction, to: 9 }) is none
}
