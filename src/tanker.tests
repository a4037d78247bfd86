import ./samples { collect, deliver, entry, pickup, pump, tanker_after }

fn levels(tanker: Tanker) -> List<Int> {
  tanker.compartments.map(compartment => compartment.liters)
}

fn half_full() -> Tanker {
  tanker_after([100, 50], [collect(1, :conventional, [60, 0])])
}

test "milk is collected, pumped and delivered" {
  var tanker = tanker_after([100, 50], [collect(1, :conventional, [100, 20])])
  expect levels(tanker) == [100, 20]
  tanker.record(entry(pump(0, 1, 30)))
  expect levels(tanker) == [70, 50]
  tanker.record(entry(deliver(1, 50)))
  expect levels(tanker) == [70, 0]
}

test "milk at the limit is accepted, and a tenth of a degree more isn't" {
  var milk = pickup(2, :conventional, [10, 0])
  milk.reading.celsius = 6.0
  expect half_full().refusal(:collect(milk)) is none
  milk.reading.celsius = 6.1
  expect half_full().refusal(:collect(milk)) == :too_warm
}

test "a pickup's shares have to come to its liters" {
  var milk = pickup(2, :conventional, [10, 10])
  milk.reading.liters = each(19, 21)
  expect half_full().refusal(:collect(milk)) == :does_not_add_up
}

test "what can't happen is refused with its reason, and changes nothing" {
  cases: List<(Event, Refusal)> = [
    (collect(2, :organic, [41, 0]), :no_room(0)),
    (collect(2, :organic, [0, 0]), :no_milk),
    (collect(2, :organic, [1]), :no_such_compartment),
    (pump(0, 1, 51), :no_room(1)),
    (pump(1, 0, 1), :not_enough_milk(1)),
    (pump(0, 0, 1), :same_compartment),
    (pump(0, 1, 0), :no_milk),
    (pump(0, 2, 1), :no_such_compartment),
    (deliver(0, 59), :does_not_add_up),
    (deliver(1, 0), :no_milk),
    (deliver(2, 1), :no_such_compartment),
    (:wash(0), :not_empty(0)),
    (:wash(2), :no_such_compartment),
  ]
  for (event, reason) in cases {
    var tanker = half_full()
    expect tanker.refusal(event) == reason
    expect tanker.record(entry(event)) fails _
    expect tanker == half_full()
  }
}

// Returns the bottles in each of three compartments' traces.
fn traces_after(history: [Event]) -> List<List<Int>> {
  tanker = tanker_after([100, 100, 100], history)
  List.filled_by(3, at => tanker.trace(at).map(sample => sample.reading.bottle))
}

test "a trace follows milk through each pumping, and only forward" {
  history = [
    collect(1, :conventional, [10, 0, 0]),
    collect(2, :conventional, [0, 10, 0]),
    pump(0, 1, 5),
    pump(1, 2, 1),
    collect(3, :conventional, [10, 0, 0]),
  ]
  expect traces_after(history) == [[1, 3], [1, 2], [1, 2]]
}

test "emptying a compartment doesn't clear its trace" {
  history = [
    collect(1, :conventional, [10, 0, 0]),
    deliver(0, 10),
    collect(2, :conventional, [10, 0, 0]),
    pump(0, 1, 10),
  ]
  expect traces_after(history) == [[1, 2], [1, 2], []]
}

test "a wash clears only that compartment's trace, and milk can come back" {
  washed: List<Event> = [collect(1, :conventional, [10, 0, 0]), pump(0, 1, 10), :wash(0)]
  expect traces_after(washed) == [[], [1], []]
  expect traces_after(washed + [pump(1, 0, 1)]) == [[1], [1], []]
}

// Returns the kinds of milk that suit the first of two compartments.
fn suited_after(history: [Event]) -> List<MilkKind> {
  tanker = tanker_after([100, 100], history)
  MilkKind.all.filter(milk => tanker.suits(0, milk))
}

test "organic milk needs a compartment that no conventional milk has been in since its wash" {
  organic = collect(1, :organic, [10, 0])
  conventional = collect(2, :conventional, [10, 0])
  expect suited_after([]) == [:organic, :conventional]
  expect suited_after([organic]) == [:organic]
  expect suited_after([organic, deliver(0, 10)]) == [:organic, :conventional]
  expect suited_after([conventional]) == [:conventional]
  expect suited_after([conventional, deliver(0, 10)]) == [:conventional]
  expect suited_after([conventional, deliver(0, 10), :wash(0)]) == [:organic, :conventional]
  expect suited_after([organic, collect(2, :conventional, [0, 9]), pump(1, 0, 1)])
    == [:conventional]
}
