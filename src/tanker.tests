import ./samples { collect, deliver, entry, pickup, pump, tanker_after }

fn levels(tanker: Tanker) -> List<Int> {
  tanker.compartments.map(compartment => compartment.liters)
}

fn half_full() -> Tanker {
  tanker_after([100, 50], [collect(1, :conventional, [60, 0])])
}

test "milk is collected, pumped and delivered" {
  var tanker = tanker_after([100, 50], [collect(1, :conventional, [100, 20])])
  expect levels(tanker) == [100, 20]
  tanker.record(entry(pump(0, 1, 30)))
  expect levels(tanker) == [70, 50]
  tanker.record(entry(deliver(1, 50)))
  expect levels(tanker) == [70, 0]
}

test "milk at the limit is accepted, and a tenth of a degree more isn't" {
  var milk = pickup(2, :conventional, [10, 0])
  milk.reading.celsius = 6.0
  expect half_full().refusal(:collect(milk)) is none
  milk.reading.celsius = 6.1
  expect half_full().refusal(:collect(milk)) == :too_warm
}

test "a pickup's shares have to come to its liters" {
  var milk = pickup(2, :conventional, [10, 10])
  milk.reading.liters = each(19, 21)
  expect half_full().refusal(:collect(milk)) == :does_not_add_up
}

test "what can't happen is refused with its reason, and changes nothing" {
  cases: List<(Event, Refusal)> = [
    (collect(2, :organic, [41, 0]), :no_room(0)),
    (collect(2, :organic, [0, 0]), :no_milk),
    (collect(2, :organic, [1]), :no_such_compartment),
    (pump(0, 1, 51), :no_room(1)),
    (pump(1, 0, 1), :not_enough_milk(1)),
    (pump(0, 0, 1), :same_compartment),
    (pump(0, 1, 0), :no_milk),
    (pump(0, 2, 1), :no_such_compartment),
    (deliver(0, 59), :does_not_add_up),
    (deliver(1, 0), :no_milk),
    (deliver(2, 1), :no_such_compartment),
  ]
  for (event, reason) in cases {
    var tanker = half_full()
    expect tanker.refusal(event) == reason
    expect tanker.record(entry(event)) fails _
    expect tanker == half_full()
  }
}
