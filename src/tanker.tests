import ./fixtures { collect, correct, deliver, entry, fail_delivery, pickup, pump, tanker_after }

fn levels(tanker: Tanker) -> List<Int> {
  tanker.compartments.map(compartment => compartment.liters)
}

fn half_full() -> Tanker {
  tanker_after([100, 50], [collect(1, :conventional, [60, 0])])
}

test "milk is collected, pumped and delivered" {
  var tanker = tanker_after([100, 50], [collect(1, :conventional, [100, 20])])
  expect levels(tanker) == [100, 20]
  tanker.record(entry(pump(0, 1, 30)))
  expect levels(tanker) == [70, 50]
  tanker.record(entry(deliver(1, 50)))
  expect levels(tanker) == [70, 0]
}

test "milk at the limit is accepted, and a tenth of a degree more isn't" {
  var milk = pickup(2, :conventional, [10, 0])
  milk.reading.celsius = 6.0
  expect half_full().refusal(:collect(milk)) is none
  milk.reading.celsius = 6.1
  expect half_full().refusal(:collect(milk)) == :too_warm
}

test "a pickup's shares have to come to its liters" {
  var milk = pickup(2, :conventional, [10, 10])
  milk.reading.liters = each(19, 21)
  expect half_full().refusal(:collect(milk)) == :does_not_add_up
}

test "what can't happen is refused with its reason, and changes nothing" {
  cases: List<(Event, Refusal)> = [
    (collect(2, :organic, [41, 0]), :no_room(0)),
    (collect(2, :organic, [0, 0]), :no_milk),
    (collect(2, :organic, [1]), :no_such_compartment),
    (pump(0, 1, 51), :no_room(1)),
    (pump(1, 0, 1), :not_enough_milk(1)),
    (pump(0, 0, 1), :same_compartment),
    (pump(0, 1, 0), :no_milk),
    (pump(0, 2, 1), :no_such_compartment),
    (deliver(0, 59), :does_not_add_up),
    (deliver(1, 0), :no_milk),
    (deliver(2, 1), :no_such_compartment),
    (:wash(0), :not_empty(0)),
    (:wash(2), :no_such_compartment),
    (:fail_check(2), :no_such_compartment),
    (fail_delivery(0, 0), :no_such_delivery),
    (fail_delivery(1, 0), :no_such_delivery),
    (fail_delivery(0, 2), :no_such_compartment),
    (pump(2, 0, 1), :no_such_compartment),
    (correct(0, first: 1, from: 1, to: 1), :same_bottle),
    (correct(0, first: 1, from: 2, to: 3), :no_such_pickup),
    (correct(0, first: 2, from: 1, to: 3), :no_such_pickup),
    (correct(1, first: 1, from: 1, to: 3), :no_such_pickup),
  ]
  for (event, reason) in cases {
    var tanker = half_full()
    expect tanker.refusal(event) == reason
    expect tanker.record(entry(event)) fails _
    expect tanker == half_full()
  }
}

test "a pickup has its last correction's number, and the next has to start from that" {
  var tanker = half_full()
  tanker.record(entry(correct(0, first: 1, from: 1, to: 2)))
  expect tanker.bottle_of(0) == 2
  expect tanker.refusal(correct(0, first: 1, from: 1, to: 3)) == :no_such_pickup
  expect tanker.refusal(correct(1, first: 1, from: 2, to: 3)) == :no_such_pickup

  tanker.record(entry(correct(0, first: 1, from: 2, to: 1)))
  expect tanker.bottle_of(0) == 1 and tanker.compartments == half_full().compartments
}

// Returns the bottles in each of three compartments' traces.
fn traces_after(history: [Event]) -> List<List<Int>> {
  tanker = tanker_after([100, 100, 100], history)
  List.filled_by(3, at => tanker.trace(at).map(sample => sample.reading.bottle))
}

test "a trace follows milk through each pumping, and only forward" {
  history = [
    collect(1, :conventional, [10, 0, 0]),
    collect(2, :conventional, [0, 10, 0]),
    pump(0, 1, 5),
    pump(1, 2, 1),
    collect(3, :conventional, [10, 0, 0]),
  ]
  expect traces_after(history) == [[1, 3], [1, 2], [1, 2]]
}

test "emptying a compartment doesn't clear its trace" {
  history = [
    collect(1, :conventional, [10, 0, 0]),
    deliver(0, 10),
    collect(2, :conventional, [10, 0, 0]),
    pump(0, 1, 10),
  ]
  expect traces_after(history) == [[1, 2], [1, 2], []]
}

test "a wash clears only that compartment's trace, and milk can come back" {
  washed: List<Event> = [collect(1, :conventional, [10, 0, 0]), pump(0, 1, 10), :wash(0)]
  expect traces_after(washed) == [[], [1], []]
  expect traces_after(washed + [pump(1, 0, 1)]) == [[1], [1], []]
}

// Returns the kinds of milk that suit the first of two compartments.
fn suited_after(history: [Event]) -> List<MilkKind> {
  tanker = tanker_after([100, 100], history)
  MilkKind.all.filter(milk => tanker.suits(0, milk))
}

test "organic milk needs a compartment that no conventional milk has been in since its wash" {
  organic = collect(1, :organic, [10, 0])
  conventional = collect(2, :conventional, [10, 0])
  expect suited_after([]) == [:organic, :conventional]
  expect suited_after([organic]) == [:organic]
  expect suited_after([organic, deliver(0, 10)]) == [:organic, :conventional]
  expect suited_after([conventional]) == [:conventional]
  expect suited_after([conventional, deliver(0, 10)]) == [:conventional]
  expect suited_after([conventional, deliver(0, 10), :wash(0)]) == [:organic, :conventional]
  expect suited_after([organic, collect(2, :conventional, [0, 9]), pump(1, 0, 1)])
    == [:conventional]
}

// Returns the marks of three compartments.
fn marks_after(history: [Event]) -> List<Mark> {
  tanker = tanker_after([100, 100, 100], history)
  List.filled_by(3, at => tanker.mark(at))
}

test "the mark of a failed check goes with later pumping, and stays until a wash" {
  failed: List<Event> = [collect(1, :conventional, [10, 0, 0]), pump(0, 1, 5), :fail_check(0)]
  expect marks_after(failed) == [:failed, :suspect, :unmarked]
  expect marks_after(failed + [pump(1, 0, 5)]) == [:failed, :suspect, :unmarked]

  emptied = failed + [pump(0, 2, 5), :start_run]
  expect marks_after(emptied) == [:failed, :suspect, :failed]
  expect marks_after(emptied + [:wash(0)]) == [:unmarked, :suspect, :failed]
}

test "a compartment's own failed check outranks pumping from a FAILED one, whichever came first" {
  failed: List<Event> = [collect(1, :conventional, [10, 10]), :fail_check(0)]
  (later, failure): (List<Event>, Failure) = each(
    ([pump(0, 1, 5)], :pumped_into),
    ([pump(0, 1, 5), :fail_check(1)], :own_check),
    ([:fail_check(1), pump(0, 1, 5)], :own_check),
  )
  expect tanker_after([100, 100], failed + later).standing(1) == :failed(failure)
}

test "a pickup that came after the check isn't the failed load's, until a check of its own" {
  added: List<Event> = [
    collect(1, :conventional, [10, 0, 0]),
    :fail_check(0),
    collect(2, :conventional, [10, 10, 0]),
  ]
  expect marks_after(added) == [:failed, :unmarked, :unmarked]
  expect marks_after(added + [:fail_check(0)]) == [:failed, :suspect, :unmarked]
}

test "a washed compartment is suspect if the failed load's milk comes back" {
  history: List<Event> = [
    collect(1, :conventional, [10, 10, 0]),
    :fail_check(0),
    deliver(0, 10),
    :wash(0),
    pump(1, 0, 1),
  ]
  expect marks_after(history) == [:suspect, :suspect, :unmarked]
  expect marks_after(history + [:fail_check(1)]) == [:suspect, :failed, :unmarked]
}

test "a late result follows its load's pickups back through pumping and washes" {
  history: List<Event> = [
    collect(1, :conventional, [0, 10, 10]),
    pump(1, 0, 10),
    :wash(1),
    collect(2, :conventional, [0, 10, 0]),
    deliver(0, 10),
  ]
  late = fail_delivery(4, 0)
  expect marks_after(history + [late]) == [:failed, :unmarked, :suspect]
  expect marks_after(history + [:wash(0), late]) == [:unmarked, :unmarked, :suspect]
  expect marks_after(history + [:wash(0), pump(2, 0, 1), late]) == [:suspect, :unmarked, :suspect]
}

type Place = Int where 0 <= it <= 2
type Amount = Int where 0 <= it <= 6

type Step =
  | load(Place, Amount, MilkKind)
  | split([Amount; 3], MilkKind)
  | move(Place, Place, Amount)
  | unload(Place)
  | condemn(Place)
  | rinse(Place)
  | start_run

// What milk can pick up from other milk.
type Taint = sample(bottle: Int) | conventional | failure

// A slow model of a compartment, with each liter marked by its taints. Milk that's stirred together
// leaves a little of each taint in every liter, and on the walls.
data Vat { liters: List<Set<Taint>> = [], walls: Set<Taint> = Set() }

fn Vat.room(self) -> Int { 8 - @liters.size }

fn Vat.bottles(self) -> List<Int> {
  @walls.filter_map(taint => if taint is :sample(number) { number } else { none }).sorted()
}

fn Vat.mark(self, suspect_bottles: [Int]) -> Mark {
  if @walls.has(:failure) { return :failed }
  if @bottles().any(bottle => suspect_bottles.has(bottle)) { :suspect } else { :unmarked }
}

fn Vat.pour_in(edit self, liters: [Set<Taint>]) {
  for liter in liters { @walls.add_all(liter) }
  @liters = List.filled(@liters.size + liters.size, @walls)
}

fn only_into(at: Place, amount: Amount) -> List<Liters> {
  List.filled_by(3, other => if other == at { amount } else { 0 })
}

fn load_vats(edit vats: List<Vat>, shares: [Liters], milk: MilkKind, bottle: Int) -> Bool {
  if shares.sum() == 0 or [0, 1, 2].any(at => shares[at] > vats[at].room()) { return false }

  var liter: Set<Taint> = Set.of([Taint.sample(bottle)])
  if milk is :conventional { liter.add(:conventional) }
  for at, share in shares { vats[at].pour_in(List.filled(share, liter)) }
  true
}

// Takes the step in the model, and returns false if it can't be done.
fn take_step(edit vats: List<Vat>, step: Step, bottle: Int) -> Bool {
  match step {
    :load(at, amount, milk) => return load_vats(edit vats, only_into(at, amount), milk, bottle)
    :split(shares, milk) => return load_vats(edit vats, shares.map(share => share), milk, bottle)
    :move(from, to, amount)
        if from != to and 0 < amount <= min(vats[from].liters.size, vats[to].room()) => {
      moved = vats[from].liters.split_off(vats[from].liters.size - amount)
      vats[to].pour_in(moved)
    }
    :unload(at) if not vats[at].liters.is_empty() => vats[at].liters.clear()
    :condemn(at) => {
      vats[at].walls.add(:failure)
      for edit liter in vats[at].liters { liter.add(:failure) }
    }
    :rinse(at) if vats[at].liters.is_empty() => vats[at].walls.clear()
    :start_run => {}
    else => return false
  }

  true
}

// `farms` has the farm of each of the first steps. Any step beyond those has a farm of its own.
test "the tanker agrees with a model that follows each liter" (
  steps: List<Step>,
  farms: List<Place>,
) {
  var tanker = Tanker.new([8, 8, 8]), vats = List.filled(3, Vat {}), failed_bottles = List<Int>()

  // The run and the farm of each bottle.
  var tankfuls = List<(Int, Int)>()
  for bottle, step in steps {
    supplier: Int = farms.get(bottle) else (3 + bottle)
    tankfuls.push((steps[..bottle].count(done => done is :start_run), supplier))
    var event: Event = match step {
      :load(at, amount, milk) => collect(bottle, milk, only_into(at, amount))
      :split(shares, milk) => collect(bottle, milk, shares.map(share => share))
      :move(from, to, amount) => pump(from, to, amount)
      :unload(at) => deliver(at, vats[at].liters.size)
      :condemn(at) => :fail_check(at)
      :rinse(at) => :wash(at)
      :start_run => :start_run
    }

    if edit event is :collect(milk) { milk.reading.farm.supplier = "{supplier}" }
    if take_step(edit vats, step, bottle) {
      tanker.record(entry(event))
    } else {
      expect tanker.record(entry(event)) fails _
    }

    if step is :condemn(at) { failed_bottles += vats[at].bottles() }
    suspect_bottles: List<Int> = List
      .filled_by(tankfuls.size, other => other)
      .filter(other => failed_bottles.any(failed => tankfuls[failed] == tankfuls[other]))
    for at, vat in vats {
      expect tanker.compartments[at].liters == vat.liters.size
      expect tanker.trace(at).map(sample => Int(sample.reading.bottle)) == vat.bottles()
      expect tanker.mark(at) == vat.mark(suspect_bottles)
      expect (tanker.milk_in(at) is :conventional) == vat.walls.has(:conventional)
    }
  }
}
