// Which milk and which samples a failed check reaches, as the driver sees it.
import random
import system { FakeDisk }
import ./cab { Cab, escape, up }
import ./events { Delivery, Event }
import ./fixtures { collect, deliver, entry, fail_delivery, farm, plain_route, pump }
import ./tanker { Tanker }

with Fs, Disk, FileInfo, FileControl = FakeDisk.new()

fn failed_after_pumping() -> Cab {
  var cab = Cab.on(plain_route())
  cab.collect("A", 1000, 11, "1")
  cab.work("1p2500\r")
  cab.work("1fy")
  cab
}

test "milk that was pumped out before a check failed is suspect, and isn't added to unasked" {
  var cab = failed_after_pumping()
  expect cab.measure("B", 1000, 12).contains("Proposed: 1,000 L into 3.")
  expect cab.states() == ["FAILED", "SUSPECT", "clean"]
  expect cab.press("2\r").contains("Record it anyway?")
  cab.press("n")
  expect cab.entry_count() == 3

  cab.work("uy")
  expect cab.states() == ["conventional", "conventional", "clean"]
}

test "the other part of a split pickup is suspect until its own wash" {
  var cab = Cab.on(plain_route())
  cab.collect("A", 9000, 11, "12")
  cab.collect("B", 1000, 12, "3")
  cab.work("1fy")
  expect cab.states() == ["FAILED", "SUSPECT", "conventional"]

  cab.work("1d8000\rwy")
  cab.restart()
  expect cab.states() == ["clean", "SUSPECT", "conventional"]
  cab.work("2d1000\r")
  expect cab.states() == ["clean", "SUSPECT", "conventional"] and cab.levels() == [0, 0, 1000]
  cab.work("2wy")
  expect cab.states() == ["clean", "clean", "conventional"]
}

test "pumping between different marks needs a yes, and carries the worse one across" {
  var cab = failed_after_pumping()
  expect cab.work("2p3100\r").contains("Record it anyway?") and cab.levels() == [500, 500, 0]
  cab.press("y")
  expect cab.states() == ["FAILED", "SUSPECT", "SUSPECT"]

  expect cab.work("1p2100\r").contains("Record it anyway?") and cab.levels() == [500, 400, 100]
  cab.press("y")
  expect cab.states() == ["FAILED", "FAILED", "SUSPECT"]
}

// A's milk is delivered from 1 at 00:05, and B's goes in after a wash, on the next run.
fn washed_and_used_again(second_bottle: Int) -> Cab {
  var cab = Cab.on(plain_route())
  cab.collect("A", 1000, 11, "1")
  cab.now += 5m
  cab.work("1d1000\r")
  cab.now += 1h
  cab.work("1wy")
  cab.work("ny")
  cab.collect("B", 1000, second_bottle, "1")
  cab
}

test "a result that comes after a wash lists the delivered load, and leaves the new milk alone" {
  var cab = washed_and_used_again(12)
  expect cab.at_entry(2, "f").contains("Choose a delivery")
  expect cab.at_entry(1, "f").contains("Please check")
  cab.press("n")
  expect cab.entry_count() == 5

  cab.press("fy")
  expect cab.listed() == ["11 A"] and cab.states() == ["conventional", "clean", "clean"]

  cab.restart()
  expect cab.press("h")
    .contains("01:05 Compartment 1's delivery on 01/01/70 00:05 failed its check")
  expect cab.press("\r").contains("Compartment 1 on 01/01/70 00:05: 1 sample")
  expect cab.listed() == ["11 A"] and cab.states() == ["conventional", "clean", "clean"]
}

test "a late result fails a compartment that hasn't been washed since, from now" {
  var cab = Cab.on(plain_route())
  cab.collect("A", 1000, 11, "1")
  cab.work("1d1000\r")
  cab.collect("B", 1000, 12, "1")
  cab.work("1p3300\r")
  cab.at_entry(1, "fy")
  expect cab.listed() == ["11 A"] and cab.states() == ["FAILED", "clean", "SUSPECT"]

  expect cab.work("uy").contains("Undone: Compartment 1's delivery on")
  expect cab.states() == ["conventional", "clean", "conventional"]
}

test "the question about a compartment's check says how to fail an earlier load" {
  var cab = washed_and_used_again(12)
  cab.work("1f")
  expect cab.app.question?.text.contains("An earlier load is failed from the history") == true
}

test "an old trace says that its bottle has been reused, until that's undone" {
  var cab = washed_and_used_again(11)
  cab.at_entry(1, "\r")
  expect cab.listed() == ["11 A reused"]
  cab.work("1")
  expect cab.listed() == ["11 B"]

  cab.work("uy")
  cab.at_entry(1, "\r")
  expect cab.listed() == ["11 A"]
}

// Returns whether the history says "suspect" of each delivery, the earliest first.
fn Cab.suspect_deliveries(edit self) -> List<Bool> {
  @work("h").lines().filter(row => row.contains("Delivered")).map(row => row.contains("suspect"))
}

test "the history says which deliveries had milk from a failed load, until that's undone" {
  var cab = Cab.on(plain_route())
  cab.collect("A", 9000, 11, "12")
  cab.collect("B", 1000, 12, "3")
  cab.work("1d8000\rwy2d1000\rwy3d1000\rwy")
  cab.at_entry(2, "fy")
  cab.restart()
  expect cab.suspect_deliveries() == [true, true, false]
  cab.work("uy")
  expect cab.suspect_deliveries() == [false, false, false]
}

test "a delivery that has failed twice is marked until both results are undone" {
  var cab = Cab.on(plain_route())
  cab.collect("A", 9000, 11, "12")
  cab.work("1d8000\r")
  for _ in 0..2 { cab.at_entry(1, "fy") }
  expect cab.work("h").lines().count(row => row.contains("failed its check")) == 2

  cab.work("uy")
  expect cab.states() == ["FAILED", "SUSPECT", "clean"]
  cab.work("uy")
  expect cab.states() == ["unwashed", "conventional", "clean"]
  expect cab.suspect_deliveries() == [false]
}

test "a part that's already at the dairy is suspect once the rest fails, with its meter's figures" {
  var cab = Cab.on(plain_route())
  cab.collect_part("A", 3000, 2000, 11, "1")
  cab.work("1d1002\rwy")
  cab.collect("A", 2000, 12, "1")
  cab.work("1fy")
  expect cab.suspect_deliveries() == [true] and cab.press("").contains("(0.20%)")
}

// Each pickup has a bottle of its own. The event may be one that can't happen.
fn draw_event(tanker: Tanker, edit rng: random.Rng) -> Event {
  at = rng.below(3)
  held = tanker.compartments[at].liters
  match rng.below(8) {
    0 | 1 => collect(tanker.entries.size, :conventional, List.filled_by(3, _ => 10 * rng.below(2)))
    2 | 3 => pump(at, rng.below(3), rng.below(held + 1))
    else => if held > 0 { deliver(at, held) } else { :wash(at) }
  }
}

// Returns the rows that a compartment's list of samples should have.
fn Cab.aboard(self, at: Size) -> List<Text> {
  @app.docket.tanker.trace(at)
    .map(sample => "{sample.reading.bottle} {sample.reading.farm.supplier}")
}

// What was noted of a load as it was delivered, and since.
data Load { entry: Size, compartment: Size, rows: List<Text>, is_washed_since: Bool = false }

// Records the event with no keys, and keeps `loads` up to date. Returns false if it can't happen.
fn Cab.record_and_note(edit self, event: Event, edit loads: List<Load>) -> Bool {
  var docket = copy @app.docket.value
  docket.tanker.record(entry(event)) catch _ { return false }
  if event is :deliver(Delivery { compartment, .. }) {
    loads.push(Load { entry: @entry_count(), compartment, rows: @aboard(compartment) })
  }

  for edit load in loads {
    if event == :wash(load.compartment) { load.is_washed_since = true }
  }

  @app.docket = Frozen.of(docket)
  true
}

fn Cab.fail_and_check(edit self, load: Load) {
  before = @states()
  @at_entry(load.entry, "fy")
  expect @listed() == load.rows

  for at, state in @states() {
    has_its_milk = @aboard(at).any(row => load.rows.has(row))
    if at == load.compartment and not load.is_washed_since {
      expect state == "FAILED" and has_its_milk
    } else {
      expect state == if has_its_milk and before[at] != "FAILED" { "SUSPECT" } else { before[at] }
    }
  }
}

// The clock stands still, so a delivery can't be told from another by its time.
test "however late a result comes, it lists that load's samples and marks only its milk" (
  seed: u64,
) {
  var rng = random.new(seed), cab = Cab.on(plain_route()), loads = List<Load>()
  cab.session.resize((80, 60))
  for _ in 0..50 {
    event = draw_event(cab.app.docket.tanker, edit rng)
    if not cab.record_and_note(event, edit loads) { continue }
    if rng.below(8) == 0 and rng.choice(loads) is some(load) { cab.fail_and_check(load) }
  }
}

// Returns the run and the supplier of each pickup in a compartment's trace.
fn tankfuls_in(tanker: Tanker, at: Size) -> List<(Int, Text)> {
  tanker.trace(at).map(
    sample => (
      tanker.entries[..sample.source].count(made => made.event is :start_run),
      sample.reading.farm.supplier,
    )
  )
}

test "with farms that are visited again, marks and suspect deliveries follow the tankfuls" (
  seed: u64,
) {
  var rng = random.new(seed), tanker = Tanker.new([8000, 6000, 4000])
  var delivered = List<(Size, List<(Int, Text)>)>(), failed = List<(Int, Text)>()
  for _ in 0..50 {
    var event = draw_event(tanker, edit rng)
    if edit event is :collect(pickup) { pickup.reading.farm.supplier = "{rng.below(4)}" }
    if rng.below(12) == 0 { event = :start_run }
    if rng.below(40) == 0 { event = :fail_check(rng.below(3)) }
    if rng.below(20) == 0 and rng.choice(delivered) is some((index, tankfuls)) {
      event = :fail_delivery(tanker.late_result_for(index) else panic("that's a delivery"))
      failed += tankfuls
    }

    tanker.record(entry(event)) catch _ { continue }
    if event is :fail_check(at) { failed += tankfuls_in(tanker, at) }
    if event is :deliver(delivery) {
      delivered.push((tanker.entries.size - 1, tankfuls_in(tanker, delivery.compartment)))
    }

    for at, compartment in tanker.compartments {
      has_failed_milk = tankfuls_in(tanker, at).any(tankful => failed.has(tankful))
      expect (tanker.mark(at) is :suspect) == (has_failed_milk and compartment.failure is none)
    }
  }

  var cab = Cab.on(plain_route(), tanker.entries.map(made => made.event))
  cab.session.resize((80, 70))
  expect cab.suspect_deliveries()
    == delivered.map(((_, tankfuls)) => tankfuls.any(tankful => failed.has(tankful)))
}

// Checks each row of the list on the screen. A pickup's supplier number is its index in `events`.
fn Cab.expect_reuse_is_shown(edit self, events: [Event]) {
  for row in @listed() {
    words = row.words().list()
    source = words[1].to_int() else panic("that's an index")
    is_reused = events[source + 1..].any(
      event => event is :collect(pickup) and "{pickup.reading.bottle}" == words[0]
    )
    expect row.ends_with("reused") == is_reused
  }
}

// The bottles repeat at any time, as they could in an edited file.
test "in every list, a row says reused just when a later pickup has its bottle" (seed: u64) {
  var rng = random.new(seed), tanker = Tanker.new([8000, 6000, 4000])
  for _ in 0..30 {
    var event = draw_event(tanker, edit rng)
    if edit event is :collect(pickup) { pickup.reading.bottle = rng.below(5) }
    if rng.below(4) == 0
        and tanker.entries.find_last_where(made => made.event is :deliver(_)) is some(index)
        and tanker.entries[index].event is :deliver(delivery) {
      event = fail_delivery(index, delivery.compartment)
    }

    tanker.record(entry(event)) catch _ { continue }
  }

  events = tanker.entries.map(made => made.event)
  var cab = Cab.on(plain_route(), events)
  cab.session.resize((80, 40))
  for keys in ["1", "2", "3"] {
    cab.work(keys)
    cab.expect_reuse_is_shown(events)
  }

  cab.work("h")
  for event in reverse events {
    if event is :deliver(_) | :fail_delivery(_) | :wash(_) {
      cab.press("\r")
      cab.expect_reuse_is_shown(events)
      cab.press(escape)
    }

    cab.press(up)
  }
}

test "a failed check reaches the other parts of its tankful, but doesn't list their samples" {
  var cab = Cab.on(plain_route())
  cab.collect_part("A", 3000, 2000, 11, "1")
  cab.collect("B", 1000, 12, "3")
  cab.collect("A", 2000, 13, "2")
  cab.work(each("", "ny") + "1fy")
  expect cab.listed() == ["11 A"] and cab.states() == ["FAILED", "SUSPECT", "conventional"]

  cab.work("uy2fy")
  expect cab.listed() == ["13 A"]
  cab.restart()
  expect cab.states() == ["SUSPECT", "FAILED", "conventional"]
}

// 1,000 L of A's 3,000 L have been delivered from 1, which has been washed, and have then failed.
fn with_suspect_milk_left() -> Cab {
  var cab = Cab.on(plain_route())
  cab.collect_part("A", 3000, 2000, 11, "1")
  cab.work("1d1000\rwy")
  cab.at_entry(1, "fy")
  cab
}

test "the rest of a suspect tankful gets no proposal, and no advice until there's a choice" {
  var cab = with_suspect_milk_left()
  cab.restart()
  expect cab.work("\r").contains("This milk is suspect")
  screen = cab.measure("A", each(2000, 5000), 12) + cab.press("l1000\r")
  expect screen.contains("This milk is suspect") and not screen.contains("Proposed:")
  expect not screen.contains("You can pump") and not screen.contains("There isn't room")
  cab.press("\r")
  expect cab.entry_count() == 4 and cab.app.question is none

  cab.measure("A", 5000, 12)
  expect cab.press("3").contains("down to 1000 mm, taking 4,000 L.")
  cab.work("uy")
  expect cab.measure("A", 2000, 12).contains("Proposed: 2,000 L into")
}

test "no room is kept for suspect milk that was left at a farm" {
  var cab = with_suspect_milk_left()
  cab.collect("C", 8000, 12, "1")
  expect not cab.measure("B", 9000, 13).contains("no room left")
  cab.work("uyuy")
  cab.collect("C", 8000, 12, "1")
  expect cab.measure("B", 9000, 13).contains("no room left for Farm A")
}

test "the rest of a suspect tankful needs a yes wherever it goes, and marks that compartment" {
  var cab = with_suspect_milk_left()
  cab.measure("A", 2000, 12)
  expect cab.press("2l500\r\r").contains("will be suspect") and cab.levels() == [0, 0, 0]
  cab.press("y")
  expect cab.states() == ["clean", "SUSPECT", "clean"]

  cab.measure("A", 500, 13)
  expect cab.press("2\r").contains("will be suspect") and cab.levels() == [0, 1500, 0]
}

test "a farm's milk on another run is another tankful" {
  var cab = with_suspect_milk_left()
  cab.work("ny")
  expect cab.measure("A", 2000, 12).contains("Proposed: 2,000 L into")
  expect cab.press("\r").contains("Collected 2,000 L into")
  expect not cab.states().any(state => state == "SUSPECT" or state == "FAILED")
}

test "milk that came after a failed load is in the trace, but isn't to be tested" {
  var cab = Cab.on(plain_route())
  cab.collect("A", 1000, 501, "1")
  cab.work("1d1000\r")
  cab.collect("B", 1000, 502, "1")
  cab.at_entry(1, "fy")
  if each(false, true) { cab.restart() }
  expect cab.work("1").contains("Compartment 1 failed its check. To test: 1 sample ")
  expect cab.states()[0] == "FAILED" and cab.listed() == ["501 A", "502 B"]
  expect cab.to_test() == ["501 A"]

  expect not cab.press("uy").contains("test") and cab.listed() == ["501 A", "502 B"]
}

test "a compartment that's suspect, or was only pumped into, tests just the failed load's samples" {
  var cab = Cab.on(plain_route())
  cab.collect("A", 9000, 11, "12")
  cab.collect("B", 1000, 12, "2")
  cab.collect("C", 1000, 13, "3")
  cab.work("1fy")
  expect cab.work("2").contains("Compartment 2 is suspect. To test: 1 sample ")
  expect cab.listed() == ["11 A", "12 B"] and cab.to_test() == ["11 A"]

  screen = cab.work("1p3100\ry")
  expect screen.contains("To test: 1 sample ") and not screen.contains("failed its check")
  expect cab.states() == ["FAILED", "SUSPECT", "FAILED"]
  expect cab.listed() == ["11 A", "13 C"] and cab.to_test() == ["11 A"]

  expect cab.press("fy").contains("Compartment 3 failed its check. To test: 2 samples")
  expect cab.to_test() == ["11 A", "13 C"]
}

test "another part of a failed load's tankful is suspect, but isn't to be tested" {
  var cab = Cab.on(plain_route())
  cab.collect_part("A", 3000, 2000, 11, "1")
  cab.collect("A", 2000, 12, "2")
  cab.work("1fy")
  expect cab.work("2").contains("Compartment 2 is suspect. To test: 0 samples")
  expect cab.listed() == ["12 A"] and cab.to_test().is_empty()
}

test "a sample to test still says that its bottle was reused" {
  var cab = Cab.on(plain_route())
  cab.collect("A", 1000, 11, "1")
  cab.collect("B", 1000, 12, "2")
  cab.work("2d1000\rwy")
  cab.at_entry(1, "b11\r")
  cab.work("1fy")
  expect cab.listed() == ["11 A reused"] and cab.to_test() == ["11 A"]
}

// `failed` has the rows that were on each failed load's list as it was checked or delivered.
fn Cab.expect_right_samples_to_test(edit self, at: Size, failed: [Text], is_checked: Bool) {
  title = @work("{at + 1}").lines()[6]
  wanted = @aboard(at).filter(row => failed.has(row))
  expect @listed() == @aboard(at) and @to_test() == wanted
  expect title.contains("failed its check") == is_checked
  expect title.contains("To test: {wanted.size} sample")
    or (wanted.is_empty() and not title.contains("test"))
}

test "whatever has happened, a compartment says to test just the samples of failed loads" (
  seed: u64,
) {
  var rng = random.new(seed), cab = Cab.on(plain_route()), loads = List<Load>()
  var failed = List<Text>(), is_checked = [false; 3]
  cab.session.resize((80, 60))
  for _ in 0..40 {
    var event = draw_event(cab.app.docket.tanker, edit rng)
    if edit event is :collect(pickup) {
      pickup.reading.farm = farm("{rng.below(6)}", :conventional)
    }

    if rng.below(15) == 0 { event = :fail_check(rng.below(3)) }
    if rng.below(10) == 0 and rng.choice(loads) is some(load) {
      event = fail_delivery(load.entry, load.compartment)
      failed += load.rows
      if not load.is_washed_since { is_checked[load.compartment] = true }
    }

    if not cab.record_and_note(event, edit loads) { continue }
    if event is :wash(at) { is_checked[at] = false }
    if event is :fail_check(at) {
      failed += cab.aboard(at)
      is_checked[at] = true
    }

    shown = rng.below(3)
    cab.expect_right_samples_to_test(shown, failed, is_checked[shown])
  }
}
