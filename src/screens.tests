// Presses random keys and does random jobs, and reads the screen after each. The tanker, the
// bottles and the proposals have their own proofs and models, so here they say what should happen.
import random
import system { FakeDisk }
import ./app { Placing }
import ./bottles { bottle_holder }
import ./cab { Cab, down, escape, moves, up, saved_docket, with_two_farms }
import ./caution { cautions }
import ./chart { liters_at }
import ./events { Bottle, Correction, Delivery, Event, LateResult, Pickup, Reading, Rest, WarmMilk }
import ./fixtures { pump }
import ./meter { Comparison }
import ./plan { fill_in_order, propose, stops_that_fit }
import ./route { Farm, Stop }
import ./tanker { Sample, Tanker }
import ./units { Celsius, Liters }

with Fs, Disk, FileInfo, FileControl = FakeDisk.new()

// Returns the screen's lines that have any words, without boxes, bars or extra spaces.
fn lines_of(screen: Str) -> List<Text> {
  var plain: Text = screen
  for mark in ["╭", "╮", "╰", "╯", "│", "─", "█", "░", "▸"] { plain = plain.replace(mark, " ") }
  plain.lines().map(line => line.words().list().join(" ")).filter(line => not line.is_empty())
}

fn liters(amount: Int) -> Text { "{amount.with_commas()} L" }

fn samples(count: Int) -> Text { count.with_noun("sample", "samples") }

fn farm_heading(farm: Farm) -> Text { "{farm.name} · supplier {farm.supplier} · {farm.milk.name}" }

fn compartment_line(tanker: Tanker, at: Size) -> Text {
  (compartment, trace) = (tanker.compartments[at], tanker.trace(at))
  is_organic = trace.all(sample => sample.reading.farm.milk is :organic)
  milk = if is_organic { "organic" } else { "conventional" }
  contents: Text = match (tanker.mark(at), trace.size, compartment.liters) {
    (:failed, count, _) => "FAILED, {samples(count)}"
    (:suspect, count, _) => "SUSPECT, {samples(count)}"
    (_, 0, _) => "clean"
    (_, _, 0) => "unwashed after {milk}"
    (_, count, _) => "{milk}, {samples(count)}"
  }

  "{at + 1} {compartment.liters.with_commas()} of {liters(compartment.capacity)} {contents}"
}

fn Cab.time_text(self, time: Moment) -> Text { @app.zone.format("%d/%m/%y %H:%M", time) }

// Returns the entries' events as if each bottle number had been typed right at the farm.
fn Cab.corrected_events(self) -> List<Event> {
  var events = @events()
  for event in @events() {
    if event is :correct_bottle(correction) and edit events[correction.source] is :collect(pickup) {
      pickup.reading.bottle = correction.to
    }
  }

  events
}

fn Cab.corrected_reading(self, source: Size) -> Reading {
  :collect(pickup) = @corrected_events()[source] else panic("that isn't a pickup")
  pickup.reading
}

// `to_test` has pickups' indexes in the entries.
fn Cab.trace_lines(self, title: Str, trace: [Sample], to_test: [Size] = []) -> List<Text> {
  var lines: List<Text> = [title, "Bottle Farm Supplier Collected"]
  for sample in trace {
    Reading { farm, bottle, .. } = @corrected_reading(sample.source)
    is_reused = @corrected_events()[sample.source + 1..]
      .any(event => event is :collect(pickup) and pickup.reading.bottle == bottle)
    remark = match (to_test.has(sample.source), is_reused) {
      (true, true) => " test · reused"
      (true, false) => " test"
      (false, true) => " reused"
      (false, false) => ""
    }

    lines.push("{bottle} {farm.name} {farm.supplier} {@time_text(sample.time)}{remark}")
  }

  lines
}

// Returns a compartment's trace as it was just before the entry at this index.
fn Cab.trace_then(self, index: Size, at: Size) -> List<Sample> {
  var then = Tanker.new(@app.route.compartments)
  for entry in @app.docket.tanker.entries[..index] { then.record(entry) }
  then.trace(at)
}

// Returns each load that has failed, as the index of its check or its delivery and its compartment.
fn Cab.failed_loads(self) -> List<(Size, Size)> {
  var loads = List<(Size, Size)>()
  for index, event in @events() {
    if event is :fail_check(at) { loads.push((index, at)) }
    if event is :fail_delivery(late) { loads.push((late.delivery, late.compartment)) }
  }

  loads
}

fn Cab.compartment_lines(self, at: Size) -> List<Text> {
  (mark, trace) = (@app.docket.tanker.mark(at), @app.docket.tanker.trace(at))
  if mark is :unmarked {
    return @trace_lines("Compartment {at + 1} since its last wash: {samples(trace.size)}", trace)
  }

  var to_test = List<Size>()
  var state = if mark is :suspect { "is suspect" } else { "was pumped into from a FAILED one" }
  for (index, failed) in @failed_loads() {
    to_test += @trace_then(index, failed).map(sample => sample.source)
    if failed == at and not @events()[index..].has(:wash(at)) { state = "failed its check" }
  }

  count = trace.count(sample => to_test.has(sample.source))
  @trace_lines("Compartment {at + 1} {state}. To test: {samples(count)}", trace, to_test)
}

fn Cab.run_events(self) -> List<Event> {
  var events = List<Event>()
  for event in @corrected_events() {
    if event is :start_run { events.clear() } else { events.push(event) }
  }

  events
}

fn Cab.parts_of(self, farm: Farm) -> List<Reading> {
  @run_events().filter_map(event => if event is :collect(pickup) and pickup.reading.farm == farm {
    pickup.reading
  } else {
    none
  })
}

fn Cab.left_at(self, farm: Farm) -> Liters? { (try (try @parts_of(farm).last()).rest).liters }

fn Cab.has_leftovers(self) -> Bool {
  @app.route.stops.any(stop => @left_at(stop.farm) is not none)
}

// Returns what the list of stops should say of this farm, or none if it hasn't been visited.
fn Cab.visit_text(self, farm: Farm) -> Text? {
  var figures = @parts_of(farm).sum(part => part.liters).with_commas()
  if @left_at(farm) is some(amount) { figures.add(" {amount.with_commas()}") }

  // Whatever comes after a pickup only adds a remark to it.
  var text: Text? = none, collected: Text? = none
  for event in @run_events() {
    match event {
      :skip(skipped) if skipped == farm =>
        text = collected.map(row => "{row} skipped") else "skipped"
      :refuse(milk) if milk.farm == farm =>
        text = collected.map(row => "{row} too warm") else "too warm {milk.celsius}"
      :collect(Pickup { reading, shares }) if reading.farm == farm => {
        into =
          [1, 2, 3].filter(number => shares[number - 1] > 0).map(number => "{number}").join("+")
        collected = "{figures} {reading.celsius} {reading.bottle} {into}"
        text = collected
      }
      else => {}
    }
  }

  text
}

fn Cab.is_waiting(self, farm: Farm) -> Bool {
  text = @visit_text(farm) else return true
  @left_at(farm) is not none and not text.ends_with("skipped") and not text.ends_with("too warm")
}

// Returns the stops that room is kept for.
fn Cab.waiting_stops(self, here: Size) -> List<Stop> {
  stops = @app.route.stops
  (stops[here + 1..] + stops[..here])
    .filter(stop => @is_waiting(stop.farm) and not @app.docket.tanker.is_tank_suspect(stop.farm))
    .map(stop => Stop { ..stop, expected_liters: @left_at(stop.farm) else stop.expected_liters })
}

fn Cab.stops_lines(self) -> List<Text> {
  left = if @has_leftovers() { " Left" } else { "" }
  var lines: List<Text> = ["Farm No. Milk Liters{left} °C Bottle Into"]
  for stop in @app.route.stops {
    visit = @visit_text(stop.farm) else "about {stop.expected_liters.with_commas()}"
    lines.push("{stop.farm.name} {stop.farm.supplier} {stop.farm.milk.name} {visit}")
  }

  var collected = 0, delivered = 0, metered = 0
  for event in @run_events() {
    if event is :collect(pickup) { collected += pickup.reading.liters }
    if event is :deliver(delivery) {
      delivered += delivery.liters
      metered += delivery.metered
    }
  }

  var totals = "Collected {liters(collected)}"
  if delivered > 0 {
    comparison = Comparison { docket_liters: delivered, metered }
    totals.add(", delivered {liters(delivered)}, {comparison.text()}")
  }

  lines + [totals]
}

fn steps_text(shares: [Liters], order: [Size]) -> Text {
  order.map(at => "{liters(shares[at])} into {at + 1}").join(", then ")
}

fn Cab.placing_lines(self, placing: Placing) -> List<Text> {
  (tanker, stops, here) = (@app.docket.tanker, @app.route.stops, @app.selected_stop)
  later = @waiting_stops(here)
  (farm, reading) = (stops[here].farm, placing.reading)
  found = liters_at(stops[here].chart, reading.depth) else panic("the depth is off the chart")
  var lines: List<Text> = [
    farm_heading(farm),
    "{reading.depth} mm = {liters(found)}, at {reading.celsius} °C, bottle {reading.bottle}",
  ]

  var amount = found
  if reading.rest is some(rest) {
    left = liters_at(stops[here].chart, rest.depth) else panic("the depth is off the chart")
    amount -= left
    lines.push("Down to {rest.depth} mm: {liters(amount)} taken, {liters(left)} left")
  }

  if tanker.is_tank_suspect(farm) {
    lines.push("This milk is suspect: part of it was in a failed load. Nothing is proposed.")
  } else if propose(tanker, farm.milk, amount, later) is some(shares) {
    order: List<Size> = [0, 1, 2]
    lines.push("Proposed: {steps_text(shares, order.filter(at => shares[at] > 0))}.")
    if later.get(stops_that_fit(tanker, farm.milk, shares, later)) is some(stop) {
      lines.push("There may be no room left for {stop.farm.name}.")
    }
  } else {
    lines.push("There isn't room for this {farm.milk.name} milk. Make room, or deliver first.")
  }

  if not placing.chosen.is_empty() {
    shares = fill_in_order(tanker, placing.chosen, amount)
    lines.push("Your choice: {steps_text(shares, placing.chosen)}.")
    if shares.sum() < amount {
      lines.push("{liters(amount - shares.sum())} still needs a compartment.")
    }
  }

  lines + ["To choose for yourself, press the compartments' numbers in the order that"]
}

fn Cab.fits(self, placing: Placing, amount: Liters) -> Bool {
  (tanker, farm) = (@app.docket.tanker, placing.reading.farm)
  if not placing.chosen.is_empty() {
    return fill_in_order(tanker, placing.chosen, amount).sum() == amount
  }

  not tanker.is_tank_suspect(farm) and propose(tanker, farm.milk, amount, []) is not none
}

// Tries every depth, from the bottom of the chart.
fn Cab.advice_line(self) -> Text? {
  :placing(placing) = @app.screen else return none
  if @fits(placing, placing.reading.liters) { return none }
  (chart, first) = (@app.stop().chart, placing.reading.depth)
  for depth in chart[0].0..first {
    amount = (try liters_at(chart, first)) - (try liters_at(chart, depth))
    if amount > 0 and @fits(placing, amount) {
      return "You can pump down to {depth} mm, taking {liters(amount)}. Press l to enter the depth."
    }
  }

  none
}

// Returns the lines that should come first below the tanker.
fn Cab.expected_lines(self) -> List<Text> {
  tanker = @app.docket.tanker
  match @app.screen {
    :stops => @stops_lines()
    :reading => [farm_heading(@app.route.stops[@app.selected_stop].farm)]
    :placing(placing) => @placing_lines(placing)
    :depth_after(placing) => @placing_lines(placing).first_items(2)
    :compartment(at) => @compartment_lines(at)
    :pump_target(from) => ["Pump from {from + 1}"]
    :pump_amount(from, to) => ["Pump from {from + 1} to {to + 1}"]
    :delivery(at) => ["Deliver compartment {at + 1}"]
    :history => ["Time Entry"]
    :correction(_) => {
      reading = @corrected_reading(@app.selected_entry)
      time = @time_text(tanker.entries[@app.selected_entry].time)
      [farm_heading(reading.farm), "Collected on {time}, bottle {reading.bottle}"]
    }
    :past_trace(_) => {
      selected = tanker.entries[@app.selected_entry].event
      index = if selected is :fail_delivery(late) { late.delivery } else { @app.selected_entry }
      chosen = tanker.entries[index]
      at = match chosen.event {
        :deliver(delivery) => delivery.compartment
        :fail_check(failed) | :wash(failed) => failed
        else => panic("this entry has no trace")
      }

      trace = @trace_then(index, at)
      title = "Compartment {at + 1} on {@time_text(chosen.time)}: {samples(trace.size)}"
      @trace_lines(title, trace)
    }
  }
}

fn Cab.expect_right_screen(self, lines: [Text]) {
  expected = List.filled_by(3, at => compartment_line(@app.docket.tanker, at)) + @expected_lines()
  var shown = copy lines[2..].first_items(expected.size)

  // A long name may be cut to make room for the liters left.
  if @app.screen is :stops and @has_leftovers() {
    for at, stop in @app.route.stops {
      edit row = shown[4 + at]
      if row.cut_text("…") is (start, some(rest)) and stop.farm.name.starts_with(start) {
        row = "{stop.farm.name}{rest}"
      }
    }
  }

  expect shown == expected
  expect lines.first_where(line => line.starts_with("You can pump")) == @advice_line()
}

// Returns the text between `start` and `end` in the line that begins with `start`.
fn between(lines: [Text], start: Str, end: Str) -> Text? {
  rest = try lines.filter_map(line => line.strip_prefix(start)).first()
  Text(rest.cut_text(end).0.trim())
}

fn number_in(text: Str?) -> Int? { (try text).replace(",", "").to_int() }

// Reads "3,000 L into 3, then 300 L into 2".
fn shares_in(steps: Str) -> List<Liters> {
  var shares: List<Liters> = [0, 0, 0]
  for step in steps.split_text(", then ") {
    (amount, number) = step.cut_text(" L into ")
    shares[(number_in(number) else 0) - 1] = number_in(amount) else panic("that isn't a share")
  }

  shares
}

// `lines` is what the driver was looking at, before any question covered it.
fn expect_shown(event: Event, lines: [Text]) {
  heading = lines[5]
  match event {
    :collect(Pickup { reading, shares }) => {
      expect heading == farm_heading(reading.farm)
      expect lines[6]
        == "{reading.depth} mm = {liters(reading.liters_found())}, at {reading.celsius} °C, bottle {reading.bottle}"
      expect between(lines, "Down to", " left") == reading.rest.map(
        rest => "{rest.depth} mm: {liters(reading.liters)} taken, {liters(rest.liters)}"
      )
      steps = between(lines, "Your choice:", ".") else between(lines, "Proposed:", ".")
      expect steps.map(text => shares_in(text)) == shares
    }
    :refuse(milk) => {
      expect heading == farm_heading(milk.farm)
      typed = between(lines, "Temperature, °C", "at most") else ""
      expect Celsius.read(typed) == milk.celsius
    }
    :pump(pumping) => {
      expect heading == "Pump from {pumping.from + 1} to {pumping.to + 1}"
      typed = number_in(between(lines, "Liters", "or just"))
      expect (typed else number_in(between(lines, "Liters or just Enter for", "L")))
        == pumping.liters
    }
    :deliver(delivery) => {
      expect heading == "Deliver compartment {delivery.compartment + 1}"
      expect number_in(between(lines, "Dairy's meter, L", "the docket")) == delivery.metered
      expect lines[6].ends_with("the docket has {liters(delivery.liters)}")
    }
    :fail_check(at) | :wash(at) => expect heading.starts_with("Compartment {at + 1} ")
    :fail_delivery(_) => expect heading == "Time Entry"
    :correct_bottle(correction) => {
      expect heading == farm_heading(correction.farm)
      expect lines[6].ends_with("bottle {correction.from}")
      expect number_in(lines[7].strip_prefix("Right number ")) == correction.to
    }
    :skip(_) | :start_run => expect heading.starts_with("Farm No. Milk")
  }
}

// Presses one key. `lines` is the last screen that had no question on it.
fn Cab.press_and_check(edit self, key: Str, edit lines: List<Text>) {
  (before, question) = (@app.docket.tanker.entries, @app.question)
  @now += 1m
  screen = @press(key)

  after = @app.docket.tanker.entries
  if after.size > before.size {
    expect after[..after.size - 1] == before and after[before.size].time == @now
    expect if question is none { key == "\r" or key == "s" } else { key == "y" }
    expect_shown(after[before.size].event, lines)
  } else if after != before {
    expect after == before[..before.size - 1] and key == "y"
    expect question?.text.starts_with("Undo this?") == true
  }

  if after != before { expect saved_docket() == @app.docket.value }
  if @app.question is none {
    lines = lines_of(screen)
    @expect_right_screen(lines)
  }
}

// These reach the states that the other moves seldom do. The last few begin at the list of stops.
const more_moves: List<Text> = [
  "\r\r",
  "fy",
  "wy",
  "d\r",
  "p1\r",
  "p3\ry",
  "d1000\ry",
  "\r700\r5.5\r4\r",
  "\r450\r2\r5\r21\r",
  "\r300\r2\r6\r3\ry",
  "l200\r",
  "\r900\r4\r7\rl400\r\r",
  "h\r",
  "hfy",
  "hb",
  "hb1\r",
  "hb072\r",
]

test "after any keys, the screen is right, and what's recorded is what it showed" (seed: u64) {
  var rng = random.new(seed), cab = with_two_farms()
  cab.session.resize((80, 40))
  var lines = lines_of(cab.press(""))
  all_moves = moves + more_moves + List.filled(6, escape)
  for _ in 0..60 {
    move = all_moves[rng.below(all_moves.size)]
    keys: List<Text> = if move.starts_with(escape) {
      [move]
    } else {
      move.char_list().map(c => "{c}")
    }

    for key in keys { cab.press_and_check(key, edit lines) }
  }
}

// What a job should come to, by what the driver typed.
type Outcome = nothing | records(Event) | asks(Event) | asks_to_undo

fn outcome_of_moving(tanker: Tanker, event: Event) -> Outcome {
  if tanker.refusal(event) is not none { return :nothing }
  if cautions(tanker, event).is_empty() { :records(event) } else { :asks(event) }
}

// Selects a stop, and returns false if its tank has been emptied on this run.
fn Cab.drive_to(edit self, here: Size) -> Bool {
  @press(up.repeat(4) + down.repeat(here))
  farm = @app.route.stops[here].farm
  @parts_of(farm).all(part => part.rest is not none)
}

fn Cab.visit_farm(edit self, edit rng: random.Rng) -> Outcome {
  here = rng.below(5)
  is_open = @drive_to(here)
  expect @press("\r").contains("Dipstick") == is_open
  if not is_open { return :nothing }

  (tanker, stop) = (@app.docket.tanker, @app.route.stops[here])
  (depth, bottle) = (90 + rng.below(800), 1 + rng.below(12))
  temperature = ["-0.5", "3.8", "4", "5.9", "6.0", "6.1"][rng.below(6)]
  celsius = Celsius.read(temperature) else panic("that's a temperature")
  @press("{depth}\t{temperature}\t{bottle.zero_pad(rng.below(4))}\r")
  if temperature == "6.1" { return :asks(:refuse(WarmMilk { farm: stop.farm, celsius })) }
  found = liters_at(stop.chart, depth) else return :nothing
  if bottle_holder(tanker, bottle) is not none { return :nothing }

  var rest: Rest? = none
  if rng.below(2) == 0 {
    depth_after = 90 + rng.below(depth - 80)
    @press("l{depth_after}\r")
    left = liters_at(stop.chart, depth_after) else return :nothing
    if left >= found { return :nothing }
    rest = Rest { depth: depth_after, liters: left }
  }

  amount = found - (rest?.liters else 0)
  is_short = found < (@left_at(stop.farm) else 0)

  var order: List<Size> = [0, 1, 2]
  rng.shuffle(edit order)
  order.truncate(if rng.below(2) == 0 { 0 } else { 1 + rng.below(3) })
  @expect_right_screen(lines_of(@press(order.map(at => "{at + 1}").join(""))))
  wanted: List<Liters>? = if not order.is_empty() {
    fill_in_order(tanker, order, amount)
  } else if tanker.is_tank_suspect(stop.farm) {
    none
  } else {
    propose(tanker, stop.farm.milk, amount, @waiting_stops(here))
  }

  @press("\r")
  reading = Reading {
    farm: stop.farm,
    depth,
    liters: amount,
    celsius,
    max_celsius: 6,
    bottle,
    rest,
  }

  shares = wanted else return :nothing
  outcome = outcome_of_moving(tanker, :collect(Pickup { reading, shares }))
  if is_short and outcome is :records(event) { :asks(event) } else { outcome }
}

fn Cab.skip_farm(edit self, here: Size) -> Outcome {
  is_open = @drive_to(here)
  @press("s")
  if is_open { :records(:skip(@app.route.stops[here].farm)) } else { :nothing }
}

fn Cab.pump_from(edit self, from: Size, edit rng: random.Rng) -> Outcome {
  (tanker, to) = (@app.docket.tanker, rng.below(3))
  @press("{from + 1}p{to + 1}")
  most = min(tanker.compartments[from].liters, tanker.compartments[to].room())
  if from == to or most == 0 { return :nothing }

  typed: Int? = if rng.below(2) == 0 { none } else { rng.below(most + most / 4 + 1) }
  @press((typed.map(amount => amount.with_commas()) else "") + "\r")
  outcome_of_moving(tanker, pump(from, to, typed else most))
}

fn Cab.deliver_from(edit self, at: Size, edit rng: random.Rng) -> Outcome {
  held = @app.docket.tanker.compartments[at].liters
  @press("{at + 1}d")
  if held == 0 { return :nothing }

  // The sample route allows the meter to be one part in 200 out.
  allowed = held / 200
  error = [0, allowed, -allowed, allowed + 1, -allowed - 1][rng.below(5)]
  @press("{held + error}\r")
  event = Event.deliver(Delivery { compartment: at, liters: held, metered: held + error })
  if error.abs() <= allowed { :records(event) } else { :asks(event) }
}

// Mostly chooses a delivery, if there has been one.
fn Cab.fail_from_history(edit self, edit rng: random.Rng) -> Outcome {
  entries = @app.docket.tanker.entries
  indexes: List<Size> = List.filled_by(entries.size, index => index)
  choices = indexes.filter(index => entries[index].event is :deliver(_) or rng.below(10) == 0)
  index = rng.choice(choices) else return :nothing
  @at_entry(index, "f")
  :deliver(delivery) = entries[index].event else return :nothing
  :asks(:fail_delivery(LateResult {
    delivery: index,
    compartment: delivery.compartment,
    delivered_at: entries[index].time,
  }))
}

// Mostly chooses a pickup. The numbers are those that pickups use, so they often clash.
fn Cab.correct_from_history(edit self, edit rng: random.Rng) -> Outcome {
  events = @corrected_events()
  indexes: List<Size> = List.filled_by(events.size, index => index)
  choices = indexes.filter(index => events[index] is :collect(_) or rng.below(10) == 0)
  source = rng.choice(choices) else return :nothing
  screen = @at_entry(source, "b")
  @expect_right_screen(lines_of(screen))
  expect screen.contains("Choose a pickup") == (events[source] is not :collect(_))
  :collect(Pickup { reading, .. }) = events[source] else return :nothing

  (aboard, to) = (@bottles_aboard(), 1 + rng.below(12))
  @press("{to.zero_pad(rng.below(4))}\r")
  if to == reading.bottle or (aboard.has(source) and aboard.values().has(to)) { return :nothing }
  :records(:correct_bottle(Correction { source, farm: reading.farm, from: reading.bottle, to }))
}

// Returns the bottle of each pickup in the present traces, by its index in the entries.
fn Cab.bottles_aboard(self) -> Map<Size, Bottle> {
  sources = @app.docket.tanker.compartments.flat_map(compartment => compartment.sources.keys())
  Map.of(sources, source => (source, @corrected_reading(source).bottle))
}

// Begins at the list of stops, and types a job as far as any question.
fn Cab.start_job(edit self, edit rng: random.Rng) -> Outcome {
  (tanker, at) = (@app.docket.tanker, rng.below(3))
  match rng.below(20) {
    0..=4 => @visit_farm(edit rng)
    5 => @skip_farm(rng.below(5))
    6 | 7 => @pump_from(at, edit rng)
    8..=10 => @deliver_from(at, edit rng)
    11 => {
      @press("{at + 1}f")
      if tanker.trace(at).is_empty() { :nothing } else { :asks(:fail_check(at)) }
    }
    12 | 13 => {
      @press("{at + 1}w")
      if tanker.compartments[at].liters > 0 { :nothing } else { :asks(:wash(at)) }
    }
    14 => {
      @press("n")
      :asks(:start_run)
    }
    15 => @fail_from_history(edit rng)
    16..=18 => @correct_from_history(edit rng)
    else => {
      @press("u")
      if tanker.entries.is_empty() { :nothing } else { :asks_to_undo }
    }
  }
}

fn Cab.events(self) -> List<Event> { @app.docket.tanker.entries.map(entry => entry.event) }

fn Cab.back_to_stops(edit self) {
  while @app.screen is not :stops { @expect_right_screen(lines_of(@press(escape))) }
}

// The driver's next Enter opens the selected farm. `here` was selected before the undo.
fn Cab.expect_right_stop_after_undo(self, undone: Event, here: Size) {
  stops = @app.route.stops
  farm = match undone {
    :collect(pickup) => pickup.reading.farm
    :refuse(milk) => milk.farm
    :skip(skipped) => skipped
    :start_run => (stops.first_where(stop => @is_waiting(stop.farm)) else stops[0]).farm
    :pump(_) | :deliver(_) | :fail_check(_) | :fail_delivery(_) | :wash(_) | :correct_bottle(_) =>
      stops[here].farm
  }

  expect @app.stop().farm == farm
}

test "over days of work, the docket has just what the driver typed and agreed to" (seed: u64) {
  var rng = random.new(seed), cab = Cab.new(), typed = List<Event>(), undone = List<Event>()
  cab.session.resize((80, 40))
  for _ in 0..48 {
    cab.now += 1h
    outcome = cab.start_job(edit rng)
    is_asked = outcome is :asks(_) | :asks_to_undo
    expect cab.press("").contains("Please check") == is_asked

    (is_yes, here) = (rng.below(5) > 0, cab.app.selected_stop)
    if is_asked {
      expect cab.events() == typed
      cab.press(if is_yes { "y" } else { "n" })
    }

    match outcome {
      :records(event) => typed.push(event)
      :asks(event) if is_yes => typed.push(event)
      :asks_to_undo if is_yes => {
        event = typed.remove(typed.size - 1)
        cab.expect_right_stop_after_undo(event, here)
        undone.push(event)
      }
      else => {}
    }

    expect cab.events() == typed
    expect Set.of(cab.bottles_aboard().values()).size == cab.bottles_aboard().size
    cab.expect_right_screen(lines_of(cab.press("")))
    cab.back_to_stops()
  }

  // After a restart, the history has the trace at each entry.
  cab.restart()
  expect cab.events() == typed
  expect cab.app.docket.struck_out.map(struck => struck.entry.event) == undone
  cab.press("h")
  for event in reverse typed {
    if event is :deliver(_) | :fail_check(_) | :fail_delivery(_) | :wash(_) {
      cab.expect_right_screen(lines_of(cab.press("\r")))
      expect cab.app.screen is :past_trace(_)
      cab.press(escape)
    }

    cab.press(up)
  }
}
