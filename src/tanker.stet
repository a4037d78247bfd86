// A tanker's compartments, and everything that has happened to them. `Tanker.record` is the only
// way to change one.
import ./corrections { is_in_bottle, last_correction }
import ./events {
  Bottle, Correction, Delivery, Entry, Event, LateResult, Pickup, Pumping, Reading, receivers,
}
import ./mixing {
  could_reach, counts_as_failed, failed_own_check, failed_tankful_after, is_part_of,
  had_failed_part, is_failed_part, is_failed_pickup, is_failed_tankful, is_free_of_conventional,
  is_suspect, is_washed_since, run_of,
}
import ./route { Capacities, Capacity, Farm, MilkKind }
import ./units { Liters }

pub data Compartment {
  capacity: Capacity,
  liters: Liters = 0,
  // The pickups whose milk could have reached it since its last wash, by their index in the
  // entries.
  sources: Set<Size> = Set(),
  // A load from since its last wash has failed a quality check, or it has been pumped into from a
  // compartment where one had.
  has_failed: Bool = false,
  // The first of those is so.
  has_failed_own_check: Bool = false,
}

pub fn Compartment.room(self) -> Int { @capacity - @liters }

fn Compartment.fail_check(edit self) { (@has_failed, @has_failed_own_check) = (true, true) }

// All of a farm's pickups in one run, which are one milk.
data Tankful { run: Size, supplier: Text }

pub type Tanker {
  pub readonly compartments: List<Compartment>,
  pub readonly entries: List<Entry>,
  // The number of the run that's going on, and of the one that each entry was made in.
  run: Size = 0,
  runs: List<Size> = [],
  // Every failed load's pickups, by their index in the entries, and the tankfuls that they're from.
  failed_pickups: Set<Size> = Set(),
  failed_tankfuls: Set<Tankful> = Set(),
  // The latest number of each pickup that has been corrected, by its index in the entries.
  corrected_bottles: Map<Size, Bottle> = Map(),
}
  // No compartment is overfilled.
  claim every compartment in @compartments { compartment.liters <= compartment.capacity }

  // Milk above the temperature limit isn't accepted.
  claim every entry in @entries {
    if entry.event is :collect(pickup) { pickup.reading.celsius <= pickup.reading.max_celsius }
  }

  // Every liter that was collected is in a compartment, unless it has been delivered.
  claim @entries.sum(entry => collected(entry.event))
    == @compartments.sum(compartment => compartment.liters)
      + @entries.sum(entry => delivered(entry.event))

  // Each compartment holds what went into it, less what came out.
  claim every at, compartment in @compartments {
    compartment.liters == @entries.sum(entry => inflow(entry.event, at))
  }

  // Each compartment's sources are just the pickups whose milk could have reached it.
  claim every at, compartment in @compartments {
    every source: Size {
      compartment.sources.has(source) == could_reach(@entries, source, at)
    }
  }

  // No milk has gone to a compartment that the tanker doesn't have.
  claim every at: Size {
    every source: Size {
      at < @compartments.size or not could_reach(@entries, source, at)
    }
  }

  // The compartments that are marked as failed are just those that a failed check, or pumping after
  // one, has reached.
  claim every at, compartment in @compartments {
    compartment.has_failed == counts_as_failed(@entries, at)
  }

  claim every at, compartment in @compartments {
    compartment.has_failed_own_check == failed_own_check(@entries, at)
  }

  claim every source: Size {
    @failed_pickups.has(source) == is_failed_pickup(@entries, source)
  }

  claim @run == run_of(@entries, @entries.size) and @runs.size == @entries.size
  claim every index, run in @runs { run == run_of(@entries, index) }

  // The failed tankfuls are just those with a part that was in a failed load's trace.
  claim every tankful: Tankful {
    @failed_tankfuls.has(tankful) == is_failed_tankful(@entries, tankful.run, tankful.supplier)
  }

  claim every source: Size {
    @corrected_bottles.get(source) == last_correction(@entries, source)
  }

spec fn collected(event: Event) -> Int {
  if event is :collect(pickup) { pickup.reading.liters } else { 0 }
}

spec fn delivered(event: Event) -> Int {
  if event is :deliver(delivery) { delivery.liters } else { 0 }
}

spec fn inflow(event: Event, at: Int) -> Int {
  match event {
    :collect(pickup) => pickup.shares.get(at) else 0
    :pump(pumping) if pumping.to == at => pumping.liters
    :pump(pumping) if pumping.from == at => -pumping.liters
    :deliver(delivery) if delivery.compartment == at => -delivery.liters
    else => 0
  }
}

pub type Refusal =
  | too_warm
  | no_milk
  | no_such_compartment
  | no_such_delivery
  | no_such_pickup
  | same_bottle
  | same_compartment
  | no_room(compartment: Size)
  | not_enough_milk(compartment: Size)
  | not_empty(compartment: Size)
  | does_not_add_up

// A new tanker is empty and clean.
pub fn Tanker.new(capacities: Capacities) -> Tanker {
  claim result.entries.is_empty()
  claim result.compartments.map(compartment => compartment.capacity) == capacities

  Tanker { compartments: capacities.map(capacity => Compartment { capacity }), entries: [] }
}

pub spec fn Tanker.has_capacities(self, capacities: [Capacity]) -> Bool {
  @compartments.size == capacities.size
    and every at, compartment in @compartments { compartment.capacity == capacities[at] }
}

// A tanker's state follows from its capacities and its entries alone.
pub proof fn entries_decide_the_state(a: Tanker, b: Tanker, capacities: [Capacity]) {
  require a.has_capacities(capacities), b.has_capacities(capacities), a.entries == b.entries

  claim a == b
}

// Says when an event has to be accepted, so that a tanker that refused everything wouldn't do.
spec fn is_possible(compartments: [Compartment], entries: [Entry], event: Event) -> Bool {
  match event {
    :collect(pickup) => pickup.reading.celsius <= pickup.reading.max_celsius
      and pickup.shares.sum() == pickup.reading.liters > 0
      and pickup.shares.size == compartments.size
      and every at, share in pickup.shares {
        compartments[at].liters + share <= compartments[at].capacity
      }
    :pump(pumping) => pumping.from != pumping.to
      and max(pumping.from, pumping.to) < compartments.size
      and 0 < pumping.liters <= compartments[pumping.from].liters
      and compartments[pumping.to].liters + pumping.liters <= compartments[pumping.to].capacity
    :deliver(delivery) => delivery.compartment < compartments.size
      and delivery.liters == compartments[delivery.compartment].liters > 0
    :fail_check(at) => at < compartments.size
    :fail_delivery(late) => late.compartment < compartments.size
      and late.delivery < entries.size
      and entries[late.delivery].time == late.delivered_at
      and entries[late.delivery].event is :deliver(delivery)
      and delivery.compartment == late.compartment
    :wash(at) => at < compartments.size and compartments[at].liters == 0
    :correct_bottle(correction) => is_in_bottle(entries, correction.source, correction.from)
      and entries[correction.source].event is :collect(pickup)
      and pickup.reading.farm == correction.farm
      and correction.to != correction.from
    :refuse(_) | :skip(_) | :start_run => true
  }
}

// Returns why this event can't happen now, or none if it can.
pub fn Tanker.refusal(self, event: Event) -> Refusal? {
  claim (result is none) == is_possible(@compartments, @entries, event)

  match event {
    :collect(pickup) => @pickup_refusal(pickup)
    :pump(pumping) => @pumping_refusal(pumping)
    :deliver(delivery) => @delivery_refusal(delivery)
    :fail_check(at) => if at < @compartments.size { none } else { :no_such_compartment }
    :fail_delivery(late) => @late_result_refusal(late)
    :wash(at) => @wash_refusal(at)
    :correct_bottle(correction) => @correction_refusal(correction)
    :refuse(_) | :skip(_) | :start_run => none
  }
}

fn Tanker.pickup_refusal(self, pickup: Pickup) -> Refusal? {
  if pickup.reading.celsius > pickup.reading.max_celsius { return :too_warm }
  if pickup.reading.liters == 0 { return :no_milk }
  if pickup.shares.size != @compartments.size { return :no_such_compartment }
  for at, share in pickup.shares {
    if share > @compartments[at].room() { return :no_room(at) }
  }

  if pickup.shares.sum() != pickup.reading.liters { return :does_not_add_up }
  none
}

fn Tanker.pumping_refusal(self, pumping: Pumping) -> Refusal? {
  from = @compartments.get(pumping.from) else return :no_such_compartment
  to = @compartments.get(pumping.to) else return :no_such_compartment
  if pumping.from == pumping.to { return :same_compartment }
  if pumping.liters == 0 { return :no_milk }
  if pumping.liters > from.liters { return :not_enough_milk(pumping.from) }
  if pumping.liters > to.room() { return :no_room(pumping.to) }
  none
}

fn Tanker.delivery_refusal(self, delivery: Delivery) -> Refusal? {
  compartment = @compartments.get(delivery.compartment) else return :no_such_compartment
  if compartment.liters == 0 { return :no_milk }
  if delivery.liters != compartment.liters { return :does_not_add_up }
  none
}

fn Tanker.late_result_refusal(self, late: LateResult) -> Refusal? {
  if late.compartment >= @compartments.size { return :no_such_compartment }
  if @late_result_for(late.delivery) == late { none } else { :no_such_delivery }
}

// Returns the result that would fail the entry at this index, or none if that isn't a delivery.
pub fn Tanker.late_result_for(self, index: Size) -> LateResult? {
  entry = try @entries.get(index)
  :deliver(delivery) = entry.event else return none
  LateResult { delivery: index, compartment: delivery.compartment, delivered_at: entry.time }
}

fn Tanker.wash_refusal(self, at: Size) -> Refusal? {
  compartment = @compartments.get(at) else return :no_such_compartment
  if compartment.liters > 0 { :not_empty(at) } else { none }
}

fn Tanker.correction_refusal(self, correction: Correction) -> Refusal? {
  entry = @entries.get(correction.source) else return :no_such_pickup
  :collect(pickup) = entry.event else return :no_such_pickup
  if correction.farm != pickup.reading.farm or correction.from != @bottle_of(correction.source) {
    return :no_such_pickup
  }

  if correction.to == correction.from { :same_bottle } else { none }
}

pub fn Tanker.record(edit self, entry: Entry) {
  claim succeeds == is_possible(old @compartments, old @entries, entry.event)
  claim if succeeds { @entries == old @entries + [entry] } else { identical(self, old self) }
  claim @compartments.size == (old @compartments).size
  claim every at, compartment in @compartments {
    compartment.capacity == (old @compartments)[at].capacity
  }

  // A correction leaves every compartment's liters and trace as they were.
  claim if entry.event is :correct_bottle(_) { identical(@compartments, old @compartments) }

  if @refusal(entry.event) is some(refusal) { fail refusal }
  match entry.event {
    :collect(pickup) => load(edit @compartments, pickup.shares, source: @entries.size)
    :pump(pumping) => transfer(edit @compartments, pumping)
    :deliver(delivery) => @compartments[delivery.compartment].liters = 0
    :fail_check(at) => {
      @compartments[at].fail_check()
      @failed_pickups.add_all(@compartments[at].sources)
      @failed_tankfuls.add_all(tankfuls_of(@entries, @runs, @compartments[at].sources))
    }
    :fail_delivery(late) => {
      at = late.compartment
      if not has_wash_after(@entries, late.delivery, at) { @compartments[at].fail_check() }
      sources = sources_after(@entries[..late.delivery], at)
      @failed_pickups.add_all(sources)
      @failed_tankfuls.add_all(tankfuls_of(@entries, @runs, sources))
    }
    :wash(at) => @compartments[at] = Compartment { capacity: @compartments[at].capacity }
    :correct_bottle(correction) => @corrected_bottles[correction.source] = correction.to
    :refuse(_) | :skip(_) | :start_run => {}
  }

  prove every tankful: Tankful {
    @failed_tankfuls.has(tankful)
      == is_failed_tankful(@entries + [entry], tankful.run, tankful.supplier)
  } by {
    failed_tankful_after(@entries, entry, tankful.run, tankful.supplier)
  }

  @runs.push(@run)
  if entry.event is :start_run { @run += 1 }
  @entries.push(entry)
}

fn tankful_of(entries: [Entry], runs: [Size], source: Size) -> Tankful {
  :collect(pickup) = entries[source].event else panic("only a pickup is a source")
  Tankful { run: runs[source], supplier: pickup.reading.farm.supplier }
}

fn tankfuls_of(entries: [Entry], runs: [Size], sources: Set<Size>) -> Set<Tankful> {
  proved require runs.size == entries.size,
    every index, run in runs { run == run_of(entries, index) }

  claim every tankful: Tankful {
    result.has(tankful) == any part: Size {
      sources.has(part) and is_part_of(entries, part, tankful.run, tankful.supplier)
    }
  }

  Set.of(sources.map(source => tankful_of(entries, runs, source)))
}

fn load(edit compartments: List<Compartment>, shares: [Liters], source: Size) {
  require shares.size == compartments.size

  claim compartments.size == shares.size
  claim compartments.sum(each => each.liters)
    == (old compartments).sum(each => each.liters) + shares.sum()
  claim every at, share in shares {
    has_received((old compartments)[at], compartments[at], share, source)
  }

  for at, share in shares {
    compartments[at].liters += share
    if share > 0 { compartments[at].sources.add(source) }
  }
}

spec fn has_received(before: Compartment, after: Compartment, share: Int, source: Int) -> Bool {
  after.capacity == before.capacity
    and after.liters == before.liters + share
    and after.has_failed == before.has_failed
    and after.has_failed_own_check == before.has_failed_own_check
    and every other: Size {
      after.sources.has(other) == (before.sources.has(other) or (other == source and share > 0))
    }
}

fn transfer(edit compartments: List<Compartment>, pumping: Pumping) {
  carried = compartments[pumping.from].sources
  compartments[pumping.from].liters -= pumping.liters
  compartments[pumping.to].liters += pumping.liters
  compartments[pumping.to].sources.add_all(carried)
  if compartments[pumping.from].has_failed { compartments[pumping.to].has_failed = true }
}

fn has_wash_after(entries: [Entry], index: Size, at: Size) -> Bool {
  claim result == is_washed_since(entries, index, at)

  entries[index + 1..].any(entry => entry.event is :wash(washed) and washed == at)
}

// Returns the sources that compartment `at` had after these entries. It follows the milk backward,
// only as far as the washes, so that a late result doesn't replay years of entries.
fn sources_after(entries: [Entry], at: Size) -> Set<Size> {
  claim every source: Size { result.has(source) == could_reach(entries, source, at) }

  // Whatever is in an `upstream` compartment at this point goes on to reach `at`.
  var sources = Set<Size>(), upstream = Set.of([at])
  for index, entry in reverse entries {
    invariant every source: Size {
      could_reach(entries, source, at)
        == (sources.has(source) or any other: Size {
          upstream.has(other) and could_reach(entries[..index], source, other)
        })
    }

    if upstream.is_empty() { return sources }
    match entry.event {
      :collect(pickup) if receivers(pickup.shares).any(other => upstream.has(other)) =>
        sources.add(index)
      :pump(pumping) if upstream.has(pumping.to) => upstream.add(pumping.from)
      :wash(washed) => upstream.swap_remove(washed)
      else => {}
    }
  }

  sources
}

// Returns the latest bottle number of the pickup at this index.
pub fn Tanker.bottle_of(self, source: Size) -> Bottle {
  claim is_in_bottle(@entries, source, result)

  :collect(pickup) = @entries[source].event else panic("only a pickup has a bottle")
  @corrected_bottles.get(source) else pickup.reading.bottle
}

// A bottle to test, and when it was filled. `source` is its pickup's index in the entries, and
// `reading` has that pickup's latest bottle number.
pub data Sample { source: Size, time: Moment, reading: Reading }

// True if the sample is its pickup as that was recorded, but with its latest bottle number.
pub spec fn is_up_to_date(sample: Sample, entries: [Entry]) -> Bool {
  is_in_bottle(entries, sample.source, sample.reading.bottle)
    and entries[sample.source].time == sample.time
    and entries[sample.source].event is :collect(pickup)
    and sample.reading == Reading { ..pickup.reading, bottle: sample.reading.bottle }
}

pub fn Tanker.sample_of(self, source: Size) -> Sample {
  claim result.source == source and is_up_to_date(result, @entries)

  entry = @entries[source]
  :collect(pickup) = entry.event else panic("only a pickup is a source")
  Sample {
    source,
    time: entry.time,
    reading: Reading { ..pickup.reading, bottle: @bottle_of(source) },
  }
}

// True if the samples are the trace of compartment `at` after the first `count` entries, with the
// bottle numbers that they have after all of them.
pub spec fn is_trace(samples: [Sample], entries: [Entry], count: Size, at: Int) -> Bool {
  if count > entries.size { return false }
  is_complete = every source: Size {
    if could_reach(entries[..count], source, at) {
      any sample in samples { sample.source == source }
    }
  }

  // No farm comes under suspicion without cause.
  is_fair = every sample in samples {
    could_reach(entries[..count], sample.source, at) and is_up_to_date(sample, entries)
  }

  is_complete and is_fair
}

// Returns the sample of each pickup whose milk could have reached this compartment since its last
// wash, the earliest first.
pub fn Tanker.trace(self, at: Size) -> List<Sample> {
  require at < @compartments.size

  claim is_trace(result, @entries, @entries.size, at)

  @samples_of(@compartments[at].sources)
}

// Returns a compartment's trace as it was just before the entry at this index, but with today's
// bottle numbers.
pub fn Tanker.trace_before(self, index: Size, at: Size) -> List<Sample> {
  require index < @entries.size

  claim is_trace(result, @entries, index, at)

  @samples_of(sources_after(@entries[..index], at))
}

fn Tanker.samples_of(self, sources: Set<Size>) -> List<Sample> {
  claim every sample in result {
    sources.has(sample.source) and is_up_to_date(sample, @entries)
  }

  claim every source: Size {
    if sources.has(source) {
      any sample in result { sample.source == source }
    }
  }

  sources.keys().sorted().map(source => @sample_of(source))
}

// Returns the pickups in a compartment's trace whose samples are to be tested, by their index in
// the entries. Another part of a failed load's tankful isn't one, and nor is milk that came
// afterward.
pub fn Tanker.to_test(self, at: Size) -> Set<Size> {
  require at < @compartments.size

  claim every source: Size {
    result.has(source) == (could_reach(@entries, source, at) and is_failed_pickup(@entries, source))
  }

  @compartments[at].sources.intersection(@failed_pickups)
}

pub type Mark = unmarked | suspect | failed

pub fn Tanker.mark(self, at: Size) -> Mark {
  require at < @compartments.size

  claim (result == :failed) == counts_as_failed(@entries, at)
  claim (result == :suspect) == is_suspect(@entries, at)

  compartment = @compartments[at]
  if compartment.has_failed { return :failed }
  if compartment.sources.any(source => @is_failed_source(source)) { :suspect } else { :unmarked }
}

fn Tanker.is_failed_source(self, source: Size) -> Bool {
  claim result == is_failed_part(@entries, source)

  @failed_tankfuls.has(tankful_of(@entries, @runs, source))
}

// True if a failed load had some of what's in this farm's tank on this run.
pub fn Tanker.is_tank_suspect(self, farm: Farm) -> Bool {
  claim result == is_failed_tankful(@entries, run_of(@entries, @entries.size), farm.supplier)

  @failed_tankfuls.has(Tankful { run: @run, supplier: farm.supplier })
}

// Returns the index of each delivery whose trace had a pickup that now counts as a failed load's.
pub fn Tanker.suspect_deliveries(self) -> Set<Size> {
  claim every index, entry in @entries {
    result.has(index)
      == (entry.event is :deliver(delivery)
        and had_failed_part(@entries, index, delivery.compartment))
  }

  // `tainted` is the compartments that have such a pickup at this point.
  var deliveries = Set<Size>(), tainted = Set<Size>()
  for index, entry in @entries {
    invariant every at: Size { tainted.has(at) == had_failed_part(@entries, index, at) }
    invariant every done, made in @entries {
      deliveries.has(done)
        == (done < index
          and made.event is :deliver(delivery)
          and had_failed_part(@entries, done, delivery.compartment))
    }

    prove every at: Size {
      had_failed_part(@entries, index + 1, at) == match entry.event {
        :collect(pickup) if (pickup.shares.get(at) else 0) > 0 =>
          had_failed_part(@entries, index, at) or is_failed_part(@entries, index)
        :pump(pumping) if pumping.to == at =>
          had_failed_part(@entries, index, at) or had_failed_part(@entries, index, pumping.from)
        :wash(washed) if washed == at => false
        else => had_failed_part(@entries, index, at)
      }
    }

    match entry.event {
      :collect(pickup) if @is_failed_source(index) => tainted.extend(receivers(pickup.shares))
      :pump(pumping) if tainted.has(pumping.from) => tainted.add(pumping.to)
      :wash(washed) => tainted.swap_remove(washed)
      :deliver(delivery) if tainted.has(delivery.compartment) => deliveries.add(index)
      else => {}
    }
  }

  deliveries
}

// Returns what the milk in this compartment counts as, or what any milk that's added to it would.
pub fn Tanker.milk_in(self, at: Size) -> MilkKind {
  require at < @compartments.size

  claim (result == :organic) == is_free_of_conventional(@entries, at)

  if @compartments[at].sources.all(source => is_organic_pickup(@entries[source].event)) {
    :organic
  } else {
    :conventional
  }
}

fn is_organic_pickup(event: Event) -> Bool {
  event is :collect(pickup) and pickup.reading.farm.milk == :organic
}

// True if this kind of milk can be added to the compartment with no organic milk losing its status.
pub fn Tanker.suits(self, at: Size, milk: MilkKind) -> Bool {
  require at < @compartments.size

  match milk {
    :organic => @milk_in(at) == :organic
    :conventional => @milk_in(at) == :conventional or @compartments[at].liters == 0
  }
}
