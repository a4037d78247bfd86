// A tanker's compartments, and everything that has happened to them. This file has the state, and
// what's always true of it. `Tanker.record`, in tanker_recording.stet, is the only way to change
// it.
import ./corrections { is_in_bottle, last_correction }
import ./events {
  Bottle, Correction, Delivery, Entry, Event, LateResult, Pickup, Pumping, Reading, receivers,
}
import ./failures {
  counts_as_failed, failed_own_check, failed_tankful_after, had_failed_part, is_failed_part,
  is_failed_pickup, is_failed_tankful, is_part_of, is_suspect, run_of,
}
import ./mixing { could_reach, is_free_of_conventional, is_washed_since }
import ./route { Capacities, Capacity, Farm, MilkKind }
import ./units { Liters }

part tanker_marks, tanker_milk, tanker_recording, tanker_refusals, tanker_traces

// Why a compartment is FAILED. If both have happened, it's `own_check`.
pub type Failure =
  | own_check    // A load that it has held since its last wash has failed a quality check.
  | pumped_into  // It has been pumped into from a FAILED compartment since its last wash.

pub data Compartment {
  capacity: Capacity,
  liters: Liters = 0,
  // The pickups whose milk could have reached it since its last wash, by their index in the
  // entries.
  sources: Set<Size> = Set(),
  failure: Failure? = none,
}

pub fn Compartment.room(self) -> Int { @capacity - @liters }

// All of a farm's pickups in one run, which are one milk.
data Tankful { run: Size, supplier: Text }

// Every failed load's pickups, by their index in the entries, and the tankfuls that they're from.
data FailedMilk { pickups: Set<Size> = Set(), tankfuls: Set<Tankful> = Set() }

pub type Tanker {
  pub readonly compartments: List<Compartment>,
  pub readonly entries: List<Entry>,
  // The number of the run that's going on, and of the one that each entry was made in.
  run: Size = 0,
  runs: List<Size> = [],
  failed: FailedMilk = FailedMilk {},
  // The latest number of each pickup that has been corrected, by its index in the entries.
  corrected_bottles: Map<Size, Bottle> = Map(),
}
  // No compartment is overfilled.
  claim every compartment in @compartments { compartment.liters <= compartment.capacity }

  // Milk above the temperature limit isn't accepted.
  claim every entry in @entries {
    if entry.event is :collect(pickup) { pickup.reading.celsius <= pickup.reading.max_celsius }
  }

  // Every liter that was collected is in a compartment, unless it has been delivered.
  claim @entries.sum(entry => collected(entry.event))
    == @compartments.sum(compartment => compartment.liters)
      + @entries.sum(entry => delivered(entry.event))

  // Each compartment holds what went into it, less what came out.
  claim every at, compartment in @compartments {
    compartment.liters == @entries.sum(entry => inflow(entry.event, at))
  }

  // Each compartment's sources are just the pickups whose milk could have reached it.
  claim every at, compartment in @compartments {
    every source: Size {
      compartment.sources.has(source) == could_reach(@entries, source, at)
    }
  }

  // No milk has gone to a compartment that the tanker doesn't have.
  claim every at: Size {
    every source: Size {
      at < @compartments.size or not could_reach(@entries, source, at)
    }
  }

  // The compartments that are marked as failed are just those that a failed check, or pumping after
  // one, has reached.
  claim every at, compartment in @compartments {
    (compartment.failure is not none) == counts_as_failed(@entries, at)
  }

  claim every at, compartment in @compartments {
    (compartment.failure is some(:own_check)) == failed_own_check(@entries, at)
  }

  claim every source: Size {
    @failed.pickups.has(source) == is_failed_pickup(@entries, source)
  }

  claim @run == run_of(@entries, @entries.size) and @runs.size == @entries.size
  claim every index, run in @runs { run == run_of(@entries, index) }

  // The failed tankfuls are just those with a part that was in a failed load's trace.
  claim every tankful: Tankful {
    @failed.tankfuls.has(tankful) == is_failed_tankful(@entries, tankful.run, tankful.supplier)
  }

  claim every source: Size {
    @corrected_bottles.get(source) == last_correction(@entries, source)
  }

spec fn collected(event: Event) -> Int {
  if event is :collect(pickup) { pickup.reading.liters } else { 0 }
}

spec fn delivered(event: Event) -> Int {
  if event is :deliver(delivery) { delivery.liters } else { 0 }
}

spec fn inflow(event: Event, at: Int) -> Int {
  match event {
    :collect(pickup) => pickup.shares.get(at) else 0
    :pump(pumping) if pumping.to == at => pumping.liters
    :pump(pumping) if pumping.from == at => -pumping.liters
    :deliver(delivery) if delivery.compartment == at => -delivery.liters
    else => 0
  }
}

// A new tanker is empty and clean.
pub fn Tanker.new(capacities: Capacities) -> Tanker {
  claim result.entries.is_empty()
  claim result.compartments.map(compartment => compartment.capacity) == capacities

  Tanker { compartments: capacities.map(capacity => Compartment { capacity }), entries: [] }
}

pub spec fn Tanker.has_capacities(self, capacities: [Capacity]) -> Bool {
  @compartments.size == capacities.size
    and every at, compartment in @compartments { compartment.capacity == capacities[at] }
}

// A tanker's state follows from its capacities and its entries alone.
pub proof fn entries_decide_the_state(a: Tanker, b: Tanker, capacities: [Capacity]) {
  require a.has_capacities(capacities), b.has_capacities(capacities), a.entries == b.entries

  claim a == b
}
