// What each event does to the tanker. No other file changes one.
part of tanker

pub fn Tanker.record(edit self, entry: Entry) {
  claim succeeds == is_possible(old @compartments, old @entries, entry.event)
  claim if succeeds { @entries == old @entries + [entry] } else { identical(self, old self) }
  claim @compartments.size == (old @compartments).size
  claim every at, compartment in @compartments {
    compartment.capacity == (old @compartments)[at].capacity
  }

  // A correction leaves every compartment's liters and trace as they were.
  claim if entry.event is :correct_bottle(_) { identical(@compartments, old @compartments) }

  if @refusal(entry.event) is some(refusal) { fail refusal }
  match entry.event {
    :collect(pickup) => load(edit @compartments, pickup.shares, source: @entries.size)
    :pump(pumping) => transfer(edit @compartments, pumping)
    :deliver(delivery) => @compartments[delivery.compartment].liters = 0
    :fail_check(at) => {
      @compartments[at].failure = :own_check
      @failed.add_load(@compartments[at].sources, @entries, @runs)
    }
    :fail_delivery(late) => {
      at = late.compartment
      if not has_wash_after(@entries, late.delivery, at) { @compartments[at].failure = :own_check }
      @failed.add_load(sources_after(@entries[..late.delivery], at), @entries, @runs)
    }
    :wash(at) => @compartments[at] = Compartment { capacity: @compartments[at].capacity }
    :correct_bottle(correction) => @corrected_bottles[correction.source] = correction.to
    :refuse(_) | :skip(_) | :start_run => {}
  }

  prove every tankful: Tankful {
    @failed.tankfuls.has(tankful)
      == is_failed_tankful(@entries + [entry], tankful.run, tankful.supplier)
  } by {
    failed_tankful_after(@entries, entry, tankful.run, tankful.supplier)
  }

  @runs.push(@run)
  if entry.event is :start_run { @run += 1 }
  @entries.push(entry)
}

fn load(edit compartments: List<Compartment>, shares: [Liters], source: Size) {
  require shares.size == compartments.size

  claim compartments.size == shares.size
  claim compartments.sum(each => each.liters)
    == (old compartments).sum(each => each.liters) + shares.sum()
  claim every at, share in shares {
    has_received((old compartments)[at], compartments[at], share, source)
  }

  for at, share in shares {
    compartments[at].liters += share
    if share > 0 { compartments[at].sources.add(source) }
  }
}

spec fn has_received(before: Compartment, after: Compartment, share: Int, source: Int) -> Bool {
  after.capacity == before.capacity
    and after.liters == before.liters + share
    and after.failure == before.failure
    and every other: Size {
      after.sources.has(other) == (before.sources.has(other) or (other == source and share > 0))
    }
}

fn transfer(edit compartments: List<Compartment>, pumping: Pumping) {
  carried = compartments[pumping.from].sources
  compartments[pumping.from].liters -= pumping.liters
  compartments[pumping.to].liters += pumping.liters
  compartments[pumping.to].sources.add_all(carried)
  if compartments[pumping.from].failure is not none and compartments[pumping.to].failure is none {
    compartments[pumping.to].failure = :pumped_into
  }
}

// `sources` is the pickups of a load that has failed, on time or late.
fn FailedMilk.add_load(edit self, sources: Set<Size>, entries: [Entry], runs: [Size]) {
  proved require runs.size == entries.size,
    every index, run in runs { run == run_of(entries, index) }

  @pickups.add_all(sources)
  @tankfuls.add_all(tankfuls_of(entries, runs, sources))
}

fn tankfuls_of(entries: [Entry], runs: [Size], sources: Set<Size>) -> Set<Tankful> {
  proved require runs.size == entries.size,
    every index, run in runs { run == run_of(entries, index) }

  claim every tankful: Tankful {
    result.has(tankful) == any part: Size {
      sources.has(part) and is_part_of(entries, part, tankful.run, tankful.supplier)
    }
  }

  Set.of(sources.map(source => tankful_of(entries, runs, source)))
}

fn has_wash_after(entries: [Entry], index: Size, at: Size) -> Bool {
  claim result == is_washed_since(entries, index, at)

  entries[index + 1..].any(entry => entry.event is :wash(washed) and washed == at)
}
