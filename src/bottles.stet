// Which sample bottles are in use. A trace is of no use if one of its bottles stands for two farms.
import ./corrections { is_in_bottle, last_correction }
import ./events { Bottle, Correction, Entry }
import ./mixing { could_reach, is_aboard }
import ./route { Farm }
import ./tanker { Sample, Tanker }

spec fn is_in_last_run(entries: [Entry], source: Int) -> Bool {
  every later, entry in entries { later <= source or entry.event is not :start_run }
}

// A pickup's sample is needed until its run is over and its milk has been washed out of every
// compartment.
spec fn is_needed(entries: [Entry], source: Int) -> Bool {
  is_in_last_run(entries, source) or is_aboard(entries, source)
}

pub spec fn is_in_use(entries: [Entry], bottle: Int) -> Bool {
  any source: Size {
    is_in_bottle(entries, source, bottle) and is_needed(entries, source)
  }
}

// Returns the farm whose sample is in this bottle, if it's in use.
pub fn bottle_holder(tanker: Tanker, bottle: Bottle) -> Farm? {
  claim (result is not none) == is_in_use(tanker.entries, bottle)

  holder_in_last_run(tanker, bottle) else holder_in_traces(tanker, bottle)
}

fn holder_in_last_run(tanker: Tanker, bottle: Bottle) -> Farm? {
  claim (result is not none) == any source: Size {
    is_in_bottle(tanker.entries, source, bottle) and is_in_last_run(tanker.entries, source)
  }

  for index, entry in reverse tanker.entries {
    if entry.event is :start_run { return none }
    if entry.event is :collect(pickup) and tanker.bottle_of(index) == bottle {
      return pickup.reading.farm
    }
  }

  none
}

fn holder_in_traces(tanker: Tanker, bottle: Bottle) -> Farm? {
  claim (result is not none) == any source: Size {
    is_in_bottle(tanker.entries, source, bottle) and is_aboard(tanker.entries, source)
  }

  for at in 0..tanker.compartments.size {
    invariant every source: Size {
      every done in 0..at {
        not (is_in_bottle(tanker.entries, source, bottle)
          and could_reach(tanker.entries, source, done))
      }
    }

    if tanker.trace(at).first_where(sample => sample.reading.bottle == bottle) is some(sample) {
      return sample.reading.farm
    }
  }

  none
}

// True if the pickup at index `source` is in a present trace, and so is a pickup with this bottle.
pub spec fn would_share_bottle(entries: [Entry], source: Int, bottle: Int) -> Bool {
  is_aboard(entries, source) and any other: Size {
    is_in_bottle(entries, other, bottle) and is_aboard(entries, other)
  }
}

// Returns the farm that a correction would share its bottle with in the present traces. A bottle
// that's in use in any other way doesn't stop one, since it says what has already happened.
pub fn clashing_farm(tanker: Tanker, correction: Correction) -> Farm? {
  claim (result is not none) == would_share_bottle(tanker.entries, correction.source, correction.to)

  if not tanker.compartments.any(compartment => compartment.sources.has(correction.source)) {
    return none
  }

  holder_in_traces(tanker, correction.to)
}

// Returns, for each sample, whether a later pickup has its bottle.
pub fn are_reused(tanker: Tanker, samples: [Sample]) -> List<Bool> {
  claim result.size == samples.size
  claim every row, sample in samples {
    result[row] == any later: Size {
      later > sample.source and is_in_bottle(tanker.entries, later, sample.reading.bottle)
    }
  }

  entries = tanker.entries
  earliest = samples.map(sample => sample.source).min() else return []
  var last_uses = Map<Bottle, Size>()
  for index in earliest..entries.size {
    invariant every bottle, last in last_uses {
      last < index and is_in_bottle(entries, last, bottle)
    }

    invariant every done in earliest..index {
      every bottle: Bottle {
        if is_in_bottle(entries, done, bottle) {
          last_uses.get(bottle) is some(last) and last >= done
        }
      }
    }

    if entries[index].event is :collect(_) { last_uses[tanker.bottle_of(index)] = index }
  }

  samples.map(sample => last_uses.get(sample.reading.bottle) is some(last) and last > sample.source)
}

// True if no pickup took a bottle that was in use at the time, and no correction shared one.
pub spec fn took_free_bottles(entries: [Entry]) -> Bool {
  every index, entry in entries {
    match entry.event {
      :collect(pickup) => not is_in_use(entries[..index], pickup.reading.bottle)
      :correct_bottle(correction) =>
        not would_share_bottle(entries[..index], correction.source, correction.to)
      else => true
    }
  }
}

// Then a bottle stands for just one pickup, in all of the compartments' traces together. Only a
// correction can give its number to a later pickup, and only to one that's in no trace.
pub proof fn a_bottle_stands_for_one_pickup(
  entries: [Entry],
  first: Size,
  second: Size,
  bottle: Int,
) {
  require took_free_bottles(entries), first < second < entries.size
  require is_aboard(entries, first), is_in_bottle(entries, first, bottle)
  require is_aboard(entries, second)
    or (last_correction(entries, first) is none and last_correction(entries, second) is none)

  claim not is_in_bottle(entries, second, bottle)

  // Milk that has been washed out of every compartment doesn't come back. So both pickups were
  // aboard when either of them got its number.
  earlier = entries[..entries.size - 1]
  if second < earlier.size and is_in_bottle(earlier, first, bottle) {
    a_bottle_stands_for_one_pickup(earlier, first, second, bottle)
  }
}
