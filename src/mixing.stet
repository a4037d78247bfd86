// What it means for a farm's milk to reach a compartment, and for a compartment to be free of
// conventional milk. Only claims use this module.
import ./events { Entry, Event }

// True if, after all of `entries`, milk from the pickup at index `source` could have reached
// compartment `at` since its last wash. Pumping and delivering both leave some milk on the walls.
pub spec fn could_reach(entries: [Entry], source: Int, at: Int) -> Bool {
  claim if result {
    0 <= source < entries.size and entries[source].event is :collect(_)
  }

  last = entries.last() else return false
  earlier = entries[..entries.size - 1]
  match last.event {
    :collect(pickup) if source == earlier.size => (pickup.shares.get(at) else 0) > 0
    :pump(pumping) if pumping.to == at =>
      could_reach(earlier, source, at) or could_reach(earlier, source, pumping.from)
    :wash(washed) if washed == at => false
    else => could_reach(earlier, source, at)
  }
}

// True if the pickup at index `source` is in any present trace.
pub spec fn is_aboard(entries: [Entry], source: Int) -> Bool {
  any at: Size { could_reach(entries, source, at) }
}

// True if no conventional milk could have reached compartment `at` since its last wash.
pub spec fn is_free_of_conventional(entries: [Entry], at: Int) -> Bool {
  every source, entry in entries {
    if entry.event is :collect(pickup) and could_reach(entries, source, at) {
      pickup.reading.farm.milk == :organic
    }
  }
}

pub spec fn is_washed_since(entries: [Entry], index: Int, at: Int) -> Bool {
  any later, entry in entries {
    later > index and entry.event is :wash(washed) and washed == at
  }
}

// True if a drop of milk that's in compartment `from` before this event can be in `to` after it.
pub spec fn can_carry(event: Event, from: Int, to: Int) -> Bool {
  if from == to { return not (event is :wash(washed) and washed == from) }
  event is :pump(pumping) and pumping.from == from and pumping.to == to
}

// True if `path` is a way for one drop from the pickup at index `source` to travel. The drop is in
// compartment `path[i]` after entry i.
pub spec fn is_drop_path(entries: [Entry], source: Int, path: [Size]) -> Bool {
  0 <= source < entries.size <= path.size
    and entries[source].event is :collect(pickup)
    and (pickup.shares.get(path[source]) else 0) > 0
    and every i in source + 1..entries.size { can_carry(entries[i].event, path[i - 1], path[i]) }
}

// No drop can get anywhere that `could_reach` doesn't say, however often it's pumped.
pub proof fn every_drop_is_followed(entries: [Entry], source: Int, path: [Size]) {
  require is_drop_path(entries, source, path)

  claim could_reach(entries, source, path[entries.size - 1])

  if source < entries.size - 1 {
    every_drop_is_followed(entries[..entries.size - 1], source, path)
  }
}

pub proof fn stays_until_a_wash(entries: [Entry], source: Size, index: Size, at: Size) {
  require index < entries.size,
    entries[index].event is :deliver(_),
    could_reach(entries[..index], source, at)
  require not is_washed_since(entries, index, at)

  claim could_reach(entries, source, at)

  if index < entries.size - 1 {
    stays_until_a_wash(entries[..entries.size - 1], source, index, at)
  }
}

// How one more entry changes whether a compartment is free of conventional milk. Without this, the
// proof of `cautions` needs a long search.
pub proof fn freedom_after(entries: [Entry], entry: Entry, at: Int) {
  spec was_free = is_free_of_conventional(entries, at)
  claim is_free_of_conventional(entries + [entry], at) == match entry.event {
    :collect(pickup) if (pickup.shares.get(at) else 0) > 0 =>
      was_free and pickup.reading.farm.milk == :organic
    :pump(pumping) if pumping.to == at =>
      was_free and is_free_of_conventional(entries, pumping.from)
    :wash(washed) if washed == at => true
    else => was_free
  }
}
