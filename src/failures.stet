// What a failed check means: which pickups and tankfuls are a failed load's, and which compartments
// are FAILED or SUSPECT. Only claims use this module.
import ./events { Entry, Event }
import ./mixing { can_carry, could_reach, is_washed_since, stays_until_a_wash }

// True if, after all of `entries`, a load of compartment `at` from since its last wash has failed a
// check, or it has been pumped into from one where that was so by then.
pub spec fn counts_as_failed(entries: [Entry], at: Int) -> Bool {
  // Nothing is condemned without a failed check.
  claim if result {
    entries.any(entry => entry.event is :fail_check(_) | :fail_delivery(_))
  }

  last = entries.last() else return false
  earlier = entries[..entries.size - 1]
  match last.event {
    :fail_check(failed) if failed == at => true
    :fail_delivery(late)
      if late.compartment == at and not is_washed_since(earlier, late.delivery, at) => true
    :pump(pumping) if pumping.to == at =>
      counts_as_failed(earlier, at) or counts_as_failed(earlier, pumping.from)
    :wash(washed) if washed == at => false
    else => counts_as_failed(earlier, at)
  }
}

// True if one of compartment `at`'s own loads has failed a check, and it hasn't been washed since
// it held that load.
pub spec fn failed_own_check(entries: [Entry], at: Int) -> Bool {
  claim if result { counts_as_failed(entries, at) }

  last = entries.last() else return false
  earlier = entries[..entries.size - 1]
  match last.event {
    :fail_check(failed) if failed == at => true
    :fail_delivery(late)
      if late.compartment == at and not is_washed_since(earlier, late.delivery, at) => true
    :wash(washed) if washed == at => false
    else => failed_own_check(earlier, at)
  }
}

// True if `event`, coming after `earlier`, fails a load whose trace had the pickup at index
// `source`.
pub spec fn fails_pickup(earlier: [Entry], event: Event, source: Int) -> Bool {
  claim if result { 0 <= source < earlier.size }

  match event {
    :fail_check(at) => could_reach(earlier, source, at)
    :fail_delivery(late) => late.delivery < earlier.size
      and could_reach(earlier[..late.delivery], source, late.compartment)
    else => false
  }
}

// True if the pickup at index `source` is one of any failed load's.
pub spec fn is_failed_pickup(entries: [Entry], source: Int) -> Bool {
  claim if result { 0 <= source < entries.size }

  last = entries.last() else return false
  earlier = entries[..entries.size - 1]
  fails_pickup(earlier, last.event, source) or is_failed_pickup(earlier, source)
}

// Runs are numbered from 0. An index of `entries.size` gives the run that's going on now.
pub spec fn run_of(entries: [Entry], index: Int) -> Int {
  if index <= 0 { return 0 }
  entries[..min(index, entries.size)].count(entry => entry.event is :start_run)
}

// All of a farm's pickups in one run are one tankful. True if the entry at index `source` is one.
pub spec fn is_part_of(entries: [Entry], source: Int, run: Int, supplier: Str) -> Bool {
  0 <= source < entries.size
    and entries[source].event is :collect(pickup)
    and pickup.reading.farm.supplier == supplier
    and run_of(entries, source) == run
}

// True if any part of this tankful is a failed load's pickup.
pub spec fn is_failed_tankful(entries: [Entry], run: Int, supplier: Str) -> Bool {
  any part: Size {
    is_part_of(entries, part, run, supplier) and is_failed_pickup(entries, part)
  }
}

// True if the pickup at index `source` is any part of a failed load's tankful.
pub spec fn is_failed_part(entries: [Entry], source: Int) -> Bool {
  0 <= source < entries.size
    and entries[source].event is :collect(pickup)
    and is_failed_tankful(entries, run_of(entries, source), pickup.reading.farm.supplier)
}

// True if, after all of `entries`, the trace of compartment `at` has any part of a failed load's
// tankful.
pub spec fn has_failed_part(entries: [Entry], at: Int) -> Bool {
  any source: Size {
    could_reach(entries, source, at) and is_failed_part(entries, source)
  }
}

pub spec fn is_suspect(entries: [Entry], at: Int) -> Bool {
  has_failed_part(entries, at) and not counts_as_failed(entries, at)
}

// True if, after the first `count` entries, the trace of compartment `at` had a pickup that counts
// as a failed load's after all of them.
pub spec fn had_failed_part(entries: [Entry], count: Int, at: Int) -> Bool {
  0 <= count <= entries.size and any source: Size {
    could_reach(entries[..count], source, at) and is_failed_part(entries, source)
  }
}

// Wherever a drop goes after its compartment has failed the check at index `check`, that
// compartment counts as failed too. The drop is in compartment `path[i]` after entry i.
pub proof fn every_failed_drop_is_followed(entries: [Entry], check: Size, path: [Size]) {
  require check < entries.size <= path.size
  require entries[check].event is :fail_check(failed) and failed == path[check]
  require every i in check + 1..entries.size { can_carry(entries[i].event, path[i - 1], path[i]) }

  claim counts_as_failed(entries, path[entries.size - 1])

  if check < entries.size - 1 {
    every_failed_drop_is_followed(entries[..entries.size - 1], check, path)
  }
}

spec fn is_same_tankful(entries: [Entry], a: Int, b: Int) -> Bool {
  0 <= a < entries.size
    and entries[a].event is :collect(pickup)
    and is_part_of(entries, b, run_of(entries, a), pickup.reading.farm.supplier)
}

// Two pickups are one tankful just when they're from one supplier, with no new run between them.
pub proof fn a_tankful_lasts_for_a_run(entries: [Entry], first: Size, second: Size) {
  require first <= second < entries.size

  claim if entries[first].event is :collect(a) and entries[second].event is :collect(b) {
    is_same_tankful(entries, first, second)
      == (a.reading.farm.supplier == b.reading.farm.supplier
        and every i in first..second { entries[i].event is not :start_run })
  }
}

// No compartment with milk from a failed load's tankful goes unmarked, whichever part came first.
pub proof fn every_part_is_marked(entries: [Entry], failed: Size, part: Size, at: Size) {
  require is_failed_pickup(entries, failed), could_reach(entries, part, at)
  require is_same_tankful(entries, failed, part)

  claim has_failed_part(entries, at)
  claim counts_as_failed(entries, at) or is_suspect(entries, at)
}

// A failed check, on time or late, changes the mark only of a compartment whose trace has a part of
// one of that load's tankfuls. `known` is any one of the load's pickups.
pub proof fn a_check_marks_only_its_own_milk(
  entries: [Entry],
  check: Entry,
  known: Size,
  at: Size,
) {
  require fails_pickup(entries, check.event, known)
  require if check.event is :fail_delivery(late) {
    entries[late.delivery].event is :deliver(_)
  } else {
    true
  }

  require every source: Size {
    every part: Size {
      not (fails_pickup(entries, check.event, source)
        and is_same_tankful(entries, part, source)
        and could_reach(entries, part, at))
    }
  }

  claim counts_as_failed(entries + [check], at) == counts_as_failed(entries, at)
  claim is_suspect(entries + [check], at) == is_suspect(entries, at)

  if check.event is :fail_delivery(late)
      and not is_washed_since(entries, late.delivery, late.compartment) {
    // The compartment becomes FAILED, and it still has the load's milk on its walls.
    stays_until_a_wash(entries, known, late.delivery, late.compartment)
  }
}

// A tankful joins the failed ones only when a check fails one of its parts.
pub proof fn failed_tankful_after(entries: [Entry], entry: Entry, run: Int, supplier: Str) {
  claim is_failed_tankful(entries + [entry], run, supplier)
    == (is_failed_tankful(entries, run, supplier) or any part: Size {
      is_part_of(entries, part, run, supplier) and fails_pickup(entries, entry.event, part)
    })
}

// How moving milk changes whether a compartment has a failed part. Without this, the proof of
// `cautions` needs a long search.
pub proof fn failed_parts_after(entries: [Entry], entry: Entry, at: Int) {
  spec (had, has) = (has_failed_part(entries, at), has_failed_part(entries + [entry], at))
  claim if entry.event is :collect(pickup) {
    has
      == (had
        or ((pickup.shares.get(at) else 0) > 0
          and is_failed_tankful(
            entries,
            run_of(entries, entries.size),
            pickup.reading.farm.supplier,
          )))
  }

  claim if entry.event is :pump(pumping) and pumping.to == at {
    has == (had or has_failed_part(entries, pumping.from))
  }
}
