// Events that spoil milk. They're still recorded if the driver says that they happened, because a
// trace would otherwise miss them.
import ./events { Entry, Event, receivers }
import ./failures { counts_as_failed, failed_parts_after, has_failed_part, is_suspect }
import ./mixing { freedom_after, is_free_of_conventional }
import ./route { Farm, MilkKind }
import ./tanker { Mark, Tanker }

pub type Caution =
  | mixes_organic(compartment: Size)
  | mixes_failed(compartment: Size)
  | mixes_suspect(compartment: Size)

// True if organic milk is in compartment `at`, or this entry puts some there, and afterward that
// milk no longer counts as organic.
spec fn loses_organic_status(tanker: Tanker, entry: Entry, at: Size) -> Bool {
  is_organic_held = at < tanker.compartments.size
    and tanker.compartments[at].liters > 0
    and is_free_of_conventional(tanker.entries, at)
  is_organic_added = match entry.event {
    :collect(pickup) => (pickup.shares.get(at) else 0) > 0 and pickup.reading.farm.milk == :organic
    :pump(pumping) => pumping.to == at and is_free_of_conventional(tanker.entries, pumping.from)
    else => false
  }

  (is_organic_held or is_organic_added)
    and not is_free_of_conventional(tanker.entries + [entry], at)
}

// True if compartment `at` is sound, or this entry puts sound milk there, and afterward it counts
// as failed although it hasn't just failed a check.
spec fn spreads_failure(tanker: Tanker, entry: Entry, at: Size) -> Bool {
  is_sound_added = match entry.event {
    :collect(pickup) => (pickup.shares.get(at) else 0) > 0
    :pump(pumping) => pumping.to == at and not counts_as_failed(tanker.entries, pumping.from)
    else => false
  }

  (not counts_as_failed(tanker.entries, at) or is_sound_added)
    and counts_as_failed(tanker.entries + [entry], at)
    and entry.event is not :fail_check(_) | :fail_delivery(_)
}

// True if this entry adds milk to compartment `at`, which is suspect afterward, and either the milk
// is from a farm or one of the two compartments had nothing from a failed load.
spec fn spreads_suspicion(tanker: Tanker, entry: Entry, at: Size) -> Bool {
  is_sound_involved = match entry.event {
    :collect(pickup) => (pickup.shares.get(at) else 0) > 0
    :pump(pumping) => pumping.to == at
      and not (has_failed_part(tanker.entries, at)
        and has_failed_part(tanker.entries, pumping.from))
    else => false
  }

  is_sound_involved and is_suspect(tanker.entries + [entry], at)
}

pub spec fn spoils_milk(tanker: Tanker, entry: Entry) -> Bool {
  any at in 0..tanker.compartments.size {
    loses_organic_status(tanker, entry, at)
      or spreads_failure(tanker, entry, at)
      or spreads_suspicion(tanker, entry, at)
  }
}

pub fn cautions(tanker: Tanker, event: Event) -> List<Caution> {
  require tanker.refusal(event) is none

  claim every time: Moment {
    every at in 0..tanker.compartments.size {
      result.has(:mixes_organic(at)) == loses_organic_status(tanker, Entry { time, event }, at)
    }
  } by {
    freedom_after(tanker.entries, Entry { time, event }, at)
  }

  claim every time: Moment {
    every at in 0..tanker.compartments.size {
      result.has(:mixes_failed(at)) == spreads_failure(tanker, Entry { time, event }, at)
    }
  }

  claim every time: Moment {
    every at in 0..tanker.compartments.size {
      result.has(:mixes_suspect(at)) == spreads_suspicion(tanker, Entry { time, event }, at)
    }
  } by {
    failed_parts_after(tanker.entries, Entry { time, event }, at)
  }

  claim every time: Moment {
    result.is_empty() != spoils_milk(tanker, Entry { time, event })
  }

  // Nothing goes unasked from a farm into a marked compartment, or between different marks.
  claim if event is :collect(pickup) and result.is_empty() {
    every at, share in pickup.shares { share == 0 or tanker.mark(at) == :unmarked }
  }

  // Nor does any of a suspect tankful come aboard unasked.
  claim if event is :collect(pickup) and tanker.is_tank_suspect(pickup.reading.farm) {
    not result.is_empty()
  }

  claim if event is :pump(pumping) and result.is_empty() {
    tanker.mark(pumping.from) == tanker.mark(pumping.to)
  }

  match event {
    :collect(pickup) => {
      farm = pickup.reading.farm
      found = receivers(pickup.shares).flat_map(at => cautions_for_loading(tanker, at, farm))

      // Without this, the claims above need a long search.
      prove every at, share in pickup.shares {
        if share > 0 {
          every caution in cautions_for_loading(tanker, at, farm) { found.has(caution) }
        }
      }

      found
    }
    :pump(pumping) => cautions_for_adding(
      tanker,
      pumping.to,
      tanker.milk_in(pumping.from),
      tanker.mark(pumping.from),
    )
    :refuse(_)
      | :skip(_)
      | :deliver(_)
      | :fail_check(_)
      | :fail_delivery(_)
      | :wash(_)
      | :start_run
      | :correct_bottle(_) => []
  }
}

// Suspect milk from a farm is asked about wherever it goes, even into a suspect compartment.
fn cautions_for_loading(tanker: Tanker, at: Size, farm: Farm) -> List<Caution> {
  require at < tanker.compartments.size

  claim every caution: Caution {
    result.has(caution) == match caution {
      :mixes_organic(other) => other == at and not tanker.suits(at, farm.milk)
      :mixes_failed(other) => other == at and tanker.mark(at) is :failed
      :mixes_suspect(other) => other == at
        and (tanker.mark(at) is :suspect
          or (tanker.mark(at) is :unmarked and tanker.is_tank_suspect(farm)))
    }
  }

  var found = cautions_for_adding(tanker, at, farm.milk, :unmarked)
  if tanker.is_tank_suspect(farm) and tanker.mark(at) is :unmarked {
    found.push(:mixes_suspect(at))
  }

  found
}

// `milk` and `mark` describe the milk that's added.
fn cautions_for_adding(tanker: Tanker, at: Size, milk: MilkKind, mark: Mark) -> List<Caution> {
  var found = List<Caution>()
  if not tanker.suits(at, milk) { found.push(:mixes_organic(at)) }
  held = tanker.mark(at)
  if held != mark {
    found.push(
      if held is :failed or mark is :failed { :mixes_failed(at) } else { :mixes_suspect(at) }
    )
  }

  found
}
