// What it means to correct a bottle number. Only claims use this module.
import ./events { Bottle, Entry }
import ./failures { counts_as_failed, had_failed_part, is_failed_tankful, is_suspect }
import ./mixing { could_reach, is_free_of_conventional }

// The number that the pickup at index `source` was last corrected to, if it ever was.
pub spec fn last_correction(entries: [Entry], source: Int) -> Bottle? {
  claim if result is not none { source < entries.size }

  last = entries.last() else return none
  earlier = entries[..entries.size - 1]
  match last.event {
    :correct_bottle(correction) if correction.source == source and source < earlier.size =>
      correction.to
    else => last_correction(earlier, source)
  }
}

// True if the entry at index `source` is a pickup, and `bottle` is its latest number.
pub spec fn is_in_bottle(entries: [Entry], source: Int, bottle: Int) -> Bool {
  0 <= source < entries.size
    and entries[source].event is :collect(pickup)
    and (last_correction(entries, source) else pickup.reading.bottle) == bottle
}

// A correction gives its pickup the new number in place of the old, and leaves every other's alone.
pub proof fn a_correction_changes_one_number(
  entries: [Entry],
  entry: Entry,
  source: Size,
  bottle: Int,
) {
  claim if entry.event is :correct_bottle(correction)
      and is_in_bottle(entries, correction.source, correction.from) {
    is_in_bottle(entries + [entry], source, bottle)
      == if source == correction.source {
        bottle == correction.to
      } else {
        is_in_bottle(entries, source, bottle)
      }
  }
}

// No trace gains or loses a pickup by a correction, and no milk changes its kind or its mark,
// whether it's in a compartment, at the dairy or still at a farm.
pub proof fn a_correction_changes_no_milk(entries: [Entry], entry: Entry, at: Size) {
  require entry.event is :correct_bottle(_)

  spec after = entries + [entry]
  claim every source: Size {
    could_reach(after, source, at) == could_reach(entries, source, at)
  }

  claim is_free_of_conventional(after, at) == is_free_of_conventional(entries, at)
  claim counts_as_failed(after, at) == counts_as_failed(entries, at)
  claim is_suspect(after, at) == is_suspect(entries, at)
  claim every count in 0..entries.size {
    had_failed_part(after, count, at) == had_failed_part(entries, count, at)
  }

  claim every run: Size {
    every supplier: Text {
      is_failed_tankful(after, run, supplier) == is_failed_tankful(entries, run, supplier)
    }
  }
}
