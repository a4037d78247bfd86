// What it means to correct a bottle number. Only claims use this module.
import ./events { Bottle, Entry }

// The number that the pickup at index `source` was last corrected to, if it ever was.
pub spec fn last_correction(entries: [Entry], source: Int) -> Bottle? {
  claim if result is not none { source < entries.size }

  last = entries.last() else return none
  earlier = entries[..entries.size - 1]
  match last.event {
    :correct_bottle(correction) if correction.source == source and source < earlier.size =>
      correction.to
    else => last_correction(earlier, source)
  }
}

// True if the entry at index `source` is a pickup, and `bottle` is its latest number.
pub spec fn is_in_bottle(entries: [Entry], source: Int, bottle: Int) -> Bool {
  0 <= source < entries.size
    and entries[source].event is :collect(pickup)
    and (last_correction(entries, source) else pickup.reading.bottle) == bottle
}
