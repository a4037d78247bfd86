// The tanker's record, its undo and its form in JSON. It carries on from run to run, because a
// trace goes back to the last wash however long ago that was.
import json { Json }
import ./events { Entry }
import ./route { Capacities }
import ./tanker { Tanker, entries_decide_the_state }

// An entry that was undone at `time`. It's kept so that the dairy can see what was changed.
pub data StruckOut { time: Moment, entry: Entry }

pub data Docket { tanker: Tanker, struck_out: List<StruckOut> = [] }

pub fn Docket.new(capacities: Capacities) -> Docket { Docket { tanker: Tanker.new(capacities) } }

pub fn Docket.capacities(self) -> Capacities {
  claim @tanker.has_capacities(result)

  @tanker.compartments.map(compartment => compartment.capacity)
}

pub data ImpossibleEntry { number: Int }

fn replay(capacities: Capacities, entries: [Entry]) -> Tanker {
  claim if succeeds {
    result.entries == entries and result.has_capacities(capacities)
  }

  var tanker = Tanker.new(capacities)
  for index, entry in entries {
    tanker.record(entry) catch _ { fail ImpossibleEntry { number: index + 1 } }
  }

  tanker
}

// Returns the tanker as it was just before the entry at this index.
fn Docket.tanker_before(self, index: Size) -> Tanker {
  require index < @tanker.entries.size

  claim result.entries == @tanker.entries[..index] and result.has_capacities(@capacities())

  replay(@capacities(), @tanker.entries[..index]) catch _ {
    panic("these entries were accepted before")
  }
}

pub fn Docket.without_last_entry(self, now: Moment) -> Docket {
  require not @tanker.entries.is_empty()

  // The last entry is struck out, and no other is touched.
  claim result.tanker.entries == @tanker.entries[..@tanker.entries.size - 1]
  claim result.struck_out
    == @struck_out + [StruckOut { time: now, entry: @tanker.entries[@tanker.entries.size - 1] }]
  claim result.tanker.has_capacities(@capacities())

  last = @tanker.entries.size - 1
  Docket {
    tanker: @tanker_before(last),
    struck_out: @struck_out + [StruckOut { time: now, entry: @tanker.entries[last] }],
  }
}

// Whatever is recorded, undoing it brings back every compartment's liters, trace and mark. Nothing
// calls this. It's here only to be proved.
pub fn undo_restores_the_tanker(before: Docket, entry: Entry, now: Moment) -> Bool {
  claim result

  var after = copy before
  after.tanker.record(entry) catch _ { return true }
  capacities = after.capacities()
  undone = after.without_last_entry(now).tanker
  proof entries_decide_the_state(undone, before.tanker, capacities)
  undone == before.tanker
}

// Only the entries are saved. They're recorded again when they're read, so a file that has been
// edited can't break the tanker's rules.
data Saved { compartments: Capacities, entries: List<Entry>, struck_out: List<StruckOut> = [] }
Saved is Json { is_saved = true }

pub fn Docket.to_json(self) -> Text {
  json.encode(Saved {
    compartments: @capacities(),
    entries: @tanker.entries,
    struck_out: @struck_out,
  })
}

pub fn Docket.from_json(source: [u8]) -> Docket {
  saved = json.decode_saved<Saved>(source)
  Docket { tanker: replay(saved.compartments, saved.entries), struck_out: saved.struck_out }
}
