// The tanker's record, and the file that holds it. It carries on from run to run, because a trace
// goes back to the last wash however long ago that was.
import file_changes { Snapshot }
import io
import json { Json }
import ./events { Entry }
import ./route { Capacities }
import ./tanker { Tanker, entries_decide_the_state }

// An entry that was undone at `time`. It's kept so that the dairy can see what was changed.
pub data StruckOut { time: Moment, entry: Entry }

pub data Docket { tanker: Tanker, struck_out: List<StruckOut> = [] }

pub fn Docket.new(capacities: Capacities) -> Docket { Docket { tanker: Tanker.new(capacities) } }

pub fn Docket.capacities(self) -> Capacities {
  claim @tanker.has_capacities(result)

  @tanker.compartments.map(compartment => compartment.capacity)
}

// Only the entries are saved. They're recorded again when they're read, so a file that has been
// edited can't break the tanker's rules.
data Saved { compartments: Capacities, entries: List<Entry>, struck_out: List<StruckOut> = [] }
Saved is Json { is_saved = true }

pub data ImpossibleEntry { number: Int }

fn replay(capacities: Capacities, entries: [Entry]) -> Tanker {
  claim if succeeds {
    result.entries == entries and result.has_capacities(capacities)
  }

  var tanker = Tanker.new(capacities)
  for index, entry in entries {
    tanker.record(entry) catch _ { fail ImpossibleEntry { number: index + 1 } }
  }

  tanker
}

// Returns the tanker as it was just before the entry at this index.
fn Docket.tanker_before(self, index: Size) -> Tanker {
  require index < @tanker.entries.size

  claim result.entries == @tanker.entries[..index] and result.has_capacities(@capacities())

  replay(@capacities(), @tanker.entries[..index]) catch _ {
    panic("these entries were accepted before")
  }
}

pub fn Docket.without_last_entry(self, now: Moment) -> Docket {
  require not @tanker.entries.is_empty()

  // The last entry is struck out, and no other is touched.
  claim result.tanker.entries == @tanker.entries[..@tanker.entries.size - 1]
  claim result.struck_out
    == @struck_out + [StruckOut { time: now, entry: @tanker.entries[@tanker.entries.size - 1] }]
  claim result.tanker.has_capacities(@capacities())

  last = @tanker.entries.size - 1
  Docket {
    tanker: @tanker_before(last),
    struck_out: @struck_out + [StruckOut { time: now, entry: @tanker.entries[last] }],
  }
}

// Whatever is recorded, undoing it brings back every compartment's liters, trace and mark.
pub fn undo_restores_the_tanker(before: Docket, entry: Entry, now: Moment) -> Bool {
  claim result

  var after = copy before
  after.tanker.record(entry) catch _ { return true }
  capacities = after.capacities()
  undone = after.without_last_entry(now).tanker
  proof entries_decide_the_state(undone, before.tanker, capacities)
  undone == before.tanker
}

fn Docket.to_json(self) -> Text {
  json.encode(Saved {
    compartments: @capacities(),
    entries: @tanker.entries,
    struck_out: @struck_out,
  })
}

fn Docket.from_json(source: [u8]) -> Docket {
  saved = json.decode_saved<Saved>(source)
  Docket { tanker: replay(saved.compartments, saved.entries), struck_out: saved.struck_out }
}

fn file_in(folder: Path) -> Path { "{folder}/docket.json" }

// A docket's file, as one window knows it.
pub type DocketFile {
  folder: Path,
  // What the file has, unless something else has changed it. A save that fails may or may not have
  // replaced it, so then there are two.
  known: List<Frozen<List<u8>>>,
}

// Fails if the folder already has a docket.
pub fn DocketFile.create(folder: Path, docket: Docket) -> DocketFile {
  claim if succeeds {
    every known in result.known { known.value == docket.to_json().bytes }
  }

  contents = docket.to_json().into_bytes()
  io.save_new(file_in(folder), contents)
  DocketFile { folder, known: [Frozen.of(contents)] }
}

pub fn DocketFile.open(folder: Path) -> (DocketFile, Docket) {
  claim if succeeds {
    any io.read(path, _) returned found {
      path == file_in(folder) and every known in result.0.known { known.value == found }
    }
  }

  contents = io.read(file_in(folder))
  docket = Docket.from_json(contents)
  (DocketFile { folder, known: [Frozen.of(contents)] }, docket)
}

spec fn DocketFile.knows(self, contents: [u8]) -> Bool {
  any known in @known { known.value == contents }
}

// Fails with `changed`, and leaves the file alone, if something else has changed or removed it.
fn DocketFile.replace(edit self, docket: Docket) {
  claim never uses files except [files.read, Snapshot.replace_if_unchanged]
  claim if succeeds { Snapshot.replace_if_unchanged returned _ }
  claim before Snapshot.replace_if_unchanged(replaced, path, contents, _) {
    path == file_in(old @folder)
      and contents == docket.to_json().bytes
      and replaced.bytes is some(found)
      and (old self).knows(found)
  }

  // It never comes to know contents that something else wrote.
  claim every known in @known {
    (old self).knows(known.value) or known.value == docket.to_json().bytes
  }

  path = file_in(@folder)
  snapshot = file_changes.snapshot(path)
  found = snapshot.bytes else fail io.error(path, :changed)
  before = copy @known.first_where(known => known.value == found) else fail io.error(path, :changed)

  after = Frozen.of(docket.to_json().into_bytes())
  @known = [before, after]
  snapshot.replace_if_unchanged(path, after.value)
  @known = [after]
}

// Saves an entry or an undo. It fails as `replace` does.
pub fn DocketFile.save(edit self, docket: Docket) {
  claim if succeeds { DocketFile.replace returned _ }
  claim before DocketFile.replace(_, saved) { identical(saved, docket) }

  @replace(docket)
}

// A save that fails at its very end has already replaced the file. This puts the docket from before
// it back, and returns false if the file may still hold another.
pub fn DocketFile.put_back(edit self, docket: Docket) -> Bool {
  claim before DocketFile.replace(_, saved) { identical(saved, docket) }
  claim every known in @known {
    (old self).knows(known.value) or known.value == docket.to_json().bytes
  }

  is_in_place = (DocketFile.open(@folder).1 == docket) catch _ { false }
  if is_in_place { return true }

  @replace(docket) catch _ { return false }
  true
}
