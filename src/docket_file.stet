// The file that holds a docket. It's never saved over a change that this window hasn't seen.
import file_changes { Snapshot }
import io
import ./docket { Docket }

fn file_in(folder: Path) -> Path { "{folder}/docket.json" }

// A docket's file, as one window knows it.
pub type DocketFile {
  folder: Path,
  // What the file has, unless something else has changed it. A save that fails may or may not have
  // replaced it, so then there are two.
  known: List<Frozen<List<u8>>>,
}

// Fails if the folder already has a docket.
pub fn DocketFile.create(folder: Path, docket: Docket) -> DocketFile {
  claim if succeeds {
    every known in result.known { known.value == docket.to_json().bytes }
  }

  contents = docket.to_json().into_bytes()
  io.save_new(file_in(folder), contents)
  DocketFile { folder, known: [Frozen.of(contents)] }
}

pub fn DocketFile.open(folder: Path) -> (DocketFile, Docket) {
  claim if succeeds {
    any io.read(path, _) returned found {
      path == file_in(folder) and every known in result.0.known { known.value == found }
    }
  }

  contents = io.read(file_in(folder))
  docket = Docket.from_json(contents)
  (DocketFile { folder, known: [Frozen.of(contents)] }, docket)
}

pub type SaveFailure =
  | changed              // Something else has changed or removed the file, which is left alone.
  | not_saved(io.Error)  // The file has the docket from before.
  | in_doubt(io.Error)   // The file may have either docket.

// Saves `docket` in place of `previous`, which is put back if the disk fails.
pub fn DocketFile.save(edit self, docket: Docket, previous: Docket) {
  // It succeeds only by writing `docket`, and never by putting `previous` back.
  claim if succeeds {
    DocketFile.replace returned _ and DocketFile.replace.calls.size == 1
  }

  claim before DocketFile.replace(_, saved) {
    identical(saved, if DocketFile.replace never called { docket } else { previous })
  }

  @replace(docket) catch e {
    if e.reason is :changed { fail SaveFailure.changed }
    fail if @put_back(previous) { SaveFailure.not_saved(e) } else { SaveFailure.in_doubt(e) }
  }
}

spec fn DocketFile.knows(self, contents: [u8]) -> Bool {
  any known in @known { known.value == contents }
}

// Fails with `changed`, and leaves the file alone, if something else has changed or removed it.
fn DocketFile.replace(edit self, docket: Docket) {
  claim never uses files except [files.read, Snapshot.replace_if_unchanged]
  claim if succeeds { Snapshot.replace_if_unchanged returned _ }
  claim before Snapshot.replace_if_unchanged(replaced, path, contents, _) {
    path == file_in(old @folder)
      and contents == docket.to_json().bytes
      and replaced.bytes is some(found)
      and (old self).knows(found)
  }

  // It never comes to know contents that something else wrote.
  claim every known in @known {
    (old self).knows(known.value) or known.value == docket.to_json().bytes
  }

  path = file_in(@folder)
  snapshot = file_changes.snapshot(path)
  found = snapshot.bytes else fail io.error(path, :changed)
  before = copy @known.first_where(known => known.value == found) else fail io.error(path, :changed)

  after = Frozen.of(docket.to_json().into_bytes())
  @known = [before, after]
  snapshot.replace_if_unchanged(path, after.value)
  @known = [after]
}

// A save that fails at its very end has already replaced the file. This puts the docket from before
// it back, and returns false if the file may still hold another.
fn DocketFile.put_back(edit self, docket: Docket) -> Bool {
  claim before DocketFile.replace(_, saved) { identical(saved, docket) }
  claim every known in @known {
    (old self).knows(known.value) or known.value == docket.to_json().bytes
  }

  is_in_place = (DocketFile.open(@folder).1 == docket) catch _ { false }
  if is_in_place { return true }

  @replace(docket) catch _ { return false }
  true
}
