// What happens when something else changes the docket's file while the form is open.
import io
import random
import system { FakeDisk }
import ./cab { Cab, saved_docket, with_two_farms }

with Fs, Disk, FileInfo, FileControl = FakeDisk.new()

const file: Path = "docket.json"

fn Cab.is_told_to_restart(self) -> Bool {
  @app.notice is some(notice) and notice.is_warning and notice.text.contains("Quit and restart")
}

test "a docket that's copied over the open one stays as it was copied" {
  var cab = with_two_farms()
  copied = each(
    `{"compartments":[8000,6000,4000],"entries":[{"time":"2027-01-07T10:54:07Z","event":"start_run"}]}`,
    `{"compartments":[500],"entries":[]}`,
    "",
  )
  io.save(file, copied)
  for _ in 0..2 {
    cab.work(each("s", "uy", "\r800\r4\r1\r\r", "1p2\r", "1fy", "hb5\r"))
    expect io.read(file) == copied.bytes and cab.is_told_to_restart()
    expect cab.entry_count() == 2 and cab.app.docket.struck_out.is_empty()
  }
}

// `last_seen` is what the file had when this window last read it or tried to write it.
data Window { cab: Cab, last_seen: List<u8> }

fn Window.restart(edit self) {
  @cab.restart()
  @last_seen = io.read(file)
}

// Makes an entry or an undo, on a disk that may fail once or from then on.
fn Window.work_and_check(edit self, edit rng: random.Rng) {
  (found, shown) = (io.read(file), @cab.app.docket.value)
  is_failing = rng.below(2) == 0
  if is_failing {
    Fs.failing_changes = [rng.below(10)] + List.filled(50 * rng.below(2), 0)
  }

  @cab.work(if @cab.entry_count() > 0 and rng.below(3) == 0 { "uy" } else { "ny" })
  Fs.failing_changes = []

  is_recorded = @cab.app.docket.value != shown
  if found != @last_seen {
    expect io.read(file) == found and not is_recorded and @cab.is_told_to_restart()
    return
  }

  expect (is_recorded or is_failing) and not @cab.is_told_to_restart()
  expect saved_docket() == @cab.app.docket.value
    or @cab.app.notice?.text.contains("may have this change") == true
  @last_seen = io.read(file)
}

test "with several windows and a failing disk, just those that have seen the file can change it" (
  seed: u64,
) {
  set_time_limit(120s)
  var rng = random.new(seed)
  var windows = List.filled_by(3, _ => Window { cab: with_two_farms(), last_seen: [] })
  for edit window in windows { window.restart() }
  for minute in 1..40 {
    edit window = windows[rng.below(3)]
    window.cab.now = Moment.epoch() + 1m * minute
    if rng.below(3) == 0 { window.restart() }
    for _ in 0..=rng.below(3) { window.work_and_check(edit rng) }
  }
}

test "nothing is saved while the file is missing or is an older copy, until it's put back" {
  var cab = with_two_farms()
  older = io.read(file)
  cab.press("s")
  latest = io.read(file)

  is_missing = each(false, true)
  if is_missing { io.remove(file) } else { io.save(file, older) }
  cab.press("s")
  expect cab.is_told_to_restart() and cab.entry_count() == 3
  expect if is_missing { not io.exists(file) } else { io.read(file) == older }

  io.save(file, latest)
  expect cab.press("s").contains("Skipped") and saved_docket().tanker.entries.size == 4
}

test "a file that's laid out another way can be added to, if it was like that at the start" {
  var cab = with_two_farms()
  io.save(file, io.read_text(file).replace(",", ",\n  "))
  cab.restart()
  expect cab.press("s").contains("Skipped") and saved_docket().tanker.entries.size == 3
}

test "after a failed save, the docket isn't put back over another window's entry" {
  var first = with_two_farms(), second = with_two_farms()
  Fs.free_bytes = 0
  expect first.press("ny").contains("can't be saved")
  Fs.free_bytes = 1 << 20
  second.press("s")
  expect not first.app.file.put_back(first.app.docket.value)
  expect saved_docket() == second.app.docket.value
}
