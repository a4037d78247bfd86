// Saving, when the disk fails or something else changes the file. main.tests has the cases that
// need the whole program, with its lock or a power cut.
import io
import random
import system { FakeDisk }
import ./cab { Cab, saved_docket, with_two_farms }
import ./fixtures { collect, deliver, plain_route }

with Fs, Disk, FileInfo, FileControl = FakeDisk.new()

test "an entry that can't be saved isn't shown as recorded, and can be tried again" {
  var cab = Cab.new()
  Fs.free_bytes = 0
  expect cab.press("\r800\r3.8\r501\r\r").contains("Not recorded") and cab.levels() == [0, 0, 0]
  Fs.free_bytes = 1 << 20
  expect cab.press("\r").contains("Collected 3,300 L")
}

test "a late result that can't be saved marks nothing, and can be tried again" {
  var cab = Cab.new([collect(71, :conventional, [500, 0, 0]), deliver(0, 500)])
  Fs.free_bytes = 0
  screen = cab.press("hfy")
  expect screen.contains("Not recorded") and not screen.contains("FAILED")
  Fs.free_bytes = 1 << 20
  expect cab.press("fy").contains("FAILED")
}

test "a correction that can't be saved changes nothing, and can be tried again" {
  var cab = Cab.on(plain_route())
  cab.collect("A", 1000, 501, "1")
  Fs.free_bytes = 0
  screen = cab.at_entry(0, "b510\r")
  expect screen.contains("Not recorded") and screen.contains("bottle 501")
  Fs.free_bytes = 1 << 20
  expect cab.press("\r").contains("Corrected bottle 501 to 510")
}

test "an undo that can't be saved changes nothing" {
  var cab = with_two_farms()
  Fs.free_bytes = 0
  expect cab.press("uy").contains("can't be saved") and cab.levels() == [5000, 0, 1000]
  expect cab.app.docket.struck_out.is_empty()
}

test "a pickup is still in the file if its undo fails at the very end of the save" {
  var cab = with_two_farms()
  cab.press("s")
  changes_before = Fs.changes_tried
  cab.press("uy")

  // A save's last change is the folder's sync, when the new file is already in place.
  Fs.failing_changes = [Fs.changes_tried - changes_before - 1]
  expect cab.press("uy").contains("can't be saved") and cab.levels() == [5000, 0, 1000]
  expect saved_docket().tanker.entries.size == 2
}

test "wherever the disk fails, a restart finds what was shown, or the driver was told that it might not" {
  var cab = with_two_farms()
  is_lasting = each(false, true)
  Fs.failing_changes = [each(0..10)] + List.filled(if is_lasting { 50 } else { 0 }, 0)
  cab.press(each("uy", "\r800\r4\r1\r\r", "1p2\r", "1d5000\r", "1fy"))
  is_in_doubt = cab.app.notice?.text.contains("may have this change") == true
  expect is_lasting or not is_in_doubt

  Fs.failing_changes = []
  if each(false, true) { Disk.restart(each(0..4)) }
  found = saved_docket()
  expect found == cab.app.docket.value or is_in_doubt
}

const file: Path = "docket.json"

fn Cab.is_told_to_restart(self) -> Bool {
  @app.notice is some(notice) and notice.is_warning and notice.text.contains("Quit and restart")
}

test "a docket that's copied over the open one stays as it was copied" {
  var cab = with_two_farms()
  copied = each(
    `{"compartments":[8000,6000,4000],"entries":[{"time":"2027-01-07T10:54:07Z","event":"start_run"}]}`,
    `{"compartments":[500],"entries":[]}`,
    "",
  )
  io.save(file, copied)
  for _ in 0..2 {
    cab.work(each("s", "uy", "\r800\r4\r1\r\r", "1p2\r", "1fy", "hb5\r"))
    expect io.read(file) == copied.bytes and cab.is_told_to_restart()
    expect cab.entry_count() == 2 and cab.app.docket.struck_out.is_empty()
  }
}

// `last_seen` is what the file had when this window last read it or tried to write it.
data Window { cab: Cab, last_seen: List<u8> }

fn Window.restart(edit self) {
  @cab.restart()
  @last_seen = io.read(file)
}

// Makes an entry or an undo, on a disk that may fail once or from then on.
fn Window.work_and_check(edit self, edit rng: random.Rng) {
  (found, shown) = (io.read(file), @cab.app.docket.value)
  is_failing = rng.below(2) == 0
  if is_failing {
    Fs.failing_changes = [rng.below(10)] + List.filled(50 * rng.below(2), 0)
  }

  @cab.work(if @cab.entry_count() > 0 and rng.below(3) == 0 { "uy" } else { "ny" })
  Fs.failing_changes = []

  is_recorded = @cab.app.docket.value != shown
  if found != @last_seen {
    expect io.read(file) == found and not is_recorded and @cab.is_told_to_restart()
    return
  }

  expect (is_recorded or is_failing) and not @cab.is_told_to_restart()
  expect saved_docket() == @cab.app.docket.value
    or @cab.app.notice?.text.contains("may have this change") == true
  @last_seen = io.read(file)
}

test "with several windows and a failing disk, just those that have seen the file can change it" (
  seed: u64,
) {
  set_time_limit(120s)
  var rng = random.new(seed)
  var windows = List.filled_by(3, _ => Window { cab: with_two_farms(), last_seen: [] })
  for edit window in windows { window.restart() }
  for minute in 1..40 {
    edit window = windows[rng.below(3)]
    window.cab.now = Moment.epoch() + 1m * minute
    if rng.below(3) == 0 { window.restart() }
    for _ in 0..=rng.below(3) { window.work_and_check(edit rng) }
  }
}

test "nothing is saved while the file is missing or is an older copy, until it's put back" {
  var cab = with_two_farms()
  older = io.read(file)
  cab.press("s")
  latest = io.read(file)

  is_missing = each(false, true)
  if is_missing { io.remove(file) } else { io.save(file, older) }
  cab.press("s")
  expect cab.is_told_to_restart() and cab.entry_count() == 3
  expect if is_missing { not io.exists(file) } else { io.read(file) == older }

  io.save(file, latest)
  expect cab.press("s").contains("Skipped") and saved_docket().tanker.entries.size == 4
}

test "a file that's laid out another way can be added to, if it was like that at the start" {
  var cab = with_two_farms()
  io.save(file, io.read_text(file).replace(",", ",\n  "))
  cab.restart()
  expect cab.press("s").contains("Skipped") and saved_docket().tanker.entries.size == 3
}

test "after a failed save, the docket isn't put back over another window's entry" {
  var first = with_two_farms(), second = with_two_farms()
  Fs.free_bytes = 0
  expect first.press("ny").contains("can't be saved")
  Fs.free_bytes = 1 << 20
  second.press("s")
  expect not first.app.file.put_back(first.app.docket.value)
  expect saved_docket() == second.app.docket.value
}
