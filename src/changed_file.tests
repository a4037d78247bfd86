// What happens when something else changes the docket's file while the form is open.
import io
import random
import system { FakeDisk }
import ./cab { Cab, with_two_farms }
import ./docket { Docket }

with Fs, Disk, FileInfo, FileControl = FakeDisk.new()

const file: Path = "docket.json"

fn Cab.is_told_to_restart(self) -> Bool {
  @app.notice is some(notice) and notice.is_warning and notice.text.contains("Quit and restart")
}

test "a docket that's copied over the open one stays as it was copied" {
  var cab = with_two_farms()
  copied = each(
    `{"compartments":[8000,6000,4000],"entries":[{"time":"2027-01-07T10:54:07Z","event":"start_run"}]}`,
    `{"compartments":[500],"entries":[]}`,
    "",
  )
  io.save(file, copied)
  for _ in 0..2 {
    cab.work(each("s", "uy", "\r800\r4\r1\r\r", "1p2\r", "1fy", "hb5\r"))
    expect io.read(file) == copied.bytes and cab.is_told_to_restart()
    expect cab.entry_count() == 2 and cab.app.docket.struck_out.is_empty()
  }
}

// `last_seen` is what the file had when this window last read it or tried to write it.
data Window { cab: Cab, last_seen: List<u8> }

fn Window.restart(edit self) {
  @cab.restart()
  @last_seen = io.read(file)
}

// Makes an entry or an undo, on a disk that may fail once or from then on.
fn Window.work_and_check(edit self, edit rng: random.Rng) {
  (found, shown) = (io.read(file), @cab.app.docket.value)
  is_failing = rng.below(2) == 0
  if is_failing {
    Fs.failing_changes = [rng.below(10)] + List.filled(50 * rng.below(2), 0)
  }

  @cab.work(if @cab.entry_count() > 0 and rng.below(3) == 0 { "uy" } else { "ny" })
  Fs.failing_changes = []

  is_recorded = @cab.app.docket.value != shown
  if found != @last_seen {
    expect io.read(file) == found and not is_recorded and @cab.is_told_to_restart()
    return
  }

  expect (is_recorded or is_failing) and not @cab.is_told_to_restart()
  expect Docket.load(".") == @cab.app.docket.value
    or @cab.app.notice?.text.contains("may have this change") == true
  @last_seen = io.read(file)
}

test "with several windows and a failing disk, just those that have seen the file can change it" (
  seed: u64,
) {
  var rng = random.new(seed)
  var windows = List.filled_by(3, _ => Window { cab: with_two_farms(), last_seen: [] })
  for edit window in windows { window.restart() }
  for minute in 1..40 {
    edit window = windows[rng.below(3)]
    window.cab.now = Moment.epoch() + 1m * minute
    if rng.below(3) == 0 { window.restart() }
    for _ in 0..=rng.below(3) { window.work_and_check(edit rng) }
  }
}
