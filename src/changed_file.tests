// What happens when something else changes the docket's file while the form is open.
import io
import system { FakeDisk }
import ./cab { Cab, with_two_farms }

with Fs, Disk, FileInfo, FileControl = FakeDisk.new()

const file: Path = "docket.json"

fn Cab.is_told_to_restart(self) -> Bool {
  @app.notice is some(notice) and notice.is_warning and notice.text.contains("Quit and restart")
}

test "a docket that's copied over the open one stays as it was copied" {
  var cab = with_two_farms()
  copied = each(
    `{"compartments":[8000,6000,4000],"entries":[{"time":"2027-01-07T10:54:07Z","event":"start_run"}]}`,
    `{"compartments":[500],"entries":[]}`,
    "",
  )
  io.save(file, copied)
  for _ in 0..2 {
    cab.work(each("s", "uy", "\r800\r4\r1\r\r", "1p2\r", "1fy", "hb5\r"))
    expect io.read(file) == copied.bytes and cab.is_told_to_restart()
    expect cab.entry_count() == 2 and cab.app.docket.struck_out.is_empty()
  }
}
