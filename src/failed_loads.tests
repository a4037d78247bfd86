// Which milk and which samples a failed check reaches, as the driver sees it.
import system { FakeDisk }
import ./cab { Cab, down, escape, up }
import ./samples { plain_route }

with Fs, Disk, FileInfo, FileControl = FakeDisk.new()

const farm_a = 0
const farm_b = 1

// Goes back to the list of stops, and types the keys there.
fn Cab.work(edit self, keys: Str) -> ignorable Text {
  while @app.screen is not :stops { @press(escape) }
  @press(keys)
}

// Fills in a farm's form, as far as its proposal.
fn Cab.measure(edit self, stop: Size, liters: Int, bottle: Int) -> ignorable Text {
  @work(up.repeat(2) + down.repeat(stop) + "\r{liters}\r4\r{bottle}\r")
}

fn Cab.collect(edit self, stop: Size, liters: Int, bottle: Int, into: Str) {
  @measure(stop, liters, bottle)
  expect @press("{into}\r").contains("Collected {liters.with_commas()} L into")
}

// Returns the first word that the tanker's list has for each compartment's contents.
fn Cab.states(edit self) -> List<Text> {
  rows = @press("").lines()[2..5].map(row => row.cut_text(" L  ").1 else panic("it's covered"))
  rows.map(row => Text(row.cut(' ').0.trim_suffix(",")))
}

fn Cab.entry_count(self) -> Int { @app.docket.tanker.entries.size }

fn failed_after_pumping() -> Cab {
  var cab = Cab.on(plain_route())
  cab.collect(farm_a, 1000, 11, "1")
  cab.work("1p2500\r")
  cab.work("1fy")
  cab
}

test "milk that was pumped out before a check failed is suspect, and isn't added to unasked" {
  var cab = failed_after_pumping()
  expect cab.measure(farm_b, 1000, 12).contains("Proposed: 1,000 L into 3.")
  expect cab.states() == ["FAILED", "SUSPECT", "clean"]
  expect cab.press("2\r").contains("Record it anyway?")
  cab.press("n")
  expect cab.entry_count() == 3

  cab.work("uy")
  expect cab.states() == ["conventional", "conventional", "clean"]
}

test "the other part of a split pickup is suspect until its own wash" {
  var cab = Cab.on(plain_route())
  cab.collect(farm_a, 9000, 11, "12")
  cab.collect(farm_b, 1000, 12, "3")
  cab.work("1fy")
  expect cab.states() == ["FAILED", "SUSPECT", "conventional"]

  cab.work("1d8000\rwy")
  cab.restart()
  expect cab.states() == ["clean", "SUSPECT", "conventional"]
  cab.work("2d1000\r")
  expect cab.states() == ["clean", "SUSPECT", "conventional"] and cab.levels() == [0, 0, 1000]
  cab.work("2wy")
  expect cab.states() == ["clean", "clean", "conventional"]
}

test "pumping between different marks needs a yes, and carries the worse one across" {
  var cab = failed_after_pumping()
  expect cab.work("2p3100\r").contains("Record it anyway?") and cab.levels() == [500, 500, 0]
  cab.press("y")
  expect cab.states() == ["FAILED", "SUSPECT", "SUSPECT"]

  expect cab.work("1p2100\r").contains("Record it anyway?") and cab.levels() == [500, 400, 100]
  cab.press("y")
  expect cab.states() == ["FAILED", "FAILED", "SUSPECT"]
}
