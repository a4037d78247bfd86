// Which milk and which samples a failed check reaches, as the driver sees it.
import system { FakeDisk }
import ./cab { Cab, down, escape, up }
import ./samples { plain_route }

with Fs, Disk, FileInfo, FileControl = FakeDisk.new()

const farm_a = 0
const farm_b = 1

// Goes back to the list of stops, and types the keys there.
fn Cab.work(edit self, keys: Str) -> ignorable Text {
  while @app.screen is not :stops { @press(escape) }
  @press(keys)
}

// Fills in a farm's form, as far as its proposal.
fn Cab.measure(edit self, stop: Size, liters: Int, bottle: Int) -> ignorable Text {
  @work(up.repeat(2) + down.repeat(stop) + "\r{liters}\r4\r{bottle}\r")
}

fn Cab.collect(edit self, stop: Size, liters: Int, bottle: Int, into: Str) {
  @measure(stop, liters, bottle)
  expect @press("{into}\r").contains("Collected {liters.with_commas()} L into")
}

// Returns the first word that the tanker's list has for each compartment's contents.
fn Cab.states(edit self) -> List<Text> {
  rows = @press("").lines()[2..5].map(row => row.cut_text(" L  ").1 else panic("it's covered"))
  rows.map(row => Text(row.cut(' ').0.trim_suffix(",")))
}

// Returns the bottle and the farm in each row of the list of samples.
fn Cab.listed(edit self) -> List<Text> {
  rows = @press("").lines().map(line => line.trim_prefix("│").words().list())
  rows.filter(row => row.get(1) == "Farm" and row[0] != "Bottle").map(row => "{row[0]} {row[2]}")
}

fn Cab.entry_count(self) -> Int { @app.docket.tanker.entries.size }

fn failed_after_pumping() -> Cab {
  var cab = Cab.on(plain_route())
  cab.collect(farm_a, 1000, 11, "1")
  cab.work("1p2500\r")
  cab.work("1fy")
  cab
}

test "milk that was pumped out before a check failed is suspect, and isn't added to unasked" {
  var cab = failed_after_pumping()
  expect cab.measure(farm_b, 1000, 12).contains("Proposed: 1,000 L into 3.")
  expect cab.states() == ["FAILED", "SUSPECT", "clean"]
  expect cab.press("2\r").contains("Record it anyway?")
  cab.press("n")
  expect cab.entry_count() == 3

  cab.work("uy")
  expect cab.states() == ["conventional", "conventional", "clean"]
}

test "the other part of a split pickup is suspect until its own wash" {
  var cab = Cab.on(plain_route())
  cab.collect(farm_a, 9000, 11, "12")
  cab.collect(farm_b, 1000, 12, "3")
  cab.work("1fy")
  expect cab.states() == ["FAILED", "SUSPECT", "conventional"]

  cab.work("1d8000\rwy")
  cab.restart()
  expect cab.states() == ["clean", "SUSPECT", "conventional"]
  cab.work("2d1000\r")
  expect cab.states() == ["clean", "SUSPECT", "conventional"] and cab.levels() == [0, 0, 1000]
  cab.work("2wy")
  expect cab.states() == ["clean", "clean", "conventional"]
}

test "pumping between different marks needs a yes, and carries the worse one across" {
  var cab = failed_after_pumping()
  expect cab.work("2p3100\r").contains("Record it anyway?") and cab.levels() == [500, 500, 0]
  cab.press("y")
  expect cab.states() == ["FAILED", "SUSPECT", "SUSPECT"]

  expect cab.work("1p2100\r").contains("Record it anyway?") and cab.levels() == [500, 400, 100]
  cab.press("y")
  expect cab.states() == ["FAILED", "FAILED", "SUSPECT"]
}

// A's milk is delivered from 1 at 00:05, and B's goes in after a wash, on the next run.
fn washed_and_used_again(second_bottle: Int) -> Cab {
  var cab = Cab.on(plain_route())
  cab.collect(farm_a, 1000, 11, "1")
  cab.now += 5m
  cab.work("1d1000\r")
  cab.now += 1h
  cab.work("1wy")
  cab.work("ny")
  cab.collect(farm_b, 1000, second_bottle, "1")
  cab
}

test "a result that comes after a wash lists the delivered load, and leaves the new milk alone" {
  var cab = washed_and_used_again(12)
  expect cab.work("h" + up.repeat(2) + "f").contains("Choose a delivery")
  expect cab.press(up + "f").contains("Please check")
  cab.press("n")
  expect cab.entry_count() == 5

  cab.press("fy")
  expect cab.listed() == ["11 A"] and cab.states() == ["conventional", "clean", "clean"]

  cab.restart()
  expect cab.press("h")
    .contains("01:05 Compartment 1's delivery on 01/01/70 00:05 failed its check")
  expect cab.press("\r").contains("Compartment 1 on 01/01/70 00:05: 1 sample")
  expect cab.listed() == ["11 A"] and cab.states() == ["conventional", "clean", "clean"]
}

test "a late result fails a compartment that hasn't been washed since, from now" {
  var cab = Cab.on(plain_route())
  cab.collect(farm_a, 1000, 11, "1")
  cab.work("1d1000\r")
  cab.collect(farm_b, 1000, 12, "1")
  cab.work("1p3300\r")
  cab.work("h" + up.repeat(2) + "fy")
  expect cab.listed() == ["11 A"] and cab.states() == ["FAILED", "clean", "SUSPECT"]

  expect cab.work("uy").contains("Undone: Compartment 1's delivery on")
  expect cab.states() == ["conventional", "clean", "conventional"]
}

test "the question about a compartment's check says how to fail an earlier load" {
  var cab = washed_and_used_again(12)
  cab.work("1f")
  expect cab.app.question?.text.contains("An earlier load is failed from the history") == true
}
