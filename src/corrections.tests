// Correcting a bottle number, as the driver sees it.
import system { FakeDisk }
import ./cab { Cab, up }
import ./events { Event }
import ./samples { collect, correct, deliver, fail_delivery, plain_route, pump }

with Fs, Disk, FileInfo, FileControl = FakeDisk.new()

test "every list of samples has a pickup's latest number, even a list from before the correction" {
  history: List<Event> = [
    collect(11, :conventional, [1000, 0, 0]),
    pump(0, 1, 500),
    :fail_check(0),
    deliver(0, 500),
    correct(0, first: 11, from: 11, to: 21),
    :wash(0),
    fail_delivery(3, 0),
    correct(0, first: 11, from: 21, to: 31),
  ]
  var cab = Cab.on(plain_route(), history)
  cab.work(each("2", "h{up.repeat(each(1, 2, 4, 5))}\r"))
  expect cab.listed() == ["31 11"]
}

test "a farm's row has its pickup's latest number" {
  var cab = Cab.new([
    :start_run,
    collect(1041, :conventional, [1000, 0, 0]),
    correct(1, first: 1041, from: 1041, to: 510),
  ])
  expect cab.row("Ballygiblin") == "1,000 4.0 510 1"
}
