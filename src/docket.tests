import ./fixtures { collect, correct, deliver, fail_delivery, pump, tanker_after }

fn busy_docket() -> Docket {
  Docket {
    tanker: tanker_after(
      [100, 50],
      [
        collect(7, :organic, [60, 0]),
        pump(0, 1, 50),
        deliver(0, 10),
        fail_delivery(2, 0),
        :wash(0),
      ],
    ),
  }
}

test "a docket reads back as it was saved" {
  expect Docket.from_json(busy_docket().to_json()) == busy_docket()
}

// This was written before there were suspect compartments, late results or a lowest temperature.
const older_file = `{"compartments":[8000,6000,4000],"entries":[{"time":"2027-01-07T10:54:07.357755Z","event":{"collect":{"reading":{"farm":{"supplier":"1041","name":"Murphy, Ballygiblin","milk":"conventional"},"depth":800,"liters":3300,"celsius":-38.0,"max_celsius":6.0,"bottle":11},"shares":[3300,0,0]}}},{"time":"2027-01-07T10:54:07.985940Z","event":{"pump":{"from":0,"to":1,"liters":500}}},{"time":"2027-01-07T10:54:08.361262Z","event":{"fail_check":0}}],"struck_out":[]}`

test "an older docket opens with a temperature that's now refused, and gets today's marks" {
  tanker = Docket.from_json(older_file).tanker
  expect tanker.trace(1)[0].reading.celsius == -38
  expect List.filled_by(3, at => tanker.mark(at)) == [:failed, :suspect, :unmarked]
}

test "a correction reads back, unless it was edited not to match its pickup" {
  history = [collect(7, :conventional, [10]), correct(0, first: 7, from: 7, to: 8)]
  saved = Docket { tanker: tanker_after([100], history) }.to_json()
  expect Docket.from_json(saved).tanker.bottle_of(0) == 8

  (from, to) = each((`"source":0`, `"source":1`), (`"from":7`, `"from":6`), (`"to":8`, `"to":7`))
  expect Docket.from_json(saved.replace(from, to)) fails ImpossibleEntry { number: 2 }
}

test "a file that was edited to break a rule is refused" {
  (from, to, entry_number) = each(
    ("[100,50]", "[100,49]", 2),
    (`"celsius":4.0`, `"celsius":6.1`, 1),
    ("[60,0]", "[59,0]", 1),
    (`"delivery":2`, `"delivery":1`, 4),
    (`"delivery":2,"compartment":0`, `"delivery":2,"compartment":1`, 4),
    (`"delivered_at":"1970`, `"delivered_at":"1971`, 4),
  )
  expect Docket.from_json(busy_docket().to_json().replace(from, to)) fails ImpossibleEntry {
    number: entry_number,
  }
}

// The file has no chart, and the route's may have changed since. README.md says so.
test "a pickup's liters are taken from the file if its shares agree with them" {
  docket = Docket { tanker: tanker_after([8000], [collect(7, :organic, [3300])]) }
  edited = Docket.from_json(docket.to_json().replace("3300", "7000"))
  expect edited.tanker.compartments[0].liters == 7000
}

test "a damaged file doesn't cause a panic" (position: u16, new_byte: u8?) {
  var saved = busy_docket().to_json().into_bytes()
  index = Int(position) % saved.size
  if new_byte is some(byte) { saved[index] = byte } else { saved.truncate(index) }
  _ = Docket.from_json(saved) catch _ { return }
}

test "an undone entry leaves no mark on the tanker, but stays in the file" {
  undone = busy_docket().without_last_entry(Moment.epoch())
  expect undone.tanker.trace(0).size == 1 and undone.struck_out[0].entry.event == :wash(0)
  expect Docket.from_json(undone.to_json()) == undone
}
