import ./fixtures { collect, pump, tanker_after }

test "mixing is noticed whichever milk is added to which" {
  tanker = tanker_after(
    [100, 100, 100],
    [collect(1, :organic, [10, 0, 0]), collect(2, :conventional, [0, 10, 0])],
  )
  expect cautions(tanker, collect(3, :organic, [5, 5, 5])) == [:mixes_organic(1)]
  expect cautions(tanker, collect(3, :conventional, [5, 5, 5])) == [:mixes_organic(0)]
  expect cautions(tanker, pump(0, 1, 5)) == [:mixes_organic(1)]
  expect cautions(tanker, pump(1, 0, 5)) == [:mixes_organic(0)]
  expect cautions(tanker, pump(each(0, 1), 2, 5)).is_empty()
}

test "milk that has failed its check is noticed, wherever it has been pumped since" {
  tanker = tanker_after(
    [100, 100, 100],
    [
      collect(1, :conventional, [10, 0, 0]),
      collect(3, :conventional, [0, 0, 10]),
      :fail_check(0),
      pump(0, 1, 5),
    ],
  )
  expect cautions(tanker, collect(2, :conventional, [0, 5, 5])) == [:mixes_failed(1)]
  expect cautions(tanker, pump(1, 2, 5)) == [:mixes_failed(2)]
  expect cautions(tanker, pump(2, 0, 5)) == [:mixes_failed(0)]
  expect cautions(tanker, pump(0, 1, 5)).is_empty()
}

test "suspect milk is noticed when it meets milk with another mark" {
  tanker = tanker_after(
    [100, 100, 100, 100],
    [
      collect(1, :conventional, [10, 10, 10, 0]),
      :fail_check(0),
      collect(2, :conventional, [0, 0, 0, 10]),
    ],
  )
  expect cautions(tanker, collect(3, :conventional, [0, 5, 0, 5])) == [:mixes_suspect(1)]
  expect cautions(tanker, pump(1, 3, 5)) == [:mixes_suspect(3)]
  expect cautions(tanker, pump(3, 1, 5)) == [:mixes_suspect(1)]
  expect cautions(tanker, pump(0, 1, 5)) == [:mixes_failed(1)]
  expect cautions(tanker, pump(1, 0, 5)) == [:mixes_failed(0)]
  expect cautions(tanker, pump(1, 2, 5)).is_empty()
}
