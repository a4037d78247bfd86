import ./samples { collect, pump, tanker_after }

test "mixing is noticed whichever milk is added to which" {
  tanker = tanker_after(
    [100, 100, 100],
    [collect(1, :organic, [10, 0, 0]), collect(2, :conventional, [0, 10, 0])],
  )
  expect cautions(tanker, collect(3, :organic, [5, 5, 5])) == [:mixes_organic(1)]
  expect cautions(tanker, collect(3, :conventional, [5, 5, 5])) == [:mixes_organic(0)]
  expect cautions(tanker, pump(0, 1, 5)) == [:mixes_organic(1)]
  expect cautions(tanker, pump(1, 0, 5)) == [:mixes_organic(0)]
  expect cautions(tanker, pump(each(0, 1), 2, 5)).is_empty()
}
