import ./fixtures { collect, sample_route, tanker_after }

test "the stops to come begin after this one, and end with any that were passed by" {
  tanker = tanker_after([100], [collect(1310, :conventional, [10])])
  expect Run.current(tanker.entries).waiting_after(sample_route(), 2) == [4, 0, 1]
}
