import random

const tank: Chart = [(100, 400), (200, 1000), (204, 1010), (300, 1010)]

test "a depth on the chart gives that row's liters" {
  expect [100, 200, 204, 300].map(depth => liters_at(tank, depth)) == [400, 1000, 1010, 1010]
}

test "a depth between two rows is rounded to the nearest liter" {
  expect liters_at(tank, 150) == 700
  expect [201, 202, 203].map(depth => liters_at(tank, depth)) == [1003, 1005, 1008]
}

test "a depth outside the chart has no liters" {
  expect liters_at(tank, each(Int.min_value(), 99, 301, Int.max_value())) is none
}

test "the largest chart doesn't overflow" {
  expect liters_at([(0, 0), (1_000_000, 1_000_000)], 999_999) == 999_999
}

test "a greater depth never gives fewer liters" (chart: Chart, a: Millimeters, b: Millimeters) {
  if liters_at(chart, min(a, b)) is some(less) and liters_at(chart, max(a, b)) is some(more) {
    expect less <= more
  }
}

test "the advice is the lowest depth that fits, even where the chart is flat or ends above empty" {
  expect advise(tank, 1010, 7) == Advice { depth: 201, liters: 7 }
  expect advise(tank, 1010, 6) == Advice { depth: 202, liters: 5 }
  expect advise(tank, 1010, each(0, 1)) is none
  expect advise(tank, 1010, 1009) == Advice { depth: 100, liters: 610 }
  expect advise(tank, 400, 399) is none
  expect advise([(0, 0), (10, 5), (20, 5), (30, 10)], 10, 5) == Advice { depth: 9, liters: 5 }
}

test "the advice is what trying every depth in turn finds" (seed: u64) {
  var rng = random.new(seed), rows = List<(Millimeters, Liters)>(), row = (0, 0)
  for _ in 0..2 + rng.below(4) {
    row = (row.0 + 1 + rng.below(9), row.1 + rng.below(2) * rng.below(30))
    rows.push((row.0, row.1))
  }

  depths = List.filled_by(row.0 + 1 - rows[0].0, step => rows[0].0 + step)
  found = liters_on_chart(rows, depths[rng.below(depths.size)])
  for room in 0..found {
    lowest = depths.first_where(depth => found - liters_on_chart(rows, depth) <= room)
      else panic("the first depth fits")
    liters = found - liters_on_chart(rows, lowest)
    expected: Advice? = if liters == 0 { none } else { Advice { depth: lowest, liters } }
    expect advise(rows, found, room) == expected
  }
}
