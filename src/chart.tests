const tank: Chart = [(100, 400), (200, 1000), (204, 1010), (300, 1010)]

test "a depth on the chart gives that row's liters" {
  expect [100, 200, 204, 300].map(depth => liters_at(tank, depth)) == [400, 1000, 1010, 1010]
}

test "a depth between two rows is rounded to the nearest liter" {
  expect liters_at(tank, 150) == 700
  expect [201, 202, 203].map(depth => liters_at(tank, depth)) == [1003, 1005, 1008]
}

test "a depth outside the chart has no liters" {
  expect liters_at(tank, each(Int.min_value(), 99, 301, Int.max_value())) is none
}

test "the largest chart doesn't overflow" {
  expect liters_at([(0, 0), (1_000_000, 1_000_000)], 999_999) == 999_999
}

test "a greater depth never gives fewer liters" (chart: Chart, a: Millimeters, b: Millimeters) {
  if liters_at(chart, min(a, b)) is some(less) and liters_at(chart, max(a, b)) is some(more) {
    expect less <= more
  }
}
