test "none is lower than any number" {
  var peaks = Peaks.new([none, -5, none, -7])
  expect peaks.find(0, 3) == 1 and peaks.find(2, 3) == 3 and peaks.find(2, 2) == 2
}

test "windows can come in any order" (first: Int?, rest: List<Int?>, windows: List<(u8, u8)>) {
  values = [first] + rest
  var peaks = Peaks.new(values)
  for (a, b) in windows {
    ends = [Int(a) % values.size, Int(b) % values.size].sorted()
    at = peaks.find(ends[0], ends[1])
    expect ends[0] <= at <= ends[1]
    expect values[at] == values[ends[0]..ends[1] + 1].filter_map(value => value).max()
  }
}
