const slow = Band { from: 0, max_added: 10, max_withdrawn: 5 }
const fast = Band { from: 50, max_added: 5, max_withdrawn: 10 }

test "a band starts at its own stock" {
  cavern = Cavern { capacity: 100, bands: [slow, fast] }
  expect cavern.band_at(each(0, 49)) == slow
  expect cavern.band_at(each(50, 100)) == fast
}

test "bands have to rise" {
  expect is_rising([slow, fast])
  expect not is_rising([fast, slow]) and not is_rising([slow, slow])
}

test "weeks start seven days apart" {
  season = Season {
    first_day: Date { year: 2027, month: 12, day: 27 },
    cavern: Cavern { capacity: 100, bands: [slow] },
    weeks: [Week {}, Week {}],
  }

  expect "{season.start_of(1)}" == "2028-01-03"
}
