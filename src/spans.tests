type Small = Int where -12 <= it <= 12

test "spans that touch are joined, and a gap of one is kept" {
  var spans = Spans.of(Span { low: 7, high: 9 })
  spans.add(Span { low: 0, high: 2 })
  spans.add(Span { low: 3, high: 5 })
  expect spans.parts == [Span { low: 0, high: 5 }, Span { low: 7, high: 9 }]
}

test "the parts hold what was added, in order and with real gaps" (ends: List<(Small, Small)>) {
  var spans = Spans.new()
  for (low, high) in ends { spans.add(Span { low, high }) }
  for n in -13..=13 {
    expect spans.has(n) == ends.any(((low, high)) => low <= n <= high)
  }

  expect spans.parts.all(part => not part.is_empty())
  for at in 1..spans.parts.size { expect spans.parts[at - 1].high + 1 < spans.parts[at].low }
}

fn plus(spans: Spans, steps: Span) -> Spans {
  var sums = Spans.new()
  sums.add_sums(spans, steps, Span { low: -99, high: 99 })
  sums
}

test "steps widen each part, and can close a gap" {
  var spans = Spans.of(Span { low: 0, high: 1 })
  spans.add(Span { low: 5, high: 5 })
  expect plus(spans, Span { low: -1, high: 0 }).parts
    == [Span { low: -1, high: 1 }, Span { low: 4, high: 5 }]
  expect plus(spans, Span { low: 0, high: 3 }).parts == [Span { low: 0, high: 8 }]
  expect plus(spans, Span { low: 1, high: 0 }).is_empty()
}
