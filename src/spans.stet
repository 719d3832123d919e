// Sets of whole numbers, held as ranges. Pumping limits change in steps, so the stocks that work
// for a week needn't be one unbroken range.

// Both ends count. It's empty if `low` is above `high`.
pub data Span { low: Int, high: Int }

pub fn Span.is_empty(self) -> Bool { @low > @high }

pub fn Span.has(self, n: Int) -> Bool { @low <= n <= @high }

pub fn Span.overlap(self, other: Span) -> Span {
  Span { low: max(@low, other.low), high: min(@high, other.high) }
}

// Whether there's a gap between this span and a higher one. The first test keeps the sum in range.
fn Span.is_apart_from(self, higher: Span) -> Bool { @high < higher.low and @high + 1 < higher.low }

pub fn Span.negated(self) -> Span { Span { low: -@high, high: -@low } }

// The screen shows the parts one by one, so none may be empty, and each gap has to be a real one.
pub type Spans { pub readonly parts: List<Span> = [] }
  claim are_apart(@parts)

// Whether the parts are in rising order, with a gap after each.
pub spec fn are_apart(parts: [Span]) -> Bool {
  every at, part in parts {
    part.low <= part.high and every earlier in 0..at { parts[earlier].high + 1 < part.low }
  }
}

pub fn Spans.new() -> Spans { Spans {} }

pub fn Spans.of(span: Span) -> Spans {
  Spans { parts: if span.is_empty() { [] } else { [span] } }
}

pub fn Spans.is_empty(self) -> Bool {
  claim result == every n: Int { not @has(n) }

  prove if @parts.size > 0 { @has(@parts[0].low) }
  @parts.is_empty()
}

pub fn Spans.has(self, n: Int) -> Bool { @parts.any(part => part.has(n)) }

pub fn Spans.highest(self) -> Int? {
  claim if result is some(top) { @has(top) }
  claim every n: Int {
    if @has(n) { result is some(top) and n <= top }
  }

  @parts.last()?.high
}

pub fn Spans.overlap(self, other: Spans) -> Spans {
  claim every n: Int { result.has(n) == (@has(n) and other.has(n)) }

  var both = Spans.new()
  for part in other.parts { both.add_within(self, part) }
  both
}

pub fn Spans.add(edit self, span: Span) {
  claim every n: Int { @has(n) == ((old self).has(n) or span.has(n)) }

  if span.is_empty() { return }
  var joined = span, below = List<Span>(), above = List<Span>()
  for at, part in @parts {
    invariant every n: Int {
      (covers(below, n) or joined.has(n) or covers(above, n))
        == (span.has(n) or covers(@parts[..at], n))
    }

    invariant are_apart(below) and are_apart(above) and joined.low <= joined.high
    invariant every later in at..@parts.size {
      (every lower in below { lower.high + 1 < @parts[later].low })
        and every higher in above { higher.high + 1 < @parts[later].low }
    }

    if part.is_apart_from(joined) {
      below.push(part)
    } else if joined.is_apart_from(part) {
      above.push(part)
    } else {
      joined = Span { low: min(joined.low, part.low), high: max(joined.high, part.high) }
    }
  }

  @parts = below + [joined] + above
}

fn Spans.add_all(edit self, others: Spans) {
  claim every n: Int { @has(n) == ((old self).has(n) or others.has(n)) }

  for part in others.parts { @add(part) }
}

// Adds those of `others` that are within `bounds`.
pub fn Spans.add_within(edit self, others: Spans, bounds: Span) {
  claim every n: Int {
    @has(n) == ((old self).has(n) or (others.has(n) and bounds.has(n)))
  }

  for part in others.parts { @add(part.overlap(bounds)) }
}

// Returns every sum of one of these numbers and one of the steps.
pub fn Spans.plus(self, steps: Span) -> Spans {
  proved require @are_small() and is_small(steps.low) and is_small(steps.high)
  claim never panics
  claim every sum: Int {
    result.has(sum) == any n: Int { @has(n) and steps.low <= sum - n <= steps.high }
  }

  var sums = Spans.new()
  if steps.is_empty() { return sums }
  for at, part in @parts {
    invariant every sum: Int {
      sums.has(sum) == any n: Int {
        covers(@parts[..at], n) and steps.low <= sum - n <= steps.high
      }
    }

    prove @has(part.low) and @has(part.high)
    reached = Span { low: part.low + steps.low, high: part.high + steps.high }
    prove every sum: Int {
      if reached.has(sum) { covers(@parts[..at + 1], max(part.low, sum - steps.high)) }
    }

    sums.add(reached)
  }

  sums
}

// Returns every difference between one of these numbers and one of the others.
pub fn Spans.minus(self, others: Spans) -> Spans {
  proved require @are_small() and others.are_small()
  claim never panics
  claim every difference: Int {
    result.has(difference) == any n: Int { @has(n) and covers(others.parts, n - difference) }
  }

  var differences = Spans.new()
  for other in others.parts {
    prove others.has(other.low) and others.has(other.high)
    differences.add_all(@plus(other.negated()))
  }

  differences
}

pub proof fn a_part_is_a_whole_run(spans: Spans, part: Span) {
  require spans.parts.has(part)
  claim part.low <= part.high
  claim every n: Int {
    if part.low - 1 <= n <= part.high + 1 { spans.has(n) == part.has(n) }
  }

  claim (spans.parts.size > 1) == any n: Int { spans.has(n) and not part.has(n) }

  if spans.parts.size > 1 {
    prove spans.has(spans.parts[0].low) and spans.has(spans.parts[1].low)
  }
}

// Two such numbers can be added without overflow.
pub spec fn is_small(n: Int) -> Bool { -(1 << 61) <= n <= 1 << 61 }

pub spec fn Spans.are_small(self) -> Bool {
  every n: Int {
    if @has(n) { is_small(n) }
  }
}

spec fn covers(parts: [Span], n: Int) -> Bool {
  any part in parts { part.low <= n <= part.high }
}
