// Sets of whole numbers, held as ranges. Pumping limits change in steps, so the stocks that work
// for a week needn't be one unbroken range.

// Both ends count. It's empty if `low` is above `high`.
pub data Span { low: Int, high: Int }

pub fn Span.is_empty(self) -> Bool { @low > @high }

pub fn Span.has(self, n: Int) -> Bool { @low <= n <= @high }

pub fn Span.overlap(self, other: Span) -> Span {
  Span { low: max(@low, other.low), high: min(@high, other.high) }
}

// Whether there's a gap between this span and a higher one. The first test keeps the sum in range.
fn Span.is_apart_from(self, higher: Span) -> Bool { @high < higher.low and @high + 1 < higher.low }

pub fn Span.negated(self) -> Span { Span { low: -@high, high: -@low } }

// The screen shows the parts one by one, so none may be empty, and each gap has to be a real one.
pub type Spans { pub readonly parts: List<Span> = [] }
  claim are_apart(@parts)

// Whether the parts are in rising order, with a gap after each.
pub spec fn are_apart(parts: [Span]) -> Bool {
  every at, part in parts {
    part.low <= part.high and every earlier in 0..at { parts[earlier].high + 1 < part.low }
  }
}

pub fn Spans.new() -> Spans { Spans {} }

pub fn Spans.of(span: Span) -> Spans {
  Spans { parts: if span.is_empty() { [] } else { [span] } }
}

pub fn Spans.is_empty(self) -> Bool {
  claim result == every n: Int { not @has(n) }

  prove if @parts.size > 0 { @has(@parts[0].low) }
  @parts.is_empty()
}

pub fn Spans.has(self, n: Int) -> Bool { @parts.any(part => part.has(n)) }

pub fn Spans.highest(self) -> Int? {
  claim if result is some(top) { @has(top) }
  claim every n: Int {
    if @has(n) { result is some(top) and n <= top }
  }

  @parts.last()?.high
}

pub fn Spans.overlap(self, other: Spans) -> Spans {
  claim every n: Int { result.has(n) == (@has(n) and other.has(n)) }

  var both = Spans.new()
  for part in other.parts { both.add_within(self, part) }
  both
}

// Returns the lowest part that reaches up to `start` or beyond.
fn Spans.first_part_from(self, start: Int) -> Span? {
  claim if result is some(part) {
    max(part.low, start) <= part.high and @has(part.low) and @has(part.high)
  }

  claim every n: Int {
    if result is some(part) and part.has(n) { @has(n) }
  }

  claim every n: Int {
    if n >= start and @has(n) { result is some(part) and part.low <= n }
  }

  @parts.get(@parts.partition_point(part => part.high < start))
}

pub fn Spans.add(edit self, span: Span) {
  claim every n: Int { @has(n) == ((old self).has(n) or span.has(n)) }

  if span.is_empty() { return }

  // The parts from `first` up to `end` touch the span.
  first = @parts.partition_point(part => part.is_apart_from(span))
  end = @parts.partition_point(part => not span.is_apart_from(part))
  if first == end { return @parts.insert(first, span) }
  joined = Span {
    low: min(span.low, @parts[first].low),
    high: max(span.high, @parts[end - 1].high),
  }

  @parts.remove_range(first + 1, end)
  @parts[first] = joined
}

// Adds those of `others` that are within `bounds`.
fn Spans.add_within(edit self, others: Spans, bounds: Span) {
  claim every n: Int {
    @has(n) == ((old self).has(n) or (others.has(n) and bounds.has(n)))
  }

  first = others.parts.partition_point(part => part.high < bounds.low)
  for part in others.parts[first..] {
    if part.low > bounds.high { return }
    @add(part.overlap(bounds))
  }
}

// Adds every sum of one of `others` and one of the steps, if it's within `bounds`. There can be
// thousands of parts, so this jumps over those whose sums are out of bounds or already here.
pub fn Spans.add_sums(edit self, others: Spans, steps: Span, bounds: Span) {
  proved require others.are_small() and is_small(steps.low) and is_small(steps.high)
  proved require is_small(bounds.low) and is_small(bounds.high)
  claim never panics
  claim terminates
  claim every sum: Int {
    @has(sum) == ((old self).has(sum) or (bounds.has(sum) and is_sum(others, steps, sum)))
  }

  if steps.is_empty() { return }
  var next = bounds.low
  while next <= bounds.high {
    decreases bounds.high - next

    // Only true sums have been added.
    invariant every sum: Int {
      if @has(sum) {
        (old self).has(sum) or (bounds.has(sum) and is_sum(others, steps, sum))
      }
    }

    // Nothing that was here is lost, and no sum below `next` has been jumped over.
    invariant every sum: Int {
      if (old self).has(sum) or (sum < next and bounds.has(sum) and is_sum(others, steps, sum)) {
        @has(sum)
      }
    }

    part = others.first_part_from(next - steps.high) else return
    sums = Span { low: part.low + steps.low, high: part.high + steps.high }
    prove every sum: Int {
      if sums.has(sum) {
        others.has(max(part.low, sum - steps.high)) and is_sum(others, steps, sum)
      }
    }

    @add(sums.overlap(bounds))
    next = min(sums.high, bounds.high) + 1
    if @first_part_from(next) is some(known) and known.has(next) {
      next = min(known.high, bounds.high) + 1
    }
  }
}

pub spec fn is_sum(numbers: Spans, steps: Span, sum: Int) -> Bool {
  any n: Int { numbers.has(n) and steps.low <= sum - n <= steps.high }
}

// Adds every difference between one of `ends` and one of `starts`, if it's within `bounds`.
pub fn Spans.add_differences(edit self, ends: Spans, starts: Spans, bounds: Span) {
  proved require ends.are_small() and starts.are_small()
  proved require is_small(bounds.low) and is_small(bounds.high)
  claim never panics
  claim every difference: Int {
    @has(difference)
      == ((old self).has(difference)
        or (bounds.has(difference)
          and any n: Int { ends.has(n) and covers(starts.parts, n - difference) }))
  }

  for start in starts.parts {
    prove starts.has(start.low) and starts.has(start.high)
    @add_sums(ends, start.negated(), bounds)
  }
}

pub proof fn a_part_is_a_whole_run(spans: Spans, part: Span) {
  require spans.parts.has(part)
  claim part.low <= part.high
  claim every n: Int {
    if part.low - 1 <= n <= part.high + 1 { spans.has(n) == part.has(n) }
  }

  claim (spans.parts.size > 1) == any n: Int { spans.has(n) and not part.has(n) }

  if spans.parts.size > 1 {
    prove spans.has(spans.parts[0].low) and spans.has(spans.parts[1].low)
  }
}

// Two such numbers can be added without overflow.
pub spec fn is_small(n: Int) -> Bool { -(1 << 61) <= n <= 1 << 61 }

pub spec fn Spans.are_small(self) -> Bool {
  every n: Int {
    if @has(n) { is_small(n) }
  }
}

spec fn covers(parts: [Span], n: Int) -> Bool {
  any part in parts { part.low <= n <= part.high }
}
