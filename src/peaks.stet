// Finds the highest value in a window of a list, where none is lower than any number. Any window
// gets the right answer, and one that slides forward takes constant time on average.

pub spec fn is_at_most(value: Int?, top: Int?) -> Bool {
  value is none or (value is some(a) and top is some(b) and a <= b)
}

pub spec fn is_peak(values: [Int?], low: Int, high: Int, peak: Int) -> Bool {
  0 <= low <= peak <= high < values.size
    and every at in low..=high { is_at_most(values[at], values[peak]) }
}

// A window is split at `middle`. The peak before that is known for every start from `first` on, and
// the peak after it is kept up to date as `last` moves forward.
pub type Peaks {
  pub readonly values: List<Int?>,
  first: Size = 0,
  middle: Size = 0,
  last: Size = 0,
  up_to_middle: List<Size>,
  from_middle: Size = 0,
}
  claim @first <= @middle and @up_to_middle.size == @values.size
  claim is_peak(@values, @middle, @last, @from_middle)
  claim every low in @first..=@middle { is_peak(@values, low, @middle, @up_to_middle[low]) }

pub fn Peaks.new(take values: List<Int?>) -> Peaks {
  require values.size > 0
  claim result.values == values

  Peaks { up_to_middle: List.filled(values.size, Size(0)), values }
}

// Returns the position of a highest value from `low` to `high`, both included.
pub fn Peaks.find(edit self, low: Size, high: Size) -> Size {
  require low <= high < @values.size
  claim @values == old @values and is_peak(@values, low, high, result)

  if low < @first or low > @middle or high < @last { @start_over(low, high) }
  while @last < high {
    @last += 1
    @from_middle = higher(@values, @from_middle, @last)
  }

  higher(@values, @up_to_middle[low], @from_middle)
}

fn Peaks.start_over(edit self, low: Size, high: Size) {
  require low <= high < @values.size
  claim @values == old @values and @first == low and @middle == high and @last == high

  (@first, @middle, @last, @from_middle) = (low, high, high, high)
  @up_to_middle[high] = high
  for at in reverse low..high {
    @up_to_middle[at] = higher(@values, at, @up_to_middle[at + 1])
  }
}

fn higher(values: [Int?], a: Size, b: Size) -> Size {
  challenger = values[b] else return a
  if values[a] is some(holder) and holder >= challenger { a } else { b }
}
