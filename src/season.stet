// What the planner enters, which is the cavern and each week's price, closure, promise, trial and
// record, and the plan that they get back.
import time { Date }

// An exact plan weighs every stock in every week, so these two bound its time and memory.
pub const max_units = 100_000
pub const max_weeks = 156

pub type Units = Int where 0 <= it <= max_units

// Gas that's added counts as positive, and gas that's withdrawn as negative.
pub type Flow = Int where -max_units <= it <= max_units

pub type Euros = Decimal(2)

// What one unit costs to buy or earns when it's sold. Markets do have negative prices.
pub type Price = Euros where -999_999.99 <= it <= 999_999.99

// What it costs to add one unit, on top of its price.
pub type Fee = Euros where 0 <= it <= 999_999.99

// Which pumps are closed for maintenance.
pub table Closure | stops_adding: Bool | stops_withdrawing: Bool {
  open            | false              | false
  injection       | true               | false
  withdrawal      | false              | true
  both            | true               | true
}

// The weekly pumping limits from this opening stock up to where the next band starts.
pub data Band { from: Units, max_added: Units, max_withdrawn: Units }

pub data Cavern { capacity: Units, bands: List<Band> }
  where bands.size > 0 and bands[0].from == 0, "the first band has to start at 0",
    is_rising(bands), "each band has to start above the one before it"

pub fn is_rising(bands: [Band]) -> Bool {
  claim result == every j in 0..bands.size {
    every i in 0..j { bands[i].from < bands[j].from }
  }

  for at in 1..bands.size {
    if bands[at - 1].from >= bands[at].from { return false }
  }

  true
}

pub data Week {
  price: Price = 0,
  closure: Closure = :open,
  // The least that has to be withdrawn.
  promise: Units = 0,
  // A week that has a trial is locked to it.
  trial: Flow? = none,
  // What really flowed, once the week is recorded.
  actual: Flow? = none,
}

// Returns what this flow earns in this week, in cents.
pub fn Week.earnings(self, flow: Flow, fee: Fee) -> Int {
  -@price.units * flow - fee.units * max(flow, 0)
}

// The weeks that follow have to have dates too.
pub type FirstDay = Date where 1900 <= it.year <= 9000, "the year has to be from 1900 to 9000"

pub data Season {
  first_day: FirstDay,
  cavern: Cavern,
  opening_stock: Units = 0,
  // The least that has to be left after the last week.
  final_stock: Units = 0,
  injection_fee: Fee = 0,
  weeks: List<Week>,
}
  where 1 <= weeks.size <= max_weeks, "a season has from 1 to 156 weeks",
    opening_stock <= cavern.capacity, "the opening stock is above the capacity",
    final_stock <= cavern.capacity, "the final stock is above the capacity"

// Returns the band whose limits apply to a week that opens with this stock.
pub fn Cavern.band_at(self, stock: Units) -> Band {
  @bands[@bands.partition_point(band => band.from <= stock) - 1]
}

pub fn Season.start_of(self, week: Size) -> Date {
  require week < @weeks.size
  claim never panics
  claim result.day_number() == @first_day.day_number() + 7 * week

  @first_day.plus_days(7 * week) else panic("a season ends long before the year 9999")
}

// One week of a plan.
pub data Move { opening: Units, added: Units, withdrawn: Units, closing: Units }

pub fn Move.flow(self) -> Flow { @added - @withdrawn }

pub data Plan { moves: List<Move>, profit: Euros }
