// Small seasons, and a model that tries every plan for one. It's written from the spec's words, and
// calls none of the code that it checks.
import random
import time { Date }
import ./season { Band, Cavern, Closure, Euros, Season, Week }

pub const monday = Date { year: 2027, month: 4, day: 5 }

// Below half full it adds 10 and withdraws 5. From there up it adds 5 and withdraws 10.
pub fn two_bands(weeks: [Week], opening_stock: Int = 0, final_stock: Int = 0) -> Season {
  bands: List<Band> = [
    Band { from: 0, max_added: 10, max_withdrawn: 5 },
    Band { from: 50, max_added: 5, max_withdrawn: 10 },
  ]

  cavern = Cavern { capacity: 100, bands }
  Season { first_day: monday, cavern, opening_stock, final_stock, weeks }
}

pub type Seed = u32

// Promises, closures and trials are rare enough that many of these seasons have a plan. The bands
// may be in any order of speed, and may start above the capacity. Records are drawn with no regard
// for the limits, closures, promises or trials.
pub fn small_season(seed: Seed, has_records: Bool = false) -> Season {
  var rng = random.new(seed)
  capacity = rng.below(13)
  var bands = List<Band>(), from = 0
  for _ in 0..1 + rng.below(4) {
    bands.push(Band { from, max_added: rng.below(5), max_withdrawn: rng.below(5) })
    from += 1 + rng.below(5)
  }

  weeks = List.filled_by(1 + rng.below(5), _ => Week {
    price: Euros.units(rng.below(7) * 125 - 250),
    closure: if rng.below(4) == 0 { Closure.all[rng.below(4)] } else { :open },
    promise: if rng.below(4) == 0 { rng.below(4) } else { 0 },
    trial: if rng.below(6) == 0 { rng.below(7) - 3 } else { none },
  })

  var season = Season {
    first_day: monday,
    cavern: Cavern { capacity, bands },
    opening_stock: rng.below(capacity + 1),
    final_stock: if rng.below(3) == 0 { rng.below(capacity + 1) } else { 0 },
    weeks,
  }

  if has_records { record_some_weeks(edit season, edit rng) }

  // A fee may be just what a change in price would gain, or a cent either side of that.
  season.injection_fee = Euros.units([0, 0, 0, 1, 124, 125, 126, 250, 375, 800][rng.below(10)])
  season
}

pub fn record_some_weeks(edit season: Season, edit rng: random.Rng) {
  var stock: Int = season.opening_stock
  for at in 0..1 + rng.below(season.weeks.size) {
    closing = rng.below(season.cavern.capacity + 1)
    season.weeks[at].actual = closing - stock
    stock = closing
  }
}

pub fn recorded_flows(season: Season) -> List<Int> {
  season.weeks.filter_map(week => week.actual.map(flow => Int(flow)))
}

// Whether the records run from week 1 without a gap, and none closes below empty or above full.
pub fn could_be_true(season: Season) -> Bool {
  flows = recorded_flows(season)
  var stock: Int = season.opening_stock
  for at, flow in flows {
    stock += flow
    if season.weeks[at].actual is none or stock < 0 or stock > season.cavern.capacity {
      return false
    }
  }

  true
}

pub fn without_trials(season: Season) -> Season {
  Season { ..season, weeks: season.weeks.map(week => Week { ..week, trial: none }) }
}

fn may_pump(season: Season, week: Week, stock: Int, flow: Int) -> Bool {
  if week.actual is some(actual) { return flow == actual }
  band = season.cavern.bands.last_where(band => band.from <= stock) else return false
  (added, withdrawn) = (max(flow, 0), max(-flow, 0))
  if added > band.max_added or withdrawn > band.max_withdrawn { return false }
  if added > 0 and week.closure is :injection | :both { return false }
  if withdrawn > 0 and week.closure is :withdrawal | :both { return false }
  if week.trial is some(trial) and flow != trial { return false }
  withdrawn >= week.promise and 0 <= stock + flow <= season.cavern.capacity
}

// Returns the flows of every plan for the weeks from this one on.
pub fn all_plans(season: Season, week: Size, stock: Int) -> List<List<Int>> {
  if week == season.weeks.size {
    return if stock >= season.final_stock { [[]] } else { [] }
  }

  var plans = List<List<Int>>()
  for flow in -stock..=season.cavern.capacity - stock {
    if not may_pump(season, season.weeks[week], stock, flow) { continue }
    for rest in all_plans(season, week + 1, stock + flow) { plans.push([flow] + rest) }
  }

  plans
}

pub fn cents_earned(season: Season, flows: [Int]) -> Int {
  var cents = 0
  for week, flow in flows {
    cents -= season.weeks[week].price.units * flow
    if flow > 0 { cents -= season.injection_fee.units * flow }
  }

  cents
}
