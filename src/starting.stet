// The seasons that a new file can start with.
import time { Date }
import ./season { Band, Cavern, Euros, FirstDay, Season, Week }

const weeks_in_a_year = 52

// From April to March.
const example_cents = [
  3120, 3065, 2990, 2940, 2875, 2810, 2790, 2725, 2680, 2655, 2610, 2640, 2595,
  2570, 2615, 2660, 2630, 2705, 2760, 2845, 2820, 2890, 2955, 3010, 3085, 3140,
  3230, 3310, 3275, 3420, 3535, 3610, 3740, 3865, 3950, 4080, 4010, 3720, 3655,
  4190, 4385, 4520, 4460, 4610, 4395, 4240, 4075, 3910, 3720, 3565, 3410, 3295,
]

// The storage year starts on 1 April. Returns the Monday of the next one's first week.
pub fn next_first_day(today: Date) -> FirstDay? {
  year = if today.month < 4 { today.year } else { today.year + 1 }
  FirstDay.of((try Date.of(year, 4, 1)).monday())
}

// A year with no prices or promises yet, in a typical cavern.
pub fn blank(first_day: FirstDay) -> Season {
  bands: List<Band> = [
    Band { from: 0, max_added: 60, max_withdrawn: 35 },
    Band { from: 250, max_added: 50, max_withdrawn: 55 },
    Band { from: 500, max_added: 40, max_withdrawn: 75 },
    Band { from: 800, max_added: 25, max_withdrawn: 90 },
  ]

  weeks = List.filled(weeks_in_a_year, Week {})
  Season { first_day, cavern: Cavern { capacity: 1000, bands }, weeks }
}

// The same year with made-up prices, closures and promises.
pub fn example(first_day: FirstDay) -> Season {
  var season = blank(first_day)
  season.opening_stock = 100
  season.final_stock = 100
  for at, cents in example_cents { season.weeks[at].price = Euros.units(cents) }
  for at in 10..12 { season.weeks[at].closure = :both }
  season.weeks[20].closure = :injection
  season.weeks[28].closure = :withdrawal
  for at in 33..49 { season.weeks[at].promise = 30 }
  for at in 40..45 { season.weeks[at].promise = 55 }
  season
}
