// Finds the most profitable plan. Limits that change in steps defeat any greedy rule, so this works
// backward through the weeks and finds what every whole stock is worth in each.
part proofs/planner

import ./peaks { Peaks }
import ./pumping
import ./rules
import ./season { Cavern, Euros, Fee, Move, Plan, Season, Units, Week }
import ./spans { Span }

// For each stock, the most cents that the rest of the season can earn from it. That's none if no
// plan goes on from there.
type Worth = List<Int?>

const any_flow = Span { low: -season.max_units, high: season.max_units }

// Returns none if no plan keeps every promise and trial.
pub fn best_plan(season: Season) -> Plan? {
  claim rules.is_best(season, result)
  claim (result is not none) == rules.can_finish(season, 0, season.opening_stock)

  worths = worth_by_week(season)
  prove every other: List<Move> {
    if rules.is_plan(season, other) { is_no_better(season, worths, other, 0) }
  } by {
    no_plan_does_better(season, worths, other, 0)
  }

  proof only_a_finish_has_worth(season, worths, 0)
  cents = worths[0][season.opening_stock] else return none
  var moves = List<Move>(), stock = season.opening_stock
  for at, week in season.weeks {
    invariant moves.size == at and stock <= season.cavern.capacity
    invariant stock == rules.stock_before(season, moves, at) and worths[at][stock] is not none
    invariant every done in 0..at { is_best_move(season, worths, moves, done) }

    proof worths_are_small(season, worths, at + 1)
    closing =
      best_closing(season.cavern, week, season.injection_fee, stock, worths[at], worths[at + 1])
    moves.push(Move {
      opening: stock,
      added: max(closing - stock, 0),
      withdrawn: max(stock - closing, 0),
      closing,
    })

    stock = closing
  }

  proof best_moves_earn_the_worth(season, worths, moves, 0)
  Plan { moves, profit: Euros.units(cents) }
}

// Returns the worth of each week's opening stocks, and then that of the season's closing stocks.
fn worth_by_week(season: Season) -> List<Worth> {
  claim are_worths_from(season, result, 0)

  var worths = List.filled(season.weeks.size + 1, Worth())
  worths[season.weeks.size] = List.filled_by(season.cavern.capacity + 1, stock => {
    if stock >= season.final_stock { 0 } else { none }
  })

  for week in reverse 0..season.weeks.size {
    // The later weeks are settled, so this one only has to look a week ahead.
    invariant are_worths_from(season, worths, week)

    proof worths_are_small(season, worths, week + 1)
    worths[week] =
      worth_before(season.cavern, season.weeks[week], season.injection_fee, worths[week + 1])
  }

  worths
}

// The fee makes a unit dearer to add than it is to withdraw, so each direction has a search of its
// own. With no fee one search does for both, which can be several times faster.
fn worth_before(cavern: Cavern, week: Week, fee: Fee, later: Worth) -> Worth {
  require later.size == cavern.capacity + 1
  proved require is_earned_in(later, season.max_weeks)
  claim is_worth(cavern, week, fee, any_flow, result, later)

  if fee == 0 { return worth_by_flows(cavern, week, fee, any_flow, later) }
  withdrawing = worth_by_flows(cavern, week, fee, Span { ..any_flow, high: 0 }, later)
  adding = worth_by_flows(cavern, week, fee, Span { ..any_flow, low: 1 }, later)
  List.filled_by(later.size, opening => higher(withdrawing[opening], adding[opening]))
}

fn higher(a: Int?, b: Int?) -> Int? { max(a else return b, b else return a) }

// Returns the worth if the week may only pump these flows, which all have one price for each unit.
// It then earns price × (opening − closing). Once the price of the closing stock is taken off its
// worth, the best closing is simply the highest one in reach.
fn worth_by_flows(cavern: Cavern, week: Week, fee: Fee, flows: Span, later: Worth) -> Worth {
  require later.size == cavern.capacity + 1
  proved require is_earned_in(later, season.max_weeks)
  proved require any_flow.has(flows.low) and any_flow.has(flows.high)
  proved require fee == 0 or flows.high <= 0 or flows.low > 0
  claim is_worth(cavern, week, fee, flows, result, later)

  price = week.price.units + if flows.low > 0 { fee.units } else { 0 }
  var net = Peaks.new(less_cost(later, price)), worth = Worth()
  spec values = net.values
  worth.reserve(later.size)
  for opening in 0..later.size {
    invariant worth.size == opening and net.values == values

    reach = pumping.closings(cavern, week, opening)
      .overlap(Span { low: opening + flows.low, high: opening + flows.high })

    // Throughout this reach, what a closing earns differs from its net worth by the same amount.
    prove every closing in reach.low..=reach.high {
      worth_via(week, fee, opening, closing, later)
        == values[closing].map(cents => cents + price * opening)
    }

    var best: Int? = none
    if not reach.is_empty() {
      closing = net.find(reach.low, reach.high)
      if net.values[closing] is some(cents) { best = cents + price * opening }
    }

    worth.push(best)
  }

  worth
}

fn less_cost(worth: Worth, price: Int) -> List<Int?> {
  List.filled_by(worth.size, stock => worth[stock].map(cents => cents - price * stock))
}

// Of the closings that earn all that the opening stock is worth, returns the one that pumps least,
// or the lower of two such.
fn best_closing(
  cavern: Cavern,
  week: Week,
  fee: Fee,
  opening: Units,
  worth: Worth,
  later: Worth,
) -> Units {
  proved require opening <= cavern.capacity and is_worth(cavern, week, fee, any_flow, worth, later)
  proved require worth[opening] is not none and is_earned_in(later, season.max_weeks)
  claim rules.can_close(cavern, week, opening, result)
  claim worth[opening] == worth_via(week, fee, opening, result, later)

  reach = pumping.closings(cavern, week, opening)
  var best: Units? = none
  for closing in reach.low..reach.high + 1 {
    invariant best is not none or every tried in reach.low..closing {
      worth[opening] != worth_via(week, fee, opening, tried, later)
    }

    rest = later[closing] else continue
    if worth[opening] != rest + week.earnings(closing - opening, fee) { continue }
    if best is some(other) and (other - opening).abs() <= (closing - opening).abs() { continue }
    best = closing
  }

  best else panic("a stock's worth comes from one of its closings")
}
