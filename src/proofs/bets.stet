// Fractions with different denominators are hard to add up. So the proofs work with what a bet on
// an ending is worth, which is a whole number, and only turn that into a chance at the end.
//
// A bet's worth is rounded up, and the forecast's weights are rounded down. Each step of the
// forecast is proved not to raise the worth of any bet that it holds. Betting on an offer then
// gives a lower bound on its chance, and betting against one gives an upper bound.
part of exact

pub spec data Bet { on: Ending, prize: Int } where prize >= 0

// What a bet pays if there's an offer.
pub spec fn Bet.on_offer(self) -> Int {
  if @on is :offer { @prize } else { 0 }
}

pub spec fn Future.worth(self, bet: Bet) -> Int {
  claim 0 <= result <= bet.prize

  match self {
    :offer => bet.on_offer()
    :no_offer => bet.prize - bet.on_offer()
    :fork(a, first, b, second) => mean(a, first.worth(bet), b, second.worth(bet))
  }
}

// The mean of two numbers that have the odds `a` to `b`, rounded up.
pub spec fn mean(a: Int, x: Int, b: Int, y: Int) -> Int {
  opaque

  claim min(x, y) <= result <= max(x, y)
  claim if a <= 0 { result == y }
  claim if a > 0 and b <= 0 { result == x }
  claim if a >= 0 and b >= 0 { a * x + b * y <= (a + b) * result }
  claim if x >= 0 and y >= 0 and ((a > 0 and x > 0) or (b > 0 and y > 0)) { result > 0 }

  if a <= 0 { y } else if b <= 0 { x } else { (a * x + b * y).ceil_div(a + b) }
}

pub proof fn every_way_has_an_ending(all: Future) {
  claim all.ways_to(:offer) + all.ways_to(:no_offer) == all.ways()

  if all is :fork(_, first, _, second) {
    every_way_has_an_ending(first)
    every_way_has_an_ending(second)
  }
}

// Nothing is rounded if the prize can be shared equally among all the ways.
pub proof fn worth_is_exact(all: Future, bet: Bet, each_way: Int) {
  require bet.prize == each_way * all.ways()
  claim all.worth(bet) == each_way * all.ways_to(bet.on)

  if all is :fork(a, first, b, second) {
    if a <= 0 {
      worth_is_exact(second, bet, each_way)
    } else if b <= 0 {
      worth_is_exact(first, bet, each_way)
    } else {
      worth_is_exact(first, bet, each_way * (a + b) * second.ways())
      worth_is_exact(second, bet, each_way * (a + b) * first.ways())
      mean_is_exact(a, first.worth(bet), b, second.worth(bet), each_way * all.ways_to(bet.on))
    }
  }
}

proof fn mean_is_exact(a: Int, x: Int, b: Int, y: Int, exact: Int) {
  require a > 0, b > 0, a * x + b * y == (a + b) * exact
  claim mean(a, x, b, y) == exact
}

// Weights that are at most a percentage of `whole`, and at most the rest of it, don't beat the
// mean.
pub proof fn weighted_mean(
  whole: Int,
  percent: Percent,
  x_weight: Int,
  x: Int,
  y_weight: Int,
  y: Int,
) {
  require whole >= 0, x >= 0, y >= 0
  require 1_000_000 * x_weight <= percent.units * whole
  require 1_000_000 * y_weight <= (1_000_000 - percent.units) * whole
  claim x_weight * x + y_weight * y <= whole * mean(percent.units, x, 1_000_000 - percent.units, y)
}

// What a bet is worth with this many people ahead, and a plan to come.
pub spec fn worth(ahead: [Int], then: Plan, bet: Bet) -> Int {
  claim 0 <= result <= bet.prize

  future(ahead, then).worth(bet)
}

// A bet whose worth is the number of ways to an ending.
pub spec fn Future.counting_bet(self, on: Ending) -> Bet { Bet { on, prize: @ways() } }

pub proof fn mean_rises(a: Int, b: Int, x: Int, y: Int, higher_x: Int, higher_y: Int) {
  require x <= higher_x, y <= higher_y
  claim mean(a, x, b, y) <= mean(a, higher_x, b, higher_y)
}

pub proof fn at_least_every_outcome(
  ahead: [Int],
  outcomes: [Outcome],
  counted: Counted,
  then: Plan,
  bet: Bet,
  floor: Int,
) {
  require outcomes.size > 0
  require every outcome in outcomes {
    outcome.percent > 0 and floor <= happening(ahead, outcome.count, counted, then).worth(bet)
  }

  claim floor <= drawing(ahead, outcomes, counted, then).worth(bet)

  if outcomes.size > 1 {
    at_least_every_outcome(ahead, outcomes[1..], counted, then, bet, floor)
  }
}

pub proof fn at_least_either_answer(
  people: Int,
  decline: Percent,
  all_decline: Future,
  accepted: Future,
  bet: Bet,
  floor: Int,
) {
  require (decline == 0 and people > 0) or floor <= all_decline.worth(bet)
  require decline == 100 or people <= 0 or floor <= accepted.worth(bet)
  claim floor <= asking(people, decline, all_decline, accepted).worth(bet)

  if people > 0 and decline > 0 {
    at_least_either_answer(people - 1, decline, all_decline, accepted, bet, floor)
  }
}
