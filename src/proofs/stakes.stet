// What a bet is worth over many queues, each with a weight. The proofs of the outlook and of the
// worst case both add up stakes, and differ only in how they value one queue.
import big { Nat }
import /src/exact { Bet, Plan }
import /src/housing { Ahead }
import /src/weights { Tally }
import /src/worst_case

pub spec type Valued =
  | actual    // People make their choices by the odds.
  | at_worst  // They always do what helps the household least.

pub spec fn value(valued: Valued, ahead: [Int], then: Plan, bet: Bet) -> Int {
  claim result >= 0

  match valued {
    :actual => exact.worth(ahead, then, bet)
    :at_worst => worst_case.at_worst(ahead, then, :by_chance, bet)
  }
}

pub spec fn staked(valued: Valued, entries: [MapEntry<Ahead, Nat>], then: Plan, bet: Bet) -> Int {
  claim result >= 0

  entries.sum(entry => entry.value.value() * value(valued, entry.key, then, bet))
}

pub spec fn tallied(valued: Valued, tally: Tally<Ahead>, then: Plan, bet: Bet) -> Int {
  staked(valued, tally.products.entry_list(), then, bet)
}

// A multiple of `staked`. Loops keep the factor inside the sum, where the prover can follow it.
pub spec fn scaled(
  valued: Valued,
  entries: [MapEntry<Ahead, Nat>],
  factor: Int,
  then: Plan,
  bet: Bet,
) -> Int {
  entries.sum(entry => factor * entry.value.value() * value(valued, entry.key, then, bet))
}

pub proof fn scaled_is_a_product(
  valued: Valued,
  entries: [MapEntry<Ahead, Nat>],
  factor: Int,
  then: Plan,
  bet: Bet,
) {
  about scaled(valued, entries, factor, then, bet)
  claim scaled(valued, entries, factor, then, bet) == factor * staked(valued, entries, then, bet)
}

pub proof fn staked_after_adding(
  valued: Valued,
  after: [MapEntry<Ahead, Nat>],
  before: [MapEntry<Ahead, Nat>],
  ahead: Ahead,
  amount: Int,
  then: Plan,
  bet: Bet,
) {
  about weights.is_added_to(after, before, ahead, amount), staked(valued, after, then, bet)

  require weights.is_added_to(after, before, ahead, amount)

  claim staked(valued, after, then, bet)
    == staked(valued, before, then, bet) + amount * value(valued, ahead, then, bet)

  weights.total_after_adding(after, before, ahead, amount, key => value(valued, key, then, bet))
}

pub proof fn staked_after_rounding(
  valued: Valued,
  rounded: [MapEntry<Ahead, Nat>],
  products: [MapEntry<Ahead, Nat>],
  whole: Int,
  then: Plan,
  bet: Bet,
) {
  about weights.is_rounded_from(rounded, products, whole), staked(valued, rounded, then, bet)

  require weights.is_rounded_from(rounded, products, whole)

  claim whole * staked(valued, rounded, then, bet) <= staked(valued, products, then, bet)

  // No queue is valued below nothing, so rounding its weight down can't add to the total.
  weights.rounding_adds_nothing(rounded, products, whole, key => value(valued, key, then, bet))
}
