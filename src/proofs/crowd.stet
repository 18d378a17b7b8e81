// Why a crowd's weights are never more than the exact chances.
part of crowd

// A group that's partway through deciding whether to withdraw, and a bet on how things end.
pub spec data Crowd {
  ahead: [Int],
  group: Int,
  withdrawal: Percent,
  undecided: Int,
  staying: Int,
  then: Plan,
  bet: Bet,
} where undecided >= 0

// What the bet is worth if the group has some more people of each kind.
pub spec fn Crowd.worth(self, undecided: Int, staying: Int) -> Int {
  claim result >= 0

  exact.deciding(@ahead, @group, @withdrawal, @undecided + undecided, @staying + staying, @then)
    .worth(@bet)
}

// The same, by weight, if each key is how many more are staying, besides `others`.
pub spec fn Crowd.stake(self, staying: [MapEntry<Size, Weight>], others: Int) -> Int {
  staying.sum(entry => entry.value.value() * @worth(0, others + entry.key))
}

spec fn Crowd.joint_stake(
  self,
  first: [MapEntry<Size, Weight>],
  second: [MapEntry<Size, Weight>],
) -> Int {
  first.sum(entry => @paired(entry.key, entry.value, second))
}

pub spec fn Crowd.paired(
  self,
  count: Int,
  weight: Weight,
  second: [MapEntry<Size, Weight>],
) -> Int {
  second.sum(entry => weight.value() * entry.value.value() * @worth(0, count + entry.key))
}

pub proof fn paired_is_a_product(
  crowd: Crowd,
  count: Int,
  weight: Weight,
  second: [MapEntry<Size, Weight>],
) {
  claim crowd.paired(count, weight, second) == weight.value() * crowd.stake(second, count)

  sum_scaled(
    second,
    weight.value(),
    entry => entry.value.value() * crowd.worth(0, count + entry.key),
    entry => weight.value() * entry.value.value() * crowd.worth(0, count + entry.key),
  )
}

// True if no bet gains by using these weights in place of `size` people's own choices.
pub spec fn bounds_stayers(
  staying: Weights<Size>,
  scale: Scale,
  withdrawal: Percent,
  size: Int,
) -> Bool {
  opaque

  every crowd: Crowd {
    if crowd.withdrawal == withdrawal {
      crowd.stake(staying.entry_list(), 0) <= scale.whole.value() * crowd.worth(size, 0)
    }
  }
}

proof fn one_may_stay(staying: Weights<Size>, scale: Scale, withdrawal: Percent) {
  entries = staying.entry_list()

  require entries.size == 2, entries[0].key == 0, entries[1].key == 1
  require 1_000_000 * entries[0].value.value() == withdrawal.units * scale.whole.value()
  require 1_000_000 * entries[1].value.value()
    == (1_000_000 - withdrawal.units) * scale.whole.value()

  claim bounds_stayers(staying, scale, withdrawal, 1)

  prove every crowd: Crowd {
    if crowd.withdrawal == withdrawal {
      crowd.stake(entries, 0) <= scale.whole.value() * crowd.worth(1, 0)
    }
  } by {
    leaves = crowd.worth(0, 0)
    stays = crowd.worth(0, 1)
    prove crowd.worth(1, 0)
      == exact.mean(withdrawal.units, leaves, 1_000_000 - withdrawal.units, stays)
    exact.weighted_mean(
      scale.whole.value(),
      withdrawal,
      entries[0].value.value(),
      leaves,
      entries[1].value.value(),
      stays,
    )
  }
}

proof fn crowds_join(
  first: Weights<Size>,
  second: Weights<Size>,
  products: Map<Size, Nat>,
  both: Weights<Size>,
  scale: Scale,
  withdrawal: Percent,
  m: Int,
  n: Int,
) {
  whole = scale.whole.value()

  require n >= 0
  require bounds_stayers(first, scale, withdrawal, m), bounds_stayers(second, scale, withdrawal, n)
  require every crowd: Crowd {
    crowd.stake(products.entry_list(), 0)
      == crowd.joint_stake(first.entry_list(), second.entry_list())
  }

  require weights.is_rounded_from(both.entry_list(), products.entry_list(), whole)

  claim bounds_stayers(both, scale, withdrawal, m + n)

  prove every crowd: Crowd {
    if crowd.withdrawal == withdrawal {
      crowd.stake(both.entry_list(), 0) <= whole * crowd.worth(m + n, 0)
    }
  } by {
    larger = Crowd { ..crowd, undecided: crowd.undecided + n }
    weights.rounding_adds_nothing(
      both.entry_list(),
      products.entry_list(),
      whole,
      count => crowd.worth(0, count),
    )
    prove every entry in first.entry_list() {
      crowd.stake(second.entry_list(), entry.key) <= whole * larger.worth(0, entry.key)
    } by {
      with_others_staying(second, scale, n, crowd, entry.key)
    }

    prove every entry in first.entry_list() {
      crowd.paired(entry.key, entry.value, second.entry_list())
        == entry.value.value() * crowd.stake(second.entry_list(), entry.key)
    } by {
      paired_is_a_product(crowd, entry.key, entry.value, second.entry_list())
    }

    weights.total_at_most(
      first.entry_list(),
      count => crowd.stake(second.entry_list(), count),
      whole,
      count => larger.worth(0, count),
    )
    prove crowd.joint_stake(first.entry_list(), second.entry_list())
      <= whole * larger.stake(first.entry_list(), 0)
    with_others_staying(first, scale, m, larger, 0)
  }
}

pub proof fn with_others_staying(
  staying: Weights<Size>,
  scale: Scale,
  size: Int,
  crowd: Crowd,
  others: Int,
) {
  require bounds_stayers(staying, scale, crowd.withdrawal, size)
  claim crowd.stake(staying.entry_list(), others) <= scale.whole.value() * crowd.worth(size, others)

  moved = Crowd { ..crowd, staying: crowd.staying + others }
  prove moved.stake(staying.entry_list(), 0) == crowd.stake(staying.entry_list(), others)
}

proof fn stakes_after_adding(
  after: [MapEntry<Size, Nat>],
  before: [MapEntry<Size, Nat>],
  count: Size,
  amount: Int,
) {
  require weights.is_added_to(after, before, count, amount)
  claim every crowd: Crowd {
    crowd.stake(after, 0) == crowd.stake(before, 0) + amount * crowd.worth(0, count)
  } by {
    weights.total_after_adding(after, before, count, amount, key => crowd.worth(0, key))
  }
}

// The two ways that things could go once a crowd has answered, and a bet on how they end.
spec data Sequels { all_decline: Future, one_accepts: Future, bet: Bet }

spec fn Sequels.stake(self, answer: Answer) -> Int {
  answer.all_decline.value() * @all_decline.worth(@bet)
    + answer.one_accepts.value() * @one_accepts.worth(@bet)
}

spec fn Sequels.worth(self, decline: Percent, size: Int) -> Int {
  exact.asking(size, decline, @all_decline, @one_accepts).worth(@bet)
}

// True if no bet gains by using this answer in place of `size` people's own.
pub spec fn bounds_answer(answer: Answer, scale: Scale, decline: Percent, size: Int) -> Bool {
  opaque

  every sequels: Sequels {
    sequels.stake(answer) <= scale.whole.value() * sequels.worth(decline, size)
  }
}

pub spec fn Answers.are_for(self, scale: Scale, decline: Percent) -> Bool {
  every size, answer in @by_size { bounds_answer(answer, scale, decline, size) }
}

pub proof fn answer_adds_nothing(
  answer: Answer,
  scale: Scale,
  decline: Percent,
  size: Int,
  all_decline: Future,
  one_accepts: Future,
  bet: Bet,
) {
  require bounds_answer(answer, scale, decline, size)
  claim answer.all_decline.value() * all_decline.worth(bet)
      + answer.one_accepts.value() * one_accepts.worth(bet)
    <= scale.whole.value() * exact.asking(size, decline, all_decline, one_accepts).worth(bet)

  sequels = Sequels { all_decline, one_accepts, bet }
  prove sequels.stake(answer) <= scale.whole.value() * sequels.worth(decline, size)
}

proof fn nobody_answers(answer: Answer, scale: Scale, decline: Percent) {
  require answer.all_decline.value() == scale.whole.value(), answer.one_accepts.value() == 0
  claim bounds_answer(answer, scale, decline, 0)
}

proof fn one_more_answers(
  fewer: Answer,
  answer: Answer,
  declines: Weight,
  accepts: Weight,
  scale: Scale,
  decline: Percent,
  size: Int,
) {
  whole = scale.whole.value()
  reached = fewer.all_decline.value()
  last_accepts = answer.one_accepts.value() - fewer.one_accepts.value()

  require size >= 0, bounds_answer(fewer, scale, decline, size)
  require 1_000_000 * declines.value() == decline.units * whole
  require 1_000_000 * accepts.value() == (1_000_000 - decline.units) * whole
  require whole * answer.all_decline.value() <= reached * declines.value()
  require whole * last_accepts <= reached * accepts.value()

  claim bounds_answer(answer, scale, decline, size + 1)

  weights.share_of(answer.all_decline.value(), reached, declines.value(), decline.units, whole)
  weights.share_of(last_accepts, reached, accepts.value(), 1_000_000 - decline.units, whole)
  prove every sequels: Sequels {
    sequels.stake(answer) <= whole * sequels.worth(decline, size + 1)
  } by {
    Sequels { all_decline, one_accepts, bet } = sequels
    last = exact.by_chance(decline, all_decline, one_accepts)
    asked_in_two_parts(size, 1, decline, all_decline, one_accepts)
    answer_adds_nothing(fewer, scale, decline, size, last, one_accepts, bet)
    exact.weighted_mean(
      reached,
      decline,
      answer.all_decline.value(),
      all_decline.worth(bet),
      last_accepts,
      one_accepts.worth(bet),
    )
  }
}

proof fn more_make_no_difference(
  answer: Answer,
  scale: Scale,
  decline: Percent,
  size: Int,
  larger: Int,
) {
  require 0 <= size <= larger, answer.all_decline.value() == 0
  claim if bounds_answer(answer, scale, decline, size) {
    bounds_answer(answer, scale, decline, larger)
  }

  if not bounds_answer(answer, scale, decline, size) { return }
  prove every sequels: Sequels {
    sequels.stake(answer) <= scale.whole.value() * sequels.worth(decline, larger)
  } by {
    Sequels { all_decline, one_accepts, bet } = sequels
    others = exact.asking(larger - size, decline, all_decline, one_accepts)
    asked_in_two_parts(size, larger - size, decline, all_decline, one_accepts)
    answer_adds_nothing(answer, scale, decline, size, others, one_accepts, bet)
  }
}

proof fn asked_in_two_parts(
  front: Int,
  back: Int,
  decline: Percent,
  all_decline: Future,
  accepted: Future,
) {
  require front >= 0, back >= 0
  claim exact.asking(front + back, decline, all_decline, accepted)
    == exact.asking(front, decline, exact.asking(back, decline, all_decline, accepted), accepted)

  if front > 0 {
    asked_in_two_parts(front - 1, back, decline, all_decline, accepted)
  }
}
