// What a crowd does, when each person in it decides independently.
part proofs/crowd

import big { Nat }
import ./exact { Bet, Future, Plan }
import ./odds { Percent }
import ./weights { Scale, Tally, Weight, Weights }

// For a crowd of each of these sizes, returns the chance of each number of people staying on the
// list for another month.
pub fn stayers(scale: Scale, withdrawal: Percent, sizes: Set<Size>) -> Map<Size, Weights<Size>> {
  claim every size, staying in result { bounds_stayers(staying, scale, withdrawal, size) }

  var by_size = Map<Size, Weights<Size>>()
  var last_size = 0, staying = stayers_among(scale, withdrawal, 0)
  for size in sizes.keys().sorted() {
    invariant bounds_stayers(staying, scale, withdrawal, last_size)

    // The sizes are close together, so it's quickest to add a few people to the last crowd.
    staying = combine(scale, staying, stayers_among(scale, withdrawal, size - last_size))
    by_size[size] = staying
    last_size = size
  }

  by_size
}

fn stayers_among(scale: Scale, withdrawal: Percent, size: Size) -> Weights<Size> {
  claim bounds_stayers(result, scale, withdrawal, size) by {
    if size == 1 { one_may_stay(result, scale, withdrawal) }
  }

  if size == 0 { return Map.of_pairs([(0, scale.weight(100))]) }
  if size == 1 {
    return Map.of_pairs([(0, scale.weight(withdrawal)), (1, scale.weight(100 - withdrawal))])
  }

  half = stayers_among(scale, withdrawal, size / 2)
  combine(scale, combine(scale, half, half), stayers_among(scale, withdrawal, size % 2))
}

// Returns the chance of each sum of two independent counts.
fn combine(scale: Scale, first: Weights<Size>, second: Weights<Size>) -> Weights<Size> {
  claim every withdrawal: Percent, m: Size, n: Size {
    if bounds_stayers(first, scale, withdrawal, m)
        and bounds_stayers(second, scale, withdrawal, n) {
      bounds_stayers(result, scale, withdrawal, m + n)
    }
  }

  var sums = Tally<Size>()
  for a, a_weight in first {
    invariant every crowd: Crowd {
      crowd.stake(sums.products.entry_list(), 0)
          + crowd.joint_stake(_rest.entry_list(), second.entry_list())
        == crowd.joint_stake(first.entry_list(), second.entry_list())
    }

    spec before = sums.products.entry_list()
    for b, b_weight in second {
      invariant every crowd: Crowd {
        crowd.stake(sums.products.entry_list(), 0) + crowd.paired(a, a_weight, _rest.entry_list())
          == crowd.stake(before, 0) + crowd.paired(a, a_weight, second.entry_list())
      }

      spec so_far = sums.products.entry_list()
      sums.add(a + b, a_weight, b_weight)
      proof stakes_after_adding(
        sums.products.entry_list(),
        so_far,
        a + b,
        a_weight.value() * b_weight.value(),
      )
    }
  }

  both = sums.weights(scale)
  prove every withdrawal: Percent, m: Size, n: Size {
    if bounds_stayers(first, scale, withdrawal, m)
        and bounds_stayers(second, scale, withdrawal, n) {
      bounds_stayers(both, scale, withdrawal, m + n)
    }
  } by {
    crowds_join(first, second, sums.products, both, scale, withdrawal, m, n)
  }

  both
}

// How a crowd answers when a home is offered to each of them in turn. Neither chance may be worked
// out as the rest of the other, since that would round it up.
pub data Answer { all_decline: Weight, one_accepts: Weight }

pub type Answers { by_size: List<Answer> } where by_size.size > 0

// Works out the answers of crowds of up to `largest` people.
pub fn Answers.new(scale: Scale, decline: Percent, largest: Size) -> Answers {
  claim result.are_for(scale, decline)

  declines = scale.weight(decline)
  accepts = scale.weight(100 - decline)
  var answer = Answer { all_decline: scale.whole, one_accepts: Nat.zero() }
  var by_size: List<Answer> = [answer]
  proof nobody_answers(answer, scale, decline)
  while by_size.size <= largest and not answer.all_decline.is_zero() {
    // Each answer so far is within the exact chances for a crowd of its size.
    invariant every size, each in by_size { bounds_answer(each, scale, decline, size) }

    spec fewer = answer
    answer = Answer {
      all_decline: scale.both(answer.all_decline, declines),
      one_accepts: answer.one_accepts.add(scale.both(answer.all_decline, accepts)),
    }

    proof one_more_answers(fewer, answer, declines, accepts, scale, decline, by_size.size - 1)
    by_size.push(answer)
  }

  Answers { by_size }
}

pub fn Answers.of_crowd(self, size: Size) -> read Answer {
  claim every scale: Scale, decline: Percent {
    if @are_for(scale, decline) { bounds_answer(result, scale, decline, size) }
  } by {
    if size >= @by_size.size {
      more_make_no_difference(result, scale, decline, @by_size.size - 1, size)
    }
  }

  if size < @by_size.size { return @by_size[size] }

  // Once the chance that all decline has rounded down to nothing, more people make no difference.
  last = @by_size[@by_size.size - 1]
  if not last.all_decline.is_zero() { panic("the crowd is larger than was planned for") }
  last
}
