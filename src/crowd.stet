// What a crowd does, when each person in it decides independently.
import big { Nat }
import ./odds { Percent }
import ./weights { Scale, Tally, Weight, Weights }

// For a crowd of each of these sizes, returns the chance of each number of people staying on the
// list for another month.
pub fn stayers(scale: Scale, withdrawal: Percent, sizes: Set<Size>) -> Map<Size, Weights<Size>> {
  var by_size = Map<Size, Weights<Size>>()
  var last_size = 0, staying = stayers_among(scale, withdrawal, 0)
  for size in sizes.keys().sorted() {
    // The sizes are close together, so it's quickest to add a few people to the last crowd.
    staying = combine(scale, staying, stayers_among(scale, withdrawal, size - last_size))
    by_size[size] = staying
    last_size = size
  }

  by_size
}

fn stayers_among(scale: Scale, withdrawal: Percent, size: Size) -> Weights<Size> {
  if size == 0 { return Map.of_pairs([(0, scale.weight(100))]) }
  if size == 1 {
    return Map.of_pairs([(0, scale.weight(withdrawal)), (1, scale.weight(100 - withdrawal))])
  }

  half = stayers_among(scale, withdrawal, size / 2)
  combine(scale, combine(scale, half, half), stayers_among(scale, withdrawal, size % 2))
}

// Returns the chance of each sum of two independent counts.
fn combine(scale: Scale, first: Weights<Size>, second: Weights<Size>) -> Weights<Size> {
  var sums = Tally<Size>()
  for a, a_weight in first {
    for b, b_weight in second { sums.add(a + b, a_weight, b_weight) }
  }

  sums.weights(scale)
}

// How a crowd answers when a home is offered to each of them in turn. Neither chance may be worked
// out as the rest of the other, since that would round it up.
pub data Answer { all_decline: Weight, one_accepts: Weight }

pub type Answers { by_size: List<Answer> } where by_size.size > 0

// Works out the answers of crowds of up to `largest` people.
pub fn Answers.new(scale: Scale, decline: Percent, largest: Size) -> Answers {
  declines = scale.weight(decline)
  accepts = scale.weight(100 - decline)
  var answer = Answer { all_decline: scale.whole, one_accepts: Nat.zero() }
  var by_size: List<Answer> = [answer]
  while by_size.size <= largest and not answer.all_decline.is_zero() {
    answer = Answer {
      all_decline: scale.both(answer.all_decline, declines),
      one_accepts: answer.one_accepts.add(scale.both(answer.all_decline, accepts)),
    }

    by_size.push(answer)
  }

  Answers { by_size }
}

pub fn Answers.of_crowd(self, size: Size) -> read Answer {
  if size < @by_size.size { return @by_size[size] }

  // Once the chance that all decline has rounded down to nothing, more people make no difference.
  last = @by_size[@by_size.size - 1]
  if not last.all_decline.is_zero() { panic("the crowd is larger than was planned for") }
  last
}
