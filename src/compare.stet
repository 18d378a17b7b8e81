// Compares the lists that a household could choose. Each answer is a list of indexes into `curves`,
// since there may be a tie.
import ./curve { Confidence, Curve }

// Returns the lists that reach the confidence soonest, which is none of them if none reaches it.
pub fn quickest(curves: [Curve], confidence: Confidence) -> List<Int> {
  // A list is named just when it reaches the confidence and no other list does so sooner.
  claim every at, own in curves {
    result.has(at)
      == (own.month_reaching(confidence) is some(month) and every other in curves {
        if other.month_reaching(confidence) is some(other_month) { month <= other_month }
      })
  }

  soonest = curves.filter_map(each => each.month_reaching(confidence)).min() else return []
  indexes_where(curves, each => each.month_reaching(confidence) == soonest)
}

// Returns the lists with the best chance of an offer by a month.
pub fn likeliest(curves: [Curve], month: Int) -> List<Int> {
  claim every at, own in curves {
    result.has(at) == every other in curves { other.chances[month - 1] <= own.chances[month - 1] }
  }

  indexes_where(curves, own => curves.all(other => other.by_month(month) <= own.by_month(month)))
}

// Returns the lists that have a better chance than all of the leaders in some month.
pub fn sometimes_better(curves: [Curve], leaders: [Int]) -> List<Int> {
  indexes_where(curves, own => {
    any month in 1..=own.horizon() {
      leaders.all(leader => curves[leader].by_month(month) < own.by_month(month))
    }
  })
}

fn indexes_where(curves: [Curve], is_wanted: fn(Curve) -> Bool) -> List<Int> {
  List.filled_by(curves.size, at => at).filter(at => is_wanted(curves[at]))
}
