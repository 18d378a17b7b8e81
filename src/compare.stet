// Compares the lists that a household could choose. Each answer is a list of indexes into `curves`,
// since there may be a tie.
import ./curve { Confidence, Curve }

// True if each index is one of a list's, and they're in order with none twice.
pub spec fn is_selection(indexes: [Int], size: Int) -> Bool {
  every at, index in indexes { 0 <= index < size and (at == 0 or indexes[at - 1] < index) }
}

// Returns the lists that reach the confidence soonest, which is none of them if none reaches it.
pub fn quickest(curves: [Curve], confidence: Confidence) -> List<Int> {
  claim is_selection(result, curves.size)

  // A list is named just when it reaches the confidence and no other list does so sooner.
  claim every at, own in curves {
    result.has(at)
      == (own.month_reaching(confidence) is some(month) and every other in curves {
        if other.month_reaching(confidence) is some(other_month) { month <= other_month }
      })
  }

  claim result.is_empty() == every each in curves { each.month_reaching(confidence) is none }

  soonest = curves.filter_map(each => each.month_reaching(confidence)).min() else return []
  indexes_where(curves, each => each.month_reaching(confidence) == soonest)
}

// Returns the lists with the best chance of an offer by a month.
pub fn likeliest(curves: [Curve], month: Int) -> List<Int> {
  claim is_selection(result, curves.size)
  claim every at, own in curves {
    result.has(at) == every other in curves { other.chances[month - 1] <= own.chances[month - 1] }
  }

  indexes_where(curves, own => curves.all(other => other.by_month(month) <= own.by_month(month)))
}

// Returns the lists that have a better chance than all of the leaders in some month.
pub fn sometimes_better(curves: [Curve], leaders: [Int]) -> List<Int> {
  claim is_selection(result, curves.size)
  claim every at, own in curves { result.has(at) == leads_in_some_month(own, curves, leaders) }

  indexes_where(curves, own => ever_beats(own, curves, leaders))
}

pub spec fn leads_in_some_month(own: Curve, curves: [Curve], leaders: [Int]) -> Bool {
  opaque

  any at, chance in own.chances {
    every leader in leaders {
      curves.get(leader)?.chances.get(at) is some(theirs) and theirs < chance
    }
  }
}

fn ever_beats(own: Curve, curves: [Curve], leaders: [Int]) -> Bool {
  claim result == leads_in_some_month(own, curves, leaders)

  any at, chance in own.chances { leaders.all(leader => curves[leader].chances[at] < chance) }
}

fn indexes_where(curves: [Curve], is_wanted: fn(Curve) -> Bool) -> List<Int> {
  List.filled_by(curves.size, at => at).filter(at => is_wanted(curves[at]))
}
