// The two ways to bound the chance of an offer, in thousandths, as the months are played out.
part proofs/bounds

import big { Nat }
import ./exact { Bet }
import ./housing { HousingList }
import ./outlook { Outlook }
import ./weights { Scale, Weight }
import ./worst_case { WorstCase }

// The outlook after some months, and the chance of an offer in them. It gives both bounds.
pub type OutlookBounds { outlook: Outlook, offered: Weight, pub readonly months: Size }

pub fn OutlookBounds.new(list: HousingList, scale: Scale) -> OutlookBounds {
  claim result.is_sound(list) and result.months == 0

  OutlookBounds { outlook: Outlook(list, scale), offered: Nat.zero(), months: 0 }
}

// Plays out one more month.
pub fn OutlookBounds.advance(edit self, list: HousingList) {
  proved require @is_sound(list)
  claim @is_sound(list) and @months == old @months + 1
  claim every bound: Int {
    if (old self).has_reached(bound) { @has_reached(bound) }
  }

  @months += 1
  @offered = @offered.add(@outlook.advance(list, @months))
}

pub fn OutlookBounds.at_least(self) -> Int {
  claim @has_reached(result) and not @has_reached(result + 1)

  thousandths(@offered, @outlook.scale.whole)
}

// This takes it that an offer isn't certain.
pub fn OutlookBounds.at_most(self) -> Int {
  claim result == 999 or @rules_out(result + 1)

  whole = @outlook.scale.whole
  rest = whole.checked_sub(@outlook.still_waiting()) else panic("the chances add up to over 100%")
  min(thousandths(rest, whole), 999)
}

// The worst case after some months, and the chance of an offer in them. It gives a lower bound,
// for that month and any later one.
pub type WorstBound { worst: WorstCase, offered: Weight, pub readonly months: Size }

// The worst case settles a round chance only if it hasn't rounded anything, and each month's odds
// add a few places. They cost it far less than they would the outlook, so it gets a finer scale.
pub fn WorstBound.new(list: HousingList, outlook_scale: Scale) -> WorstBound {
  claim result.is_sound(list) and result.months == 0

  fine = Scale(8 * outlook_scale.places)
  WorstBound { worst: WorstCase(list, fine), offered: Nat.zero(), months: 0 }
}

// Plays out the months that are left, up to the last.
pub fn WorstBound.catch_up(edit self, list: HousingList, last: Size) {
  proved require @months <= last, @is_sound(list)
  claim @is_sound(list) and @months == last
  claim every bound: Int {
    if (old self).has_reached(bound) { @has_reached(bound) }
  }

  while @months < last {
    // It stays a lower bound, a month at a time.
    invariant @is_sound(list)

    @months += 1
    @offered = @offered.add(@worst.advance(list, @months))
  }
}

pub fn WorstBound.at_least(self) -> Int {
  claim @has_reached(result) and not @has_reached(result + 1)

  thousandths(@offered, @worst.scale.whole)
}

fn thousandths(part: Weight, whole: Weight) -> Int {
  claim result * whole.value() <= 1000 * part.value() < (result + 1) * whole.value()

  division = part.mul(Nat.from_u64(1000)).div_rem(whole) else panic("the whole isn't zero")
  Int(division.quotient.to_u64() else panic("a part is at most the whole"))
}
