// The chance of an offer by each month, and the dates that may honestly be read from it.

// A percentage, rounded down to one place.
pub type Tenths = Decimal(1)
pub type Chance = Tenths where 0 <= it <= 100

// It has no more places than a Chance, so a Chance reaches it just when the exact chance does.
pub type Confidence = Tenths where 0 < it <= 100

// The coming month is month 1, and the last one is the horizon.
pub type Curve { pub readonly chances: List<Chance> }
  claim @chances.size > 0
  // The chance of having had an offer never falls.
  claim every at in 1..@chances.size { @chances[at - 1] <= @chances[at] }

pub fn Curve.new(take chances: List<Chance>) -> Curve {
  proved require chances.size > 0
  proved require every at in 1..chances.size { chances[at - 1] <= chances[at] }

  Curve { chances }
}

pub fn Curve.horizon(self) -> Size { @chances.size }

pub fn Curve.by_month(self, month: Int) -> Chance { @chances[month - 1] }

pub fn Curve.by_horizon(self) -> Chance {
  claim result == @chances.last()

  @by_month(@horizon())
}

// True if the chance gets as high as a target within the horizon.
pub spec fn Curve.reaches(self, target: Confidence) -> Bool {
  any chance in @chances { chance >= target }
}

// True if a month is the first in which it does.
pub spec fn Curve.first_reaches(self, target: Confidence, month: Int) -> Bool {
  1 <= month <= @chances.size
    and @chances[month - 1] >= target
    and every chance in @chances[..month - 1] { chance < target }
}

pub fn Curve.month_reaching(self, target: Confidence) -> Int? {
  claim (result is none) == not @reaches(target)
  claim if result is some(month) { @first_reaches(target, month) }

  at = try @chances.find_where(chance => chance >= target)
  at + 1
}

// A range starts when an offer stops being a long shot.
pub const long_shot: Confidence = 10

pub data Range { first: Int, last: Int }

// Returns the months in which to expect an offer, or none if there's no date to give.
pub fn Curve.range(self, confidence: Confidence) -> Range? {
  // There's no date just when the confidence isn't reached within the horizon.
  claim (result is none) == not @reaches(confidence)

  // The range ends at the first month that reaches it.
  claim if result is some(range) {
    1 <= range.first <= range.last and @first_reaches(confidence, range.last)
  }

  // An offer before the range has less than one chance in ten.
  claim if result is some(range) {
    every chance in @chances[..range.first - 1] { chance < 10 }
  }

  // It starts no sooner than that, unless the confidence is lower still.
  claim if result is some(range) {
    @chances[range.first - 1] >= 10 or (confidence < 10 and range.first == range.last)
  }

  last = try @month_reaching(confidence)
  first = @month_reaching(min(long_shot, confidence)) else panic("a higher chance was reached")
  Range { first, last }
}

// What may be said of when an offer becomes as likely as not.
pub type EvenChance =
  | by_month(Int)
  | reached_without_date  // The confidence isn't reached, so no date for an offer may be given.
  | not_reached

pub fn Curve.even_chance(self, confidence: Confidence) -> EvenChance {
  claim match result {
    :by_month(month) => @reaches(confidence) and @first_reaches(50, month)
    :reached_without_date => @reaches(50) and not @reaches(confidence)
    :not_reached => not @reaches(50)
  }

  month = @month_reaching(50) else return :not_reached
  if @month_reaching(confidence) is none { :reached_without_date } else { :by_month(month) }
}
