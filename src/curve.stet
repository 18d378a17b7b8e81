// The chance of an offer by each month, and the dates that may honestly be read from it.

// A percentage, rounded down to one place.
pub type Tenths = Decimal(1)
pub type Chance = Tenths where 0 <= it <= 100

// It has no more places than a Chance, so a Chance reaches it just when the exact chance does.
pub type Confidence = Tenths where 0 < it <= 100

// The coming month is month 1, and the last one is the horizon.
pub type Curve { pub readonly chances: List<Chance> }
  claim @chances.size > 0
  // The chance of having had an offer never falls.
  claim every at in 1..@chances.size { @chances[at - 1] <= @chances[at] }

pub fn Curve.new(take chances: List<Chance>) -> Curve {
  proved require chances.size > 0
  proved require every at in 1..chances.size { chances[at - 1] <= chances[at] }

  Curve { chances }
}

pub fn Curve.horizon(self) -> Size { @chances.size }

pub fn Curve.by_month(self, month: Int) -> Chance { @chances[month - 1] }

pub fn Curve.by_horizon(self) -> Chance {
  claim result == @chances.last()

  @by_month(@horizon())
}

pub fn Curve.month_reaching(self, target: Confidence) -> Int? {
  claim (result is none) == every chance in @chances { chance < target }
  claim if result is some(month) {
    1 <= month <= @chances.size
      and @chances[month - 1] >= target
      and every chance in @chances[..month - 1] { chance < target }
  }

  at = try @chances.find_where(chance => chance >= target)
  at + 1
}

// A range starts when an offer stops being a long shot.
pub const long_shot: Confidence = 10

pub data Range { first: Int, last: Int }

// Returns the months in which to expect an offer, or none if there's no date to give.
pub fn Curve.range(self, confidence: Confidence) -> Range? {
  // There's no date just when the confidence isn't reached within the horizon.
  claim (result is none) == every chance in @chances { chance < confidence }

  // The range ends at the first month that reaches it.
  claim if result is some(range) {
    1 <= range.first <= range.last <= @chances.size
      and @chances[range.last - 1] >= confidence
      and every chance in @chances[..range.last - 1] { chance < confidence }
  }

  // An offer before the range has less than one chance in ten.
  claim if result is some(range) {
    every chance in @chances[..range.first - 1] { chance < 10 }
  }

  // It starts no sooner than that, unless the confidence is lower still.
  claim if result is some(range) {
    @chances[range.first - 1] >= 10 or (confidence < 10 and range.first == range.last)
  }

  last = try @month_reaching(confidence)
  first = @month_reaching(min(long_shot, confidence)) else panic("a higher chance was reached")
  Range { first, last }
}

// Returns the first month with an even chance or better, or none if there's no date to give.
pub fn Curve.even_chance_month(self, confidence: Confidence) -> Int? {
  // There's no date just when 50%, or the confidence, isn't reached within the horizon.
  claim (result is none)
    == (@chances.all(chance => chance < 50) or @chances.all(chance => chance < confidence))

  claim if result is some(month) {
    1 <= month <= @chances.size
      and @chances[month - 1] >= 50
      and every chance in @chances[..month - 1] { chance < 50 }
  }

  if @month_reaching(confidence) is none { return none }
  @month_reaching(50)
}
