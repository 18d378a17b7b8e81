// Finds two changes that replace the same thing in the same month.
part of housing

// The things that a change can replace.
pub type Replaced = vacancies | withdrawal | decline | arrivals(Rank)

// Returns something that both changes replace in the same month, if there's anything.
pub fn Change.clash(self, other: Change) -> Replaced? {
  claim (result is not none) == rules.clashes(self, other)

  both_begun = max(@from, other.from)
  if not (@applies_in(both_begun) and other.applies_in(both_begun)) { return none }
  prove rules.applies_in(self, both_begun) and rules.applies_in(other, both_begun)
  if @vacancies is not none and other.vacancies is not none { return :vacancies }
  if @withdrawal is not none and other.withdrawal is not none { return :withdrawal }
  if @decline is not none and other.decline is not none { return :decline }
  for band, _ in @arrivals {
    if other.arrivals.has(band) { return :arrivals(band) }
  }

  none
}
