// Works out who is ahead of the household, today and in each later month.
part of housing

// The number of people ahead of the household, in groups from the front of the queue. It never
// passes the first group. Each promotion that's still to come has a group of the people that it
// will pass, and the next promotion's is last.
pub type Ahead = List<Size>

fn Promotion.overtakes(self, band: Rank, cohort: Cohort) -> Bool {
  match @passes {
    :nobody => false
    :lower_bands => band > @to
    :lower_bands_and_newcomers => band > @to or (band == @to and cohort is :newcomers)
  }
}

fn HousingList.group_of(self, band: Rank, cohort: Cohort) -> Size {
  claim result == rules.group_of(@promotions, band, cohort)

  // Someone's group stays ahead until the month when a promotion passes them, and no longer.
  claim every month: Int {
    (result >= @groups_in(month)) == any promotion in @promotions {
      promotion.after_months < month and rules.overtakes(promotion, band, cohort)
    }
  }

  passed_by = @promotions.find_where(promotion => promotion.overtakes(band, cohort)) else return 0
  @promotions.size - passed_by
}

pub fn HousingList.ahead_today(self) -> Ahead {
  // Everyone in a more urgent band is counted, and so is everyone earlier in the household's own.
  claim result.sum() == @bands[..@band].sum(band => band.waiting) + @position - 1

  // Each of them is counted in their own group.
  claim result.size == @promotions.size + 1
  claim every group, people in result { people == rules.ahead_in(self, group) }

  var ahead = List<Size>.filled(@promotions.size + 1, 0)
  for rank in 0..@band {
    invariant every group, people in ahead { people == rules.waiting_above(self, rank, group) }

    ahead[@group_of(rank, :waiting)] += @bands[rank].waiting
  }

  ahead[@group_of(@band, :waiting)] += @position - 1
  ahead
}

// Returns the list with just the promotions that have started by a month.
pub fn HousingList.promoted_by(self, month: Int) -> HousingList {
  started =
    @promotions.find_where(promotion => promotion.after_months >= month) else @promotions.size
  HousingList { ..self, promotions: @promotions[..started] }
}

// Returns how many groups are still ahead in a month. The coming month is month 1.
pub fn HousingList.groups_in(self, month: Int) -> Size {
  claim result == rules.groups_in(self, month)

  1 + @promotions.count(promotion => promotion.after_months >= month)
}

fn HousingList.band_in(self, month: Int) -> Rank {
  @promotions.last_where(promotion => promotion.after_months < month)?.to else @band
}

// The people who may join one band in a month, and the group of `Ahead` that they'd be in.
pub data Arrivals { band: Rank, group: Size, odds: Odds }

// Returns the arrivals that go ahead of the household in a month.
pub fn HousingList.arrivals_ahead(self, month: Int) -> List<Arrivals> {
  // Nobody goes ahead by joining the household's band or a lower one, even after a promotion.
  claim every arrivals in result {
    arrivals.band < @band and every promotion in @promotions {
      if promotion.after_months < month { arrivals.band < promotion.to }
    }
  }

  // No band that's more urgent than all of those is left out.
  claim result.size == @band or any promotion in @promotions {
    promotion.after_months < month and result.size == promotion.to
  }

  claim every rank, arrivals in result {
    arrivals.band == rank and arrivals.odds == rules.arrivals_in(self, rank, month)
  }

  // They join the group that they belong to, which the household hasn't passed yet.
  claim every arrivals in result {
    arrivals.group == rules.group_of(@promotions, arrivals.band, :newcomers)
      and arrivals.group < @groups_in(month)
  }

  List.filled_by(@band_in(month), band => {
    Arrivals { band, group: @group_of(band, :newcomers), odds: @arrivals_in(band, month) }
  })
}
