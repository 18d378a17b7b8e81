// A slow, plain version of the forecast. It keeps every person on the list, including those behind
// the household, tries everything that each could do, and never rounds.
import big { Nat }
import /src/curve { Chance }
import /src/housing { HousingList, Promotion }
import /src/odds { Percent }
import ./dated

type Who = household | applicant | newcomer
data Person { band: Int, who: Who }

// One way that things could stand. The household leaves the queue when it gets an offer.
data World { queue: List<Person>, homes: Int = 0 }

type Worlds = Map<World, Nat>
type Branches = List<(World, Percent)>

fn branch(worlds: Worlds, step: fn(World) -> Branches) -> Worlds {
  var next = Map<World, Nat>()
  for world, weight in worlds {
    for (after, percent) in step(world) {
      if percent == 0 { continue }
      share = weight.mul(Nat.from_u64(u64(percent.units))).div_rem(Nat.from_u64(1_000_000))
        else panic("a million isn't zero")
      if not share.remainder.is_zero() { panic("the model has run out of places") }
      next[after] = share.quotient.add(next.get(after) else Nat.zero())
    }
  }

  next
}

fn World.household_at(self) -> Int? { @queue.find_where(person => person.who is :household) }

fn World.join(edit self, person: Person) {
  @queue.insert(@queue.count(other => other.band <= person.band), person)
}

fn World.without(self, at: Int) -> World {
  World { ..self, queue: @queue[..at] + @queue[at + 1..] }
}

fn World.promoted(self, promotion: Promotion) -> World {
  at = @household_at() else panic("the household is still waiting")
  household = Person { band: promotion.to, who: :household }
  var after = @without(at)
  match promotion.passes {
    :nobody => {
      for edit person in after.queue[..at] { person.band = min(person.band, promotion.to) }
      after.join(household)
    }
    :lower_bands => after.join(household)
    :lower_bands_and_newcomers => {
      after.join(household)
      after.queue.sort_by(person => (person.band, person.who is :newcomer))
    }
  }

  after
}

fn longest_queue(worlds: Worlds) -> Int { worlds.map((world, _) => world.queue.size).max() else 0 }

// Offers one home to each person in turn, in the worlds that have one.
fn let_a_home(worlds: Worlds, decline: Percent) -> Worlds {
  var done = Map<World, Nat>()
  for world, weight in worlds {
    var outcomes = Map.of_pairs([(world, weight)])
    if world.homes > 0 {
      for at in 0..world.queue.size {
        taken = World { ..world.without(at), homes: world.homes - 1 }
        outcomes = branch(outcomes, now => {
          if now != world { return [(now, 100)] }
          if world.queue[at].who is :household { return [(taken, 100)] }
          [(now, decline), (taken, 100 - decline)]
        })
      }
    }

    for after, share in outcomes { done[after] = share.add(done.get(after) else Nat.zero()) }
  }

  done
}

fn play_month(take worlds: Worlds, list: HousingList, month: Int) -> Worlds {
  for promotion in list.promotions {
    if promotion.after_months + 1 != month { continue }
    worlds = branch(worlds, world => [(world.promoted(promotion), 100)])
  }

  for at in reverse 0..longest_queue(worlds) {
    worlds = branch(worlds, world => {
      if at >= world.queue.size or world.household_at() == at { return [(world, 100)] }
      [(world.without(at), list.withdrawal), (world, 100 - list.withdrawal)]
    })
  }

  for rank, band in list.bands {
    worlds = branch(worlds, world => band.arrivals.outcomes.map(outcome => {
      var after = copy world
      for _ in 0..outcome.count { after.join(Person { band: rank, who: :newcomer }) }
      (after, outcome.percent)
    }))
  }

  // The month's homes are all added up before any is offered.
  for odds in [list.vacancies] + dated.extra_homes(list, month) {
    worlds = branch(worlds, world => odds.outcomes.map(outcome => {
      (World { ..world, homes: world.homes + outcome.count }, outcome.percent)
    }))
  }

  while worlds.any((world, _) => world.homes > 0) {
    worlds = let_a_home(worlds, list.decline)
    worlds.retain((world, _) => world.household_at() is not none)
  }

  worlds
}

pub fn chances(list: HousingList, horizon: Int) -> List<Chance> {
  var today = World { queue: [] }
  for rank, band in list.bands {
    for position in 1..=band.waiting {
      is_household = rank == list.band and position == list.position
      today.join(Person { band: rank, who: if is_household { :household } else { :applicant } })
    }
  }

  // Each draw takes up to six places. Four months of a small list have 42 withdrawals, 12 arrivals,
  // 12 lots of homes and 105 offers at most.
  whole = Nat.from_u64(10).pow(1100)
  var worlds = Map.of_pairs([(today, whole)]), by_month = List<Chance>()
  for month in 1..=horizon {
    worlds = play_month(worlds, dated.as_in(list, month), month)
    var offered = whole
    for _, weight in worlds {
      offered = offered.checked_sub(weight) else panic("over 100%")
    }

    tenths = offered.mul(Nat.from_u64(1000)).div_rem(whole) else panic("the whole isn't zero")
    by_month.push(Chance.units(Int(tenths.quotient.to_u64() else panic("over 100%"))))
  }

  by_month
}
