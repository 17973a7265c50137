// Which dishes still fit a senior's week. Days only affect each other through the salt limit, so a
// week can be finished just when it fits with the lightest dish on every day that's left.
import ../share/food { Dish, Grams, Menu, SaltLimit }
import ../share/needs { Needs, allowed }
import ../share/weeks { Day, every_day }

// The id of the dish that's been picked for each day.
pub type Picks = [Text?; 7]

pub const no_picks: Picks = [none, none, none, none, none, none, none]

// `dishes` has only those with nothing that she excludes.
pub type Plan {
  pub readonly dishes: List<Dish>,
  pub readonly limit: SaltLimit,
  pub readonly picks: Picks,
}

pub fn Plan.new(needs: Needs, menu: Menu, picks: Picks) -> Plan {
  claim result.is_for(needs, menu) and result.picks == picks

  Plan { dishes: allowed(needs, menu.dishes), limit: needs.diet.salt_limit, picks }
}

pub spec fn Plan.is_for(self, needs: Needs, menu: Menu) -> Bool {
  @limit == needs.diet.salt_limit
    and allowed(needs, menu.dishes) returns _
    and identical(@dishes, allowed(needs, menu.dishes))
}

pub fn Plan.with_pick(self, day: Day, id: Text?) -> Plan {
  claim every other in 0..7 {
    result.picks[other] == (if other == day { id } else { @picks[other] })
  }

  var changed = copy self
  changed.picks[day] = id
  changed
}

// The dishes that she could pick for this day, keeping her picks for the others.
pub fn Plan.offers(self, day: Day) -> List<Dish> {
  @dishes.filter(dish => dish.day == day and @with_pick(day, dish.id).can_finish())
}

pub fn Plan.can_finish(self) -> Bool {
  @lightest_week() is some(dinners) and salt_in(dinners) <= @limit
}

pub fn Plan.is_finished(self) -> Bool { @picks.all(pick => pick is not none) and @can_finish() }

// The least salty week that keeps her picks, or none if some day has nothing for her.
pub fn Plan.lightest_week(self) -> List<Dish>? {
  claim (result is none) == (any day in 0..7 { @lightest(day) is none })
  claim if result is some(week) {
    week.size == 7 and every day in 0..7 { @lightest(day) == week[day] }
  }

  var dinners = List<Dish>()
  for day in 0..7 {
    invariant dinners.size == day
      and every earlier in 0..day { @lightest(earlier) == dinners[earlier] }

    dinners.push(try @lightest(day))
  }

  dinners
}

// Her pick for the day, or else the least salty dish that she could pick.
pub fn Plan.lightest(self, day: Day) -> Dish? {
  candidates =
    @dishes.filter(dish => dish.day == day and (@picks[day] is none or @picks[day] == dish.id))
  candidates.min_by(dish => dish.recipe.salt.units)
}

// Takes back the picks that a change to her diet or the menu has spoiled. If there's too much salt,
// those that save the most go first, so that she has the fewest days to choose again.
pub fn Plan.repaired(self) -> Plan {
  claim if @can_finish() { result == self }
  claim identical(result, Plan { ..self, picks: result.picks })
  claim every day in 0..7 {
    result.picks[day] is none or result.picks[day] == @picks[day]
  }

  claim if (Plan { ..self, picks: no_picks }).can_finish() { result.can_finish() }

  if @can_finish() { return self }
  var kept = copy self
  for day in every_day {
    if @lightest(day) is none { kept.picks[day] = none }
  }

  blank = Plan { ..self, picks: no_picks }
  if not blank.can_finish() { return kept }
  for day in every_day.sorted_by(it => blank.least_salt(it) - @least_salt(it)) {
    if kept.can_finish() { return kept }
    kept.picks[day] = none
  }

  blank
}

pub fn Plan.least_salt(self, day: Day) -> Grams { @lightest(day)?.recipe.salt else 0 }

pub fn salt_in(dinners: [Dish]) -> Grams {
  Grams.units(dinners.sum(dish => dish.recipe.salt.units))
}
