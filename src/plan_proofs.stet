// What a senior can rely on, proved for every diet, every menu and any picks so far.
import ../share/food { Dish, Menu }
import ../share/food_group { Checkers }
import ../share/needs { Needs, allowed }
import ../share/weeks { Day }
import ./fitting { fits }
import ./plan { Picks, Plan }
import ./state { Senior }

// The brief's workable week, which says nothing of how one is found. `allowed` has its own claims,
// that it gives just the menu's dishes with nothing excluded.
spec fn is_workable(needs: Needs, menu: Menu, dinners: [Dish]) -> Bool {
  dinners.size == 7
    and dinners.sum(dish => dish.recipe.salt.units) <= needs.diet.salt_limit.units
    and every day in 0..7 {
      dinners[day].day == day and allowed(needs, menu.dishes).has(dinners[day])
    }
}

spec fn keeps(picks: Picks, dinners: [Dish]) -> Bool {
  dinners.size == 7 and every day in 0..7 { picks[day] is none or picks[day] == dinners[day].id }
}

// A workable week that keeps her picks for all the other days.
spec fn finishes(needs: Needs, menu: Menu, picks: Picks, day: Day, dinners: [Dish]) -> Bool {
  is_workable(needs, menu, dinners) and every other in 0..7 {
    other == day or picks[other] is none or picks[other] == dinners[other].id
  }
}

// The next three rules together, for the call sheet to claim.
pub spec fn are_right_offers(
  offers: [Dish],
  needs: Needs,
  menu: Menu,
  picks: Picks,
  day: Day,
) -> Bool {
  opaque

  leave_a_way = every dish in offers {
    any dinners: List<Dish> {
      finishes(needs, menu, picks, day, dinners) and dinners[day].id == dish.id
    }
  }

  are_all = every dinners: List<Dish> {
    if finishes(needs, menu, picks, day, dinners) { offers.has(dinners[day]) }
  }

  leave_a_way
    and are_all
    and every dish in offers { dish.day == day and allowed(needs, menu.dishes).has(dish) }
}

pub proof fn an_offer_is_safe(needs: Needs, menu: Menu, week: Plan, day: Day, dish: Dish) {
  require week.is_for(needs, menu) and week.offers(day).has(dish)
  claim menu.dishes.has(dish) and dish.day == day and needs.are_met_by(dish)
}

pub proof fn an_offer_leaves_a_way_to_finish(
  needs: Needs,
  menu: Menu,
  week: Plan,
  day: Day,
  dish: Dish,
) {
  require week.is_for(needs, menu) and week.offers(day).has(dish)
  claim week.with_pick(day, dish.id).lightest_week() is some(dinners)
    and finishes(needs, menu, week.picks, day, dinners)
    and dinners[day].id == dish.id

  lightest_week_is_workable(needs, menu, week.with_pick(day, dish.id))
}

// Offering nothing would be safe too. This says that no dish is kept from her without a reason, and
// so that a call never reaches a day with nothing to offer.
pub proof fn every_workable_dish_is_offered(
  needs: Needs,
  menu: Menu,
  week: Plan,
  day: Day,
  dinners: [Dish],
) {
  require week.is_for(needs, menu) and finishes(needs, menu, week.picks, day, dinners)
  claim week.offers(day).has(dinners[day])

  any_workable_week_is_noticed(needs, menu, week.with_pick(day, dinners[day].id), dinners)
}

pub proof fn the_offers_are_right(needs: Needs, menu: Menu, week: Plan, day: Day) {
  require week.is_for(needs, menu)
  claim are_right_offers(week.offers(day), needs, menu, week.picks, day)

  prove every dish in week.offers(day) {
    any dinners: List<Dish> {
      finishes(needs, menu, week.picks, day, dinners) and dinners[day].id == dish.id
    }
  } by {
    an_offer_leaves_a_way_to_finish(needs, menu, week, day, dish)
  }

  prove every dinners: List<Dish> {
    if finishes(needs, menu, week.picks, day, dinners) { week.offers(day).has(dinners[day]) }
  } by {
    every_workable_dish_is_offered(needs, menu, week, day, dinners)
  }
}

pub proof fn a_finished_week_is_workable(needs: Needs, menu: Menu, picks: Picks) {
  require Plan(needs, menu, picks).is_finished()
  claim Plan(needs, menu, picks).lightest_week() is some(dinners)
    and is_workable(needs, menu, dinners)
    and every day in 0..7 { picks[day] == dinners[day].id }

  lightest_week_is_workable(needs, menu, Plan(needs, menu, picks))
}

// The review and the store's rules both go by `fits`, so they'd agree even if it were wrong.
pub proof fn a_week_that_fits_is_workable(
  senior: Senior,
  checkers: Checkers,
  menu: Menu,
  picks: Picks,
) {
  require fits(senior, checkers, menu, picks)
  claim not senior.is_paused
  claim Plan(Needs(senior.profile.diet, checkers), menu, picks).lightest_week() is some(dinners)
    and is_workable(Needs(senior.profile.diet, checkers), menu, dinners)
    and every day in 0..7 { picks[day] == dinners[day].id }

  a_finished_week_is_workable(Needs(senior.profile.diet, checkers), menu, picks)
}

pub proof fn a_workable_week_fits(
  senior: Senior,
  checkers: Checkers,
  menu: Menu,
  picks: Picks,
  dinners: [Dish],
) {
  require not senior.is_paused and is_workable(Needs(senior.profile.diet, checkers), menu, dinners)
  require every day in 0..7 { picks[day] == dinners[day].id }
  claim fits(senior, checkers, menu, picks)
    and Plan(Needs(senior.profile.diet, checkers), menu, picks).is_finished()

  any_workable_week_is_noticed(
    Needs(senior.profile.diet, checkers),
    menu,
    Plan(Needs(senior.profile.diet, checkers), menu, picks),
    dinners,
  )
}

// ## Lemmas

proof fn lightest_week_is_workable(needs: Needs, menu: Menu, week: Plan) {
  require week.is_for(needs, menu) and week.can_finish()
  claim week.lightest_week() is some(dinners)
    and is_workable(needs, menu, dinners)
    and keeps(week.picks, dinners)
}

proof fn any_workable_week_is_noticed(needs: Needs, menu: Menu, week: Plan, dinners: [Dish]) {
  require week.is_for(needs, menu)
    and is_workable(needs, menu, dinners)
    and keeps(week.picks, dinners)
  claim week.can_finish()

  // The lightest week has no more salt than this one on any day.
  prove every day in 0..7 { week.dishes.has(dinners[day]) }
  prove every day in 0..7 {
    week.lightest(day) is some(dish) and dish.recipe.salt.units <= dinners[day].recipe.salt.units
  }

  if week.lightest_week() is some(lightest) { less_salt_adds_up(lightest, dinners) }
}

proof fn less_salt_adds_up(lighter: [Dish], saltier: [Dish]) {
  require lighter.size == saltier.size
  require every i in 0..lighter.size {
    lighter[i].recipe.salt.units <= saltier[i].recipe.salt.units
  }

  claim lighter.sum(dish => dish.recipe.salt.units) <= saltier.sum(dish => dish.recipe.salt.units)

  if lighter.size > 0 {
    less_salt_adds_up(lighter[..lighter.size - 1], saltier[..saltier.size - 1])
  }
}
