// "Same as last week": when a call can use it, and which days it fills.
import ../share/food { Dish }
import ../share/names { have_same_letters, is_same_name }
import ../share/weeks { Day, weeks_after }
import ./calendar
import ./plan { Picks, Plan }
import ./saved
import ./senior_week { SeniorWeek }
import ./state { State }

// Her dinners in the week before this one, or none if this one can't be filled from them.
pub fn dinners_to_repeat(db: State, now: Moment, hers: SeniorWeek) -> List<Dish>? {
  claim (result is not none) == can_repeat(db, now, hers)
  claim if result is some(dinners) { are_last_weeks(dinners, db, hers) }

  last_week = try weeks_after(hers.week, -1)
  order = try db.orders.get((last_week, hers.senior_id))
  if order.stage is not :confirmed or not has_day_to_pick(db, now, hers) { return none }
  db.menu(last_week).dishes.filter(dish => order.picks[dish.day] == dish.id)
}

fn has_day_to_pick(db: State, now: Moment, hers: SeniorWeek) -> Bool {
  if hers.phase is not :open or calendar.is_too_far_off(db, now, hers.week) { return false }
  if hers.order.stage is :skipped | :confirmed { return false }

  // Spoiled picks have been taken back, so this can be finished if any week can.
  shown = hers.plan()
  shown.can_finish() and shown.picks.any(pick => pick is none)
}

// Each day goes by what's on offer once the earlier ones are filled, as if it were picked by hand.
pub fn filled_like(start: Plan, dinners: [Dish]) -> Plan {
  claim is_filled_like(start, dinners, result.picks)
  claim identical(result.dishes, start.dishes) and result.limit == start.limit
  claim if start.can_finish() { result.can_finish() }
  claim every day in 0..7 {
    start.picks[day] is none or result.picks[day] == start.picks[day]
  }

  var filled = copy start
  for day in 0..7 {
    invariant identical(filled, on_reaching(start, filled.picks, day))
    invariant if start.can_finish() { filled.can_finish() }
    invariant every earlier in 0..day {
      start.picks[earlier] is none or filled.picks[earlier] == start.picks[earlier]
    }

    invariant every earlier in 0..day {
      is_right_pick(
        on_reaching(start, filled.picks, earlier),
        dinners,
        earlier,
        filled.picks[earlier],
      )
    }

    if filled.picks[day] is none and same_dish(filled, dinners, day) is some(dish) {
      filled = filled.with_pick(day, dish.id)
    }
  }

  filled
}

fn same_dish(week: Plan, dinners: [Dish], day: Day) -> Dish? {
  name = (try dinners.first_where(dinner => dinner.day == day)).recipe.name
  namesakes = week.offers(day).filter(dish => is_same_name(dish.recipe.name, name))

  // An earlier release may have left both "Soup" and "SOUP!" on one day.
  namesakes.first_where(dish => dish.recipe.name == name) else namesakes.first()
}

// ## What the claims mean

// Her last week is confirmed, and this one can be picked for and has a day with no dinner.
pub spec fn can_repeat(db: State, now: Moment, hers: SeniorWeek) -> Bool {
  opaque

  weeks_after(hers.week, -1) is some(last_week)
    and saved.order(db, last_week, hers.senior_id).stage is :confirmed
    and hers.phase is :open
    and hers.week.day_number() <= calendar.today(db, now).monday().day_number() + 52 * 7
    and hers.order.stage is :choosing | :call_back
    and hers.plan().can_finish()
    and any day in 0..7 { hers.plan().picks[day] is none }
}

pub spec fn are_last_weeks(dinners: [Dish], db: State, hers: SeniorWeek) -> Bool {
  weeks_after(hers.week, -1) is some(last_week)
    and last_week.day_number() == hers.week.day_number() - 7
    and every dish: Dish {
      dinners.has(dish)
        == (saved.menu(db, last_week).dishes.has(dish)
          and saved.order(db, last_week, hers.senior_id).picks[dish.day] == dish.id)
    }
}

pub spec fn is_filled_like(start: Plan, dinners: [Dish], picks: Picks) -> Bool {
  opaque

  every day in 0..7 {
    is_right_pick(on_reaching(start, picks, day), dinners, day, picks[day])
  }
}

// The week when it's this day's turn, with the earlier days filled and the rest as they began.
spec fn on_reaching(start: Plan, picks: Picks, day: Int) -> Plan {
  require 0 <= day <= 7
  claim identical(result.dishes, start.dishes) and result.limit == start.limit
  claim every other in 0..7 {
    result.picks[other] == if other < day { picks[other] } else { start.picks[other] }
  }

  if day == 0 { return start }
  on_reaching(start, picks, day - 1).with_pick(day - 1, picks[day - 1])
}

// An open day gets an offered dish with the name of her dinner, and stays open only if there's
// none.
spec fn is_right_pick(week: Plan, dinners: [Dish], day: Day, pick: Text?) -> Bool {
  opaque

  if week.picks[day] is not none { return pick == week.picks[day] }
  dinner = dinners.first_where(it => it.day == day) else return pick is none
  name = dinner.recipe.name
  if pick is none {
    every dish in week.offers(day) { not have_same_letters(dish.recipe.name, name) }
  } else {
    any dish in week.offers(day) {
      pick == dish.id and have_same_letters(dish.recipe.name, name)
    }
  }
}
