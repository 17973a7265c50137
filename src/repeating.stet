// "Same as last week": when a call can use it, and which days it fills.
import ../share/exclusions { simplified }
import ../share/food { Dish }
import ../share/weeks { Day, weeks_after }
import ./calendar
import ./plan { Plan }
import ./senior_week { SeniorWeek }
import ./state { State }

// Her dinners in the week before this one, or none if this one can't be filled from them.
pub fn dinners_to_repeat(db: State, now: Moment, hers: SeniorWeek) -> List<Dish>? {
  last_week = try weeks_after(hers.week, -1)
  order = try db.orders.get((last_week, hers.senior_id))
  if order.stage is not :confirmed or not has_day_to_pick(db, now, hers) { return none }
  db.menu(last_week).dishes.filter(dish => order.picks[dish.day] == dish.id)
}

// A week only needs a call if it's open, isn't skipped or confirmed, and has a way to fit her.
fn has_day_to_pick(db: State, now: Moment, hers: SeniorWeek) -> Bool {
  hers.status().needs_call()
    and not calendar.is_too_far_off(db, now, hers.week)
    and hers.plan().picks.any(pick => pick is none)
}

// Each day goes by what's on offer once the earlier ones are filled, as if it were picked by hand.
pub fn filled_like(start: Plan, dinners: [Dish]) -> Plan {
  var filled = copy start
  for day in 0..7 {
    if filled.picks[day] is none and same_dish(filled, dinners, day) is some(dish) {
      filled = filled.with_pick(day, dish.id)
    }
  }

  filled
}

fn same_dish(week: Plan, dinners: [Dish], day: Day) -> Dish? {
  name = (try dinners.first_where(dinner => dinner.day == day)).recipe.name
  namesakes = week.offers(day).filter(dish => simplified(dish.recipe.name) == simplified(name))

  // An earlier release may have left both "Soup" and "SOUP!" on one day.
  namesakes.first_where(dish => dish.recipe.name == name) else namesakes.first()
}
