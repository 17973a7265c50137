// Fills a week's open days with the dinners that she had in another.
import ../share/exclusions { simplified }
import ../share/food { Dish }
import ../share/weeks { Day }
import ./plan { Plan }

// Each day goes by what's on offer once the earlier ones are filled, as if it were picked by hand.
pub fn filled_like(start: Plan, dinners: [Dish]) -> Plan {
  var filled = copy start
  for day in 0..7 {
    if filled.picks[day] is none and same_dish(filled, dinners, day) is some(dish) {
      filled = filled.with_pick(day, dish.id)
    }
  }

  filled
}

fn same_dish(week: Plan, dinners: [Dish], day: Day) -> Dish? {
  name = (try dinners.first_where(dinner => dinner.day == day)).recipe.name
  namesakes = week.offers(day).filter(dish => simplified(dish.recipe.name) == simplified(name))

  // An earlier release may have left both "Soup" and "SOUP!" on one day.
  namesakes.first_where(dish => dish.recipe.name == name) else namesakes.first()
}
