// How many portions of each dish the kitchen cooks.
part of kitchen

fn totals_for(menu: Menu, confirmed: [SeniorWeek]) -> List<Total> {
  claim result.map(total => total.dish) == menu.dishes
  claim every total in result {
    total.portions == confirmed.count(hers => has_picked(hers, total.dish))
  }

  claim if menu.has_distinct_ids() {
    every day in 0..7 { portions_on(result, day) <= confirmed.size }
  }

  totals = menu.dishes.map(dish => Total {
    dish,
    portions: confirmed.count(hers => has_picked(hers, dish)),
  })

  prove every day in 0..7 {
    if menu.has_distinct_ids() { portions_on(totals, day) <= confirmed.size }
  } by {
    portions_add_up(totals, confirmed, day)
  }

  totals
}

fn has_picked(hers: SeniorWeek, dish: Dish) -> Bool { hers.order.picks[dish.day] == dish.id }
