// A day's portions add up to the number of seniors who have picked one of its dishes.
part of kitchen

spec fn is_fed(hers: SeniorWeek, totals: [Total], day: Int) -> Bool {
  any total in totals { total.dish.day == day and has_picked(hers, total.dish) }
}

proof fn portions_add_up(totals: [Total], confirmed: [SeniorWeek], day: Int) {
  require every j, later in totals {
    every i in 0..j { totals[i].dish.id != later.dish.id }
  }

  require every total in totals {
    total.portions == confirmed.count(hers => has_picked(hers, total.dish))
  }

  claim portions_on(totals, day) == confirmed.count(hers => is_fed(hers, totals, day))

  if totals.size > 0 {
    portions_add_up(totals[..totals.size - 1], confirmed, day)
    last_dish_adds_its_own(totals, confirmed, day)
  }
}

proof fn last_dish_adds_its_own(totals: [Total], confirmed: [SeniorWeek], day: Int) {
  require totals.size > 0

  spec last = totals[totals.size - 1].dish
  spec earlier = totals[..totals.size - 1]

  require every total in earlier { total.dish.id != last.id }

  claim confirmed.count(hers => is_fed(hers, totals, day))
    == confirmed.count(hers => is_fed(hers, earlier, day))
      + (if last.day == day { confirmed.count(hers => has_picked(hers, last)) } else { 0 })

  if confirmed.size > 0 {
    last_dish_adds_its_own(totals, confirmed[..confirmed.size - 1], day)
  }
}
