// A day's portions add up to the number of seniors who have picked one of its dishes.
part of kitchen

spec fn is_fed(hers: SeniorWeek, totals: [Total], day: Int) -> Bool {
  any total in totals { total.dish.day == day and has_picked(hers, total.dish) }
}

proof fn portions_add_up(totals: [Total], confirmed: [SeniorWeek], day: Int) {
  require every j, later in totals {
    every i in 0..j { totals[i].dish.id != later.dish.id }
  }

  require every total in totals {
    total.portions == confirmed.count(hers => has_picked(hers, total.dish))
  }

  claim portions_on(totals, day) == confirmed.count(hers => is_fed(hers, totals, day))

  if totals.size > 0 { portions_add_up(totals[..totals.size - 1], confirmed, day) }
}
