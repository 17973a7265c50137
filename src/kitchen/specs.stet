// What the kitchen's claims mean. Nothing runs this code.
part of kitchen

spec fn portions_on(totals: [Total], day: Int) -> Int {
  totals.sum(total => if total.dish.day == day { total.portions } else { 0 })
}

// All that decides what's packed for her.
spec data Facts {
  diet: Diet,
  groups: List<FoodGroup>,
  is_paused: Bool,
  week: Week,
  phase: Phase,
  menu: Menu,
  picks: Picks,
}

spec fn saved_facts(db: State, now: Moment, week: Week, senior_id: Str) -> Facts? {
  her = try saved.senior(db, senior_id)
  Facts {
    diet: her.profile.diet,
    groups: saved.groups(db),
    is_paused: her.is_paused,
    week,
    phase: calendar.phase(db, now, week),
    menu: saved.menu(db, week),
    picks: saved.order(db, week, senior_id).picks,
  }
}

spec fn facts_of(hers: SeniorWeek) -> Facts {
  Facts {
    diet: hers.needs.diet,
    groups: groups_of(hers.needs.checkers),
    is_paused: hers.is_paused,
    week: hers.week,
    phase: hers.phase,
    menu: hers.menu,
    picks: hers.order.picks,
  }
}

// `State.rules` keeps a confirmed week's picks on its menu.
spec fn are_her_dinners(dinners: [Dinner], hers: Facts, today: Date) -> Bool {
  opaque

  are_on_menu = every day in 0..7 {
    any dish in hers.menu.dishes { hers.picks[day] == dish.id }
  }

  not are_on_menu
    or (dinners.size == 7 and every day in 0..7 {
      any dish in hers.menu.dishes {
        hers.picks[day] == dish.id
          and dinners[day].name == dish.recipe.name
          and dinners[day].is_held == (hers.phase is :under_way and not may_go(hers, dish, today))
      }
    })
}

spec fn may_go(hers: Facts, dish: Dish, today: Date) -> Bool {
  opaque

  has_nothing_excluded(hers.diet, hers.groups, dish)
    and (not hers.is_paused or hers.week.day_number() + dish.day < today.day_number())
}

spec fn has_confirmed(db: State, week: Week, senior_id: Str) -> Bool {
  saved.senior(db, senior_id) is not none and saved.order(db, week, senior_id).stage is :confirmed
}

spec fn is_expecting_dinners(db: State, now: Moment, week: Week, senior_id: Str) -> Bool {
  order = saved.order(db, week, senior_id)
  calendar.phase(db, now, week) is :under_way
    and saved.senior(db, senior_id)?.is_paused == false
    and order.stage is not :skipped
    and any day in 0..7 { order.picks[day] is not none }
}

spec fn is_warned_of(shown: KitchenSheet, senior_id: Str) -> Bool {
  any senior in shown.uncounted {
    senior.senior_id == senior_id and has_warning_to_phone(shown.warnings, senior.name)
  }
}

spec fn has_warning_to_phone(warnings: [Text], name: Str) -> Bool {
  opaque

  any warning in warnings { asks_to_phone(warning, name) }
}

spec fn asks_to_phone(warning: Str, name: Str) -> Bool {
  opaque

  warning.starts_with(name) and warning.ends_with("Please phone them.")
}
