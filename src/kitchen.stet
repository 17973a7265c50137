// What the kitchen cooks in a week, and for whom. Nothing here is saved. It's counted afresh from
// the orders, of which each senior has one, so no sequence of saves can count her twice.
part kitchen_lemmas

import fields
import time { Date }
import server/backend { Now, Staff }
import ../share/exclusions
import ../share/food { Diet, Dish, Menu, in_grams }
import ../share/food_group { FoodGroup, groups_of }
import ../share/needs { has_nothing_excluded }
import ../share/status { Status }
import ../share/weeks { Phase, Week, date_of, day_name }
import ./calendar { ShownWeek }
import ./plan { Picks, salt_in }
import ./roles { Role }
import ./saved
import ./senior_week { SeniorWeek }
import ./state { State }

pub data KitchenSheet {
  shown: ShownWeek,
  totals: List<Total>,
  deliveries: List<Delivery>,
  uncounted: List<Uncounted>,
  warnings: List<Text>,
}

pub data Total { dish: Dish, portions: Int }

// A confirmed week, with its dinners from Monday on.
pub data Delivery { key senior_id: Text, name: Text, dinners: List<Dinner> }

pub Delivery is fields.Fields

// One that's held mustn't be sent, though it's still in the totals.
pub data Dinner { name: Text, is_held: Bool }

// Someone who has neither confirmed the week nor skipped it.
pub data Uncounted { key senior_id: Text, name: Text, status: Status }

export query sheet(staff: Staff, db: State, now: Now, week: Week?) -> KitchenSheet {
  require staff.role >= Role.coordinator.rank()
  claim succeeds and (week is none or week == result.shown.week)

  // The deliveries are to just the seniors who have confirmed the week, and nobody gets two.
  claim succeeds and every delivery in result.deliveries {
    has_confirmed(db, result.shown.week, delivery.senior_id)
  }

  claim succeeds and every id: Text {
    if has_confirmed(db, result.shown.week, id) {
      any delivery in result.deliveries { delivery.senior_id == id }
    }
  }

  claim succeeds and every j, later in result.deliveries {
    every i in 0..j { result.deliveries[i].senior_id != later.senior_id }
  }

  // The packing list names the dish that she picked for each day, and holds just those that she
  // mustn't be sent.
  claim succeeds and every delivery in result.deliveries {
    saved_facts(db, now, result.shown.week, delivery.senior_id) is some(hers)
      and are_her_dinners(delivery.dinners, hers, calendar.today(db, now))
  }

  // Each dish on the menu has a total, which is the number of those seniors who picked it.
  claim succeeds
    and result.totals.map(total => total.dish) == saved.menu(db, result.shown.week).dishes
  claim succeeds and every total in result.totals {
    total.portions == result.deliveries.count(delivery => {
      saved.order(db, result.shown.week, delivery.senior_id).picks[total.dish.day] == total.dish.id
    })
  }

  // However many volunteers have saved her week, the kitchen never cooks her two dinners in a day.
  claim if succeeds and saved.menu(db, result.shown.week).has_distinct_ids() {
    every day in 0..7 { portions_on(result.totals, day) <= result.deliveries.size }
  }

  // In a week under way, a senior who picked dinners is counted, skipping, paused or warned of.
  claim succeeds and every id: Text {
    if is_expecting_dinners(db, now, result.shown.week, id) {
      has_confirmed(db, result.shown.week, id) or is_warned_of(result, id)
    }
  }

  claim succeeds
    and (calendar.phase(db, now, result.shown.week) is :under_way or result.warnings.is_empty())

  (shown, today) = (calendar.shown_week(db, now, week), calendar.today(db, now))
  everyone = senior_week.everyone(db, staff.role, now, shown.week)
  confirmed = everyone.filter(hers => hers.order.stage is :confirmed)
  undecided =
    everyone.filter(hers => not hers.is_paused and hers.order.stage is :choosing | :call_back)
  name_counts = count_names(everyone)
  prove every hers in confirmed {
    saved_facts(db, now, shown.week, hers.senior_id) == facts_of(hers)
  }

  KitchenSheet {
    shown,
    totals: totals_for(db.menu(shown.week), confirmed),
    deliveries: confirmed.map(hers => Delivery {
      senior_id: hers.senior_id,
      name: name_on_sheet(hers, name_counts),
      dinners: dinners_to_pack(hers, today),
    }),
    uncounted: undecided.map(hers => Uncounted {
      senior_id: hers.senior_id,
      name: name_on_sheet(hers, name_counts),
      status: hers.status(),
    }),
    warnings: warnings_for(everyone, name_counts, today),
  }
}

// Two seniors who share a name never share a phone, so that tells their dinners apart.
fn name_on_sheet(hers: SeniorWeek, name_counts: Map<Text, Int>) -> Text {
  name = hers.profile.name
  is_hers_alone = name_counts.get(exclusions.simplified(name)) == 1
  if is_hers_alone { name } else { "{name} ({hers.profile.phone})" }
}

fn count_names(everyone: [SeniorWeek]) -> Map<Text, Int> {
  var counts = Map<Text, Int>()
  for hers in everyone {
    counts.get_or_insert(exclusions.simplified(hers.profile.name), 0) += 1
  }

  counts
}

fn dinners_to_pack(hers: SeniorWeek, today: Date) -> List<Dinner> {
  claim if hers.order.stage is :confirmed { are_her_dinners(result, facts_of(hers), today) }

  hers.dinners().map(dish => Dinner { name: dish.recipe.name, is_held: is_held(hers, dish, today) })
}

fn is_held(hers: SeniorWeek, dish: Dish, today: Date) -> Bool {
  claim result == (hers.phase is :under_way and not may_go(facts_of(hers), dish, today))

  hers.phase is :under_way
    and (not hers.needs.allows(dish) or (hers.is_paused and not is_past(hers, dish, today)))
}

fn is_past(hers: SeniorWeek, dish: Dish, today: Date) -> Bool {
  date_of(hers.week, dish.day) < today
}

fn totals_for(menu: Menu, confirmed: [SeniorWeek]) -> List<Total> {
  claim result.map(total => total.dish) == menu.dishes
  claim every total in result {
    total.portions == confirmed.count(hers => has_picked(hers, total.dish))
  }

  claim if menu.has_distinct_ids() {
    every day in 0..7 { portions_on(result, day) <= confirmed.size }
  }

  totals = menu.dishes.map(dish => Total {
    dish,
    portions: confirmed.count(hers => has_picked(hers, dish)),
  })

  prove every day in 0..7 {
    if menu.has_distinct_ids() { portions_on(totals, day) <= confirmed.size }
  } by {
    portions_add_up(totals, confirmed, day)
  }

  totals
}

fn has_picked(hers: SeniorWeek, dish: Dish) -> Bool { hers.order.picks[dish.day] == dish.id }

spec fn portions_on(totals: [Total], day: Int) -> Int {
  totals.sum(total => if total.dish.day == day { total.portions } else { 0 })
}

// All that decides what's packed for her.
spec data Facts {
  diet: Diet,
  groups: List<FoodGroup>,
  is_paused: Bool,
  week: Week,
  phase: Phase,
  menu: Menu,
  picks: Picks,
}

spec fn saved_facts(db: State, now: Moment, week: Week, senior_id: Str) -> Facts? {
  her = try saved.senior(db, senior_id)
  Facts {
    diet: her.profile.diet,
    groups: saved.groups(db),
    is_paused: her.is_paused,
    week,
    phase: calendar.phase(db, now, week),
    menu: saved.menu(db, week),
    picks: saved.order(db, week, senior_id).picks,
  }
}

spec fn facts_of(hers: SeniorWeek) -> Facts {
  Facts {
    diet: hers.needs.diet,
    groups: groups_of(hers.needs.checkers),
    is_paused: hers.is_paused,
    week: hers.week,
    phase: hers.phase,
    menu: hers.menu,
    picks: hers.order.picks,
  }
}

// `State.rules` keeps a confirmed week's picks on its menu.
spec fn are_her_dinners(dinners: [Dinner], hers: Facts, today: Date) -> Bool {
  opaque

  are_on_menu = every day in 0..7 {
    any dish in hers.menu.dishes { hers.picks[day] == dish.id }
  }

  not are_on_menu
    or (dinners.size == 7 and every day in 0..7 {
      any dish in hers.menu.dishes {
        hers.picks[day] == dish.id
          and dinners[day].name == dish.recipe.name
          and dinners[day].is_held == (hers.phase is :under_way and not may_go(hers, dish, today))
      }
    })
}

spec fn may_go(hers: Facts, dish: Dish, today: Date) -> Bool {
  opaque

  has_nothing_excluded(hers.diet, hers.groups, dish)
    and (not hers.is_paused or hers.week.day_number() + dish.day < today.day_number())
}

spec fn has_confirmed(db: State, week: Week, senior_id: Str) -> Bool {
  saved.senior(db, senior_id) is not none and saved.order(db, week, senior_id).stage is :confirmed
}

spec fn is_expecting_dinners(db: State, now: Moment, week: Week, senior_id: Str) -> Bool {
  order = saved.order(db, week, senior_id)
  calendar.phase(db, now, week) is :under_way
    and saved.senior(db, senior_id)?.is_paused == false
    and order.stage is not :skipped
    and any day in 0..7 { order.picks[day] is not none }
}

spec fn is_warned_of(shown: KitchenSheet, senior_id: Str) -> Bool {
  any senior in shown.uncounted {
    senior.senior_id == senior_id and has_warning_to_phone(shown.warnings, senior.name)
  }
}

spec fn has_warning_to_phone(warnings: [Text], name: Str) -> Bool {
  opaque

  any warning in warnings { asks_to_phone(warning, name) }
}

spec fn asks_to_phone(warning: Str, name: Str) -> Bool {
  opaque

  warning.starts_with(name) and warning.ends_with("Please phone them.")
}

pub data WarnedWeek { week: Week, has_late_changes: Bool, has_unconfirmed: Bool }

// The week that's under way, if its sheet has any warnings.
export query week_with_warnings(staff: Staff, db: State, now: Now) -> WarnedWeek? {
  today = calendar.today(db, now)
  week = try Week.of(today.monday())
  everyone = senior_week.everyone(db, staff.role, now, week)
  has_late_changes =
    everyone.any(hers => not late_changes(hers, hers.profile.name, today).is_empty())
  has_unconfirmed = everyone.any(is_left_unconfirmed)
  if not has_late_changes and not has_unconfirmed { return none }
  WarnedWeek { week, has_late_changes, has_unconfirmed }
}

// Those about dinners that could do harm come first.
fn warnings_for(everyone: [SeniorWeek], name_counts: Map<Text, Int>, today: Date) -> List<Text> {
  claim result.is_empty() or any hers in everyone { hers.phase is :under_way }
  claim every hers in everyone {
    if is_left_unconfirmed(hers) {
      has_warning_to_phone(result, name_on_sheet(hers, name_counts))
    }
  }

  changes = everyone.flat_map(hers => late_changes(hers, name_on_sheet(hers, name_counts), today))
  changes + everyone.filter(is_left_unconfirmed)
    .map(hers => unconfirmed_warning(name_on_sheet(hers, name_counts)))
}

// She may be expecting dinners, though none are coming.
fn is_left_unconfirmed(hers: SeniorWeek) -> Bool {
  hers.phase is :under_way and not hers.is_paused and hers.status() is :not_confirmed
}

fn unconfirmed_warning(name: Str) -> Text {
  claim asks_to_phone(result, name)

  "{name}'s week isn't confirmed, so no dinners are coming. Please phone them."
}

// Once a week has begun it's too late for a call back, so the kitchen has to act on a change.
fn late_changes(hers: SeniorWeek, name: Str, today: Date) -> List<Text> {
  claim hers.phase is :under_way or result.is_empty()

  if hers.phase is not :under_way or hers.order.stage is not :confirmed { return [] }
  var warnings = List<Text>()
  dinners = hers.dinners()
  for dish in dinners {
    excluded = hers.needs.objection(dish) else continue
    dinner = "{day_name(dish.day)}'s {dish.recipe.name}"
    if is_past(hers, dish, today) {
      warnings.push(
        "If {dinner} was sent, phone {name} and ask them not to eat it. It has {excluded}."
      )
    } else if not hers.is_paused {
      warnings.push("Don't send {dinner} to {name}. It has {excluded}.")
    }
  }

  excess = salt_in(dinners) - hers.profile.diet.salt_limit
  if hers.is_paused {
    warnings.push("{name} has been paused. Don't send their remaining dinners.")
  } else if excess > 0 {
    warnings.push("{name}'s week is now {in_grams(excess)} over their salt limit.")
  }

  warnings
}
