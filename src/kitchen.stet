// What the kitchen cooks in a week, and for whom. Nothing here is saved. It's counted afresh from
// the orders, of which each senior has one, so no sequence of saves can count her twice.
part kitchen/totals, kitchen/packing, kitchen/warnings, kitchen/specs, kitchen/lemmas

import fields
import time { Date }
import server/backend { Now, Staff }
import ../share/food { Diet, Dish, Grams, Menu, in_grams }
import ../share/food_group { FoodGroup, groups_of }
import ../share/names { key_of_name }
import ../share/needs { Needs, has_nothing_excluded }
import ../share/status { Status }
import ../share/weeks { Phase, Week, date_of, day_name }
import ./calendar { ShownWeek }
import ./plan { Picks, salt_in }
import ./roles { Role }
import ./saved
import ./senior_week { SeniorWeek }
import ./state { State }

pub data KitchenSheet {
  shown: ShownWeek,
  totals: List<Total>,
  deliveries: List<Delivery>,
  uncounted: List<Uncounted>,
  warnings: List<Text>,
}

pub data Total { dish: Dish, portions: Int }

// A confirmed week, with its dinners from Monday on.
pub data Delivery { key senior_id: Text, name: Text, dinners: List<Dinner> }

pub Delivery is fields.Fields

// One that's held mustn't be sent, though it's still in the totals.
pub data Dinner { name: Text, is_held: Bool }

// Someone who has neither confirmed the week nor skipped it.
pub data Uncounted { key senior_id: Text, name: Text, status: Status }

export query sheet(staff: Staff, db: State, now: Now, week: Week?) -> KitchenSheet {
  require staff.role >= Role.coordinator.rank()
  claim succeeds and (week is none or week == result.shown.week)

  // The deliveries are to just the seniors who have confirmed the week, and nobody gets two.
  claim succeeds and every delivery in result.deliveries {
    has_confirmed(db, result.shown.week, delivery.senior_id)
  }

  claim succeeds and every id: Text {
    if has_confirmed(db, result.shown.week, id) {
      any delivery in result.deliveries { delivery.senior_id == id }
    }
  }

  claim succeeds and every j, later in result.deliveries {
    every i in 0..j { result.deliveries[i].senior_id != later.senior_id }
  }

  // The packing list names the dish that she picked for each day, and holds just those that she
  // mustn't be sent.
  claim succeeds and every delivery in result.deliveries {
    saved_facts(db, now, result.shown.week, delivery.senior_id) is some(hers)
      and are_her_dinners(delivery.dinners, hers, calendar.today(db, now))
  }

  // Each dish on the menu has a total, which is the number of those seniors who picked it.
  claim succeeds
    and result.totals.map(total => total.dish) == saved.menu(db, result.shown.week).dishes
  claim succeeds and every total in result.totals {
    total.portions == result.deliveries.count(delivery => {
      saved.order(db, result.shown.week, delivery.senior_id).picks[total.dish.day] == total.dish.id
    })
  }

  // However many volunteers have saved her week, the kitchen never cooks her two dinners in a day.
  claim if succeeds and saved.menu(db, result.shown.week).has_distinct_ids() {
    every day in 0..7 { portions_on(result.totals, day) <= result.deliveries.size }
  }

  // In a week under way, a senior who picked dinners is counted, skipping, paused or warned of.
  claim succeeds and every id: Text {
    if is_expecting_dinners(db, now, result.shown.week, id) {
      has_confirmed(db, result.shown.week, id) or is_warned_of(result, id)
    }
  }

  claim succeeds
    and (calendar.phase(db, now, result.shown.week) is :under_way or result.warnings.is_empty())

  (shown, today) = (calendar.shown_week(db, now, week), calendar.today(db, now))
  everyone = senior_week.everyone(db, staff.role, now, shown.week)
  confirmed = everyone.filter(hers => hers.order.stage is :confirmed)
  undecided =
    everyone.filter(hers => not hers.is_paused and hers.order.stage is :choosing | :call_back)
  name_counts = count_names(everyone)
  prove every hers in confirmed {
    saved_facts(db, now, shown.week, hers.senior_id) == facts_of(hers)
  }

  KitchenSheet {
    shown,
    totals: totals_for(db.menu(shown.week), confirmed),
    deliveries: confirmed.map(hers => Delivery {
      senior_id: hers.senior_id,
      name: name_on_sheet(hers, name_counts),
      dinners: dinners_to_pack(hers, today),
    }),
    uncounted: undecided.map(hers => Uncounted {
      senior_id: hers.senior_id,
      name: name_on_sheet(hers, name_counts),
      status: hers.status(),
    }),
    warnings: warnings_for(everyone, name_counts, today),
  }
}

pub data WarnedWeek { week: Week, has_late_changes: Bool, has_unconfirmed: Bool }

// The week that's under way, if its sheet has any warnings.
export query week_with_warnings(staff: Staff, db: State, now: Now) -> WarnedWeek? {
  today = calendar.today(db, now)
  week = try Week.of(today.monday())
  everyone = senior_week.everyone(db, staff.role, now, week)
  has_late_changes = has_warnings(:late_change, everyone, today)
  has_unconfirmed = has_warnings(:unconfirmed_week, everyone, today)
  if not has_late_changes and not has_unconfirmed { return none }
  WarnedWeek { week, has_late_changes, has_unconfirmed }
}
