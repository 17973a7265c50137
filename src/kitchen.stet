// What the kitchen cooks in a week, and for whom. Nothing here is saved. It's counted afresh from
// the orders, of which each senior has one, so no sequence of saves can count her twice.
import fields
import time { Date }
import server/backend { Now, Staff }
import ../share/exclusions
import ../share/food { Dish, in_grams }
import ../share/status { Status }
import ../share/weeks { Week, date_of, day_name }
import ./calendar { ShownWeek }
import ./plan { salt_in }
import ./senior_week { SeniorWeek }
import ./state { State }

pub data KitchenSheet {
  shown: ShownWeek,
  totals: List<Total>,
  deliveries: List<Delivery>,
  uncounted: List<Uncounted>,
  warnings: List<Text>,
}

pub data Total { dish: Dish, portions: Int }

// A confirmed week, with its dinners' names from Monday on.
pub data Delivery { key senior_id: Text, name: Text, dinners: List<Text> }

pub Delivery is fields.Fields

// Someone who has neither confirmed the week nor skipped it.
pub data Uncounted { key senior_id: Text, name: Text, status: Status }

export query sheet(staff: Staff, db: State, now: Now, week: Week?) -> KitchenSheet {
  (shown, today) = (calendar.shown_week(db, now, week), calendar.today(db, now))
  everyone = senior_week.everyone(db, staff.role, now, shown.week)
  confirmed = everyone.filter(hers => hers.order.stage is :confirmed)
  undecided =
    everyone.filter(hers => not hers.is_paused and hers.order.stage is :choosing | :call_back)
  KitchenSheet {
    shown,
    totals: db.menu(shown.week).dishes.map(dish => Total {
      dish,
      portions: confirmed.count(hers => hers.order.picks[dish.day] == dish.id),
    }),
    deliveries: confirmed.map(hers => Delivery {
      senior_id: hers.senior_id,
      name: hers.profile.name,
      dinners: hers.dinners().map(dish => Text(dish.recipe.name)),
    }),
    uncounted: undecided.map(hers => Uncounted {
      senior_id: hers.senior_id,
      name: hers.profile.name,
      status: hers.status(),
    }),
    warnings: confirmed.flat_map(hers => warnings_for(hers, today)),
  }
}

// The week that's under way, if its sheet has any warnings.
export query week_with_warnings(staff: Staff, db: State, now: Now) -> Week? {
  today = calendar.today(db, now)
  week = try Week.of(today.monday())
  everyone = senior_week.everyone(db, staff.role, now, week)
  if everyone.all(hers => warnings_for(hers, today).is_empty()) { none } else { week }
}

// Once a week has begun it's too late for a call back, so the kitchen has to act on a change.
fn warnings_for(hers: SeniorWeek, today: Date) -> List<Text> {
  (name, diet) = (hers.profile.name, hers.profile.diet)
  if hers.phase is not :under_way or hers.order.stage is not :confirmed { return [] }
  if hers.is_paused {
    return ["{name} has been paused. Don't send their remaining dinners."]
  }

  var warnings = List<Text>()
  dinners = hers.dinners()
  for dish in dinners {
    offending = exclusions.offending(diet, dish.recipe).join(", ")
    if offending.is_empty() or date_of(hers.week, dish.day) < today { continue }
    warnings.push(
      "Don't send {day_name(dish.day)}'s {dish.recipe.name} to {name}. It has {offending}."
    )
  }

  excess = salt_in(dinners) - diet.salt_limit
  if excess > 0 {
    warnings.push("{name}'s week is now {in_grams(excess)} over their salt limit.")
  }

  warnings
}
