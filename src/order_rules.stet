// What has to be true of a confirmed week.
import time { Date }
import server/private_rows { Reader }
import ../share/food { Menu }
import ../share/food_group { Checkers }
import ../share/needs { Needs }
import ../share/weeks { phase_on }
import ./calendar
import ./plan { Picks, Plan }
import ./state { Order, Senior, State }

pub fn fits(senior: Senior, checkers: Checkers, menu: Menu, picks: Picks) -> Bool {
  not senior.is_paused and Plan(Needs(senior.profile.diet, checkers), menu, picks).is_finished()
}

// `checkers` has to be `db.checkers()`, which is too slow to make for each order.
pub fn fits_if_confirmed(db: State, checkers: Checkers, reader: Reader, key: (Date, Text)) -> Bool {
  order = db.orders.get(key) else return true
  order.stage is not :confirmed or saved_week_fits(db, checkers, reader, key)
}

pub fn saved_week_fits(db: State, checkers: Checkers, reader: Reader, key: (Date, Text)) -> Bool {
  (week, senior_id) = key
  order = db.orders.get(key) else return false
  stored = db.seniors.get(senior_id) else return false
  senior = stored.read(reader) else return false
  fits(senior, checkers, db.menu(week), order.picks)
}

// All that a review may do to an order is move it between confirmed and call back.
pub fn is_review(old_order: Order?, new_order: Order?) -> Bool {
  old_order is some(was)
    and new_order is some(order)
    and (was.stage, order.stage) is (:confirmed, :call_back) | (:call_back, :confirmed)
    and order == Order { ..was, stage: order.stage, revision: order.revision }
}

// The keys of the orders for the weeks that haven't begun.
pub fn open_keys(db: State, now: Moment) -> List<(Date, Text)> {
  claim every key: (Date, Text) {
    result.has(key) == (db.orders.row(key) is not none and calendar.phase(db, now, key.0) is :open)
  }

  today = calendar.today(db, now)
  db.orders.all().keys().filter(key => phase_on(today, key.0) is :open)
}
