// What has to be true of a confirmed week.
import time { Date }
import server/private_rows { Reader }
import ../share/food { Menu }
import ../share/weeks { phase_on }
import ./calendar
import ./plan { Picks, Plan }
import ./state { Senior, State }

pub fn fits(senior: Senior, menu: Menu, picks: Picks) -> Bool {
  not senior.is_paused and Plan(senior.profile.diet, menu, picks).is_finished()
}

pub fn fits_if_confirmed(db: State, reader: Reader, key: (Date, Text)) -> Bool {
  order = db.orders.get(key) else return true
  if order.stage is not :confirmed { return true }
  (week, senior_id) = key
  stored = db.seniors.get(senior_id) else return false
  senior = stored.read(reader) else return false
  fits(senior, db.menu(week), order.picks)
}

// The keys of the orders for the weeks that haven't begun.
pub fn open_keys(db: State, now: Moment) -> List<(Date, Text)> {
  claim every key: (Date, Text) {
    result.has(key) == (db.orders.row(key) is not none and calendar.phase(db, now, key.0) is :open)
  }

  today = calendar.today(db, now)
  db.orders.all().keys().filter(key => phase_on(today, key.0) is :open)
}
