// Whether a senior's week fits, as a confirmed one has to.
import time { Date }
import server/private_rows { Reader }
import ../share/food { Menu }
import ../share/food_group { Checkers }
import ../share/needs { Needs }
import ./plan { Picks, Plan }
import ./state { Senior, State }

pub fn fits(senior: Senior, checkers: Checkers, menu: Menu, picks: Picks) -> Bool {
  not senior.is_paused and Plan(Needs(senior.profile.diet, checkers), menu, picks).is_finished()
}

// `checkers` has to be `db.checkers()`, which is too slow to make for each order.
pub fn fits_if_confirmed(db: State, checkers: Checkers, reader: Reader, key: (Date, Text)) -> Bool {
  order = db.orders.get(key) else return true
  order.stage is not :confirmed or saved_week_fits(db, checkers, reader, key)
}

pub fn saved_week_fits(db: State, checkers: Checkers, reader: Reader, key: (Date, Text)) -> Bool {
  (week, senior_id) = key
  order = db.orders.get(key) else return false
  stored = db.seniors.get(senior_id) else return false
  senior = stored.read(reader) else return false
  fits(senior, checkers, db.menu(week), order.picks)
}
