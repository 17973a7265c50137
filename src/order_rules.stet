// What `State.rules` asks about a confirmed week.
import time { Date }
import server/private_rows { Reader }
import ./plan { Plan }
import ./state { State }

pub fn fits_if_confirmed(db: State, reader: Reader, key: (Date, Text)) -> Bool {
  order = db.orders.get(key) else return true
  if order.stage is not :confirmed { return true }
  (week, senior_id) = key
  stored = db.seniors.get(senior_id) else return false
  senior = stored.read(reader) else return false
  Plan(senior.profile.diet, db.menu(week), order.picks).is_finished()
}
