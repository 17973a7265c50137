// A coordinator's change is never refused because of an order. A confirmed week that it spoils is
// taken out of the kitchen's totals instead, and put back if a later change makes it fit again.
import time { Date }
import server/private_rows
import server/rules
import ../share/food_group { Checkers }
import ../share/weeks { phase_on }
import ./access
import ./calendar
import ./fitting { fits }
import ./order_rules
import ./roles { Role }
import ./state { Order, Stage, State, database }

// An earlier release may have confirmed a dinner that this one rules out.
pub fn review_at_start() {
  database.change(rules.no_caller(), (db, tx) => review(edit db, Role.coordinator.rank(), tx.now))
}

// Call this after any change to a senior, a menu or a food group.
pub fn review(edit db: State, rank: Int, now: Moment) {
  require rank >= Role.coordinator.rank()
  claim identical(db, State { ..old db, orders: db.orders })
  claim every key: (Date, Text) {
    if calendar.phase(db, now, key.0) is :open {
      fitting.fits_if_confirmed(db, db.checkers(), private_rows.read_as(state.charity), key)
    }
  }

  // An order that changes is for an open week, and screens that showed it are now out of date.
  claim every key: (Date, Text) {
    identical(db.orders.row(key), (old db).orders.row(key))
      or (calendar.phase(db, now, key.0) is :open
        and db.orders.row(key) is some(saved)
        and (old db).orders.row(key) is some(was)
        and saved.revision == was.revision + 1)
  }

  // It never alters a pick, or confirms a week that was skipped or that nobody had confirmed.
  claim every key: (Date, Text) {
    identical(db.orders.row(key), (old db).orders.row(key))
      or order_rules.is_review((old db).orders.row(key), db.orders.row(key))
  }

  // A week that she has agreed to stays confirmed, or is confirmed again, just if it fits.
  claim every key: (Date, Text) {
    if calendar.phase(db, now, key.0) is :open
        and (old db).orders.row(key) is some(was)
        and was.stage is :confirmed | :call_back {
      (db.orders.row(key)?.stage == some(:confirmed))
        == fitting.saved_week_fits(db, db.checkers(), private_rows.read_as(state.charity), key)
    }
  }

  (before, checkers, today) = (copy db, db.checkers(), calendar.today(db, now))
  keys = calendar.open_order_keys(before, now)
  for done, key in keys {
    invariant identical(db, State { ..before, orders: db.orders })
    invariant every other: (Date, Text) {
      identical(
        db.orders.row(other),
        if keys[..done].has(other) {
          reviewed(before, checkers, rank, today, other)
        } else {
          before.orders.row(other)
        },
      )
    }

    if reviewed(before, checkers, rank, today, key) is some(order)
        and before.orders.get(key)?.stage != order.stage {
      db.orders.put(key, order)
    }
  }
}

// The order as it should be now.
fn reviewed(db: State, checkers: Checkers, rank: Int, today: Date, key: (Date, Text)) -> Order? {
  (week, senior_id) = key
  order = try db.orders.get(key)
  if phase_on(today, week) is not :open or order.stage is not :confirmed | :call_back {
    return order
  }

  still_fits = db.seniors.get(senior_id) is some(stored)
    and access.visible(rank, stored) is some(senior)
    and fits(senior, checkers, db.menu(week), order.picks)
  stage: Stage = if still_fits { :confirmed } else { :call_back }
  if stage == order.stage { order } else { Order { ..order, stage, revision: order.revision + 1 } }
}
