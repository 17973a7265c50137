// Which weeks are still open, by the charity's own clock.
import calls
import time { Date }
import tzdata
import server/backend { Now, Staff }
import ../share/weeks { Phase, Week }
import ./state { State }

pub fn today(db: State, now: Moment) -> Date { today_in(db.time_zone, now) }

fn today_in(zone_name: Str, now: Moment) -> Date {
  zone = tzdata.load(zone_name) else panic("only a known time zone is saved")
  zone.to_local(now).date
}

pub fn phase(db: State, now: Moment, week: Date) -> Phase { weeks.phase_on(today(db, now), week) }

// The keys of the orders for the weeks that haven't begun.
pub fn open_order_keys(db: State, now: Moment) -> List<(Date, Text)> {
  claim every key: (Date, Text) {
    result.has(key) == (db.orders.row(key) is not none and phase(db, now, key.0) is :open)
  }

  date = today(db, now)
  db.orders.all().keys().filter(key => weeks.phase_on(date, key.0) is :open)
}

// Orders are never deleted, so without a limit one account could fill the server's memory.
pub const most_weeks_ahead = 52

pub fn is_too_far_off(db: State, now: Moment, week: Date) -> Bool {
  week.day_number() - today(db, now).monday().day_number() > 7 * most_weeks_ahead
}

// The week that a screen is about. That's next week, unless it asks for another.
pub data ShownWeek { week: Week, phase: Phase, is_next: Bool }

pub fn shown_week(db: State, now: Moment, asked: Week?) -> ShownWeek {
  next = weeks.weeks_after(today(db, now).monday(), 1) else panic("the server's clock is wrong")
  week = asked else next
  ShownWeek { week, phase: phase(db, now, week), is_next: week == next }
}

export query time_zone(_: Staff, db: State) -> Text { db.time_zone }

export mutation set_time_zone(_: Staff, edit db: State, now: Now, name: Text) {
  if tzdata.load(name) is none { fail calls.invalid("That time zone isn't known.") }
  if today_in(name, now).monday() != today(db, now).monday() {
    fail calls.invalid("That would open or close a week's orders. Try again tomorrow.")
  }

  db.time_zone = name
}
