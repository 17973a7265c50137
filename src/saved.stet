// The saved rows, as claims read them. The code finds its rows in other ways, so a slip there can't
// change a claim along with it.
import time { Date }
import server/private_rows
import ../share/food { Menu }
import ../share/food_group { FoodGroup }
import ../share/needs { Needs }
import ../share/weeks { Week }
import ./calendar
import ./senior_week { SeniorWeek }
import ./state { Order, Senior, State }

pub spec fn senior(db: State, id: Str) -> Senior? {
  stored = try db.seniors.row(id)
  stored.read(private_rows.read_as(state.charity))
}

pub spec fn menu(db: State, week: Date) -> Menu { db.menus.row(week) else Menu {} }

pub spec fn groups(db: State) -> [FoodGroup] { db.food_groups.entries().map(entry => entry.1) }

pub spec fn order(db: State, week: Date, senior_id: Str) -> Order {
  db.orders.row((week, senior_id)) else Order {}
}

pub spec fn week(db: State, now: Moment, monday: Week, senior_id: Str) -> SeniorWeek? {
  found = try senior(db, senior_id)
  SeniorWeek {
    senior_id,
    profile: found.profile,
    needs: Needs(found.profile.diet, db.checkers()),
    is_paused: found.is_paused,
    week: monday,
    phase: calendar.phase(db, now, monday),
    menu: Frozen.of(menu(db, monday)),
    order: order(db, monday, senior_id),
  }
}
