// One senior's week, with all that decides what she may be offered.
import calls
import ../share/food { Dish, Menu }
import ../share/senior { Profile }
import ../share/weeks { Phase, Week, every_day }
import ./access
import ./calendar
import ./plan { Plan }
import ./state { Order, State }

pub data SeniorWeek {
  senior_id: Text,
  profile: Profile,
  week: Week,
  phase: Phase,
  menu: Menu,
  order: Order,
}

pub fn find(db: State, rank: Int, now: Moment, week: Week, senior_id: Str) -> SeniorWeek {
  senior = access.senior(db, rank, senior_id)
  if senior.is_paused { fail calls.not_found("That senior's dinners are paused.") }
  SeniorWeek {
    senior_id,
    profile: senior.profile,
    week,
    phase: calendar.phase(db, now, week),
    menu: db.menu(week),
    order: db.orders.get((week, senior_id)) else Order {},
  }
}

// A week that has closed is shown as it was ordered, whatever has changed since.
pub fn SeniorWeek.plan(self) -> Plan {
  as_saved = Plan(@profile.diet, @menu, @order.picks)
  if @phase is :open { as_saved.repaired() } else { as_saved }
}

// What a volunteer's screen showed, which it sends back with each save. The dinners are here in
// full, so that one which was corrected after she heard it isn't confirmed unread.
pub data Version { senior_id: Text, week: Week, revision: Int, dinners: List<Dish> }

pub fn SeniorWeek.version(self) -> Version {
  Version { senior_id: @senior_id, week: @week, revision: @order.revision, dinners: @dinners() }
}

// The dinners that she has picked so far, from Monday on.
pub fn SeniorWeek.dinners(self) -> List<Dish> {
  picks = @plan().picks
  every_day.filter_map(day => @menu.dishes.first_where(dish => picks[day] == dish.id))
}
