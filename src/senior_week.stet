// One senior's week, with all that decides what she may be offered.
import calls
import fields
import ../share/food { Dish, Menu, in_grams }
import ../share/food_group { Checkers, groups_of }
import ../share/needs { Needs }
import ../share/senior { Profile }
import ../share/status { Status }
import ../share/weeks { Day, Phase, Week, day_name, every_day }
import ./access
import ./account
import ./calendar
import ./plan { Picks, Plan, no_picks, salt_in }
import ./roles { Role }
import ./saved
import ./state { Order, Senior, State }

// A request may hold one for each senior, so they share the menu, as they do the food groups.
pub data SeniorWeek {
  senior_id: Text,
  profile: Profile,
  needs: Needs,
  is_paused: Bool,
  week: Week,
  phase: Phase,
  menu: Frozen<Menu>,
  order: Order,
}

pub fn find(db: State, rank: Int, now: Moment, week: Week, senior_id: Str) -> SeniorWeek {
  claim succeeds == (saved.senior(db, senior_id)?.is_paused == false)
  claim if rank < Role.coordinator.rank() and fails refusal {
    identical(refusal, access.not_listed())
  }

  claim if succeeds {
    identical(saved.week(db, now, week, senior_id), some(result))
  }

  senior = access.senior(db, rank, senior_id)
  if senior.is_paused { fail calls.not_found("That senior's dinners are paused.") }
  SeniorWeek(
    db,
    db.checkers(),
    Frozen.of(db.menu(week)),
    week,
    calendar.phase(db, now, week),
    senior_id,
    senior,
  )
}

// For a coordinator, this includes those who are paused.
pub fn everyone(db: State, rank: Int, now: Moment, week: Week) -> List<SeniorWeek> {
  claim every hers in result {
    identical(saved.week(db, now, week, hers.senior_id), some(hers))
  }

  claim every hers in result {
    hers.needs.diet == hers.profile.diet and groups_of(hers.needs.checkers) == saved.groups(db)
  }

  claim every j in 0..result.size {
    every i in 0..j { result[i].senior_id != result[j].senior_id }
  }

  claim every id: Text {
    if saved.senior(db, id) is some(her)
        and (rank >= Role.coordinator.rank() or not her.is_paused) {
      any hers in result { hers.senior_id == id }
    }
  }

  (checkers, phase) = (db.checkers(), calendar.phase(db, now, week))
  (menu, seniors) = (Frozen.of(db.menu(week)), access.seniors(db, rank))
  found = seniors.map((id, senior) => SeniorWeek(db, checkers, menu, week, phase, id, senior))
  prove every i, hers in found { hers.senior_id == seniors.entry_list()[i].key }
  prove every hers in found {
    hers.needs.diet == hers.profile.diet and identical(hers.needs.checkers, checkers)
  }

  found
}

fn SeniorWeek.new(
  db: State,
  checkers: Checkers,
  menu: Frozen<Menu>,
  week: Week,
  phase: Phase,
  senior_id: Str,
  senior: Senior,
) -> SeniorWeek {
  SeniorWeek {
    senior_id,
    profile: senior.profile,
    needs: Needs(senior.profile.diet, checkers),
    is_paused: senior.is_paused,
    week,
    phase,
    menu,
    order: db.orders.get((week, senior_id)) else Order {},
  }
}

// A week that has closed is shown as it was ordered, whatever has changed since.
pub fn SeniorWeek.plan(self) -> Plan {
  claim result.is_for(@needs, @menu)

  // Her saved picks all stand, unless no week can be finished with them.
  claim every day in 0..7 {
    result.picks[day] is none or result.picks[day] == @order.picks[day]
  }

  claim if Plan(@needs, @menu, @order.picks).can_finish() { result.picks == @order.picks }

  as_saved = Plan(@needs, @menu, @order.picks)
  if @phase is :open { as_saved.repaired() } else { as_saved }
}

// What a volunteer's screen showed, which it sends back with each save. The dinners are here in
// full, so that one which was corrected after she heard it isn't confirmed unread.
pub data Version { senior_id: Text, week: Week, revision: Int, dinners: List<Dish> }

pub fn SeniorWeek.version(self) -> Version {
  Version { senior_id: @senior_id, week: @week, revision: @order.revision, dinners: @dinners() }
}

// The dinners that she has picked so far, from Monday on.
pub fn SeniorWeek.dinners(self) -> List<Dish> {
  claim if Plan(@needs, @menu, @order.picks) returns as_saved and as_saved.is_finished() {
    result.size == 7 and every day in 0..7 {
      @order.picks[day] == result[day].id and @menu.dishes.has(result[day])
    }
  }

  prove if Plan(@needs, @menu, @order.picks) returns as_saved and as_saved.is_finished() {
    every day in 0..7 {
      as_saved.lightest(day) is some(dish)
        and @menu.dishes.has(dish)
        and @order.picks[day] == dish.id
    }
  }

  needs_no_repair = @order.stage is :confirmed or @order.picks == no_picks
  picked_from(@menu, if needs_no_repair { @order.picks } else { @plan().picks })
}

fn picked_from(menu: Menu, picks: Picks) -> List<Dish> {
  claim if every day in 0..7 {
    any dish in menu.dishes { picks[day] == dish.id }
  } {
    result.size == 7 and every day in 0..7 {
      picks[day] == result[day].id and menu.dishes.has(result[day])
    }
  }

  every_day.filter_map(day => menu.dishes.first_where(dish => picks[day] == dish.id))
}

pub fn SeniorWeek.status(self) -> Status {
  claim (result is :not_confirmed)
    == (@phase is not :open
      and @order.stage is :choosing | :call_back
      and any day in 0..7 { @order.picks[day] is not none })

  match @order.stage {
    :confirmed => :confirmed
    :skipped => :skipped
    _ if @phase is not :open => if @order.picks == no_picks { :missed } else { :not_confirmed }
    _ if every_day.any(day => @menu.on(day).is_empty()) => :no_menu
    _ if not Plan(@needs, @menu, no_picks).can_finish() => :nothing_fits
    :call_back => :call_back
    :choosing => if @order.picks == no_picks { :to_call } else { :started }
  }
}

// Why no week at all would work for her, whatever she picked.
pub fn SeniorWeek.obstacle(self) -> Text? {
  blank = Plan(@needs, @menu, no_picks)
  if blank.can_finish() { return none }
  for day in every_day {
    if @menu.on(day).is_empty() { return "{day_name(day)} has no dishes yet." }
    if blank.lightest(day) is none { return @why_nothing_on(day) }
  }

  least = salt_in(try blank.lightest_week())
  "Even the lightest week has {in_grams(least)} of salt, and the limit is {in_grams(blank.limit)}."
}

fn SeniorWeek.why_nothing_on(self, day: Day) -> Text {
  dishes = @menu.on(day)
  in_groups = dishes.filter(dish => @needs.words_allow(dish.recipe))

  // One that's only unchecked is the likeliest way out.
  example = in_groups.first_where(dish => @needs.is_in_no_group(dish.recipe)) else in_groups.first()
  if example is some(dish) and @needs.objection(dish) is some(excluded) {
    return "Every dish on {day_name(day)} is ruled out. For example, {dish.recipe.name} has {excluded}."
  }

  needs_name = dishes.any(dish => @needs.offending(dish.recipe).is_empty())
  what = if needs_name { "an excluded ingredient or name" } else { "an excluded ingredient" }
  "Every dish on {day_name(day)} has {what}."
}

pub data LastSave { by: Text, at: Moment }

pub LastSave is fields.Fields

pub fn SeniorWeek.last_save(self, db: State) -> LastSave? {
  LastSave { by: account.name_of(db, @order.saved_by), at: try @order.saved_at }
}
