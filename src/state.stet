// What the server saves, and the rules that it follows. Rows are held in memory, and each change is
// synced to a log on disk before the reply is sent.
import time { Date }
import server/members
import server/private_rows { Private }
import server/saved_state
import server/store
import ../share/exclusions { has_letter_or_digit, is_one_name }
import ../share/food { Menu }
import ../share/food_group { Checker, Checkers, FoodGroup, groups_of }
import ../share/senior { Note, Profile }
import ./calendar
import ./fitting
import ./order_rules
import ./plan { Picks, no_picks }
import ./roles { Role }

// A form shows the message that follows each `where`.
pub type UserName = Text
  where not it.is_blank() and it.char_count() <= 100, "Enter a name of up to 100 characters."

// A senior who is paused gets no calls and no dinners.
pub data Senior { profile: Profile, is_paused: Bool = false }

// Every senior's row has this owner. access.stet says who may look inside one.
pub const charity = "charity"

// A `call_back` was confirmed, but a coordinator's change means that it no longer fits.
pub type Stage = choosing | confirmed | call_back | skipped

// One senior's dinners for one week. `note` is for whoever calls her next.
pub data Order {
  picks: Picks = no_picks,
  stage: Stage = :choosing,
  note: Note = "",
  revision: Int = 0,
  saved_by: Text = "",
  saved_at: Moment? = none,
}

pub type State {
  // By user id. Show these to others, and not email addresses.
  pub names: store.Table<Text, UserName> = store.Table(),
  pub seniors: store.Table<Text, Private<Senior>> = store.Table(),  // by id
  pub menus: store.Table<Date, Menu> = store.Table(),               // by week

  // By week and senior's id, so nobody can have two orders for a week.
  pub orders: store.Table<(Date, Text), Order> = store.Table(),
  pub time_zone: Text = "UTC",
  pub food_groups: store.Table<Text, FoodGroup> = store.Table(),  // by id
}

pub State is store.Tables

pub fn State.menu(self, week: Date) -> Menu { @menus.get(week) else Menu {} }

pub fn State.checkers(self) -> Checkers { checkers_for(@food_groups) }

fn checkers_for(groups: store.Table<Text, FoodGroup>) -> Checkers {
  claim groups_of(result) == groups.entries().map(entry => entry.1)

  groups.all().values().map(group => Frozen.of(Checker(group)))
}

pub const database = saved_state.Database<State>.new()

// Users sign in with an email address that they've shown is theirs. Their session is in a cookie.
pub const store_options: saved_state.Options = saved_state.Options {
  members: members.Options {
    token_transport: :cookie,
    names: :confirmed_emails,
    // So that an admin who leaves can be removed by another. Any admin can then demote or disable
    // the rest, so say that in your README.
    top_role: Role.admin.rank(),
  },
}

pub State is saved_state.Stored {
  keeps_members = true
  keeps_jobs = true
  staff_role = Role.coordinator.rank()  // The lowest rank for an export that takes `Staff`.

  // This runs after every change, whichever mutation, job or sign-up made it. If a rule is broken,
  // nothing is saved. state.tests breaks each one on purpose.
  fn rules(before: State, after: State, edit tx: saved_state.Tx) {
    State { names, seniors, menus, orders, time_zone, food_groups } = after
    is_coordinator = tx.role >= Role.coordinator.rank()

    only_own_name = names.all_changes(before.names, (member_id, _, _) => member_id == tx.user_id)
    tx.guard_rule("only a coordinator can set someone else's name", only_own_name or is_coordinator)

    is_same_setup = seniors.all_changes(before.seniors, (_, _, _) => false)
      and menus.all_changes(before.menus, (_, _, _) => false)
      and food_groups.all_changes(before.food_groups, (_, _, _) => false)
    kept_setup = tx.keeps_rule(
      "only a coordinator changes a senior, a menu, a food group or the time zone",
      is_coordinator or (is_same_setup and time_zone == before.time_zone),
    )
    proved require kept_setup

    follows_on = orders.all_changes(before.orders, (_, old_order, new_order) => {
      new_order is some(order) and order.revision - 1 == (old_order?.revision else 0)
    })

    kept_revisions = tx.keeps_rule("each change takes an order's revision up by one", follows_on)
    proved require kept_revisions

    groups_follow_on = food_groups.all_changes(before.food_groups, (_, old_group, new_group) => {
      group = new_group else return true
      group.revision - 1 == (old_group?.revision else 0)
    })

    kept_group_revisions =
      tx.keeps_rule("each change takes a food group's revision up by one", groups_follow_on)
    proved require kept_group_revisions

    is_in_time = orders.all_changes(
      before.orders,
      (key, _, _) => calendar.phase(before, tx.now, key.0) is :open,
    )
    kept_deadline = tx.keeps_rule("a week's orders don't change once it has begun", is_in_time)
    proved require kept_deadline

    // An order that an earlier release saved further ahead still has to be reviewed.
    are_near = orders.all_changes(before.orders, (key, was, order) => {
      order_rules.is_review(was, order) or not calendar.is_too_far_off(before, tx.now, key.0)
    })

    kept_horizon = tx.keeps_rule("a call saves no more than 52 weeks ahead", are_near)
    proved require kept_horizon

    is_same_monday = time_zone == before.time_zone
      or calendar.today(after, tx.now).monday() == calendar.today(before, tx.now).monday()
    kept_monday =
      tx.keeps_rule("a change of time zone never opens or closes a week", is_same_monday)
    proved require kept_monday

    // It's too late for a call back, so a dish that left the menu would leave her with no dinner.
    keeps_dishes = menus.all_changes(before.menus, (week, _, _) => {
      calendar.phase(before, tx.now, week) is :open
        or after.menu(week).has_same_places(before.menu(week))
    })

    kept_dishes =
      tx.keeps_rule("once a week has begun, its dishes are only corrected", keeps_dishes)
    proved require kept_dishes

    are_to_serve = menus.all_changes(
      before.menus,
      (week, _, _) => calendar.phase(before, tx.now, week) is not :over,
    )
    kept_served = tx.keeps_rule("a week that's over keeps the menu that it served", are_to_serve)
    proved require kept_served

    // This isn't proved, since it rests on each `tx.new_id()` being new.
    are_distinct =
      menus.all_changes(before.menus, (week, _, _) => after.menu(week).has_distinct_ids())
    tx.guard_rule("no two dishes in a week share an id", are_distinct)

    // The server's own changes, such as the review at each start, have no user.
    may_be_call = is_same_setup and tx.user_id != ""
    are_her_choices = orders.all_changes(before.orders, (_, old_order, new_order) => {
      order_rules.is_review(old_order, new_order)
        or (may_be_call and new_order?.saved_by == tx.user_id)
    })

    kept_choices = tx.keeps_rule("only a call picks, confirms or skips for her", are_her_choices)
    proved require kept_choices

    // Each order that changes adds one to the revisions' total.
    is_one_week = orders.total_change(before.orders, order => order.revision) <= 1
      or orders.all_changes(before.orders, (_, was, order) => order_rules.is_review(was, order))
    kept_one_week = tx.keeps_rule("a call saves just one senior's week", is_one_week)
    proved require kept_one_week

    reader = private_rows.read_as(charity)

    // The kitchen finds the orders by their seniors.
    are_kept = seniors.all_changes(before.seniors, (_, _, row) => row?.owner == charity)
    kept_seniors = tx.keeps_rule("a senior is never deleted or hidden", are_kept)
    proved require kept_seniors

    // This isn't a `where`, since rows from earlier releases may have "-", and still have to open.
    are_words = seniors.all_changes(before.seniors, (_, old_row, new_row) => {
      excluded = new_row?.read(reader)?.profile.diet.excluded else return true
      old_row?.read(reader)?.profile.diet.excluded == excluded
        or excluded.all(exclusion => has_letter_or_digit(exclusion) and is_one_name(exclusion))
    })

    kept_words = tx.keeps_rule("each exclusion is one name, with a letter or a digit", are_words)
    proved require kept_words

    checkers = after.checkers()
    saved_weeks_fit = orders.all_changes(before.orders, (key, old_order, new_order) => {
      is_same_week = old_order is some(was)
        and new_order is some(order)
        and order.stage == was.stage
        and order.picks == was.picks
      is_same_week or fitting.fits_if_confirmed(after, checkers, reader, key)
    })

    kept_fit = tx.keeps_rule("a week is only confirmed if it fits", saved_weeks_fit)
    proved require kept_fit

    open_weeks_fit = is_same_setup
      or calendar.open_order_keys(after, tx.now)
        .all(key => fitting.fits_if_confirmed(after, checkers, reader, key))
    kept_open_weeks = tx.keeps_rule(
      "a confirmed week still fits after a change to a senior, a menu or a food group",
      open_weeks_fit,
    )
    proved require kept_open_weeks

    are_needed = orders.all_changes(before.orders, (key, old_order, new_order) => {
      match (old_order?.stage, new_order?.stage) {
        (some(:call_back), _) => true
        (some(:confirmed), some(:call_back)) =>
          not fitting.saved_week_fits(after, checkers, reader, key)
        (_, some(:call_back)) => false  // A review could go on to confirm it.
        else => true
      }
    })

    kept_call_backs =
      tx.keeps_rule("only a confirmed week that no longer fits becomes a call back", are_needed)
    proved require kept_call_backs
  }
}
