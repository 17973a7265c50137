// What the server saves, and the rules that it follows. Rows are held in memory, and each change is
// synced to a log on disk before the reply is sent.
import time { Date }
import server/members
import server/private_rows { Private }
import server/saved_state
import server/store
import ../share/food { Menu }
import ../share/food_group { Checker, Checkers, FoodGroup, groups_of }
import ../share/senior { Note, Profile }
import ./order_rules
import ./plan { Picks, no_picks }
import ./roles { Role }
import ./setup_rules

// A form shows the message that follows each `where`.
pub type UserName = Text
  where not it.is_blank() and it.char_count() <= 100, "Enter a name of up to 100 characters."

// A senior who is paused gets no calls and no dinners.
pub data Senior { profile: Profile, is_paused: Bool = false }

// Every senior's row has this owner. access.stet says who may look inside one.
pub const charity = "charity"

// A `call_back` was confirmed, but a coordinator's change means that it no longer fits.
pub type Stage = choosing | confirmed | call_back | skipped

// One senior's dinners for one week. `note` is for whoever calls her next.
pub data Order {
  picks: Picks = no_picks,
  stage: Stage = :choosing,
  note: Note = "",
  revision: Int = 0,
  saved_by: Text = "",
  saved_at: Moment? = none,
}

pub type State {
  // By user id. Show these to others, and not email addresses.
  pub names: store.Table<Text, UserName> = store.Table(),
  pub seniors: store.Table<Text, Private<Senior>> = store.Table(),  // by id
  pub menus: store.Table<Date, Menu> = store.Table(),               // by week

  // By week and senior's id, so nobody can have two orders for a week.
  pub orders: store.Table<(Date, Text), Order> = store.Table(),
  pub time_zone: Text = "UTC",
  pub food_groups: store.Table<Text, FoodGroup> = store.Table(),  // by id
}

pub State is store.Tables

pub fn State.menu(self, week: Date) -> Menu { @menus.get(week) else Menu {} }

pub fn State.checkers(self) -> Checkers { checkers_for(@food_groups) }

fn checkers_for(groups: store.Table<Text, FoodGroup>) -> Checkers {
  claim groups_of(result) == groups.entries().map(entry => entry.1)

  groups.all().values().map(group => Frozen.of(Checker(group)))
}

pub const database = saved_state.Database<State>.new()

// Users sign in with an email address that they've shown is theirs. Their session is in a cookie.
pub const store_options: saved_state.Options = saved_state.Options {
  members: members.Options {
    token_transport: :cookie,
    names: :confirmed_emails,
    // So that an admin who leaves can be removed by another. Any admin can then demote or disable
    // the rest, so say that in your README.
    top_role: Role.admin.rank(),
  },
}

pub State is saved_state.Stored {
  keeps_members = true
  keeps_jobs = true
  staff_role = Role.coordinator.rank()  // The lowest rank for an export that takes `Staff`.

  // This runs after every change, whichever mutation, job or sign-up made it. If a rule is broken,
  // nothing is saved. state.tests breaks each one on purpose.
  //
  // A rule takes three steps. It works out whether it `holds`. `tx.keeps_rule` then refuses the
  // change if it doesn't, as the server runs. Last, `proved require` has `stet prove` show that
  // this never happens. That line isn't run, so the call can't go inside it. The two rules that
  // aren't proved end with `tx.guard_rule` instead.
  fn rules(before: State, after: State, edit tx: saved_state.Tx) {
    // A new table won't compile until it's listed here, as a reminder to give it rules.
    State { names: _, seniors: _, menus: _, orders: _, time_zone: _, food_groups: _ } = after
    (reader, checkers) = (private_rows.read_as(charity), after.checkers())

    // Who may change what. One proved rule has to stay in this function, or the prover would judge
    // the others by any two states, and not by the changes that the server can make.
    is_coordinator = tx.role >= Role.coordinator.rank()
    holds = is_coordinator
      or (setup_rules.is_same_setup(before, after) and after.time_zone == before.time_zone)
    kept = tx.keeps_rule(
      "only a coordinator changes a senior, a menu, a food group or the time zone",
      holds,
    )
    proved require kept

    only_own_name =
      after.names.all_changes(before.names, (member_id, _, _) => member_id == tx.user_id)
    tx.guard_rule("only a coordinator can set someone else's name", only_own_name or is_coordinator)

    // Seniors.
    setup_rules.seniors_stay(before, after, edit tx)
    setup_rules.exclusions_are_names(before, after, reader, edit tx)

    // Menus.
    setup_rules.begun_weeks_keep_dishes(before, after, edit tx)
    setup_rules.served_menus_stay(before, after, edit tx)
    setup_rules.dish_ids_differ(before, after, edit tx)

    // Food groups and the time zone.
    setup_rules.group_revisions_follow_on(before, after, edit tx)
    setup_rules.new_zone_keeps_week(before, after, edit tx)

    // When and how an order is saved.
    order_rules.revisions_follow_on(before, after, edit tx)
    order_rules.begun_weeks_are_closed(before, after, edit tx)
    order_rules.calls_stay_within_horizon(before, after, edit tx)
    order_rules.only_calls_choose(before, after, edit tx)
    order_rules.calls_save_one_week(before, after, edit tx)

    // Which weeks are confirmed.
    order_rules.newly_confirmed_weeks_fit(before, after, checkers, reader, edit tx)
    order_rules.confirmed_weeks_still_fit(before, after, checkers, reader, edit tx)
    order_rules.call_backs_are_needed(before, after, checkers, reader, edit tx)
  }
}
