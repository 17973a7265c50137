// The rules about what coordinators set up: the seniors, the menus, the food groups and the time
// zone. `State.rules` runs them, and says how they're written.
import server/private_rows { Reader }
import server/saved_state { Tx }
import ../share/exclusions { has_letter_or_digit, is_one_name }
import ./calendar
import ./state { State, charity }

// Whether the change leaves every senior, menu and food group as it was.
pub fn is_same_setup(before: State, after: State) -> Bool {
  after.seniors.all_changes(before.seniors, (_, _, _) => false)
    and after.menus.all_changes(before.menus, (_, _, _) => false)
    and after.food_groups.all_changes(before.food_groups, (_, _, _) => false)
}

// ## Seniors

// The kitchen finds the orders by their seniors.
pub fn seniors_stay(before: State, after: State, edit tx: Tx) {
  holds = after.seniors.all_changes(before.seniors, (_, _, row) => row?.owner == charity)
  kept = tx.keeps_rule("a senior is never deleted or hidden", holds)
  proved require kept
}

// This isn't a `where`, since rows from earlier releases may have "-", and still have to open.
pub fn exclusions_are_names(before: State, after: State, reader: Reader, edit tx: Tx) {
  holds = after.seniors.all_changes(before.seniors, (_, old_row, new_row) => {
    excluded = new_row?.read(reader)?.profile.diet.excluded else return true
    old_row?.read(reader)?.profile.diet.excluded == excluded
      or excluded.all(exclusion => has_letter_or_digit(exclusion) and is_one_name(exclusion))
  })

  kept = tx.keeps_rule("each exclusion is one name, with a letter or a digit", holds)
  proved require kept
}

// ## Menus

// It's too late for a call back, so a dish that left the menu would leave her with no dinner.
pub fn begun_weeks_keep_dishes(before: State, after: State, edit tx: Tx) {
  holds = after.menus.all_changes(before.menus, (week, _, _) => {
    calendar.phase(before, tx.now, week) is :open
      or after.menu(week).has_same_places(before.menu(week))
  })

  kept = tx.keeps_rule("once a week has begun, its dishes are only corrected", holds)
  proved require kept
}

pub fn served_menus_stay(before: State, after: State, edit tx: Tx) {
  holds = after.menus.all_changes(
    before.menus,
    (week, _, _) => calendar.phase(before, tx.now, week) is not :over,
  )
  kept = tx.keeps_rule("a week that's over keeps the menu that it served", holds)
  proved require kept
}

// This isn't proved, since it rests on each `tx.new_id()` being new.
pub fn dish_ids_differ(before: State, after: State, edit tx: Tx) {
  holds = after.menus.all_changes(before.menus, (week, _, _) => after.menu(week).has_distinct_ids())
  tx.guard_rule("no two dishes in a week share an id", holds)
}

// ## Food groups and the time zone

pub fn group_revisions_follow_on(before: State, after: State, edit tx: Tx) {
  holds = after.food_groups.all_changes(before.food_groups, (_, old_group, new_group) => {
    group = new_group else return true
    group.revision - 1 == (old_group?.revision else 0)
  })

  kept = tx.keeps_rule("each change takes a food group's revision up by one", holds)
  proved require kept
}

pub fn new_zone_keeps_week(before: State, after: State, edit tx: Tx) {
  holds = after.time_zone == before.time_zone
    or calendar.today(after, tx.now).monday() == calendar.today(before, tx.now).monday()
  kept = tx.keeps_rule("a change of time zone never opens or closes a week", holds)
  proved require kept
}
