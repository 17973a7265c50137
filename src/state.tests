// These tests break each rule in `State.rules` on purpose. The mutations never do, so nothing else
// would notice if a rule were weakened or removed.
import ../share/food { Dish }
import ../share/food_group { Definition }
import ./helpers/samples { edith, march, next_week, plain_week, sample_menu }

fn sample_state() -> State {
  var sample = State {}
  sample.seniors.insert("edith", Private(charity, Senior { profile: edith() }))
  sample.menus.insert(next_week, sample_menu())
  sample.orders.insert((next_week, "edith"), confirmed(1))
  sample
}

fn confirmed(revision: Int) -> Order {
  var order = Order { stage: :confirmed, revision, saved_by: "ann" }
  for day, name in plain_week { order.picks[day] = Text(name) }
  order
}

const week_before = march(1).start_of_day()

// Returns the name of the rule that Ann would break by this edit, or "" if it's allowed.
fn broken_by(
  role: Role,
  now: Moment = week_before,
  user_id: Str = "ann",
  before: State = sample_state(),
  make_edit: fn(edit State),
) -> Text {
  var after = copy before, tx = saved_state.fake_tx(user_id, now, role.rank())
  make_edit(edit after)
  saved_state.run_rules(before, after, edit tx)
  if tx.broken_rule is some(rule) { "{rule.text()}" } else { "" }
}

test "only a coordinator can set someone else's name" {
  expect broken_by(:volunteer, db => db.names.put("ann", "Ann")) == ""
  expect broken_by(:volunteer, db => db.names.put("bo", "Bo")).contains("someone else's name")
  expect broken_by(:coordinator, db => db.names.put("bo", "Bo")) == ""
}

test "only a coordinator changes a senior" {
  renamed = Private(charity, Senior { profile: Profile { ..edith(), name: "Edie" } })
  id = each("edith", "new")
  expect broken_by(:coordinator, db => db.seniors.put(id, renamed)) == ""
  expect broken_by(:volunteer, db => db.seniors.put(id, renamed)).contains("changes a senior")
}

test "only a coordinator changes a menu or the time zone" {
  expect broken_by(:coordinator, db => db.menus.put(march(15), sample_menu())) == ""
  expect broken_by(:volunteer, db => db.menus.remove(next_week)).contains("a menu")
  expect broken_by(:volunteer, db => { db.time_zone = "Asia/Tokyo" }).contains("the time zone")
}

// It has cleared nothing, so it rules out every dish for whoever excludes it.
fn group_named(name: Str, revision: Int = 1) -> FoodGroup {
  FoodGroup { definition: Definition { names: [name], foods: [] }, revision }
}

test "only a coordinator changes a food group" {
  expect broken_by(:coordinator, db => db.food_groups.put("a", group_named("dairy"))) == ""
  expect broken_by(:volunteer, db => db.food_groups.put("a", group_named("dairy")))
    .contains("a food group")
}

test "each change takes a food group's revision up by one" {
  var before = sample_state()
  before.food_groups.put("a", group_named("dairy"))
  for revision in 1..=3 {
    broken = broken_by(
      :coordinator,
      before: before,
      db => db.food_groups.put("a", group_named("milk", revision: revision)),
    )
    expect if revision == 2 { broken == "" } else { broken.contains("group's revision") }
  }
}

test "a confirmed week still fits after a change to a food group" {
  expect broken_by(:coordinator, db => db.food_groups.put("a", group_named("fish")))
    .contains("still fits")
}

test "exclusions are only saved with a letter or a digit" {
  var changed = Senior { profile: edith() }
  changed.profile.diet.excluded = ["fish", "-"]
  expect broken_by(
    :coordinator,
    db => db.seniors.put(each("edith", "new"), Private(charity, changed)),
  ).contains("a letter or a digit")
}

test "an exclusion is only saved if it's one name" {
  var changed = Senior { profile: edith() }
  changed.profile.diet.excluded = ["fish", "eggs/milk"]
  expect broken_by(
    :coordinator,
    db => db.seniors.put(each("edith", "new"), Private(charity, changed)),
  ).contains("one name")
}

test "a senior who was saved with a dash or a slash by an earlier release can still be paused" {
  var saved = Senior { profile: edith() }, before = State {}
  saved.profile.diet.excluded = [each("-", "eggs/milk")]
  before.seniors.put("edith", Private(charity, saved))
  var after = copy before, tx = saved_state.fake_tx("ann", Moment.epoch(), Role.coordinator.rank())
  after.seniors.put("edith", Private(charity, Senior { ..saved, is_paused: true }))
  saved_state.run_rules(before, after, edit tx)
  expect tx.broken_rule is none
}

fn save(edit db: State, order: Order, saved_by: Str = "ann") {
  db.orders.put((next_week, "edith"), Order { ..order, saved_by })
}

test "each change takes an order's revision up by one" {
  expect broken_by(:volunteer, db => save(edit db, confirmed(2))) == ""
  expect broken_by(:volunteer, db => save(edit db, Order { revision: each(1, 3) }))
    .contains("up by one")
  expect broken_by(:volunteer, db => db.orders.remove((next_week, "edith"))).contains("up by one")
}

test "a week's orders don't change once it has begun" {
  monday = next_week.start_of_day()
  expect broken_by(:admin, now: monday - 1s, db => save(edit db, confirmed(2))) == ""
  expect broken_by(:admin, now: monday, db => save(edit db, confirmed(2))).contains("has begun")
}

test "a call saves no more than 52 weeks ahead, though a review still does" {
  year_before = next_week.start_of_day() - 52 * 168h
  expect broken_by(:volunteer, now: year_before, db => save(edit db, confirmed(2))) == ""
  expect broken_by(:volunteer, now: year_before - 1s, db => save(edit db, confirmed(2)))
    .contains("52 weeks")
  once_paused = broken_by(:coordinator, now: year_before - 1s, db => {
    db.seniors.put("edith", Private(charity, Senior { profile: edith(), is_paused: true }))
    save(edit db, Order { ..confirmed(2), stage: :call_back })
  })

  expect once_paused == ""
}

test "a week is only confirmed if it fits" {
  var order = confirmed(2)
  (day, id) = each((0, "Fish pie"), (5, "Corned beef hash"), (1, "Lentil soup"), (6, ""))
  order.picks[day] = if id.is_empty() { none } else { Text(id) }
  expect broken_by(:volunteer, db => save(edit db, order)).contains("if it fits")
}

test "a confirmed week still fits after a change to a senior or a menu" {
  var changed = Senior { profile: edith() }
  match each(0..3) {
    0 => changed.profile.diet.excluded = ["lamb"]
    1 => changed.profile.diet.salt_limit = 6.99
    else => changed.is_paused = true
  }

  expect broken_by(:coordinator, db => db.seniors.put("edith", Private(charity, changed)))
    .contains("still fits")
  expect broken_by(:coordinator, db => db.menus.remove(next_week)).contains("still fits")
}

test "only a call picks, confirms or skips for her" {
  var order = confirmed(2)
  match each(0..4) {
    0 => order.picks[0] = "Baked ham"
    1 => order.note = "No answer"
    2 => order.stage = :choosing
    else => order.stage = :skipped
  }

  expect broken_by(:volunteer, db => save(edit db, order)) == ""
  expect broken_by(:volunteer, db => save(edit db, order, saved_by: "bo")).contains("only a call")
  expect broken_by(:admin, user_id: "", db => save(edit db, order, saved_by: ""))
    .contains("only a call")
  with_new_menu = broken_by(:coordinator, db => {
    db.menus.put(march(15), sample_menu())
    save(edit db, order)
  })

  expect with_new_menu.contains("only a call")
}

// Returns the rule that's broken by moving Edith's week, which fits, from one stage to another.
fn broken_by_moving(from: Stage, to: Stage, user_id: Str) -> Text {
  var before = sample_state()
  save(edit before, Order { ..confirmed(1), stage: from })
  broken_by(:admin, user_id: user_id, before: before, db => save(edit db, Order {
    ..confirmed(2),
    stage: to,
  }))
}

test "a start confirms only a week that she had confirmed" {
  expect broken_by_moving(:call_back, :confirmed, "") == ""
  expect broken_by_moving(each(Stage.choosing, :skipped), :confirmed, "").contains("only a call")
}

test "only a confirmed week that no longer fits becomes a call back" {
  from = each(Stage.confirmed, :choosing, :skipped)
  expect broken_by_moving(from, :call_back, "ann").contains("becomes a call back")
  once_paused = broken_by(:coordinator, db => {
    db.seniors.put("edith", Private(charity, Senior { profile: edith(), is_paused: true }))
    save(edit db, Order { ..confirmed(2), stage: :call_back })
  })

  expect once_paused == ""
}

test "a call saves just one senior's week" {
  (week, senior_id) = each((next_week, "walter"), (march(15), "edith"))
  other = Order { stage: :skipped, revision: 1, saved_by: "ann" }
  expect broken_by(:volunteer, db => db.orders.put((week, senior_id), other)) == ""
  with_both = broken_by(:volunteer, db => {
    db.orders.put((week, senior_id), other)
    save(edit db, confirmed(2))
  })

  expect with_both.contains("just one")
}

test "a change of time zone never opens or closes a week" {
  monday = next_week.start_of_day()
  (zone, now) = each(("America/Chicago", monday + 1h), ("Asia/Tokyo", monday - 1h))
  expect broken_by(:admin, now: now, db => { db.time_zone = zone }).contains("opens or closes")
  expect broken_by(:admin, now: now + 48h, db => { db.time_zone = zone }) == ""
}

test "once a week has begun, its dishes are only corrected" {
  monday = next_week.start_of_day()
  var menu = sample_menu()
  menu.dishes[1].recipe.salt = 3
  expect broken_by(:admin, now: monday, db => db.menus.put(next_week, menu)) == ""
  match each(0..4) {
    0 => _ = menu.dishes.pop()
    1 => menu.dishes.push(Dish { ..menu.dishes[1], id: "new" })
    2 => menu.dishes[1].id = "new"
    else => menu.dishes[1].day = 6
  }

  expect broken_by(:admin, now: monday - 1s, db => db.menus.put(next_week, menu)) == ""
  expect broken_by(:admin, now: monday, db => db.menus.put(next_week, menu))
    .contains("only corrected")
}

test "a week that's over keeps the menu that it served" {
  monday_after = march(15).start_of_day()
  var menu = sample_menu()
  menu.dishes[1].recipe.salt = 3
  expect broken_by(:admin, now: monday_after - 1s, db => db.menus.put(next_week, menu)) == ""
  expect broken_by(:admin, now: monday_after, db => db.menus.put(next_week, menu))
    .contains("that it served")
}

test "no two dishes in a week share an id" {
  var menu = sample_menu()
  menu.dishes[each(1, 15)].id = "Lentil soup"
  expect broken_by(:admin, db => db.menus.put(march(15), menu)).contains("share an id")
}

test "a senior is never deleted or hidden" {
  (monday, hidden) = (next_week.start_of_day(), Private("ann", Senior { profile: edith() }))
  expect broken_by(:admin, now: monday, db => db.seniors.remove("edith")).contains("never deleted")
  expect broken_by(:admin, now: monday, db => db.seniors.put("edith", hidden)).contains("or hidden")
}
