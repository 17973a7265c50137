// These tests break each rule in `State.rules` on purpose. The mutations never do, so nothing else
// would notice if a rule were weakened or removed.
import ./samples { edith, next_week, sample_menu }

fn sample_state() -> State {
  var sample = State {}
  sample.seniors.insert("edith", Private(charity, Senior { profile: edith() }))
  sample.menus.insert(next_week, sample_menu())
  sample
}

// Returns the name of the rule that Ann would break by this edit, or "" if it's allowed.
fn broken_by(role: Role, make_edit: fn(edit State)) -> Text {
  before = sample_state()
  var after = copy before, tx = saved_state.fake_tx("ann", Moment.epoch(), role.rank())
  make_edit(edit after)
  saved_state.run_rules(before, after, edit tx)
  if tx.broken_rule is some(rule) { "{rule.text()}" } else { "" }
}

test "only a coordinator can set someone else's name" {
  expect broken_by(:volunteer, db => db.names.put("ann", "Ann")) == ""
  expect broken_by(:volunteer, db => db.names.put("bo", "Bo")).contains("someone else's name")
  expect broken_by(:coordinator, db => db.names.put("bo", "Bo")) == ""
}

test "only a coordinator changes a senior" {
  renamed = Private(charity, Senior { profile: Profile { ..edith(), name: "Edie" } })
  id = each("edith", "new")
  expect broken_by(:coordinator, db => db.seniors.put(id, renamed)) == ""
  expect broken_by(:volunteer, db => db.seniors.put(id, renamed)).contains("changes a senior")
}

test "only a coordinator changes a menu or the time zone" {
  expect broken_by(:coordinator, db => db.menus.remove(next_week)) == ""
  expect broken_by(:volunteer, db => db.menus.remove(next_week)).contains("a menu")
  expect broken_by(:volunteer, db => { db.time_zone = "Asia/Tokyo" }).contains("the time zone")
}
