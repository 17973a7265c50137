// For scenes that start on rows which an earlier release saved, and this one would refuse.
import time { Date }
import server/private_rows { Private }
import server/rules
import server/saved_state
import server/scenarios
import server/store
import ../../share/food { Diet, Dish, Menu, Recipe }
import ../../share/senior { Profile }
import ../../share/weeks { Day, every_day }
import ../main { test_settings }
import ../state { Order, Senior, UserName, charity, store_options }
import ./samples { next_week, recipe, walter }

// The tables that it saved, with none of this release's rules.
pub data EarlierState {
  names: store.Table<Text, UserName> = store.Table(),
  seniors: store.Table<Text, Private<Senior>> = store.Table(),
  menus: store.Table<Date, Menu> = store.Table(),
  orders: store.Table<(Date, Text), Order> = store.Table(),
  time_zone: Text = "UTC",
}

pub EarlierState is store.Tables

pub EarlierState is saved_state.Stored {
  keeps_members = true
  keeps_jobs = true

  fn rules(_before: EarlierState, _after: EarlierState, edit _tx: saved_state.Tx) {}
}

// Edith and Bea both exclude fish. Next week has Plain each day and this other dish, which Edith
// has confirmed. Bea has confirmed seven Plains. Their ids are their names.
pub fn last_release(other_day: Day, other: Recipe) -> EarlierState {
  var menu = Menu {}, order = Order { stage: :confirmed, revision: 8 }, rows = EarlierState {}
  for day in every_day {
    menu.dishes.push(Dish { id: "plain {day}", day, recipe: recipe("Plain", 1, "water") })
    order.picks[day] = "plain {day}"
  }

  menu.dishes.push(Dish { id: "other", day: other_day, recipe: other })
  rows.menus.put(next_week, menu)
  for name in ["Bea", "Edith"] {
    profile = Profile { ..walter(), name, diet: Diet { excluded: ["fish"], salt_limit: 20 } }
    if name == "Edith" { order.picks[other_day] = "other" }
    rows.seniors.put(name, Private(charity, Senior { profile }))
    rows.orders.put((next_week, Text(name)), order)
  }

  rows
}

// Like `play`, but each start of the server finds these rows on its disk.
pub fn play_on(rows: EarlierState, scene: fn()) {
  scenarios.run(
    () => save_and_serve(rows) catch e { panic("{e}") },
    settings: test_settings(),
    scene,
  )
}

fn save_and_serve(rows: EarlierState) -> u8 {
  earlier = saved_state.Database<EarlierState>.new()
  with saved_state.Store = earlier.open(store_options) {
    earlier.change(rules.no_caller(), (db, _) => {
      for row in rows.seniors.all() { db.seniors.put(row.key(), row.value()) }
      for row in rows.menus.all() { db.menus.put(row.key(), row.value()) }
      for row in rows.orders.all() { db.orders.put(row.key(), row.value()) }
    })

    earlier.close()
  }

  main.main()
}
