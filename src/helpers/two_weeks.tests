// Helpers for the scenes about "Same as last week", in which two weeks in a row have the same menu.
import calls { Edit, ExportCall, Seen }
import server/scenarios { TestClient }
import ../../share/food { Dish, Recipe }
import ../../share/weeks { Day, Week }
import ../account { joined }
import ../call_sheet { CallSheet }
import ../kitchen
import ../menus
import ../orders { Repeated }
import ../senior_week { Version }
import ./plain_menu { add_excluding, confirm_others_on, plain_menu_with }
import ./samples { march, next_week, no_copies }

pub const first_week: Week = next_week
pub const second_week: Week = march(15)

// What Rose has confirmed for the first week.
pub const usual: List<Text> = ["Soup", "Fish pie", "Plain", "Plain", "Stew", "Plain", "Plain"]

// Returns the coordinator, the volunteer Ann, and Rose's id.
pub fn rose_and_two_weeks() -> (TestClient, TestClient, Text) {
  office = plain_menu_with([(0, "Soup", "leeks"), (1, "Fish pie", "cod"), (4, "Stew", "beef")])
  office.send(Server.menus.copy_week(second_week, first_week))
  rose = add_excluding(office, "Rose", [])
  confirm_others_on(office, rose, [0, 1, 4])
  (office, joined("ann"), rose)
}

pub fn sheet_for(caller: TestClient, id: Str, week: Week = second_week) -> CallSheet {
  caller.send(Server.call_sheet.get(week, id))
}

pub fn seen(caller: TestClient, id: Str, week: Week = second_week) -> Seen<Version> {
  Seen.of(sheet_for(caller, id, week: week).version)
}

// Each day's dinner as her sheet shows it, or "" if it has none.
pub fn dinners(caller: TestClient, id: Str, week: Week = second_week) -> List<Text> {
  var names = List.filled(7, Text(""))
  for dish in sheet_for(caller, id, week: week).version.dinners {
    names[dish.day] = dish.recipe.name
  }

  names
}

pub fn pick_on(caller: TestClient, id: Str, day: Day, name: Str, week: Week = second_week) {
  shown = sheet_for(caller, id, week: week)
  caller.send(Server.orders.pick(Seen.of(shown.version), named(shown.days[day].offers, name)))
}

pub fn pressing(caller: TestClient, id: Str, week: Week = second_week) -> ExportCall<Repeated> {
  Server.orders.repeat_last_week(seen(caller, id, week: week))
}

pub fn portions(office: TestClient, week: Week) -> Int {
  office.send(Server.kitchen.sheet(week)).totals.sum(total => total.portions)
}

// These two change the second week's menu.
pub fn replace_dish(office: TestClient, name: Str, recipe: Recipe) {
  dish = named(office.send(Server.menus.board(second_week)).dishes, name)
  change = Edit.of(dish.recipe, recipe)
  _ = office.send(Server.menus.correct_dish(second_week, dish.id, no_copies(), change))
}

pub fn remove_dish(office: TestClient, name: Str, day: Day) {
  dishes = office.send(Server.menus.board(second_week)).dishes.filter(dish => dish.day == day)
  office.send(Server.menus.remove_dish(second_week, Seen.of(named(dishes, name))))
}

fn named(dishes: [Dish], name: Str) -> Dish {
  dishes.first_where(dish => dish.recipe.name == name) else panic("it isn't there")
}
