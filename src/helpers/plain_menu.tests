// Helpers for the scenes in which each day has a dish called Plain, and a few days have another.
// Every dish has 1 g of salt, and every limit is 20 g.
import server/scenarios { TestClient }
import ../../share/food { Diet, Ingredients }
import ../../share/senior { Profile }
import ../../share/weeks { Day, Week, every_day }
import ../account { signed_in }
import ../call_sheet
import ../kitchen
import ../menus
import ../orders
import ../seniors
import ./calling { fresh, sheet }
import ./samples { next_week, recipe, walter }

// Enters next week's menu, with these days' dishes and their ingredients. Returns the coordinator.
pub fn plain_menu_with(others: [(Day, Str, Str)]) -> TestClient {
  office = signed_in("admin")
  for day in every_day { serve(office, next_week, day, "Plain", "water") }
  for (day, name, ingredients) in others { serve(office, next_week, day, name, ingredients) }
  office
}

pub fn serve(office: TestClient, week: Week, day: Day, name: Str, ingredients: Str) {
  office.send(Server.menus.add_dish(week, day, recipe(name, 1, ingredients)))
}

// Returns her id.
pub fn add_excluding(office: TestClient, name: Str, excluded: Ingredients) -> Text {
  diet = Diet { excluded, salt_limit: 20 }
  office.send(Server.seniors.add(Profile { ..walter(), name, diet }))
}

// Confirms next week, with the other dish on these days and Plain on the rest.
pub fn confirm_others_on(caller: TestClient, id: Str, days: [Day]) {
  for day in every_day {
    offers = sheet(caller, id).days[day].offers
    caller.send(Server.orders.pick(fresh(caller, id), offers[Int(days.has(day))]))
  }

  caller.send(Server.orders.confirm(fresh(caller, id)))
}

// The days of this week on which she's offered the dish.
pub fn days_offering(caller: TestClient, id: Str, week: Week, name: Str) -> List<Day> {
  days = caller.send(Server.call_sheet.get(week, id)).days
  every_day.filter(day => days[day].offers.any(dish => dish.recipe.name == name))
}

// How many of next week's dinners on this day aren't Plain.
pub fn other_portions(office: TestClient, day: Day) -> Int {
  totals = office.send(Server.kitchen.sheet(next_week)).totals
  totals
    .filter(total => total.dish.day == day and total.dish.recipe.name != "Plain")
    .sum(total => total.portions)
}
