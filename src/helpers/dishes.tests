// What a coordinator does to a menu. If several of a week's dishes have the name, give the day too.
import calls { Edit, Seen }
import server/scenarios { TestClient }
import ../../share/food { Dish, Recipe }
import ../../share/weeks { Day, Week }
import ../menus { Serving }
import ./samples { next_week, recipe }

// The dish has 1 g of salt.
pub fn serve(office: TestClient, week: Week, day: Day, name: Str, ingredients: Str) {
  office.send(Server.menus.add_dish(week, day, recipe(name, 1, ingredients)))
}

pub fn dish_named(office: TestClient, name: Str, day: Day? = none, week: Week = next_week) -> Dish {
  only_dish(office.send(Server.menus.board(week)).dishes, name, day)
}

pub fn only_dish(dishes: [Dish], name: Str, day: Day?) -> Dish {
  [found] = dishes.filter(dish => dish.recipe.name == name and (day is none or day == dish.day))
    else panic("there isn't just one such dish")
  found
}

// Corrects that dish, and none of its copies.
pub fn correct(
  office: TestClient,
  name: Str,
  corrected: Recipe,
  day: Day? = none,
  week: Week = next_week,
) {
  dish = dish_named(office, name, day: day, week: week)
  change = Edit.of(dish.recipe, corrected)
  _ = office.send(Server.menus.correct_dish(week, dish.id, no_copies(), change))
}

pub fn no_copies() -> Seen<List<Serving>> { Seen.of(List<Serving>()) }

pub fn remove_dish(office: TestClient, name: Str, day: Day? = none, week: Week = next_week) {
  dish = dish_named(office, name, day: day, week: week)
  office.send(Server.menus.remove_dish(week, Seen.of(dish)))
}
