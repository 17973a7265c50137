// The coordinator's menu for each week.
import calls { Edit, Seen }
import text_search
import unicode
import server/backend { Now, Staff, Tx }
import ../share/exclusions { has_letter_or_digit, simplified }
import ../share/food { Dish, Menu, Recipe, most_dishes_a_day }
import ../share/weeks { Day, Week, day_name }
import ./calendar { ShownWeek }
import ./call_backs
import ./state { State }

pub data MenuBoard { shown: ShownWeek, dishes: List<Dish>, weeks_to_copy: List<Week> }

export query board(_: Staff, db: State, now: Now, week: Week?) -> MenuBoard {
  shown = calendar.shown_week(db, now, week)
  recent = db.menus.all().reversed().limit(12).keys().filter_map(date => Week.of(date))
  MenuBoard {
    shown,
    dishes: db.menu(shown.week).dishes,
    weeks_to_copy: recent.filter(other => not db.menu(other).dishes.is_empty()),
  }
}

// The newest recipe of each name from the last year of menus, for the forms to suggest.
export query cookbook(_: Staff, db: State) -> List<Recipe> {
  var by_name = Map<Text, Recipe>()
  for menu in recent_menus(db) {
    for dish in menu.dishes {
      name = unicode.name_key(dish.recipe.name)
      if not by_name.has(name) { by_name[name] = dish.recipe }
    }
  }

  by_name.values()
}

// Everything in those menus' dishes. The cookbook has less, since two recipes may share a name.
export query ingredients(_: Staff, db: State) -> List<Text> {
  var found = Set<Text>()
  for menu in recent_menus(db) {
    for dish in menu.dishes {
      for name in dish.recipe.ingredients { _ = found.add(name) }
    }
  }

  found.keys().sorted_by(name => text_search.fold(name))
}

fn recent_menus(db: State) -> List<Menu> { db.menus.all().reversed().limit(52).values() }

export mutation add_dish(
  staff: Staff,
  edit db: State,
  edit tx: Tx,
  week: Week,
  day: Day,
  recipe: Recipe,
) {
  var menu = open_menu(db, tx.now, week)
  if menu.on(day).size >= most_dishes_a_day {
    fail calls.invalid("{day_name(day)} already has {most_dishes_a_day} dishes. Remove one first.")
  }

  dish = Dish { id: tx.new_id(), day, recipe }
  check_ingredients(recipe)
  check_name_is_free(menu, dish)
  menu.dishes.push(dish)
  save(edit db, staff, tx.now, week, menu)
}

export mutation copy_week(staff: Staff, edit db: State, edit tx: Tx, week: Week, source: Week) {
  if not open_menu(db, tx.now, week).dishes.is_empty() {
    fail calls.invalid("This week already has dishes, so nothing was copied.")
  }

  var menu = db.menu(source)
  for edit dish in menu.dishes { dish.id = tx.new_id() }
  save(edit db, staff, tx.now, week, menu)
}

// This works while the week is under way too, since a forgotten ingredient matters most then.
export mutation correct_dish(
  staff: Staff,
  edit db: State,
  edit tx: Tx,
  week: Week,
  id: Text,
  change: Edit<Recipe>,
) -> Recipe {
  if calendar.phase(db, tx.now, week) is :over {
    fail calls.invalid("That week is over, so its menu can't change.")
  }

  var menu = db.menu(week)
  place = place_of(menu, id)
  recipe = change.over(menu.dishes[place].recipe)
  check_ingredients(recipe)
  check_name_is_free(menu, Dish { ..menu.dishes[place], recipe })
  menu.dishes[place].recipe = recipe
  prove menu.has_same_places(db.menu(week))
  save(edit db, staff, tx.now, week, menu)
  recipe
}

export mutation remove_dish(
  staff: Staff,
  edit db: State,
  edit tx: Tx,
  week: Week,
  seen: Seen<Dish>,
) {
  var menu = open_menu(db, tx.now, week)
  removed = menu.dishes.remove(place_of(menu, seen.value.id))
  seen.check_unchanged(removed)
  save(edit db, staff, tx.now, week, menu)
}

fn save(edit db: State, staff: Staff, now: Moment, week: Week, take menu: Menu) {
  db.menus.put(week, menu)
  call_backs.review(edit db, staff.role, now)
}

fn open_menu(db: State, now: Moment, week: Week) -> Menu {
  if calendar.phase(db, now, week) is not :open {
    fail calls.invalid("That week has begun, so dishes can't be added or removed.")
  }

  db.menu(week)
}

fn place_of(menu: Menu, id: Str) -> Size {
  menu.dishes.find_where(dish => dish.id == id)
    else fail calls.not_found("That dish is no longer on the menu.")
}

// A "?" in place of an ingredient would get past every exclusion.
fn check_ingredients(recipe: Recipe) {
  if not recipe.ingredients.all(ingredient => has_letter_or_digit(ingredient)) {
    fail calls.invalid("Each ingredient needs a letter or a digit.")
  }
}

// Neither a senior nor the kitchen could tell two such dishes apart.
fn check_name_is_free(menu: Menu, dish: Dish) {
  name = simplified(dish.recipe.name)
  holders = menu.on(dish.day).filter(other => simplified(other.recipe.name) == name)

  // A dish can always keep its name, even if an earlier release gave that to another too.
  if holders.any(holder => holder.id == dish.id) { return }
  if not holders.is_empty() {
    fail calls.invalid("{day_name(dish.day)} already has a dish with that name.")
  }
}
