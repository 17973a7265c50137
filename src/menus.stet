// The coordinator's menu for each week.
part menus/corrections, menus/suggestions

import calls { Edit, Seen }
import text_search
import time { Date }
import unicode
import server/backend { Now, Staff, Tx }
import ../share/exclusions { has_letter_or_digit }
import ../share/food { Dish, Menu, Recipe, most_dishes_a_day }
import ../share/food_group { Checkers, Item }
import ../share/names { have_same_letters, is_same_name, key_of_name }
import ../share/weeks { Day, Week, date_of, day_name, phase_on }
import ./calendar { ShownWeek }
import ./call_backs
import ./saved
import ./state { State }

// `unchecked` counts the different ingredients that some food group hasn't checked.
pub data MenuBoard {
  shown: ShownWeek,
  dishes: List<Dish>,
  weeks_to_copy: List<Week>,
  unchecked: Int,
}

export query board(_: Staff, db: State, now: Now, week: Week?) -> MenuBoard {
  shown = calendar.shown_week(db, now, week)
  recent = db.menus.all().reversed().limit(12).keys().filter_map(date => Week.of(date))
  MenuBoard {
    shown,
    dishes: db.menu(shown.week).dishes,
    weeks_to_copy: recent.filter(other => not db.menu(other).dishes.is_empty()),
    unchecked: count_unchecked(db.checkers(), db.menu(shown.week)),
  }
}

fn count_unchecked(checkers: Checkers, menu: Menu) -> Int {
  items = menu.dishes.flat_map(dish => dish.recipe.ingredients.map(name => Item.ingredient(name)))
  unchecked =
    items.filter(item => checkers.any(checker => checker.standing(item) == some(:unchecked)))
  Set.of(unchecked.map(item => item.key())).size
}

export mutation add_dish(
  staff: Staff,
  edit db: State,
  edit tx: Tx,
  week: Week,
  day: Day,
  recipe: Recipe,
) {
  var menu = open_menu(db, tx.now, week)
  if menu.on(day).size >= most_dishes_a_day {
    fail calls.invalid("{day_name(day)} already has {most_dishes_a_day} dishes. Remove one first.")
  }

  dish = Dish { id: tx.new_id(), day, recipe }
  check_ingredients(recipe)
  check_name_is_free(menu, dish)
  menu.dishes.push(dish)
  save(edit db, staff, tx.now, week, menu)
}

export mutation copy_week(staff: Staff, edit db: State, edit tx: Tx, week: Week, source: Week) {
  if not open_menu(db, tx.now, week).dishes.is_empty() {
    fail calls.invalid("This week already has dishes, so nothing was copied.")
  }

  var menu = db.menu(source)
  for edit dish in menu.dishes { dish.id = tx.new_id() }
  save(edit db, staff, tx.now, week, menu)
}

export mutation remove_dish(
  staff: Staff,
  edit db: State,
  edit tx: Tx,
  week: Week,
  seen: Seen<Dish>,
) {
  var menu = open_menu(db, tx.now, week)
  removed = menu.dishes.remove(place_of(menu, seen.value.id))
  seen.check_unchanged(removed)
  save(edit db, staff, tx.now, week, menu)
}

fn save(edit db: State, staff: Staff, now: Moment, week: Week, take menu: Menu) {
  db.menus.put(week, menu)
  call_backs.review(edit db, staff.role, now)
}

fn open_menu(db: State, now: Moment, week: Week) -> Menu {
  if calendar.phase(db, now, week) is not :open {
    fail calls.invalid("That week has begun, so dishes can't be added or removed.")
  }

  db.menu(week)
}

fn place_of(menu: Menu, id: Str) -> Size {
  menu.dishes.find_where(dish => dish.id == id)
    else fail calls.not_found("That dish is no longer on the menu.")
}

// A "?" in place of an ingredient would get past every exclusion.
fn check_ingredients(recipe: Recipe) {
  if not recipe.ingredients.all(ingredient => has_letter_or_digit(ingredient)) {
    fail calls.invalid("Each ingredient needs a letter or a digit.")
  }
}

// Neither a senior nor the kitchen could tell two such dishes apart.
fn check_name_is_free(menu: Menu, dish: Dish) {
  name = key_of_name(dish.recipe.name)
  holders = menu.on(dish.day).filter(other => key_of_name(other.recipe.name) == name)

  // A dish can always keep its name, even if an earlier release gave that to another too.
  if holders.any(holder => holder.id == dish.id) { return }
  if not holders.is_empty() {
    fail calls.invalid("{day_name(dish.day)} already has a dish with that name.")
  }
}
