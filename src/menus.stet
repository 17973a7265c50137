// The coordinator's menu for each week.
import calls { Edit, Seen }
import text_search
import time { Date }
import unicode
import server/backend { Now, Staff, Tx }
import ../share/exclusions { has_letter_or_digit }
import ../share/food { Dish, Menu, Recipe, most_dishes_a_day }
import ../share/food_group { Checkers, Item }
import ../share/names { have_same_letters, is_same_name, key_of_name }
import ../share/weeks { Day, Week, date_of, day_name, phase_on }
import ./calendar { ShownWeek }
import ./call_backs
import ./saved
import ./state { State }

// `unchecked` counts the different ingredients that some food group hasn't checked.
pub data MenuBoard {
  shown: ShownWeek,
  dishes: List<Dish>,
  weeks_to_copy: List<Week>,
  unchecked: Int,
}

export query board(_: Staff, db: State, now: Now, week: Week?) -> MenuBoard {
  shown = calendar.shown_week(db, now, week)
  recent = db.menus.all().reversed().limit(12).keys().filter_map(date => Week.of(date))
  MenuBoard {
    shown,
    dishes: db.menu(shown.week).dishes,
    weeks_to_copy: recent.filter(other => not db.menu(other).dishes.is_empty()),
    unchecked: count_unchecked(db.checkers(), db.menu(shown.week)),
  }
}

fn count_unchecked(checkers: Checkers, menu: Menu) -> Int {
  items = menu.dishes.flat_map(dish => dish.recipe.ingredients.map(name => Item.ingredient(name)))
  unchecked =
    items.filter(item => checkers.any(checker => checker.standing(item) == some(:unchecked)))
  Set.of(unchecked.map(item => item.key())).size
}

// The newest recipe of each name from the last year of menus, for the forms to suggest.
export query cookbook(_: Staff, db: State) -> List<Recipe> {
  var by_name = Map<Text, Recipe>()
  for menu in recent_menus(db) {
    for dish in menu.dishes {
      name = unicode.name_key(dish.recipe.name)
      if not by_name.has(name) { by_name[name] = dish.recipe }
    }
  }

  by_name.values()
}

// Everything in those menus' dishes. The cookbook has less, since two recipes may share a name.
export query ingredients(_: Staff, db: State) -> List<Text> {
  var found = Set<Text>()
  for menu in recent_menus(db) {
    for dish in menu.dishes {
      for name in dish.recipe.ingredients { _ = found.add(name) }
    }
  }

  found.keys().sorted_by(name => text_search.fold(name))
}

export query dish_names(_: Staff, db: State) -> List<Text> {
  names = recent_menus(db).flat_map(menu => menu.dishes.map(dish => Text(dish.recipe.name)))
  Set.of(names).keys().sorted_by(name => text_search.fold(name))
}

fn recent_menus(db: State) -> List<Menu> { db.menus.all().reversed().limit(52).values() }

export mutation add_dish(
  staff: Staff,
  edit db: State,
  edit tx: Tx,
  week: Week,
  day: Day,
  recipe: Recipe,
) {
  var menu = open_menu(db, tx.now, week)
  if menu.on(day).size >= most_dishes_a_day {
    fail calls.invalid("{day_name(day)} already has {most_dishes_a_day} dishes. Remove one first.")
  }

  dish = Dish { id: tx.new_id(), day, recipe }
  check_ingredients(recipe)
  check_name_is_free(menu, dish)
  menu.dishes.push(dish)
  save(edit db, staff, tx.now, week, menu)
}

export mutation copy_week(staff: Staff, edit db: State, edit tx: Tx, week: Week, source: Week) {
  if not open_menu(db, tx.now, week).dishes.is_empty() {
    fail calls.invalid("This week already has dishes, so nothing was copied.")
  }

  var menu = db.menu(source)
  for edit dish in menu.dishes { dish.id = tx.new_id() }
  save(edit db, staff, tx.now, week, menu)
}

// A dish on some week's menu.
pub data Serving { week: Week, dish: Dish }

// The other dishes of this one's name that can still be corrected, in the order of their dates.
export query copies(_: Staff, db: State, now: Now, week: Week, id: Text) -> List<Serving> {
  copies_of(db, calendar.today(db, now), dish_in(db.menu(week), id))
}

fn copies_of(db: State, today: Date, original: Dish) -> List<Serving> {
  claim every other: Serving { result.has(other) == is_copy(db, today, original, other) }

  var found = List<Serving>()
  dates = db.menus.all().keys()
  for done, date in dates {
    invariant every other: Serving {
      found.has(other) == (dates[..done].has(other.week) and is_copy(db, today, original, other))
    }

    if phase_on(today, date) is not :over and Week.of(date) is some(week) {
      found.append(namesakes(db.menu(week), week, original))
    }
  }

  found
}

fn namesakes(menu: Menu, week: Week, original: Dish) -> List<Serving> {
  claim every other: Serving {
    result.has(other)
      == (other.week == week and menu.dishes.has(other.dish) and is_namesake(other.dish, original))
  }

  dishes = menu.dishes.filter(dish => is_namesake(dish, original))
  dishes.sorted_by(dish => dish.day).map(dish => Serving { week, dish })
}

fn is_namesake(dish: Dish, original: Dish) -> Bool {
  dish.id != original.id and is_same_name(dish.recipe.name, original.recipe.name)
}

// This works while the week is under way too, since a forgotten ingredient matters most then.
// `ticked` has those of its copies that get the same recipe.
export mutation correct_dish(
  staff: Staff,
  edit db: State,
  edit tx: Tx,
  week: Week,
  id: Text,
  ticked: Seen<List<Serving>>,
  change: Edit<Recipe>,
) -> Recipe {
  // This dish and each ticked one get the recipe, and every other dish stays as it was.
  claim if succeeds {
    every monday: Date {
      is_corrected(old db, db, monday, (week, id), ticked.value, result)
    }
  }

  // Each ticked dish was still on its menu as it had been shown.
  claim if succeeds {
    every shown in ticked.value { saved.menu(old db, shown.week).dishes.has(shown.dish) }
  }

  if calendar.phase(db, tx.now, week) is :over {
    fail calls.invalid("That week is over, so its menu can't change.")
  }

  dish = dish_in(db.menu(week), id)
  recipe = change.over(dish.recipe)
  check_ingredients(recipe)
  ticked.check_unchanged(
    copies_of(db, calendar.today(db, tx.now), dish)
      .filter(current => ticked.value.any(shown => shown.dish.id == current.dish.id))
  )

  check_name_is_free(db.menu(week), Dish { ..dish, recipe })
  set_recipe(edit db, week, id, recipe)
  for done, other in ticked.value {
    invariant identical(db, State { ..old db, menus: db.menus })
    invariant every monday: Date {
      if calendar.phase(old db, tx.now, monday) is :over {
        identical(db.menus.row(monday), (old db).menus.row(monday))
      }
    }

    invariant every monday: Date {
      is_corrected(old db, db, monday, (week, id), ticked.value[..done], recipe)
    }

    check_name_is_free(db.menu(other.week), Dish { ..other.dish, recipe: copy recipe }) catch _ {
      date = date_of(other.week, other.dish.day)
      fail calls.invalid(
        "{day_name(other.dish.day)} {date} already has a dish with that name, so nothing was saved."
      )
    }

    set_recipe(edit db, other.week, other.dish.id, recipe)
  }

  call_backs.review(edit db, staff.role, tx.now)
  recipe
}

fn set_recipe(edit db: State, week: Week, id: Str, recipe: Recipe) {
  dishes =
    db.menu(week).dishes.map(dish => if dish.id == id { Dish { ..dish, recipe } } else { dish })
  db.menus.put(week, Menu { dishes })
}

export mutation remove_dish(
  staff: Staff,
  edit db: State,
  edit tx: Tx,
  week: Week,
  seen: Seen<Dish>,
) {
  var menu = open_menu(db, tx.now, week)
  removed = menu.dishes.remove(place_of(menu, seen.value.id))
  seen.check_unchanged(removed)
  save(edit db, staff, tx.now, week, menu)
}

fn save(edit db: State, staff: Staff, now: Moment, week: Week, take menu: Menu) {
  db.menus.put(week, menu)
  call_backs.review(edit db, staff.role, now)
}

fn open_menu(db: State, now: Moment, week: Week) -> Menu {
  if calendar.phase(db, now, week) is not :open {
    fail calls.invalid("That week has begun, so dishes can't be added or removed.")
  }

  db.menu(week)
}

fn dish_in(menu: Menu, id: Str) -> Dish { menu.dishes[place_of(menu, id)] }

fn place_of(menu: Menu, id: Str) -> Size {
  menu.dishes.find_where(dish => dish.id == id)
    else fail calls.not_found("That dish is no longer on the menu.")
}

// A "?" in place of an ingredient would get past every exclusion.
fn check_ingredients(recipe: Recipe) {
  if not recipe.ingredients.all(ingredient => has_letter_or_digit(ingredient)) {
    fail calls.invalid("Each ingredient needs a letter or a digit.")
  }
}

// Neither a senior nor the kitchen could tell two such dishes apart.
fn check_name_is_free(menu: Menu, dish: Dish) {
  name = key_of_name(dish.recipe.name)
  holders = menu.on(dish.day).filter(other => key_of_name(other.recipe.name) == name)

  // A dish can always keep its name, even if an earlier release gave that to another too.
  if holders.any(holder => holder.id == dish.id) { return }
  if not holders.is_empty() {
    fail calls.invalid("{day_name(dish.day)} already has a dish with that name.")
  }
}

// ## What the claims mean

spec fn is_copy(db: State, today: Date, original: Dish, other: Serving) -> Bool {
  saved.menu(db, other.week).dishes.has(other.dish)
    and phase_on(today, other.week) is not :over
    and other.dish.id != original.id
    and have_same_letters(other.dish.recipe.name, original.recipe.name)
}

spec fn is_corrected(
  before: State,
  after: State,
  week: Date,
  original: (Date, Text),
  ticked: [Serving],
  recipe: Recipe,
) -> Bool {
  (was, now) = (saved.menu(before, week).dishes, saved.menu(after, week).dishes)
  now.size == was.size and every i, dish in was {
    is_chosen = (week, dish.id) == original
      or any other in ticked { other.week == week and other.dish.id == dish.id }
    now[i] == if is_chosen { Dish { ..dish, recipe } } else { dish }
  }
}
