// Correcting a dish, along with the other dishes of its name.
part of menus

// A dish on some week's menu.
pub data Serving { week: Week, dish: Dish }

// The other dishes of this one's name that can still be corrected, in the order of their dates.
export query copies(_: Staff, db: State, now: Now, week: Week, id: Text) -> List<Serving> {
  copies_of(db, calendar.today(db, now), dish_in(db.menu(week), id))
}

fn copies_of(db: State, today: Date, original: Dish) -> List<Serving> {
  claim every other: Serving { result.has(other) == is_copy(db, today, original, other) }

  var found = List<Serving>()
  dates = db.menus.all().keys()
  for done, date in dates {
    invariant every other: Serving {
      found.has(other) == (dates[..done].has(other.week) and is_copy(db, today, original, other))
    }

    if phase_on(today, date) is not :over and Week.of(date) is some(week) {
      found.append(namesakes(db.menu(week), week, original))
    }
  }

  found
}

fn namesakes(menu: Menu, week: Week, original: Dish) -> List<Serving> {
  claim every other: Serving {
    result.has(other)
      == (other.week == week and menu.dishes.has(other.dish) and is_namesake(other.dish, original))
  }

  dishes = menu.dishes.filter(dish => is_namesake(dish, original))
  dishes.sorted_by(dish => dish.day).map(dish => Serving { week, dish })
}

fn is_namesake(dish: Dish, original: Dish) -> Bool {
  dish.id != original.id and is_same_name(dish.recipe.name, original.recipe.name)
}

// This works while the week is under way too, since a forgotten ingredient matters most then.
// `ticked` has those of its copies that get the same recipe.
export mutation correct_dish(
  staff: Staff,
  edit db: State,
  edit tx: Tx,
  week: Week,
  id: Text,
  ticked: Seen<List<Serving>>,
  change: Edit<Recipe>,
) -> Recipe {
  // This dish and each ticked one get the recipe, and every other dish stays as it was.
  claim if succeeds {
    every monday: Date {
      is_corrected(old db, db, monday, (week, id), ticked.value, result)
    }
  }

  // Each ticked dish was still on its menu as it had been shown.
  claim if succeeds {
    every shown in ticked.value { saved.menu(old db, shown.week).dishes.has(shown.dish) }
  }

  if calendar.phase(db, tx.now, week) is :over {
    fail calls.invalid("That week is over, so its menu can't change.")
  }

  dish = dish_in(db.menu(week), id)
  recipe = change.over(dish.recipe)
  check_ingredients(recipe)
  ticked.check_unchanged(
    copies_of(db, calendar.today(db, tx.now), dish)
      .filter(current => ticked.value.any(shown => shown.dish.id == current.dish.id))
  )

  check_name_is_free(db.menu(week), Dish { ..dish, recipe })
  set_recipe(edit db, week, id, recipe)
  for done, other in ticked.value {
    invariant identical(db, State { ..old db, menus: db.menus })
    invariant every monday: Date {
      if calendar.phase(old db, tx.now, monday) is :over {
        identical(db.menus.row(monday), (old db).menus.row(monday))
      }
    }

    invariant every monday: Date {
      is_corrected(old db, db, monday, (week, id), ticked.value[..done], recipe)
    }

    check_name_is_free(db.menu(other.week), Dish { ..other.dish, recipe: copy recipe }) catch _ {
      date = date_of(other.week, other.dish.day)
      fail calls.invalid(
        "{day_name(other.dish.day)} {date} already has a dish with that name, so nothing was saved."
      )
    }

    set_recipe(edit db, other.week, other.dish.id, recipe)
  }

  call_backs.review(edit db, staff.role, tx.now)
  recipe
}

fn set_recipe(edit db: State, week: Week, id: Str, recipe: Recipe) {
  dishes =
    db.menu(week).dishes.map(dish => if dish.id == id { Dish { ..dish, recipe } } else { dish })
  db.menus.put(week, Menu { dishes })
}

fn dish_in(menu: Menu, id: Str) -> Dish { menu.dishes[place_of(menu, id)] }

// ## What the claims mean

spec fn is_copy(db: State, today: Date, original: Dish, other: Serving) -> Bool {
  saved.menu(db, other.week).dishes.has(other.dish)
    and phase_on(today, other.week) is not :over
    and other.dish.id != original.id
    and have_same_letters(other.dish.recipe.name, original.recipe.name)
}

spec fn is_corrected(
  before: State,
  after: State,
  week: Date,
  original: (Date, Text),
  ticked: [Serving],
  recipe: Recipe,
) -> Bool {
  (was, now) = (saved.menu(before, week).dishes, saved.menu(after, week).dishes)
  now.size == was.size and every i, dish in was {
    is_chosen = (week, dish.id) == original
      or any other in ticked { other.week == week and other.dish.id == dish.id }
    now[i] == if is_chosen { Dish { ..dish, recipe } } else { dish }
  }
}
