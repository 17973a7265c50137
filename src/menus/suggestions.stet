// What the forms suggest, and check an exclusion against.
part of menus

// The 52 menus with the latest dates, whether past or future, starting with the last.
fn latest_menus(db: State) -> List<Menu> { db.menus.all().reversed().limit(52).values() }

// One recipe for each name, which is the first that was entered in the latest week to have it.
//
// This doesn't go by share/names.stet. Only capitals and the spaces at each end are ignored, so
// "Beef stew" and "Beef-stew" are both suggested, though one day couldn't have both.
export query cookbook(_: Staff, db: State) -> List<Recipe> {
  var by_name = Map<Text, Recipe>()
  for menu in latest_menus(db) {
    for dish in menu.dishes {
      name = unicode.name_key(dish.recipe.name)
      if not by_name.has(name) { by_name[name] = dish.recipe }
    }
  }

  by_name.values()
}

// Everything in those menus' dishes. The cookbook has less, since two recipes may share a name.
export query ingredients(_: Staff, db: State) -> List<Text> {
  var found = Set<Text>()
  for menu in latest_menus(db) {
    for dish in menu.dishes {
      for name in dish.recipe.ingredients { _ = found.add(name) }
    }
  }

  found.keys().sorted_by(name => text_search.fold(name))
}

export query dish_names(_: Staff, db: State) -> List<Text> {
  names = latest_menus(db).flat_map(menu => menu.dishes.map(dish => Text(dish.recipe.name)))
  Set.of(names).keys().sorted_by(name => text_search.fold(name))
}
