// What the coordinators see of the food groups.
import fields
import text_search
import server/backend { Now, Staff }
import ../share/food { Ingredient }
import ../share/food_group { Checker, Definition, GroupNames, Item, Key, Standing }
import ./calendar
import ./food_groups { GroupVersion }
import ./state { State }

// `entries` is for the weeks that aren't over, and `other_clearances` has those that are on none of
// their menus.
pub data GroupBoard {
  version: GroupVersion,
  definition: Definition,
  entries: List<Entry>,
  other_clearances: List<Item>,
}

pub data Entry { item: Item, standing: Standing, is_own_food: Bool }

export query get(_: Staff, db: State, now: Now, id: Text) -> GroupBoard {
  group = food_groups.find(db, id)
  entries = entries_for(Checker(group), items_to_come(db, now))
  GroupBoard {
    version: GroupVersion { id, revision: group.revision },
    definition: group.definition,
    entries: entries.values(),
    other_clearances: in_order(group.cleared.filter(item => not entries.has(item.key()))),
  }
}

pub data ListedGroup {
  key id: Text,
  title: Text,
  other_names: List<Text>,
  inside: Int,
  cleared: Int,
  unchecked: Int,
}

pub ListedGroup is fields.Fields

export query list(_: Staff, db: State, now: Now) -> List<ListedGroup> {
  items = items_to_come(db, now)
  db.food_groups.all().map(row => {
    group = row.value()
    entries = entries_for(Checker(group), items)
    ListedGroup {
      id: row.key(),
      title: group.definition.title(),
      other_names: group.definition.names[1..].map(name => Text(name)),
      inside: entries.count((_, entry) => entry.standing is :inside),
      cleared: entries.count((_, entry) => entry.standing is :cleared),
      unchecked: entries.count((_, entry) => entry.standing is :unchecked),
    }
  })
}

// Each group's names, for the senior's form.
export query names(_: Staff, db: State) -> List<GroupNames> {
  db.food_groups.all().map(row => row.value().definition.names)
}

// What a new group has to be checked against.
export query ingredients(_: Staff, db: State, now: Now) -> List<Ingredient> {
  var by_key = Map<Key, Item>()
  for item in items_to_come(db, now) { _ = by_key.get_or_insert(item.key(), item) }
  by_key.values().filter_map(item => item.as_ingredient())
}

fn entries_for(checker: Checker, items: [Item]) -> Map<Key, Entry> {
  var entries = Map<Key, Entry>()
  for item in items {
    standing = checker.standing(item) else continue
    _ = entries.get_or_insert(item.key(), Entry {
      item,
      standing,
      is_own_food: checker.is_own_food(item),
    })
  }

  entries
}

fn items_to_come(db: State, now: Moment) -> List<Item> {
  var items = Set<Item>()
  for row in db.menus.all().from(calendar.today(db, now).monday()) {
    for dish in row.value().dishes {
      for ingredient in dish.recipe.ingredients { _ = items.add(:ingredient(ingredient)) }
      _ = items.add(:dish_name(dish.recipe.name))
    }
  }

  in_order(items.keys())
}

fn in_order(items: [Item]) -> List<Item> {
  items.sorted_by(item => (item is :dish_name(_), text_search.fold(item.text())))
}
