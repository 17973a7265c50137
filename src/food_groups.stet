// The coordinators' changes to the food groups.
import calls { Edit, Seen }
import server/backend { Staff, Tx }
import ../share/exclusions { Matcher, advice_to_split, has_letter_or_digit, is_one_name }
import ../share/food { Ingredient }
import ../share/food_group { Checker, Definition, FoodGroup, GroupFoods, Item, most_groups }
import ./access
import ./call_backs
import ./state { State }

// What a coordinator's screen showed, which it sends back with each save.
pub data GroupVersion { id: Text, revision: Int }

// `to_clear` has the unchecked ingredients that were shown and ticked.
export mutation add(
  staff: Staff,
  edit db: State,
  edit tx: Tx,
  to_clear: List<Ingredient>,
  definition: Definition,
) -> Text {
  if db.food_groups.size() >= most_groups {
    fail calls.invalid("There are already {most_groups} groups. Remove one first.")
  }

  id = tx.new_id()
  check_definition(db, id, definition)
  var group = FoodGroup { definition }
  group.clear_unchecked(to_clear)
  db.food_groups.insert(id, FoodGroup { ..group, revision: 1 })
  call_backs.review(edit db, staff.role, tx.now)
  id
}

// `asked_about` has the ids of the seniors whom the screen named, if it removes a name.
export mutation update(
  staff: Staff,
  edit db: State,
  edit tx: Tx,
  seen: Seen<GroupVersion>,
  asked_about: List<Text>,
  to_clear: List<Ingredient>,
  change: Edit<Definition>,
) -> Definition {
  var group = group_to_change(db, seen)
  definition = change.over(group.definition)
  check_definition(db, seen.value.id, definition)
  check_asked_about(db, staff, group.definition.names_lost_in(definition), asked_about)
  group.redefine(definition)
  group.clear_unchecked(to_clear)
  save(edit db, staff, tx.now, seen.value, group)
  definition
}

export mutation put_in(
  staff: Staff,
  edit db: State,
  edit tx: Tx,
  seen: Seen<GroupVersion>,
  ingredient: Ingredient,
) {
  var group = group_to_change(db, seen)
  foods = GroupFoods.of(group.definition.foods + [ingredient])
    else fail calls.invalid("This group has all the foods that it can. Remove one first.")
  definition = Definition { ..group.definition, foods }
  check_definition(db, seen.value.id, definition)
  group.redefine(definition)
  save(edit db, staff, tx.now, seen.value, group)
}

export mutation clear(
  staff: Staff,
  edit db: State,
  edit tx: Tx,
  seen: Seen<GroupVersion>,
  item: Item,
) {
  var group = group_to_change(db, seen)
  checker = Checker(group)
  if checker.is_own_food(item) {
    fail calls.invalid("“{item.text()}” is one of this group's own foods, so it can't be cleared.")
  }

  if not checker.has_cleared(item.key()) { group.cleared.push(item) }
  save(edit db, staff, tx.now, seen.value, group)
}

export mutation clear_unchecked(
  staff: Staff,
  edit db: State,
  edit tx: Tx,
  seen: Seen<GroupVersion>,
  shown: List<Ingredient>,
) {
  var group = group_to_change(db, seen)
  group.clear_unchecked(shown)
  save(edit db, staff, tx.now, seen.value, group)
}

export mutation withdraw(
  staff: Staff,
  edit db: State,
  edit tx: Tx,
  seen: Seen<GroupVersion>,
  item: Item,
) {
  var group = group_to_change(db, seen)
  group.withdraw(item)
  save(edit db, staff, tx.now, seen.value, group)
}

export mutation remove(
  staff: Staff,
  edit db: State,
  edit tx: Tx,
  seen: Seen<GroupVersion>,
  asked_about: List<Text>,
) {
  group = group_to_change(db, seen)
  check_asked_about(db, staff, group.definition.names, asked_about)
  db.food_groups.remove(seen.value.id)
  call_backs.review(edit db, staff.role, tx.now)
}

pub fn find(db: State, id: Str) -> FoodGroup {
  db.food_groups.get(id) else fail calls.not_found("That group has been removed.")
}

fn group_to_change(db: State, seen: Seen<GroupVersion>) -> FoodGroup {
  group = find(db, seen.value.id)
  seen.check_unchanged(GroupVersion { id: seen.value.id, revision: group.revision })
  group
}

// The revision counts on from the one that the screen showed. So `State.rules` would refuse a save
// from an outdated screen even if nothing else did.
fn save(edit db: State, staff: Staff, now: Moment, seen: GroupVersion, take group: FoodGroup) {
  proved require db.food_groups.row(seen.id)?.revision == seen.revision

  db.food_groups.put(seen.id, FoodGroup { ..group, revision: seen.revision + 1 })
  call_backs.review(edit db, staff.role, now)
}

fn check_definition(db: State, id: Str, definition: Definition) {
  if not definition.names_and_foods().all(food => has_letter_or_digit(food)) {
    fail calls.invalid("Each name and food needs a letter or a digit.")
  }

  if definition.names.first_where(name => not is_one_name(name)) is some(joined) {
    fail calls.invalid(advice_to_split(joined))
  }

  // A reason calls a group by its first name.
  title = Matcher([definition.title()])
  for row in db.food_groups.all() {
    taken = row.value().definition.title()
    if row.key() != id and title.shares_food(Matcher([taken])) {
      fail calls.invalid("Another group's first name is already “{taken}”.")
    }
  }
}

// ## Who would lose a group

pub data Excluder { key id: Text, name: Text, is_paused: Bool }

// The seniors who have one of these names as an exclusion, including those who are paused.
export query excluders(staff: Staff, db: State, names: List<Ingredient>) -> List<Excluder> {
  excluders_of(db, staff, names)
}

fn excluders_of(db: State, staff: Staff, names: [Ingredient]) -> List<Excluder> {
  wanted = Matcher(names)
  access.seniors(db, staff.role)
    .filter((_, senior) => wanted.shares_food(Matcher(senior.profile.diet.excluded)))
    .map((id, senior) => Excluder { id, name: senior.profile.name, is_paused: senior.is_paused })
}

// Someone may have been given the exclusion while the question was open.
fn check_asked_about(db: State, staff: Staff, names: [Ingredient], asked_about: [Text]) {
  if excluders_of(db, staff, names).first_where(it => not asked_about.has(it.id)) is some(missed) {
    fail calls.invalid(
      "Nothing was saved, because {missed.name} now excludes it too. Please try again."
    )
  }
}
