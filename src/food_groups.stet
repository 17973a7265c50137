// The coordinators' changes to the food groups.
import calls { Edit, Seen }
import server/backend { Staff, Tx }
import ../share/exclusions { Matcher, advice_to_split, has_letter_or_digit, is_one_name }
import ../share/food { Ingredient }
import ../share/food_group {
  Checker, Definition, FoodGroup, GroupFoods, Item, has_food, is_cleared, most_groups,
}
import ./access
import ./call_backs
import ./state { State }

// What a coordinator's screen showed, which it sends back with each save.
pub data GroupVersion { id: Text, revision: Int }

// `to_clear` has the unchecked ingredients that were shown and ticked.
export mutation add(
  staff: Staff,
  edit db: State,
  edit tx: Tx,
  to_clear: List<Ingredient>,
  definition: Definition,
) -> Text {
  claim if succeeds {
    db.food_groups.differs_only_at((old db).food_groups, result)
      and db.food_groups.row(result) is some(added)
      and added.definition == definition
      and clears_only_unchecked([], added, to_clear)
  }

  if db.food_groups.size() >= most_groups {
    fail calls.invalid("There are already {most_groups} groups. Remove one first.")
  }

  id = tx.new_id()
  check_definition(db, id, definition)
  var group = FoodGroup { definition }
  group.clear_unchecked(to_clear)
  db.food_groups.insert(id, FoodGroup { ..group, revision: 1 })
  call_backs.review(edit db, staff.role, tx.now)
  id
}

// `asked_about` has the ids of the seniors whom the screen named, if it removes a name.
export mutation update(
  staff: Staff,
  edit db: State,
  edit tx: Tx,
  seen: Seen<GroupVersion>,
  asked_about: List<Text>,
  to_clear: List<Ingredient>,
  change: Edit<Definition>,
) -> Definition {
  claim if succeeds {
    changed_only_it(old db, db, seen) and gains_only(old db, db, seen, to_clear)
  }

  var group = group_to_change(db, seen)
  definition = change.over(group.definition)
  check_definition(db, seen.value.id, definition)
  check_asked_about(db, staff, group.definition.names_lost_in(definition), asked_about)
  group.redefine(definition)
  group.clear_unchecked(to_clear)
  save(edit db, staff, tx.now, seen.value, group)
  definition
}

export mutation put_in(
  staff: Staff,
  edit db: State,
  edit tx: Tx,
  seen: Seen<GroupVersion>,
  ingredient: Ingredient,
) {
  claim if succeeds {
    changed_only_it(old db, db, seen) and gains_only(old db, db, seen, [])
  }

  var group = group_to_change(db, seen)
  foods = GroupFoods.of(group.definition.foods + [ingredient])
    else fail calls.invalid("This group has all the foods that it can. Remove one first.")
  definition = Definition { ..group.definition, foods }
  check_definition(db, seen.value.id, definition)
  group.redefine(definition)
  save(edit db, staff, tx.now, seen.value, group)
}

export mutation clear(
  staff: Staff,
  edit db: State,
  edit tx: Tx,
  seen: Seen<GroupVersion>,
  item: Item,
) {
  claim if succeeds { changed_only_it(old db, db, seen) }
  claim if succeeds and shown_group(old db, seen) is some(was) {
    shown_group(db, seen) is some(changed)
      and changed.definition == was.definition
      and (changed.cleared == was.cleared or changed.cleared == was.cleared + [item])
  }

  var group = group_to_change(db, seen)
  checker = Checker(group)
  if checker.is_own_food(item) {
    fail calls.invalid("“{item.text()}” is one of this group's own foods, so it can't be cleared.")
  }

  if not checker.has_cleared(item.key()) { group.cleared.push(item) }
  save(edit db, staff, tx.now, seen.value, group)
}

export mutation clear_unchecked(
  staff: Staff,
  edit db: State,
  edit tx: Tx,
  seen: Seen<GroupVersion>,
  shown: List<Ingredient>,
) {
  claim if succeeds {
    changed_only_it(old db, db, seen) and gains_only(old db, db, seen, shown)
  }

  var group = group_to_change(db, seen)
  group.clear_unchecked(shown)
  save(edit db, staff, tx.now, seen.value, group)
}

export mutation withdraw(
  staff: Staff,
  edit db: State,
  edit tx: Tx,
  seen: Seen<GroupVersion>,
  item: Item,
) {
  claim if succeeds {
    changed_only_it(old db, db, seen) and gains_only(old db, db, seen, [])
  }

  claim if succeeds {
    shown_group(db, seen) is some(changed) and not is_cleared(changed, item)
  }

  var group = group_to_change(db, seen)
  group.withdraw(item)
  save(edit db, staff, tx.now, seen.value, group)
}

export mutation remove(
  staff: Staff,
  edit db: State,
  edit tx: Tx,
  seen: Seen<GroupVersion>,
  asked_about: List<Text>,
) {
  claim if succeeds {
    changed_only_it(old db, db, seen) and shown_group(db, seen) is none
  }

  group = group_to_change(db, seen)
  check_asked_about(db, staff, group.definition.names, asked_about)
  db.food_groups.remove(seen.value.id)
  call_backs.review(edit db, staff.role, tx.now)
}

pub fn find(db: State, id: Str) -> FoodGroup {
  db.food_groups.get(id) else fail calls.not_found("That group has been removed.")
}

fn group_to_change(db: State, seen: Seen<GroupVersion>) -> FoodGroup {
  group = find(db, seen.value.id)
  seen.check_unchanged(GroupVersion { id: seen.value.id, revision: group.revision })
  group
}

// The revision counts on from the one that the screen showed. So `State.rules` would refuse a save
// from an outdated screen even if nothing else did.
fn save(edit db: State, staff: Staff, now: Moment, seen: GroupVersion, take group: FoodGroup) {
  proved require db.food_groups.row(seen.id)?.revision == seen.revision

  db.food_groups.put(seen.id, FoodGroup { ..group, revision: seen.revision + 1 })
  call_backs.review(edit db, staff.role, now)
}

fn check_definition(db: State, id: Str, definition: Definition) {
  if not definition.names_and_foods().all(food => has_letter_or_digit(food)) {
    fail calls.invalid("Each name and food needs a letter or a digit.")
  }

  if definition.names.first_where(name => not is_one_name(name)) is some(joined) {
    fail calls.invalid(advice_to_split(joined))
  }

  // A reason calls a group by its first name.
  title = Matcher([definition.title()])
  for row in db.food_groups.all() {
    taken = row.value().definition.title()
    if row.key() != id and title.shares_food(Matcher([taken])) {
      fail calls.invalid("Another group's first name is already “{taken}”.")
    }
  }
}

// ## Who would lose a group

pub data Excluder { key id: Text, name: Text, is_paused: Bool }

// The seniors who have one of these names as an exclusion, including those who are paused.
export query excluders(staff: Staff, db: State, names: List<Ingredient>) -> List<Excluder> {
  excluders_of(db, staff, names)
}

fn excluders_of(db: State, staff: Staff, names: [Ingredient]) -> List<Excluder> {
  wanted = Matcher(names)
  access.seniors(db, staff.role)
    .filter((_, senior) => wanted.shares_food(Matcher(senior.profile.diet.excluded)))
    .map((id, senior) => Excluder { id, name: senior.profile.name, is_paused: senior.is_paused })
}

// Someone may have been given the exclusion while the question was open.
fn check_asked_about(db: State, staff: Staff, names: [Ingredient], asked_about: [Text]) {
  if excluders_of(db, staff, names).first_where(it => not asked_about.has(it.id)) is some(missed) {
    fail calls.invalid(
      "Nothing was saved, because {missed.name} now excludes it too. Please try again."
    )
  }
}

// ## What the claims mean

spec fn shown_group(db: State, seen: Seen<GroupVersion>) -> FoodGroup? {
  db.food_groups.row(seen.value.id)
}

// The screen had the group's latest revision, and nothing else has changed but by a review.
spec fn changed_only_it(before: State, after: State, seen: Seen<GroupVersion>) -> Bool {
  shown_group(before, seen)?.revision == seen.value.revision
    and identical(after, State { ..before, food_groups: after.food_groups, orders: after.orders })
    and after.food_groups.differs_only_at(before.food_groups, seen.value.id)
}

spec fn gains_only(
  before: State,
  after: State,
  seen: Seen<GroupVersion>,
  shown: [Ingredient],
) -> Bool {
  shown_group(before, seen) is some(was)
    and shown_group(after, seen) is some(changed)
    and clears_only_unchecked(was.cleared, changed, shown)
}

// Each new clearance is of an ingredient that was shown, and that none of the foods matches.
spec fn clears_only_unchecked(earlier: [Item], group: FoodGroup, shown: [Ingredient]) -> Bool {
  every item in group.cleared {
    earlier.has(item)
      or (item is :ingredient(text) and shown.has(text) and not has_food(group.definition, item))
  }
}
