// A food group, such as dairy. No list of foods is ever complete, so a group also has what a
// coordinator has cleared for it, and any other ingredient is unchecked.
import ./exclusions { Matcher, SplitName, is_in_name, is_same_food, rules_out, simplified }
import ./food { DishName, Ingredient }
import ./names { is_missing, missing_from }

pub const most_groups = 30

pub type GroupNames = List<Ingredient> where 1 <= it.size <= 10, "Give it from one to ten names."
pub type GroupFoods = List<Ingredient> where it.size <= 300, "List up to 300 foods."

pub data Definition { names: GroupNames, foods: GroupFoods }

// What can be cleared. An ingredient and a dish that are called the same are two items.
pub type Item = ingredient(Ingredient) | dish_name(DishName)

pub data FoodGroup { definition: Definition, cleared: List<Item> = [], revision: Int = 0 }

pub fn Definition.title(self) -> Text { @names[0] }

pub fn Definition.names_and_foods(self) -> List<Text> {
  claim result == @names + @foods

  @names.map(name => Text(name)) + @foods.map(food => Text(food))
}

pub fn Definition.names_lost_in(self, later: Definition) -> List<Ingredient> {
  missing_from(later.names, @names)
}

pub fn Item.text(self) -> Text {
  match self {
    :ingredient(text) => text
    :dish_name(text) => text
  }
}

pub fn Item.as_ingredient(self) -> Ingredient? {
  if self is :ingredient(text) { text } else { none }
}

// Items that are only typed differently have the same key.
pub data Key { is_dish_name: Bool, text: Text }

pub fn Item.key(self) -> Key {
  letters = simplified(@text())

  // An earlier release may have saved "🥕" and "🧀", and clearing one mustn't clear the other.
  Key {
    is_dish_name: self is :dish_name(_),
    text: if letters.is_empty() { @text() } else { letters },
  }
}

fn is_caught(item: Item, foods: Matcher) -> Bool {
  claim result == any food in foods.foods { matches(food, item) }

  match item {
    :ingredient(text) => foods.catches(text)
    :dish_name(text) => foods.catches_name(SplitName(text))
  }
}

// ## Checking

pub type Standing = unchecked | inside | cleared

// A group, made ready for checking many items.
pub type Checker {
  pub readonly group: FoodGroup,
  pub readonly names: Matcher,
  pub readonly foods: Matcher,
  cleared: Set<Key>,
}
  claim @names.foods == @group.definition.names
  claim @foods.foods == @group.definition.names_and_foods()
  claim every key: Key {
    @cleared.has(key) == any item in @group.cleared { has_key(item, key) }
  }

// One for each group. A request makes them once, and shares them among its seniors.
pub type Checkers = List<Frozen<Checker>>

pub fn Checker.new(group: FoodGroup) -> Checker {
  claim result.group == group

  Checker {
    group,
    names: Matcher(group.definition.names),
    foods: Matcher(group.definition.names_and_foods()),
    cleared: Set.of(group.cleared.map(item => item.key())),
  }
}

pub fn Checker.has_cleared(self, key: Key) -> Bool {
  claim result == any item in @group.cleared { has_key(item, key) }

  @cleared.has(key)
}

pub fn Checker.has_name(self, name: SplitName) -> Bool {
  claim result == has_food_in_name(@group, name.text)

  @foods.catches_name(name)
}

// This is none for a dish's name that has none of the foods, since a name is never unchecked.
pub fn Checker.standing(self, item: Item) -> Standing? {
  claim (result == some(:cleared)) == is_cleared(@group, item)
  claim (result == some(:inside))
    == (not is_cleared(@group, item) and has_food(@group.definition, item))
  claim if item is :ingredient(_) { result is not none } else { result != some(:unchecked) }

  if @has_cleared(item.key()) { return :cleared }
  if is_caught(item, @foods) { return :inside }
  if item is :ingredient(_) { :unchecked } else { none }
}

pub fn Checker.is_own_food(self, item: Item) -> Bool { @foods.has_form(simplified(item.text())) }

// ## Changing a group

// Whoever cleared "coconut milk" didn't know that "coconut" would be added.
pub fn FoodGroup.redefine(edit self, definition: Definition) {
  spec was = old @definition
  claim @definition == definition and @revision == old @revision
  claim every item: Item {
    @cleared.has(item)
      == ((old @cleared).has(item)
        and not adds_match(was.names, definition.names, item)
        and not adds_match(was.foods, definition.foods, item))
  }

  (names, foods) =
    (new_among(definition.names, @definition.names), new_among(definition.foods, @definition.foods))
  @cleared = @cleared.filter(item => not is_caught(item, names) and not is_caught(item, foods))
  @definition = definition
}

fn new_among(listed: [Ingredient], earlier: [Ingredient]) -> Matcher {
  claim every item: Item {
    (any food in result.foods { matches(food, item) }) == adds_match(earlier, listed, item)
  }

  added = missing_from(earlier, listed)
  prove every food in added { listed.has(food) and is_missing(food, earlier) }
  Matcher(added)
}

// What's in the group is left out, since that's only cleared one at a time.
pub fn FoodGroup.clear_unchecked(edit self, shown: [Ingredient]) {
  claim @definition == old @definition and @revision == old @revision
  claim every item: Item {
    @cleared.has(item)
      == ((old @cleared).has(item)
        or (item is :ingredient(text)
          and shown.has(text)
          and not is_cleared(old self, item)
          and not has_food(@definition, item)))
  }

  checker = Checker(self)
  items = shown.map(text => Item.ingredient(text))
  @cleared.append(items.filter(item => checker.standing(item) == some(:unchecked)))
}

pub fn FoodGroup.withdraw(edit self, item: Item) {
  claim @definition == old @definition and @revision == old @revision
  claim every other: Item {
    is_cleared(self, other) == (is_cleared(old self, other) and other.key() != item.key())
  }

  claim every other in @cleared { (old @cleared).has(other) }

  @cleared = @cleared.filter(other => other.key() != item.key())
}

// ## What the claims mean

pub spec fn groups_of(checkers: Checkers) -> [FoodGroup] { checkers.map(checker => checker.group) }

pub spec fn is_named_by(group: FoodGroup, exclusion: Str) -> Bool {
  opaque

  any name in group.definition.names { is_same_food(name, exclusion) }
}

spec fn has_key(item: Item, key: Key) -> Bool {
  opaque

  item.key() == key
}

pub spec fn is_cleared(group: FoodGroup, item: Item) -> Bool {
  opaque

  any other in group.cleared { has_key(other, item.key()) }
}

pub spec fn has_food(definition: Definition, item: Item) -> Bool {
  opaque

  has_name = any name in definition.names { matches(name, item) }
  has_name or any food in definition.foods { matches(food, item) }
}

pub spec fn has_food_in_name(group: FoodGroup, name: Str) -> Bool {
  opaque

  has_name = any food in group.definition.names { is_in_name(food, name) }
  has_name or any food in group.definition.foods { is_in_name(food, name) }
}

spec fn matches(food: Str, item: Item) -> Bool {
  opaque

  match item {
    :ingredient(text) => rules_out(food, text)
    :dish_name(text) => is_in_name(food, text)
  }
}

spec fn adds_match(earlier: [Ingredient], listed: [Ingredient], item: Item) -> Bool {
  any food in listed { matches(food, item) and is_missing(food, earlier) }
}
