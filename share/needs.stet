// Which dishes a senior may have, and why not the others. An exclusion that names a food group goes
// by that group, and any other goes by its words.
part needs_lemmas

import ./exclusions { Matcher, SplitName, is_in_name, rules_out, rules_out_name }
import ./food { Diet, Dish, DishName, Ingredient, Recipe }
import ./food_group {
  Checker, Checkers, FoodGroup, Item, Standing, groups_of, has_food_in_name, is_cleared,
  is_named_by,
}

// Her diet, made ready for testing many dishes. `words` has the exclusions that name no group.
pub type Needs {
  pub readonly diet: Diet,
  pub readonly checkers: Checkers,
  words: Matcher,
  groups: List<ExcludedGroup>,
}
  claim are_her_words(@words.foods, @diet, groups_of(@checkers))
  claim are_her_groups(@groups, @diet, groups_of(@checkers))

// `words` has those of her exclusions that name it.
type ExcludedGroup { checker: Frozen<Checker>, words: Matcher }
  claim @words.foods.size > 0

pub fn Needs.new(diet: Diet, checkers: Checkers) -> Needs {
  claim result.diet == diet and identical(result.checkers, checkers)

  words =
    diet.excluded.map(exclusion => Word { text: exclusion, matcher: Matcher([Text(exclusion)]) })
  Needs {
    diet,
    checkers,
    words: plain_words(diet, words, checkers),
    groups: named_groups(diet, words, checkers),
  }
}

fn plain_words(diet: Diet, words: [Word], checkers: Checkers) -> Matcher {
  proved require every text: Text {
    excludes(diet, text) == any word in words { word.text == text }
  }

  claim are_her_words(result.foods, diet, groups_of(checkers))

  prove every text: Text {
    names_a_group(text, groups_of(checkers))
      == any checker in checkers { is_named_by(checker.group, text) }
  }

  plain = words.filter(word => not checkers.any(checker => word.names(checker)))
  Matcher(plain.map(word => word.text))
}

fn named_groups(diet: Diet, words: [Word], checkers: Checkers) -> List<ExcludedGroup> {
  proved require every text: Text {
    excludes(diet, text) == any word in words { word.text == text }
  }

  claim are_her_groups(result, diet, groups_of(checkers))

  var named = List<ExcludedGroup>()
  for done, checker in checkers {
    invariant every hers in named {
      groups_of(checkers).has(hers.checker.group) and has_her_words(hers, diet)
    }

    invariant every earlier in checkers[..done] { is_kept_if_named(earlier.group, diet, named) }

    naming = words.filter(word => word.names(checker)).map(word => word.text)
    prove every text: Text {
      naming.has(text) == (excludes(diet, text) and is_named_by(checker.group, text))
    }

    if not naming.is_empty() {
      named.push(ExcludedGroup { checker, words: Matcher(naming) })
    }
  }

  named
}

type Word { text: Text, matcher: Matcher }
  claim @matcher.foods == [@text]

fn Word.names(self, checker: Checker) -> Bool {
  claim result == is_named_by(checker.group, @text)

  checker.names.shares_food(@matcher)
}

pub fn allowed(needs: Needs, dishes: [Dish]) -> List<Dish> {
  claim every dish in result { dishes.has(dish) and needs.are_met_by(dish) }
  claim every dish in dishes {
    if needs.are_met_by(dish) { result.has(dish) }
  }

  dishes.filter(dish => needs.allows(dish))
}

pub fn Needs.allows(self, dish: Dish) -> Bool {
  claim result == @are_met_by(dish)

  proof goes_by_her_exclusions(self, dish)
  @words_allow(dish.recipe) and @groups_allow(dish.recipe)
}

pub fn Needs.words_allow(self, recipe: Recipe) -> Bool {
  claim result == every word in @words.foods { passes_word(word, recipe) }

  not recipe.ingredients.any(ingredient => @words.catches(ingredient))
    and not @words.catches_name(SplitName(recipe.name))
}

// An ingredient that isn't cleared is either in the group or unchecked, and both are ruled out.
fn Needs.groups_allow(self, recipe: Recipe) -> Bool {
  claim result == every group in @groups {
    every word in group.words.foods { passes_group(group.checker.group, word, recipe) }
  }

  prove every group in @groups { group.words.foods.has(group.words.foods[0]) }
  if @groups.is_empty() { return true }
  recipe.ingredients.all(ingredient => @groups_have_cleared(:ingredient(ingredient)))
    and @groups_allow_name(recipe)
}

fn Needs.groups_have_cleared(self, item: Item) -> Bool {
  claim result == every group in @groups { is_cleared(group.checker.group, item) }

  key = item.key()
  @groups.all(group => group.checker.has_cleared(key))
}

fn Needs.groups_allow_name(self, recipe: Recipe) -> Bool {
  claim result == every group in @groups {
    every word in group.words.foods { is_name_fine(group.checker.group, word, recipe.name) }
  }

  (key, name) = (Item.dish_name(recipe.name).key(), SplitName(recipe.name))
  @groups.all(group => group.checker.has_cleared(key) or not group.catches_name(name))
}

// Her own word counts too, since it may have a spelling that the group's name lacks.
fn ExcludedGroup.catches_name(self, name: SplitName) -> Bool {
  claim result == any word in @words.foods { is_against_name(@checker.group, word, name.text) }

  prove @words.foods.has(@words.foods[0])
  @checker.has_name(name) or @words.catches_name(name)
}

// ## Reasons

// What the dish has that keeps her from it, as in "milk, and “fish” in its name".
pub fn Needs.objection(self, dish: Dish) -> Text? {
  claim (result is none) == @are_met_by(dish)

  if @allows(dish) { none } else { @reasons_against(dish) }
}

// The same, for a dish that's known to be ruled out. This is much slower than `allows`.
pub fn Needs.reasons_against(self, dish: Dish) -> Text {
  reasons = @word_reasons(dish.recipe) + @groups.flat_map(group => group.reasons(dish.recipe))
  reasons.join(", and ")
}

// The ingredients that her words rule out.
pub fn Needs.offending(self, recipe: Recipe) -> List<Ingredient> {
  claim every ingredient in recipe.ingredients {
    result.has(ingredient) == any exclusion in @words.foods { rules_out(exclusion, ingredient) }
  }

  recipe.ingredients.filter(ingredient => @words.catches(ingredient))
}

// Whether none of her groups is known to have the dish's name or any of its ingredients.
pub fn Needs.is_in_no_group(self, recipe: Recipe) -> Bool {
  @groups_allow_name(recipe) and @groups.all(group => group.having(recipe, :inside).is_empty())
}

fn Needs.word_reasons(self, recipe: Recipe) -> List<Text> {
  var reasons = List<Text>()
  ingredients = @offending(recipe)
  if not ingredients.is_empty() { reasons.push(ingredients.join(", ")) }
  if in_its_name(@words.foods, recipe, ingredients) is some(named) { reasons.push(named) }
  reasons
}

fn ExcludedGroup.reasons(self, recipe: Recipe) -> List<Text> {
  var reasons = List<Text>()
  title = @checker.group.definition.title()
  (inside, unchecked) = (@having(recipe, :inside), @having(recipe, :unchecked))
  if not inside.is_empty() { reasons.push("{listed(inside)} ({title})") }
  if in_its_name(@foods_against_name(recipe), recipe, inside) is some(named) {
    reasons.push("{named} ({title})")
  }

  if not unchecked.is_empty() {
    verb = if unchecked.size == 1 { "hasn't" } else { "haven't" }
    reasons.push("{listed(unchecked)}, which {verb} been checked for {title}")
  }

  reasons
}

fn ExcludedGroup.having(self, recipe: Recipe, standing: Standing) -> List<Ingredient> {
  recipe.ingredients.filter(ingredient => @checker.standing(:ingredient(ingredient)) == standing)
}

fn ExcludedGroup.foods_against_name(self, recipe: Recipe) -> List<Text> {
  match @checker.standing(:dish_name(recipe.name)) {
    some(:cleared) => []
    some(:inside) => @checker.foods.foods
    else => @words.foods
  }
}

// The name is only given for a food that none of these ingredients accounts for.
fn in_its_name(foods: [Text], recipe: Recipe, ingredients: [Ingredient]) -> Text? {
  named = foods.filter(food => {
    rules_out_name(food, recipe.name)
      and not ingredients.any(ingredient => rules_out(food, ingredient))
  })

  if named.is_empty() { none } else { "“{named.join("”, “")}” in its name" }
}

fn listed(names: [Ingredient]) -> Text {
  last = names.size - 1
  if last == 0 { names[0] } else { "{names[..last].join(", ")} and {names[last]}" }
}

// ## The harm that must never happen

pub proof fn only_a_clearance_excuses_her_word(diet: Diet, groups: [FoodGroup], dish: Dish) {
  require has_nothing_excluded(diet, groups, dish)
  claim every exclusion in diet.excluded {
    every ingredient in dish.recipe.ingredients {
      if rules_out(exclusion, ingredient) { is_excused(:ingredient(ingredient), exclusion, groups) }
    }
  }

  claim every exclusion in diet.excluded {
    if is_in_name(exclusion, dish.recipe.name) {
      is_excused(:dish_name(dish.recipe.name), exclusion, groups)
    }
  }
}

pub proof fn with_no_groups_only_her_words_count(diet: Diet, dish: Dish) {
  claim has_nothing_excluded(diet, [], dish) == every exclusion in diet.excluded {
    not is_in_name(exclusion, dish.recipe.name)
      and every ingredient in dish.recipe.ingredients { not rules_out(exclusion, ingredient) }
  }
}

// ## What the claims mean

pub spec fn is_excused(item: Item, exclusion: Str, groups: [FoodGroup]) -> Bool {
  any group in groups { is_named_by(group, exclusion) and is_cleared(group, item) }
}

pub spec fn has_only_cleared_if_excluded(dish: Dish, group: FoodGroup, diet: Diet) -> Bool {
  opaque

  every exclusion in diet.excluded {
    if is_named_by(group, exclusion) {
      every ingredient in dish.recipe.ingredients { is_cleared(group, :ingredient(ingredient)) }
    }
  }
}

pub spec fn Needs.are_met_by(self, dish: Dish) -> Bool {
  has_nothing_excluded(@diet, groups_of(@checkers), dish)
}

pub spec fn has_nothing_excluded(diet: Diet, groups: [FoodGroup], dish: Dish) -> Bool {
  opaque

  claim if result {
    every group in groups { has_only_cleared_if_excluded(dish, group, diet) }
  }

  passes_words = every exclusion in diet.excluded {
    names_a_group(exclusion, groups) or passes_word(exclusion, dish.recipe)
  }

  passes_words and every group in groups {
    every exclusion in diet.excluded {
      if is_named_by(group, exclusion) { passes_group(group, exclusion, dish.recipe) }
    }
  }
}

spec fn names_a_group(exclusion: Str, groups: [FoodGroup]) -> Bool {
  opaque

  any group in groups { is_named_by(group, exclusion) }
}

spec fn passes_word(exclusion: Str, recipe: Recipe) -> Bool {
  opaque

  not is_in_name(exclusion, recipe.name)
    and every ingredient in recipe.ingredients { not rules_out(exclusion, ingredient) }
}

spec fn passes_group(group: FoodGroup, exclusion: Str, recipe: Recipe) -> Bool {
  opaque

  is_name_fine(group, exclusion, recipe.name)
    and every ingredient in recipe.ingredients { is_cleared(group, :ingredient(ingredient)) }
}

spec fn is_name_fine(group: FoodGroup, exclusion: Str, name: DishName) -> Bool {
  is_cleared(group, :dish_name(name)) or not is_against_name(group, exclusion, name)
}

spec fn is_against_name(group: FoodGroup, exclusion: Str, name: Str) -> Bool {
  opaque

  has_food_in_name(group, name) or is_in_name(exclusion, name)
}
