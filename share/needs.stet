// Which dishes a senior may have, and why not the others. An exclusion that names a food group goes
// by that group, and any other goes by its words.
import ./exclusions { Matcher, is_in_name, phrases_in, rules_out, rules_out_name }
import ./food { Diet, Dish, Ingredient, Recipe }
import ./food_group {
  Checker, Checkers, FoodGroup, Item, Standing, has_food, is_cleared, is_named_by,
}

// Her diet, made ready for testing many dishes. `words` has the exclusions that name no group.
pub type Needs {
  pub readonly diet: Diet,
  pub readonly checkers: Checkers,
  words: Matcher,
  groups: List<ExcludedGroup>,
}

// `words` has each of her exclusions that name it.
data ExcludedGroup { checker: Frozen<Checker>, words: List<Matcher> }

pub fn Needs.new(diet: Diet, checkers: Checkers) -> Needs {
  claim result.diet == diet and identical(result.checkers, checkers)

  words = diet.excluded.map(exclusion => Matcher([Text(exclusion)]))
  plain = words.filter(word => not checkers.any(checker => checker.names.shares_food(word)))
  groups = checkers.map(checker => ExcludedGroup {
    checker,
    words: words.filter(word => checker.names.shares_food(word)),
  })

  Needs {
    diet,
    checkers,
    words: Matcher(plain.flat_map(word => copy word.foods)),
    groups: groups.filter(group => not group.words.is_empty()),
  }
}

pub fn allowed(needs: Needs, dishes: [Dish]) -> List<Dish> {
  claim every dish in result { dishes.has(dish) and needs.are_met_by(dish) }
  claim every dish in dishes {
    if needs.are_met_by(dish) { result.has(dish) }
  }

  dishes.filter(dish => needs.allows(dish))
}

pub fn Needs.allows(self, dish: Dish) -> Bool {
  claim result == @are_met_by(dish)

  @words_allow(dish.recipe) and @groups_allow(dish.recipe)
}

pub fn Needs.words_allow(self, recipe: Recipe) -> Bool {
  not recipe.ingredients.any(ingredient => @words.catches(ingredient))
    and not @words.catches_name(recipe.name)
}

// An ingredient that isn't cleared is either in the group or unchecked, and both are ruled out.
fn Needs.groups_allow(self, recipe: Recipe) -> Bool {
  if @groups.is_empty() { return true }
  are_cleared = recipe.ingredients.all(ingredient => {
    key = Item.ingredient(ingredient).key()
    @groups.all(group => group.checker.has_cleared(key))
  })

  are_cleared and @groups_allow_name(recipe)
}

fn Needs.groups_allow_name(self, recipe: Recipe) -> Bool {
  (key, phrases) = (Item.dish_name(recipe.name).key(), phrases_in(recipe.name))
  @groups.all(group => group.checker.has_cleared(key) or not group.catches_any(phrases))
}

// Her own word counts too, since it may have a spelling that the group's name lacks.
fn ExcludedGroup.catches_any(self, phrases: [Text]) -> Bool {
  phrases.any(phrase => {
    @checker.foods.has_form(phrase) or @words.any(word => word.has_form(phrase))
  })
}

// ## Reasons

// What the dish has that keeps her from it, as in "milk, and “fish” in its name".
pub fn Needs.objection(self, dish: Dish) -> Text? {
  claim (result is none) == @are_met_by(dish)

  // The kitchen's sheet asks this of every dinner, and for most the quicker test settles it.
  if @allows(dish) { return none }
  reasons = @word_reasons(dish.recipe) + @groups.flat_map(group => group.reasons(dish.recipe))
  reasons.join(", and ")
}

// The ingredients that her words rule out.
pub fn Needs.offending(self, recipe: Recipe) -> List<Ingredient> {
  claim every ingredient in recipe.ingredients {
    result.has(ingredient) == any exclusion in @words.foods { rules_out(exclusion, ingredient) }
  }

  recipe.ingredients.filter(ingredient => @words.catches(ingredient))
}

// Whether none of her groups is known to have the dish's name or any of its ingredients.
pub fn Needs.is_in_no_group(self, recipe: Recipe) -> Bool {
  @groups_allow_name(recipe) and @groups.all(group => group.having(recipe, :inside).is_empty())
}

fn Needs.word_reasons(self, recipe: Recipe) -> List<Text> {
  var reasons = List<Text>()
  ingredients = @offending(recipe)
  if not ingredients.is_empty() { reasons.push(ingredients.join(", ")) }
  if in_its_name(@words.foods, recipe, ingredients) is some(named) { reasons.push(named) }
  reasons
}

fn ExcludedGroup.reasons(self, recipe: Recipe) -> List<Text> {
  var reasons = List<Text>()
  title = @checker.group.definition.title()
  (inside, unchecked) = (@having(recipe, :inside), @having(recipe, :unchecked))
  if not inside.is_empty() { reasons.push("{listed(inside)} ({title})") }
  if in_its_name(@foods_against_name(recipe), recipe, inside) is some(named) {
    reasons.push("{named} ({title})")
  }

  if not unchecked.is_empty() {
    verb = if unchecked.size == 1 { "hasn't" } else { "haven't" }
    reasons.push("{listed(unchecked)}, which {verb} been checked for {title}")
  }

  reasons
}

fn ExcludedGroup.having(self, recipe: Recipe, standing: Standing) -> List<Ingredient> {
  recipe.ingredients.filter(ingredient => @checker.standing(:ingredient(ingredient)) == standing)
}

fn ExcludedGroup.foods_against_name(self, recipe: Recipe) -> List<Text> {
  match @checker.standing(:dish_name(recipe.name)) {
    some(:cleared) => []
    some(:inside) => @checker.foods.foods
    else => @words.flat_map(word => copy word.foods)
  }
}

// The name is only given for a food that none of these ingredients accounts for.
fn in_its_name(foods: [Text], recipe: Recipe, ingredients: [Ingredient]) -> Text? {
  named = foods.filter(food => {
    rules_out_name(food, recipe.name)
      and not ingredients.any(ingredient => rules_out(food, ingredient))
  })

  if named.is_empty() { none } else { "“{named.join("”, “")}” in its name" }
}

fn listed(names: [Ingredient]) -> Text {
  last = names.size - 1
  if last == 0 { names[0] } else { "{names[..last].join(", ")} and {names[last]}" }
}

// ## What the claims mean

pub spec fn Needs.are_met_by(self, dish: Dish) -> Bool {
  has_nothing_excluded(@diet, food_group.groups_of(@checkers), dish)
}

pub spec fn has_nothing_excluded(diet: Diet, groups: [FoodGroup], dish: Dish) -> Bool {
  every exclusion in diet.excluded {
    if any group in groups { is_named_by(group, exclusion) } {
      every group in groups {
        if is_named_by(group, exclusion) { passes_group(group, exclusion, dish.recipe) }
      }
    } else {
      not is_in_name(exclusion, dish.recipe.name)
        and every ingredient in dish.recipe.ingredients { not rules_out(exclusion, ingredient) }
    }
  }
}

spec fn passes_group(group: FoodGroup, exclusion: Str, recipe: Recipe) -> Bool {
  name = Item.dish_name(recipe.name)
  is_name_fine =
    is_cleared(group, name) or not (has_food(group, name) or is_in_name(exclusion, recipe.name))
  is_name_fine
    and every ingredient in recipe.ingredients { is_cleared(group, :ingredient(ingredient)) }
}
