// Which dishes a senior may have, and why not the others.
import ./exclusions { Matcher, is_in_name, rules_out, rules_out_name }
import ./food { Diet, Dish, Ingredient, Recipe }

// Her diet, made ready for testing many dishes.
pub type Needs { pub readonly diet: Diet, words: Matcher }
  claim @words.foods == @diet.excluded

pub fn Needs.new(diet: Diet) -> Needs {
  claim result.diet == diet

  Needs { diet, words: Matcher(diet.excluded) }
}

pub fn allowed(needs: Needs, dishes: [Dish]) -> List<Dish> {
  claim every dish in result { dishes.has(dish) and has_nothing_excluded(needs.diet, dish) }
  claim every dish in dishes {
    if has_nothing_excluded(needs.diet, dish) { result.has(dish) }
  }

  dishes.filter(dish => needs.allows(dish))
}

pub fn Needs.allows(self, dish: Dish) -> Bool {
  claim result == has_nothing_excluded(@diet, dish)

  not dish.recipe.ingredients.any(ingredient => @words.catches(ingredient))
    and not @words.catches_name(dish.recipe.name)
}

// What the dish has that keeps her from it, as in "milk, and “fish” in its name".
pub fn Needs.objection(self, dish: Dish) -> Text? {
  claim (result is none) == has_nothing_excluded(@diet, dish)

  // The kitchen's sheet asks this of every dinner, and for most the quicker test settles it.
  if @allows(dish) { return none }
  ingredients = @offending(dish.recipe)

  // The name is only given for an exclusion that no ingredient accounts for.
  named = @words.foods.filter(exclusion => {
    rules_out_name(exclusion, dish.recipe.name)
      and not ingredients.any(ingredient => rules_out(exclusion, ingredient))
  })

  in_name = "“{named.join("”, “")}” in its name"
  if ingredients.is_empty() { return in_name }
  if named.is_empty() { ingredients.join(", ") } else { "{ingredients.join(", ")}, and {in_name}" }
}

pub fn Needs.offending(self, recipe: Recipe) -> List<Ingredient> {
  claim every ingredient in recipe.ingredients {
    result.has(ingredient) == any exclusion in @diet.excluded { rules_out(exclusion, ingredient) }
  }

  recipe.ingredients.filter(ingredient => @words.catches(ingredient))
}

// ## What the claims mean

pub spec fn has_nothing_excluded(diet: Diet, dish: Dish) -> Bool {
  every exclusion in diet.excluded {
    not is_in_name(exclusion, dish.recipe.name)
      and every ingredient in dish.recipe.ingredients { not rules_out(exclusion, ingredient) }
  }
}
