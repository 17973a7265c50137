// Which ingredients an exclusion rules out. Both are typed by hand, and hiding a harmless dish is
// far better than offering a harmful one. So an exclusion counts wherever it appears in an
// ingredient, singular or plural, and "nuts" rules out walnuts and nutmeg alike.
import text_search
import unicode
import ./food { Diet, Ingredient, Recipe }

pub fn rules_out(exclusion: Str, ingredient: Str) -> Bool {
  claim if exclusion == ingredient { result }

  text = simplified(ingredient)
  exclusion == ingredient or spellings(simplified(exclusion)).any(word => text.contains(word))
}

// The ingredients that keep someone on this diet from having the dish.
pub fn offending(diet: Diet, recipe: Recipe) -> List<Ingredient> {
  recipe.ingredients.filter(ingredient => is_excluded(diet, ingredient))
}

pub fn allows(diet: Diet, recipe: Recipe) -> Bool {
  claim if result {
    every ingredient in recipe.ingredients { not diet.excluded.has(ingredient) }
  }

  recipe.ingredients.all(ingredient => not is_excluded(diet, ingredient))
}

fn is_excluded(diet: Diet, ingredient: Str) -> Bool {
  diet.excluded.any(exclusion => rules_out(exclusion, ingredient))
}

// Drops capitals, accents, spaces and hyphens, so that "Soy bean" is "soybean".
fn simplified(name: Str) -> Text {
  text_search.fold(unicode.trim(name)).replace(" ", "").replace("\u{a0}", "").replace("-", "")
}

// The word, and what it may be in the singular or the plural. A plural that only adds letters
// contains the word already.
fn spellings(word: Str) -> List<Text> {
  var found: List<Text> = [word]
  for ending in endings {
    if word.strip_suffix(ending.0) is some(stem) { found.push("{stem}{ending.1}") }
  }

  found
}

const endings: [(Str, Str)] = [
  ("s", ""),
  ("oes", "o"),
  ("ches", "ch"),
  ("shes", "sh"),
  ("ies", "y"),
  ("y", "ies"),
  ("ves", "f"),
  ("f", "ves"),
]
