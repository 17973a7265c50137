// Which ingredients an exclusion rules out. Both are typed by hand, and hiding a harmless dish is
// far better than offering a harmful one. So an exclusion counts wherever it appears in an
// ingredient, singular or plural, and "nuts" rules out walnuts and nutmeg alike.
import text_search
import unicode
import ./food { Diet, Dish, Ingredient, Recipe }

pub fn rules_out(exclusion: Str, ingredient: Str) -> Bool {
  claim if exclusion == ingredient { result }
  claim if has_letter_or_digit(ingredient) and not has_letter_or_digit(exclusion) { not result }

  mentions(ingredient, spellings(exclusion))
}

pub fn has_letter_or_digit(name: Str) -> Bool { not simplified(name).is_empty() }

// The ingredients that keep someone on this diet from having the dish.
pub fn offending(diet: Diet, recipe: Recipe) -> List<Ingredient> {
  recipe.ingredients.filter(
    ingredient => diet.excluded.any(exclusion => rules_out(exclusion, ingredient))
  )
}

pub spec fn has_nothing_excluded(diet: Diet, dish: Dish) -> Bool {
  every ingredient in dish.recipe.ingredients {
    every exclusion in diet.excluded { not rules_out(exclusion, ingredient) }
  }
}

// The call list runs this for every senior, so it works out her spellings just once.
pub fn allowed(diet: Diet, dishes: [Dish]) -> List<Dish> {
  claim every dish in result { dishes.has(dish) and has_nothing_excluded(diet, dish) }
  claim every dish in dishes {
    if has_nothing_excluded(diet, dish) { result.has(dish) }
  }

  words = diet.excluded.flat_map(exclusion => spellings(exclusion))
  dishes.filter(dish => not dish.recipe.ingredients.any(ingredient => mentions(ingredient, words)))
}

// Every text contains the empty word, so that one has to match the whole ingredient.
fn mentions(ingredient: Str, words: [Text]) -> Bool {
  text = simplified(ingredient)
  words.any(word => if word.is_empty() { text.is_empty() } else { text.contains(word) })
}

// Just the letters and digits, without capitals or accents, so that "Goat's milk" is "goatsmilk".
fn simplified(name: Str) -> Text {
  folded = text_search.fold(name)
  unicode.split_where(folded, character => not is_letter_or_digit(character)).join("")
}

fn is_letter_or_digit(character: Char) -> Bool {
  match character {
    'a'..='z' | '0'..='9' => true   // Most are, and this saves looking them up.
    '\u{2b9}'..='\u{2ff}' => false  // Unicode calls these apostrophes and ticks letters.
    else => unicode.is_word_char(character)
      and not unicode.is_default_ignorable(character)
      and unicode.mark_category(character) != some(:enclosing_mark)
  }
}

// The word, and what it may be in the singular or the plural. A plural that only adds letters
// contains the word already.
fn spellings(exclusion: Str) -> List<Text> {
  claim result.has(simplified(exclusion))

  word = simplified(exclusion)
  var found: List<Text> = [word]
  for ending in endings {
    if word.strip_suffix(ending.0) is some(stem) and not stem.is_empty() {
      found.push("{stem}{ending.1}")
    }
  }

  found
}

const endings: [(Str, Str)] = [
  ("s", ""),
  ("oes", "o"),
  ("ches", "ch"),
  ("shes", "sh"),
  ("lies", "li"),  // Not any "ies", or "pies" would rule out spinach, and "cookies" cooking oil.
  ("ies", "y"),
  ("y", "ies"),
  ("ves", "f"),
  ("f", "ves"),
]
