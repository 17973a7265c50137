// When two names are the same. They are if their letters and digits are, without capitals or
// accents, since they would then be read out alike. That goes for seniors, dishes and foods.
import ./exclusions { simplified }
import ./food { Ingredient }

pub fn is_same_name(one: Str, other: Str) -> Bool {
  claim result == have_same_letters(one, other)

  key_of_name(one) == key_of_name(other)
}

// Two names have the same key just if they're the same, so this is for comparing one with many.
pub fn key_of_name(name: Str) -> Text { simplified(name) }

// The listed foods that aren't known. One isn't missing if it's only typed another way.
pub fn missing_from(known: [Text], listed: [Ingredient]) -> List<Ingredient> {
  claim every food: Ingredient {
    result.has(food) == (listed.has(food) and is_missing(food, known))
  }

  keys = Set.of(known.map(food => key_of_name(food)))
  listed.filter(food => not keys.has(key_of_name(food)))
}

test "capitals, accents, spaces and marks make no other name, but a plural does" {
  expect is_same_name("Crème brûlée", each("CREME-BRULEE!", "cremebrulee"))
  expect not is_same_name("Soup", each("Soups", "Pea soup", "Soup 2"))
  expect missing_from(["Goat's milk", "egg"], ["goats milk", "eggs"]) == ["eggs"]
}

// ## What the claims mean

pub spec fn have_same_letters(one: Str, other: Str) -> Bool { simplified(one) == simplified(other) }

pub spec fn is_missing(food: Str, known: [Text]) -> Bool {
  opaque

  every other in known { not have_same_letters(other, food) }
}
