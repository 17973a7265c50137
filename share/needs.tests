import ./food_group { Definition }

fn split(typed: Str) -> List<Ingredient> {
  typed.split(',').list().filter(word => not word.is_blank()).map(word => Ingredient(word.trim()))
}

fn group(names: Str, foods: Str, cleared: Str = "water") -> FoodGroup {
  FoodGroup {
    definition: Definition { names: split(names), foods: split(foods) },
    cleared: split(cleared).map(ingredient => Item.ingredient(ingredient)),
  }
}

fn reason(groups: [FoodGroup], excluded: Str, name: Str, ingredients: Str) -> Text? {
  checkers = groups.map(it => Frozen.of(Checker(it)))
  recipe = Recipe { name, ingredients: split(ingredients), salt: 1 }
  Needs(Diet { excluded: split(excluded), salt_limit: 20 }, checkers)
    .objection(Dish { id: "dish", day: 0, recipe })
}

test "an exclusion names a group by a whole name, however either is written" {
  for (name, exclusion, is_named) in [
    ("dairy", "DAIRY.", true),
    ("Crustacés", "crustaces", true),
    ("tree nuts", "tree-nut", true),
    ("berry", "berries", true),
    ("chillies", "chilli", true),
    ("citrus", "citruses", true),
    ("citruses", "citrus", true),
    ("fish", "fish sauce", false),
    ("shellfish", "fish", false),
    ("tree nuts", "nuts", false),
    ("dairy", "butter", false),  // That's only one of its foods.
    ("dairy", "-", false),
  ] {
    expect (reason([group("first, {name}", "butter")], exclusion, "Soup", "stock") is not none)
      == is_named
  }
}

test "a reason gives the ingredient or the name, and the group, and says if it's only unchecked" {
  groups = [group("dairy, milk", "butter, cheddar"), group("fish", "cod", "water, butter, stock")]
  cases: [(Str, Str, Str, Text?)] = [
    ("dairy", "Plain", "water", none),
    ("milk", "Bake", "water, mature cheddar", "mature cheddar (dairy)"),
    ("dairy, milk", "Cheddar bake", "butter, cheddar", "butter and cheddar (dairy)"),
    ("dairy", "Butter rice", "water", "“butter” in its name (dairy)"),
    ("dairy", "Soup", "stock", "stock, which hasn't been checked for dairy"),
    (
      "fish",
      "Saag",
      "ghee, spinach, paneer",
      "ghee, spinach and paneer, which haven't been checked for fish",
    ),
    (
      "dairy",
      "Butter soup",
      "stock",
      "“butter” in its name (dairy), and stock, which hasn't been checked for dairy",
    ),
    (
      "fish, water, dairy",
      "Cod pie",
      "water, butter",
      "water, and butter (dairy), and “cod” in its name (fish)",
    ),
  ]
  for (excluded, name, ingredients, expected) in cases {
    expect reason(groups, excluded, name, ingredients) == expected
  }
}

test "groups don't nest" {
  groups = [group("seafood", "fish", "salmon"), group("fish", "salmon")]
  expect reason(groups, "seafood", "Poached salmon", "salmon") is none
}

test "her word still rules out a name that the group's own spelling misses" {
  var octopuses = group("octopuses", "")
  expect reason([copy octopuses], "octopus", "Octopus stew", "water")
    == "“octopus” in its name (octopuses)"
  octopuses.cleared.push(:dish_name("Octopus stew"))
  expect reason([octopuses], "octopus", "Octopus stew", "water") is none
}

// ## Against a plain reading of README.md's rules for groups

// No two of these are the same but for their capitals or plural.
const pantry: [Str] = ["milk", "coconut milk", "coconut", "butter", "butter beans", "rice"]

type Food = Int where 0 <= it < 6

// `is_cleared` has each word as an ingredient, and `is_name_cleared` as a dish's name.
data DrawnGroup { names: [Food; 2], food: Food, is_cleared: [Bool; 6], is_name_cleared: [Bool; 6] }

fn built(drawn: DrawnGroup) -> FoodGroup {
  var made = group("{pantry[drawn.names[0]]}, {pantry[drawn.names[1]]}", pantry[drawn.food], "")
  for i, word in pantry {
    if drawn.is_cleared[i] { made.cleared.push(:ingredient(word.upper_ascii())) }
    if drawn.is_name_cleared[i] { made.cleared.push(:dish_name("{word}!")) }
  }

  made
}

fn is_ruled_out(groups: [DrawnGroup], exclusion: Food, name: Food, ingredients: [Food]) -> Bool {
  named = groups.filter(drawn => drawn.names.has(exclusion))
  if named.is_empty() {
    return rules_out_name(pantry[exclusion], pantry[name])
      or ingredients.any(ingredient => rules_out(pantry[exclusion], pantry[ingredient]))
  }

  named.any(drawn => {
    has_a_food = [drawn.names[0], drawn.names[1], drawn.food].any(
      food => rules_out_name(pantry[food], pantry[name])
    )
    (has_a_food and not drawn.is_name_cleared[name])
      or ingredients.any(ingredient => not drawn.is_cleared[ingredient])
  })
}

test "a dish is ruled out just as a plain reading of the rules says, and always with a reason" (
  groups: [DrawnGroup; 2],
  excluded: [Food; 2],
  ingredients: [Food; 2],
) {
  for count in 0..=2 {
    for name in 0..6 {
      given = reason(
        groups[..count].map(built),
        excluded.map(word => pantry[word]).join(","),
        pantry[name],
        ingredients.map(word => pantry[word]).join(","),
      )
      expect (given is not none)
        == excluded.any(word => is_ruled_out(groups[..count], word, name, ingredients))
      expect given != ""
    }
  }
}
