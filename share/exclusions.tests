test "an exclusion is found however either side is written" {
  (exclusion, ingredient) = each(
    ("peanuts", "Peanut butter"),
    (" EGG ", "eggs"),
    ("nuts", "walnut oil"),
    ("milk", "buttermilk"),
    ("tomatoes", "tomato paste"),
    ("peaches", "peach"),
    ("radishes", "radish"),
    ("anchovies", "anchovy paste"),
    ("strawberry", "strawberries"),
    ("berries", "berry"),
    ("cookies", "cookie crumbs"),
    ("bay leaves", "bay leaf"),
    ("bay leaf", "bay leaves"),
    ("olives", "olive oil"),
    ("creme fraiche", "Crème fraîche"),
    ("soy beans", "soybean oil"),
    ("pine-nuts", "pine\u{a0}nuts"),
  )

  expect rules_out(exclusion, ingredient)
}

test "an exclusion leaves other foods alone" {
  (exclusion, ingredient) = each(
    ("soy", "sorrel"),
    ("peanut butter", "butter"),
    ("chives", "chicken"),
    ("beef", "beets"),
    ("chillies", "chicken"),
    ("chillies", "chilled cream"),
    ("pies", "spinach"),
    ("cookies", "cooking oil"),
    ("dairy", "cheddar"),  // Food groups have to be listed on the dish.
  )

  expect not rules_out(exclusion, ingredient)
}

test "the plural of chilli rules out the singular" {
  (exclusion, ingredient) = each(
    ("chillies", "chilli"),
    ("chillies", "chilli powder"),
    ("chilies", "chili"),
    ("chilies", "Chili flakes"),
  )

  expect rules_out(exclusion, ingredient)
}

test "a stray mark on either side doesn't hide an ingredient" {
  (exclusion, ingredient) = each(
    ("eggs.", "eggs"),
    ("goats cheese", "goat's cheese"),
    ("goat's cheese", "goat’s cheese"),
    ("M.S.G.", "MSG"),
    ("MSG", "M.S.G."),
    ("milk\u{200b}", "milk"),
  )

  expect rules_out(exclusion, ingredient)
}

// ## Singular and plural

// Each way of making a plural that's promised.
const foods: [(Str, Str)] = [
  ("egg", "eggs"),
  ("olive", "olives"),
  ("pie", "pies"),
  ("cookie", "cookies"),
  ("quiche", "quiches"),
  ("sloe", "sloes"),
  ("tomato", "tomatoes"),
  ("peach", "peaches"),
  ("radish", "radishes"),
  ("berry", "berries"),
  ("jelly", "jellies"),
  ("chili", "chilies"),
  ("chilli", "chillies"),
  ("leaf", "leaves"),
]

test "a food is ruled out in the singular or the plural, within any longer name" (
  before: Text,
  kind: Text,
  after: Text,
) {
  for (singular, plural) in foods {
    for excluded in [singular, plural] {
      for listed in [singular, plural] {
        ingredient = "{before} {kind} {listed} {after}"
        expect rules_out(excluded, ingredient)
        expect rules_out("{kind} {excluded}", ingredient)
      }
    }
  }
}
