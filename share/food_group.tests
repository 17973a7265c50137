fn dairy(cleared: List<Item> = []) -> FoodGroup {
  FoodGroup {
    definition: Definition { names: ["dairy", "milk"], foods: ["butter", "cheddar"] },
    cleared,
  }
}

test "an ingredient is cleared, in or unchecked, and a name is never unchecked" {
  checker = Checker(dairy([:ingredient("Butter beans"), :dish_name("Cheddar-style bake")]))
  cases: [(Item, Standing?)] = [
    (:ingredient("mature cheddar"), :inside),
    (:ingredient("buttermilk"), :inside),
    (:ingredient("non-dairy spread"), :inside),  // Its names count as foods.
    (:ingredient("paneer"), :unchecked),
    (:ingredient("BUTTER-BÉANS."), :cleared),
    (:ingredient("butter bean"), :inside),
    (:ingredient("butter beans in cream"), :inside),
    (:ingredient("cheddar-style bake"), :inside),
    (:dish_name("Butter beans"), :inside),
    (:dish_name("cheddar style bake"), :cleared),
    (:dish_name("Butternut soup"), none),
    (:dish_name("Dairy-free pie"), none),
  ]
  for (item, standing) in cases { expect checker.standing(item) == standing }
}

test "clearing an ingredient that has no letter or digit clears no other" {
  checker = Checker(dairy([:ingredient("🥕")]))
  expect checker.standing(:ingredient("🥕")) == some(:cleared)
  expect checker.standing(:ingredient("🧀")) == some(:unchecked)
}

test "a group's own foods are its names and foods, however they're typed" {
  checker = Checker(dairy())
  expect checker.is_own_food(:ingredient(each("Butter", "cheddars", "M.I.L.K.")))
  expect not checker.is_own_food(:ingredient(each("butter beans", "buttermilk", "?")))
}

test "adding a food or a name withdraws just the clearances that it matches" {
  cleared: List<Item> = [
    :ingredient("coconut milk"),
    :ingredient("butter beans"),
    :dish_name("Coconut milk rice"),
    :dish_name("Coconut-free butter rice"),
  ]
  var group = dairy(cleared)
  group.redefine(Definition { names: ["Milk"], foods: ["BUTTER"] })
  expect group.cleared == cleared
  group.redefine(
    each(
      Definition { names: ["milk"], foods: ["butter", "coconuts"] },
      Definition { names: ["milk", "coconut"], foods: ["butter"] },
    )
  )

  expect group.cleared == [copy cleared[1], copy cleared[3]]
}

test "clearing the unchecked ones leaves out what's in, and any clearance can be withdrawn" {
  var group = dairy([:ingredient("rice")])
  group.clear_unchecked(["leeks", "mature cheddar", "Rice"])
  expect group.cleared == [:ingredient("rice"), :ingredient("leeks")]
  group.withdraw(:dish_name("leeks"))
  group.withdraw(:ingredient("RICE"))
  expect group.cleared == [:ingredient("leeks")]
}
