// Which dishes are offered, and which picks are taken back, with no server.
import ../share/food { Diet }
import ./helpers/samples { edith, recipe, sample_menu }

// The samples' ids are their names.
fn offered(plan: Plan, day: Day) -> List<Text> { plan.offers(day).map(dish => dish.id) }

test "a dish that fits today isn't offered if it would leave too little for the rest" {
  plan = Plan(Needs(edith().diet, []), sample_menu(), no_picks)
  expect offered(plan, 0) == ["Lentil soup", "Baked ham"]

  // The hash would fit if she could have the fish on Friday, or the satay.
  expect offered(plan, 5) == ["Stuffed peppers"]
}

test "a week may reach its limit exactly" {
  plan = Plan(Needs(edith().diet, []), sample_menu(), no_picks).with_pick(0, "Baked ham")
  expect offered(plan, 1) == ["Cheese omelette", "Beef stew"]
  expect offered(plan.with_pick(1, "Beef stew"), 6) == ["Roast chicken"]
}

test "a day's own pick doesn't count against changing it" {
  plan = Plan(Needs(edith().diet, []), sample_menu(), no_picks)
    .with_pick(1, "Beef stew")
    .with_pick(3, "Macaroni cheese")
  expect offered(plan.with_pick(6, "Roast chicken"), 1).size == 3
  expect offered(plan, 0) == ["Lentil soup"]
}

test "nothing is offered on any day if one day has nothing for her" {
  plan = Plan(Needs(Diet { excluded: ["rice"], salt_limit: 200 }, []), sample_menu(), no_picks)
  expect every_day.all(day => plan.offers(day).is_empty())
}

// ## Against trying every week

type Pinch = Int where 0 <= it <= 3
type Slack = Int where -1 <= it <= 12

// A day with two dishes, either of which may have eggs in it, or have been picked.
data DrawnDay { salts: [Pinch; 2], eggs_in_second: Bool?, picked_second: Bool? }

test "the offers are those that trying all 128 weeks finds" (
  days: [DrawnDay; 7],
  slack: Slack,
  asked: Day,
) {
  limit = max(1, days.sum(drawn => min(drawn.salts[0], drawn.salts[1])) + slack)
  var menu = Menu {}, picks = no_picks
  for day, drawn in days {
    for is_second in [false, true] {
      ingredients = if drawn.eggs_in_second == is_second { "flour, eggs" } else { "flour" }
      salt = Grams.units(drawn.salts[Int(is_second)])
      menu.dishes.push(Dish {
        id: "{day} {is_second}",
        day,
        recipe: recipe("Pie", salt, ingredients),
      })
    }

    if drawn.picked_second is some(is_second) and drawn.eggs_in_second != is_second {
      picks[day] = "{day} {is_second}"
    }
  }

  var expected = Set<Text>()
  for week in 0..128 {
    var salt = 0, is_wanted = true
    for day, drawn in days {
      is_second = ((week >> day) & 1) == 1
      salt += drawn.salts[Int(is_second)]
      if drawn.eggs_in_second == is_second { is_wanted = false }
      if day != asked and picks[day] == "{day} {not is_second}" { is_wanted = false }
    }

    if is_wanted and salt <= limit { _ = expected.add("{asked} {((week >> asked) & 1) == 1}") }
  }

  diet = Diet { excluded: ["egg"], salt_limit: Grams.units(limit) }
  expect Set.of(offered(Plan(Needs(diet, []), menu, picks), asked)) == expected
}

// The claims on `repaired` would let it take back every pick.
test "a spoiled week keeps as many picks as any of the 128 ways to keep some" (
  salts: [(Pinch, Pinch); 7],
  day_with_eggs: Day?,
  slack: Pinch,
) {
  var menu = Menu {}, picks = no_picks
  for day in every_day {
    (picked, other) = (Grams.units(salts[day].0), Grams.units(salts[day].1))
    ingredients = if day == day_with_eggs { "eggs" } else { "flour" }
    menu.dishes.push(Dish { id: "pie {day}", day, recipe: recipe("Pie", picked, ingredients) })
    menu.dishes.push(Dish { id: "stew {day}", day, recipe: recipe("Stew", other) })
    picks[day] = "pie {day}"
  }

  limit = max(1, salts.sum(pair => pair.1) + slack)
  var most = 0
  for way in 0..128 {
    kept = every_day.filter(day => ((way >> day) & 1) == 1 and day != day_with_eggs)
    salt = every_day.sum(day => if kept.has(day) { salts[day].0 } else { salts[day].1 })
    if salt <= limit { most = max(most, kept.size) }
  }

  plan = Plan(Needs(Diet { excluded: ["egg"], salt_limit: Grams.units(limit) }, []), menu, picks)
    .repaired()
  expect plan.can_finish() and plan.picks.count(pick => pick is not none) == most
}
