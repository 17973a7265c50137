// Which days "Same as last week" fills, with no server. scenes/same_as_last_week_*.tests press it.
import ../share/food { Diet, Grams, Menu }
import ../share/needs { Needs }
import ../share/weeks { every_day }
import ./helpers/samples { edith, recipe, sample_menu }
import ./plan { no_picks }

// The samples' ids are their names.
fn had(names: [Str]) -> List<Dish> { sample_menu().dishes.filter(dish => names.has(dish.id)) }

fn picked(plan: Plan) -> List<Text> { plan.picks.filter_map(pick => copy pick) }

fn ediths_plan() -> Plan { Plan(Needs(edith().diet, []), sample_menu(), no_picks) }

test "a dinner that she now excludes isn't repeated, and nothing takes its place" {
  filled = filled_like(ediths_plan(), had(["Fish pie", "Beef stew", "Chicken satay"]))
  expect picked(filled) == ["Beef stew"]
}

// She has 2 g to spare. These take 1.5, 0.6 and 0.9 g of it.
const salty: [Str] = ["Baked ham", "Sausage and mash", "Macaroni cheese"]

test "if salt runs short, the earlier days win, and later ones that fit are still filled" {
  expect picked(filled_like(ediths_plan(), had(salty).reversed() + had(["Roast chicken"])))
    == ["Baked ham", "Roast chicken"]
}

test "a dinner that's picked stays, and its salt counts even against an earlier day" {
  start = ediths_plan().with_pick(1, "Beef stew").with_pick(3, "Macaroni cheese")
  expect filled_like(start, had(salty)) == start
}

// What she gets on Monday, if that has these dishes and she had one of that name.
fn monday_from(names: [Str], last_name: Str) -> Text? {
  mondays = names.map(name => Dish { id: name, day: 0, recipe: recipe(name, 1) })
  menu = Menu { dishes: mondays + sample_menu().dishes.filter(dish => dish.day != 0) }
  dinner = Dish { id: "last week's", day: 0, recipe: recipe(last_name, 2, "leeks") }
  filled_like(Plan(Needs(edith().diet, []), menu, no_picks), [dinner]).picks[0]
}

test "names match without capitals, accents or punctuation, but only whole and on that day" {
  expect monday_from(["Pie", "CREME-BRULEE!"], "Crème brûlée") == "CREME-BRULEE!"
  expect monday_from(["Soups", "Pea soup", "Sou"], "Soup") is none
  expect monday_from(["Soup"], "Beef stew") is none
}

test "of two dishes that an earlier release gave one name, she gets the one typed like hers" {
  expect monday_from(["Soup", "SOUP!"], "SOUP!") == "SOUP!"
  expect monday_from(["Soup", "SOUP!"], "soup") == "Soup"
}

// ## Against adding up the salt by hand

type Pinch = Int where 0 <= it <= 3
type Slack = Int where 0 <= it <= 8
type Course = pie | stew | soup

// Each day has a pie and a stew, and never soup. The stew may have eggs, which she excludes.
data DrawnDay { pie: Pinch, stew: Pinch, has_eggs: Bool, has_picked_pie: Bool, last_week: Course }

fn least_salt(drawn: DrawnDay, course: Course?) -> Int {
  match course {
    some(:stew) => drawn.stew
    none if not drawn.has_eggs => min(drawn.pie, drawn.stew)
    else => drawn.pie
  }
}

test "the days that are filled are those that adding up the salt by hand finds" (
  days: [DrawnDay; 7],
  slack: Slack,
) {
  var menu = Menu {}, picks = no_picks, dinners = List<Dish>(), expected = List<Course?>()
  for day, drawn in days {
    stew = recipe("stew", Grams.units(drawn.stew), if drawn.has_eggs { "eggs" } else { "beef" })
    menu.dishes.push(Dish { id: "pie {day}", day, recipe: recipe("pie", Grams.units(drawn.pie)) })
    menu.dishes.push(Dish { id: "stew {day}", day, recipe: stew })
    dinners.push(Dish { id: "old {day}", day, recipe: recipe(drawn.last_week.name, 0) })
    if drawn.has_picked_pie { picks[day] = "pie {day}" }
    expected.push(if drawn.has_picked_pie { some(:pie) } else { none })
  }

  limit = max(1, every_day.sum(day => least_salt(days[day], expected[day])) + slack)
  for day, drawn in days {
    if drawn.has_picked_pie or drawn.last_week is :soup { continue }
    if drawn.last_week is :stew and drawn.has_eggs { continue }
    expected[day] = drawn.last_week
    if every_day.sum(it => least_salt(days[it], expected[it])) > limit { expected[day] = none }
  }

  start = Plan(Needs(Diet { excluded: ["egg"], salt_limit: Grams.units(limit) }, []), menu, picks)
  filled = filled_like(start, dinners)
  for day in every_day {
    expect filled.picks[day] == expected[day].map(course => "{course.name} {day}")
  }

  expect filled.can_finish() and filled_like(filled, dinners) == filled
}
