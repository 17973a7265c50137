// In these scenes a coordinator corrects a dish that's on the menus more than once.
import calls { Edit, Seen }
import tasks
import test_tabs { BrowserTab, css }
import server/scenarios { TestClient, wait }
import ../../share/food { Dish, Menu, Recipe }
import ../../share/weeks { Week, weeks_after }
import ../helpers/accounts { signed_in }
import ../helpers/beginnings { plain_menu_with }
import ../helpers/calling { confirm_others_on, days_offering, sheet }
import ../helpers/cooking { other_portions }
import ../helpers/dishes { correct, dish_named, remove_dish, serve }
import ../helpers/earlier_release { EarlierState, play_on }
import ../helpers/samples { march, next_week, recipe }
import ../helpers/senior_list { add_senior }
import ../main { play }
import ../menus { Serving }

with scenarios

// The soup is on Monday and Tuesday of two weeks, and next Friday has another with bacon.
fn serve_soups() -> TestClient {
  office = plain_menu_with([
    (0, "Lentil soup", "lentils, onion"),
    (1, "Lentil soup", "lentils, onion"),
  ])
  office.send(Server.menus.copy_week(march(15), next_week))
  serve(office, next_week, 4, "Lentil soup", "lentils, bacon")
  office
}

// Types it into the form for next Monday's soup, and doesn't save yet.
fn add_celery(office: TestClient) -> BrowserTab {
  form = office.open_tab("/menu?week={next_week}")
  form.click("Correct Monday's Lentil soup")
  form.type("Ingredients", "celery,")
  form
}

test "celery that's added to Monday's soup keeps its copies from Rose too" with test_tabs {
  play(() => {
    office = serve_soups()
    rose = add_senior(office, "Rose", excluded: ["celery"])
    confirm_others_on(office, rose, [1])
    expect other_portions(office, 1) == 1
    add_celery(office).click("Save")
    expect days_offering(office, rose, "Lentil soup") == [4]
    expect days_offering(office, rose, "Lentil soup", week: march(15)).is_empty()
    expect sheet(office, rose).status is :call_back and other_portions(office, 1) == 0
  })
}

// The soups' ingredients in that week, from Monday on.
fn soups(office: TestClient, week: Week) -> List<Text> {
  dishes = office.send(Server.menus.board(week)).dishes.sorted_by(dish => dish.day)
  dishes
    .filter(dish => dish.recipe.name == "Lentil soup")
    .map(dish => dish.recipe.ingredients.join(" "))
}

const dates: [Str] = [
  "Tuesday, Mar 9, 2027",
  "Friday, Mar 12, 2027",
  "Monday, Mar 15, 2027",
  "Tuesday, Mar 16, 2027",
]

test "the form lists the other soups, and names what a ticked one would lose" with test_tabs {
  play(() => {
    office = serve_soups()
    form = add_celery(office)
    expect form.texts(css(".copy label")) == dates.map(date => Text(date))
    expect dates.map(date => form.is_checked(date)) == [true, false, true, true]
    expect form.count(css("small.warning")) == 0
    for date in [dates[1], dates[2]] { form.click(date) }
    expect form.texts(css("small.warning")) == ["It would lose bacon."]
    form.click("Save")
    expect soups(office, next_week) == List.filled(3, Text("lentils onion celery"))
    expect soups(office, march(15)) == ["lentils onion", "lentils onion celery"]
  })
}

test "nothing is saved if a ticked soup has changed or gone, whether or not that has shown"
    with test_tabs {
  (theirs, has_shown) = (each("carrot", "renamed", "removed"), each(false, true))
  play(() => {
    office = serve_soups()
    form = add_celery(office)
    if not has_shown {
      form.set_network(:late_request(2s))
      form.click("Save")
    }

    match theirs {
      "carrot" =>
        correct(office, "Lentil soup", recipe("Lentil soup", 1, "lentils, onion, carrot"), day: 1)
      "renamed" => correct(office, "Lentil soup", recipe("Dal", 1, "lentils, onion"), day: 1)
      else => remove_dish(office, "Lentil soup", day: 1)
    }

    before = (soups(office, next_week), soups(office, march(15)))
    wait(10s)
    form.set_network(:ok)
    if has_shown { form.click("Save") }
    expect (soups(office, next_week), soups(office, march(15))) == before
    expect form.has_text(css("dialog [role=alert]"), "changed")
    if theirs == "carrot" {
      expect form.is_checked(dates[0])
      expect form.texts(css("small.warning")) == ["It would lose carrot."]
    }

    form.click("Save")
    expect soups(office, march(15)) == List.filled(2, Text("lentils onion celery"))
  })
}

test "a change to a soup that isn't ticked stops nothing, and stays" with test_tabs {
  play(() => {
    office = serve_soups()
    form = add_celery(office)
    correct(office, "Lentil soup", recipe("Lentil soup", 1, "lentils, onion"), day: 4)
    wait(10s)
    form.click("Save")
    expect soups(office, next_week)
      == ["lentils onion celery", "lentils onion celery", "lentils onion"]
  })
}

test "a week that's copied while the form is open is listed and corrected too" with test_tabs {
  play(() => {
    office = serve_soups()
    form = add_celery(office)
    office.send(Server.menus.copy_week(march(22), march(15)))
    wait(10s)
    form.click("Save")
    expect form.has_text(css("dialog [role=alert]"), "changed")
    expect form.is_checked("Monday, Mar 22, 2027") and form.is_checked("Tuesday, Mar 23, 2027")
    form.click("Save")
    expect soups(office, march(22)) == List.filled(2, Text("lentils onion celery"))
  })
}

test "no soup is renamed if a ticked one can't take the name" with test_tabs {
  play(() => {
    office = serve_soups()
    serve(office, march(15), 1, "Dal", "split peas")
    form = add_celery(office)
    form.type("Dish", "Dal")
    form.click("Save")
    expect form.has_text(css("dialog"), "Tuesday 2027-03-16 already has a dish with that name")
    expect soups(office, next_week) == ["lentils onion", "lentils onion", "lentils bacon"]
    expect soups(office, march(15)) == ["lentils onion", "lentils onion"]
    form.click(dates[3])
    form.click("Save")
    expect soups(office, next_week) == ["lentils bacon"]
    expect soups(office, march(15)) == ["lentils onion"]
  })
}

test "a soup in a week that's over, or a dish of another name, can't be passed off as a copy" {
  play(() => {
    office = serve_soups()
    served = Serving { week: next_week, dish: dish_named(office, "Lentil soup", day: 1) }
    wait(336h)
    [plain, .., monday, tuesday] = office.send(Server.menus.board(march(15))).dishes else never
    expect office.send(Server.menus.copies(march(15), monday.id)).map(it => it.dish) == [tuesday]
    change = Edit.of(monday.recipe, recipe("Lentil soup", 1, "celery"))
    for forged in [served, Serving { week: march(15), dish: plain }] {
      ticked: List<Serving> = [forged]
      expect office.send(
        Server.menus.correct_dish(march(15), monday.id, Seen.of(ticked), change)
      ) fails e and e.code == "changed_elsewhere"
    }
  })
}

test "of two coordinators who correct all the soups at once, just one succeeds" {
  play(() => {
    office = serve_soups()
    foods = ["celery", "carrot"]
    corrections = List.filled_by(2, i => {
      soup = dish_named(office, "Lentil soup", day: [0, 1][i])
      ticked = Seen.of(office.send(Server.menus.copies(next_week, soup.id)))
      change = Edit.of(soup.recipe, recipe("Lentil soup", 1, foods[i]))
      Server.menus.correct_dish(next_week, soup.id, ticked, change)
    })

    replies = simulate(only: [], () => tasks.map_index(2, i => office.post_call(corrections[i])))
    expect replies.count(reply => reply.status() == 200) == 1
    winner = replies.find_where(reply => reply.status() == 200) else never
    expect soups(office, next_week) + soups(office, march(15))
      == List.filled(5, Text(foods[winner]))
  })
}

// ## On drawn menus

// How a dish compares with the soup that's corrected.
type Likeness = alike | retyped | more_in_it | less_in_it | saltier | other_name

fn recipe_that_is(likeness: Likeness) -> Recipe {
  match likeness {
    :alike => recipe("Lentil soup", 1, "lentils, onion")
    :retyped => recipe("LENTIL-SOUP", 1, "Onion, lentils.")
    :more_in_it => recipe("Lentil soup", 1, "lentils, onion, bacon")
    :less_in_it => recipe("Lentil soup", 1, "lentils")
    :saltier => recipe("Lentil soup", 1.01, "lentils, onion")
    :other_name => recipe("Lentil soup 2", 1, "lentils, onion")
  }
}

// The first is over and the second is under way. The last is over a year away.
fn drawn_week(place: Int) -> Week { weeks_after(march(1), [-1, 0, 1, 2, 60][place]) else never }

test "a correction reaches the dishes that are like it and still to be served, and no others" (
  drawn: [[Likeness; 2]; 5],
) with test_tabs {
  set_time_limit(5m)
  corrected = recipe("Lentil soup", 1, "lentils, onion, celery")
  var rows = EarlierState {}, expected = List<List<Recipe>>()
  for place, pair in drawn {
    // Next Monday's is the one that's corrected.
    likenesses = [if place == 2 { Likeness.alike } else { pair[0] }, pair[1]]
    rows.menus.put(drawn_week(place), Menu {
      dishes: [
        Dish { id: "Monday {place}", day: 0, recipe: recipe_that_is(likenesses[0]) },
        Dish { id: "Sunday {place}", day: 6, recipe: recipe_that_is(likenesses[1]) },
      ],
    })

    expected.push(likenesses.map(it => if place > 0 and it is :alike | :retyped {
      copy corrected
    } else {
      recipe_that_is(it)
    }))
  }

  play_on(rows, () => {
    office = signed_in("admin")
    add_celery(office).click("Save")
    for place, recipes in expected {
      dishes = office.send(Server.menus.board(drawn_week(place))).dishes
      expect dishes.map(dish => dish.recipe) == recipes
    }
  })
}
