// In these scenes a coordinator corrects a dish that's on the menus more than once.
import test_tabs { BrowserTab }
import server/scenarios { TestClient }
import ../share/food { Dish, Menu, Recipe }
import ../share/weeks { Week, weeks_after }
import ./account { signed_in }
import ./calling { sheet }
import ./earlier_release { EarlierState, play_on }
import ./main { play }
import ./menus
import ./plain_menu {
  add_excluding, confirm_others_on, days_offering, other_portions, plain_menu_with, serve,
}
import ./samples { march, next_week, recipe }

with scenarios

// The soup is on Monday and Tuesday of two weeks, and next Friday has another with bacon.
fn serve_soups() -> TestClient {
  office = plain_menu_with([
    (0, "Lentil soup", "lentils, onion"),
    (1, "Lentil soup", "lentils, onion"),
  ])
  office.send(Server.menus.copy_week(march(15), next_week))
  serve(office, next_week, 4, "Lentil soup", "lentils, bacon")
  office
}

// Types it into the form for next Monday's soup, and doesn't save yet.
fn add_celery(office: TestClient) -> BrowserTab {
  form = office.open_tab("/menu?week={next_week}")
  form.click("Correct Monday's Lentil soup")
  form.type("Ingredients", "celery,")
  form
}

test "celery that's added to Monday's soup keeps its copies from Rose too" with test_tabs {
  play(() => {
    office = serve_soups()
    rose = add_excluding(office, "Rose", ["celery"])
    confirm_others_on(office, rose, [1])
    expect other_portions(office, 1) == 1
    add_celery(office).click("Save")
    expect days_offering(office, rose, next_week, "Lentil soup") == [4]
    expect days_offering(office, rose, march(15), "Lentil soup").is_empty()
    expect sheet(office, rose).status is :call_back and other_portions(office, 1) == 0
  })
}

// ## On drawn menus

// How a dish compares with the soup that's corrected.
type Likeness = alike | retyped | more_in_it | less_in_it | saltier | other_name

fn recipe_that_is(likeness: Likeness) -> Recipe {
  match likeness {
    :alike => recipe("Lentil soup", 1, "lentils, onion")
    :retyped => recipe("LENTIL-SOUP", 1, "Onion, lentils.")
    :more_in_it => recipe("Lentil soup", 1, "lentils, onion, bacon")
    :less_in_it => recipe("Lentil soup", 1, "lentils")
    :saltier => recipe("Lentil soup", 1.01, "lentils, onion")
    :other_name => recipe("Lentil soup 2", 1, "lentils, onion")
  }
}

// The first is over and the second is under way. The last is over a year away.
fn drawn_week(place: Int) -> Week { weeks_after(march(1), [-1, 0, 1, 2, 60][place]) else never }

test "a correction reaches the dishes that are like it and still to be served, and no others" (
  drawn: [[Likeness; 2]; 5],
) with test_tabs {
  corrected = recipe("Lentil soup", 1, "lentils, onion, celery")
  var rows = EarlierState {}, expected = List<List<Recipe>>()
  for place, pair in drawn {
    // Next Monday's is the one that's corrected.
    likenesses = [if place == 2 { Likeness.alike } else { pair[0] }, pair[1]]
    rows.menus.put(drawn_week(place), Menu {
      dishes: [
        Dish { id: "Monday {place}", day: 0, recipe: recipe_that_is(likenesses[0]) },
        Dish { id: "Sunday {place}", day: 6, recipe: recipe_that_is(likenesses[1]) },
      ],
    })

    expected.push(likenesses.map(it => if place > 0 and it is :alike | :retyped {
      copy corrected
    } else {
      recipe_that_is(it)
    }))
  }

  play_on(rows, () => {
    office = signed_in("admin")
    add_celery(office).click("Save")
    for place, recipes in expected {
      dishes = office.send(Server.menus.board(drawn_week(place))).dishes
      expect dishes.map(dish => dish.recipe) == recipes
    }
  })
}
