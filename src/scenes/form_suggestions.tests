// These scenes check what the forms know of the dishes on other menus.
import test_tabs { css }
import server/scenarios { TestClient }
import ../../share/weeks { weeks_after }
import ../helpers/beginnings { plain_menu_with }
import ../helpers/calling { offered }
import ../helpers/dishes { serve }
import ../helpers/pages { fill_in_senior }
import ../helpers/samples { next_week, recipe, week_after }
import ../helpers/senior_list { add_senior }
import ../main { play }
import ../menus

with scenarios, test_tabs

fn suggested_stews(office: TestClient) -> List<Text> {
  tab = office.open_tab("/menu")
  tab.click("Add a dish to Monday")
  tab.type("Dish", "stew")
  tab.texts(css("[role=option]"))
}

test "a name suggests the first recipe that was entered in its latest week, and marks count" {
  play(() => {
    office = plain_menu_with([])
    office.send(Server.menus.add_dish(next_week, 2, recipe("Beef stew", 1)))
    office.send(Server.menus.add_dish(next_week, 4, recipe("Beef stew", 2)))
    office.send(Server.menus.add_dish(next_week, 5, recipe("Beef-stew", 3)))
    expect suggested_stews(office) == ["Beef stew (1 g)", "Beef-stew (3 g)"]
    office.send(Server.menus.add_dish(week_after, 0, recipe("BEEF STEW", 4)))
    expect suggested_stews(office) == ["BEEF STEW (4 g)", "Beef-stew (3 g)"]
  })
}

fn says_of_celery(office: TestClient, words: Str) -> Bool {
  tab = office.open_tab("/seniors")
  fill_in_senior(tab, "Rose", excluded: "celery,")
  tab.has_text(css("dialog"), "“celery” {words}")
}

test "a senior's form only knows the latest 52 menus, but her exclusion counts on any" {
  play(() => {
    office = plain_menu_with([(0, "Soup", "celery")])
    for later in 1..=52 {
      if later == 52 { expect says_of_celery(office, "rules out celery.") }
      serve(office, weeks_after(next_week, later) else never, 0, "Plain", "water")
    }

    expect says_of_celery(office, "matches nothing")
    expect offered(office, add_senior(office, "Rose", excluded: ["celery"]), 0) == ["Plain"]
  })
}
