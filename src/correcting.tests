// In these scenes a coordinator corrects a dish that's on the menus more than once.
import test_tabs { BrowserTab }
import server/scenarios { TestClient }
import ./calling { sheet }
import ./main { play }
import ./menus
import ./plain_menu {
  add_excluding, confirm_others_on, days_offering, other_portions, plain_menu_with, serve,
}
import ./samples { march, next_week }

with scenarios

// The soup is on Monday and Tuesday of two weeks, and next Friday has another with bacon.
fn serve_soups() -> TestClient {
  office = plain_menu_with([
    (0, "Lentil soup", "lentils, onion"),
    (1, "Lentil soup", "lentils, onion"),
  ])
  office.send(Server.menus.copy_week(march(15), next_week))
  serve(office, next_week, 4, "Lentil soup", "lentils, bacon")
  office
}

// Types it into the form for next Monday's soup, and doesn't save yet.
fn add_celery(office: TestClient) -> BrowserTab {
  form = office.open_tab("/menu?week={next_week}")
  form.click("Correct Monday's Lentil soup")
  form.type("Ingredients", "celery,")
  form
}

test "celery that's added to Monday's soup keeps its copies from Rose too" with test_tabs {
  play(() => {
    office = serve_soups()
    rose = add_excluding(office, "Rose", ["celery"])
    confirm_others_on(office, rose, [1])
    expect other_portions(office, 1) == 1
    add_celery(office).click("Save")
    expect days_offering(office, rose, next_week, "Lentil soup") == [4]
    expect days_offering(office, rose, march(15), "Lentil soup").is_empty()
    expect sheet(office, rose).status is :call_back and other_portions(office, 1) == 0
  })
}
