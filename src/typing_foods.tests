// In these scenes a coordinator enters foods while the field suggests others.
import test_tabs { BrowserTab, css }
import server/scenarios { TestClient }
import ./dairy { board, offered }
import ./group_board
import ./main { play }
import ./plain_menu { plain_menu_with }
import ./samples { dish_named }
import ./seniors

with scenarios, test_tabs

const option = "[role=option]"

fn type_and_enter(tab: BrowserTab, field: Str, word: Str) {
  tab.type(field, word)
  tab.press("enter")
}

fn arrow_to(tab: BrowserTab, suggestion: Str, key: Str = "down") {
  for _ in 0..tab.count(css(option)) {
    tab.press(key)
    if tab.texts(css("{option}[aria-selected=true]")) == [suggestion] { return }
  }

  panic("the arrows don't reach it")
}

fn begin_senior(tab: BrowserTab, name: Str) {
  tab.click("Add a senior")
  tab.type("Name", name)
  tab.type("Phone", "555-0103")
  tab.type("Weekly salt limit, in grams", "20")
}

test "Enter saves “egg” as an exclusion, and “eggplant” only after an arrow key" {
  play(() => {
    office = plain_menu_with([(0, "Moussaka", "eggplant, lamb"), (0, "Omelette", "eggs, chives")])
    tab = office.open_tab("/seniors")
    for name in ["Rose", "Al"] {
      begin_senior(tab, name)
      tab.type("Excluded ingredients", "egg")
      expect tab.is_visible(css(option, text: "eggplant"))
      if name == "Al" { arrow_to(tab, "eggplant") }
      tab.press("enter")
      tab.click("Save")
    }

    [rose, al] = office.send(Server.seniors.list()) else never
    expect rose.profile.diet.excluded == ["egg"] and offered(office, rose.id, 0) == ["Plain"]
    expect al.profile.diet.excluded == ["eggplant"]
    expect offered(office, al.id, 0) == ["Plain", "Omelette"]
  })
}

test "Enter saves what was typed in a dish's ingredients, and in a group's names and foods" {
  play(() => {
    office =
      plain_menu_with([(0, "Curry", "coconut milk, milk, peanut butter, fish sauce, eggplant")])
    tab = office.open_tab("/menu")
    tab.click("Add a dish to Tuesday")
    tab.type("Dish", "Rice pudding")
    for word in ["rice", "milk", "butter"] { type_and_enter(tab, "Ingredients", word) }
    tab.type("Salt in a portion, in grams", "1")
    tab.click("Save")
    expect dish_named(office, "Rice pudding").recipe.ingredients == ["rice", "milk", "butter"]

    for button in ["Groups", "Add a group"] { tab.click(button) }
    type_and_enter(tab, "Names", "fish")
    type_and_enter(tab, "Foods", "egg")
    tab.click("Save")
    group = board(office, office.send(Server.group_board.list())[0].id).definition
    expect group.names == ["fish"] and group.foods == ["egg"]
  })
}
