// In these scenes a coordinator enters foods while the field suggests others.
import test_tabs { BrowserTab, css }
import server/scenarios { TestClient }
import ../group_board
import ../helpers/beginnings { plain_menu_with }
import ../helpers/calling { offered }
import ../helpers/dishes { dish_named }
import ../helpers/groups { add_group, board }
import ../helpers/pages { fill_in_senior }
import ../helpers/senior_list { add_senior }
import ../main { play }
import ../seniors

with scenarios, test_tabs

const option = "[role=option]"

fn type_and_enter(tab: BrowserTab, field: Str, word: Str) {
  tab.type(field, word)
  tab.press("enter")
}

fn arrow_to(tab: BrowserTab, suggestion: Str, key: Str = "down") {
  for _ in 0..tab.count(css(option)) {
    tab.press(key)
    if tab.texts(css("{option}[aria-selected=true]")) == [suggestion] { return }
  }

  panic("the arrows don't reach it")
}

test "Enter saves “egg” as an exclusion, and “eggplant” only after an arrow key" {
  play(() => {
    office = plain_menu_with([(0, "Moussaka", "eggplant, lamb"), (0, "Omelette", "eggs, chives")])
    tab = office.open_tab("/seniors")
    for name in ["Rose", "Al"] {
      fill_in_senior(tab, name)
      tab.type("Excluded ingredients", "egg")
      expect tab.is_visible(css(option, text: "eggplant"))
      if name == "Al" { arrow_to(tab, "eggplant") }
      tab.press("enter")
      tab.click("Save")
    }

    [rose, al] = office.send(Server.seniors.list()) else never
    expect rose.profile.diet.excluded == ["egg"] and offered(office, rose.id, 0) == ["Plain"]
    expect al.profile.diet.excluded == ["eggplant"]
    expect offered(office, al.id, 0) == ["Plain", "Omelette"]
  })
}

test "Enter saves what was typed in a dish's ingredients, and in a group's names and foods" {
  play(() => {
    office =
      plain_menu_with([(0, "Curry", "coconut milk, milk, peanut butter, fish sauce, eggplant")])
    tab = office.open_tab("/menu")
    tab.click("Add a dish to Tuesday")
    tab.type("Dish", "Rice pudding")
    for word in ["rice", "milk", "butter"] { type_and_enter(tab, "Ingredients", word) }
    tab.type("Salt in a portion, in grams", "1")
    tab.click("Save")
    expect dish_named(office, "Rice pudding").recipe.ingredients == ["rice", "milk", "butter"]

    for button in ["Groups", "Add a group"] { tab.click(button) }
    type_and_enter(tab, "Names", "fish")
    type_and_enter(tab, "Foods", "egg")
    tab.click("Save")
    group = board(office, office.send(Server.group_board.list())[0].id).definition
    expect group.names == ["fish"] and group.foods == ["egg"]
  })
}

// ## Any field, any word, however it's ended

table Field   | label: Str             | opener: Str {
  excluded    | "Excluded ingredients" | "Edit Rose"
  ingredients | "Ingredients"          | "Correct Monday's Omelette"
  names       | "Names"                | "Edit names and foods"
  foods       | "Foods"                | "Edit names and foods"
}

// `longer` is an ingredient that has the word in it, and isn't the first to be suggested for it.
table Word | typed: Str | longer: Str {
  saved    | "egg"      | "eggs"
  on_menu  | "milk"     | "milk powder"
  partial  | "butter"   | "peanut butter"
  capitals | "Milk"     | "oat milk"
  accented | "pâte"     | "pâté en croûte"
}

const suggestible = "eggplant, eggs, coconut milk, milk, milk powder, oat milk, buttermilk, peanut butter, pâté, pâté en croûte"

type Ending =
  | comma
  | tab
  | enter
  | enter_after_escape
  | enter_while_pointing
  | enter_after_typing_on
  | enter_after_reopening
  | comma_after_arrows
  | arrows_down
  | arrows_up
  | click

// Returns the food that the coordinator means by it.
fn enter_food(tab: BrowserTab, field: Str, word: Word, ending: Ending) -> Text {
  tab.type(field, word.typed)
  suggestion = css(option, text: word.longer)
  is_suggested = tab.is_visible(suggestion)
  if is_suggested {
    match ending {
      :enter_after_escape => tab.press("escape")
      :enter_while_pointing => tab.hover(suggestion)
      :enter_after_typing_on | :comma_after_arrows | :arrows_down => arrow_to(tab, word.longer)
      :arrows_up => arrow_to(tab, word.longer, key: "up")
      else => {}
    }
  }

  if ending is :enter_after_typing_on { tab.press("space") }

  // Backspace puts the last food back in the field, to be corrected.
  if ending is :enter_after_reopening {
    for key in [",", "backspace"] { tab.press(key) }
  }

  match ending {
    :comma | :comma_after_arrows => tab.press(",")
    :tab => tab.press("tab")
    :click if is_suggested => tab.click(suggestion)
    else => tab.press("enter")
  }

  is_chosen = is_suggested and ending is :arrows_down | :arrows_up | :click
  if is_chosen { word.longer } else { word.typed }
}

fn saved_in(office: TestClient, group: Str, field: Field) -> List<Text> {
  foods = match field {
    :excluded => office.send(Server.seniors.list())[0].profile.diet.excluded
    :ingredients => dish_named(office, "Omelette").recipe.ingredients
    :names => board(office, group).definition.names
    :foods => board(office, group).definition.foods
  }

  foods.map(food => Text(food))
}

// Each list starts with "egg".
test "a form saves the foods that were typed or chosen, and no others" (
  field: Field,
  entries: [(Word, Ending); 4],
) {
  set_time_limit(120s)
  play(() => {
    office = plain_menu_with([(0, "Omelette", "egg"), (1, "Buffet", suggestible)])
    _ = add_senior(office, "Rose", excluded: ["egg"])
    group = add_group(office, "egg", "egg")
    tab = office.open_tab(match field {
      :excluded => "/seniors"
      :ingredients => "/menu"
      :names | :foods => "/groups/{group}"
    })

    tab.click(field.opener)
    var meant: List<Text> = ["egg"]
    for (word, ending) in entries {
      food = enter_food(tab, field.label, word, ending)
      if not meant.has(food) { meant.push(food) }
    }

    tab.click("Save")
    expect saved_in(office, group, field) == meant
  })
}
