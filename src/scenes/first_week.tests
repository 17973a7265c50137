// This scene follows "A first week" in README.md, step by step. If one changes, change the other.
import test_tabs { BrowserTab, css, open_tab }
import server/scenarios { wait }
import ../../share/weeks { day_name, every_day }
import ../helpers/pages { sign_in_by_form }
import ../main { play }

with scenarios, test_tabs

fn add_dish(tab: BrowserTab, day: Str, name: Str, ingredients: Str, salt: Str) {
  tab.click("Add a dish to {day}")
  tab.type("Dish", name)
  tab.type("Ingredients", ingredients)
  tab.type("Salt in a portion, in grams", salt)
  tab.click("Save")
}

test "a newcomer gets from signing in to the kitchen's totals as README.md says" {
  set_time_limit(120s)
  play(() => {
    tab = open_tab("/")
    sign_in_by_form(tab, "admin", "a-password")

    tab.click("Menu")
    add_dish(tab, "Monday", "Leek soup", "leeks, potato", "1")
    for day in every_day[1..] {
      tab.click("Add a dish to {day_name(day)}")
      tab.type("Dish", "soup")
      for button in ["Leek soup (1 g)", "Save"] { tab.click(button) }
    }

    add_dish(tab, "Monday", "Fish pie", "white fish, potato", "1")
    add_dish(tab, "Monday", "Baked ham", "ham, peas", "2.5")
    add_dish(tab, "Tuesday", "Sausage and mash", "pork, potato", "2")

    for button in ["Seniors", "Add a senior"] { tab.click(button) }
    tab.type("Name", "Rose")
    tab.type("Phone", "555-0101")
    tab.type("Excluded ingredients", "fish")
    tab.type("Weekly salt limit, in grams", "9")
    expect tab.is_visible("“fish” rules out white fish, Fish pie.")
    tab.click("Save")

    for button in ["Calls", "Call Rose"] { tab.click(button) }
    expect tab.texts(css(".offer strong")) == ["Leek soup", "Baked ham"]
    for button in ["Pick Baked ham", "1 dish isn't offered"] { tab.click(button) }
    expect tab.texts(css(".offer strong")) == ["Leek soup"]
    expect tab.is_visible("Sausage and mash would put the week 0.5 g over the salt limit.")
    for _ in 1..7 {
      wait(2s)  // A quicker press of the same label would count as a double click.
      tab.click("Pick Leek soup")
    }

    for button in ["Confirm the week", "Kitchen"] { tab.click(button) }
    expect tab.texts(css(".stats dd")) == ["1", "7", "0"]
    expect tab.texts(css(".total:not(.muted) span"))
      == ["Baked ham"] + List.filled(6, Text("Leek soup"))
    tab.click("Who gets what")
    expect tab.texts(css("td strong")) == ["Rose"] and tab.texts(css(".dinner"))[0] == "Baked ham"
  })
}
