// In these scenes, two coordinators change the same list of foods at once.
import test_tabs { css }
import server/scenarios { wait }
import ../../share/food { Diet }
import ../helpers/beginnings { set_up }
import ../helpers/dishes { correct }
import ../helpers/samples { recipe }
import ../helpers/senior_list { set_diet }
import ../main { play }

with scenarios

test "a coordinator is told that keeping her list would remove another's exclusion" with test_tabs {
  play(() => {
    (office, _, edith) = set_up()
    tab = office.open_tab("/seniors")
    tab.click("Edit Edith Marsh")
    tab.type("Excluded ingredients", "milk,")
    expect tab.count(css("small.warning")) == 0
    set_diet(office, edith, Diet { excluded: ["Fish", "peanuts", "eggs"], salt_limit: 9 })
    wait(5s)
    tab.click("Save")
    expect tab.is_visible("Keep mine")
    expect tab.texts(css("small.warning")) == ["Saving this list would remove eggs."]
    tab.click("Keep mine")
    tab.type("Excluded ingredients", "eggs,")
    expect tab.count(css("small.warning")) == 0
    tab.click("Save")
    expect tab.texts(css("td .badge")) == ["Fish", "peanuts", "milk", "eggs"]
  })
}

test "each form names the saved foods that it would remove, whenever they came" with test_tabs {
  (address, button, field) = each(
    ("/seniors", "Edit Edith Marsh", "Excluded ingredients"),
    ("/menu", "Correct Monday's Lentil soup", "Ingredients"),
  )

  has_pressed_save = each(false, true)
  play(() => {
    (office, _, edith) = set_up()
    tab = office.open_tab(address)
    tab.click(button)
    tab.type(field, "milk,")
    if has_pressed_save {
      tab.set_network(:late_request(2s))
      tab.click("Save")
    }

    theirs = recipe("Lentil soup", 1, "eggs, milk, wheat")
    correct(office, "Lentil soup", theirs)
    set_diet(office, edith, Diet { excluded: theirs.ingredients, salt_limit: 9 })
    wait(10s)
    expect tab.texts(css("small.warning")) == ["Saving this list would remove eggs, wheat."]
  })
}
