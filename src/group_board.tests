// In these scenes a coordinator checks the menus' ingredients on the page.
import test_tabs { css }
import server/scenarios { wait }
import ./helpers/beginnings { dairy_and, plain_menu_with }
import ./helpers/calling { offered }
import ./helpers/dishes { serve }
import ./helpers/groups { add_group, clear, put_in }
import ./helpers/pages { group_lists }
import ./helpers/samples { march, next_week }
import ./main { play }

with scenarios

test "one save makes a group, and clears the ticked ingredients that aren't in it" with test_tabs {
  play(() => {
    office = plain_menu_with([(0, "Fish pie", "smoked salmon, stock, Water"), (1, "Soup", "leeks")])
    tab = office.open_tab("/")
    tab.click("Groups")
    expect tab.is_visible("Add a group, so that an exclusion such as “dairy” rules out cheddar.")
    for button in ["Add a group", "Tick all", "stock", "Save"] { tab.click(button) }
    expect tab.is_visible("Give it from one to ten names.")
    tab.type("Names", "fish, seafood,")
    tab.type("Foods", "salmon,")
    serve(office, next_week, 2, "Fool", "cream")
    wait(5s)
    expect tab.texts(css(".ticks label")) == ["cream", "leeks", "stock", "water"]
    tab.click("Save")
    expect group_lists(tab) == ["cream, stock", "smoked salmon, Fish pie", "leeks, water"]
    tab.click("All groups")
    expect tab.texts(css("tbody :is(td, th)")) == ["fish", "seafood", "2", "2", "2"]
  })
}

test "each ingredient or name is put in, cleared or withdrawn by itself" with test_tabs {
  play(() => {
    (office, id, rose) =
      dairy_and([(1, "Butter bean pie", "butter beans"), (4, "Saag", "spinach, paneer, Butter")])
    tab = office.open_tab("/groups/{id}")
    expect group_lists(tab) == ["paneer, spinach", "Butter, butter beans, Butter bean pie", "water"]
    expect not tab.is_visible("Clear: Butter")
    for button in [
      "Put in: paneer",
      "Clear: spinach",
      "Clear: butter beans",
      "Clear: the name “Butter bean pie”",
    ] {
      tab.click(button)
      wait(1s)
    }

    expect group_lists(tab)
      == ["", "Butter, paneer", "butter beans, spinach, water, Butter bean pie"]
    expect tab.texts(css(".definition dd")) == ["dairy, milk", "butter, cheddar, paneer"]
    expect offered(office, rose, 1) == ["Plain", "Butter bean pie"]
    for button in ["Withdraw: spinach", "3 more, not on these menus", "Withdraw: potato"] {
      tab.click(button)
      wait(1s)
    }

    expect group_lists(tab)[0] == "spinach" and tab.texts(css("details .item")) == ["eggs", "rice"]
  })
}

test "the screen covers the week under way and later ones, but not one that's over" with test_tabs {
  play(() => {
    (office, id, _) = dairy_and([(0, "Dal", "ghee")])
    serve(office, march(29), 0, "Soup", "leeks")
    wait(326h)  // Sunday evening
    tab = office.open_tab("/groups/{id}")
    expect group_lists(tab) == ["ghee, leeks", "", "water"]
    wait(2h)
    tab.reload()
    expect group_lists(tab) == ["leeks", "", ""]
  })
}

test "Clear all takes just those that it asked about, unless the group has changed" with test_tabs {
  (is_group_changed, has_shown) = (each(true, false), each(true, false))
  play(() => {
    (office, id, _) = dairy_and([(0, "Dal", "ghee, leeks")])
    tab = office.open_tab("/groups/{id}")
    tab.click("Clear all")
    expect tab.is_visible("Anyone who excludes dairy can then be offered ghee, leeks.")
    if not has_shown {
      tab.set_network(:late_request(3s))
      tab.click("Clear")
    }

    if is_group_changed {
      put_in(office, id, "ghee")
    } else {
      serve(office, next_week, 1, "Fool", "cream")
    }

    wait(10s)
    if has_shown { tab.click("Clear") }
    wait(10s)
    expect group_lists(tab)
      == if is_group_changed {
        ["leeks", "ghee", "water"]
      } else {
        ["cream", "", "ghee, leeks, water"]
      }
  })
}

test "the Menu screen counts its week's unchecked ingredients, and leads to the groups"
    with test_tabs {
  play(() => {
    (office, id, _) = dairy_and([(4, "Saag", "spinach, paneer, butter"), (5, "Greens", "SPINACH")])
    serve(office, march(15), 0, "Soup", "leeks")
    tab = office.open_tab("/menu")
    expect tab.has_text(css("main"), "2 ingredients are unchecked")
    put_in(office, id, "paneer")
    clear(office, id, :ingredient("spinach"))
    wait(5s)
    expect not tab.has_text(css("main"), "unchecked")
    _ = add_group(office, "fish", "", cleared: "water, spinach, paneer")
    wait(5s)
    expect tab.has_text(css("main"), "1 ingredient is unchecked")
    tab.click("Check the ingredients")
    expect tab.address() == "/groups"
  })
}

test "the Menu screen has that notice until its week is over" with test_tabs {
  play(() => {
    (office, _, _) = dairy_and([(0, "Dal", "ghee")])
    wait(326h)
    tab = office.open_tab("/menu?week={next_week}")
    expect tab.has_text(css("main"), "1 ingredient is unchecked")
    wait(2h)
    tab.reload()
    expect tab.is_visible("This week is over.") and not tab.has_text(css("main"), "unchecked")
  })
}
