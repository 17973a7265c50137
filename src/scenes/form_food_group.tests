// In these scenes a coordinator changes a group's names and foods on the page, or removes it.
import test_tabs { css }
import server/scenarios { wait }
import ../group_board
import ../helpers/accounts { signed_in }
import ../helpers/beginnings { dairy_and, plain_menu_with }
import ../helpers/calling { sheet }
import ../helpers/earlier_release { last_release, play_on }
import ../helpers/groups { add_group, board, clear, having }
import ../helpers/pages { group_lists, question }
import ../helpers/samples { recipe }
import ../helpers/senior_list { add_senior, set_paused }
import ../main { play }

with scenarios

const consequence = "An exclusion that names no group only rules out its own words."

test "one save adds a food and clears the rest, and taking it out leaves it unchecked"
    with test_tabs {
  play(() => {
    (office, id, _) = dairy_and([(4, "Saag", "spinach, paneer, smoked paneer")])
    tab = office.open_tab("/groups/{id}")
    for button in ["Edit names and foods", "Tick all"] { tab.click(button) }
    tab.type("Foods", "paneer,")
    tab.click("Save")
    expect group_lists(tab) == ["", "paneer, smoked paneer", "spinach, water"]
    for button in ["Edit names and foods", "Remove: paneer", "Save"] { tab.click(button) }
    expect group_lists(tab) == ["paneer, smoked paneer", "", "spinach, water"]
  })
}

test "the form's save is refused once if someone else has changed only a clearance" with test_tabs {
  has_shown = each(true, false)
  play(() => {
    (office, id, _) = dairy_and([(0, "Dal", "ghee, leeks")])
    tab = office.open_tab("/groups/{id}")
    for button in ["Edit names and foods", "leeks"] { tab.click(button) }
    if not has_shown {
      tab.set_network(:late_request(3s))
      tab.click("Save")
    }

    clear(office, id, :ingredient("ghee"))
    wait(10s)
    tab.set_network(:ok)
    if has_shown { tab.click("Save") }
    expect having(office, id, :unchecked) == ["leeks"]
    wait(5s)
    tab.click("Save")
    expect having(office, id, :unchecked).is_empty()
  })
}

test "before a name is removed, the form names whoever excludes it, and asks" with test_tabs {
  play(() => {
    (office, id, _) = dairy_and([])
    set_paused(office, add_senior(office, "Mo", excluded: ["MILK"]), true)
    (tab, before) = (office.open_tab("/groups/{id}"), board(office, id))
    for button in ["Edit names and foods", "Remove: milk"] { tab.click(button) }
    tab.type("Foods", "cream,")
    tab.click("Save")
    expect question(tab)
      == ["Remove “milk” from this group's names?", "It's excluded by Mo (paused). {consequence}"]
    tab.click("Go back")
    expect board(office, id) == before and tab.is_visible("Remove: cream")

    tab.click("Save")
    _ = add_senior(office, "Al", excluded: ["milk"])
    tab.click("Remove")
    expect board(office, id) == before
    expect tab.is_visible("Nothing was saved, because Al now excludes it too. Please try again.")
    tab.click("Save")
    expect question(tab)[1] == "It's excluded by Al and Mo (paused). {consequence}"
    tab.click("Remove")
    expect tab.texts(css(".definition dd")) == ["dairy", "butter, cheddar, cream"]
  })
}

test "before a group is removed, the screen names whoever excludes it, and asks" with test_tabs {
  play_on(last_release(0, recipe("Poached fillet", 1, "salmon")), () => {
    office = signed_in("admin")
    fish = add_group(office, "fish", "salmon")
    set_paused(office, "Bea", true)
    tab = office.open_tab("/groups/{fish}")
    tab.click("Remove the group")
    expect question(tab) == [
      "Remove the group fish, with its foods and clearances?",
      "It's excluded by Bea (paused) and Edith. {consequence}",
    ]
    tab.click("Go back")
    expect office.send(Server.group_board.list()).size == 1
    expect sheet(office, "Edith").status is :call_back
    for button in ["Remove the group", "Remove"] { tab.click(button) }
    expect tab.address() == "/groups" and office.send(Server.group_board.list()).is_empty()
    expect sheet(office, "Edith").status is :confirmed
  })
}

test "the form names a food that it would remove, and saves one with no comma after it"
    with test_tabs {
  play(() => {
    office = plain_menu_with([])
    id = add_group(office, "dairy", "cheese, cheddar")
    tab = office.open_tab("/groups/{id}")
    for button in ["Edit names and foods", "Remove: cheddar"] { tab.click(button) }
    tab.type("Foods", "ghee")
    expect tab.texts(css("small.warning")) == ["Saving this list would remove cheddar."]
    tab.click("Save")
    expect board(office, id).definition.foods == ["cheese", "ghee"]
  })
}
