// In these scenes a coordinator enters an exclusion that rules out nothing on the menus.
import test_tabs { BrowserTab, css }
import server/scenarios { TestClient }
import ./main { play }
import ./plain_menu { plain_menu_with }
import ./seniors

with scenarios

fn serve_eggs_and_milk() -> TestClient { plain_menu_with([(0, "Fish pie", "cod, eggs, milk")]) }

fn fill_in_rose(tab: BrowserTab) {
  tab.click("Add a senior")
  tab.type("Name", "Rose")
  tab.type("Phone", "555-0103")
  tab.type("Weekly salt limit, in grams", "20")
}

fn saved_exclusions(office: TestClient) -> List<Text> {
  office.send(Server.seniors.list())
    .flat_map(listed => listed.profile.diet.excluded.map(exclusion => Text(exclusion)))
}

// The question's heading, while it's being asked.
fn question(tab: BrowserTab) -> Text? { tab.texts(css("dialog:not(.form-dialog) h2")).first() }

test "the form asks before it saves “eggs and milk”, and not again afterwards" with test_tabs {
  play(() => {
    office = serve_eggs_and_milk()
    tab = office.open_tab("/seniors")
    fill_in_rose(tab)
    tab.type("Excluded ingredients", "eggs and milk, milk,")
    tab.click("Save")
    expect office.send(Server.seniors.list()).is_empty()
    expect question(tab) == "Nothing on the menus matches “eggs and milk”. Save anyway?"
    tab.click("Go back")
    expect office.send(Server.seniors.list()).is_empty()
    expect ["Name", "Phone", "Weekly salt limit, in grams"].map(field => tab.value(field))
      == ["Rose", "555-0103", "20"]
    for button in ["Save", "Save anyway"] { tab.click(button) }
    expect saved_exclusions(office) == ["eggs and milk", "milk"]

    tab.click("Edit Rose")
    tab.type("Phone", "555-0199")
    tab.click("Save")
    expect question(tab) is none and tab.is_visible("555-0199")
  })
}
