// In these scenes a coordinator enters an exclusion that rules out nothing on the menus.
import test_tabs { css }
import server/scenarios { TestClient, wait }
import ../../share/food { Diet }
import ../helpers/accounts { signed_in }
import ../helpers/beginnings { plain_menu_with }
import ../helpers/groups { add_group }
import ../helpers/pages { fill_in_senior, question }
import ../helpers/senior_list { add_senior, saved_exclusions, set_diet }
import ../main { play }
import ../seniors

with scenarios

fn serve_eggs_and_milk() -> TestClient { plain_menu_with([(0, "Fish pie", "cod, eggs, milk")]) }

test "the form asks before it saves “eggs and milk”, and not again afterwards" with test_tabs {
  play(() => {
    office = serve_eggs_and_milk()
    tab = office.open_tab("/seniors")
    fill_in_senior(tab, "Rose")
    tab.type("Excluded ingredients", "eggs and milk, milk,")
    tab.click("Save")
    expect office.send(Server.seniors.list()).is_empty()
    expect question(tab).first() == "Nothing on the menus matches “eggs and milk”. Save anyway?"
    tab.click("Go back")
    expect office.send(Server.seniors.list()).is_empty()
    expect ["Name", "Phone", "Weekly salt limit, in grams"].map(field => tab.value(field))
      == ["Rose", "555-0103", "20"]
    for button in ["Save", "Save anyway"] { tab.click(button) }
    expect saved_exclusions(office) == ["eggs and milk", "milk"]

    tab.click("Edit Rose")
    tab.type("Phone", "555-0199")
    tab.click("Save")
    expect question(tab).is_empty() and tab.is_visible("555-0199")
  })
}

test "each form asks about just the new exclusions that catch nothing, however they're entered"
    with test_tabs {
  (typed, unmatched) = each(
    ("egg, fish,", none),  // The pie has eggs, and fish in its name.
    ("celary", some("“celary”")),
    ("no eggs, milk, fis", some("“no eggs” or “fis”")),
  )

  // On a slow line, Save is pressed before the form has heard what's on the menus.
  (is_new, is_slow) = (each(true, false), each(false, true))
  play(() => {
    office = serve_eggs_and_milk()
    if not is_new { _ = add_senior(office, "Rose", excluded: ["kiwi"]) }
    before = saved_exclusions(office)
    tab = office.open_tab("/seniors")
    if is_slow { tab.set_network(:late_request(3s)) }
    if is_new { fill_in_senior(tab, "Rose") } else { tab.click("Edit Rose") }
    tab.type("Excluded ingredients", typed)
    tab.click("Save")
    wait(20s)
    expect question(tab).first()
      == unmatched.map(names => "Nothing on the menus matches {names}. Save anyway?")
    if unmatched is not none {
      tab.press("escape")
      wait(20s)
      expect saved_exclusions(office) == before
      tab.click("Save")
      wait(20s)
      tab.click("Save anyway")
      wait(20s)
    }

    entered = typed.split(',').list().map(name => Text(name.trim())).filter(name => name != "")
    expect saved_exclusions(office) == before + entered
  })
}

test "an exclusion that's added elsewhere while the question is open isn't erased" with test_tabs {
  play(() => {
    office = serve_eggs_and_milk()
    rose = add_senior(office, "Rose")
    tab = office.open_tab("/seniors")
    tab.click("Edit Rose")
    tab.type("Excluded ingredients", "kiwi,")
    tab.click("Save")
    set_diet(office, rose, Diet { excluded: ["eggs"], salt_limit: 20 })
    wait(5s)
    tab.click("Save anyway")
    expect saved_exclusions(office) == ["eggs"] and tab.is_visible("Keep mine")
  })
}

test "after going back from the question, the page still asks before it's left" with test_tabs {
  is_new = each(true, false)
  play(() => {
    office = serve_eggs_and_milk()
    _ = add_senior(office, "Al")
    tab = office.open_tab("/account")
    tab.click("Seniors")
    if is_new { fill_in_senior(tab, "Rose") } else { tab.click("Edit Al") }
    tab.type("Excluded ingredients", "kiwi,")
    for button in ["Save", "Go back"] { tab.click(button) }
    tab.back()
    expect tab.browser_messages().size == 1 and tab.is_visible("Remove: kiwi")
  })
}

test "the form suggests the groups' names, and doesn't ask about one even with no menu"
    with test_tabs {
  is_new = each(true, false)
  play(() => {
    office = signed_in("admin")
    for names in ["dairy, milk", "fish, seafood", "shellfish, seafood"] {
      _ = add_group(office, names, "")
    }

    if not is_new { _ = add_senior(office, "Rose") }
    tab = office.open_tab("/seniors")
    if is_new { fill_in_senior(tab, "Rose") } else { tab.click("Edit Rose") }
    tab.type("Excluded ingredients", "s")
    expect tab.texts(css("[role=option]")) == ["s", "fish", "seafood", "shellfish"]
    tab.type("Excluded ingredients", "Dairy, seafood,")
    expect tab.is_visible(
      "“Dairy” names the food group dairy, and rules out unchecked ingredients too."
    )
    expect tab.is_visible(
      "“seafood” names the food groups fish and shellfish, and rules out unchecked ingredients too."
    )
    expect tab.count(css("small.warning")) == 0
    tab.click("Save")
    expect question(tab).is_empty() and saved_exclusions(office) == ["Dairy", "seafood"]

    rose = office.send(Server.seniors.list())[0].id
    set_diet(office, rose, Diet { excluded: ["Dairy"], salt_limit: 20 })
    wait(5s)
    tab.click("Edit Rose")
    expect tab.has_text(css("dialog"), "“Dairy” names the food group dairy")
    tab.type("Excluded ingredients", "fish sauce, milks,")
    tab.click("Save")
    expect question(tab).first() == "Nothing on the menus matches “fish sauce”. Save anyway?"
  })
}

test "the form has a line for each kind of exclusion, and asks only about one that's unmatched"
    with test_tabs {
  play(() => {
    office = plain_menu_with([(0, "Omelette", "eggs")])
    _ = add_group(office, "dairy", "")
    tab = office.open_tab("/seniors")
    fill_in_senior(tab, "Rose", excluded: "-, eggs/milk, dairy, celary, egg,")
    expect tab.texts(css("dialog small")).filter(line => line.starts_with("“")) == [
      "“-” has no letter or digit. Please remove it.",
      "“eggs/milk” would be read as one long name. Enter each food by itself, with no marks or notes.",
      "“dairy” names the food group dairy, and rules out unchecked ingredients too.",
      "“celary” matches nothing on the menus so far. Check the spelling, or try a shorter word.",
      "“egg” rules out eggs.",
    ]
    expect tab.texts(css("small.warning")).map(line => Text(line.cut(' ').0))
      == ["“-”", "“eggs/milk”", "“celary”"]
    tab.click("Save")
    expect question(tab).first() == "Nothing on the menus matches “celary”. Save anyway?"
    tab.click("Save anyway")
    expect tab.has_text(css("dialog [role=alert]"), "An exclusion needs a letter or a digit.")
    expect office.send(Server.seniors.list()).is_empty()
  })
}
