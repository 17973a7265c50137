// What's typed about a senior is never stored on the device, so leaving its screen would lose it.
import test_tabs { BrowserTab, css }
import server/scenarios { TestClient }
import ../../share/food { Ingredients }
import ../helpers/beginnings { plain_menu_with, set_up }
import ../helpers/calling { choose, sheet }
import ../helpers/pages { open_call }
import ../helpers/samples { next_week, plain_week }
import ../helpers/senior_list { add_senior, saved_exclusions }
import ../main { play }

with scenarios

test "confirming the week doesn't throw away a note that's been typed" with test_tabs {
  play(() => {
    (_, ann, edith) = set_up()
    choose(ann, edith, plain_week)
    tab = open_call(ann, edith)
    tab.type("A new note", "Her doctor says no more eggs")
    tab.click("Confirm the week")
    expect sheet(ann, edith).status is :confirmed and tab.is_visible("A new note")
    for button in ["Save", "All calls"] { tab.click(button) }
    expect tab.address() == "/?week={next_week}"
    expect sheet(ann, edith).note == "Her doctor says no more eggs"
  })
}

test "each form that's kept off the device asks before its typing is lost" with test_tabs {
  (screen, button, field) = each(
    ("Calls", "Call Edith Marsh", "A new note"),
    ("Seniors", "Add a senior", "Name"),
    ("Seniors", "Edit Edith Marsh", "Tips for whoever calls"),
  )

  has_typed = each(true, false)
  play(() => {
    tab = set_up().0.open_tab("/account")
    tab.click(screen)
    tab.click(button)
    if has_typed { tab.type(field, "Rose") }
    tab.back()
    expect tab.browser_messages().size == Int(has_typed)
    if has_typed { expect tab.value(field) == "Rose" } else { expect not tab.is_visible(field) }
  })
}

// ## A senior's form

const exclusions = "Excluded ingredients"

// Returns the coordinator, and her tab, which has come from Calls to Seniors.
fn reach_seniors(roses_exclusions: Ingredients = []) -> (TestClient, BrowserTab) {
  office = plain_menu_with([(0, "Risotto", "rice, peas")])
  _ = add_senior(office, "Rose", excluded: roses_exclusions)
  tab = office.open_tab("/")
  tab.click("Seniors")
  (office, tab)
}

fn is_form_open(tab: BrowserTab) -> Bool { tab.count(css(".form-dialog")) == 1 }

fn is_asking(tab: BrowserTab) -> Bool { tab.is_visible(css("dialog.confirm")) }

test "Back and a reload ask about an exclusion with no comma after it" with test_tabs {
  play(() => {
    (office, tab) = reach_seniors()
    tab.click("Edit Rose")
    tab.type(exclusions, "chicken")
    tab.back()
    expect tab.browser_messages() == ["Leave without saving what you've typed?"]
    for button in ["Save", "Save anyway"] { tab.click(button) }
    expect saved_exclusions(office) == ["chicken"]

    // A test's tab can't decline a reload.
    tab.click("Edit Rose")
    tab.type(exclusions, "lamb")
    tab.reload()
    expect tab.browser_messages()[1..] == ["Leave site?"]
  })
}

test "Escape closes the suggestions, and then asks, but Cancel doesn't" with test_tabs {
  play(() => {
    (office, tab) = reach_seniors()
    tab.click("Edit Rose")
    tab.press("escape")
    expect not is_form_open(tab) and not is_asking(tab)

    tab.click("Edit Rose")
    tab.type(exclusions, "pea")
    expect tab.is_visible(css("[role=option]", text: "peas"))
    tab.press("escape")
    expect tab.count(css("[role=option]")) == 0 and not is_asking(tab)
    expect tab.value(exclusions) == "pea"

    tab.type(exclusions, "sesame")
    tab.press("escape")
    expect is_asking(tab)
    tab.click("Keep editing")
    expect tab.is_visible("Remove: sesame")
    tab.click("Cancel")
    expect not is_form_open(tab) and not is_asking(tab) and saved_exclusions(office).is_empty()
  })
}

test "pressing Escape again and again loses nothing, and only Discard does" with test_tabs {
  play(() => {
    (office, tab) = reach_seniors()
    tab.click("Edit Rose")
    tab.type(exclusions, "sesame")
    for presses in 1..=7 {
      tab.press("escape")
      expect is_form_open(tab) and is_asking(tab) == (presses % 2 == 1)
    }

    tab.screenshot("asking")  // This moves the test to Chromium, where dialogs can share a key.
    tab.click("Discard")
    expect not is_form_open(tab) and saved_exclusions(office).is_empty()
    tab.click("Edit Rose")
    tab.type(exclusions, "chicken")
    tab.click("Cancel")
    expect not is_form_open(tab) and not is_asking(tab)
    tab.back()
    expect tab.address() == "/" and tab.browser_messages().is_empty()
  })
}

// What a coordinator may have done to the form. Rose excludes figs.
table Change        | is_unsaved: Bool {
  nothing           | false
  word              | true
  suggested_word    | true
  word_and_comma    | true
  erased_word       | false
  only_spaces       | false
  added_and_removed | false
  removed           | true
  reopened          | false
  corrected         | true
  erased            | true
  name              | true
  phone             | true
  unreadable_salt   | true
  tips              | true
}

fn make(tab: BrowserTab, change: Change) {
  match change {
    :nothing => {}
    :word | :erased_word => tab.type(exclusions, "sesame")
    :suggested_word => tab.type(exclusions, "pea")
    :word_and_comma | :added_and_removed => tab.type(exclusions, "sesame,")
    :only_spaces => tab.type(exclusions, "  ")
    :removed => tab.click("Remove: figs")
    :reopened | :corrected | :erased => tab.press_in(exclusions, "backspace")
    :name => tab.type("Name", "Rosa")
    :phone => tab.type("Phone", "5")
    :unreadable_salt => tab.type("Weekly salt limit, in grams", "lots")
    :tips => tab.type("Tips for whoever calls", "Speak up")
  }

  match change {
    :erased_word | :erased => tab.type(exclusions, "")
    :added_and_removed => tab.click("Remove: sesame")
    :corrected => tab.type(exclusions, "dates")
    else => {}
  }
}

type Exit = back | reload | escape

// Returns whether it asked first, and if so declines where a test can.
fn asks_on(tab: BrowserTab, exit: Exit) -> Bool {
  match exit {
    :back => tab.back()
    :reload => tab.reload()
    :escape => {
      // One press may only close the suggestions, or put an untouched chip back.
      for _ in 0..2 {
        if is_form_open(tab) and not is_asking(tab) { tab.press("escape") }
      }

      if not is_asking(tab) { return false }
      tab.click("Keep editing")
      return true
    }
  }

  not tab.browser_messages().is_empty()
}

// What each field shows, with the exclusions last, whether they're chips or still being typed.
fn entries(tab: BrowserTab) -> List<Text> {
  fields = ["Name", "Phone", "Weekly salt limit, in grams", "Tips for whoever calls"]
  chips = ["figs", "sesame", "pea", "dates"].filter(food => tab.is_visible("Remove: {food}"))
  typed = tab.value(exclusions)
  fields.map(field => tab.value(field))
    + chips.map(food => Text(food))
    + [typed].filter(it => it != "")
}

test "however a senior's form is left, it asks just if there's something to lose" with test_tabs {
  set_time_limit(120s)
  (change, exit, is_new) = (each(Change.all), each(Exit.all), each(false, true))
  if is_new and change is :removed | :reopened | :corrected | :erased { return }
  play(() => {
    tab = reach_seniors(["figs"]).1
    tab.click(if is_new { "Add a senior" } else { "Edit Rose" })
    make(tab, change)
    before = entries(tab)
    expect asks_on(tab, exit) == change.is_unsaved
    if change.is_unsaved and exit is not :reload {
      expect entries(tab) == before
    } else {
      expect not is_form_open(tab)
    }
  })
}
