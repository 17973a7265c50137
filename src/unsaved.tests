// What's typed about a senior is never stored on the device, so leaving its screen would lose it.
import test_tabs
import server/scenarios
import ./calling { choose, plain_week, set_up, sheet }
import ./main { play }
import ./samples { next_week }

with scenarios

test "confirming the week doesn't throw away a note that's been typed" with test_tabs {
  play(() => {
    (_, ann, edith) = set_up()
    choose(ann, edith, plain_week)
    tab = ann.open_tab("/calls/{next_week}/{edith}")
    tab.type("A new note", "Her doctor says no more eggs")
    tab.click("Confirm the week")
    expect sheet(ann, edith).status is :confirmed and tab.is_visible("A new note")
    for button in ["Save", "All calls"] { tab.click(button) }
    expect tab.address() == "/?week={next_week}"
    expect sheet(ann, edith).note == "Her doctor says no more eggs"
  })
}

test "each form that's kept off the device asks before its typing is lost" with test_tabs {
  (screen, button, field) = each(
    ("Calls", "Call Edith Marsh", "A new note"),
    ("Seniors", "Add a senior", "Name"),
    ("Seniors", "Edit Edith Marsh", "Tips for whoever calls"),
  )

  has_typed = each(true, false)
  play(() => {
    tab = set_up().0.open_tab("/account")
    tab.click(screen)
    tab.click(button)
    if has_typed { tab.type(field, "Rose") }
    tab.back()
    expect tab.browser_messages().size == Int(has_typed)
    if has_typed { expect tab.value(field) == "Rose" } else { expect not tab.is_visible(field) }
  })
}
