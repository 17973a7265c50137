// What's typed about a senior is never stored on the device, so leaving its screen would lose it.
import test_tabs
import server/scenarios
import ./calling { choose, plain_week, set_up, sheet }
import ./main { play }
import ./samples { next_week }

with scenarios

test "confirming the week doesn't throw away a note that's been typed" with test_tabs {
  play(() => {
    (_, ann, edith) = set_up()
    choose(ann, edith, plain_week)
    tab = ann.open_tab("/calls/{next_week}/{edith}")
    tab.type("A new note", "Her doctor says no more eggs")
    tab.click("Confirm the week")
    expect sheet(ann, edith).status is :confirmed and tab.is_visible("A new note")
    for button in ["Save", "All calls"] { tab.click(button) }
    expect tab.address() == "/?week={next_week}"
    expect sheet(ann, edith).note == "Her doctor says no more eggs"
  })
}
