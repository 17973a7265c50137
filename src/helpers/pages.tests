// Steps and questions for the scenes that go through the page.
import test_tabs { BrowserTab, css }
import server/scenarios { TestClient }
import ../../share/weeks { Week }
import ./samples { next_week }

pub fn sign_in_by_form(tab: BrowserTab, name: Str, password: Str) {
  tab.type("Email", "{name}@example.com")
  tab.type("Password", password)
  tab.click("Sign in")
}

pub fn open_call(caller: TestClient, id: Str, week: Week = next_week) -> BrowserTab {
  caller.open_tab("/calls/{week}/{id}")
}

// On the Seniors screen, opens the form for a new senior and fills it in, but doesn't save.
pub fn fill_in_senior(tab: BrowserTab, name: Str, excluded: Str = "") {
  tab.click("Add a senior")
  tab.type("Name", name)
  tab.type("Phone", "555-0103")
  if not excluded.is_empty() { tab.type("Excluded ingredients", excluded) }
  tab.type("Weekly salt limit, in grams", "20")
}

// The heading and the detail of the question that's being asked. It's empty if there's none.
pub fn question(tab: BrowserTab) -> List<Text> {
  tab.texts(css("dialog:not(.form-dialog) :is(h2, p)"))
}

// On a group's screen, what's unchecked, what's in the group and what's cleared.
pub fn group_lists(tab: BrowserTab) -> List<Text> {
  ["unchecked", "inside", "cleared"].map(id => tab.texts(css("#{id} > ul .item")).join(", "))
}
