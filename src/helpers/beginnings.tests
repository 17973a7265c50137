// The menus and people with which scenes begin. Their expected figures were worked out by hand from
// these.
import server/scenarios { TestClient }
import ../../share/weeks { Day, every_day }
import ../menus
import ../seniors
import ./accounts { joined, signed_in }
import ./calling { confirm_others_on }
import ./dishes { serve }
import ./groups { add_group }
import ./samples { edith, next_week, sample_menu, week_after }
import ./senior_list { add_senior }

// ## The sample menu

pub fn enter_menu(office: TestClient) {
  for listed in sample_menu().dishes {
    office.send(Server.menus.add_dish(next_week, listed.day, listed.recipe))
  }
}

// Enters next week's menu and Edith. Returns the coordinator, the volunteer Ann, and Edith's id.
pub fn set_up() -> (TestClient, TestClient, Text) {
  office = signed_in("admin")
  enter_menu(office)
  id = office.send(Server.seniors.add(edith()))
  (office, joined("ann"), id)
}

// ## The plain menu

// Each day of next week has a dish called Plain, and these days have another, with these
// ingredients. Returns the coordinator.
pub fn plain_menu_with(others: [(Day, Str, Str)]) -> TestClient {
  office = signed_in("admin")
  for day in every_day { serve(office, next_week, day, "Plain", "water") }
  for (day, name, ingredients) in others { serve(office, next_week, day, name, ingredients) }
  office
}

// Adds a group that's named "dairy" and "milk" to that. Returns the coordinator, the group's id,
// and the id of Rose, who excludes "Dairy".
pub fn dairy_and(dishes: [(Day, Str, Str)]) -> (TestClient, Text, Text) {
  office = plain_menu_with(dishes)
  dairy = add_group(office, "dairy, milk", "butter, cheddar", "water, rice, potato, eggs")
  (copy office, dairy, add_senior(office, "Rose", excluded: ["Dairy"]))
}

// What Rose has confirmed for next week, below.
pub const usual: List<Text> = ["Soup", "Fish pie", "Plain", "Plain", "Stew", "Plain", "Plain"]

// Next week and the week after have the same menu. Returns the coordinator, the volunteer Ann, and
// Rose's id.
pub fn rose_and_two_weeks() -> (TestClient, TestClient, Text) {
  office = plain_menu_with([(0, "Soup", "leeks"), (1, "Fish pie", "cod"), (4, "Stew", "beef")])
  office.send(Server.menus.copy_week(week_after, next_week))
  rose = add_senior(office, "Rose")
  confirm_others_on(office, rose, [0, 1, 4])
  (office, joined("ann"), rose)
}
