// Helpers for the scenes in which volunteers make calls.
import calls { Edit, ExportCall, Seen }
import server/scenarios { TestClient }
import ../../share/food { Diet, Recipe }
import ../../share/senior { Profile }
import ../account { joined, signed_in }
import ../call_sheet { CallSheet }
import ../menus
import ../orders
import ../senior_week { Version }
import ../seniors { ListedSenior }
import ./samples { dish_named, edith, enter_menu, next_week, no_copies, walter }

// Enters next week's menu and Edith. Returns the coordinator, the volunteer Ann, and Edith's id.
pub fn set_up() -> (TestClient, TestClient, Text) {
  office = signed_in("admin")
  enter_menu(office)
  id = office.send(Server.seniors.add(edith()))
  (office, joined("ann"), id)
}

// Adds someone who can eat anything, and returns their id.
pub fn add_senior(office: TestClient, name: Str) -> Text {
  office.send(Server.seniors.add(Profile { ..walter(), name }))
}

pub fn sheet(caller: TestClient, id: Str) -> CallSheet {
  caller.send(Server.call_sheet.get(next_week, id))
}

pub fn fresh(caller: TestClient, id: Str) -> Seen<Version> { Seen.of(sheet(caller, id).version) }

// The call that would pick this dish from the caller's screen as it is now.
pub fn picking(caller: TestClient, id: Str, name: Str) -> ExportCall<()> {
  shown = sheet(caller, id)
  offers = shown.days.flat_map(choices => copy choices.offers)
  dish = offers.first_where(offer => offer.recipe.name == name) else panic("it isn't offered")
  Server.orders.pick(Seen.of(shown.version), dish)
}

pub fn choose(caller: TestClient, id: Str, names: [Str]) {
  for name in names { caller.send(picking(caller, id, name)) }
}

// Each of these has 1 g of salt.
pub const plain_week: [Str] = [
  "Lentil soup", "Cheese omelette", "Mushroom risotto", "Shepherd's pie", "Vegetable curry",
  "Stuffed peppers", "Roast chicken",
]

// Confirms the plain week, with these dishes in place of their days' own.
pub fn confirm_week(caller: TestClient, id: Str, swaps: [Str] = []) {
  choose(caller, id, plain_week)
  choose(caller, id, swaps)
  caller.send(Server.orders.confirm(fresh(caller, id)))
}

pub fn chosen(caller: TestClient, id: Str) -> List<Text> {
  sheet(caller, id).version.dinners.map(dish => Text(dish.recipe.name))
}

// ## What the coordinator does meanwhile

fn listed(office: TestClient, id: Str) -> ListedSenior {
  office.send(Server.seniors.list()).first_where(it => it.id == id) else panic("she isn't listed")
}

pub fn set_diet(office: TestClient, id: Str, diet: Diet) {
  profile = listed(office, id).profile
  _ = office.send(Server.seniors.update(id, Edit.of(profile, Profile { ..profile, diet })))
}

pub fn set_paused(office: TestClient, id: Str, is_paused: Bool) {
  office.send(Server.seniors.set_paused(Seen.of(listed(office, id)), is_paused))
}

// Replaces the recipe that has the same name.
pub fn correct(office: TestClient, recipe: Recipe) {
  dish = dish_named(office, recipe.name)
  _ = office.send(
    Server.menus.correct_dish(next_week, dish.id, no_copies(), Edit.of(dish.recipe, recipe))
  )
}
