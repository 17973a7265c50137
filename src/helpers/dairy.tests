// Helpers for the scenes about food groups, which start with one that's named "dairy" and "milk".
import calls { Edit, Seen }
import server/scenarios { TestClient }
import ../../share/food { Ingredient }
import ../../share/food_group { Definition, Item, Standing }
import ../../share/weeks { Day }
import ../food_groups { GroupVersion }
import ../group_board { GroupBoard }
import ./calling { sheet }
import ./plain_menu { add_excluding, plain_menu_with }

// Returns the coordinator, the group's id, and the id of Rose, who excludes "Dairy".
pub fn dairy_and(dishes: [(Day, Str, Str)]) -> (TestClient, Text, Text) {
  office = plain_menu_with(dishes)
  dairy = add_group(office, "dairy, milk", "butter, cheddar", "water, rice, potato, eggs")
  (copy office, dairy, add_excluding(office, "Rose", ["Dairy"]))
}

fn split(typed: Str) -> List<Ingredient> {
  typed.split(',').list().filter(word => not word.is_blank()).map(word => Ingredient(word.trim()))
}

pub fn defined(names: Str, foods: Str) -> Definition {
  Definition { names: split(names), foods: split(foods) }
}

pub fn add_group(office: TestClient, names: Str, foods: Str, cleared: Str = "water") -> Text {
  office.send(Server.food_groups.add(split(cleared), defined(names, foods)))
}

pub fn board(office: TestClient, id: Str) -> GroupBoard { office.send(Server.group_board.get(id)) }

pub fn latest(office: TestClient, id: Str) -> Seen<GroupVersion> {
  Seen.of(board(office, id).version)
}

pub fn redefine(office: TestClient, id: Str, definition: Definition, cleared: Str = "") {
  change = Edit.of(board(office, id).definition, definition)
  _ = office.send(Server.food_groups.update(latest(office, id), [], split(cleared), change))
}

pub fn put_in(office: TestClient, id: Str, ingredient: Str) {
  office.send(Server.food_groups.put_in(latest(office, id), ingredient))
}

pub fn clear(office: TestClient, id: Str, item: Item) {
  office.send(Server.food_groups.clear(latest(office, id), item))
}

// What's on the menus with this standing.
pub fn having(office: TestClient, id: Str, standing: Standing) -> List<Text> {
  board(office, id).entries.filter(it => it.standing == standing).map(it => it.item.text())
}

pub fn offered(office: TestClient, senior_id: Str, day: Day) -> List<Text> {
  sheet(office, senior_id).days[day].offers.map(dish => Text(dish.recipe.name))
}

pub fn reasons(office: TestClient, senior_id: Str, day: Day) -> List<Text> {
  sheet(office, senior_id).days[day].withheld.map(dish => "{dish.name} {dish.reason}")
}
