// What a coordinator sees and changes of the food groups.
import calls { Edit, Seen }
import server/scenarios { TestClient }
import ../../share/food_group { Definition, Item, Standing }
import ../food_groups { GroupVersion }
import ../group_board { GroupBoard }
import ./samples { split_foods }

pub fn defined(names: Str, foods: Str) -> Definition {
  Definition { names: split_foods(names), foods: split_foods(foods) }
}

pub fn add_group(office: TestClient, names: Str, foods: Str, cleared: Str = "water") -> Text {
  office.send(Server.food_groups.add(split_foods(cleared), defined(names, foods)))
}

pub fn board(office: TestClient, id: Str) -> GroupBoard { office.send(Server.group_board.get(id)) }

pub fn latest(office: TestClient, id: Str) -> Seen<GroupVersion> {
  Seen.of(board(office, id).version)
}

pub fn redefine(office: TestClient, id: Str, definition: Definition, cleared: Str = "") {
  change = Edit.of(board(office, id).definition, definition)
  _ = office.send(Server.food_groups.update(latest(office, id), [], split_foods(cleared), change))
}

pub fn put_in(office: TestClient, id: Str, ingredient: Str) {
  office.send(Server.food_groups.put_in(latest(office, id), ingredient))
}

pub fn clear(office: TestClient, id: Str, item: Item) {
  office.send(Server.food_groups.clear(latest(office, id), item))
}

// What's on the menus with this standing.
pub fn having(office: TestClient, id: Str, standing: Standing) -> List<Text> {
  board(office, id).entries.filter(it => it.standing == standing).map(it => it.item.text())
}
