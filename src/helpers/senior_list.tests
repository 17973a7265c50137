// What a coordinator does to the list of seniors.
import calls { Edit, Seen }
import server/scenarios { TestClient }
import ../../share/food { Diet, Ingredients }
import ../../share/senior { Profile }
import ../seniors { ListedSenior }

// Her limit is 20 g. Returns her id.
pub fn add_senior(
  office: TestClient,
  name: Str,
  excluded: Ingredients = [],
  phone: Str = "555-0102",
) -> Text {
  office.send(Server.seniors.add(Profile { name, phone, diet: Diet { excluded, salt_limit: 20 } }))
}

fn listed(office: TestClient, id: Str) -> ListedSenior {
  office.send(Server.seniors.list()).first_where(it => it.id == id) else panic("she isn't listed")
}

pub fn set_diet(office: TestClient, id: Str, diet: Diet) {
  profile = listed(office, id).profile
  _ = office.send(Server.seniors.update(id, Edit.of(profile, Profile { ..profile, diet })))
}

pub fn set_paused(office: TestClient, id: Str, is_paused: Bool) {
  office.send(Server.seniors.set_paused(Seen.of(listed(office, id)), is_paused))
}

// Everyone's, in the order that they were added.
pub fn saved_exclusions(office: TestClient) -> List<Text> {
  office.send(Server.seniors.list())
    .flat_map(listed => listed.profile.diet.excluded.map(exclusion => Text(exclusion)))
}
