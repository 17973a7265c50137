// The coordinator's list of seniors.
import calls
import unicode
import server/backend { Staff, Tx }
import server/private_rows { Private }
import ../share/senior { digits_of, Profile }
import ./access
import ./state { charity, Senior, State }

pub data ListedSenior { key id: Text, profile: Profile, is_paused: Bool }

export query list(staff: Staff, db: State) -> List<ListedSenior> {
  access.seniors(db, staff.role)
    .map((id, saved) => ListedSenior { id, profile: saved.profile, is_paused: saved.is_paused })
}

export mutation add(staff: Staff, edit db: State, edit tx: Tx, profile: Profile) -> Text {
  id = tx.new_id()
  check_not_listed(db, staff, id, profile)
  db.seniors.insert(id, Private(charity, Senior { profile }))
  id
}

// Someone who was entered twice would be called twice, and cooked for twice. A couple can still
// share a phone.
fn check_not_listed(db: State, staff: Staff, id: Str, profile: Profile) {
  if access.seniors(db, staff.role)
      .any((other_id, other) => other_id != id and identity(other.profile) == identity(profile)) {
    fail calls.invalid("Someone with that name and phone is already on the list.")
  }
}

fn identity(profile: Profile) -> (Text, Text) {
  (unicode.name_key(profile.name), digits_of(profile.phone))
}
