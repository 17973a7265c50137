// The coordinator's list of seniors.
import calls { Edit, Seen }
import server/backend { Staff, Tx }
import server/private_rows { Private }
import ../share/exclusions { advice_to_split, has_letter_or_digit, is_one_name }
import ../share/names { key_of_name }
import ../share/senior { digits_of, Profile }
import ./access
import ./call_backs
import ./state { charity, Senior, State }

pub data ListedSenior { key id: Text, profile: Profile, is_paused: Bool }

fn listed(id: Str, saved: Senior) -> ListedSenior {
  ListedSenior { id, profile: saved.profile, is_paused: saved.is_paused }
}

export query list(staff: Staff, db: State) -> List<ListedSenior> {
  access.seniors(db, staff.role).map((id, saved) => listed(id, saved))
}

export mutation add(staff: Staff, edit db: State, edit tx: Tx, profile: Profile) -> Text {
  id = tx.new_id()
  check_exclusions(profile)
  check_not_listed(access.seniors(db, staff.role), id, profile)
  save(edit db, staff, tx.now, id, Senior { profile })
  id
}

export mutation update(
  staff: Staff,
  edit db: State,
  edit tx: Tx,
  id: Text,
  change: Edit<Profile>,
) -> Profile {
  saved = access.senior(db, staff.role, id)
  profile = change.over(saved.profile)
  check_exclusions(profile)
  check_not_listed(access.seniors(db, staff.role), id, profile)
  save(edit db, staff, tx.now, id, Senior { ..saved, profile })
  profile
}

export mutation set_paused(
  staff: Staff,
  edit db: State,
  edit tx: Tx,
  seen: Seen<ListedSenior>,
  is_paused: Bool,
) {
  id = seen.value.id
  saved = access.senior(db, staff.role, id)
  seen.check_unchanged(listed(id, saved))
  save(edit db, staff, tx.now, id, Senior { ..saved, is_paused })
}

fn save(edit db: State, staff: Staff, now: Moment, id: Str, take changed: Senior) {
  db.seniors.put(id, Private(charity, changed))
  call_backs.review(edit db, staff.role, now)
}

fn check_exclusions(profile: Profile) {
  if not profile.diet.excluded.all(exclusion => has_letter_or_digit(exclusion)) {
    fail calls.invalid(
      "An exclusion needs a letter or a digit. Leave the field empty if there's none."
    )
  }

  if profile.diet.excluded.first_where(exclusion => not is_one_name(exclusion)) is some(joined) {
    fail calls.invalid(advice_to_split(joined))
  }
}

// Someone who was entered twice would be called twice, and cooked for twice. A couple can still
// share a phone.
fn check_not_listed(everyone: Map<Text, Senior>, id: Str, profile: Profile) {
  hers = identity(profile)

  // Her diet can always be changed, even if an earlier release listed her twice.
  if everyone.get(id) is some(saved) and identity(saved.profile) == hers { return }
  if everyone.any((_, other) => identity(other.profile) == hers) {
    fail calls.invalid("Someone with that name and phone is already on the list.")
  }
}

fn identity(profile: Profile) -> (Text, Text) {
  (key_of_name(profile.name), digits_of(profile.phone))
}
