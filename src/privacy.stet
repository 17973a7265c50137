// Proves that a volunteer learns nothing of a paused senior from a call. Nothing runs this code.
import calls { CallError, Seen }
import error
import server/backend { Now, Tx, User }
import server/private_rows { Private }
import ../share/food { Dish }
import ../share/senior { Note, Profile }
import ../share/weeks { Week }
import ./access
import ./call_sheet
import ./orders
import ./repeating { can_repeat }
import ./roles { Role }
import ./saved
import ./senior_week { SeniorWeek, Version }
import ./state { Senior, State, charity }

type Outcome<T> = replied(T) | refused(CallError) | failed(error.Error)

fn outcome<T>(call: fn() -> T fails CallError | error.Error) -> Outcome<T> {
  reply = call() catch failure {
    return match failure {
      CallError(refusal) => :refused(refusal)
      error.Error(fault) => :failed(fault)
    }
  }

  :replied(reply)
}

// Every sheet and every refusal is the same as if she weren't on the list at all.
pub fn no_sheet_shows_a_paused_senior(
  edit db: State,
  user: User,
  now: Now,
  week: Week,
  asked_id: Text,
  paused_id: Text,
  profile: Profile,
) -> ProofOnly<Bool> fails nothing {
  claim result

  if user.role >= Role.coordinator.rank() { return proof_only(true) }
  db.seniors.remove(paused_id)
  proof maps_go_by_entries()
  spec asked = saved.week(db, now, week, asked_id)
  spec before = db
  without_her = outcome(() => call_sheet.get(user, db, now, week, asked_id))
  db.seniors.put(paused_id, Private(charity, Senior { profile, is_paused: true }))
  prove asked_id == paused_id or identical(saved.week(db, now, week, asked_id), asked)
  prove every hers: SeniorWeek { can_repeat(db, now, hers) == can_repeat(before, now, hers) }
  with_her = outcome(() => call_sheet.get(user, db, now, week, asked_id))
  proof_only(identical(without_her, with_her))
}

// Each export of orders.stet has a case.
pub type Save = pick(Dish) | repeat_last_week | confirm | set_skipped(Bool) | leave_note(Note)

fn send(user: User, edit db: State, edit tx: Tx, seen: Seen<Version>, save: Save) {
  match save {
    :pick(dish) => orders.pick(user, edit db, edit tx, seen, dish)
    :repeat_last_week => _ = orders.repeat_last_week(user, edit db, edit tx, seen)
    :confirm => orders.confirm(user, edit db, edit tx, seen)
    :set_skipped(is_skipped) => orders.set_skipped(user, edit db, edit tx, seen, is_skipped)
    :leave_note(note) => orders.leave_note(user, edit db, edit tx, seen, note)
  }
}

// A save for her is refused in the same words as one for someone who isn't on the list.
pub fn no_save_shows_a_paused_senior(
  edit db: State,
  edit tx: Tx,
  user: User,
  seen: Seen<Version>,
  save: Save,
  profile: Profile,
) -> ProofOnly<Bool> fails nothing {
  claim result

  if user.role >= Role.coordinator.rank() { return proof_only(true) }
  db.seniors.remove(seen.value.senior_id)
  prove saved.senior(db, seen.value.senior_id) is none
  without_her = outcome(() => send(user, edit db, edit tx, seen, save))
  prove without_her is :refused(refusal) and identical(refusal, access.not_listed())
  db.seniors.put(seen.value.senior_id, Private(charity, Senior { profile, is_paused: true }))
  prove saved.senior(db, seen.value.senior_id)?.is_paused == true
  with_her = outcome(() => send(user, edit db, edit tx, seen, save))
  prove with_her is :refused(refusal) and identical(refusal, access.not_listed())
  proof_only(identical(without_her, with_her))
}
