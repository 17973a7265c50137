// What a volunteer saves during a call. Each step is saved by itself, so that a call can stop
// anywhere.
import calls { Seen }
import server/backend { Tx, User }
import ../share/food { Dish }
import ../share/senior { Note }
import ./plan { Picks, Plan }
import ./senior_week { SeniorWeek, Version }
import ./state { Order, State }

export mutation pick(user: User, edit db: State, edit tx: Tx, seen: Seen<Version>, dish: Dish) {
  hers = week_to_change(db, user, tx.now, seen)
  if not hers.plan().offers(dish.day).has(dish) {
    fail calls.invalid(
      "That dish isn't on offer any more. Please choose from those that are shown now."
    )
  }

  // A swap in a confirmed week leaves it confirmed, so a dropped call can't cost her the week.
  picks = hers.plan().with_pick(dish.day, dish.id).picks
  is_swap = hers.order.stage is :confirmed and is_finished(hers, picks)
  order = Order { ..hers.order, picks, stage: if is_swap { :confirmed } else { :choosing } }

  save(edit db, tx, seen.value, order)
}

export mutation confirm(user: User, edit db: State, edit tx: Tx, seen: Seen<Version>) {
  hers = week_to_change(db, user, tx.now, seen)
  picks = hers.plan().picks
  if not is_finished(hers, picks) {
    fail calls.invalid("Pick a dinner for all seven days first.")
  }

  save(edit db, tx, seen.value, Order { ..hers.order, picks, stage: :confirmed })
}

// Her picks are kept, in case she changes her mind.
export mutation set_skipped(
  user: User,
  edit db: State,
  edit tx: Tx,
  seen: Seen<Version>,
  is_skipped: Bool,
) {
  hers = week_to_change(db, user, tx.now, seen)
  if is_skipped == (hers.order.stage is :skipped) { return }
  order = Order { ..hers.order, stage: if is_skipped { :skipped } else { :choosing } }
  save(edit db, tx, seen.value, order)
}

export mutation leave_note(
  user: User,
  edit db: State,
  edit tx: Tx,
  seen: Seen<Version>,
  note: Note,
) {
  hers = week_to_change(db, user, tx.now, seen)
  save(edit db, tx, seen.value, Order { ..hers.order, note })
}

fn is_finished(hers: SeniorWeek, picks: Picks) -> Bool {
  Plan(hers.profile.diet, hers.menu, picks).is_finished()
}

fn week_to_change(db: State, user: User, now: Moment, seen: Seen<Version>) -> SeniorWeek {
  hers = senior_week.find(db, user.role, now, seen.value.week, seen.value.senior_id)
  if hers.phase is not :open {
    fail calls.invalid(
      "That week has begun, so its orders are closed. Please tell the coordinator."
    )
  }

  seen.check_unchanged(hers.version())
  hers
}

// The revision counts on from the one that the screen showed. So `State.rules` would refuse a save
// from an outdated screen even if nothing else did.
fn save(edit db: State, tx: Tx, seen: Version, take order: Order) {
  require tx.user_id != ""

  saved = Order { ..order, revision: seen.revision + 1, saved_by: tx.user_id, saved_at: tx.now }
  db.orders.put((seen.week, seen.senior_id), saved)
}
