// What a volunteer saves during a call. Each step is saved by itself, so that a call can stop
// anywhere.
import calls { Seen }
import server/backend { Tx, User }
import ../share/food { Dish }
import ../share/needs { Needs }
import ../share/senior { Note }
import ../share/weeks { Day, every_day }
import ./calendar
import ./plan { Picks, Plan }
import ./repeating
import ./saved
import ./senior_week { SeniorWeek, Version }
import ./state { Order, Stage, State }

export mutation pick(user: User, edit db: State, edit tx: Tx, seen: Seen<Version>, dish: Dish) {
  spec was = her_order(old db, seen)
  claim if succeeds { saved_only_hers(old db, db, seen) } else { identical(db, old db) }
  claim succeeds
    == (current_week(old db, old tx.now, seen) is some(shown)
      and shown.plan().offers(dish.day).has(dish))
  claim if succeeds {
    her_order(db, seen).picks[dish.day] == dish.id and her_order(db, seen).note == was.note
  }

  // Her other days are kept, unless a coordinator's change has spoiled the week.
  claim every day in 0..7 {
    day == dish.day
      or her_order(db, seen).picks[day] == was.picks[day]
      or (her_order(db, seen).picks[day] is none and her_plan(old db, seen)?.can_finish() == false)
  }

  // Even then, she keeps each pick that still stood on her sheet.
  claim if succeeds and current_week(old db, old tx.now, seen) is some(shown) {
    every day in 0..7 {
      day == dish.day or her_order(db, seen).picks[day] == shown.plan().picks[day]
    }
  }

  // A pick never confirms a week, and a swap never costs her one.
  claim if her_order(db, seen).stage is :confirmed { was.stage is :confirmed }
  claim if was.stage is :confirmed and her_plan(old db, seen)?.is_finished() == true {
    her_order(db, seen).stage is :confirmed
  }

  hers = week_to_change(db, user, tx.now, seen)
  if not hers.plan().offers(dish.day).has(dish) {
    fail calls.invalid(
      "That dish isn't on offer any more. Please choose from those that are shown now."
    )
  }

  // A swap in a confirmed week leaves it confirmed, so a dropped call can't cost her the week.
  picks = hers.plan().with_pick(dish.day, dish.id).picks
  is_swap = hers.order.stage is :confirmed and is_finished(hers, picks)
  order = Order { ..hers.order, picks, stage: if is_swap { :confirmed } else { :choosing } }

  save(edit db, tx, seen.value, order)
}

// What a press of "Same as last week" did.
pub data Repeated { days_filled: List<Day>, last_week: List<Dish> }

export mutation repeat_last_week(
  user: User,
  edit db: State,
  edit tx: Tx,
  seen: Seen<Version>,
) -> Repeated {
  spec was = her_order(old db, seen)
  claim if succeeds { saved_only_hers(old db, db, seen) } else { identical(db, old db) }
  claim succeeds
    == (current_week(old db, old tx.now, seen) is some(shown)
      and repeating.can_repeat(old db, old tx.now, shown))

  // It fills the days that it says, from last week's dinners. If there are none, it saves nothing.
  claim if succeeds and current_week(old db, old tx.now, seen) is some(shown) {
    picks = if result.days_filled.is_empty() {
      shown.plan().picks
    } else {
      her_order(db, seen).picks
    }

    repeating.are_last_weeks(result.last_week, old db, shown)
      and repeating.is_filled_like(shown.plan(), result.last_week, picks)
      and every day in 0..7 {
        result.days_filled.has(day) == (picks[day] != shown.plan().picks[day])
      }
  }

  claim if succeeds and result.days_filled.is_empty() { identical(db, old db) }

  // It never replaces a dinner that stood on her sheet, or confirms a week, or loses her note.
  claim if succeeds and current_week(old db, old tx.now, seen) is some(shown) {
    every day in 0..7 {
      shown.plan().picks[day] is none or her_order(db, seen).picks[day] == shown.plan().picks[day]
    }
  }

  claim if succeeds { her_order(db, seen).stage is not :confirmed }
  claim her_order(db, seen).note == was.note

  // What it saves has nothing that she excludes, and leaves a way to finish within her limit.
  claim if succeeds and not result.days_filled.is_empty() {
    her_plan(db, seen)?.can_finish() == true
  }

  hers = week_to_change(db, user, tx.now, seen)
  prove saved_only_hers(old db, db, seen)
  last_week = repeating.dinners_to_repeat(db, tx.now, hers) else fail calls.invalid(
    "That wasn't saved, because last week isn't confirmed, or this week has no day left to pick."
  )

  start = hers.plan()
  picks = repeating.filled_like(start, last_week).picks
  days_filled = every_day.filter(day => picks[day] != start.picks[day])
  prove every day in 0..7 { days_filled.has(day) == (picks[day] != start.picks[day]) }
  prove if days_filled.is_empty() { picks == start.picks }
  prove current_week(db, tx.now, seen) is some(shown) and identical(shown.plan(), start)
  if not days_filled.is_empty() {
    save(edit db, tx, seen.value, Order { ..hers.order, picks, stage: :choosing })
    prove saved_only_hers(old db, db, seen)
    prove choices(her_order(db, seen)) == (picks, :choosing, was.note)
  }

  Repeated { days_filled, last_week }
}

export mutation confirm(user: User, edit db: State, edit tx: Tx, seen: Seen<Version>) {
  spec was = her_order(old db, seen)
  claim if succeeds { saved_only_hers(old db, db, seen) } else { identical(db, old db) }
  claim succeeds
    == (current_week(old db, old tx.now, seen) is not none
      and her_plan(old db, seen)?.is_finished() == true)
  claim if succeeds {
    choices(her_order(db, seen)) == (was.picks, :confirmed, was.note)
  }

  // She gets the seven dinners that were read back to her, with the recipes that she heard.
  spec heard = seen.value.dinners
  claim if succeeds {
    heard.size == 7 and every day, dinner in heard {
      was.picks[day] == dinner.id and saved.menu(db, seen.value.week).dishes.has(dinner)
    }
  }

  hers = week_to_change(db, user, tx.now, seen)
  picks = hers.plan().picks
  if not is_finished(hers, picks) {
    fail calls.invalid("Pick a dinner for all seven days first.")
  }

  save(edit db, tx, seen.value, Order { ..hers.order, picks, stage: :confirmed })
}

// Her picks are kept, in case she changes her mind.
export mutation set_skipped(
  user: User,
  edit db: State,
  edit tx: Tx,
  seen: Seen<Version>,
  is_skipped: Bool,
) {
  spec was = her_order(old db, seen)
  claim if succeeds { saved_only_hers(old db, db, seen) } else { identical(db, old db) }
  claim succeeds == (current_week(old db, old tx.now, seen) is not none)
  claim if succeeds { (her_order(db, seen).stage is :skipped) == is_skipped }
  claim her_order(db, seen).picks == was.picks and her_order(db, seen).note == was.note
  claim if not is_skipped {
    (her_order(db, seen).stage is :confirmed) == (was.stage is :confirmed)
  }

  hers = week_to_change(db, user, tx.now, seen)
  if is_skipped == (hers.order.stage is :skipped) { return }
  order = Order { ..hers.order, stage: if is_skipped { :skipped } else { :choosing } }
  save(edit db, tx, seen.value, order)
}

export mutation leave_note(
  user: User,
  edit db: State,
  edit tx: Tx,
  seen: Seen<Version>,
  note: Note,
) {
  spec was = her_order(old db, seen)
  claim if succeeds { saved_only_hers(old db, db, seen) } else { identical(db, old db) }
  claim succeeds == (current_week(old db, old tx.now, seen) is not none)
  claim if succeeds { choices(her_order(db, seen)) == (was.picks, was.stage, note) }

  hers = week_to_change(db, user, tx.now, seen)
  save(edit db, tx, seen.value, Order { ..hers.order, note })
}

fn is_finished(hers: SeniorWeek, picks: Picks) -> Bool {
  Plan(hers.needs, hers.menu, picks).is_finished()
}

fn week_to_change(db: State, user: User, now: Moment, seen: Seen<Version>) -> SeniorWeek {
  claim succeeds == (current_week(db, now, seen) is not none)
  claim if succeeds { identical(current_week(db, now, seen), some(result)) }

  hers = senior_week.find(db, user.role, now, seen.value.week, seen.value.senior_id)
  if hers.phase is not :open {
    fail calls.invalid(
      "That week has begun, so its orders are closed. Please tell the coordinator."
    )
  }

  if calendar.is_too_far_off(db, now, hers.week) {
    fail calls.invalid(
      "That week is more than {calendar.most_weeks_ahead} weeks away, so nothing can be saved for it yet."
    )
  }

  seen.check_unchanged(hers.version())
  hers
}

// The revision counts on from the one that the screen showed. So `State.rules` would refuse a save
// from an outdated screen even if nothing else did.
fn save(edit db: State, tx: Tx, seen: Version, take order: Order) {
  require tx.user_id != ""
  proved require seen.revision == saved.order(db, seen.week, seen.senior_id).revision

  stamped = Order { ..order, revision: seen.revision + 1, saved_by: tx.user_id, saved_at: tx.now }
  db.orders.put((seen.week, seen.senior_id), stamped)
}

// ## What the claims mean

spec fn her_order(db: State, seen: Seen<Version>) -> Order {
  saved.order(db, seen.value.week, seen.value.senior_id)
}

spec fn choices(order: Order) -> (Picks, Stage, Note) { (order.picks, order.stage, order.note) }

spec fn her_plan(db: State, seen: Seen<Version>) -> Plan? {
  diet = (try saved.senior(db, seen.value.senior_id)).profile.diet
  Plan(Needs(diet, db.checkers()), saved.menu(db, seen.value.week), her_order(db, seen).picks)
}

// The screen had her order's latest revision, and nothing but that order has changed.
spec fn saved_only_hers(before: State, after: State, seen: Seen<Version>) -> Bool {
  seen.value.revision == her_order(before, seen).revision
    and identical(after, State { ..before, orders: after.orders })
    and after.orders.differs_only_at(before.orders, (seen.value.week, seen.value.senior_id))
}

// Her week, if she's being served, it hasn't begun, it starts at most 52 weeks after this week's
// Monday, and the screen shows it as it is now.
spec fn current_week(db: State, now: Moment, seen: Seen<Version>) -> SeniorWeek? {
  hers = try saved.week(db, now, seen.value.week, seen.value.senior_id)
  is_near = hers.week.day_number() <= calendar.today(db, now).monday().day_number() + 52 * 7
  if not hers.is_paused and hers.phase is :open and is_near and seen.value == hers.version() {
    hers
  } else {
    none
  }
}
