// The rules about orders. `State.rules` runs them, and says how they're written.
import server/private_rows { Reader }
import server/saved_state { Tx }
import ../share/food_group { Checkers }
import ./calendar
import ./fitting { fits_if_confirmed, saved_week_fits }
import ./setup_rules { is_same_setup }
import ./state { Order, State }

// Several rules let a review through. All that one may do to an order is move it between confirmed
// and call back.
pub fn is_review(old_order: Order?, new_order: Order?) -> Bool {
  old_order is some(was)
    and new_order is some(order)
    and (was.stage, order.stage) is (:confirmed, :call_back) | (:call_back, :confirmed)
    and order == Order { ..was, stage: order.stage, revision: order.revision }
}

// ## When and how an order is saved

pub fn revisions_follow_on(before: State, after: State, edit tx: Tx) {
  holds = after.orders.all_changes(before.orders, (_, old_order, new_order) => {
    new_order is some(order) and order.revision - 1 == (old_order?.revision else 0)
  })

  kept = tx.keeps_rule("each change takes an order's revision up by one", holds)
  proved require kept
}

pub fn begun_weeks_are_closed(before: State, after: State, edit tx: Tx) {
  holds = after.orders.all_changes(
    before.orders,
    (key, _, _) => calendar.phase(before, tx.now, key.0) is :open,
  )
  kept = tx.keeps_rule("a week's orders don't change once it has begun", holds)
  proved require kept
}

// An order that an earlier release saved further ahead still has to be reviewed.
pub fn calls_stay_within_horizon(before: State, after: State, edit tx: Tx) {
  holds = after.orders.all_changes(before.orders, (key, was, order) => {
    is_review(was, order) or not calendar.is_too_far_off(before, tx.now, key.0)
  })

  kept = tx.keeps_rule("a call saves no more than 52 weeks ahead", holds)
  proved require kept
}

pub fn only_calls_choose(before: State, after: State, edit tx: Tx) {
  // The server's own changes, such as the review at each start, have no user.
  may_be_call = is_same_setup(before, after) and tx.user_id != ""
  holds = after.orders.all_changes(before.orders, (_, old_order, new_order) => {
    is_review(old_order, new_order) or (may_be_call and new_order?.saved_by == tx.user_id)
  })

  kept = tx.keeps_rule("only a call picks, confirms or skips for her", holds)
  proved require kept
}

pub fn calls_save_one_week(before: State, after: State, edit tx: Tx) {
  // Each order that changes adds one to the revisions' total.
  holds = after.orders.total_change(before.orders, order => order.revision) <= 1
    or after.orders.all_changes(before.orders, (_, was, order) => is_review(was, order))
  kept = tx.keeps_rule("a call saves just one senior's week", holds)
  proved require kept
}

// ## Which weeks are confirmed

pub fn newly_confirmed_weeks_fit(
  before: State,
  after: State,
  checkers: Checkers,
  reader: Reader,
  edit tx: Tx,
) {
  holds = after.orders.all_changes(before.orders, (key, old_order, new_order) => {
    is_same_week = old_order is some(was)
      and new_order is some(order)
      and order.stage == was.stage
      and order.picks == was.picks
    is_same_week or fits_if_confirmed(after, checkers, reader, key)
  })

  kept = tx.keeps_rule("a week is only confirmed if it fits", holds)
  proved require kept
}

pub fn confirmed_weeks_still_fit(
  before: State,
  after: State,
  checkers: Checkers,
  reader: Reader,
  edit tx: Tx,
) {
  holds = is_same_setup(before, after)
    or calendar.open_order_keys(after, tx.now)
      .all(key => fits_if_confirmed(after, checkers, reader, key))
  kept = tx.keeps_rule(
    "a confirmed week still fits after a change to a senior, a menu or a food group",
    holds,
  )
  proved require kept
}

pub fn call_backs_are_needed(
  before: State,
  after: State,
  checkers: Checkers,
  reader: Reader,
  edit tx: Tx,
) {
  holds = after.orders.all_changes(before.orders, (key, old_order, new_order) => {
    match (old_order?.stage, new_order?.stage) {
      (some(:call_back), _) => true
      (some(:confirmed), some(:call_back)) => not saved_week_fits(after, checkers, reader, key)
      (_, some(:call_back)) => false  // A review could go on to confirm it.
      else => true
    }
  })

  kept = tx.keeps_rule("only a confirmed week that no longer fits becomes a call back", holds)
  proved require kept
}
