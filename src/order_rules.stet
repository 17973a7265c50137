// What `State.rules` asks of a change to the orders.
import ./state { Order }

// All that a review may do to an order is move it between confirmed and call back.
pub fn is_review(old_order: Order?, new_order: Order?) -> Bool {
  old_order is some(was)
    and new_order is some(order)
    and (was.stage, order.stage) is (:confirmed, :call_back) | (:call_back, :confirmed)
    and order == Order { ..was, stage: order.stage, revision: order.revision }
}
