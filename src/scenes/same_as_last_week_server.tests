// These scenes send "Same as last week" straight to the server, as anyone could.
import calls { ExportCall }
import tasks
import server/scenarios { TestClient, kill, move_clock, start, wait }
import ../../share/food { Diet }
import ../../share/status { Status }
import ../../share/weeks { Week, every_day }
import ../helpers/accounts { joined, signed_in }
import ../helpers/beginnings { rose_and_two_weeks, usual }
import ../helpers/calling { choose, chosen_by_day, confirm_others_on, fresh, sheet }
import ../helpers/cooking { portions }
import ../helpers/dishes { correct, remove_dish }
import ../helpers/groups { add_group }
import ../helpers/samples { march, next_week, recipe, week_after }
import ../helpers/senior_list { add_senior, set_diet, set_paused }
import ../main { play }
import ../menus
import ../orders { Repeated }

with scenarios

fn pressing(caller: TestClient, id: Str, week: Week = week_after) -> ExportCall<Repeated> {
  Server.orders.repeat_last_week(fresh(caller, id, week: week))
}

test "a press is one save, which confirms nothing and changes no other order" {
  play(() => {
    (office, ann, rose) = rose_and_two_weeks()
    ivy = add_senior(office, "Ivy")
    confirm_others_on(ann, ivy, [4])
    others = [(rose, next_week), (ivy, next_week), (ivy, week_after)]
    before = others.map(((id, week)) => sheet(ann, id, week: week))
    expect ann.send(pressing(ann, rose)).days_filled == every_day
    expect chosen_by_day(ann, rose, week: week_after) == usual
      and sheet(ann, rose, week: week_after).version.revision == 1
    expect sheet(ann, rose, week: week_after).status is :started
      and portions(office, week: week_after) == 0
    expect others.map(((id, week)) => sheet(ann, id, week: week)) == before
  })
}

fn expect_refusal(caller: TestClient, id: Str, week: Week = week_after) {
  before = sheet(caller, id, week: week)
  expect not before.can_repeat_last_week
  expect caller.send(pressing(caller, id, week: week)) fails e and e.kind is :invalid
  expect sheet(caller, id, week: week) == before
}

test "it's refused unless the week just before is confirmed" {
  play(() => {
    (office, ann, rose) = rose_and_two_weeks()
    expect sheet(ann, rose, week: week_after).can_repeat_last_week
    office.send(Server.menus.copy_week(march(22), next_week))
    expect_refusal(ann, rose, week: march(22))
    expect_refusal(ann, add_senior(office, "Ivy"))

    set_diet(office, rose, Diet { excluded: ["beef"], salt_limit: 20 })
    expect sheet(ann, rose).status is :call_back
    expect_refusal(ann, rose)
    set_diet(office, rose, Diet { excluded: [], salt_limit: 20 })
    for (is_skipped, status) in [(true, Status.skipped), (false, Status.started)] {
      ann.send(Server.orders.set_skipped(fresh(ann, rose), is_skipped))
      expect sheet(ann, rose).status == status
      expect_refusal(ann, rose)
    }
  })
}

test "it's refused for a week that's skipped, or has seven dinners" {
  play(() => {
    (_, ann, rose) = rose_and_two_weeks()
    ann.send(Server.orders.set_skipped(fresh(ann, rose, week: week_after), true))
    expect_refusal(ann, rose)
    ann.send(Server.orders.set_skipped(fresh(ann, rose, week: week_after), false))
    for day in every_day { choose(ann, rose, ["Plain"], day: day, week: week_after) }
    expect_refusal(ann, rose)
    ann.send(Server.orders.confirm(fresh(ann, rose, week: week_after)))
    expect_refusal(ann, rose)
  })
}

type Bar = begun | too_far_off | day_with_no_dish | nothing_fits

test "it's refused for a week that can't be picked for" {
  play(() => {
    (office, _, rose) = rose_and_two_weeks()
    match each(Bar.all) {
      :begun => wait(336h)
      :day_with_no_dish => remove_dish(office, "Plain", day: 2, week: week_after)
      :nothing_fits => {
        wait(168h)  // The first week is under way, so it stays confirmed.
        set_diet(office, rose, Diet { excluded: [], salt_limit: 6.99 })
      }
      :too_far_off => {
        kill()
        move_clock(-51 * 168h)  // The first week is now just 52 weeks ahead.
        start([])
      }
    }

    caller = signed_in("admin")
    expect sheet(caller, rose).status is :confirmed
    expect_refusal(caller, rose)
  })
}

test "it's refused from an outdated screen, or once she's paused" {
  play(() => {
    (office, ann, rose) = rose_and_two_weeks()
    late = pressing(ann, rose)
    choose(office, rose, ["Plain"], day: 1, week: week_after)
    before = sheet(ann, rose, week: week_after)
    expect ann.send(late) fails e and e.code == "changed_elsewhere"
    current = pressing(ann, rose)
    set_paused(office, rose, true)
    expect ann.send(current) fails e and e.message == "That senior isn't on the list."
    set_paused(office, rose, false)
    expect sheet(ann, rose, week: week_after) == before
  })
}

test "last week's dinner isn't repeated if it's now ruled out, or too salty" {
  play(() => {
    (office, ann, rose) = rose_and_two_weeks()
    wait(168h)  // The first week is under way, so it stays confirmed.
    _ = add_group(office, "meat", "lamb", cleared: "water, leeks, cod")
    set_diet(office, rose, Diet { excluded: ["fish", "meat"], salt_limit: 8 })
    correct(office, "Soup", recipe("Soup", 2.01, "leeks"), week: week_after)
    expect ann.send(pressing(ann, rose)).days_filled == [2, 3, 5, 6]
    expect chosen_by_day(ann, rose, week: week_after)
      == ["", "", "Plain", "Plain", "", "Plain", "Plain"]
  })
}

test "a call back's lost day is filled, but a press that fills nothing leaves it a call back" {
  play(() => {
    (office, ann, rose) = rose_and_two_weeks()
    for day in every_day {
      choose(ann, rose, [if day == 0 { "Soup" } else { "Plain" }], day: day, week: week_after)
    }

    ann.send(Server.orders.confirm(fresh(ann, rose, week: week_after)))
    correct(office, "Soup", recipe("Soup", 30), week: week_after)
    before = sheet(ann, rose, week: week_after)
    expect ann.send(pressing(ann, rose)).days_filled.is_empty()
    expect before.status is :call_back and sheet(ann, rose, week: week_after) == before
    correct(office, "Soup", recipe("Soup", 1), week: week_after)
    expect sheet(ann, rose, week: week_after).status is :confirmed

    remove_dish(office, "Plain", day: 4, week: week_after)
    expect ann.send(pressing(ann, rose)).days_filled == [4]
    expect chosen_by_day(ann, rose, week: week_after)
      == ["Soup", "Plain", "Plain", "Plain", "Stew", "Plain", "Plain"]
    expect sheet(ann, rose, week: week_after).status is :started
      and portions(office, week: week_after) == 0
  })
}

test "of two volunteers who press as a third picks, just one succeeds" {
  play(() => {
    (office, ann, rose) = rose_and_two_weeks()
    (callers, press, shown) =
      ([copy ann, joined("bo")], pressing(ann, rose), sheet(ann, rose, week: week_after))
    pick = Server.orders.pick(fresh(ann, rose, week: week_after), shown.days[0].offers[0])
    head_start = each(-1s, 0s, 1s)
    replies = simulate(only: [], () => tasks.map_index(3, i => {
      _ = tasks.sleep(if i == 2 { 1s + head_start } else { 1s })
      if i == 2 { office.post_call(pick) } else { callers[i].post_call(press) }
    }))

    expect replies.count(reply => reply.status() == 200) == 1
    expect replies.count(reply => reply.body.contains("changed_elsewhere")) == 2
    expect chosen_by_day(ann, rose, week: week_after)
      == if replies[2].status() == 200 { ["Plain", "", "", "", "", "", ""] } else { usual }
  })
}

test "a press is saved once and whole, even if the server crashes or its disk fails" {
  play(() => {
    (_, ann, rose) = rose_and_two_weeks()
    (same_call, press) = (ann.with_header("idempotency-key", "same"), pressing(ann, rose))
    _ = simulate(() => same_call.post_call(press))
    expect same_call.send(press).days_filled == every_day
    kill()
    start([])
    expect chosen_by_day(ann, rose, week: week_after) == usual
      and sheet(ann, rose, week: week_after).version.revision == 1
  })
}
