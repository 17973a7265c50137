// These scenes send "Same as last week" straight to the server, as anyone could.
import tasks
import server/scenarios { TestClient, kill, move_clock, start, wait }
import ../../share/food { Diet }
import ../../share/status { Status }
import ../../share/weeks { Week, every_day }
import ../account { joined, signed_in }
import ../helpers/calling { set_diet, set_paused }
import ../helpers/dairy { add_group }
import ../helpers/plain_menu { add_excluding, confirm_others_on }
import ../helpers/samples { march, recipe }
import ../helpers/two_weeks {
  dinners, first_week, pick_on, portions, pressing, remove_dish, replace_dish, rose_and_two_weeks,
  second_week, seen, sheet_for, usual,
}
import ../main { play }
import ../menus
import ../orders

with scenarios

test "a press is one save, which confirms nothing and changes no other order" {
  play(() => {
    (office, ann, rose) = rose_and_two_weeks()
    ivy = add_excluding(office, "Ivy", [])
    confirm_others_on(ann, ivy, [4])
    others = [(rose, first_week), (ivy, first_week), (ivy, second_week)]
    before = others.map(((id, week)) => sheet_for(ann, id, week: week))
    expect ann.send(pressing(ann, rose)).days_filled == every_day
    expect dinners(ann, rose) == usual and sheet_for(ann, rose).version.revision == 1
    expect sheet_for(ann, rose).status is :started and portions(office, second_week) == 0
    expect others.map(((id, week)) => sheet_for(ann, id, week: week)) == before
  })
}

fn expect_refusal(caller: TestClient, id: Str, week: Week = second_week) {
  before = sheet_for(caller, id, week: week)
  expect not before.can_repeat_last_week
  expect caller.send(pressing(caller, id, week: week)) fails e and e.kind is :invalid
  expect sheet_for(caller, id, week: week) == before
}

test "it's refused unless the week just before is confirmed" {
  play(() => {
    (office, ann, rose) = rose_and_two_weeks()
    expect sheet_for(ann, rose).can_repeat_last_week
    office.send(Server.menus.copy_week(march(22), first_week))
    expect_refusal(ann, rose, week: march(22))
    expect_refusal(ann, add_excluding(office, "Ivy", []))

    set_diet(office, rose, Diet { excluded: ["beef"], salt_limit: 20 })
    expect sheet_for(ann, rose, week: first_week).status is :call_back
    expect_refusal(ann, rose)
    set_diet(office, rose, Diet { excluded: [], salt_limit: 20 })
    for (is_skipped, status) in [(true, Status.skipped), (false, Status.started)] {
      ann.send(Server.orders.set_skipped(seen(ann, rose, week: first_week), is_skipped))
      expect sheet_for(ann, rose, week: first_week).status == status
      expect_refusal(ann, rose)
    }
  })
}

test "it's refused for a week that's skipped, or has seven dinners" {
  play(() => {
    (_, ann, rose) = rose_and_two_weeks()
    ann.send(Server.orders.set_skipped(seen(ann, rose), true))
    expect_refusal(ann, rose)
    ann.send(Server.orders.set_skipped(seen(ann, rose), false))
    for day in every_day { pick_on(ann, rose, day, "Plain") }
    expect_refusal(ann, rose)
    ann.send(Server.orders.confirm(seen(ann, rose)))
    expect_refusal(ann, rose)
  })
}

type Bar = begun | too_far_off | day_with_no_dish | nothing_fits

test "it's refused for a week that can't be picked for" {
  play(() => {
    (office, _, rose) = rose_and_two_weeks()
    match each(Bar.all) {
      :begun => wait(336h)
      :day_with_no_dish => remove_dish(office, "Plain", 2)
      :nothing_fits => {
        wait(168h)  // The first week is under way, so it stays confirmed.
        set_diet(office, rose, Diet { excluded: [], salt_limit: 6.99 })
      }
      :too_far_off => {
        kill()
        move_clock(-51 * 168h)  // The first week is now just 52 weeks ahead.
        start([])
      }
    }

    caller = signed_in("admin")
    expect sheet_for(caller, rose, week: first_week).status is :confirmed
    expect_refusal(caller, rose)
  })
}

test "it's refused from an outdated screen, or once she's paused" {
  play(() => {
    (office, ann, rose) = rose_and_two_weeks()
    late = pressing(ann, rose)
    pick_on(office, rose, 1, "Plain")
    before = sheet_for(ann, rose)
    expect ann.send(late) fails e and e.code == "changed_elsewhere"
    current = pressing(ann, rose)
    set_paused(office, rose, true)
    expect ann.send(current) fails e and e.message == "That senior isn't on the list."
    set_paused(office, rose, false)
    expect sheet_for(ann, rose) == before
  })
}

test "last week's dinner isn't repeated if it's now ruled out, or too salty" {
  play(() => {
    (office, ann, rose) = rose_and_two_weeks()
    wait(168h)  // The first week is under way, so it stays confirmed.
    _ = add_group(office, "meat", "lamb", cleared: "water, leeks, cod")
    set_diet(office, rose, Diet { excluded: ["fish", "meat"], salt_limit: 8 })
    replace_dish(office, "Soup", recipe("Soup", 2.01, "leeks"))
    expect ann.send(pressing(ann, rose)).days_filled == [2, 3, 5, 6]
    expect dinners(ann, rose) == ["", "", "Plain", "Plain", "", "Plain", "Plain"]
  })
}

test "a call back's lost day is filled, but a press that fills nothing leaves it a call back" {
  play(() => {
    (office, ann, rose) = rose_and_two_weeks()
    for day in every_day {
      pick_on(ann, rose, day, if day == 0 { "Soup" } else { "Plain" })
    }

    ann.send(Server.orders.confirm(seen(ann, rose)))
    replace_dish(office, "Soup", recipe("Soup", 30))
    before = sheet_for(ann, rose)
    expect ann.send(pressing(ann, rose)).days_filled.is_empty()
    expect before.status is :call_back and sheet_for(ann, rose) == before
    replace_dish(office, "Soup", recipe("Soup", 1))
    expect sheet_for(ann, rose).status is :confirmed

    remove_dish(office, "Plain", 4)
    expect ann.send(pressing(ann, rose)).days_filled == [4]
    expect dinners(ann, rose) == ["Soup", "Plain", "Plain", "Plain", "Stew", "Plain", "Plain"]
    expect sheet_for(ann, rose).status is :started and portions(office, second_week) == 0
  })
}

test "of two volunteers who press as a third picks, just one succeeds" {
  play(() => {
    (office, ann, rose) = rose_and_two_weeks()
    (callers, press, shown) = ([copy ann, joined("bo")], pressing(ann, rose), sheet_for(ann, rose))
    pick = Server.orders.pick(seen(ann, rose), shown.days[0].offers[0])
    head_start = each(-1s, 0s, 1s)
    replies = simulate(only: [], () => tasks.map_index(3, i => {
      _ = tasks.sleep(if i == 2 { 1s + head_start } else { 1s })
      if i == 2 { office.post_call(pick) } else { callers[i].post_call(press) }
    }))

    expect replies.count(reply => reply.status() == 200) == 1
    expect replies.count(reply => reply.body.contains("changed_elsewhere")) == 2
    expect dinners(ann, rose)
      == if replies[2].status() == 200 { ["Plain", "", "", "", "", "", ""] } else { usual }
  })
}

test "a press is saved once and whole, even if the server crashes or its disk fails" {
  play(() => {
    (_, ann, rose) = rose_and_two_weeks()
    (same_call, press) = (ann.with_header("idempotency-key", "same"), pressing(ann, rose))
    _ = simulate(() => same_call.post_call(press))
    expect same_call.send(press).days_filled == every_day
    kill()
    start([])
    expect dinners(ann, rose) == usual and sheet_for(ann, rose).version.revision == 1
  })
}
