// What a call saves. These scenes call the server directly, as anyone could.
import tasks
import time { Date }
import server/scenarios { anonymous, kill, move_clock, start, wait }
import ../share/food { Diet, Recipe }
import ../share/weeks { Week }
import ./helpers/accounts { joined, signed_in }
import ./helpers/beginnings { set_up }
import ./helpers/calling { choose, chosen, confirm_week, fresh, picking, sheet }
import ./helpers/dishes { dish_named }
import ./helpers/samples { plain_week }
import ./helpers/senior_list { set_diet }
import ./main { play }

with scenarios

test "a dish that isn't offered can't be picked, even with a forged recipe" {
  play(() => {
    (office, ann, edith) = set_up()
    (pie, hash) = (dish_named(office, "Fish pie"), dish_named(office, "Corned beef hash"))
    unsalted = Dish { ..hash, recipe: Recipe { ..hash.recipe, salt: 0 } }
    moved = Dish { ..dish_named(office, "Lentil soup"), day: 3 }
    for dish in [pie, hash, unsalted, moved] {
      expect ann.send(Server.orders.pick(fresh(ann, edith), dish)) fails e
        and e.message.contains("isn't on offer")
    }

    expect anonymous().send(picking(ann, edith, "Lentil soup")) fails e and e.kind is :signed_out
    expect chosen(ann, edith).is_empty()
  })
}

test "a week is confirmed only with seven dinners, and a swap leaves it confirmed" {
  play(() => {
    (_, ann, edith) = set_up()
    choose(ann, edith, plain_week[..6])
    expect ann.send(Server.orders.confirm(fresh(ann, edith))) fails e
      and e.message == "Pick a dinner for all seven days first."
    choose(ann, edith, ["Roast chicken"])
    expect sheet(ann, edith).status is not :confirmed
    ann.send(Server.orders.confirm(fresh(ann, edith)))
    choose(ann, edith, ["Baked ham"])
    expect sheet(ann, edith).status is :confirmed and chosen(ann, edith)[0] == "Baked ham"
  })
}

test "every kind of save from an outdated screen is refused" {
  play(() => {
    ((_, ann, edith), bo) = (set_up(), joined("bo"))
    choose(ann, edith, plain_week)
    (outdated, late_pick) = (fresh(bo, edith), picking(bo, edith, "Beef stew"))

    // The week ends up with the same dinners that Bo saw.
    choose(ann, edith, ["Baked ham", "Lentil soup"])
    before = sheet(ann, edith)
    saves = [
      late_pick,
      Server.orders.confirm(outdated),
      Server.orders.set_skipped(outdated, true),
      Server.orders.leave_note(outdated, "No answer"),
    ]
    for late in saves {
      expect bo.send(late) fails e and e.code == "changed_elsewhere"
    }

    expect sheet(ann, edith) == before
  })
}

test "of three volunteers who save at once, just one succeeds" {
  play(() => {
    (office, ann, edith) = set_up()
    callers = [office, copy ann, joined("bo")]
    names: [Str] = ["Baked ham", "Sausage and mash", "Macaroni cheese"]
    picks = names.map(name => picking(ann, edith, name))
    replies = simulate(only: [], () => tasks.map_index(3, i => callers[i].post_call(picks[i])))
    expect replies.count(reply => reply.status() == 200) == 1
    winner = replies.find_where(reply => reply.status() == 200) else never
    expect chosen(ann, edith) == [names[winner]]
  })
}

test "a pick is saved once, even if the server crashes or its disk fails" {
  play(() => {
    (_, ann, edith) = set_up()
    (same_call, ham) = (ann.with_header("idempotency-key", "ham"), picking(ann, edith, "Baked ham"))
    _ = simulate(() => same_call.post_call(ham))
    same_call.send(ham)
    kill()
    start([])
    expect chosen(ann, edith) == ["Baked ham"] and sheet(ann, edith).version.revision == 1
  })
}

test "nothing is saved once the week has begun" {
  play(() => {
    (_, ann, edith) = set_up()
    choose(ann, edith, plain_week)
    (seen, ham) = (fresh(ann, edith), picking(ann, edith, "Baked ham"))
    wait(160h)
    for late in [
      ham,
      Server.orders.confirm(seen),
      Server.orders.set_skipped(seen, true),
      Server.orders.leave_note(seen, "Late"),
    ] {
      expect ann.send(late) fails e and e.message.contains("orders are closed")
    }
  })
}

test "a call saves for up to 52 weeks after this week's Monday" {
  play(() => {
    kill()
    move_clock(-52 * 24h)  // It's Friday, January 8, 2027.
    start([])
    (_, ann, edith) = set_up()
    for (today, day, is_accepted) in [(8, 3, true), (8, 10, false), (11, 10, true)] {
      if today == 11 { wait(72h) }
      week: Week = Date { year: 2028, month: 1, day }
      replies = [
        ann.post_call(Server.orders.leave_note(fresh(ann, edith, week: week), "No answer")),
        ann.post_call(Server.orders.set_skipped(fresh(ann, edith, week: week), true)),
      ]
      expect replies.all(reply => reply.status() == if is_accepted { 200 } else { 400 })
      expect is_accepted or replies.all(reply => reply.body.contains("more than 52 weeks"))
      expect fresh(ann, edith, week: week).value.revision == if is_accepted { 2 } else { 0 }
    }
  })
}

test "a week that's already saved further ahead stays, and is still reviewed" {
  play(() => {
    (_, ann, edith) = set_up()
    confirm_week(ann, edith)
    (before, ham) = (sheet(ann, edith), picking(ann, edith, "Baked ham"))
    kill()
    move_clock(-52 * 168h)
    start([])
    office = signed_in("admin")
    for early in [ham, Server.orders.confirm(fresh(office, edith))] {
      expect office.send(early) fails e and e.message.contains("more than 52 weeks")
    }

    expect sheet(office, edith) == before
    set_diet(office, edith, Diet { excluded: ["lamb"], salt_limit: 9 })
    expect sheet(office, edith).status is :call_back
  })
}
