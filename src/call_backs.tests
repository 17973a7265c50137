// What a coordinator's change, or a start, does to the weeks that are confirmed.
import server/scenarios { TestClient, kill, move_clock, start, wait }
import ../share/food { Diet, Grams }
import ./helpers/beginnings { set_up }
import ./helpers/calling { choose, chosen, confirm_week, fresh, sheet }
import ./helpers/dishes { correct, remove_dish }
import ./helpers/samples { next_week, plain_week, recipe }
import ./helpers/senior_list { add_senior, set_diet, set_paused }
import ./kitchen
import ./main { play }
import ./orders

with scenarios

test "a new exclusion takes back only the dinner that has it" {
  play(() => {
    (office, ann, edith) = set_up()
    confirm_week(ann, edith)
    set_diet(office, edith, Diet { excluded: ["egg"], salt_limit: 9 })
    expect sheet(ann, edith).status is :call_back
    expect chosen(ann, edith).size == 6 and not chosen(ann, edith).has("Cheese omelette")
    expect ann.send(Server.orders.confirm(fresh(ann, edith))) fails e and e.kind is :invalid
    choose(ann, edith, ["Beef stew"])
    ann.send(Server.orders.confirm(fresh(ann, edith)))
    expect sheet(ann, edith).status is :confirmed
  })
}

test "a lower limit takes back the dinners that save the most salt, and no more" {
  play(() => {
    (office, ann, edith) = set_up()
    confirm_week(ann, edith, ["Beef stew", "Macaroni cheese"])  // 8.4 g
    set_diet(office, edith, Diet { ..samples.edith().diet, salt_limit: 8.40 })
    expect sheet(ann, edith).status is :confirmed
    set_diet(office, edith, Diet { ..samples.edith().diet, salt_limit: 7.50 })
    expect sheet(ann, edith).status is :call_back
    expect chosen(ann, edith).size == 6 and chosen(ann, edith).has("Beef stew")
    set_diet(office, edith, Diet { ..samples.edith().diet, salt_limit: 7.49 })
    expect chosen(ann, edith).size == 5
  })
}

test "a mistyped dish costs nobody a call once it's put right" {
  play(() => {
    (office, ann, edith) = set_up()
    confirm_week(ann, edith)
    correct(office, "Mushroom risotto", recipe("Mushroom risotto", 10))
    expect sheet(ann, edith).status is :nothing_fits
    correct(office, "Mushroom risotto", recipe("Mushroom risotto", 1))
    expect sheet(ann, edith).status is :confirmed and chosen(ann, edith).size == 7
  })
}

test "removing a dish unconfirms only a week that has it" {
  play(() => {
    (office, ann, edith) = set_up()
    confirm_week(ann, edith)
    remove_dish(office, "Beef stew")
    expect sheet(ann, edith).status is :confirmed
    remove_dish(office, "Lentil soup")
    expect sheet(ann, edith).status is :call_back and chosen(ann, edith).size == 6
  })
}

test "a week isn't confirmed with a dinner that was corrected after she heard it" {
  play(() => {
    (office, ann, edith) = set_up()
    choose(ann, edith, plain_week)
    read_back = fresh(ann, edith)
    correct(office, "Lentil soup", recipe("Lentil soup", 1, "lentils, bacon"))
    expect ann.send(Server.orders.confirm(read_back)) fails e and e.code == "changed_elsewhere"
    expect sheet(ann, edith).status is not :confirmed
  })
}

test "a paused senior's week can't be changed, even by a coordinator" {
  play(() => {
    (office, ann, edith) = set_up()
    confirm_week(ann, edith)
    seen = fresh(ann, edith)
    set_paused(office, edith, true)
    for caller in [copy office, copy ann] {
      expect caller.send(Server.orders.confirm(seen)) fails e and e.kind is :not_found
    }

    set_paused(office, edith, false)
    expect sheet(ann, edith).status is :confirmed
  })
}

test "a week that has begun stays as it was ordered" {
  play(() => {
    (office, ann, edith) = set_up()
    confirm_week(ann, edith)
    wait(168h)
    set_diet(office, edith, Diet { excluded: ["rice"], salt_limit: 1 })
    expect sheet(ann, edith).status is :confirmed and chosen(ann, edith).size == 7
  })
}

// ## Starting on saved data

// An earlier release may have confirmed a week that this one wouldn't. This saves one like it, by
// changing her diet while the clock says that the week has begun.
fn restart_with_diet(office: TestClient, id: Str, diet: Diet) {
  move_clock(168h)
  set_diet(office, id, diet)
  kill()
  move_clock(-168h)
  start([])
}

test "a week that was confirmed before her exclusion caught a dinner becomes a call back" {
  play(() => {
    (office, ann, edith) = set_up()
    confirm_week(ann, edith)
    restart_with_diet(office, edith, Diet { excluded: ["eggs."], salt_limit: 9 })
    expect sheet(ann, edith).is_open and sheet(ann, edith).status is :call_back
    expect chosen(ann, edith).size == 6 and not chosen(ann, edith).has("Cheese omelette")
    expect office.send(Server.kitchen.sheet(next_week)).totals.all(total => total.portions == 0)
  })
}

test "after a start, a week is counted just if it fits, and one that fits isn't touched" {
  (excluded, has_it) = each(("lentil", true), ("green beans", true), ("beef", false))
  (salt_limit, is_over) = each((Grams(6.99), true), (Grams(7), false))
  play(() => {
    (office, ann, edith) = set_up()
    al = add_senior(office, "Al")
    for id in [copy edith, copy al] { confirm_week(ann, id) }
    untouched = sheet(ann, al)
    restart_with_diet(office, edith, Diet { excluded: [excluded], salt_limit })
    counted = office.send(Server.kitchen.sheet(next_week)).deliveries.map(it => it.senior_id)
    expect counted.has(edith) == not (has_it or is_over)
    expect counted.has(al) and sheet(ann, al) == untouched
  })
}
