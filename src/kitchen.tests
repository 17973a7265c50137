// The kitchen's sheet. scenes/kitchen_*.tests have more on its warnings and its printing.
import tasks
import test_tabs { css }
import server/scenarios { becomes_true, wait }
import ../share/food { Diet }
import ../share/senior { Profile }
import ./helpers/accounts { joined }
import ./helpers/beginnings { set_up }
import ./helpers/calling { choose, confirm_week, fresh }
import ./helpers/dishes { correct }
import ./helpers/samples { next_week, plain_week, recipe, walter }
import ./helpers/senior_list { add_senior, set_diet, set_paused }
import ./main { play }
import ./orders
import ./seniors

with scenarios

test "the totals count the confirmed weeks, and no others" with test_tabs {
  play(() => {
    (office, ann, edith) = set_up()
    [al, bea, cal, dot, eli, flo] =
      ["Al", "Bea", "Cal", "Dot", "Eli", "Flo"].map(name => add_senior(office, name)) else never
    confirm_week(ann, edith, ["Baked ham"])
    confirm_week(ann, al, ["Baked ham", "Nut roast"])
    confirm_week(ann, bea, ["Fish pie"])
    choose(ann, cal, plain_week)
    for id in [copy dot, copy eli, copy flo] { confirm_week(ann, id) }
    ann.send(Server.orders.set_skipped(fresh(ann, dot), true))
    set_paused(office, eli, true)
    set_diet(office, flo, Diet { excluded: ["lamb"], salt_limit: 20 })

    tab = office.open_tab("/kitchen")
    expect tab.texts(css(".stats dd")) == ["3", "21", "2"]
    expect tab.texts(css("[aria-label=Monday] .total span"))
      == ["Lentil soup", "Baked ham", "Fish pie"]
    expect tab.texts(css(".total strong")).join(" ") == "0 2 1 3 0 0 3 0 3 0 3 0 3 0 2 1"
    expect (tab.attribute(css("[aria-label=Sunday] .total:last-child .bar div"), "style")
      else "").contains("33%")
    expect tab.texts(css(".uncounted a")) == ["Cal", "Flo"]

    tab.click("Who gets what")
    expect tab.texts(css("td strong")) == ["Al", "Bea", "Edith Marsh"]
    dinners = tab.texts(css(".dinner"))
    expect dinners[0] == "Baked ham" and dinners[6..8] == ["Nut roast", "Fish pie"]
    tab.click("Later week")
    expect tab.texts(css(".stats dd")) == ["0", "0", "6"]
  })
}

test "two volunteers confirm the same week at once, and she's counted once" with test_tabs {
  play(() => {
    (office, ann, edith) = set_up()
    choose(ann, edith, plain_week)
    (callers, confirming) = ([copy ann, joined("bo")], Server.orders.confirm(fresh(ann, edith)))
    replies = tasks.map_index(2, i => callers[i].post_call(confirming))
    expect replies.count(reply => reply.status() == 200) == 1

    // Confirming again from a fresh screen, or swapping a dinner, adds nothing either.
    tab = office.open_tab("/kitchen")
    confirm_week(callers[1], edith, ["Baked ham"])
    expect becomes_true(5s, () => tab.texts(css("[aria-label=Monday] strong")) == ["0", "1", "0"])
    expect tab.texts(css(".stats dd")) == ["1", "7", "0"]
  })
}

test "once the week has begun, the kitchen is warned of what has changed" with test_tabs {
  play(() => {
    (office, ann, edith) = set_up()
    al = add_senior(office, "Al")
    for id in [copy edith, copy al] { confirm_week(ann, id) }
    wait(216h)  // It's Wednesday, so Tuesday's eggs have been sent.
    expect office.send(Server.kitchen.week_with_warnings()) is none
    set_diet(office, edith, Diet { excluded: ["eggs"], salt_limit: 9 })
    correct(office, "Mushroom risotto", recipe("Mushroom risotto", 3.25, "rice, egg yolk"))
    set_paused(office, al, true)

    tab = office.open_tab("/seniors")
    tab.click("See what to tell the kitchen")
    expect tab.texts(css(".stats dd")) == ["2", "14", "0"]
    expect tab.texts(css("p.alert")) == [
      "If Tuesday's Cheese omelette was sent, phone Edith Marsh and ask them not to eat it. It has eggs.",
      "Don't send Wednesday's Mushroom risotto to Edith Marsh. It has egg yolk.",
      "Edith Marsh's week is now 0.25 g over their salt limit.",
      "Al has been paused. Don't send their remaining dinners.",
    ]
  })
}

test "the packing list tells two seniors of the same name apart" with test_tabs {
  play(() => {
    (office, ann, edith) = set_up()
    namesake = office.send(Server.seniors.add(Profile { ..walter(), name: "Edith Marsh" }))
    confirm_week(ann, edith)
    confirm_week(ann, namesake, ["Chicken satay"])
    tab = office.open_tab("/kitchen?part=packing")
    expect tab.texts(css("td strong")) == ["Edith Marsh (555-0101)", "Edith Marsh (555-0102)"]
    dinners = tab.texts(css(".dinner"))
    expect dinners[2] == "Mushroom risotto" and dinners[9] == "Chicken satay"
  })
}

test "wherever the sheet names a senior, that name is hers alone" {
  (name, her_week) = (each("Edith Marsh", "édith  marsh."), each("confirmed", "missed", "paused"))
  play(() => {
    (office, ann, edith) = set_up()
    (namesake, al) = (add_senior(office, name), add_senior(office, "Al"))
    for id in [copy edith, al] { confirm_week(ann, id) }
    if her_week == "confirmed" { confirm_week(ann, namesake) }
    if her_week == "paused" { set_paused(office, namesake, true) }
    wait(168h)
    set_diet(office, edith, Diet { excluded: ["eggs"], salt_limit: 6 })

    shown = office.send(Server.kitchen.sheet(next_week))
    names = shown.deliveries.map(it => it.name) + shown.uncounted.map(it => it.name)
    expected: List<Text> = ["Edith Marsh (555-0101)", "Al", "{name} (555-0102)"]
    expect names.sorted() == expected[..if her_week == "paused" { 2 } else { 3 }].sorted()
    expect shown.warnings.count(warning => warning.contains("Edith Marsh (555-0101)")) == 2
  })
}

test "a volunteer can't see the kitchen's sheet" with test_tabs {
  play(() => {
    ann = joined("ann")
    expect not ann.open_tab("/").is_visible("Kitchen")
    expect ann.send(Server.kitchen.sheet(none)) fails e and e.kind is :forbidden
  })
}
