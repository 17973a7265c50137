// In these scenes a week begins while someone has picks that aren't confirmed.
import test_tabs { BrowserTab, css }
import server/scenarios { wait }
import ../../share/food { Diet }
import ../helpers/beginnings { plain_menu_with }
import ../helpers/calling { choose, confirm_others_on, fresh }
import ../helpers/dishes { remove_dish }
import ../helpers/samples { march, next_week }
import ../helpers/senior_list { add_senior, set_diet, set_paused }
import ../kitchen
import ../main { play }
import ../orders

with scenarios

fn warning_for(name: Str) -> Text {
  "{name}'s week isn't confirmed, so no dinners are coming. Please phone them."
}

fn alerts(tab: BrowserTab) -> List<Text> { tab.texts(css("p.alert.danger")) }

const until_sunday_evening = 156h

test "the sheet warns of a missed call back and an unfinished call, until the week is over"
    with test_tabs {
  set_time_limit(120s)
  play(() => {
    office = plain_menu_with([(4, "Stew", "beef")])
    [_, bea, cy, rose] =
      ["Al", "Bea", "Cy", "Rose"].map(name => add_senior(office, name)) else never
    confirm_others_on(office, rose, [4])
    for id in [copy bea, copy cy] { choose(office, id, ["Plain"], day: 0) }
    office.send(Server.orders.set_skipped(fresh(office, cy), true))
    wait(until_sunday_evening)
    remove_dish(office, "Stew")
    wait(12h)

    tab = office.open_tab("/kitchen?week={next_week}")
    expect tab.texts(css(".stats dd")) == ["0", "0", "3"]
    expect alerts(tab) == [warning_for("Bea"), warning_for("Rose")]
    for screen in ["/kitchen?week={march(15)}", "/seniors", "/menu", "/groups"] {
      tab.visit(screen)
      expect alerts(tab)
        == ["Someone picked dinners for this week, but none are coming. See who to phone"]
      tab.click("See who to phone")
      expect alerts(tab) == [warning_for("Bea"), warning_for("Rose")]
    }

    for is_over in [false, true] {
      if is_over { wait(168h) }
      tab.visit("/kitchen?week={next_week}")
      expect alerts(tab).is_empty() == is_over
      expect tab.texts(css(".uncounted a")) == ["Al", "Bea", "Rose"]
      expect tab.texts(css(".uncounted .badge")) == ["No order", "Not confirmed", "Not confirmed"]
      tab.visit("/?week={next_week}")
      expect tab.texts(css("td strong")) == ["Bea", "Rose", "Al", "Cy"]
      expect tab.texts(css("td .badge"))
        == ["Not confirmed", "Not confirmed", "No order", "Skipping"]
      tab.click("Open Rose")
      expect tab.texts(css("hgroup .badge")) == ["Not confirmed"]
    }
  })
}

test "someone who was paused over Sunday midnight is warned of once she's resumed" with test_tabs {
  play(() => {
    office = plain_menu_with([])
    rose = add_senior(office, "Rose")
    confirm_others_on(office, rose, [])
    wait(until_sunday_evening)
    set_paused(office, rose, true)
    wait(12h)
    tab = office.open_tab("/kitchen?week={next_week}")
    expect alerts(tab).is_empty()
    set_paused(office, rose, false)
    wait(5s)
    expect alerts(tab) == [warning_for("Rose")]
    expect tab.texts(css(".uncounted .badge")) == ["Not confirmed"]
    expect tab.texts(css(".stats dd")) == ["0", "0", "1"]
  })
}

test "a dinner that mustn't go is warned of first, and the screens point to both kinds"
    with test_tabs {
  play(() => {
    office = plain_menu_with([(4, "Stew", "beef")])
    (bea, rose) = (add_senior(office, "Bea"), add_senior(office, "Rose"))
    choose(office, bea, ["Plain"], day: 0)
    confirm_others_on(office, rose, [4])
    expect office.send(Server.kitchen.sheet(next_week)).warnings.is_empty()
    wait(168h)
    set_diet(office, rose, Diet { excluded: ["beef"], salt_limit: 20 })
    tab = office.open_tab("/kitchen")
    expect tab.texts(css("p.alert a")) == ["See what to tell the kitchen", "See who to phone"]
    tab.click("See who to phone")
    expect alerts(tab) == ["Don't send Friday's Stew to Rose. It has beef.", warning_for("Bea")]
  })
}

test "a namesake is warned of by her phone, until she's paused" with test_tabs {
  play(() => {
    office = plain_menu_with([])
    first = add_senior(office, "Mary Smith", phone: "555-0101")
    choose(office, first, ["Plain"], day: 0)
    confirm_others_on(office, add_senior(office, "Mary Smith", phone: "555-0102"), [])
    wait(216h)
    expect office.send(Server.kitchen.sheet(next_week)).warnings
      == [warning_for("Mary Smith (555-0101)")]
    expect alerts(office.open_tab("/seniors")).size == 1
    set_paused(office, first, true)
    expect office.send(Server.kitchen.sheet(next_week)).warnings.is_empty()
    expect alerts(office.open_tab("/seniors")).is_empty()
  })
}
