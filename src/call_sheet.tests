// These scenes make calls through the page.
import test_tabs { BrowserTab, css }
import server/scenarios { becomes_true, kill, start, wait }
import ../share/food { Diet }
import ./helpers/accounts { joined }
import ./helpers/beginnings { set_up }
import ./helpers/calling { choose, chosen, confirm_week, sheet }
import ./helpers/pages { open_call }
import ./helpers/samples { plain_week }
import ./helpers/senior_list { set_diet }
import ./main { play }

with scenarios

fn offers_shown(tab: BrowserTab) -> List<Text> { tab.texts(css(".offer strong")) }
fn says(tab: BrowserTab, words: Str) -> Bool { tab.has_text(css("body"), words) }

test "a volunteer picks seven dinners from those that still fit, and confirms" with test_tabs {
  play(() => {
    tab = set_up().1.open_tab("/")
    tab.click("Call Edith Marsh")
    expect tab.is_visible("“On Monday we have Lentil soup or Baked ham. Which would you like?”")
    tab.click("1 dish isn't offered")
    expect tab.texts(css(".withheld")) == ["Fish pie has white fish."]
    tab.click("Pick Baked ham")

    expect offers_shown(tab) == ["Cheese omelette", "Beef stew"]
    tab.click("1 dish isn't offered")
    expect tab.is_visible("Sausage and mash would put the week 0.1 g over the salt limit.")
    tab.click("Pick Beef stew")
    for name in plain_week[2..] {
      expect offers_shown(tab) == [name]
      tab.click("Pick {name}")
    }

    expect tab.texts(css(".dinners strong"))[..3] == ["Baked ham", "Beef stew", "Mushroom risotto"]
    expect tab.texts(css(".dinners .number"))
      == ["2.5 g", "1.5 g", "1 g", "1 g", "1 g", "1 g", "1 g"]
    tab.click("Confirm the week")
    expect tab.texts(css("td .badge")) == ["Confirmed"]
  })
}

test "another volunteer resumes a call where it stopped, even after a restart" with test_tabs {
  play(() => {
    ((_, ann, _), bo) = (set_up(), joined("bo"))
    first = ann.open_tab("/")
    for button in ["Call Edith Marsh", "Pick Baked ham", "Pick Beef stew"] { first.click(button) }
    first.close()
    kill()
    start([])
    second = bo.open_tab("/")
    second.click("Resume Edith Marsh")
    expect second.is_visible("Wednesday, Mar 10") and offers_shown(second) == ["Mushroom risotto"]
    expect second.texts(css("[role=tab] small"))[..3] == ["Baked ham", "Beef stew", "Not picked"]
  })
}

test "a pick is refused if someone else's came first, whether or not it has shown" with test_tabs {
  play(() => {
    (_, ann, edith) = set_up()
    tab = open_call(joined("bo"), edith)
    if each(true, false) {
      tab.set_network(:late_request(2s))
      tab.click("Pick Lentil soup")
      choose(ann, edith, ["Baked ham"])
    } else {
      choose(ann, edith, ["Baked ham"])
      wait(3s)
      tab.click("Pick Lentil soup")
    }

    expect becomes_true(10s, () => says(tab, "That wasn't saved, because someone else has changed"))
    expect chosen(ann, edith) == ["Baked ham"]
    tab.set_network(:ok)
    wait(5s)
    tab.click("Pick Lentil soup")
    expect chosen(ann, edith) == ["Lentil soup"] and not says(tab, "wasn't saved")
  })
}

test "a pick whose reply is lost is saved once, and the call moves on" with test_tabs {
  play(() => {
    (_, ann, edith) = set_up()
    tab = open_call(ann, edith)
    tab.set_network(each(:lost_request(1), :lost_reply(1), :repeat(5s)))
    tab.click("Pick Baked ham")
    wait(45s)
    expect sheet(ann, edith).version.revision == 1
    expect tab.is_visible("Tuesday, Mar 9") and not says(tab, "wasn't saved")
  })
}

test "a double click picks for one day only" with test_tabs {
  play(() => {
    (_, ann, edith) = set_up()
    open_call(ann, edith).double_click(css(".offer:first-of-type"))
    expect chosen(ann, edith) == ["Lentil soup"]
  })
}

test "a call back opens at the day that has to change, or says that nothing fits" with test_tabs {
  play(() => {
    (office, ann, edith) = set_up()
    confirm_week(ann, edith)
    set_diet(office, edith, Diet { excluded: ["lamb"], salt_limit: 9 })
    tab = open_call(ann, edith)
    expect says(tab, "The earlier pick for Thursday no longer fits")
      and offers_shown(tab) == ["Macaroni cheese"]
    set_diet(office, edith, Diet { excluded: ["lamb", "milk"], salt_limit: 9 })
    expect becomes_true(5s, () => says(tab, "Every dish on Thursday has an excluded ingredient."))
    expect offers_shown(tab).is_empty()
  })
}

test "a week that has begun can be read, but offers nothing" with test_tabs {
  play(() => {
    (_, ann, edith) = set_up()
    confirm_week(ann, edith)
    wait(168h)
    tab = open_call(ann, edith)
    expect says(tab, "Orders for this week are closed") and offers_shown(tab).is_empty()
    expect tab.texts(css(".dinners strong")) == plain_week.map(name => Text(name))
  })
}

test "the meter shows the salt that's picked, kept for later and spare" with test_tabs {
  play(() => {
    (_, ann, edith) = set_up()
    tab = open_call(ann, edith)
    expect tab.texts(css(".chips .badge")) == ["Fish", "peanuts"] and says(tab, "Let it ring")
    expect tab.texts(css(".salt strong")) == ["0 g", "7 g", "2 g"]
    tab.click("Pick Baked ham")
    expect tab.texts(css(".salt strong")) == ["2.5 g", "6 g", "0.5 g"]
    expect (tab.attribute(css(".meter .picked"), "style") else "").contains("27%")
    expect (tab.attribute(css(".meter .reserved"), "style") else "").contains("66%")
  })
}

test "a volunteer leaves a note, skips the week and takes that back" with test_tabs {
  play(() => {
    (_, ann, edith) = set_up()
    confirm_week(ann, edith)
    tab = open_call(ann, edith)
    tab.type("A new note", "At her daughter's")
    for button in ["Save", "No dinners this week…", "Skip it", "All calls"] { tab.click(button) }
    expect tab.is_visible("“At her daughter's”") and tab.texts(css("td .badge")) == ["Skipping"]
    for button in ["Open Edith Marsh", "Pick dinners after all", "Clear"] { tab.click(button) }
    expect sheet(ann, edith).status is :started and sheet(ann, edith).note == ""
    expect tab.is_enabled("Confirm the week")
  })
}

test "going back to a day marks her pick, and swapping it frees salt for others" with test_tabs {
  play(() => {
    (_, ann, edith) = set_up()
    choose(ann, edith, ["Baked ham"])
    tab = open_call(ann, edith)
    tab.click(css("[role=tab]:last-child"))
    expect tab.is_visible("6 days still need a dinner.") and tab.is_disabled("Confirm the week")
    tab.click(css("[role=tab]:first-child"))
    expect tab.texts(css(".offer[aria-pressed=true] strong")) == ["Baked ham"]
    expect tab.texts(css(".offer .badge")) == ["1 g salt", "2.5 g salt"]
    expect tab.is_visible("ham, potatoes, parsley, milk")
    tab.click("Pick Lentil soup")
    expect offers_shown(tab) == ["Cheese omelette", "Beef stew", "Sausage and mash"]
  })
}
