// In these scenes a volunteer presses "Same as last week" on the call screen.
import test_tabs { BrowserTab, css }
import server/scenarios { kill, start, wait }
import ../../share/weeks { every_day }
import ../helpers/accounts { joined }
import ../helpers/beginnings { rose_and_two_weeks, usual }
import ../helpers/calling { choose, chosen_by_day, fresh, sheet }
import ../helpers/cooking { portions }
import ../helpers/dishes { correct, remove_dish, serve }
import ../helpers/pages { open_call }
import ../helpers/samples { march, next_week, recipe, week_after }
import ../main { play }
import ../menus
import ../orders

with scenarios

const button = "Same as last week"

const filled_all =
  "Filled Monday, Tuesday, Wednesday, Thursday, Friday, Saturday, and Sunday from last week."

fn notice(tab: BrowserTab) -> List<Text> { tab.texts(css(".repeated p")) }
fn read_back(tab: BrowserTab) -> List<Text> { tab.texts(css(".dinners strong")) }

test "one press fills her week, which the kitchen gets once it's confirmed" with test_tabs {
  play(() => {
    (office, ann, rose) = rose_and_two_weeks()
    if each(false, true) { wait(192h) }  // The first week is under way.
    tab = open_call(ann, rose, week: week_after)
    tab.click(button)
    expect notice(tab) == [filled_all] and not tab.is_visible(button)
    expect read_back(tab) == usual and tab.texts(css(".salt strong"))[0] == "7 g"
    expect tab.is_visible("In progress") and portions(office, week: week_after) == 0
    tab.click("Confirm the week")
    expect portions(office, week: week_after) == 7
  })
}

test "a press keeps the dinner that's picked, and the note" with test_tabs {
  play(() => {
    (_, ann, rose) = rose_and_two_weeks()
    tab = open_call(ann, rose, week: week_after)
    tab.click(css("[role=tab]:nth-child(2)"))
    tab.click("Pick Plain")
    tab.type("A new note", "No fish this week")
    for label in ["Save", button] { tab.click(label) }
    expect notice(tab)
      == ["Filled Monday, Wednesday, Thursday, Friday, Saturday, and Sunday from last week."]
    expect read_back(tab) == ["Soup", "Plain", "Plain", "Plain", "Stew", "Plain", "Plain"]
    expect tab.has_text(css(".note"), "No fish this week")
  })
}

const tuesday_is_open = "Tuesday is still open. Last week it was Fish pie."

test "a dish that has moved leaves its day open, and a second press saves nothing" with test_tabs {
  play(() => {
    (office, ann, rose) = rose_and_two_weeks()
    correct(office, "Soup", recipe("SOUP!", 1), week: week_after)
    remove_dish(office, "Fish pie", day: 1, week: week_after)
    serve(office, week_after, 2, "Fish pie", "cod")
    tab = open_call(ann, rose, week: week_after)
    tab.double_click(button)
    filled = "Filled Monday, Wednesday, Thursday, Friday, Saturday, and Sunday from last week."
    expect notice(tab) == [filled, tuesday_is_open] and tab.is_visible("Tuesday, Mar 16")
    expect chosen_by_day(ann, rose, week: week_after)
      == ["SOUP!", "", "Plain", "Plain", "Stew", "Plain", "Plain"]

    before = sheet(ann, rose, week: week_after)
    tab.click(css("[role=tab]:last-child"))
    tab.click(button)
    nothing = "No day was filled from last week."
    expect notice(tab) == [nothing, tuesday_is_open] and tab.is_visible("Tuesday, Mar 16")
    expect sheet(ann, rose, week: week_after) == before
    tab.click("Pick Plain")
    expect notice(tab) == [nothing] and tab.is_enabled("Confirm the week")
  })
}

test "each day that's left open is named with last week's dinner until it's picked" with test_tabs {
  play(() => {
    (office, ann, rose) = rose_and_two_weeks()
    correct(office, "Fish pie", recipe("Fish pie", 30), week: week_after)
    remove_dish(office, "Stew", day: 4, week: week_after)
    tab = open_call(ann, rose, week: week_after)
    tab.click(button)
    friday_is_open = "Friday is still open. Last week it was Stew."
    expect notice(tab)[1..] == [tuesday_is_open, friday_is_open]
    tab.click("Pick Plain")
    expect notice(tab)[1..] == [friday_is_open] and tab.is_visible("Friday, Mar 19")
  })
}

type Bar = first_skipped | first_in_progress | no_first_order | second_skipped | second_full

test "there's no button unless last week is confirmed and this one has a day to pick"
    with test_tabs {
  play(() => {
    (office, ann, rose) = rose_and_two_weeks()
    var week = week_after
    match each(Bar.all) {
      :first_skipped => ann.send(Server.orders.set_skipped(fresh(ann, rose), true))
      :first_in_progress => for is_skipped in [true, false] {
        ann.send(Server.orders.set_skipped(fresh(ann, rose), is_skipped))
      }
      :no_first_order => {
        week = march(22)
        office.send(Server.menus.copy_week(week, next_week))
      }
      :second_skipped =>
        ann.send(Server.orders.set_skipped(fresh(ann, rose, week: week_after), true))
      :second_full => for day in every_day {
        choose(ann, rose, ["Plain"], day: day, week: week_after)
      }
    }

    tab = open_call(ann, rose, week: week)
    expect tab.texts(css("h1")) == ["Rose"] and not tab.is_visible(button)
  })
}

test "after a restart, another volunteer swaps a dinner and confirms" with test_tabs {
  play(() => {
    ((office, ann, rose), bo) = (rose_and_two_weeks(), joined("bo"))
    first = open_call(ann, rose, week: week_after)
    first.click(button)
    first.close()
    kill()
    start([])
    second = open_call(bo, rose, week: week_after)
    expect read_back(second) == usual
    second.click(css("[role=tab]:nth-child(5)"))
    for label in ["Pick Plain", "Confirm the week"] { second.click(label) }
    expect chosen_by_day(bo, rose, week: week_after)
      == ["Soup", "Fish pie", "Plain", "Plain", "Plain", "Plain", "Plain"]
    expect sheet(bo, rose).status is :confirmed
    expect chosen_by_day(bo, rose) == usual
    expect portions(office) == 7 and portions(office, week: week_after) == 7
  })
}

test "a press whose reply is lost is saved once, and still says what it filled" with test_tabs {
  play(() => {
    (_, ann, rose) = rose_and_two_weeks()
    tab = open_call(ann, rose, week: week_after)
    tab.set_network(each(:lost_request(1), :lost_reply(1), :repeat(5s)))
    tab.click(button)
    wait(45s)
    expect sheet(ann, rose, week: week_after).version.revision == 1
    expect notice(tab) == [filled_all] and read_back(tab) == usual
  })
}

test "a press is refused if someone else's save came first" with test_tabs {
  play(() => {
    (office, ann, rose) = rose_and_two_weeks()
    tab = open_call(ann, rose, week: week_after)
    tab.set_network(:late_request(2s))
    tab.click(button)
    if each(true, false) {
      choose(office, rose, ["Plain"], day: 1, week: week_after)
    } else {
      office.send(Server.orders.set_skipped(fresh(office, rose), true))
    }

    before = sheet(ann, rose, week: week_after)
    wait(10s)
    expect tab.has_text(css("body"), "That wasn't saved, because")
    expect notice(tab).is_empty() and sheet(ann, rose, week: week_after) == before
  })
}
