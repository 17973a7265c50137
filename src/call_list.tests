// The list of calls, on the page.
import test_tabs { css }
import server/scenarios { wait }
import ../share/food { Diet }
import ./helpers/accounts { signed_in }
import ./helpers/beginnings { set_up }
import ./helpers/calling { choose, confirm_week, fresh }
import ./helpers/senior_list { add_senior, set_diet, set_paused }
import ./main { play }
import ./orders

test "the list puts pressing calls first, and says why nothing fits" with scenarios, test_tabs {
  play(() => {
    (office, ann, edith) = set_up()
    [al, bea, cal, dot, eli, flo, _] = ["Al", "Bea", "Cal", "Dot", "Eli", "Flo", "Gus"].map(
      name => add_senior(office, name)
    ) else never
    choose(ann, edith, ["Baked ham", "Vegetable curry"])
    confirm_week(ann, al)
    confirm_week(ann, flo)
    set_diet(office, flo, Diet { excluded: ["lamb"], salt_limit: 20 })
    set_diet(office, bea, Diet { excluded: ["rice"], salt_limit: 20 })
    set_diet(office, cal, Diet { excluded: [], salt_limit: 5.89 })
    ann.send(Server.orders.set_skipped(fresh(ann, dot), true))
    set_paused(office, eli, true)

    tab = office.open_tab("/")
    expect tab.texts(css("td strong")) == ["Flo", "Edith Marsh", "Gus", "Bea", "Cal", "Al", "Dot"]
    expect tab.texts(css(".stats dt"))
      == ["Call back", "In progress", "To call", "Nothing fits", "Confirmed", "Skipping"]
    expect tab.texts(css(".stats dd")) == ["1", "1", "1", "2", "1", "1"]
    expect tab.texts(css("[aria-label='2 of 7 picked'] .picked")) == ["M", "F"]
    expect tab.is_visible("Every dish on Wednesday has an excluded ingredient.")
    expect tab.is_visible("Even the lightest week has 5.9 g of salt, and the limit is 5.89 g.")
    tab.click("Later week")
    expect tab.count(css("td .badge", text: "No menu yet")) == 7
  })
}

test "a call that wasn't finished in time shows as not confirmed" with scenarios, test_tabs {
  play(() => {
    (_, ann, edith) = set_up()
    choose(ann, edith, ["Baked ham"])
    wait(168h)
    expect ann.open_tab("/?week=2027-03-08").texts(css("td .badge")) == ["Not confirmed"]
  })
}

test "a new server tells the coordinator where to begin" with scenarios, test_tabs {
  play(() => {
    tab = signed_in("admin").open_tab("/")
    tab.click("your seniors")
    expect tab.is_visible("Add a senior")
  })
}
