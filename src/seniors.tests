// Adding, editing and pausing seniors, and what their form says of each exclusion.
import test_tabs { css }
import server/scenarios
import ../share/weeks { every_day }
import ./helpers/accounts { joined, signed_in }
import ./helpers/beginnings { enter_menu }
import ./helpers/earlier_release { EarlierState, play_on }
import ./helpers/samples { edith, march, next_week, recipe, sample_menu, walter }
import ./main { play }
import ./menus

test "a coordinator adds a senior, and is told of a limit in milligrams" with scenarios, test_tabs {
  play(() => {
    tab = signed_in("admin").open_tab("/seniors")
    tab.click("Add a senior")
    tab.type("Name", "Edith Marsh")
    tab.type("Phone", "555-0101")
    tab.type("Excluded ingredients", "fish, peanuts,")
    tab.type("Weekly salt limit, in grams", "9500")
    tab.click("Save")
    expect tab.is_visible("Enter the week's limit in grams, above 0 and up to 200.")
    tab.type("Weekly salt limit, in grams", "9.5")
    for button in ["Save", "Save anyway"] { tab.click(button) }
    expect tab.texts(css("td .badge")) == ["fish", "peanuts"]
    expect tab.is_visible("Edith Marsh") and tab.is_visible("555-0101") and tab.is_visible("9.5 g")
  })
}

test "nobody is listed twice, though a couple can share a phone" with scenarios {
  play(() => {
    office = signed_in("admin")
    _ = office.send(Server.seniors.add(edith()))
    again = Profile { ..edith(), name: " edith MARSH", phone: "555 0101" }
    expect office.send(Server.seniors.add(again)) fails e
      and e.message.contains("already on the list")
    _ = office.send(Server.seniors.add(Profile { ..walter(), phone: edith().phone }))
    expect office.send(Server.seniors.list()).size == 2
  })
}

test "a curly apostrophe doesn't make her a second senior" with scenarios {
  play(() => {
    office = signed_in("admin")
    _ = office.send(Server.seniors.add(Profile { ..edith(), name: "Mary O'Neil" }))
    expect office.send(Server.seniors.add(Profile { ..edith(), name: "Mary O’Neil" })) fails e
      and e.message.contains("already on the list")
  })
}

test "someone whom an earlier release listed twice can still be given an exclusion" {
  var everyone = Map<Text, Senior>()
  everyone["first"] = Senior { profile: walter() }
  everyone["second"] = Senior { profile: Profile { ..walter(), name: "Walter  Okafor" } }
  check_not_listed(everyone, "first", Profile { ..walter(), diet: edith().diet })
}

test "the screen names a joined exclusion from an earlier release, until it's put right"
    with scenarios, test_tabs {
  var rose = Senior { profile: Profile { ..walter(), name: "Rose" } }, rows = EarlierState {}
  rose.profile.diet.excluded = ["fish", "eggs/milk"]
  rows.seniors.put("rose", Private(charity, rose))
  rows.seniors.put("edith", Private(charity, Senior { profile: edith() }))
  rows.menus.put(next_week, sample_menu())
  play_on(rows, () => {
    tab = signed_in("admin").open_tab("/seniors")
    expect tab.texts(css("p.alert")) == [
      "Please edit Rose. “eggs/milk” would be read as one long name. Enter each food by itself, with no marks or notes.",
    ]
    tab.click("Edit Rose")
    tab.click("Remove: eggs/milk")
    tab.type("Excluded ingredients", "eggs, milk,")
    tab.click("Save")
    expect tab.texts(css("td .badge")) == ["Fish", "peanuts", "fish", "eggs", "milk"]
    expect tab.count(css("p.alert")) == 0
  })
}

test "a volunteer can't list or add seniors" with scenarios {
  play(() => {
    ann = joined("ann")
    expect ann.send(Server.seniors.list()) fails e and e.kind is :forbidden
    expect ann.send(Server.seniors.add(edith())) fails e and e.kind is :forbidden
  })
}

test "a coordinator edits, pauses and resumes a senior" with scenarios, test_tabs {
  play(() => {
    office = signed_in("admin")
    _ = office.send(Server.seniors.add(edith()))
    tab = office.open_tab("/seniors")
    tab.click("Edit Edith Marsh")
    tab.type("Excluded ingredients", "eggs")  // It counts even with no comma after it.
    for button in ["Save", "Save anyway"] { tab.click(button) }
    expect tab.texts(css("td .badge")) == ["Fish", "peanuts", "eggs"]
    tab.click("Pause Edith Marsh")
    tab.click("Pause dinners")
    expect tab.is_visible("Paused")
    tab.click("Resume Edith Marsh")
    expect not tab.is_visible("Paused")
  })
}

test "an outdated form can't erase an exclusion that was added since" with scenarios {
  play(() => {
    office = signed_in("admin")
    id = office.send(Server.seniors.add(walter()))
    stricter = Profile { ..walter(), diet: edith().diet }
    _ = office.send(Server.seniors.update(id, Edit.of(walter(), stricter)))
    late = Edit.of(walter(), Profile { ..walter(), phone: "555-0199" })
    expect office.send(Server.seniors.update(id, late)) fails e and e.code == "changed_elsewhere"
    expect office.send(Server.seniors.list())[0].profile == stricter
  })
}

test "the form shows what each exclusion rules out, and warns of a typo" with scenarios, test_tabs {
  play(() => {
    office = signed_in("admin")
    enter_menu(office)
    tab = office.open_tab("/seniors")
    tab.click("Add a senior")
    tab.type("Excluded ingredients", "nuts, celary,")
    expect tab.is_visible("“nuts” rules out Peanut butter, peanuts, walnuts, Nut roast.")
    expect tab.has_text(css("small.warning"), "“celary” matches nothing")
  })
}

test "the form finds a food in a dish whose name another day's has" with scenarios, test_tabs {
  play(() => {
    office = signed_in("admin")
    office.send(Server.menus.add_dish(next_week, 0, recipe("Soup", 1, "leeks")))
    office.send(Server.menus.add_dish(next_week, 1, recipe("Soup", 1, "celery")))
    tab = office.open_tab("/seniors")
    tab.click("Add a senior")
    tab.type("Excluded ingredients", "celery,")
    expect tab.is_visible("“celery” rules out celery.")
  })
}

test "the form looks at every dish, whatever its name, day or week" with scenarios, test_tabs {
  play(() => {
    office = signed_in("admin")
    var served = List<Text>()
    for week in [march(8), march(15)] {
      for day in every_day {
        for name in ["Soup", "Pie"] {
          food = "herb {10 + served.size}"
          office.send(Server.menus.add_dish(week, day, recipe(name, 1, "{food}, herb 10")))
          served.push(food)
        }
      }
    }

    tab = office.open_tab("/seniors")
    tab.click("Add a senior")
    tab.type("Excluded ingredients", "herbs,")
    expect tab.is_visible("“herbs” rules out {served.join(", ")}.")
  })
}

test "the form warns of a typo that has no comma after it" with scenarios, test_tabs {
  play(() => {
    office = signed_in("admin")
    enter_menu(office)
    _ = office.send(Server.seniors.add(edith()))
    tab = office.open_tab("/seniors")
    tab.click("Edit Edith Marsh")
    tab.type("Excluded ingredients", "celary")
    expect tab.texts(css("small.warning")).any(line => line.starts_with("“celary” matches nothing"))
  })
}

test "before Save is pressed, the form has a line on each exclusion that it saves"
    with scenarios, test_tabs {
  (entered, is_pasted) =
    (each("celary", "eggs, celary ", "eggs; celary;", "eggs, eggs"), each(false, true))
  play(() => {
    office = signed_in("admin")
    _ = office.send(Server.seniors.add(walter()))
    tab = office.open_tab("/seniors")
    tab.click("Edit Walter Okafor")
    field = "Excluded ingredients"
    if is_pasted { tab.paste(field, entered) } else { tab.type(field, entered) }
    warned_of = tab.texts(css("small.warning")).map(line => Text(line.cut(' ').0))
    for button in ["Save", "Save anyway"] { tab.click(button) }
    saved = office.send(Server.seniors.list())[0].profile.diet.excluded
    expect not saved.is_empty() and warned_of == saved.map(exclusion => "“{exclusion}”")
  })
}

test "what was typed to find a suggestion stops counting once it's picked"
    with scenarios, test_tabs {
  play(() => {
    office = signed_in("admin")
    enter_menu(office)
    tab = office.open_tab("/seniors")
    tab.click("Add a senior")
    tab.type("Excluded ingredients", "nuts")
    expect tab.has_text(css("dialog"), "“nuts”")
    tab.click(css("[role=option]", text: "walnuts"))
    expect tab.has_text(css("dialog"), "“walnuts”") and not tab.has_text(css("dialog"), "“nuts”")
  })
}
