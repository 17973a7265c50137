// Adding, copying, correcting and removing dishes. scenes/dish_corrections.tests has their copies.
import test_tabs { css }
import server/scenarios { wait }
import ./helpers/accounts { joined, signed_in }
import ./helpers/beginnings { enter_menu, set_up }
import ./helpers/dishes { correct, dish_named, no_copies }
import ./helpers/samples { march, next_week, recipe }
import ./main { play }

test "a day's menu is short, and its dishes have different names" with scenarios {
  play(() => {
    office = signed_in("admin")
    for n in 1..=6 {
      office.send(Server.menus.add_dish(next_week, 0, recipe("Stew {n}", 1)))
    }

    expect office.send(Server.menus.add_dish(next_week, 0, recipe("Pie", 1))) fails e
      and e.message == "Monday already has 6 dishes. Remove one first."
    office.send(Server.menus.add_dish(next_week, 1, recipe("Stew 1", 1)))
    expect office.send(Server.menus.add_dish(next_week, 1, recipe("STEW 1 ", 2))) fails e
      and e.message == "Tuesday already has a dish with that name."
  })
}

test "a dish is added or corrected just if each of its ingredients has a letter or a digit"
    with scenarios {
  play(() => {
    office = signed_in("admin")
    office.send(Server.menus.add_dish(next_week, 0, recipe("Pie", 1)))
    (marks, foods) = (["-", "?", "...", "—", "-\u{a0}\u{200b}", "🥜"], ["E220.", "豆腐"])
    for name in marks[..] + foods {
      for listed in ["{name}", "flour, {name}"] {
        (pie, changed) = (dish_named(office, "Pie"), recipe("Pie", 1, listed))
        replies = [
          office.post_call(Server.menus.add_dish(next_week, 1, recipe("Pie {listed}", 1, listed))),
          office.post_call(
            Server.menus.correct_dish(next_week, pie.id, no_copies(), Edit.of(pie.recipe, changed))
          ),
        ]
        expect replies.all(reply => reply.status() == if foods.has(name) { 200 } else { 400 })
      }
    }
  })
}

test "a dish that an earlier release listed twice can still be corrected" {
  first = Dish { id: "first", day: 0, recipe: recipe("Shepherd's pie", 1) }
  second = Dish { id: "second", day: 0, recipe: recipe("Shepherds pie", 1) }
  corrected = Dish { ..first, recipe: recipe("Shepherd's pie", 1, "lamb, milk") }
  check_name_is_free(Menu { dishes: [first, second] }, corrected)
}

test "once a week has begun its dishes can only be corrected, until it's over" with scenarios {
  play(() => {
    office = signed_in("admin")
    enter_menu(office)
    pie = dish_named(office, "Fish pie")
    wait(168h)
    expect office.send(Server.menus.add_dish(next_week, 6, recipe("Pie", 1))) fails e
      and e.message.contains("has begun")
    expect office.send(Server.menus.remove_dish(next_week, Seen.of(pie))) fails e
      and e.message.contains("has begun")
    saltier = Recipe { ..pie.recipe, salt: 3 }
    _ = office.send(
      Server.menus.correct_dish(next_week, pie.id, no_copies(), Edit.of(pie.recipe, saltier))
    )
    wait(168h)
    late = Server.menus.correct_dish(next_week, pie.id, no_copies(), Edit.of(saltier, pie.recipe))
    expect office.send(late) fails e and e.message.contains("is over")
    expect office.send(Server.menus.board(none)).shown.week == march(22)
  })
}

test "a volunteer can't change a menu" with scenarios {
  play(() => {
    (office, ann) = (signed_in("admin"), joined("ann"))
    enter_menu(office)
    pie = dish_named(office, "Fish pie")
    change = Edit.of(pie.recipe, recipe("Pie", 0))
    expect ann.send(Server.menus.add_dish(next_week, 0, pie.recipe)) fails e
      and e.kind is :forbidden
    expect ann.send(Server.menus.correct_dish(next_week, pie.id, no_copies(), change)) fails e
      and e.kind is :forbidden
    expect ann.send(Server.menus.remove_dish(next_week, Seen.of(pie))) fails e
      and e.kind is :forbidden
  })
}

// ## Through the page

test "a coordinator adds, corrects and removes a dish" with scenarios, test_tabs {
  play(() => {
    tab = signed_in("admin").open_tab("/menu")
    tab.click("Add a dish to Tuesday")
    tab.type("Dish", "Leek soup")
    tab.type("Salt in a portion, in grams", "1.25")
    tab.click("Save")
    expect tab.has_text(css("dialog"), "List the dish's ingredients.")
    tab.type("Ingredients", "leeks, cream,")
    tab.click("Save")
    expect tab.texts(css("[aria-label=Tuesday] h3")) == ["Leek soup"] and tab.count(css("h3")) == 1
    expect tab.is_visible("leeks, cream") and tab.is_visible("1.25 g salt")
    expect tab.has_text(css(".alert"), "Still to do: Monday, Wednesday, Thursday,")

    tab.click("Correct Tuesday's Leek soup")
    tab.type("Salt in a portion, in grams", "0.9")
    tab.click("Save")
    expect tab.is_visible("0.9 g salt")
    tab.click("Remove Tuesday's Leek soup")
    tab.click(css("dialog button", text: "Remove"))
    expect tab.count(css("h3")) == 0
  })
}

test "a question mark doesn't count as a dish's ingredients" with scenarios, test_tabs {
  play(() => {
    office = signed_in("admin")
    tab = office.open_tab("/menu")
    tab.click("Add a dish to Tuesday")
    tab.type("Dish", "Chicken satay")
    tab.type("Ingredients", "?,")
    tab.type("Salt in a portion, in grams", "1")
    tab.click("Save")
    expect office.send(Server.menus.board(next_week)).dishes.is_empty()
    expect tab.has_text(css("dialog"), "Each ingredient needs a letter or a digit.")
  })
}

test "each week has a menu of its own" with scenarios, test_tabs {
  play(() => {
    office = signed_in("admin")
    enter_menu(office)
    tab = office.open_tab("/menu")
    expect tab.is_visible("Mar 8 – Mar 14") and tab.count(css("h3")) == 16
    tab.click("Earlier week")
    expect tab.is_visible("Mar 1 – Mar 7") and tab.count(css("h3")) == 0
    expect not tab.is_visible("Add a dish to Sunday")
  })
}

test "a dish that has been served before needn't be typed again" with scenarios, test_tabs {
  play(() => {
    office = signed_in("admin")
    enter_menu(office)
    tab = office.open_tab("/menu?week=2027-03-15")
    tab.click("Add a dish to Friday")
    tab.type("Dish", "stew")
    tab.click("Beef stew (1.5 g)")
    tab.click("Save")
    added = office.send(Server.menus.board(march(15))).dishes
    expect added.map(dish => dish.recipe) == [dish_named(office, "Beef stew").recipe]
  })
}

test "an empty week can start as a copy, which never replaces a menu" with scenarios, test_tabs {
  play(() => {
    office = signed_in("admin")
    enter_menu(office)
    tab = office.open_tab("/menu?week=2027-03-15")
    tab.click("Copy it")
    expect tab.count(css("h3")) == 16
    expect tab.texts(css("[aria-label=Sunday] h3")) == ["Roast chicken", "Nut roast"]
    expect office.send(Server.menus.copy_week(next_week, march(15))) fails e
      and e.message.contains("already has dishes")
    expect office.send(Server.menus.copy_week(march(1), next_week)) fails e
      and e.message.contains("has begun")
  })
}

test "the coordinator is told when the menu leaves someone with nothing" with scenarios, test_tabs {
  play(() => {
    (office, _, _) = set_up()
    expect office.open_tab("/menu").count(css("p.alert")) == 0
    correct(office, "Vegetable curry", recipe("Vegetable curry", 1, "fish sauce"))
    expect office.open_tab("/menu").texts(css("p.alert"))
      == ["Nothing fits Edith Marsh. Every dish on Friday has an excluded ingredient."]
  })
}
