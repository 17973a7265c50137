import server/scenarios { wait }
import ./account { joined, signed_in }
import ./main { play }
import ./samples { dish_named, enter_menu, march, next_week, recipe }

test "a day's menu is short, and its dishes have different names" with scenarios {
  play(() => {
    office = signed_in("admin")
    for n in 1..=6 {
      office.send(Server.menus.add_dish(next_week, 0, recipe("Stew {n}", 1)))
    }

    expect office.send(Server.menus.add_dish(next_week, 0, recipe("Pie", 1))) fails e
      and e.message == "Monday already has 6 dishes. Remove one first."
    office.send(Server.menus.add_dish(next_week, 1, recipe("Stew 1", 1)))
    expect office.send(Server.menus.add_dish(next_week, 1, recipe("STEW 1 ", 2))) fails e
      and e.message == "Tuesday already has a dish with that name."
  })
}

test "once a week has begun its dishes can only be corrected, until it's over" with scenarios {
  play(() => {
    office = signed_in("admin")
    enter_menu(office)
    pie = dish_named(office, "Fish pie")
    wait(168h)
    expect office.send(Server.menus.add_dish(next_week, 6, recipe("Pie", 1))) fails e
      and e.message.contains("has begun")
    expect office.send(Server.menus.remove_dish(next_week, Seen.of(pie))) fails e
      and e.message.contains("has begun")
    saltier = Recipe { ..pie.recipe, salt: 3 }
    _ = office.send(Server.menus.correct_dish(next_week, pie.id, Edit.of(pie.recipe, saltier)))
    wait(168h)
    late = Server.menus.correct_dish(next_week, pie.id, Edit.of(saltier, pie.recipe))
    expect office.send(late) fails e and e.message.contains("is over")
    expect office.send(Server.menus.board(none)).shown.week == march(22)
  })
}

test "a volunteer can't change a menu" with scenarios {
  play(() => {
    (office, ann) = (signed_in("admin"), joined("ann"))
    enter_menu(office)
    pie = dish_named(office, "Fish pie")
    change = Edit.of(pie.recipe, recipe("Pie", 0))
    expect ann.send(Server.menus.add_dish(next_week, 0, pie.recipe)) fails e
      and e.kind is :forbidden
    expect ann.send(Server.menus.correct_dish(next_week, pie.id, change)) fails e
      and e.kind is :forbidden
    expect ann.send(Server.menus.remove_dish(next_week, Seen.of(pie))) fails e
      and e.kind is :forbidden
  })
}
