// These scenes follow a food group into the offers, the confirmed weeks and the kitchen's sheet.
import server/scenarios { TestClient, wait }
import ../../share/food { Diet }
import ../../share/weeks { Day, every_day }
import ../food_groups
import ../group_board
import ../helpers/accounts { joined, signed_in }
import ../helpers/beginnings { dairy_and, plain_menu_with }
import ../helpers/calling { confirm_others_on, days_offering, fresh, offered, reasons, sheet }
import ../helpers/cooking { portions }
import ../helpers/dishes { correct, dish_named, remove_dish, serve }
import ../helpers/earlier_release { last_release, play_on }
import ../helpers/groups { add_group, clear, defined, having, latest, put_in, redefine }
import ../helpers/samples { march, next_week, recipe, split_foods }
import ../helpers/senior_list { add_senior, set_diet, set_paused }
import ../kitchen
import ../main { play }
import ../menus
import ../orders

with scenarios

test "either of a group's names rules out its foods, and any other word only itself" {
  play(() => {
    (office, _, rose) = dairy_and([
      (0, "Omelette", "eggs, mature cheddar"),
      (0, "Rice pudding", "rice, whole milk"),
      (0, "Butter rice", "rice"),
      (0, "Egg fried rice", "eggs, rice"),
    ])
    expect offered(office, rose, 0) == ["Plain", "Egg fried rice"]
    expect reasons(office, rose, 0) == [
      "Omelette has mature cheddar (dairy)",
      "Rice pudding has whole milk (dairy)",
      "Butter rice has “butter” in its name (dairy)",
    ]
    expect office.send(
      Server.orders.pick(fresh(office, rose), dish_named(office, "Omelette"))
    ) fails e and e.message.contains("isn't on offer")
    expect offered(office, add_senior(office, "Mo", excluded: ["milk"]), 0)
      == ["Plain", "Egg fried rice"]
    expect reasons(office, add_senior(office, "Bo", excluded: ["butter"]), 0)
      == ["Butter rice has “butter” in its name"]
    expect offered(office, add_senior(office, "Al"), 0).size == 5
  })
}

test "an ingredient is withheld until it's cleared, and then in every week" {
  play(() => {
    (office, id, rose) = dairy_and([(4, "Saag", "spinach, paneer")])
    expect offered(office, add_senior(office, "Al"), 4) == ["Plain", "Saag"]
    expect reasons(office, rose, 4)
      == ["Saag has spinach and paneer, which haven't been checked for dairy"]
    put_in(office, id, "paneer")
    clear(office, id, :ingredient("spinach"))
    expect reasons(office, rose, 4) == ["Saag has paneer (dairy)"]
    serve(office, next_week, 4, "Green rice", "Spinach, rice")
    expect offered(office, rose, 4) == ["Plain", "Green rice"]
    for day in every_day { serve(office, march(15), day, "Greens", "SPINACH") }
    expect days_offering(office, rose, "Greens", week: march(15)).size == 7

    redefine(office, id, defined("dairy, milk", "butter, cheddar"))
    expect reasons(office, rose, 4) == ["Saag has paneer, which hasn't been checked for dairy"]
    serve(office, next_week, 5, "Tikka", "smoked paneer, peppers")
    redefine(
      office,
      id,
      defined("dairy, milk", "butter, cheddar, paneer"),
      cleared: "smoked paneer, peppers",
    )
    expect having(office, id, :inside) == ["paneer", "smoked paneer"]
    expect having(office, id, :cleared) == ["peppers", "rice", "spinach", "water"]
  })
}

test "a clearance lets through just that ingredient or name, until a new food matches it" {
  play(() => {
    (office, id, rose) = dairy_and([
      (1, "Stew", "butter beans"),
      (1, "Butter bean pie", "butter beans"),
      (1, "Bake", "butter beans in cream"),
      (1, "Curry", "coconut milk"),
    ])
    expect offered(office, rose, 1) == ["Plain"] and having(office, id, :unchecked).is_empty()
    clear(office, id, :ingredient("butter beans"))
    clear(office, id, :ingredient("coconut milk"))
    expect offered(office, rose, 1) == ["Plain", "Stew", "Curry"]
    expect offered(office, add_senior(office, "Mo", excluded: ["milk"]), 1)
      == ["Plain", "Stew", "Curry"]
    clear(office, id, :dish_name("Butter bean pie"))
    expect offered(office, rose, 1) == ["Plain", "Stew", "Butter bean pie", "Curry"]
    expect offered(office, add_senior(office, "Co", excluded: ["dairy", "coconut"]), 1)
      == ["Plain", "Stew", "Butter bean pie"]
    expect clear(office, id, :ingredient("Butter")) fails e and e.message.contains("own foods")
    redefine(office, id, defined("dairy, milk", "butter, cheddar, coconut"))
    expect reasons(office, rose, 1)
      == ["Bake has butter beans in cream (dairy)", "Curry has coconut milk (dairy)"]
  })
}

test "an exclusion goes by every group that it names, and a clearance counts for only one" {
  play(() => {
    (office, _, rose) = dairy_and([(0, "Poached fillet", "salmon"), (0, "Stir fry", "prawns")])
    _ = add_group(office, "fish, seafood", "salmon", cleared: "water, prawns")
    _ = add_group(office, "shellfish, seafood", "prawns", cleared: "water, salmon")
    offers = ["seafood", "fish", "shellfish", "fish sauce"].map(
      word => offered(office, add_senior(office, word, excluded: [word]), 0).join(", ")
    )
    expect offers
      == ["Plain", "Plain, Stir fry", "Plain, Poached fillet", "Plain, Poached fillet, Stir fry"]
    expect offered(office, rose, 0) == ["Plain"]
    expect add_group(office, "FISH", "") fails e and e.message.contains("already “fish”")
  })
}

test "the salt that's kept for other days goes by the groups too" {
  play(() => {
    (office, id, rose) = dairy_and([(1, "Pilau", "rice")])
    set_diet(office, rose, Diet { excluded: ["Dairy"], salt_limit: 8 })
    remove_dish(office, "Plain", day: 1)
    office.send(Server.menus.add_dish(next_week, 0, recipe("Baked potato", 2, "potato")))
    office.send(Server.menus.add_dish(next_week, 1, recipe("Chips", 2, "potato")))
    expect offered(office, rose, 0) == ["Plain", "Baked potato"]
    office.send(Server.food_groups.withdraw(latest(office, id), :ingredient("rice")))
    expect offered(office, rose, 0) == ["Plain"] and offered(office, rose, 1) == ["Chips"]
    expect sheet(office, rose).salt_reserved == 8
  })
}

test "if a group leaves her nothing on a day, the reason gives a dish that checking could free" {
  play(() => {
    (office, id, rose) = dairy_and([(1, "Omelette", "cheddar"), (1, "Soup", "stock")])
    remove_dish(office, "Plain", day: 1)
    expect sheet(office, rose).status is :nothing_fits
    expect sheet(office, rose).obstacle
      == "Every dish on Tuesday is ruled out. For example, Soup has stock, which hasn't been checked for dairy."
    put_in(office, id, "stock")
    expect sheet(office, rose).obstacle
      == "Every dish on Tuesday is ruled out. For example, Omelette has cheddar (dairy)."
  })
}

test "only a group's whole name uses the group, and one of its foods doesn't" {
  play(() => {
    office = plain_menu_with([(0, "Gratin", "cheddar"), (0, "Bagel", "cream cheese")])
    _ = add_group(office, "dairy", "cheese, cheddar")
    offers = ["dairy", "cheese", "dairy products"].map(
      word => offered(office, add_senior(office, word, excluded: [word]), 0).join(", ")
    )
    expect offers == ["Plain", "Plain, Gratin", "Plain, Gratin, Bagel"]
  })
}

test "a day with nothing for her only has an example if a group alone rules out some dish" {
  play(() => {
    office = plain_menu_with([(1, "Omelette", "eggs"), (1, "Soup", "stock")])
    remove_dish(office, "Plain", day: 1)
    _ = add_group(office, "dairy", "", cleared: "water, eggs")
    for (excluded, ending) in [
      (
        "egg, dairy",
        "is ruled out. For example, Soup has stock, which hasn't been checked for dairy",
      ),
      ("egg, stock, dairy", "has an excluded ingredient"),
      ("egg, soup", "has an excluded ingredient or name"),
    ] {
      id = add_senior(office, excluded, excluded: split_foods(excluded))
      expect sheet(office, id).obstacle == "Every dish on Tuesday {ending}."
    }
  })
}

test "a new ingredient in her dinner is a call back, until it's cleared" {
  play(() => {
    (office, id, rose) = dairy_and([(3, "Egg fried rice", "eggs, rice")])
    confirm_others_on(office, rose, [3])
    expect portions(office) == 7
    correct(office, "Egg fried rice", recipe("Egg fried rice", 1, "eggs, rice, stock"))
    expect sheet(office, rose).status is :call_back and portions(office) == 0
    if each(true, false) {
      clear(office, id, :ingredient("stock"))
      expect sheet(office, rose).status is :confirmed and portions(office) == 7
      office.send(Server.food_groups.withdraw(latest(office, id), :ingredient("stock")))
    } else {
      put_in(office, id, "stock")
    }

    expect sheet(office, rose).status is :call_back and portions(office) == 0
  })
}

fn held_days(office: TestClient) -> List<Day> {
  dinners = office.send(Server.kitchen.sheet(next_week)).deliveries[0].dinners
  every_day.filter(day => dinners[day].is_held)
}

test "once the week has begun, an unchecked ingredient holds her dinner until it's cleared" {
  play(() => {
    (office, id, rose) = dairy_and([(3, "Egg fried rice", "eggs, rice")])
    confirm_others_on(office, rose, [3])
    wait(216h)
    correct(office, "Egg fried rice", recipe("Egg fried rice", 1, "eggs, rice, stock"))
    expect held_days(office) == [3] and portions(office) == 7
    expect office.send(Server.kitchen.sheet(next_week)).warnings == [
      "Don't send Thursday's Egg fried rice to Rose. It has stock, which hasn't been checked for dairy.",
    ]
    expect having(office, id, :unchecked) == ["stock"]
    clear(office, id, :ingredient("stock"))
    expect held_days(office).is_empty() and portions(office) == 7
    expect office.send(Server.kitchen.sheet(next_week)).warnings.is_empty()
  })
}

test "the last release's weeks stay confirmed until a new group spoils one" {
  play_on(last_release(0, recipe("Poached fillet", 1, "salmon")), () => {
    (office, ann) = (signed_in("admin"), joined("ann"))
    expect office.send(Server.group_board.list()).is_empty() and portions(office) == 14
    open_screen = fresh(ann, "Bea")
    fish = add_group(office, "fish", "salmon", cleared: "water")
    expect sheet(ann, "Edith").status is :call_back and sheet(ann, "Bea").status is :confirmed
    ann.send(Server.orders.leave_note(open_screen, "Ring after four"))
    set_paused(office, "Bea", true)
    office.send(Server.food_groups.remove(latest(office, fish), ["Bea", "Edith"]))
    expect sheet(ann, "Edith").status is :confirmed and portions(office) == 7
  })
}
