// These scenes follow an exclusion that's in a dish's name, and not among its ingredients.
import calls { Edit }
import test_tabs { css }
import server/scenarios { wait }
import ../helpers/accounts { signed_in }
import ../helpers/beginnings { plain_menu_with }
import ../helpers/calling { confirm_others_on, days_offering, fresh, sheet }
import ../helpers/cooking { other_portions }
import ../helpers/dishes { correct, dish_named, remove_dish }
import ../helpers/earlier_release { last_release, play_on }
import ../helpers/pages { open_call }
import ../helpers/samples { next_week, recipe }
import ../helpers/senior_list { add_senior }
import ../kitchen
import ../main { play }
import ../orders

with scenarios

test "someone who excludes fish can't have a Fish pie that lists only cod" {
  play(() => {
    office = plain_menu_with([(4, "Fish pie", "cod, potato")])
    rose = add_senior(office, "Rose", excluded: ["fish"])
    expect days_offering(office, rose, "Fish pie").is_empty()
    expect office.send(
      Server.orders.pick(fresh(office, rose), dish_named(office, "Fish pie"))
    ) fails e and e.message.contains("isn't on offer")
  })
}

test "her call and her form both give the name as the reason" with test_tabs {
  play(() => {
    office = plain_menu_with([(0, "Fish pie", "cod, potato")])
    rose = add_senior(office, "Rose", excluded: ["fish"])
    call = open_call(office, rose)
    call.click("1 dish isn't offered")
    expect call.texts(css(".withheld")) == ["Fish pie has “fish” in its name."]
    form = office.open_tab("/seniors")
    form.click("Edit Rose")
    expect form.is_visible("“fish” rules out Fish pie.") and form.count(css("small.warning")) == 0
  })
}

test "if a name leaves her nothing on a day, the reason says so" {
  play(() => {
    office = plain_menu_with([(4, "Fish pie", "cod, potato")])
    rose = add_senior(office, "Rose", excluded: ["fish"])
    remove_dish(office, "Plain", day: 4)
    expect sheet(office, rose).obstacle
      == "Every dish on Friday has an excluded ingredient or name."
  })
}

test "a Fish pie that the last release confirmed for her is a call back once this one starts" {
  play_on(last_release(4, recipe("Fish pie", 1, "cod, potato")), () => {
    office = signed_in("admin")
    expect sheet(office, "Edith").status is :call_back and other_portions(office, 4) == 0
  })
}

test "renaming her dinner takes it back, or warns the kitchen if the week has begun" {
  play(() => {
    office = plain_menu_with([(4, "Cod pie", "cod, potato")])
    rose = add_senior(office, "Rose", excluded: ["fish"])
    confirm_others_on(office, rose, [4])
    correct(office, "Cod pie", recipe("Fish pie", 1, "cod, potato"))
    expect sheet(office, rose).status is :call_back and other_portions(office, 4) == 0
    correct(office, "Fish pie", recipe("Cod pie", 1, "cod, potato"))
    expect sheet(office, rose).status is :confirmed and other_portions(office, 4) == 1
    wait(168h)
    correct(office, "Cod pie", recipe("Fish pie", 1, "cod, potato"))
    expect office.send(Server.kitchen.sheet(next_week)).warnings
      == ["Don't send Friday's Fish pie to Rose. It has “fish” in its name."]
  })
}
