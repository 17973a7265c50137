// These scenes follow an exclusion that's in a dish's name, and not among its ingredients.
import server/scenarios
import ./main { play }
import ./orders
import ./calling { fresh }
import ./plain_menu { add_excluding, days_offering, plain_menu_with }
import ./samples { dish_named, next_week }

with scenarios

test "someone who excludes fish can't have a Fish pie that lists only cod" {
  play(() => {
    office = plain_menu_with([(4, "Fish pie", "cod, potato")])
    rose = add_excluding(office, "Rose", ["fish"])
    expect days_offering(office, rose, next_week, "Fish pie").is_empty()
    expect office.send(
      Server.orders.pick(fresh(office, rose), dish_named(office, "Fish pie"))
    ) fails e and e.message.contains("isn't on offer")
  })
}
