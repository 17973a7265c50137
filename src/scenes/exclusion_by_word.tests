// These scenes follow an exclusion from the senior's form to her call and the kitchen's sheet.
import test_tabs { css }
import server/scenarios { TestClient, wait }
import ../../share/food { Diet }
import ../../share/weeks { every_day }
import ../helpers/accounts { joined, signed_in }
import ../helpers/calling { choose, fresh, sheet }
import ../helpers/dishes { dish_named }
import ../helpers/pages { fill_in_senior, open_call }
import ../helpers/samples { next_week, recipe }
import ../helpers/senior_list { add_senior, set_diet }
import ../kitchen
import ../main { play }
import ../menus
import ../orders
import ../seniors

with scenarios

// Enters next week's menu. Returns the coordinator and the volunteer Ann.
fn serve_broths_and_more() -> (TestClient, TestClient) {
  office = signed_in("admin")
  for day in every_day {
    office.send(Server.menus.add_dish(next_week, day, recipe("Broth {day}", 1, "water")))
  }

  mondays = [
    recipe("Bean hotpot", 1, "kidney beans, chilli powder"),
    recipe("Quiche", 1, "eggs, flour"),
    recipe("Beet salad", 1, "beets, goat's cheese"),
  ]
  for dish in mondays { office.send(Server.menus.add_dish(next_week, 0, dish)) }
  office.send(Server.menus.add_dish(next_week, 1, recipe("Dal", 1, "lentils, green chillies")))
  (office, joined("ann"))
}

test "exclusions that are copied from a letter count on her form and in her call" with test_tabs {
  play(() => {
    (office, ann) = serve_broths_and_more()
    form = office.open_tab("/seniors")
    fill_in_senior(form, "Rose", excluded: "chillies, goats cheese, eggs.")
    form.click("Save")
    expect form.texts(css("td .badge")) == ["chillies", "goats cheese", "eggs."]

    rose = office.send(Server.seniors.list())[0].id
    call = open_call(ann, rose)
    expect call.texts(css(".offer strong")) == ["Broth 0"]
    call.click("3 dishes aren't offered")
    expect call.texts(css(".withheld"))
      == ["Bean hotpot has chilli powder.", "Quiche has eggs.", "Beet salad has goat's cheese."]
    call.click("Pick Broth 0")
    expect call.texts(css(".offer strong")) == ["Broth 1"]
    for name in ["Bean hotpot", "Quiche", "Beet salad"] {
      expect ann.send(Server.orders.pick(fresh(ann, rose), dish_named(office, name))) fails e
        and e.message.contains("isn't on offer")
    }

    form.click("Edit Rose")
    expect form.is_visible("“chillies” rules out chilli powder, green chillies.")
    expect form.is_visible("“goats cheese” rules out goat's cheese.")
    expect form.is_visible("“eggs.” rules out eggs.")
    expect form.count(css("small.warning")) == 0
  })
}

const refusal = "An exclusion needs a letter or a digit. Leave the field empty if there's none."

test "a dash for no exclusions is refused, and an empty field excludes nothing" with test_tabs {
  play(() => {
    (office, ann) = serve_broths_and_more()
    form = office.open_tab("/seniors")
    fill_in_senior(form, "Rose", excluded: "-")
    form.click("Save")
    expect form.is_visible(refusal) and office.send(Server.seniors.list()).is_empty()
    expect form.texts(css("small.warning")) == ["“-” has no letter or digit. Please remove it."]
    form.click("Remove: -")
    form.click("Save")
    rose = office.send(Server.seniors.list())[0].id
    expect sheet(ann, rose).days.map(choices => choices.offers.size) == [4, 2, 1, 1, 1, 1, 1]
  })
}

test "an edit that adds a question mark is refused, and saves nothing" with test_tabs {
  play(() => {
    (office, _) = serve_broths_and_more()
    form = office.open_tab("/seniors")
    fill_in_senior(form, "Rose", excluded: "chillies, goats cheese, eggs.")
    form.click("Save")
    before = office.send(Server.seniors.list())
    form.click("Edit Rose")
    form.type("Phone", "555-0199")
    form.type("Excluded ingredients", "?")
    form.click("Save")
    expect form.is_visible(refusal) and office.send(Server.seniors.list()) == before
  })
}

test "two foods in one exclusion are refused, since it would catch neither" with test_tabs {
  typed = each("eggs/chillies", `"eggs, chillies"`)
  play(() => {
    (office, ann) = serve_broths_and_more()
    form = office.open_tab("/seniors")
    fill_in_senior(form, "Rose", excluded: typed)
    form.click("Save")
    expect office.send(Server.seniors.list()).is_empty()
    expect form.has_text(css("dialog [role=alert]"), "Enter each food by itself")
    expect form.has_text(css("small.warning"), "“{typed}” would be read as one long name")
    form.click("Remove: {typed}")
    form.type("Excluded ingredients", "eggs, chillies,")
    form.click("Save")
    monday = sheet(ann, office.send(Server.seniors.list())[0].id).days[0]
    expect monday.withheld.map(dish => dish.name) == ["Bean hotpot", "Quiche"]
  })
}

// Adds Walter, confirms his week with Monday's hotpot, and returns his id.
fn order_hotpot(office: TestClient, ann: TestClient) -> Text {
  walter = add_senior(office, "Walter")
  choose(ann, walter, ["Bean hotpot"])
  for day in 1..7 { choose(ann, walter, ["Broth {day}"]) }
  ann.send(Server.orders.confirm(fresh(ann, walter)))
  walter
}

fn hotpots(office: TestClient) -> Int? {
  totals = office.send(Server.kitchen.sheet(next_week)).totals
  totals.first_where(total => total.dish.recipe.name == "Bean hotpot")?.portions
}

test "excluding chillies takes back a confirmed dish with chilli powder" {
  play(() => {
    (office, ann) = serve_broths_and_more()
    walter = order_hotpot(office, ann)
    expect hotpots(office) == 1
    set_diet(office, walter, Diet { excluded: ["chillies"], salt_limit: 20 })
    expect sheet(ann, walter).status is :call_back and hotpots(office) == 0
  })
}

test "excluding chillies once the week has begun warns the kitchen of chilli powder" {
  play(() => {
    (office, ann) = serve_broths_and_more()
    walter = order_hotpot(office, ann)
    wait(168h)
    set_diet(office, walter, Diet { excluded: ["chillies"], salt_limit: 20 })
    expect hotpots(office) == 1
    expect office.send(Server.kitchen.sheet(next_week)).warnings
      == ["Don't send Monday's Bean hotpot to Walter. It has chilli powder."]
  })
}
