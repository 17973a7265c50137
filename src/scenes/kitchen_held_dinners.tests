// In these scenes something changes once the week has begun, and the packers work from the rows.
import test_tabs { BrowserTab, css }
import server/scenarios { TestClient, wait }
import ../../share/food { Diet }
import ../helpers/beginnings { plain_menu_with }
import ../helpers/calling { confirm_others_on }
import ../helpers/samples { next_week }
import ../helpers/senior_list { add_senior, set_diet, set_paused }
import ../kitchen
import ../main { play }

with scenarios

// Edith and Al have the omelette and the pie. Returns the coordinator and their ids, on Wednesday.
fn reach_wednesday() -> (TestClient, Text, Text) {
  office = plain_menu_with([
    (1, "Cheese omelette", "eggs, cheese"),
    (3, "Shepherd's pie", "lamb, potato"),
  ])
  (edith, al) = (add_senior(office, "Edith"), add_senior(office, "Al"))
  for id in [copy edith, copy al] { confirm_others_on(office, id, [1, 3]) }
  wait(216h)
  (office, edith, al)
}

fn open_packing_list(office: TestClient) -> BrowserTab {
  office.open_tab("/kitchen?week={next_week}&part=packing")
}

// Each row's days from Monday on, with an x for a dinner that says not to send it. Al's is first.
fn marks(tab: BrowserTab) -> List<Text> {
  days = tab.texts(css(".dinner")).map(cell => if cell.contains("Don't send") { "x" } else { "." })
  days.chunks(7).map(row => row.join(""))
}

test "the packing list marks each dinner that mustn't go, on paper too" with test_tabs {
  play(() => {
    (office, edith, al) = reach_wednesday()
    tab = open_packing_list(office)
    set_diet(office, edith, Diet { excluded: ["eggs", "lamb"], salt_limit: 20 })
    set_paused(office, al, true)
    wait(5s)
    expect marks(tab) == ["..xxxxx", ".x.x..."]
    expect tab.texts(css("p.alert")) == [
      "If Tuesday's Cheese omelette was sent, phone Edith and ask them not to eat it. It has eggs.",
      "Don't send Thursday's Shepherd's pie to Edith. It has lamb.",
      "Al has been paused. Don't send their remaining dinners.",
    ]
    expect tab.texts(css(".stats dd")) == ["2", "14", "0"]
    tab.set_printing(true)
    expect marks(tab) == ["..xxxxx", ".x.x..."] and tab.count(css("p.alert")) == 3
  })
}

test "too much salt is warned of, and marks no dinner" with test_tabs {
  play(() => {
    (office, edith, _) = reach_wednesday()
    set_diet(office, edith, Diet { excluded: [], salt_limit: 6 })
    tab = open_packing_list(office)
    expect tab.texts(css("p.alert")) == ["Edith's week is now 1 g over their salt limit."]
    expect marks(tab) == [".......", "......."]
  })
}

test "a ruled-out dinner is held all week, and she's to be phoned once its day has passed" {
  is_paused = each(false, true)
  play(() => {
    (office, edith, _) = reach_wednesday()
    set_diet(office, edith, Diet { excluded: ["pie"], salt_limit: 20 })
    set_paused(office, edith, is_paused)
    for today in 2..=7 {
      shown = office.send(Server.kitchen.sheet(next_week))
      hers = shown.deliveries.first_where(delivery => delivery.senior_id == edith) else never
      for day, dinner in hers.dinners {
        expect dinner.is_held == (today < 7 and (day == 3 or (is_paused and day >= today)))
      }

      expect shown.warnings.count(warning => warning.contains("phone Edith")) == Int(3 < today < 7)
      wait(24h)
    }
  })
}

test "a pause takes the place of the warnings about her coming dinners and her salt"
    with test_tabs {
  play(() => {
    office = plain_menu_with([(1, "Omelette", "eggs"), (3, "Stew", "beef")])
    rose = add_senior(office, "Rose")
    confirm_others_on(office, rose, [1, 3])
    wait(216h)
    set_diet(office, rose, Diet { excluded: ["eggs", "beef"], salt_limit: 6 })
    set_paused(office, rose, true)
    to_phone = "If Tuesday's Omelette was sent, phone Rose and ask them not to eat it. It has eggs."
    tab = open_packing_list(office)
    expect tab.texts(css("p.alert"))
      == [to_phone, "Rose has been paused. Don't send their remaining dinners."]
    expect marks(tab) == [".xxxxxx"]

    set_paused(office, rose, false)
    wait(5s)
    expect tab.texts(css("p.alert")) == [
      to_phone,
      "Don't send Thursday's Stew to Rose. It has beef.",
      "Rose's week is now 1 g over their salt limit.",
    ]
    expect marks(tab) == [".x.x..."]
  })
}
