// The kitchen packs from the printed list, so these scenes measure it in Chromium.
import test_tabs { BoundingBox, BrowserTab, css }
import server/scenarios { TestClient, wait }
import ../helpers/beginnings { plain_menu_with }
import ../helpers/calling { confirm_others_on }
import ../helpers/samples { next_week }
import ../helpers/senior_list { add_senior, set_paused }
import ../main { play }

with scenarios, test_tabs

// In pixels, inside the browser's usual margins.
table Paper   | width: Int {
  upright_a4  | 717
  sideways_a4 | 1046
}

// She has Monday's dish that isn't Plain. Returns her id.
fn add_confirmed(office: TestClient, name: Str, phone: Str) -> Text {
  id = add_senior(office, name, phone: phone)
  confirm_others_on(office, id, [0])
  id
}

fn print_packing_list(office: TestClient, paper: Paper) -> BrowserTab {
  tab = office.open_tab("/kitchen?week={next_week}&part=packing")
  tab.resize(paper.width, 1000)
  tab.set_printing(true)
  tab
}

test "a long surname or a namesake's phone isn't printed over Monday's dinner" {
  play(() => {
    office = plain_menu_with([(0, "Chicken korma", "chicken")])
    _ = add_confirmed(office, "Maria Konstantinopoulos", "555-0101")
    _ = add_confirmed(office, "Lakshmi Balasubramanian", "555-0102")
    for phone in ["+447700900123", "+447700900456"] {
      _ = add_confirmed(office, "Mary Smith", phone)
    }

    tab = print_packing_list(office, :upright_a4)
    expect tab.texts(css("td strong")) == [
      "Lakshmi Balasubramanian",
      "Maria Konstantinopoulos",
      "Mary Smith (+447700900123)",
      "Mary Smith (+447700900456)",
    ]
    for name in tab.bounding_boxes(css("td strong")) {
      expect not tab.bounding_boxes(css(".dinner")).any(dinner => dinner.overlaps(name))
    }
  })
}

fn is_inside(text: BoundingBox, cell: BoundingBox) -> Bool {
  cell.x < text.x
    and text.x + text.width < cell.x + cell.width
    and cell.y <= text.y
    and text.y + text.height <= cell.y + cell.height
}

test "the longest names, phones and dinners are printed whole, each within its own cell" {
  set_time_limit(120s)
  (paper, piece) = (each(Paper.all), each("W", "Wo ", "豆"))
  longest = Text(piece.repeat(80 / piece.char_count()).trim())
  play(() => {
    office = plain_menu_with([(0, longest, "chicken")])
    phones = ["8".repeat(30), "9".repeat(30)]
    ids = phones.map(phone => add_confirmed(office, longest, phone))
    _ = add_senior(office, longest)
    wait(168h)
    set_paused(office, ids[1], true)

    tab = print_packing_list(office, paper)
    expect tab.texts(css("td strong")) == phones.map(phone => "{longest} ({phone})")
    expect tab.count(css(".held")) == 7 and tab.count(css(".uncounted a")) == 1
    expect not tab.overflows_horizontally(css("html, .packing, th, td, .held, .alert, .uncounted"))
    cells = tab.bounding_boxes(css("td:has(strong, .dinner)"))
    for i, text in tab.bounding_boxes(css("td :is(strong, .dinner)")) {
      expect is_inside(text, cells[i])
    }
  })
}
