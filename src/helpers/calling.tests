// What a volunteer sees and saves in a call. Each is for next week, unless it's given another.
import calls { ExportCall, Seen }
import server/scenarios { TestClient }
import ../../share/weeks { Day, Week, every_day }
import ../call_sheet { CallSheet }
import ../orders
import ../senior_week { Version }
import ./dishes { only_dish }
import ./samples { next_week, plain_week }

// ## Reading her sheet

pub fn sheet(caller: TestClient, id: Str, week: Week = next_week) -> CallSheet {
  caller.send(Server.call_sheet.get(week, id))
}

// What a save from a screen that's up to date sends back.
pub fn fresh(caller: TestClient, id: Str, week: Week = next_week) -> Seen<Version> {
  Seen.of(sheet(caller, id, week: week).version)
}

pub fn offered(caller: TestClient, id: Str, day: Day) -> List<Text> {
  sheet(caller, id).days[day].offers.map(dish => Text(dish.recipe.name))
}

// Why each of the day's other dishes isn't offered.
pub fn reasons(caller: TestClient, id: Str, day: Day) -> List<Text> {
  sheet(caller, id).days[day].withheld.map(dish => "{dish.name} {dish.reason}")
}

pub fn days_offering(caller: TestClient, id: Str, name: Str, week: Week = next_week) -> List<Day> {
  days = sheet(caller, id, week: week).days
  every_day.filter(day => days[day].offers.any(dish => dish.recipe.name == name))
}

// Her dinners so far, from Monday on.
pub fn chosen(caller: TestClient, id: Str) -> List<Text> {
  sheet(caller, id).version.dinners.map(dish => Text(dish.recipe.name))
}

// The same, with "" for a day that has none.
pub fn chosen_by_day(caller: TestClient, id: Str, week: Week = next_week) -> List<Text> {
  var names = List.filled(7, Text(""))
  for dish in sheet(caller, id, week: week).version.dinners { names[dish.day] = dish.recipe.name }
  names
}

// ## Saving

// The call that would pick this dish from the caller's screen as it is now. If she's offered it on
// several days, give the day too.
pub fn picking(
  caller: TestClient,
  id: Str,
  name: Str,
  day: Day? = none,
  week: Week = next_week,
) -> ExportCall<()> {
  shown = sheet(caller, id, week: week)
  offers = shown.days.flat_map(choices => copy choices.offers)
  Server.orders.pick(Seen.of(shown.version), only_dish(offers, name, day))
}

pub fn choose(caller: TestClient, id: Str, names: [Str], day: Day? = none, week: Week = next_week) {
  for name in names { caller.send(picking(caller, id, name, day: day, week: week)) }
}

// On the sample menu, confirms the plain week with these dishes in place of their days' own.
pub fn confirm_week(caller: TestClient, id: Str, swaps: [Str] = []) {
  choose(caller, id, plain_week)
  choose(caller, id, swaps)
  caller.send(Server.orders.confirm(fresh(caller, id)))
}

// On the plain menu, confirms the other dish on these days and Plain on the rest.
pub fn confirm_others_on(caller: TestClient, id: Str, days: [Day]) {
  for day in every_day {
    offers = sheet(caller, id).days[day].offers
    caller.send(Server.orders.pick(fresh(caller, id), offers[Int(days.has(day))]))
  }

  caller.send(Server.orders.confirm(fresh(caller, id)))
}
