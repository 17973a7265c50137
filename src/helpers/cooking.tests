// What the kitchen's sheet says.
import server/scenarios { TestClient }
import ../../share/weeks { Day, Week }
import ../kitchen
import ./samples { next_week }

pub fn portions(office: TestClient, week: Week = next_week) -> Int {
  office.send(Server.kitchen.sheet(week)).totals.sum(total => total.portions)
}

// How many of next week's dinners on this day aren't Plain.
pub fn other_portions(office: TestClient, day: Day) -> Int {
  totals = office.send(Server.kitchen.sheet(next_week)).totals
  totals
    .filter(total => total.dish.day == day and total.dish.recipe.name != "Plain")
    .sum(total => total.portions)
}
