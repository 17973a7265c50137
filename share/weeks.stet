// A week runs from Monday to Sunday, and is known by its Monday's date.
import time { Date }

pub type Week = Date
  where it.weekday() == 1 and 2000 <= it.year < 3000, "There's no week that starts on that date."

// A day's place in its week, where Monday is 0.
pub type Day = Int where 0 <= it < 7

pub const every_day: [Day; 7] = [0, 1, 2, 3, 4, 5, 6]

pub table day_name(day: Day) -> Str {
  0    => "Monday"
  1    => "Tuesday"
  2    => "Wednesday"
  3    => "Thursday"
  4    => "Friday"
  5    => "Saturday"
  else => "Sunday"
}

pub fn date_of(week: Week, day: Day) -> Date { Date.from_day_number(week.day_number() + day) }

pub fn weeks_after(week: Date, count: Int) -> Week? { Week.of(try week.plus_days(7 * count)) }

// A week is open for orders until it begins.
pub type Phase = open | under_way | over

pub fn phase_on(today: Date, week: Date) -> Phase {
  claim (result is :open) == (today < week)

  days_in = today.day_number() - week.day_number()
  if days_in < 0 { :open } else if days_in < 7 { :under_way } else { :over }
}

test "a week closes as its Monday begins, and is over once its Sunday has ended" {
  monday = Date { year: 2027, month: 3, day: 8 }
  phases = [7, 8, 14, 15].map(day => phase_on(Date { year: 2027, month: 3, day }, monday))
  expect phases == [:open, :under_way, :under_way, :over]
}
