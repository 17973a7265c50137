// The button that repeats last week's dinners, and what came of pressing it.
import icons { Icon }
import locale
import ../../../share/food { Dish }
import ../../../share/weeks { day_name, every_day }
import ../../../src/call_sheet { CallSheet }
import ../../../src/orders { Repeated }
import ./steps { dinner_on }

pub view SameAsLastWeek(sheet: CallSheet, outcome: Repeated?, on.repeat) {
  if sheet.can_repeat_last_week {
    <p class="row">
      <button on.click={await on.repeat()}>
        <Icon name={icons.repeat}/>"Same as last week"
      </button>
    </p>
  }
  if outcome is some(repeated) {
    <Outcome repeated={repeated} dinners={sheet.version.dinners}/>
  }
}

view Outcome(repeated: Repeated, dinners: List<Dish>) {
  filled = repeated.days_filled.map(day => Text(day_name(day)))
  open_days = every_day.filter(day => dinner_on(dinners, day) is none)

  <div class="alert repeated" role="status">
    <p>
      if filled.is_empty() {
        "No day was filled from last week."
      } else {
        "Filled {locale.list(filled)} from last week."
      }
    </p>
    for day in open_days {
      dish = dinner_on(repeated.last_week, day) else continue
      <p>
        "{day_name(day)} is still open. Last week it was " <strong>{dish.recipe.name}</strong> "."
      </p>
    }
  </div>
}
