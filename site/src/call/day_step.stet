// One day of a call: what to say, and the dishes to pick from.
import icons { Icon }
import locale
import ../../../share/food { Dish, in_grams }
import ../../../share/weeks { day_name }
import ../../../src/call_sheet { CallSheet, DayChoices }
import ../week_header { short_date }

pub view DayStep(sheet: CallSheet, choices: DayChoices, on.pick: Dish) {
  day = day_name(choices.day)
  names = locale.list(choices.offers.map(dish => Text(dish.recipe.name)), :disjunction)
  question = if choices.offers.size == 1 { "Would that suit you?" } else { "Which would you like?" }

  <h2>"{day}, {short_date(sheet.version.week, choices.day)}"</h2>
  if choices.lost_pick {
    <p class="alert warning">"The earlier pick for {day} no longer fits, or has left the menu."</p>
  }
  <p class="script" aria-live="polite">"“On {day} we have {names}. {question}”"</p>
  for dish in choices.offers {
    <Offer dish={dish} is_picked={sheet.version.dinners.has(dish)} on.pick={await on.pick(dish)}/>
  }
  if not choices.withheld.is_empty() {
    <details>
      <summary>"{choices.withheld.size.with_noun("dish isn't", "dishes aren't")} offered"</summary>
      for dish in choices.withheld { <p class="muted withheld">"{dish.name} {dish.reason}."</p> }
    </details>
  }
}

view Offer(dish: Dish, is_picked: Bool, on.pick) {
  // The second half of a double click would land on the next day's dish.
  <button
    class="plain offer"
    aria-label="Pick {dish.recipe.name}"
    aria-pressed={is_picked}
    on.click={if event.click_count < 2 { await on.pick() }}
  >
    <Icon name={if is_picked { icons.circle_check } else { icons.circle }}/>
    <span class="two-lines">
      <strong>{dish.recipe.name}</strong>
      <small class="muted">{dish.recipe.ingredients.join(", ")}</small>
    </span>
    <span class="badge">"{in_grams(dish.recipe.salt)} salt"</span>
  </button>
}
