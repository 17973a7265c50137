// The last step of a call, in which she hears her whole week and agrees to it.
import icons { Icon }
import ../../../share/food { Dish, in_grams }
import ../../../share/weeks { day_name, every_day }
import ../../../src/call_sheet { CallSheet }
import ./steps { dinner_on }

pub view ReadBack(sheet: CallSheet, on.confirm) {
  days_left = 7 - sheet.version.dinners.size

  <h2>"The whole week"</h2>
  if sheet.status is :confirmed {
    <p class="alert success">
      "The kitchen has this week. To swap a dinner, open its day and pick another."
    </p>
  } else if days_left > 0 {
    <p class="alert">"{days_left.with_noun("day still needs", "days still need")} a dinner."</p>
  } else {
    <p class="script">"“Let me read that back to you. Does it all sound right?”"</p>
  }
  <DinnerList dinners={sheet.version.dinners}/>
  if sheet.status is not :confirmed {
    <button class="primary large" disabled={days_left > 0} on.click={await on.confirm()}>
      <Icon name={icons.check}/>"Confirm the week"
    </button>
  }
}

pub view DinnerList(dinners: List<Dish>) {
  <ul class="list dinners">
    for day in every_day {
      <li>
        <span class="muted">{day_name(day)}</span>
        if dinner_on(dinners, day) is some(dish) {
          <strong>{dish.recipe.name}</strong>
          <span class="muted number">"{in_grams(dish.recipe.salt)}"</span>
        } else {
          <span class="muted">"Not picked"</span>
        }
      </li>
    }
  </ul>
}
