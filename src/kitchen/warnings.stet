// The warnings at the top of the sheet, which only a week under way has.
part of kitchen

// Those about dinners that could do harm come first.
fn warnings_for(everyone: [SeniorWeek], name_counts: Map<Text, Int>, today: Date) -> List<Text> {
  claim result.is_empty() or any hers in everyone { hers.phase is :under_way }
  claim every hers in everyone {
    if is_left_unconfirmed(hers) {
      has_warning_to_phone(result, name_on_sheet(hers, name_counts))
    }
  }

  changes = everyone.flat_map(hers => late_changes(hers, name_on_sheet(hers, name_counts), today))
  changes + everyone.filter(is_left_unconfirmed)
    .map(hers => unconfirmed_warning(name_on_sheet(hers, name_counts)))
}

// She may be expecting dinners, though none are coming.
fn is_left_unconfirmed(hers: SeniorWeek) -> Bool {
  hers.phase is :under_way and not hers.is_paused and hers.status() is :not_confirmed
}

fn unconfirmed_warning(name: Str) -> Text {
  claim asks_to_phone(result, name)

  "{name}'s week isn't confirmed, so no dinners are coming. Please phone them."
}

// Once a week has begun it's too late for a call back, so the kitchen has to act on a change.
fn late_changes(hers: SeniorWeek, name: Str, today: Date) -> List<Text> {
  claim hers.phase is :under_way or result.is_empty()

  if hers.phase is not :under_way or hers.order.stage is not :confirmed { return [] }
  var warnings = List<Text>()
  dinners = hers.dinners()
  for dish in dinners {
    excluded = hers.needs.objection(dish) else continue
    dinner = "{day_name(dish.day)}'s {dish.recipe.name}"
    if is_past(hers, dish, today) {
      warnings.push(
        "If {dinner} was sent, phone {name} and ask them not to eat it. It has {excluded}."
      )
    } else if not hers.is_paused {
      warnings.push("Don't send {dinner} to {name}. It has {excluded}.")
    }
  }

  excess = salt_in(dinners) - hers.profile.diet.salt_limit
  if hers.is_paused {
    warnings.push("{name} has been paused. Don't send their remaining dinners.")
  } else if excess > 0 {
    warnings.push("{name}'s week is now {in_grams(excess)} over their salt limit.")
  }

  warnings
}
