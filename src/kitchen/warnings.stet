// The warnings at the top of the sheet, which only a week under way has.
part of kitchen

// The sheet gives them in this order, so that dinners which could do harm come first.
type Topic = late_change | unconfirmed_week

type Warning = may_have_gone(Dish) | dont_send(Dish) | paused | over_limit(Grams) | not_confirmed

fn has_warnings(topic: Topic, everyone: [SeniorWeek], today: Date) -> Bool {
  everyone.any(hers => not her_warnings(topic, hers, today).is_empty())
}

fn warnings_for(everyone: [SeniorWeek], name_counts: Map<Text, Int>, today: Date) -> List<Text> {
  claim result.is_empty() or any hers in everyone { hers.phase is :under_way }
  claim every hers in everyone {
    if is_left_unconfirmed(hers) {
      has_warning_to_phone(result, name_on_sheet(hers, name_counts))
    }
  }

  Topic.all.flat_map(topic => everyone.flat_map(hers => {
    her_warnings(topic, hers, today)
      .map(warning => sentence(warning, name_on_sheet(hers, name_counts), hers.needs))
  }))
}

fn her_warnings(topic: Topic, hers: SeniorWeek, today: Date) -> List<Warning> {
  claim hers.phase is :under_way or result.is_empty()

  if hers.phase is not :under_way { return [] }
  match topic {
    :late_change => late_changes(hers, today)
    :unconfirmed_week => if is_left_unconfirmed(hers) { [:not_confirmed] } else { [] }
  }
}

// Once a week has begun it's too late for a call back, so the kitchen has to act on a change.
fn late_changes(hers: SeniorWeek, today: Date) -> List<Warning> {
  if hers.order.stage is not :confirmed { return [] }
  var warnings = List<Warning>()
  dinners = hers.dinners()
  for dish in dinners {
    match hold_on(hers, dish, today) {
      some(:ruled_out_and_past) => warnings.push(:may_have_gone(dish))
      some(:ruled_out) => warnings.push(:dont_send(dish))
      some(:paused) | none => {}  // One warning, below, covers all of a pause.
    }
  }

  excess = salt_in(dinners) - hers.profile.diet.salt_limit
  if hers.is_paused {
    warnings.push(:paused)
  } else if excess > 0 {
    warnings.push(:over_limit(excess))
  }

  warnings
}

// She may be expecting dinners, though none are coming.
fn is_left_unconfirmed(hers: SeniorWeek) -> Bool {
  hers.phase is :under_way and not hers.is_paused and hers.status() is :not_confirmed
}

fn sentence(warning: Warning, name: Str, needs: Needs) -> Text {
  claim if warning is :not_confirmed { asks_to_phone(result, name) }

  match warning {
    :may_have_gone(dish) => "If {dinner_of(dish)} was sent, phone {name} and ask them not to eat it. It has {needs.reasons_against(dish)}."
    :dont_send(dish) =>
      "Don't send {dinner_of(dish)} to {name}. It has {needs.reasons_against(dish)}."
    :paused => "{name} has been paused. Don't send their remaining dinners."
    :over_limit(excess) => "{name}'s week is now {in_grams(excess)} over their salt limit."
    :not_confirmed => "{name}'s week isn't confirmed, so no dinners are coming. Please phone them."
  }
}

fn dinner_of(dish: Dish) -> Text { "{day_name(dish.day)}'s {dish.recipe.name}" }
