// The packing list: what each senior is called on it, and which of her dinners mustn't go.
part of kitchen

// Two seniors who share a name never share a phone, so that tells their dinners apart.
fn name_on_sheet(hers: SeniorWeek, name_counts: Map<Text, Int>) -> Text {
  name = hers.profile.name
  is_hers_alone = name_counts.get(key_of_name(name)) == 1
  if is_hers_alone { name } else { "{name} ({hers.profile.phone})" }
}

fn count_names(everyone: [SeniorWeek]) -> Map<Text, Int> {
  var counts = Map<Text, Int>()
  for hers in everyone { counts.get_or_insert(key_of_name(hers.profile.name), 0) += 1 }

  counts
}

fn dinners_to_pack(hers: SeniorWeek, today: Date) -> List<Dinner> {
  claim if hers.order.stage is :confirmed { are_her_dinners(result, facts_of(hers), today) }

  hers.dinners()
    .map(dish => Dinner { name: dish.recipe.name, is_held: hold_on(hers, dish, today) is not none })
}

// Why a dinner mustn't be sent. One whose day has passed may have gone already.
type Hold = paused | ruled_out | ruled_out_and_past

// The packing list's marks and the warnings both go by this.
fn hold_on(hers: SeniorWeek, dish: Dish, today: Date) -> Hold? {
  claim (result is not none)
    == (hers.phase is :under_way and not may_go(facts_of(hers), dish, today))

  if hers.phase is not :under_way { return none }
  is_past = date_of(hers.week, dish.day) < today
  if hers.is_paused and not is_past { return :paused }
  if hers.needs.allows(dish) { return none }
  if is_past { :ruled_out_and_past } else { :ruled_out }
}
