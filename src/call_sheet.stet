// What a volunteer reads from during a call.
import server/backend { Now, User }
import ../share/exclusions
import ../share/food { Diet, Dish, Grams, in_grams }
import ../share/senior { Profile }
import ../share/status { Status }
import ../share/weeks { Day, Week, every_day }
import ./plan { Plan, salt_in }
import ./senior_week { LastSave, SeniorWeek, Version }
import ./state { State }

pub data CallSheet {
  version: Version,
  profile: Profile,
  status: Status,
  is_open: Bool,
  obstacle: Text?,
  days: List<DayChoices>,
  salt_picked: Grams,
  salt_reserved: Grams,  // the least that the days with no pick can come to
  note: Text,
  last_save: LastSave?,
}

// `lost_pick` says that she had picked something for this day, which no longer fits.
pub data DayChoices { key day: Day, offers: List<Dish>, withheld: List<Withheld>, lost_pick: Bool }

// A dish that isn't offered, in case she asks after it.
pub data Withheld { key name: Text, reason: Text }

export query get(user: User, db: State, now: Now, week: Week, senior_id: Text) -> CallSheet {
  hers = senior_week.find(db, user.role, now, week, senior_id)
  plan = hers.plan()
  days_left = every_day.filter(day => plan.picks[day] is none)
  CallSheet {
    version: hers.version(),
    profile: hers.profile,
    status: hers.status(),
    is_open: hers.phase is :open,
    obstacle: hers.obstacle(),
    days: every_day.map(day => choices_for(hers, plan, day)),
    salt_picked: salt_in(hers.dinners()),
    salt_reserved: salt_in(days_left.filter_map(day => plan.lightest(day))),
    note: hers.order.note,
    last_save: hers.last_save(db),
  }
}

fn choices_for(hers: SeniorWeek, plan: Plan, day: Day) -> DayChoices {
  offers = plan.offers(day)
  others = hers.menu.on(day).filter(dish => not offers.has(dish))
  DayChoices {
    day,
    offers,
    withheld: others.map(dish => Withheld {
      name: dish.recipe.name,
      reason: why_withheld(hers.profile.diet, plan, dish),
    }),
    lost_pick: hers.order.picks[day] != plan.picks[day],
  }
}

fn why_withheld(diet: Diet, plan: Plan, dish: Dish) -> Text {
  offending = exclusions.offending(diet, dish.recipe)
  if not offending.is_empty() { return "has {offending.join(", ")}" }
  lightest =
    plan.with_pick(dish.day, dish.id).lightest_week() else return "leaves another day with nothing"
  "would put the week {in_grams(salt_in(lightest) - plan.limit)} over the salt limit"
}
