// What a volunteer reads from during a call.
import server/backend { Now, User }
import ../share/food { Dish, Grams, in_grams }
import ../share/needs { Needs, has_nothing_excluded, has_only_cleared_if_excluded }
import ../share/senior { Profile }
import ../share/status { Status }
import ../share/weeks { Day, Week, every_day }
import ./plan { Plan, salt_in }
import ./plan_proofs { are_right_offers }
import ./repeating
import ./saved
import ./senior_week { LastSave, SeniorWeek, Version }
import ./state { State }

pub data CallSheet {
  version: Version,
  profile: Profile,
  status: Status,
  is_open: Bool,
  obstacle: Text?,
  can_repeat_last_week: Bool,
  days: List<DayChoices>,
  salt_picked: Grams,
  salt_reserved: Grams,  // the least that the days with no pick can come to
  note: Text,
  last_save: LastSave?,
}

// `lost_pick` says that she had picked something for this day, which no longer fits.
pub data DayChoices { key day: Day, offers: List<Dish>, withheld: List<Withheld>, lost_pick: Bool }

// A dish that isn't offered, in case she asks after it.
pub data Withheld { key name: Text, reason: Text }

export query get(user: User, db: State, now: Now, week: Week, senior_id: Text) -> CallSheet {
  claim succeeds == (saved.senior(db, senior_id)?.is_paused == false)
  claim if succeeds {
    result.days.size == 7 and every day in 0..7 { result.days[day].day == day }
  }

  // The sheet is hers, and a save that sends its version back is from a current screen.
  claim if succeeds and saved.week(db, now, week, senior_id) is some(hers) {
    result.profile == hers.profile
      and result.version == hers.version()
      and result.is_open == (hers.phase is :open)
      and result.can_repeat_last_week == repeating.can_repeat(db, now, hers)
  }

  // The offers are right for her saved diet and that week's menu, given the picks that still stand.
  claim if succeeds and saved.week(db, now, week, senior_id) is some(hers) {
    every day in 0..7 {
      are_right_offers(result.days[day].offers, hers.needs, hers.menu, hers.plan().picks, day)
    }
  }

  // She's never offered what she can't eat.
  claim if succeeds and saved.senior(db, senior_id) is some(her) {
    every choices in result.days {
      every dish in choices.offers {
        saved.menu(db, week).dishes.has(dish)
          and has_nothing_excluded(her.profile.diet, saved.groups(db), dish)
      }
    }
  }

  // If she excludes a group, every ingredient that she's offered has been cleared for it.
  claim if succeeds and saved.senior(db, senior_id) is some(her) {
    every choices in result.days {
      every dish in choices.offers {
        every group in saved.groups(db) {
          has_only_cleared_if_excluded(dish, group, her.profile.diet)
        }
      }
    }
  }

  hers = senior_week.find(db, user.role, now, week, senior_id)
  plan = hers.plan()
  days_left = every_day.filter(day => plan.picks[day] is none)
  CallSheet {
    version: hers.version(),
    profile: hers.profile,
    status: hers.status(),
    is_open: hers.phase is :open,
    obstacle: hers.obstacle(),
    can_repeat_last_week: repeating.dinners_to_repeat(db, now, hers) is not none,
    days: every_day.map(day => choices_for(hers, plan, day)),
    salt_picked: salt_in(hers.dinners()),
    salt_reserved: salt_in(days_left.filter_map(day => plan.lightest(day))),
    note: hers.order.note,
    last_save: hers.last_save(db),
  }
}

fn choices_for(hers: SeniorWeek, plan: Plan, day: Day) -> DayChoices {
  proved require plan.is_for(hers.needs, hers.menu)
  claim result.day == day
  claim every dish in result.offers { hers.menu.dishes.has(dish) and hers.needs.are_met_by(dish) }

  claim are_right_offers(result.offers, hers.needs, hers.menu, plan.picks, day)

  offers = plan.offers(day)
  prove every dish in offers { hers.menu.dishes.has(dish) and hers.needs.are_met_by(dish) } by {
    plan_proofs.an_offer_is_safe(hers.needs, hers.menu, plan, day, dish)
  }

  proof plan_proofs.the_offers_are_right(hers.needs, hers.menu, plan, day)
  others = hers.menu.on(day).filter(dish => not offers.has(dish))
  DayChoices {
    day,
    offers,
    withheld: others.map(dish => Withheld {
      name: dish.recipe.name,
      reason: why_withheld(hers.needs, plan, dish),
    }),
    lost_pick: hers.order.picks[day] != plan.picks[day],
  }
}

fn why_withheld(needs: Needs, plan: Plan, dish: Dish) -> Text {
  if needs.objection(dish) is some(excluded) { return "has {excluded}" }
  lightest =
    plan.with_pick(dish.day, dish.id).lightest_week() else return "leaves another day with nothing"
  "would put the week {in_grams(salt_in(lightest) - plan.limit)} over the salt limit"
}
