// What a volunteer reads from during a call.
import server/backend { Now, User }
import ../share/food { Dish }
import ../share/senior { Profile }
import ../share/weeks { Day, Week, every_day }
import ./senior_week { Version }
import ./state { Stage, State }

pub data CallSheet { version: Version, profile: Profile, stage: Stage, days: List<DayChoices> }

pub data DayChoices { key day: Day, offers: List<Dish> }

export query get(user: User, db: State, now: Now, week: Week, senior_id: Text) -> CallSheet {
  hers = senior_week.find(db, user.role, now, week, senior_id)
  plan = hers.plan()
  CallSheet {
    version: hers.version(),
    profile: hers.profile,
    stage: hers.order.stage,
    days: every_day.map(day => DayChoices { day, offers: plan.offers(day) }),
  }
}
