// Who needs a call this week.
import fields
import server/backend { Now, User }
import ../share/status { Status }
import ../share/weeks { Day, Week }
import ./calendar { ShownWeek }
import ./saved
import ./senior_week { LastSave, SeniorWeek }
import ./state { State }

pub data CallList { shown: ShownWeek, calls: List<ListedCall> }

pub data ListedCall {
  key senior_id: Text,
  name: Text,
  phone: Text,
  status: Status,
  days_picked: List<Day>,
  obstacle: Text?,
  note: Text,
  last_save: LastSave?,
}

pub ListedCall is fields.Fields

export query get(user: User, db: State, now: Now, week: Week?) -> CallList {
  // It lists everyone who is being served, with her own name and phone, and nobody who is paused.
  claim succeeds and every call in result.calls {
    saved.senior(db, call.senior_id) is some(her)
      and not her.is_paused
      and (call.name, call.phone) == (her.profile.name, her.profile.phone)
  }

  claim succeeds and every id: Text {
    if saved.senior(db, id)?.is_paused == false {
      any call in result.calls { call.senior_id == id }
    }
  }

  shown = calendar.shown_week(db, now, week)
  served = senior_week.everyone(db, user.role, now, shown.week).filter(hers => not hers.is_paused)
  CallList { shown, calls: served.map(hers => listed(db, hers)) }
}

fn listed(db: State, hers: SeniorWeek) -> ListedCall {
  status = hers.status()
  ListedCall {
    senior_id: hers.senior_id,
    name: hers.profile.name,
    phone: hers.profile.phone,
    status,
    days_picked: hers.dinners().map(dish => dish.day),
    obstacle: if status is :nothing_fits { hers.obstacle() } else { none },
    note: hers.order.note,
    last_save: hers.last_save(db),
  }
}
