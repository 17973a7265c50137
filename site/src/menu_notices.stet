// What the coordinator should know before leaving a week's menu as it is.
import icons { Icon }
import locale
import ../../share/food { Dish }
import ../../share/weeks { Week, day_name, every_day }
import ../../src/calendar
import ../../src/call_list
import ../../src/menus
import ./week_header { week_label }

// A new server is on UTC, which would close a week's orders at an odd hour.
pub view TimeZoneNotice(saved: Str) {
  here = locale.zone_name() else return

  if here == saved { return }
  <div class="alert warning row">
    <p>"Orders close at midnight in {saved}, but this device is in {here}."</p>
    <button class="small end" on.click={await Server.calendar.set_time_zone(here)}>
      "Use {here}"
    </button>
  </div>
}

pub view EmptyDays(dishes: List<Dish>) {
  days = every_day.filter(day => not dishes.any(dish => dish.day == day))

  if days.is_empty() { return }
  <p class="alert">
    "Calls can start once every day has a dish."
    if days.size < 7 {
      " Still to do: {locale.list(days.map(day => Text(day_name(day))))}."
    }
  </p>
}

pub view UncheckedNotice(count: Int) {
  if count == 0 { return }
  <p class="alert warning screen-only">
    <Icon name={icons.triangle_alert}/>
    <span>
      "{count.with_noun("ingredient is", "ingredients are")} unchecked, and withheld from anyone who excludes the food group. "
      <a href="/groups">"Check the ingredients"</a>
    </span>
  </p>
}

pub view LeftOut(week: Week) {
  live list = Server.call_list.get(week)

  for call in (@list else return).calls {
    if call.obstacle is some(reason) {
      <p class="alert danger">
        <Icon name={icons.triangle_alert}/>"Nothing fits {call.name}. {reason}"
      </p>
    }
  }
}

pub view CopyForm(week: Week, sources: List<Week>) {
  if sources.is_empty() { return }
  <form class="row" on.submit={await Server.menus.copy_week(week, form)}>
    <label for="source">"Start from the menu of"</label>
    <select id="source" name="source">
      for source in sources key source { <option value="{source}">{week_label(source)}</option> }
    </select>
    <button>"Copy it"</button>
  </form>
}
