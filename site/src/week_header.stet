// The heading of a screen that's about one week, with buttons for the weeks on each side.
import icons { Icon }
import locale
import ../../share/weeks { Day, Week, date_of, weeks_after }
import ../../src/calendar { ShownWeek }

pub view WeekHeader(title: Str, shown: ShownWeek, on.move: Week?, children: view()) {
  <title>{title}</title>
  <header>
    <hgroup><h1>{title}</h1><p>{about(shown)}</p></hgroup>
    <div class="week-switcher">
      <button
        class="icon ghost"
        aria-label="Earlier week"
        on.click={on.move(weeks_after(shown.week, -1))}
      >
        <Icon name={icons.chevron_left}/>
      </button>
      <strong>{week_label(shown.week)}</strong>
      <button
        class="icon ghost"
        aria-label="Later week"
        on.click={on.move(weeks_after(shown.week, 1))}
      >
        <Icon name={icons.chevron_right}/>
      </button>
    </div>
    children()
  </header>
}

pub fn short_date(week: Week, day: Day) -> Text { locale.date(date_of(week, day), :month_and_day) }

pub fn week_label(week: Week) -> Text { "{short_date(week, 0)} – {short_date(week, 6)}" }

fn about(shown: ShownWeek) -> Text {
  match shown.phase {
    :open if shown.is_next => "Next week. Orders close on Sunday at midnight."
    :open => "A later week. Orders stay open until it begins."
    :under_way => "This week is under way, and its orders are closed."
    :over => "This week is over."
  }
}
