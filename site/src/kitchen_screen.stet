// The week's portion totals and packing list, for the coordinator to print for the kitchen.
import icons { Icon }
import extra/data_table { column }
import widgets/tabs
import ../../share/weeks { Day, Week, day_name, every_day }
import ../../src/kitchen { Delivery, KitchenSheet, Total }
import ./layout { Shell }
import ./this_weeks_warnings { ThisWeeksWarnings }
import ./week_header { WeekHeader, short_date }

table Part | label: Str {
  totals   | "Portion totals"
  packing  | "Who gets what"
}

view KitchenScreen(edit week: Week? = none, edit part: Part = :totals) at "/kitchen" in Shell {
  live sheet = await Server.kitchen.sheet(@week)

  <WeekHeader title="Kitchen" shown={@sheet.shown} on.move={@week = value}>
    <button class="primary wide-only screen-only" on.click={Window.print()}>
      <Icon name={icons.printer}/>"Print"
    </button>
  </WeekHeader>
  if @sheet.warnings.is_empty() { <ThisWeeksWarnings/> }
  for i, warning in @sheet.warnings key i {
    <p class="alert danger"><Icon name={icons.triangle_alert}/>{warning}</p>
  }
  <dl class="stats">
    <div><dt>"Confirmed weeks"</dt><dd>"{@sheet.deliveries.size}"</dd></div>
    <div><dt>"Portions in all"</dt><dd>"{@sheet.totals.sum(total => total.portions)}"</dd></div>
    <div><dt>"Not counted"</dt><dd>"{@sheet.uncounted.size}"</dd></div>
  </dl>
  <tabs.Tabs
    id="parts"
    class="screen-only"
    aria-label="Parts of the sheet"
    items={Part.all}
    selected={@part}
    on.select={@part = value}
  >
    view label(item) { {item.label} }
  </tabs.Tabs>
  <tabs.Panel id="parts">
    match @part {
      :totals => <Totals sheet={@sheet}/>
      :packing => <PackingList deliveries={@sheet.deliveries}/>
    }
  </tabs.Panel>
  if not @sheet.uncounted.is_empty() { <NotCounted sheet={@sheet}/> }
}

view Totals(sheet: KitchenSheet) {
  if sheet.totals.is_empty() {
    <p class="empty">"This week has no menu."</p>
    return
  }
  <div class="days">
    for day in every_day {
      <DayTotals
        week={sheet.shown.week}
        day={day}
        totals={sheet.totals.filter(total => total.dish.day == day)}
      />
    }
  </div>
}

view DayTotals(week: Week, day: Day, totals: List<Total>) {
  whole = max(1, totals.sum(total => total.portions))

  <article class="card day" aria-label={day_name(day)}>
    <h2>{day_name(day)} <small class="muted">{short_date(week, day)}</small></h2>
    for total in totals key total.dish.id {
      <div class="total" class.muted={total.portions == 0}>
        <span>{total.dish.recipe.name}</span>
        <strong>"{total.portions}"</strong>
        <div class="bar"><div style.width="{100 * total.portions / whole}%"></div></div>
      </div>
    }
  </article>
}

view PackingList(deliveries: List<Delivery>) {
  live columns = [column("name", "Senior", cell_class: "wrap")] + every_day.map(
    day => column(day_name(day), day_name(day), cell_class: "wrap", has_data: false)
  )
  live table = data_table.table(
    deliveries,
    delivery => delivery.senior_id,
    @columns,
    default_sort: "name",
    is_paged: false,
  )

  <data_table.Table
    table={@table}
    class="packing"
    label="Who gets what"
    empty="No weeks have been confirmed."
  >
    view cell(delivery, field) {
      if every_day.first_where(it => day_name(it) == field) is some(day) {
        dinner = delivery.dinners[day]

        <span class="dinner">
          {dinner.name}
          if dinner.is_held { " " <b class="held">"Don't send"</b> }
        </span>
      } else {
        <strong>{delivery.name}</strong>
      }
    }
  </data_table.Table>
}

view NotCounted(sheet: KitchenSheet) {
  <section>
    <h2>"Not counted"</h2>
    <ul class="uncounted">
      for senior in sheet.uncounted {
        <li>
          <a href="/calls/{sheet.shown.week}/{senior.senior_id}">{senior.name}</a>
          <span class="badge {senior.status.tone}">{senior.status.label}</span>
        </li>
      }
    </ul>
  </section>
}
