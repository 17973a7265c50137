// The first screen, which lists the week's calls with the most pressing at the top.
import icons { Icon }
import extra/data_table { column }
import widgets/relative_time { RelativeTime }
import ../../share/status { Status }
import ../../share/weeks { Day, Week, day_name, every_day }
import ../../src/account
import ../../src/call_list { ListedCall }
import ./layout { Shell }
import ./week_header { WeekHeader }

view CallsScreen(edit week: Week? = none) at "/" in Shell {
  live list = await Server.call_list.get(@week)
  live is_coordinator = await Server.account.is_coordinator()

  <WeekHeader title="Calls" shown={@list.shown} on.move={@week = value}/>
  if @list.calls.is_empty() {
    <div class="empty">
      <Icon name={icons.phone}/>
      <h2>"There's nobody to call yet"</h2>
      if @is_coordinator {
        <p>
          "Enter "
          <a href="/menu">"next week's menu"</a>
          ", add "
          <a href="/seniors">"your seniors"</a>
          ", and invite "
          <a href="/people">"the volunteers"</a> "."
        </p>
      } else {
        <p>"The seniors will be listed here once the coordinator has added them."</p>
      }
    </div>
  } else {
    <Progress calls={@list.calls} is_open={@list.shown.phase is :open}/>
    <CallTable week={@list.shown.week} calls={@list.calls}/>
  }
}

view Progress(calls: List<ListedCall>, is_open: Bool) {
  usual: [Status] = if is_open { [:started, :to_call, :confirmed] } else { [:confirmed] }

  <dl class="stats">
    for status in Status.all {
      count = calls.count(call => call.status == status)
      if count > 0 or usual.has(status) { <div><dt>{status.label}</dt><dd>"{count}"</dd></div> }
    }
  </dl>
}

view CallTable(week: Week, calls: List<ListedCall>) {
  live columns = [
    column("name", "Senior", also_shows: ["phone"]),
    column("status", "Status", cell_class: "card-top"),
    column("days", "Dinners picked", has_data: false),
    column("note", "Latest", sortable: false, cell_class: "wrap"),
    data_table.actions_column("Call", width: 130),
  ]
  live table =
    data_table.table(calls, call => call.senior_id, @columns, default_sort: "status,name")

  <data_table.Search table={@table} label="Find a senior"/>
  <data_table.Table table={@table} label="The week's calls">
    view cell(call, field) {
      match field {
        "name" => <div class="two-lines">
          <strong>{call.name}</strong><small class="muted">{call.phone}</small>
        </div>
        "status" => <span class="badge {call.status.tone}">{call.status.label}</span>
        "days" => if call.status is not :skipped { <DayDots picked={call.days_picked}/> }
        "note" => <Latest call={call}/>
        else => <CallLink week={week} call={call}/>
      }
    }
  </data_table.Table>
  <data_table.Footer table={@table}/>
}

view DayDots(picked: List<Day>) {
  <span class="dots" role="img" aria-label="{picked.size} of 7 picked">
    for day in every_day {
      <span class.picked={picked.has(day)}>{day_name(day).first_bytes(1)}</span>
    }
  </span>
}

view Latest(call: ListedCall) {
  if call.obstacle is none and call.last_save is none { return }
  <div class="two-lines">
    if call.obstacle is some(reason) { <span>{reason}</span> }
    if not call.note.is_blank() { <span>"“{call.note}”"</span> }
    if call.last_save is some(last) {
      <small class="muted">
        "Saved by {last.by}, " <RelativeTime at={last.at} is_past={true}/>
      </small>
    }
  </div>
}

view CallLink(week: Week, call: ListedCall) {
  verb = match call.status {
    :started => "Resume"
    :to_call | :call_back => "Call"
    else => "Open"
  }

  <a
    class="button"
    class.ghost={not call.status.needs_call()}
    href="/calls/{week}/{call.senior_id}"
    aria-label="{verb} {call.name}"
  >
    if call.status.needs_call() { <Icon name={icons.phone}/> }
    {verb}
  </a>
}
