// The coordinator's list of seniors, with what each may eat.
import calls
import fields
import icons { Icon }
import extra/data_table { column }
import widgets/dialog
import ../../share/exclusions { advice_to_split, is_one_name }
import ../../share/food { Grams, in_grams }
import ../../src/seniors { ListedSenior }
import ./layout { Shell }
import ./senior_form { SeniorDialog }
import ./this_weeks_warnings { ThisWeeksWarnings }

data SeniorRow {
  id: Text,
  name: Text,
  phone: Text,
  excluded: List<Text>,
  salt_limit: Grams,
  is_paused: Bool,
}

SeniorRow is fields.Fields

fn row_for(listed: ListedSenior) -> SeniorRow {
  profile = listed.profile
  SeniorRow {
    id: listed.id,
    name: profile.name,
    phone: profile.phone,
    excluded: profile.diet.excluded.map(word => Text(word)),
    salt_limit: profile.diet.salt_limit,
    is_paused: listed.is_paused,
  }
}

view SeniorsScreen() at "/seniors" in Shell {
  live everyone = await Server.seniors.list()
  live columns = [
    column("name", "Senior"),
    column("phone", "Phone number", sortable: false),
    column("excluded", "Excludes", sortable: false, cell_class: "wrap"),
    column("salt_limit", "Salt a week"),
    data_table.actions_column("Changes", width: 170),
  ]
  live table =
    data_table.table(@everyone.map(row_for), row => row.id, @columns, default_sort: "name")
  var is_adding = false
  var editing_id: Text? = none

  <title>"Seniors"</title>
  <header>
    <hgroup><h1>"Seniors"</h1><p>"Who gets a call, and what each of them may eat."</p></hgroup>
    <button class="primary" on.click={@is_adding = true}>
      <Icon name={icons.plus}/>"Add a senior"
    </button>
  </header>
  <ThisWeeksWarnings/>
  for listed in @everyone { <JoinedExclusion listed={listed}/> }
  <data_table.Search table={@table} label="Find a senior"/>
  <data_table.Table
    table={@table}
    label="All seniors"
    empty="Add the first senior, and they'll be on the volunteers' call list."
  >
    view cell(row, field) {
      match field {
        "name" => <span class="row">
          <strong>{row.name}</strong> if row.is_paused {
            <span class="status muted">"Paused"</span>
          }
        </span>
        "actions" => {
          listed = @everyone.first_where(it => it.id == row.id) else return
          <SeniorButtons listed={listed} on.edit={@editing_id = row.id}/>
        }
        "excluded" => <span class="chips">
          if row.excluded.is_empty() { <span class="muted">"Nothing"</span> }

          for i, word in row.excluded key i { <span class="badge">{word}</span> }
        </span>
        "salt_limit" => "{in_grams(row.salt_limit)}"
        else => "{@table.cell_text(row, field)}"
      }
    }
  </data_table.Table>
  <data_table.Footer table={@table}/>
  if @is_adding { <SeniorDialog on.close={@is_adding = false}/> }
  if @everyone.first_where(it => it.id == @editing_id) is some(listed) {
    <SeniorDialog key={listed.id} listed={listed} on.close={@editing_id = none}/>
  }
}

// An earlier release may have saved "eggs/milk", which protects her from neither.
view JoinedExclusion(listed: ListedSenior) {
  joined = listed.profile.diet.excluded.first_where(it => not is_one_name(it)) else return

  <p class="alert danger">
    <Icon name={icons.triangle_alert}/>
    "Please edit {listed.profile.name}. {advice_to_split(joined)}"
  </p>
}

view SeniorButtons(listed: ListedSenior, on.edit) {
  live name = listed.profile.name
  live decision = calls.deciding_on(listed)

  fn pause() {
    detail = "They'll get no calls, and no dinners in the coming weeks, until you resume them."
    if await dialog.confirm("Pause {@name}?", detail: detail, accept: "Pause dinners") {
      await Server.seniors.set_paused(@decision.seen, true)
    }
  }

  <button class="small ghost" aria-label="Edit {@name}" on.click={on.edit()}>"Edit"</button>
  if listed.is_paused {
    <button
      class="small ghost"
      aria-label="Resume {@name}"
      on.click={await Server.seniors.set_paused(@decision.seen, false)}
    >
      "Resume"
    </button>
  } else {
    <button class="small ghost" aria-label="Pause {@name}" on.click={await pause()}>"Pause"</button>
  }
}
