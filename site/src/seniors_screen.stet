// The coordinator's list of seniors, with what each may eat.
import fields
import icons { Icon }
import extra/data_table { column }
import ../../share/food { Grams, in_grams }
import ../../src/seniors { ListedSenior }
import ./layout { Shell }
import ./senior_forms { NewSeniorDialog }

data SeniorRow { id: Text, name: Text, phone: Text, excluded: List<Text>, salt_limit: Grams }

SeniorRow is fields.Fields

fn row_for(listed: ListedSenior) -> SeniorRow {
  profile = listed.profile
  SeniorRow {
    id: listed.id,
    name: profile.name,
    phone: profile.phone,
    excluded: profile.diet.excluded.map(word => Text(word)),
    salt_limit: profile.diet.salt_limit,
  }
}

view SeniorsScreen() at "/" in Shell {
  live everyone = await Server.seniors.list()
  live columns = [
    column("name", "Senior"),
    column("phone", "Phone number", sortable: false),
    column("excluded", "Excludes", sortable: false, cell_class: "wrap"),
    column("salt_limit", "Salt a week"),
  ]
  live table =
    data_table.table(@everyone.map(row_for), row => row.id, @columns, default_sort: "name")
  var is_adding = false

  <title>"Seniors"</title>
  <header>
    <hgroup><h1>"Seniors"</h1><p>"Who gets a call, and what each of them may eat."</p></hgroup>
    <button class="primary" on.click={@is_adding = true}>
      <Icon name={icons.plus}/>"Add a senior"
    </button>
  </header>
  <data_table.Search table={@table} label="Find a senior"/>
  <data_table.Table
    table={@table}
    label="All seniors"
    empty="Add the first senior, and they'll be on the volunteers' call list."
  >
    view cell(row, field) {
      match field {
        "excluded" => <span class="chips">
          for i, word in row.excluded key i { <span class="badge">{word}</span> }
        </span>
        "salt_limit" => "{in_grams(row.salt_limit)}"
        else => "{@table.cell_text(row, field)}"
      }
    }
  </data_table.Table>
  <data_table.Footer table={@table}/>
  if @is_adding { <NewSeniorDialog on.close={@is_adding = false}/> }
}
