// The coordinator's list of food groups.
import icons { Icon }
import extra/data_table { column }
import ../../share/food_group { most_groups }
import ../../src/group_board
import ./group_forms { NewGroupDialog }
import ./layout { Shell }
import ./this_weeks_warnings { ThisWeeksWarnings }

view GroupsScreen() at "/groups" in Shell {
  live groups = await Server.group_board.list()
  live columns = [
    column("title", "Group"),
    column("other_names", "Other names", sortable: false, cell_class: "wrap"),
    column("unchecked", "Unchecked"),
    column("inside", "In the group"),
    column("cleared", "Cleared"),
  ]
  live table =
    data_table.table(@groups, group => group.id, @columns, default_sort: "title", is_paged: false)
  var is_adding = false

  <title>"Food groups"</title>
  <header>
    <hgroup>
      <h1>"Food groups"</h1>
      <p>"Excluding a group rules out what's in it, and any ingredient that nobody has checked."</p>
    </hgroup>
    <button class="primary" disabled={@groups.size >= most_groups} on.click={@is_adding = true}>
      <Icon name={icons.plus}/>"Add a group"
    </button>
  </header>
  <ThisWeeksWarnings/>
  <data_table.Table
    table={@table}
    label="All food groups"
    empty="Add a group, so that an exclusion such as “dairy” rules out cheddar."
  >
    view cell(group, field) {
      match field {
        "title" => <a href="/groups/{group.id}"><strong>{group.title}</strong></a>
        "other_names" => "{group.other_names.join(", ")}"
        "unchecked" if group.unchecked > 0 => <span class="badge warning">"{group.unchecked}"</span>
        else => "{@table.cell_text(group, field)}"
      }
    }
  </data_table.Table>
  if @is_adding { <NewGroupDialog on.close={@is_adding = false}/> }
}
