// The dialogs in which a coordinator gives a food group its names and foods.
import calls
import editing { Draft }
import locale
import router
import text_search
import widgets/dialog
import ../../share/exclusions { Matcher }
import ../../share/food { Ingredient }
import ../../share/food_group { Definition }
import ../../src/food_groups
import ../../src/group_board { GroupBoard }
import ./ingredients_field { FoodChips, as_drafts }
import ./layout { FormDialog, SaveOrCancel }

pub view NewGroupDialog(on.close) {
  var draft = Draft<Definition>.blank()
  var to_clear = Set<Ingredient>()
  live ingredients = Server.group_board.ingredients()

  <FormDialog title="A new food group" on.close={on.close()}>
    <form
      edits={edit @draft}
      key="new"
      on.submit={
        id = await Server.food_groups.add(@to_clear.keys(), form)
        router.push("/groups/{id}")
      }
    >
      <GroupFields
        definition={edit @draft}
        uncleared={@ingredients else []}
        to_clear={edit @to_clear}
      />
      <SaveOrCancel on.cancel={on.close()}/>
    </form>
  </FormDialog>
}

pub view GroupEditor(board: GroupBoard, on.close) {
  var draft = Draft.of(board.definition)
  var to_clear = Set<Ingredient>()
  live decision = calls.deciding_on(board.version)
  live uncleared = board.entries
    .filter(entry => entry.standing is not :cleared)
    .filter_map(entry => entry.item.as_ingredient())

  <FormDialog title="Names and foods of {board.definition.title()}" on.close={on.close()}>
    <form
      edits={edit @draft}
      key={board.version.id}
      on.submit={
        // allow(unchecked-edit): this only asks, and the update below takes the Edit.
        if await ask_if_names_are_lost(board.definition, form) is some(asked_about) {
          await Server.food_groups.update(@decision.seen, asked_about, @to_clear.keys(), form)
          on.close()
        }
      }
    >
      <GroupFields
        definition={edit @draft}
        saved_names={board.definition.names}
        saved_foods={board.definition.foods}
        uncleared={@uncleared}
        to_clear={edit @to_clear}
      />
      <SaveOrCancel on.cancel={on.close()}/>
    </form>
  </FormDialog>
}

fn ask_if_names_are_lost(saved: Definition, definition: Definition) -> List<Text>? {
  lost = saved.names_lost_in(definition)
  if lost.is_empty() { return List<Text>() }
  quoted = locale.list(lost.map(name => "“{name}”"))
  await ask_before_removing("Remove {quoted} from this group's names?", lost)
}

// Returns the ids of the seniors whom it named, or none if the coordinator declines.
pub fn ask_before_removing(question: Str, names: List<Ingredient>) -> List<Text>? {
  excluders = await Server.food_groups.excluders(names)
  who = excluders
    .sorted_by(senior => text_search.fold(senior.name))
    .map(senior => if senior.is_paused { "{senior.name} (paused)" } else { senior.name })
  detail = if who.is_empty() {
    "No senior's exclusion uses it."
  } else {
    "It's excluded by {locale.list(who)}. An exclusion that names no group only rules out its own words."
  }

  is_accepted = await dialog.confirm(
    question,
    detail: detail,
    accept: "Remove",
    decline: "Go back",
    is_destructive: true,
  )
  if is_accepted { excluders.map(senior => senior.id) } else { none }
}

view GroupFields(
  edit definition: Draft<Definition>,
  saved_names: List<Ingredient> = [],
  saved_foods: List<Ingredient> = [],
  uncleared: List<Ingredient>,
  edit to_clear: Set<Ingredient>,
) {
  live names = @definition.names.map(name => Text(name.text()))
  live foods = @definition.foods.map(food => Text(food.text()))
  live matcher = Matcher(@names + @foods)
  live unchecked = uncleared.filter(ingredient => not @matcher.catches(ingredient))

  <FoodChips
    id="names"
    label="Names"
    form-part={edit @definition.names}
    listed={@names}
    saved={saved_names}
    on.choose={@definition.names.replace_range(0, @definition.names.size, as_drafts(value))}
  >
    view below(_) {
      <small class="muted">
        "What a referral might call it, as in “dairy, milk”. These count as foods too."
      </small>
    }
  </FoodChips>
  <FoodChips
    id="foods"
    label="Foods"
    form-part={edit @definition.foods}
    listed={@foods}
    saved={saved_foods}
    on.choose={@definition.foods.replace_range(0, @definition.foods.size, as_drafts(value))}
  >
    view below(_) {
      <small class="muted">
        "Any ingredient that contains one is in the group. Adding one withdraws the clearances that it matches."
      </small>
    }
  </FoodChips>
  if not @unchecked.is_empty() {
    <TicksToClear unchecked={@unchecked} ticked={edit @to_clear}/>
  }
}

// An ingredient that reaches the menu after "Tick all" isn't ticked, since nobody has read it.
view TicksToClear(unchecked: List<Ingredient>, edit ticked: Set<Ingredient>) {
  live are_all_ticked = unchecked.all(ingredient => @ticked.has(ingredient))

  fn tick(ingredient: Ingredient, is_ticked: Bool) {
    if is_ticked { _ = @ticked.add(ingredient) } else { _ = @ticked.swap_remove(ingredient) }
  }

  <fieldset>
    <legend>"Unchecked ingredients"</legend>
    <div class="row">
      <small class="muted">"Tick those that aren't in this group, to clear them."</small>
      <button
        type="button"
        class="small end"
        on.click={@ticked = if @are_all_ticked { Set() } else { Set.of(unchecked) }}
      >
        if @are_all_ticked { "Untick all" } else { "Tick all" }
      </button>
    </div>
    <div class="ticks">
      for ingredient in unchecked key ingredient {
        <label>
          <input
            type="checkbox"
            checked={@ticked.has(ingredient)}
            on.change={tick(ingredient, checked)}
          />
          {ingredient}
        </label>
      }
    </div>
  </fieldset>
}
