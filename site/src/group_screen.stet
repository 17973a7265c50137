// One food group, where a coordinator checks the menus' ingredients against it.
import calls
import icons { Icon }
import router
import widgets/dialog
import ../../share/food { Ingredient }
import ../../share/food_group { Item, Standing }
import ../../src/food_groups
import ../../src/group_board { Entry, GroupBoard }
import ./group_forms { GroupEditor, ask_before_removing }
import ./layout { Shell }
import ./this_weeks_warnings { ThisWeeksWarnings }

view GroupScreen(id: Text) at "/groups/{id}" in Shell {
  live board = await Server.group_board.get(id)
  live title = @board.definition.title()
  live unchecked = having(@board, :unchecked).filter_map(entry => entry.item.as_ingredient())
  live decision = calls.deciding_on(@board.version)
  var is_editing = false

  fn remove() {
    question = "Remove the group {@title}, with its foods and clearances?"
    asked_about = await ask_before_removing(question, @board.definition.names) else return
    await Server.food_groups.remove(@decision.seen, asked_about)
    router.replace("/groups")
  }

  fn clear_all() {
    shown = copy @unchecked
    if await dialog.confirm(
      "Clear {shown.size.with_noun("ingredient", "ingredients")} for {@title}?",
      detail: "Anyone who excludes {@title} can then be offered {shown.join(", ")}.",
      accept: "Clear",
    ) {
      await Server.food_groups.clear_unchecked(@decision.seen, shown)
    }
  }

  fn put_in(ingredient: Ingredient) { await Server.food_groups.put_in(@decision.seen, ingredient) }
  fn clear(item: Item) { await Server.food_groups.clear(@decision.seen, item) }
  fn withdraw(item: Item) { await Server.food_groups.withdraw(@decision.seen, item) }

  <title>"Food group: {@title}"</title>
  <header>
    <hgroup>
      <h1>{@title}</h1>
      <p>"The ingredients and dishes of the weeks that aren't over."</p>
    </hgroup>
    <a class="button ghost" href="/groups"><Icon name={icons.arrow_left}/>"All groups"</a>
    <button class="ghost" on.click={await remove()}>
      <Icon name={icons.trash_2}/>"Remove the group"
    </button>
    <button on.click={@is_editing = true}><Icon name={icons.pencil}/>"Edit names and foods"</button>
  </header>
  <ThisWeeksWarnings/>
  <dl class="definition">
    <dt>"Names"</dt><dd>{@board.definition.names.join(", ")}</dd>
    <dt>"Foods"</dt>
    <dd>
      if @board.definition.foods.is_empty() {
        "None yet"
      } else {
        {@board.definition.foods.join(", ")}
      }
    </dd>
  </dl>
  <div class="columns standings">
    <section id="unchecked">
      <header>
        <h2>"Unchecked"</h2>
        if not @unchecked.is_empty() {
          <button class="small primary" on.click={await clear_all()}>"Clear all"</button>
        }
      </header>
      <Items items={items_with(@board, :unchecked)} empty="Everything has been checked.">
        view buttons(item) {
          ingredient = item.as_ingredient() else return
          <RowButton label="Put in" item={item} on.press={await put_in(ingredient)}/>
          <RowButton label="Clear" item={item} on.press={await clear(item)}/>
        }
      </Items>
    </section>
    <section id="inside">
      <header><h2>"In the group"</h2></header>
      <Items items={items_with(@board, :inside)} empty="Nothing on the menus is in it.">
        view buttons(item) {
          if @board.entries.any(entry => entry.is_own_food and entry.item == item) {
            <small class="muted">"Its own food"</small>
          } else {
            <RowButton label="Clear" item={item} on.press={await clear(item)}/>
          }
        }
      </Items>
    </section>
    <section id="cleared">
      <header><h2>"Cleared"</h2></header>
      <Items items={items_with(@board, :cleared)} empty="Nothing on the menus is cleared.">
        view buttons(item) {
          <RowButton label="Withdraw" item={item} on.press={await withdraw(item)}/>
        }
      </Items>
      if not @board.other_clearances.is_empty() {
        <details>
          <summary>"{@board.other_clearances.size} more, not on these menus"</summary>
          <Items items={@board.other_clearances} empty="">
            view buttons(item) {
              <RowButton label="Withdraw" item={item} on.press={await withdraw(item)}/>
            }
          </Items>
        </details>
      }
    </section>
  </div>
  if @is_editing {
    <GroupEditor board={@board} on.close={@is_editing = false}/>
  }
}

fn having(board: GroupBoard, standing: Standing) -> List<Entry> {
  board.entries.filter(entry => entry.standing == standing)
}

fn items_with(board: GroupBoard, standing: Standing) -> List<Item> {
  having(board, standing).map(entry => entry.item)
}

view Items(items: List<Item>, empty: Str, buttons: view(Item)) {
  if items.is_empty() {
    <p class="muted">{empty}</p>
    return
  }
  <ul class="list">
    for item in items key described(item) {
      <li>
        <div>
          <span class="item">{item.text()}</span>
          if item is :dish_name(_) { <small>"A dish's name"</small> }
        </div>
        buttons(item)
      </li>
    }
  </ul>
}

view RowButton(label: Str, item: Item, on.press) {
  // The second half of a double click would land on the next row's button.
  <button
    class="small ghost"
    aria-label="{label}: {described(item)}"
    on.click={if event.click_count < 2 { await on.press() }}
  >
    {label}
  </button>
}

fn described(item: Item) -> Text {
  if item is :dish_name(name) { "the name “{name}”" } else { item.text() }
}
