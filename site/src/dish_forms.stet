// The dialogs in which a coordinator adds a dish, or corrects one.
import calls
import editing { Draft }
import locale
import text_search
import widgets/combobox { Combobox }
import ../../share/food { Dish, Ingredients, Recipe, in_grams }
import ../../share/names { missing_from }
import ../../share/weeks { Day, Week, date_of, day_name }
import ../../src/menus { Serving }
import ./ingredients_field { IngredientsField }
import ./layout { Field, FormDialog, SaveOrCancel }

pub view NewDishDialog(week: Week, day: Day, on.close) {
  var draft = Draft<Recipe>.blank()

  <FormDialog title="A dish for {day_name(day)}" on.close={on.close()}>
    <form
      edits={edit @draft}
      key="{week} {day}"
      on.submit={
        await Server.menus.add_dish(week, day, form)
        on.close()
      }
    >
      <NameOrEarlierDish recipe={edit @draft}/>
      <IngredientsAndSalt recipe={edit @draft} saved={[]}/>
      <SaveOrCancel on.cancel={on.close()}/>
    </form>
  </FormDialog>
}

// The form waits for the dish's copies, so that a quick save can't miss them.
pub view DishEditor(week: Week, dish: Dish, on.close) {
  live found = Server.menus.copies(week, dish.id)
  live kept = calls.keep_previous(@found)

  if @kept.value is some(copies) {
    <CorrectionDialog week={week} dish={dish} copies={copies} on.close={on.close()}/>
  }
}

view CorrectionDialog(week: Week, dish: Dish, copies: List<Serving>, on.close) {
  var draft = Draft.of(dish.recipe)
  var ticks = Map<Text, Bool>()
  live ticked = copies.filter(other => @ticks.get(other.dish.id) else is_alike(other.dish, dish))
  live decision = calls.deciding_on(@ticked)

  // A box stays as it first appeared, so that someone else's change can't quietly untick it.
  task keep_ticks {
    restart on copies

    @ticks = Map.of(copies, other => (other.dish.id, @ticked.has(other)))
  }

  <FormDialog title="{day_name(dish.day)}'s {dish.recipe.name}" on.close={on.close()}>
    <p class="muted">
      "Anyone who chose this keeps it if it still fits. To serve something else, remove it and add a new dish."
    </p>
    <form
      edits={edit @draft}
      key={dish.id}
      on.submit={
        await Server.menus.correct_dish(week, dish.id, @decision.seen, form)
        on.close()
      }
    >
      <Field label="Dish" value={edit @draft.name} required autocomplete="off"/>
      <IngredientsAndSalt recipe={edit @draft} saved={dish.recipe.ingredients}/>
      if not copies.is_empty() {
        <fieldset>
          <legend>"Give the same recipe to"</legend>
          for other in copies key other.dish.id {
            <CopyRow
              other={other}
              is_ticked={@ticked.has(other)}
              entered={@draft.ingredients.map(item => item.text())}
              on.tick={@ticks[other.dish.id] = value}
            />
          }
        </fieldset>
      }
      <SaveOrCancel on.cancel={on.close()}/>
    </form>
  </FormDialog>
}

view CopyRow(other: Serving, is_ticked: Bool, entered: List<Text>, on.tick: Bool) {
  (day, recipe) = (other.dish.day, other.dish.recipe)
  lost = missing_from(entered, recipe.ingredients)

  <div class="copy">
    <label>
      <input type="checkbox" checked={is_ticked} on.change={on.tick(checked)}/>
      "{day_name(day)}, {locale.date(date_of(other.week, day))}"
    </label>
    <small class="muted">"{recipe.ingredients.join(", ")} ({in_grams(recipe.salt)} salt)"</small>
    if is_ticked and not lost.is_empty() {
      <small class="warning">"It would lose {lost.join(", ")}."</small>
    }
  </div>
}

fn is_alike(one: Dish, other: Dish) -> Bool {
  one.recipe.salt == other.recipe.salt
    and missing_from(one.recipe.ingredients, other.recipe.ingredients).is_empty()
    and missing_from(other.recipe.ingredients, one.recipe.ingredients).is_empty()
}

// Picking a dish that has been served before fills in the whole form.
view NameOrEarlierDish(edit recipe: Draft<Recipe>) {
  live cookbook = Server.menus.cookbook()
  live typed = @recipe.name.text()
  live matches = (@cookbook else []).filter(
    earlier => not @typed.is_blank() and text_search.contains(earlier.name, @typed)
  )

  <div class="stack" style.gap="0.35rem">
    <label for="dish-name">"Dish"</label>
    <Combobox
      id="dish-name"
      placeholder="A new dish, or one that you've served before"
      no_options=""
      form-part={edit @recipe.name}
      text={@typed}
      options={@matches}
      on.input={editing.enter(edit @recipe.name, value)}
      on.pick={@recipe.set(value)}
    >
      view row(earlier) { "{earlier.name} ({in_grams(earlier.salt)})" }
    </Combobox>
  </div>
}

view IngredientsAndSalt(edit recipe: Draft<Recipe>, saved: Ingredients) {
  <IngredientsField label="Ingredients" value={edit @recipe.ingredients} saved={saved}>
    view hint(_) {
      <small class="muted">
        "Exclusions go by these words, so name the food group too, as in “cod, fish” or “cheddar, dairy”."
      </small>
    }
  </IngredientsField>
  <Field
    label="Salt in a portion, in grams"
    hint="400 mg of sodium is 1 g of salt."
    inputmode="decimal"
    value={edit @recipe.salt}
    required
  />
}
