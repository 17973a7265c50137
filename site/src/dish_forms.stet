// The dialogs in which a coordinator adds a dish, or corrects one.
import editing { Draft }
import text_search
import widgets/combobox { Combobox }
import ../../share/food { Dish, Ingredients, Recipe, in_grams }
import ../../share/weeks { Day, Week, day_name }
import ../../src/menus
import ./ingredients_field { IngredientsField }
import ./layout { Field, FormDialog, SaveOrCancel }

pub view NewDishDialog(week: Week, day: Day, on.close) {
  var draft = Draft<Recipe>.blank()

  <FormDialog title="A dish for {day_name(day)}" on.close={on.close()}>
    <form
      edits={edit @draft}
      key="{week} {day}"
      on.submit={
        await Server.menus.add_dish(week, day, form)
        on.close()
      }
    >
      <NameOrEarlierDish recipe={edit @draft}/>
      <IngredientsAndSalt recipe={edit @draft} saved={[]}/>
      <SaveOrCancel on.cancel={on.close()}/>
    </form>
  </FormDialog>
}

pub view DishEditor(week: Week, dish: Dish, on.close) {
  var draft = Draft.of(dish.recipe)

  <FormDialog title="{day_name(dish.day)}'s {dish.recipe.name}" on.close={on.close()}>
    <p class="muted">
      "Anyone who chose this keeps it if it still fits. To serve something else, remove it and add a new dish."
    </p>
    <form
      edits={edit @draft}
      key={dish.id}
      on.submit={
        await Server.menus.correct_dish(week, dish.id, form)
        on.close()
      }
    >
      <Field label="Dish" value={edit @draft.name} required autocomplete="off"/>
      <IngredientsAndSalt recipe={edit @draft} saved={dish.recipe.ingredients}/>
      <SaveOrCancel on.cancel={on.close()}/>
    </form>
  </FormDialog>
}

// Picking a dish that has been served before fills in the whole form.
view NameOrEarlierDish(edit recipe: Draft<Recipe>) {
  live cookbook = Server.menus.cookbook()
  live typed = @recipe.name.text()
  live matches = (@cookbook else []).filter(
    earlier => not @typed.is_blank() and text_search.contains(earlier.name, @typed)
  )

  <div class="stack" style.gap="0.35rem">
    <label for="dish-name">"Dish"</label>
    <Combobox
      id="dish-name"
      placeholder="A new dish, or one that you've served before"
      no_options=""
      form-part={edit @recipe.name}
      text={@typed}
      options={@matches}
      on.input={editing.enter(edit @recipe.name, value)}
      on.pick={@recipe.set(value)}
    >
      view row(earlier) { "{earlier.name} ({in_grams(earlier.salt)})" }
    </Combobox>
  </div>
}

view IngredientsAndSalt(edit recipe: Draft<Recipe>, saved: Ingredients) {
  <IngredientsField label="Ingredients" value={edit @recipe.ingredients} saved={saved}>
    view hint(_) {
      <small class="muted">
        "Exclusions go by these words, so name the food group too, as in “cod, fish” or “cheddar, dairy”."
      </small>
    }
  </IngredientsField>
  <Field
    label="Salt in a portion, in grams"
    hint="400 mg of sodium is 1 g of salt."
    inputmode="decimal"
    value={edit @recipe.salt}
    required
  />
}
