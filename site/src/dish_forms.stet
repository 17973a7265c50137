// The dialogs in which a coordinator adds a dish, or corrects one.
import editing { Draft }
import ../../share/food { Dish, Recipe }
import ../../share/weeks { Day, Week, day_name }
import ../../src/menus
import ./ingredients_field { IngredientsField }
import ./layout { Field, FormDialog, SaveOrCancel }

pub view NewDishDialog(week: Week, day: Day, on.close) {
  var draft = Draft<Recipe>.blank()

  <FormDialog title="A dish for {day_name(day)}" on.close={on.close()}>
    <form
      edits={edit @draft}
      key="{week} {day}"
      on.submit={
        await Server.menus.add_dish(week, day, form)
        on.close()
      }
    >
      <RecipeFields recipe={edit @draft}/>
      <SaveOrCancel on.cancel={on.close()}/>
    </form>
  </FormDialog>
}

pub view DishEditor(week: Week, dish: Dish, on.close) {
  var draft = Draft.of(dish.recipe)

  <FormDialog title="{day_name(dish.day)}'s {dish.recipe.name}" on.close={on.close()}>
    <p class="muted">
      "Anyone who chose this keeps it if it still fits. To serve something else, remove it and add a new dish."
    </p>
    <form
      edits={edit @draft}
      key={dish.id}
      on.submit={
        await Server.menus.correct_dish(week, dish.id, form)
        on.close()
      }
    >
      <RecipeFields recipe={edit @draft}/>
      <SaveOrCancel on.cancel={on.close()}/>
    </form>
  </FormDialog>
}

view RecipeFields(edit recipe: Draft<Recipe>) {
  <Field label="Dish" value={edit @recipe.name} required autofocus autocomplete="off"/>
  <IngredientsField label="Ingredients" value={edit @recipe.ingredients}>
    <small class="muted">
      "Exclusions go by these words, so name the food group too, as in “cod, fish” or “cheddar, dairy”."
    </small>
  </IngredientsField>
  <Field
    label="Salt in a portion, in grams"
    hint="400 mg of sodium is 1 g of salt."
    inputmode="decimal"
    value={edit @recipe.salt}
    required
  />
}
