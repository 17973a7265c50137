// A list of ingredients in a form's draft, shown as chips.
import editing { Draft }
import text_search
import widgets/combobox { MultiSelect, Option }
import ../../share/food { Ingredients }
import ../../src/menus

// If someone else changes the list meanwhile, the form asks whose to keep, but doesn't show theirs.
// So this names whatever `saved` has that the draft lacks.
pub view IngredientsField(
  label: Str,
  edit value: Draft<Ingredients>,
  saved: Ingredients,
  hint: view(List<Text>),
) {
  live chosen = @value.map(item => Option { value: item.text(), label: item.text() })
  var typed = ""
  live entered = with_last(@value.map(item => item.text()), @typed.trim())
  live removed = saved.filter(name => not @entered.has(name))
  live known = Server.menus.ingredients()
  live suggested = (@known else []).filter(
    name => not @typed.is_blank() and text_search.contains(name, @typed.trim())
  )

  fn choose(options: [Option]) {
    @value.clear()
    for option in options { editing.enter(edit @value.add(), option.value) }
  }

  <div class="stack" style.gap="0.35rem">
    <label for="ingredients">{label}</label>
    <MultiSelect
      id="ingredients"
      placeholder="Type one, then a comma"
      allows_custom={true}
      no_options=""
      form-part={edit @value}
      chosen={@chosen}
      options={@suggested.map(name => Option { value: name, label: name })}
      on.search={@typed = value}
      on.change={choose(value)}
    />
    if not @removed.is_empty() {
      <small class="warning">"Saving this list would remove {@removed.join(", ")}."</small>
    }
    hint(@entered)
  </div>
}

// What's still being typed is saved too, so it counts before it becomes a chip.
fn with_last(take names: List<Text>, last: Str) -> List<Text> {
  if not last.is_empty() and not names.has(last) { names.push(last) }
  names
}
