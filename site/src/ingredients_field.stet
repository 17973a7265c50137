// A list of ingredients in a form's draft, shown as chips.
import editing { Draft }
import widgets/combobox { MultiSelect, Option }
import ../../share/food { Ingredients }

pub view IngredientsField(label: Str, edit value: Draft<Ingredients>, children: view()) {
  live chosen = @value.map(item => Option { value: item.text(), label: item.text() })

  fn choose(options: [Option]) {
    @value.clear()
    for option in options { editing.enter(edit @value.add(), option.value) }
  }

  <div class="stack" style.gap="0.35rem">
    <label for="ingredients">{label}</label>
    <MultiSelect
      id="ingredients"
      placeholder="Type one, then a comma"
      allows_custom={true}
      no_options=""
      form-part={edit @value}
      chosen={@chosen}
      options={[]}
      on.change={choose(value)}
    />
    children()
  </div>
}
