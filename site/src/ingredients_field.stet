// A list of ingredients in a form's draft, shown as chips.
import editing { Draft }
import text_search
import widgets/combobox { MultiSelect, Option }
import ../../share/food { Ingredient, Ingredients }
import ../../src/menus

pub view IngredientsField(
  label: Str,
  edit value: Draft<Ingredients>,
  saved: Ingredients,
  also_suggested: List<Text> = [],
  on.typing: Bool,
  hint: view(List<Text>),
  ...FoodChips,
) {
  <FoodChips
    id="ingredients"
    label={label}
    form-part={edit @value}
    listed={@value.map(item => Text(item.text()))}
    saved={saved}
    also_suggested={also_suggested}
    on.choose={@value.replace_range(0, @value.size, as_drafts(value))}
    on.typing={on.typing(value)}
    ...
  >
    view below(entered) { hint(entered) }
  </FoodChips>
}

// The rows for a list's draft. They're entered as text, so that one which doesn't fit stays and
// stops the form. Each kind of list has its own type of draft, so the caller puts them in.
pub fn as_drafts(foods: [Text]) -> List<Draft<Ingredient>> {
  foods.map(food => {
    var item = Draft<Ingredient>.blank()
    editing.enter(edit item, food)
    item
  })
}

// If someone else changes the list meanwhile, the form asks whose to keep, but doesn't show theirs.
// So this names whatever `saved` has that the draft lacks. `on.typing` is told whether the field
// shows a change that `on.choose` hasn't had yet.
pub view FoodChips(
  id: HtmlName,
  label: Str,
  listed: List<Text>,
  saved: List<Ingredient>,
  also_suggested: List<Text> = [],
  on.choose: List<Text>,
  on.typing: Bool,
  below: view(List<Text>),
  ...MultiSelect,
) {
  var typed = ""
  var edit_count = 0
  live entered = with_last(listed, @typed.trim())
  live removed = saved.filter(name => not @entered.has(name))
  live known = Server.menus.ingredients()
  live suggested = Set.of(also_suggested + (@known else []))
    .keys()
    .filter(name => not @typed.is_blank() and text_search.contains(name, @typed.trim()))
    .filter(name => not listed.has(name))

  // A chip that's being corrected stays in `listed`, even if it's erased, so this goes by what's
  // drawn.
  task report_typing {
    restart on @edit_count, listed

    await next_draw()
    chips = Window.find("[data-chip-of={id}]", "").map(chip => chip.0)
    shown = with_last(chips, @typed.trim())
    on.typing(Set.of(shown) != Set.of(listed.map(name => Text(name.trim()))))
  }

  <div class="stack" style.gap="0.35rem">
    <label for={id}>{label}</label>
    <MultiSelect
      id={id}
      placeholder="Type one, then a comma"
      allows_custom={true}
      no_options=""
      chosen={listed.map(name => Option { value: name, label: name })}
      options={options_for(@typed.trim(), @suggested)}
      on.search={
        @typed = value
        @edit_count += 1
      }
      on.change={on.choose(Set.of(value.map(option => copy option.label)).keys())}
      ...
    >
      view chip(food) { <span data-chip-of={id}>{food.label}</span> }
    </MultiSelect>
    if not @removed.is_empty() {
      <small class="warning">"Saving this list would remove {@removed.join(", ")}."</small>
    }
    below(@entered)
  </div>
}

// A MultiSelect's first option starts out active, so Enter takes it. That has to be what was typed.
// Its value is one that no chip has, or it would be left out once that food was listed.
fn options_for(typed: Str, suggested: [Text]) -> List<Option> {
  claim result.is_empty() or result[0].label == typed

  if suggested.is_empty() { return [] }
  others = suggested.filter(name => name != typed)
  [Option { value: "", label: typed }] + others.map(name => Option { value: name, label: name })
}

// What's still being typed is saved too, so it counts before it becomes a chip.
fn with_last(take names: List<Text>, last: Str) -> List<Text> {
  if not last.is_empty() and not names.has(last) { names.push(last) }
  names
}
