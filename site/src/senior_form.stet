// The dialog in which a coordinator notes a senior's details.
import editing { Draft }
import form_state
import widgets/dialog
import ../../share/food { Ingredients }
import ../../src/group_board
import ../../src/seniors { ListedSenior }
import ./exclusion_advice { RuledOut, ask_if_unmatched }
import ./ingredients_field { IngredientsField }
import ./layout { AskBeforeLeaving, Field, FormDialog, SaveOrCancel }

// This adds a senior, unless it's given one to edit.
pub view SeniorDialog(listed: ListedSenior? = none, on.close) {
  var draft = Draft.of(copy listed?.profile)
  var is_typing = false  // An exclusion that's still being typed isn't in the draft yet.
  live saved_exclusions: Ingredients = listed?.profile.diet.excluded else []
  live groups = Server.group_board.names()

  <AskingDialog
    title={listed?.profile.name else "A new senior"}
    is_unsaved={@is_typing or form_state.is_dirty("senior")}
    on.close={on.close()}
  >
    <form
      id="senior"
      edits={edit @draft}
      key={listed?.id else "new"}
      data-never-store=""
      on.submit={
        // allow(unchecked-edit): this only asks, and the update below takes the Edit.
        if await ask_if_unmatched(@saved_exclusions, form) {
          match listed {
            some(senior) => await Server.seniors.update(senior.id, form)
            none => _ = await Server.seniors.add(form)
          }

          on.close()
        }
      }
    >
      <Field label="Name" value={edit @draft.name} required autocomplete="off"/>
      <Field label="Phone" type="tel" value={edit @draft.phone} required autocomplete="off"/>
      <IngredientsField
        label="Excluded ingredients"
        value={edit @draft.diet.excluded}
        saved={@saved_exclusions}
        also_suggested={(@groups else []).flat_map(names => names.map(name => Text(name)))}
        on.typing={@is_typing = value}
        // The field would otherwise undo a chip's correction, before the dialog could ask.
        on.keydown.escape={if @is_typing { event.stop_propagation() }}
      >
        view hint(excluded) {
          if @groups is some(groups) { <RuledOut excluded={excluded} groups={groups}/> }
        }
      </IngredientsField>
      <Field
        label="Weekly salt limit, in grams"
        hint="For all seven dinners together. 400 mg of sodium is 1 g of salt."
        inputmode="decimal"
        value={edit @draft.diet.salt_limit}
        required
      />
      <label>"Tips for whoever calls" <textarea value={edit @draft.tips}></textarea></label>
      <SaveOrCancel on.cancel={on.close()}/>
    </form>
  </AskingDialog>
}

// Asks before Escape, Back or a reload loses a change.
view AskingDialog(title: Str, is_unsaved: Bool, on.close, children: view()) {
  var is_asking = false

  // This is a task so that the question goes if a slow save closes the form.
  task ask {
    run while @is_asking

    is_discarded = await dialog.confirm(
      "Close without saving what you've typed?",
      accept: "Discard",
      decline: "Keep editing",
      is_destructive: true,
    )
    if is_discarded { on.close() }
    @is_asking = false
  }

  // Chromium may give one Escape to both dialogs, which would only ask again.
  task decline_on_escape {
    run while @is_asking

    await Window.wait_for_key("Escape")
    @is_asking = false
  }

  <FormDialog title={title} on.close={if is_unsaved { @is_asking = true } else { on.close() }}>
    <AskBeforeLeaving is_unsaved={is_unsaved}/>
    children()
  </FormDialog>
}
