// The dialogs in which a coordinator notes a senior's details.
import editing { Draft }
import form_state
import widgets/dialog
import ../../share/food { Ingredients }
import ../../share/senior { Profile }
import ../../src/group_board
import ../../src/seniors { ListedSenior }
import ./exclusion_advice { RuledOut, ask_if_unmatched }
import ./ingredients_field { IngredientsField }
import ./layout { AskBeforeLeaving, Field, FormDialog, SaveOrCancel }

pub view NewSeniorDialog(on.close) {
  var draft = Draft<Profile>.blank()
  var is_typing = false

  <SeniorDialog title="A new senior" is_typing={@is_typing} on.close={on.close()}>
    <form
      id="senior"
      edits={edit @draft}
      key="new"
      data-never-store=""
      on.submit={
        if await ask_if_unmatched([], form) {
          _ = await Server.seniors.add(form)
          on.close()
        }
      }
    >
      <ProfileFields profile={edit @draft} is_typing={edit @is_typing} saved_exclusions={[]}/>
      <SaveOrCancel on.cancel={on.close()}/>
    </form>
  </SeniorDialog>
}

pub view SeniorEditor(listed: ListedSenior, on.close) {
  var draft = Draft.of(listed.profile)
  var is_typing = false

  <SeniorDialog title={listed.profile.name} is_typing={@is_typing} on.close={on.close()}>
    <form
      id="senior"
      edits={edit @draft}
      key={listed.id}
      data-never-store=""
      on.submit={
        // allow(unchecked-edit): this only asks, and the update below takes the Edit.
        if await ask_if_unmatched(listed.profile.diet.excluded, form) {
          await Server.seniors.update(listed.id, form)
          on.close()
        }
      }
    >
      <ProfileFields
        profile={edit @draft}
        is_typing={edit @is_typing}
        saved_exclusions={listed.profile.diet.excluded}
      />
      <SaveOrCancel on.cancel={on.close()}/>
    </form>
  </SeniorDialog>
}

// Asks before Escape, Back or a reload loses a change. An exclusion that's still being typed isn't
// in the form's draft yet.
view SeniorDialog(title: Str, is_typing: Bool, on.close, children: view()) {
  live is_unsaved = is_typing or form_state.is_dirty("senior")
  var is_asking = false

  // This is a task so that the question goes if a slow save closes the form.
  task ask {
    run while @is_asking

    is_discarded = await dialog.confirm(
      "Close without saving what you've typed?",
      accept: "Discard",
      decline: "Keep editing",
      is_destructive: true,
    )
    if is_discarded { on.close() }
    @is_asking = false
  }

  // Chromium may give one Escape to both dialogs, which would only ask again.
  task decline_on_escape {
    run while @is_asking

    await Window.wait_for_key("Escape")
    @is_asking = false
  }

  <FormDialog title={title} on.close={if @is_unsaved { @is_asking = true } else { on.close() }}>
    <AskBeforeLeaving is_unsaved={@is_unsaved}/>
    children()
  </FormDialog>
}

view ProfileFields(
  edit profile: Draft<Profile>,
  edit is_typing: Bool,
  saved_exclusions: Ingredients,
) {
  live groups = Server.group_board.names()

  <Field label="Name" value={edit @profile.name} required autocomplete="off"/>
  <Field label="Phone" type="tel" value={edit @profile.phone} required autocomplete="off"/>
  <IngredientsField
    label="Excluded ingredients"
    value={edit @profile.diet.excluded}
    saved={saved_exclusions}
    also_suggested={(@groups else []).flat_map(names => names.map(name => Text(name)))}
    on.typing={@is_typing = value}
    // The field would otherwise undo a chip's correction, before the dialog could ask.
    on.keydown.escape={if @is_typing { event.stop_propagation() }}
  >
    view hint(excluded) {
      if @groups is some(groups) { <RuledOut excluded={excluded} groups={groups}/> }
    }
  </IngredientsField>
  <Field
    label="Weekly salt limit, in grams"
    hint="For all seven dinners together. 400 mg of sodium is 1 g of salt."
    inputmode="decimal"
    value={edit @profile.diet.salt_limit}
    required
  />
  <label>"Tips for whoever calls" <textarea value={edit @profile.tips}></textarea></label>
}
