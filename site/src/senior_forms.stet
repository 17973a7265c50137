// The dialogs in which a coordinator notes a senior's details.
import editing { Draft }
import widgets/dialog
import ../../share/senior { Profile }
import ../../src/seniors
import ./ingredients_field { IngredientsField }
import ./layout { Field }

pub view NewSeniorDialog(on.close) {
  var draft = Draft<Profile>.blank()

  <dialog.AlertDialog aria-label="A new senior" on.close={on.close()}>
    <h2>"A new senior"</h2>
    <form
      edits={edit @draft}
      key="new"
      data-never-store=""
      on.submit={
        _ = await Server.seniors.add(form)
        on.close()
      }
    >
      <ProfileFields profile={edit @draft}/>
      <footer>
        <button type="button" on.click={on.close()}>"Cancel"</button>
        <button class="primary">"Save"</button>
      </footer>
    </form>
  </dialog.AlertDialog>
}

view ProfileFields(edit profile: Draft<Profile>) {
  <Field label="Name" value={edit @profile.name} required autocomplete="off"/>
  <Field label="Phone" type="tel" value={edit @profile.phone} required autocomplete="off"/>
  <IngredientsField label="Excluded ingredients" value={edit @profile.diet.excluded}/>
  <Field
    label="Weekly salt limit, in grams"
    hint="For all seven dinners together. 400 mg of sodium is 1 g of salt."
    inputmode="decimal"
    value={edit @profile.diet.salt_limit}
    required
  />
  <label>"Tips for whoever calls" <textarea value={edit @profile.tips}></textarea></label>
}
