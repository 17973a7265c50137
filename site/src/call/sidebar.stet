// What a volunteer keeps in view throughout a call.
import form_state
import widgets/dialog
import widgets/relative_time { RelativeTime }
import ../../../share/food { Grams, in_grams }
import ../../../share/senior { Note, Profile }
import ../../../src/call_sheet { CallSheet }
import ../layout { AskBeforeLeaving }

pub const note_form: Literal = "new-note"

pub view Sidebar(sheet: CallSheet, on.note: Note, on.skip) {
  fn ask_to_skip() {
    detail = "The kitchen won't cook for {sheet.profile.name} on any of its seven days."
    if await dialog.confirm("Skip this week?", detail: detail, accept: "Skip it") {
      await on.skip()
    }
  }

  is_ordering = sheet.is_open and sheet.status is not :skipped

  <aside class="stack">
    if is_ordering and sheet.obstacle is none { <SaltMeter sheet={sheet}/> }
    <Exclusions profile={sheet.profile}/>
    if sheet.is_open { <NoteForm sheet={sheet} on.save={await on.note(value)}/> }
    if is_ordering {
      <button on.click={await ask_to_skip()}>"No dinners this week…"</button>
    }
  </aside>
}

view Exclusions(profile: Profile) {
  <div class="part">
    <h3>"Excludes"</h3>
    <p class="chips">
      for i, word in profile.diet.excluded key i { <span class="badge danger">{word}</span> }
      if profile.diet.excluded.is_empty() { <span class="muted">"Nothing."</span> }
    </p>
  </div>
}

view SaltMeter(sheet: CallSheet) {
  limit = sheet.profile.diet.salt_limit
  parts: [(Literal, Str, Grams)] = [
    ("picked", "Picked so far", sheet.salt_picked),
    ("reserved", "Kept for the days left", sheet.salt_reserved),
    ("spare", "To spare", limit - sheet.salt_picked - sheet.salt_reserved),
  ]

  <div class="part salt">
    <h3>"Salt: up to {in_grams(limit)} this week"</h3>
    <div class="meter" aria-hidden="true">
      for i, part in parts key i {
        <span class={part.0} style.width="{100 * part.2.units / limit.units}%"></span>
      }
    </div>
    for i, part in parts key i {
      <p class="legend">
        <span class="swatch {part.0}"></span>{part.1}<strong>{in_grams(part.2)}</strong>
      </p>
    }
  </div>
}

view NoteForm(sheet: CallSheet, on.save: Note) {
  fn save(note: Note) { await on.save(note) }

  <AskBeforeLeaving is_unsaved={form_state.is_dirty(note_form)}/>
  <form
    id={note_form}
    class="part"
    data-never-store=""
    on.submit={
      await save(form)
      form.reset()
    }
  >
    <h3>"Note for the next caller"</h3>
    if not sheet.note.is_blank() {
      <p class="note">
        "“{sheet.note}” "
        <button type="button" class="link" on.click={await on.save("")}>"Clear"</button>
      </p>
    }
    <div class="input">
      <input
        name="note"
        aria-label="A new note"
        placeholder="No answer, try after 3"
        required
        autocomplete="off"
      />
      <button class="small">
        if sheet.note.is_blank() { "Save" } else { "Replace" }
      </button>
    </div>
    <small class="muted">
      "Each pick is saved as you go."
      if sheet.last_save is some(last) {
        " Last saved by {last.by}, " <RelativeTime at={last.at} is_past={true}/> "."
      }
    </small>
  </form>
}
