// A call with one senior, which goes through the seven days and ends by reading the week back.
import calls { CallError }
import form_state
import icons { Icon }
import router
import widgets/tabs
import widgets/toasts
import ../../../share/food { Dish }
import ../../../share/senior { Note }
import ../../../share/weeks { Week }
import ../../../src/call_sheet { CallSheet }
import ../../../src/orders { Repeated }
import ../layout { Shell }
import ../week_header { week_label }
import ./day_step { DayStep }
import ./last_week { SameAsLastWeek }
import ./read_back { DinnerList, ReadBack }
import ./sidebar { Sidebar, note_form }
import ./steps { StepTabs, next_step }

view CallScreen(week: Week, senior_id: Text) at "/calls/{week}/{senior_id}" in Shell {
  live sheet = await Server.call_sheet.get(week, senior_id)
  live decision = calls.deciding_on(@sheet.version)

  // This isn't a live value, so that someone else's pick doesn't turn the page in mid-sentence.
  var step = next_step(@sheet.version.dinners)
  var repeated: Repeated? = none

  fn pick(dish: Dish) {
    await Server.orders.pick(@decision.seen, dish) catch error { fail reworded(error) }
    @step = next_step(@sheet.version.dinners)
  }

  fn repeat_last_week() {
    @repeated = none
    @repeated = await Server.orders.repeat_last_week(@decision.seen) catch error {
      fail reworded(error)
    }

    @step = next_step(@sheet.version.dinners)
  }

  fn confirm() {
    await Server.orders.confirm(@decision.seen) catch error { fail reworded(error) }
    toasts.show("{@sheet.profile.name}'s week is confirmed.", kind: :success)
    if not form_state.is_dirty(note_form) { router.push("/?week={week}") }
  }

  fn set_skipped(is_skipped: Bool) {
    await Server.orders.set_skipped(@decision.seen, is_skipped) catch error { fail reworded(error) }
  }

  fn leave_note(note: Note) {
    await Server.orders.leave_note(@decision.seen, note) catch error { fail reworded(error) }
  }

  <title>"Calling {@sheet.profile.name}"</title>
  <CallHeader sheet={@sheet}/>
  if not @sheet.profile.tips.is_blank() {
    <p class="alert"><Icon name={icons.lightbulb}/>{@sheet.profile.tips}</p>
  }
  <div class="call">
    if not @sheet.is_open or @sheet.status is :skipped or @sheet.obstacle is not none {
      <NothingToPick sheet={@sheet} on.reopen={await set_skipped(false)}/>
    } else {
      <div class="stack">
        <SameAsLastWeek sheet={@sheet} outcome={@repeated} on.repeat={await repeat_last_week()}/>
        <div class="card guide">
          <StepTabs dinners={@sheet.version.dinners} step={edit @step}/>
          <tabs.Panel id="steps" class="step stack">
            match @step {
              :day(day) => <DayStep
                key={day}
                sheet={@sheet}
                choices={@sheet.days[day]}
                on.pick={await pick(value)}
              />
              :read_back => <ReadBack sheet={@sheet} on.confirm={await confirm()}/>
            }
          </tabs.Panel>
        </div>
      </div>
    }
    <Sidebar sheet={@sheet} on.note={await leave_note(value)} on.skip={await set_skipped(true)}/>
  </div>
}

view NothingToPick(sheet: CallSheet, on.reopen) {
  <div class="card stack">
    if not sheet.is_open {
      <h2>"Orders for this week are closed"</h2>
      if sheet.status is :confirmed {
        <DinnerList dinners={sheet.version.dinners}/>
      } else {
        <p>"No dinners were ordered."</p>
      }
    } else if sheet.status is :skipped {
      <h2>"No dinners this week"</h2>
      <p>"{sheet.profile.name} is skipping this week, and the kitchen won't cook for them."</p>
      <p><button on.click={await on.reopen()}>"Pick dinners after all"</button></p>
    } else if sheet.obstacle is some(reason) {
      <h2>"There's nothing to offer yet"</h2>
      <p>{reason}</p>
      <p class="muted">"The call can go ahead once the coordinator has added a dish that fits."</p>
    }
  </div>
}

view CallHeader(sheet: CallSheet) {
  <header>
    <hgroup>
      <h1>{sheet.profile.name}</h1>
      <p class="row">
        "Dinners for {week_label(sheet.version.week)}"
        <span class="badge {sheet.status.tone}">{sheet.status.label}</span>
      </p>
    </hgroup>
    <a class="button ghost" href="/?week={sheet.version.week}">
      <Icon name={icons.arrow_left}/>"All calls"
    </a>
    <a class="button" href="tel:{sheet.profile.phone}">
      <Icon name={icons.phone}/>{sheet.profile.phone}
    </a>
  </header>
}

fn reworded(error: CallError) -> CallError {
  if error.code != "changed_elsewhere" { return error }
  calls.invalid(
    "That wasn't saved, because someone else has changed this week. Check what's shown now, and try again."
  )
}
