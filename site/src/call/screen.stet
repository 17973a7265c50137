// A call with one senior, which goes through the seven days and ends by reading the week back.
import calls { CallError }
import icons { Icon }
import router
import widgets/tabs
import widgets/toasts
import ../../../share/food { Dish }
import ../../../share/weeks { Week }
import ../../../src/call_sheet { CallSheet }
import ../../../src/orders
import ../layout { Shell }
import ../week_header { week_label }
import ./day_step { DayStep }
import ./read_back { DinnerList, ReadBack }
import ./steps { StepTabs, next_step }

view CallScreen(week: Week, senior_id: Text) at "/calls/{week}/{senior_id}" in Shell {
  live sheet = await Server.call_sheet.get(week, senior_id)
  live decision = calls.deciding_on(@sheet.version)

  // This isn't a live value, so that someone else's pick doesn't turn the page in mid-sentence.
  var step = next_step(@sheet.version.dinners)

  fn pick(dish: Dish) {
    await Server.orders.pick(@decision.seen, dish) catch error { fail reworded(error) }
    @step = next_step(@sheet.version.dinners)
  }

  fn confirm() {
    await Server.orders.confirm(@decision.seen) catch error { fail reworded(error) }
    toasts.show("{@sheet.profile.name}'s week is confirmed.", kind: :success)
    router.push("/?week={week}")
  }

  <title>"Calling {@sheet.profile.name}"</title>
  <CallHeader sheet={@sheet}/>
  <div class="call">
    if not @sheet.is_open {
      <div class="card stack">
        <h2>"Orders for this week are closed"</h2>
        if @sheet.status is :confirmed {
          <DinnerList dinners={@sheet.version.dinners}/>
        } else {
          <p>"No dinners were ordered."</p>
        }
      </div>
    } else if @sheet.obstacle is some(reason) {
      <div class="card stack">
        <h2>"There's nothing to offer yet"</h2>
        <p>{reason}</p>
        <p class="muted">
          "The call can go ahead once the coordinator has added a dish that fits."
        </p>
      </div>
    } else {
      <div class="card guide">
        <StepTabs dinners={@sheet.version.dinners} step={edit @step}/>
        <tabs.Panel id="steps" class="step stack">
          match @step {
            :day(day) => <DayStep
              key={day}
              sheet={@sheet}
              choices={@sheet.days[day]}
              on.pick={await pick(value)}
            />
            :read_back => <ReadBack sheet={@sheet} on.confirm={await confirm()}/>
          }
        </tabs.Panel>
      </div>
    }
  </div>
}

view CallHeader(sheet: CallSheet) {
  <header>
    <hgroup>
      <h1>{sheet.profile.name}</h1>
      <p class="row">
        "Dinners for {week_label(sheet.version.week)}"
        <span class="badge {sheet.status.tone}">{sheet.status.label}</span>
      </p>
    </hgroup>
    <a class="button ghost" href="/?week={sheet.version.week}">
      <Icon name={icons.arrow_left}/>"All calls"
    </a>
    <a class="button" href="tel:{sheet.profile.phone}">
      <Icon name={icons.phone}/>{sheet.profile.phone}
    </a>
  </header>
}

fn reworded(error: CallError) -> CallError {
  if error.code != "changed_elsewhere" { return error }
  calls.invalid(
    "That wasn't saved, because someone else has changed this week. Check what's shown now, and try again."
  )
}
