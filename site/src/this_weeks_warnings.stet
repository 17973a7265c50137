// The screens open at next week, so the coordinator could miss a warning about this one.
import icons { Icon }
import ../../share/weeks { Week }
import ../../src/kitchen

pub view ThisWeeksWarnings() {
  live week_with_warnings = Server.kitchen.week_with_warnings()

  some(some(warned)) = @week_with_warnings else return

  if warned.has_late_changes {
    <Pointer week={warned.week} link="See what to tell the kitchen">
      "A change affects dinners that were ordered for this week."
    </Pointer>
  }
  if warned.has_unconfirmed {
    <Pointer week={warned.week} link="See who to phone">
      "Someone picked dinners for this week, but none are coming."
    </Pointer>
  }
}

view Pointer(week: Week, link: Str, children: view()) {
  <p class="alert danger screen-only">
    <Icon name={icons.triangle_alert}/>
    <span>children() " " <a href="/kitchen?week={week}">{link}</a></span>
  </p>
}
