// The screens open at next week, so the coordinator could miss a warning about this one.
import icons { Icon }
import ../../src/kitchen

pub view LateChanges() {
  live week_with_warnings = Server.kitchen.week_with_warnings()

  some(some(week)) = @week_with_warnings else return

  <p class="alert danger screen-only">
    <Icon name={icons.triangle_alert}/>
    <span>
      "A change affects dinners that were ordered for this week. "
      <a href="/kitchen?week={week}">"See what to tell the kitchen"</a>
    </span>
  </p>
}
