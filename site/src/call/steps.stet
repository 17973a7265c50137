// The steps of a call, and the tabs that show how far it has got.
import icons { Icon }
import widgets/tabs
import ../../../share/food { Dish }
import ../../../share/weeks { Day, day_name, every_day }

pub type Step = day(Day) | read_back

pub fn dinner_on(dinners: [Dish], day: Day) -> Dish? {
  dinners.first_where(dish => dish.day == day)
}

// A call goes on from the first day that has no dinner.
pub fn next_step(dinners: [Dish]) -> Step {
  for day in every_day {
    if dinner_on(dinners, day) is none { return :day(day) }
  }

  :read_back
}

pub view StepTabs(dinners: List<Dish>, edit step: Step) {
  live all_steps = every_day.map(day => Step.day(day)) + [Step.read_back]

  <div class="steps">
    <tabs.Tabs
      id="steps"
      aria-label="Steps of the call"
      is_vertical={true}
      items={@all_steps}
      selected={@step}
      on.select={@step = value}
    >
      view label(item) {
        match item {
          :day(day) => <DayLabel day={day} dinner={dinner_on(dinners, day)}/>
          :read_back => {
            <span class="mark"><Icon name={icons.list_checks}/></span>
            <span class="words"><strong>"Read back"</strong></span>
          }
        }
      }
    </tabs.Tabs>
  </div>
}

view DayLabel(day: Day, dinner: Dish?) {
  <span class="mark" class.done={dinner is not none} aria-hidden="true">
    {day_name(day).first_bytes(1)}
  </span>
  <span class="words">
    <strong>{day_name(day)}</strong><small>{dinner?.recipe.name else "Not picked"}</small>
  </span>
}
