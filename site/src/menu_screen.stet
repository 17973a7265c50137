// Where the coordinator enters each day's dishes.
import calls
import icons { Icon }
import widgets/dialog
import ../../share/food { Dish, in_grams, most_dishes_a_day }
import ../../share/weeks { Day, Week, day_name, every_day }
import ../../src/calendar { ShownWeek }
import ../../src/menus
import ./dish_forms { DishEditor, NewDishDialog }
import ./layout { Shell }
import ./menu_notices { CopyForm, EmptyDays, LeftOut, TimeZoneNotice, UncheckedNotice }
import ./this_weeks_warnings { ThisWeeksWarnings }
import ./week_header { WeekHeader, short_date }

view MenuScreen(edit week: Week? = none) at "/menu" in Shell {
  live board = await Server.menus.board(@week)
  live time_zone = await Server.calendar.time_zone()

  <WeekHeader title="Menu" shown={@board.shown} on.move={@week = value}/>
  <ThisWeeksWarnings/>
  <TimeZoneNotice saved={@time_zone}/>
  if @board.shown.phase is not :over { <UncheckedNotice count={@board.unchecked}/> }
  if @board.shown.phase is :open {
    <EmptyDays dishes={@board.dishes}/>
    <LeftOut week={@board.shown.week}/>
    if @board.dishes.is_empty() {
      <CopyForm week={@board.shown.week} sources={@board.weeks_to_copy}/>
    }
  }
  <div>
    for day in every_day {
      <MenuDay
        key="{@board.shown.week}"
        shown={@board.shown}
        day={day}
        dishes={@board.dishes.filter(dish => dish.day == day)}
      />
    }
  </div>
}

view MenuDay(shown: ShownWeek, day: Day, dishes: List<Dish>) {
  var is_adding = false

  <div class="day" role="group" aria-label={day_name(day)}>
    <hgroup><h2>{day_name(day)}</h2><p>{short_date(shown.week, day)}</p></hgroup>
    <div class="dishes" tabindex="-1">
      for dish in dishes { <DishCard shown={shown} dish={dish}/> }
      if shown.phase is :open and dishes.size < most_dishes_a_day {
        <button
          class="ghost add"
          aria-label="Add a dish to {day_name(day)}"
          on.click={@is_adding = true}
        >
          <Icon name={icons.plus}/>"Add a dish"
        </button>
      } else if dishes.is_empty() {
        <p class="muted">"No dishes."</p>
      }
    </div>
  </div>
  if @is_adding {
    <NewDishDialog week={shown.week} day={day} on.close={@is_adding = false}/>
  }
}

view DishCard(shown: ShownWeek, dish: Dish) {
  live name = "{day_name(dish.day)}'s {dish.recipe.name}"
  live decision = calls.deciding_on(dish)
  var is_editing = false

  fn remove() {
    detail = "Anyone who has chosen it will need another call."
    if await dialog.confirm(
      "Remove {@name}?",
      detail: detail,
      accept: "Remove",
      is_destructive: true,
    ) {
      await Server.menus.remove_dish(shown.week, @decision.seen)
    }
  }

  <article class="card dish">
    <h3>{dish.recipe.name}</h3>
    <small class="muted">{dish.recipe.ingredients.join(", ")}</small>
    <div class="row">
      <span class="badge">"{in_grams(dish.recipe.salt)} salt"</span>
      if shown.phase is not :over {
        <button
          class="icon ghost small end"
          aria-label="Correct {@name}"
          title="Correct"
          on.click={@is_editing = true}
        >
          <Icon name={icons.pencil}/>
        </button>
      }
      if shown.phase is :open {
        <button
          class="icon ghost small"
          aria-label="Remove {@name}"
          title="Remove"
          on.click={await remove()}
        >
          <Icon name={icons.trash_2}/>
        </button>
      }
    </div>
  </article>
  if @is_editing {
    <DishEditor key={dish.id} week={shown.week} dish={dish} on.close={@is_editing = false}/>
  }
}
