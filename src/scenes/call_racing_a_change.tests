// In these scenes the coordinator makes a change just as two volunteers confirm Edith's week.
import calls { Edit, ExportCall, Seen }
import tasks
import server/scenarios { TestClient }
import ../../share/food { Diet }
import ../../share/senior { Profile }
import ../food_groups
import ../helpers/accounts { joined }
import ../helpers/beginnings { set_up }
import ../helpers/calling { choose, chosen, confirm_week, fresh, picking, sheet }
import ../helpers/dishes { dish_named, no_copies }
import ../helpers/groups { add_group, latest }
import ../helpers/samples { next_week, plain_week, recipe }
import ../helpers/senior_list { set_paused }
import ../kitchen
import ../main { play }
import ../menus
import ../orders
import ../seniors

with scenarios

// Sends the change while two volunteers each send the same save. Returns whether one was accepted.
fn race<T: Owned>(
  office: TestClient,
  change: ExportCall<T>,
  ann: TestClient,
  save: ExportCall<()>,
) -> Bool {
  // A simulation tries only a few orders of so long a scene, so each side also gets a head start.
  (volunteers, head_start) = ([copy ann, joined("bo")], each(-1s, 0s, 1s))
  replies = simulate(only: [], () => tasks.map_index(3, i => {
    _ = tasks.sleep(if i == 2 { 1s + head_start } else { 1s })
    if i == 2 { office.post_call(change) } else { volunteers[i].post_call(save) }
  }))

  accepted = replies[..2].count(reply => reply.status() == 200)
  expect replies[2].status() == 200 and accepted <= 1
  expect replies.all(reply => reply.status() < 500)
  if head_start != 0s { expect (accepted == 1) == (head_start > 0s) }
  accepted == 1
}

fn new_diet(id: Str, diet: Diet) -> ExportCall<Profile> {
  Server.seniors.update(id, Edit.of(samples.edith(), Profile { ..samples.edith(), diet }))
}

// Has a dish's name once for each portion.
fn cooked(office: TestClient) -> List<Text> {
  totals = office.send(Server.kitchen.sheet(next_week)).totals
  totals.flat_map(total => List.filled(total.portions, Text(total.dish.recipe.name)))
}

test "a week that's confirmed just as her diet changes isn't cooked" {
  play(() => {
    (office, ann, edith) = set_up()
    choose(ann, edith, plain_week)
    choose(ann, edith, ["Baked ham"])  // 8.5 g
    diet = each(
      Diet { excluded: ["ham"], salt_limit: 9 },
      Diet { ..samples.edith().diet, salt_limit: 8.49 },
    )
    was_confirmed =
      race(office, new_diet(edith, diet), ann, Server.orders.confirm(fresh(ann, edith)))
    expect sheet(ann, edith).status == if was_confirmed { :call_back } else { :started }
    expect chosen(ann, edith) == plain_week[1..].map(name => Text(name))
    expect cooked(office).is_empty()
  })
}

test "a week that's confirmed just as one of its dishes is removed isn't cooked" {
  play(() => {
    (office, ann, edith) = set_up()
    choose(ann, edith, plain_week)
    removal = Server.menus.remove_dish(next_week, Seen.of(dish_named(office, "Lentil soup")))
    was_confirmed = race(office, removal, ann, Server.orders.confirm(fresh(ann, edith)))
    expect sheet(ann, edith).status == if was_confirmed { :call_back } else { :started }
    expect chosen(ann, edith) == plain_week[1..].map(name => Text(name))
    expect cooked(office).is_empty()
  })
}

test "a week that's confirmed just as a dish is corrected is cooked only if it still fits" {
  (ingredients, still_fits) = each(("lentils, fish stock", false), ("lentils, bacon", true))
  play(() => {
    (office, ann, edith) = set_up()
    choose(ann, edith, plain_week)
    soup = dish_named(office, "Lentil soup")
    change = Edit.of(soup.recipe, recipe("Lentil soup", 1, ingredients))
    correction = Server.menus.correct_dish(next_week, soup.id, no_copies(), change)
    was_confirmed = race(office, correction, ann, Server.orders.confirm(fresh(ann, edith)))
    expect sheet(ann, edith).status == match (was_confirmed, still_fits) {
      (true, true) => :confirmed
      (true, false) => :call_back
      (false, _) => :started
    }

    expect cooked(office)
      == if was_confirmed and still_fits { plain_week.map(name => Text(name)) } else { [] }
  })
}

test "a week that's confirmed just as she's paused is cooked only once she's back" {
  play(() => {
    (office, ann, edith) = set_up()
    choose(ann, edith, plain_week)
    pause = Server.seniors.set_paused(Seen.of(office.send(Server.seniors.list())[0]), true)
    was_confirmed = race(office, pause, ann, Server.orders.confirm(fresh(ann, edith)))
    expect cooked(office).is_empty()
    set_paused(office, edith, false)
    expect cooked(office) == if was_confirmed { plain_week.map(name => Text(name)) } else { [] }
  })
}

test "a dinner that's swapped in just as she excludes it isn't cooked" {
  play(() => {
    (office, ann, edith) = set_up()
    confirm_week(ann, edith)
    no_ham = new_diet(edith, Diet { excluded: ["ham"], salt_limit: 9 })
    was_swapped = race(office, no_ham, ann, picking(ann, edith, "Baked ham"))
    expect sheet(ann, edith).status == if was_swapped { :call_back } else { :confirmed }
    expect cooked(office) == if was_swapped { [] } else { plain_week.map(name => Text(name)) }
  })
}

test "a week that's confirmed just as a clearance is withdrawn isn't cooked" {
  play(() => {
    (office, ann, edith) = set_up()
    everything = samples.sample_menu().dishes.map(dish => dish.recipe.ingredients.join(","))
    fish = add_group(office, "fish", "", cleared: everything.join(","))
    choose(ann, edith, plain_week)
    withdrawal = Server.food_groups.withdraw(latest(office, fish), :ingredient("celery"))
    was_confirmed = race(office, withdrawal, ann, Server.orders.confirm(fresh(ann, edith)))
    expect sheet(ann, edith).status == if was_confirmed { :call_back } else { :started }
    expect cooked(office).is_empty()
  })
}
