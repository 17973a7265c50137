// Who may see and change what, tried on every export.
import calls { Edit, Seen }
import server/access_test { Customer }
import server/scenarios { TestClient, anonymous }
import server/two_worlds
import ./call_sheet
import ./helpers/accounts { invited, joined, signed_in }
import ./helpers/dishes { no_copies }
import ./helpers/samples { edith, next_week, sample_menu, walter }
import ./helpers/senior_list { add_senior, set_paused }
import ./main { play }
import ./menus
import ./orders
import ./people
import ./senior_week { Version }
import ./seniors

// This fails if a user can see or change what's another's, or use what's only for staff. It finds
// each export by itself, so list here only what the app is meant to share.
test "each route keeps users apart" with scenarios {
  set_time_limit(5m)
  access_test.run(play, set_up_users, [
    :shared("/_calls/account/join"),
    :shared("/_calls/reset/*"),
    // Any volunteer may take over any call.
    :shared("/_calls/call_list/*"),
    :shared("/_calls/call_sheet/*"),
    :shared("/_calls/orders/*"),
  ])
}

// The test above lets a `:shared` route send anything. This one plays a scene twice, changing only
// a secret, and fails if any route then sends an outsider something different.
test "only a coordinator can tell what a volunteer's email address is" with scenarios {
  set_time_limit(5m)
  two_worlds.run(play, worlds => {
    (admin, (bo, _)) = (signed_in("admin"), invited("bo"))
    _ = worlds.secretly_either(
      owner: admin,
      outsiders: [bo, anonymous()],
      () => admin.post_call(Server.people.invite("Ann", "ann@example.com", :volunteer)),
      () => admin.post_call(Server.people.invite("Ann", "amy@example.com", :volunteer)),
    )
    try_hard_writes(bo, "nobody")
  })
}

test "only a coordinator can tell anything of a paused senior's details" with scenarios {
  set_time_limit(5m)
  two_worlds.run(play, worlds => {
    (office, bo) = (signed_in("admin"), joined("bo"))
    id = add_senior(office, walter().name)
    set_paused(office, id, true)
    _ = worlds.secretly(
      owner: office,
      outsiders: [bo, anonymous()],
      () => office.post_call(Server.seniors.update(id, Edit.of(walter(), edith()))),
    )
    _ = bo.post_call(Server.call_sheet.get(next_week, id))
    try_hard_writes(bo, id)
  })
}

// Has the outsiders send the writes whose arguments `two_worlds` can't make up.
fn try_hard_writes(volunteer: TestClient, senior_id: Str) {
  dish = sample_menu().dishes[0]
  seen = Seen.of(Version { senior_id, week: next_week, revision: 0, dinners: [] })
  for outsider in [copy volunteer, anonymous()] {
    _ = outsider.post_call(Server.menus.copy_week(next_week, next_week))
    _ = outsider.post_call(
      Server.menus.correct_dish(next_week, dish.id, no_copies(), Edit.of(dish.recipe, dish.recipe))
    )
    _ = outsider.post_call(Server.orders.pick(seen, dish))
    _ = outsider.post_call(Server.orders.repeat_last_week(seen))
  }
}

// List what a lower role may use after `except`, so that a route that's added later is refused too.
const only_for_admins = """
  /_calls/people/* except /_calls/people/list /_calls/people/invite /_calls/people/withdraw
  /_calls/people/set_disabled
  """

// This is called for each of two users, on one server. If the test can't make an export work, it
// prints a line to add here, and a release waits for that.
fn set_up_users(name: Str) -> Customer {
  (user, signed_out, admin) = (joined(name), joined("old-{name}"), signed_in("admin"))
  expect signed_out.post("/_calls/sign_out", "").status() == 204
  ((clerk, _), (leaver, leaver_id)) =
    (invited("clerk-{name}", :coordinator), invited("left-{name}", :coordinator))
  Customer {
    people: [user],
    staff: [copy admin, copy clerk],  // They may see every user's data.
    staff_only: [
      "/_calls/people/*", "/_calls/seniors/*", "/_calls/menus/*", "/_calls/kitchen/*",
      "/_calls/calendar/*", "/_calls/food_groups/*", "/_calls/group_board/*",
    ],
    refused: [(signed_out, "/_calls/account/my_name"), (clerk, only_for_admins)],
    leavers: [(leaver, admin.new_call(Server.people.set_disabled(leaver_id, true)))],
  }
}
