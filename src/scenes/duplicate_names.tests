// Two names that would be read out alike are the same name.
import calls { Edit }
import server/scenarios
import ../../share/senior { Profile }
import ../helpers/accounts { signed_in }
import ../helpers/dishes { dish_named, no_copies }
import ../helpers/samples { next_week, recipe, walter }
import ../helpers/senior_list { add_senior }
import ../main { play }
import ../menus
import ../seniors

with scenarios

test "no way of typing a name gets a senior or a dish listed twice" {
  play(() => {
    office = signed_in("admin")
    _ = add_senior(office, "Zoé O'Neil")
    other = add_senior(office, walter().name)
    for name in ["Zoé O'Neil", "Pie"] {
      office.send(Server.menus.add_dish(next_week, 0, recipe(name, 1)))
    }

    pie = dish_named(office, "Pie")
    for first in ["Zoé", "ZOE", "zoe\u{301}"] {
      for mark in ["", " ", "  ", "\u{a0}", "\u{200b}", "’", "-", ". "] {
        name = "{first}{mark}O{mark}Neil{mark}"
        (profile, dish) = (Profile { ..walter(), name }, recipe(name, 1))
        replies = [
          office.post_call(Server.seniors.add(profile)),
          office.post_call(Server.seniors.update(other, Edit.of(walter(), profile))),
          office.post_call(Server.menus.add_dish(next_week, 0, dish)),
          office.post_call(
            Server.menus.correct_dish(next_week, pie.id, no_copies(), Edit.of(pie.recipe, dish))
          ),
        ]
        expect replies.all(reply => reply.status() == 400 and reply.body.contains("already"))
      }
    }
  })
}
