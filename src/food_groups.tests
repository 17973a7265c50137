// The changes to a food group, sent straight to the server.
import tasks
import server/scenarios { kill, start }
import ./group_board
import ./helpers/accounts { invited, joined }
import ./helpers/beginnings { dairy_and }
import ./helpers/dishes { serve }
import ./helpers/groups { add_group, board, defined, having, latest, redefine }
import ./helpers/samples { next_week }
import ./helpers/senior_list { add_senior }
import ./main { play }

with scenarios

test "a group's names and foods are checked, and only its first name has to be its own" {
  play(() => {
    (office, _, _) = dairy_and([])
    fish = add_group(office, "fish, seafood, dairy", "cod/haddock")
    for (names, foods, refusal) in [
      ("DAIRY", "", "already “dairy”"),
      ("Dairies., nuts", "", "already “dairy”"),
      ("nuts, -", "", "a letter or a digit"),
      ("nuts", "?", "a letter or a digit"),
      ("nuts/seeds", "", "one long name"),
    ] {
      expect add_group(office, names, foods) fails e and e.message.contains(refusal)
      expect redefine(office, fish, defined(names, foods)) fails e and e.message.contains(refusal)
    }

    redefine(office, fish, defined("Fish, seafood, dairy", ""))
    _ = add_group(office, "milk, seafood", "")
    expect office.send(Server.group_board.list()).map(it => it.title) == ["dairy", "Fish", "milk"]
  })
}

test "there are up to 30 groups, each with one to ten names and up to 300 foods" {
  names = List.filled_by(301, i => Ingredient("food {i}"))
  expect [0, 1, 10, 11].map(size => food_group.GroupNames.of(names[..size]) is not none)
    == [false, true, true, false]
  play(() => {
    (office, id, _) = dairy_and([])
    redefine(office, id, defined("dairy, milk", names[..299].join(",")))
    groups.put_in(office, id, "ghee")
    expect groups.put_in(office, id, "cream") fails e and e.message.contains("all the foods")
    for name in names[..29] { _ = add_group(office, name, "") }
    expect add_group(office, "fish", "") fails e and e.message.contains("already 30 groups")
  })
}

// Each way to change a group, sent from a screen that showed `seen`.
fn send_change(office: scenarios.TestClient, seen: Seen<GroupVersion>, rose: Str, way: Int) {
  same = defined("dairy, milk", "butter, cheddar")
  match way {
    0 => _ = office.send(Server.food_groups.update(seen, [], ["leeks"], Edit.of(same, same)))
    1 => office.send(Server.food_groups.put_in(seen, "leeks"))
    2 => office.send(Server.food_groups.clear(seen, :ingredient("leeks")))
    3 => office.send(Server.food_groups.clear_unchecked(seen, ["ghee", "leeks"]))
    4 => office.send(Server.food_groups.withdraw(seen, :ingredient("water")))
    else => office.send(Server.food_groups.remove(seen, [rose]))
  }
}

test "a save from a screen that hadn't shown the latest change is refused, even if that was undone" {
  play(() => {
    (office, id, rose) = dairy_and([(0, "Dal", "ghee, leeks")])
    seen = latest(office, id)
    groups.put_in(office, id, "ghee")
    if each(false, true) {
      redefine(office, id, defined("dairy, milk", "butter, cheddar"))
    }

    before = board(office, id)
    for way in 0..6 {
      expect send_change(office, seen, rose, way) fails e and e.code == "changed_elsewhere"
    }

    expect board(office, id) == before and having(office, id, :unchecked).has("leeks")
  })
}

test "of two coordinators who save at once, just one is accepted" {
  play(() => {
    (office, id, _) = dairy_and([(0, "Dal", "ghee, leeks")])
    (other, seen) = (invited("cy", :coordinator).0, latest(office, id))
    replies = simulate(only: [], () => tasks.map_index(2, i => {
      if i == 0 {
        office.post_call(Server.food_groups.clear_unchecked(seen, ["ghee", "leeks"]))
      } else {
        other.post_call(Server.food_groups.put_in(seen, "ghee"))
      }
    }))

    expect replies.count(reply => reply.status() == 200) == 1
    expect replies.all(reply => reply.status() < 500)
    expect having(office, id, :unchecked) == if replies[0].status() == 200 { [] } else { ["leeks"] }
  })
}

test "clearing all that were shown leaves a new ingredient unchecked, and lasts a restart" {
  play(() => {
    (office, id, _) = dairy_and([(0, "Dal", "ghee, leeks")])
    seen = latest(office, id)
    serve(office, next_week, 1, "Fool", "cream")
    office.send(Server.food_groups.clear_unchecked(seen, ["ghee", "leeks"]))
    expect having(office, id, :unchecked) == ["cream"]
    before = board(office, id)
    kill()
    start([])
    expect board(office, id) == before and before.other_clearances.size == 3
  })
}

test "a volunteer can't change a group" {
  play(() => {
    (office, id, rose) = dairy_and([])
    (ann, before) = (joined("ann"), board(office, id))
    expect add_group(ann, "fish", "") fails e and e.kind is :forbidden
    for way in 0..6 {
      expect send_change(ann, latest(office, id), rose, way) fails e and e.kind is :forbidden
    }

    expect board(office, id) == before
  })
}

test "a name or a group isn't removed unless the screen named everyone who excludes it" {
  play(() => {
    (office, id, rose) = dairy_and([])
    al = add_senior(office, "Al", excluded: ["eggs", "Milk."])
    expect office.send(Server.food_groups.excluders(["milk"])).map(it => it.name) == ["Al"]
    expect redefine(office, id, defined("dairy", "milk")) fails e and e.message.contains("Al now")
    expect office.send(Server.food_groups.remove(latest(office, id), [copy al])) fails e
      and e.message.contains("Rose now")
    office.send(Server.food_groups.remove(latest(office, id), [al, rose]))
    expect office.send(Server.group_board.list()).is_empty()
  })
}
