// When a week begins, and the charity's time zone.
import test_tabs { open_blank_tab }
import server/scenarios { wait }
import ./helpers/accounts { signed_in }
import ./helpers/pages { sign_in_by_form }
import ./helpers/samples { next_week }
import ./main { play }
import ./menus

test "a week begins at the charity's midnight, and a change of zone can't reopen it"
    with scenarios {
  play(() => {
    office = signed_in("admin")
    expect office.send(Server.calendar.set_time_zone("Mars/Olympus")) fails e and e.kind is :invalid
    office.send(Server.calendar.set_time_zone("America/Chicago"))
    wait(164h + 50m)  // It's 23:50 on Sunday in Chicago, and already Monday in UTC.
    expect office.send(Server.menus.board(next_week)).shown.phase is :open
    wait(20m)
    expect office.send(Server.menus.board(next_week)).shown.phase is :under_way
    expect office.send(Server.calendar.set_time_zone("America/Denver")) fails e
      and e.message.contains("Try again tomorrow")
  })
}

test "a coordinator is offered their device's time zone" with scenarios, test_tabs {
  play(() => {
    office = signed_in("admin")
    tab = open_blank_tab()
    tab.set_time_zone("America/Chicago")
    tab.visit("/menu")
    sign_in_by_form(tab, "admin", "a-password")
    tab.click("Use America/Chicago")
    expect office.send(Server.calendar.time_zone()) == "America/Chicago"
    expect not tab.is_visible("Use America/Chicago")
  })
}
