import test_tabs { css, open_tab }
import server/scenarios
import ./account { signed_in }
import ./booking { free_times }
import ./hours { work }
import ./main { play }
import ./people { invited }

pub fn configure(time_zone: Str = "UTC", notice_hours: NoticeHours = 0) {
  manager = signed_in("manager")
  saved = manager.send(Server.team.details())
  wanted = Details { ..saved, time_zone, notice_hours }
  _ = manager.send(Server.team.save(Edit.of(saved, wanted)))
}

test "the manager names the team and finds its time zone" with scenarios, test_tabs {
  play(() => {
    manager = signed_in("manager")
    tab = manager.open_tab("/settings")
    tab.type("Team name", "Harbor Advice")
    tab.type("Time zone", "new york")
    tab.click("America/New York")
    tab.type("Hours of notice", "2")
    tab.click("Save settings")
    expect manager.send(Server.team.details())
      == Details { name: "Harbor Advice", time_zone: "America/New_York", notice_hours: 2 }
    expect open_tab("/account", browser: "visitor").texts(css(".brand")) == ["Harbor Advice"]
  })
}

test "a time zone that doesn't exist is refused" with scenarios {
  play(() => {
    expect configure(time_zone: "Mars/Olympus") fails e
      and e.message == "Choose a time zone from the list."
  })
}

// At noon UTC on March 1, it's already March 2 in Auckland.
test "a new time zone doesn't bring back the hours of a day that's over" with scenarios {
  play(() => {
    configure(time_zone: "Pacific/Auckland")
    (hana, hana_id) = invited("hana", :host)
    work(hana, [1], [23])
    scenarios.wait(3h)
    signed_in("manager").send(Server.people.set_disabled(hana_id, true))

    is_refused = configure(time_zone: "UTC") fails e and e.message.contains("still Monday, March 1")
    expect free_times() == []
    expect is_refused
    scenarios.wait(12h)
    configure(time_zone: "UTC")
  })
}

test "a new time zone may go back to a day on which nobody worked" with scenarios {
  play(() => {
    configure(time_zone: "Pacific/Auckland")
    (hana, _) = invited("hana", :host)
    work(hana, [1, 2], [23])
    work(hana, [1], [])
    scenarios.wait(3h)
    expect configure(time_zone: "UTC") succeeds
  })
}
