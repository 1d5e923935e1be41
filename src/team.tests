import test_tabs { css, open_tab }
import server/scenarios
import ./account { signed_in }
import ./main { play }

pub fn configure(time_zone: Str = "UTC", notice_hours: NoticeHours = 0) {
  manager = signed_in("manager")
  saved = manager.send(Server.team.details())
  wanted = Details { ..saved, time_zone, notice_hours }
  _ = manager.send(Server.team.save(Edit.of(saved, wanted)))
}

test "the manager names the team and finds its time zone" with scenarios, test_tabs {
  play(() => {
    manager = signed_in("manager")
    tab = manager.open_tab("/settings")
    tab.type("Team name", "Harbor Advice")
    tab.type("Time zone", "new york")
    tab.click("America/New York")
    tab.type("Hours of notice", "2")
    tab.click("Save settings")
    expect manager.send(Server.team.details())
      == Details { name: "Harbor Advice", time_zone: "America/New_York", notice_hours: 2 }
    expect open_tab("/account", browser: "visitor").texts(css(".brand")) == ["Harbor Advice"]
  })
}

test "a time zone that doesn't exist is refused" with scenarios {
  play(() => {
    expect configure(time_zone: "Mars/Olympus") fails e
      and e.message == "Choose a time zone from the list."
  })
}
