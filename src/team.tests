import test_tabs { css, open_tab }
import server/scenarios
import ./helpers { configure, free_times, invited, joined, play, signed_in, work }
import ./people

test "the manager names the team and finds its time zone" with scenarios, test_tabs {
  play(() => {
    manager = signed_in("manager")
    tab = manager.open_tab("/settings")
    tab.type("Team name", "Harbor Advice")
    tab.type("Time zone", "new york")
    tab.click("America/New York")
    tab.type("Hours of notice", "2")
    tab.click("Save settings")
    expect manager.send(Server.team.details()) == Details {
      name: "Harbor Advice",
      time_zone: "America/New_York",
      notice_hours: 2,
      call_cap: none,
    }

    expect open_tab("/account", browser: "visitor").texts(css(".brand")) == ["Harbor Advice"]
  })
}

test "the cap is blank or a whole number from 1 to 100, and outlasts a restart"
    with scenarios, test_tabs {
  play(() => {
    (manager, label) = (signed_in("manager"), "Upcoming calls per customer")
    tab = manager.open_tab("/settings")
    expect tab.value(label) == ""
    for typed in ["0", "101", "1.5", "-1", "two"] {
      reason: Str = if typed.to_int() is none {
        "Enter a whole number."
      } else {
        "Choose a whole number from 1 to 100, or leave this blank."
      }

      tab.type(label, typed)
      tab.click("Save settings")
      expect tab.attribute(label, "aria-invalid") == "true"
      expect tab.is_visible(reason)
      expect manager.send(Server.team.details()).call_cap is none
    }

    for typed in ["1", "100", "", "2"] {
      tab.type(label, typed)
      tab.click("Save settings")
      expect manager.send(Server.team.details()).call_cap == CallCap.of(typed.to_int() else 0)
    }

    scenarios.kill()
    scenarios.start([])
    tab.reload()
    expect tab.value(label) == "2"
  })
}

test "the server takes a cap only from a manager, and only a valid one" with scenarios {
  play(() => {
    manager = signed_in("manager")
    saved = manager.send(Server.team.details())
    capping = Server.team.save(Edit.of(saved, Details { ..saved, call_cap: 2 }))
    for person in [joined("ann"), invited("hana", :host).0] {
      expect person.send(capping) fails e and e.kind is :forbidden
    }

    details = `{"name":"Our team","time_zone":"UTC","notice_hours":0,"call_cap":CAP}`
    for (cap, status) in [("0", 400), ("101", 400), ("1.5", 400), ("2", 200)] {
      change = "\{\"was\":{details.replace("CAP", "null")},\"now\":{details.replace("CAP", cap)}\}"
      expect manager.post("/_calls/team/save", "\{\"change\":{change}\}").status() == status
    }
  })
}

test "a time zone that doesn't exist is refused" with scenarios {
  play(() => {
    expect configure(time_zone: "Mars/Olympus") fails e
      and e.message == "Choose a time zone from the list."
  })
}

// At noon UTC on March 1, it's already March 2 in Auckland.
test "a new time zone doesn't bring back the hours of a day that's over" with scenarios {
  play(() => {
    configure(time_zone: "Pacific/Auckland")
    (hana, hana_id) = invited("hana", :host)
    work(hana, [1], [23])
    scenarios.wait(3h)
    signed_in("manager").send(Server.people.set_disabled(hana_id, true))

    is_refused = configure(time_zone: "UTC") fails e and e.message.contains("still Monday, March 1")
    expect free_times() == []
    expect is_refused
    scenarios.wait(12h)
    configure(time_zone: "UTC")
  })
}

test "a new time zone may go back to a day on which nobody worked" with scenarios {
  play(() => {
    configure(time_zone: "Pacific/Auckland")
    (hana, _) = invited("hana", :host)
    work(hana, [1, 2], [23])
    work(hana, [1], [])
    scenarios.wait(3h)
    expect configure(time_zone: "UTC") succeeds
  })
}
