import tasks
import test_tabs { css }
import server/scenarios
import ./booking
import ./helpers {
  book, booked_hours, cancel_as, free_times, host_on, invited, joined, march_at, play, set_limit,
  work,
}

test "a host sets a daily limit and a link, and is told what's wrong with bad ones"
    with scenarios, test_tabs {
  play(() => {
    (hana, _) = invited("hana", :host)
    tab = hana.open_tab("/hours")
    tab.type("Daily limit", "0")
    tab.type("Meeting link", "javascript:alert(1)")
    tab.click("Save preferences")
    expect tab.is_visible("Choose a limit from 1 to 24.")
    expect tab.is_visible("Enter a link that begins with https://, or leave this blank.")

    tab.type("Daily limit", "3")
    tab.type("Meeting link", "https://meet.example/hana")
    tab.click("Save preferences")
    expect hana.send(Server.preferences.mine())
      == Preferences { daily_limit: 3, meeting_link: "https://meet.example/hana" }
  })
}

test "a customer has no preferences to read or save" with scenarios {
  play(() => {
    (ann, usual) = (joined("ann"), Preferences(Host {}))
    expect ann.send(Server.preferences.mine()) fails e and e.kind is :forbidden
    expect ann.send(Server.preferences.save(Edit.of(usual, usual))) fails e and e.kind is :forbidden
  })
}

test "a limit covers the days that were entered before it and after it" with scenarios {
  play(() => {
    (hana, ann) = (host_on("hana", [2]), joined("ann"))
    set_limit(hana, 1)
    work(hana, [3])
    _ = (book(ann, 2, 9), book(ann, 3, 9))
    expect free_times().is_empty()
    set_limit(hana, 2)
    expect free_times().size == 14
  })
}

test "customers who confirm different hours together don't pass a daily limit" with scenarios {
  play(() => {
    hana = host_on("hana", [2])
    set_limit(hana, 2)
    customers = ["ann", "bo", "cy", "di", "ed"].map(name => joined(name))
    simulate(only: [], () => {
      replies = tasks.map_index(
        5,
        i => customers[i].post_call(Server.booking.confirm(march_at(2, 9 + i), "")),
      )
      expect replies.count(reply => reply.status() == 200) == 2
      expect replies.count(reply => reply.contains("no longer free")) == 3
    })

    expect booked_hours(hana).size == 2
  })
}

test "a limit can go below today's calls, but not below a later day's" with scenarios, test_tabs {
  play(() => {
    (hana, ann) = (host_on("hana", [1, 2]), joined("ann"))
    for (day, hour) in [(1, 10), (1, 11), (1, 12), (2, 10), (2, 11)] { _ = book(ann, day, hour) }
    tab = hana.open_tab("/hours")
    tab.type("Daily limit", "1")
    tab.click("Save preferences")
    expect tab.is_visible("You have 2 calls on Tuesday, March 2. Hand some over first.")
    expect tab.texts(css(".load")) == ["3/4 calls", "2/4 calls"]

    tab.type("Daily limit", "2")
    tab.click("Save preferences")
    expect tab.texts(css(".load")) == ["3/3 calls", "2/2 calls"] and free_times().is_empty()
  })
}

test "a host who lowers their limit gets no call today until they're under it" with scenarios {
  play(() => {
    (hana, ann) = (host_on("hana", [1]), joined("ann"))
    ids = [10, 11, 12].map(hour => book(ann, 1, hour))
    set_limit(hana, 1)
    for id in ids {
      expect book(ann, 1, 15) fails e and e.message.contains("no longer free")
      cancel_as(ann, id)
    }

    _ = book(ann, 1, 15)
    expect free_times().is_empty()
  })
}

test "of a lower limit and a call that would pass it, sent together, just one is saved"
    with scenarios {
  play(() => {
    (hana, ann) = (host_on("hana", [2]), joined("ann"))
    _ = book(ann, 2, 9)
    saved = hana.send(Server.preferences.mine())
    lowering = Server.preferences.save(Edit.of(saved, Preferences { ..saved, daily_limit: 1 }))
    confirming = Server.booking.confirm(march_at(2, 10), "")
    hanas_turn = each(0, 1)
    simulate(only: [], () => {
      replies = tasks.map_index(2, i => if i == hanas_turn {
        hana.post_call(lowering)
      } else {
        ann.post_call(confirming)
      })

      expect replies.count(reply => reply.status() == 200) == 1
      expect replies.any(
        reply => reply.contains("no longer free") or reply.contains("You have 2 calls")
      )
    })

    outcome = (booked_hours(hana).size, hana.send(Server.preferences.mine()).daily_limit)
    expect outcome is (1, 1) | (2, 4)
  })
}
