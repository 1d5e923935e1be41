import tasks
import test_tabs { css, open_tab }
import server/scenarios { anonymous, kill, start, wait }
import ./helpers {
  book, booked_hours, cancel_as, configure, free_times, hand_over_as, host_on, invited,
  join_by_form, joined, march_at, move_as, play, set_cap, set_limit, signed_in, tab_in_tokyo, work,
}
import ./rota

test "an hour is offered until every host who works it is booked" with scenarios {
  play(() => {
    (hana, ivo) = (host_on("hana", [2], [9, 10]), host_on("ivo", [2], [10, 11]))
    _ = book(joined("ann"), 2, 10)
    expect free_times() == [march_at(2, 9), march_at(2, 10), march_at(2, 11)]
    _ = book(joined("bo"), 2, 10)
    expect free_times() == [march_at(2, 9), march_at(2, 11)]
    expect book(joined("cy"), 2, 10) fails e and e.message.contains("no longer free")
    expect booked_hours(hana) == [(2, 10)] and booked_hours(ivo) == [(2, 10)]
  })
}

test "a time that has passed, is too soon or isn't on the hour is refused" with scenarios {
  play(() => {
    configure(notice_hours: 2)
    (_, ann) = (host_on("hana", [1], [9, 10, 11, 12]), joined("ann"))
    expect free_times() == [march_at(1, 12)]
    expect book(ann, 1, 9) fails e and e.message.contains("has passed")
    expect book(ann, 1, 11) fails e and e.message.contains("too soon")
    expect ann.send(Server.booking.confirm(march_at(1, 12) + 1ms, "")) fails e
      and e.message == "No call begins at that time."
  })
}

test "only a customer books, and only one call in an hour" with scenarios {
  play(() => {
    (hana, _, ann) = (host_on("hana", [2]), host_on("ivo", [2]), joined("ann"))
    _ = book(ann, 2, 10)
    expect book(ann, 2, 10) fails e and e.message == "You already have a call at that time."
    expect book(hana, 2, 11) fails e and e.kind is :forbidden
    expect book(anonymous(), 2, 11) fails e and e.kind is :signed_out
  })
}

test "of five customers who confirm one hour together, one gets each host" with scenarios {
  play(() => {
    (hana, ivo) = (host_on("hana", [2]), host_on("ivo", [2]))
    customers = ["ann", "bo", "cy", "di", "ed"].map(name => joined(name))
    simulate(only: [], () => {
      confirming = Server.booking.confirm(march_at(2, 10), "")
      replies = tasks.map_index(5, i => customers[i].post_call(confirming))
      expect replies.count(reply => reply.status() == 200) == 2
      expect replies.count(reply => reply.contains("no longer free")) == 3
    })

    expect booked_hours(hana) == [(2, 10)] and booked_hours(ivo) == [(2, 10)]
  })
}

test "a call is booked once, even if the server crashes or its disk fails" with scenarios {
  set_time_limit(5m)
  play(() => {
    (hana, ivo) = (host_on("hana", [2]), host_on("ivo", [2]))
    same_call = joined("ann").with_header("idempotency-key", "first-call")
    _ = simulate(() => same_call.post_call(Server.booking.confirm(march_at(2, 10), "")))
    id = book(same_call, 2, 10)
    kill()
    start([])
    expect book(same_call, 2, 10) == id
    expect booked_hours(hana) == [(2, 10)] and booked_hours(ivo).is_empty()
  })
}

test "a host can't take away an hour or a day that has a call" with scenarios {
  play(() => {
    hana = host_on("hana", [2, 3], [9, 10])
    _ = book(joined("ann"), 3, 10)
    expect work(hana, [2, 3], [9]) fails e and e.message.contains("10:00 on Wednesday, March 3")
    expect work(hana, [2, 3], []) fails e and e.message.contains("10:00 on Wednesday, March 3")
    work(hana, [3], [10])
    expect free_times() == [march_at(2, 9), march_at(2, 10)]
  })
}

test "hours are in the team's zone, which can't change until every call has ended" with scenarios {
  play(() => {
    configure(time_zone: "America/New_York")
    _ = host_on("hana", [1, 15], [9])
    expect free_times() == [march_at(1, 14), march_at(15, 13)]
    _ = book(joined("ann"), 1, 14)
    wait(5h)
    expect configure(time_zone: "UTC") fails e and e.message.contains("calls are booked")
    wait(1h)
    configure(time_zone: "UTC")
  })
}

type Whim = book | move | cancel

test "a customer books or moves 120 times in a day, in any mix, and no more" with scenarios {
  set_time_limit(5m)
  whims = [Whim.all[each(0..3)], Whim.all[each(0..3)]]
  play(() => {
    (hana, ann) = (host_on("hana", [3, 4, 5, 6, 7, 8], rota.every_hour()), joined("ann"))
    set_limit(hana, 24)
    var held = List<Text>()
    for hour in 0..119 {
      if whims[hour % 2] is :cancel and held.pop() is some(id) { cancel_as(ann, id) }
      if whims[hour % 2] is :move and held.last() is some(id) {
        move_as(ann, id, 3, hour)
      } else {
        held.push(book(ann, 3, hour))
      }
    }

    // A time that's refused doesn't count, and a restart forgets nothing.
    expect book(ann, 9, 9) fails e and e.message.contains("no longer free")
    last = book(ann, 8, 9)
    kill()
    start([])
    expect move_as(ann, last, 8, 10) fails e and e.message.contains("try again tomorrow")
    cancel_as(ann, last)
    expect book(ann, 8, 10) fails e and e.message.contains("try again tomorrow")
    _ = book(joined("bo"), 8, 11)
    scenarios.move_clock(15h)
    _ = book(ann, 8, 10)
  })
}

test "with no allowance left, a time that's passed, too soon or already theirs is refused as that"
    with scenarios {
  play(() => {
    (_, ann) = (host_on("hana", [1, 2]), joined("ann"))
    (_, id) = (book(ann, 1, 10), book(ann, 2, 9))
    configure(notice_hours: 2)
    for move in 1..=118 { move_as(ann, id, 2, 9 + move % 2) }

    too_many = "You've booked or moved too many calls today. Please try again tomorrow."
    for (wanted, reason) in [
      (march_at(1, 9), "That time has passed. Please pick a later one."),
      (march_at(1, 10), "That's too soon for the team. Please pick a later time."),
      (march_at(2, 9), "You already have a call at that time."),
      (march_at(2, 15), too_many),
      (march_at(3, 9), too_many),
      (march_at(2, 15) + 30m, too_many),
    ] {
      expect ann.send(Server.booking.confirm(wanted, "")) fails e and e.message == reason
    }
  })
}

// ## The cap on a customer's upcoming calls

const at_cap_of_two =
  "You can have at most 2 upcoming calls. You can move or cancel a call in My calls."

test "a customer at the cap can move a call, and book once one is canceled or has begun"
    with scenarios {
  play(() => {
    (_, ann) = (host_on("hana", [1, 2]), joined("ann"))
    set_cap(signed_in("manager"), 2)
    (_, second) = (book(ann, 1, 10), book(ann, 2, 9))
    expect book(ann, 2, 10) fails e and e.message == at_cap_of_two
    _ = book(joined("bo"), 2, 10)
    move_as(ann, second, 2, 11)
    cancel_as(ann, second)
    _ = book(ann, 2, 12)
    wait(59m)
    expect book(ann, 2, 13) fails e and e.message == at_cap_of_two
    wait(1m)
    _ = book(ann, 2, 13)
    expect book(ann, 2, 14) fails e and e.message == at_cap_of_two
  })
}

test "a customer who is over a new cap keeps their calls, and books once they're under it"
    with scenarios {
  play(() => {
    (hana, ann) = (host_on("hana", [2]), joined("ann"))
    ids = [9, 10, 11].map(hour => book(ann, 2, hour))
    set_cap(signed_in("manager"), 2)
    kill()
    start([])
    expect booked_hours(hana) == [(2, 9), (2, 10), (2, 11)]
    move_as(ann, ids[0], 2, 12)
    _ = host_on("ivo", [2])
    expect hand_over_as(hana, ids[0]) == "ivo"
    cancel_as(ann, ids[1])
    expect book(ann, 2, 15) fails e and e.message == at_cap_of_two
    cancel_as(ann, ids[2])
    _ = book(ann, 2, 15)
  })
}

test "a customer at the cap gets the cap's message, whatever else is wrong with the time"
    with scenarios {
  play(() => {
    (_, ann) = (host_on("hana", [1, 2]), joined("ann"))
    _ = book(ann, 2, 9)
    configure(notice_hours: 2)
    set_cap(signed_in("manager"), 1)
    at_cap = "You can have at most 1 upcoming call. You can move or cancel a call in My calls."
    for (day, hour) in [(1, 9), (1, 11), (2, 9), (3, 9)] {
      expect book(ann, day, hour) fails e and e.message == at_cap
    }
  })
}

test "of two hours that a customer confirms at once with a cap of 1, just one is booked"
    with scenarios {
  play(() => {
    (hana, ann) = (host_on("hana", [2], [9, 10]), joined("ann"))
    set_cap(signed_in("manager"), 1)
    first = each(0, 1)
    simulate(only: [], () => {
      hours = [9 + first, 10 - first]
      replies =
        tasks.map_index(2, i => ann.post_call(Server.booking.confirm(march_at(2, hours[i]), "")))
      winner = replies.find_where(reply => reply.status() == 200) else panic("neither was booked")
      expect replies[1 - winner].contains("at most 1 upcoming call.")
      expect booked_hours(hana) == [(2, hours[winner])]
      expect free_times() == [march_at(2, hours[1 - winner])]
    })
  })
}

// ## Through the page

test "a customer at the cap is told so, and what they can do" with scenarios, test_tabs {
  play(() => {
    (hana, ann) = (host_on("hana", [2]), joined("ann"))
    set_cap(signed_in("manager"), 2)
    _ = (book(ann, 2, 9), book(ann, 2, 10))
    tab = ann.open_tab("/")
    for label in ["11:00 AM", "Confirm call"] { tab.click(label) }
    expect tab.is_visible(at_cap_of_two)
    expect booked_hours(hana) == [(2, 9), (2, 10)]
  })
}

test "a visitor picks a time, joins, confirms and is told their host" with scenarios, test_tabs {
  play(() => {
    _ = (host_on("hana", [2, 4], [9, 10]), host_on("ivo", [4], [10, 14]))
    tab = open_tab("/")
    expect tab.texts(css(".day:not([disabled])")) == ["2", "4"]
    tab.click("Thursday, March 4, 2027")
    expect tab.texts(css(".starts button")) == ["9:00 AM", "10:00 AM", "2:00 PM"]
    tab.click("2:00 PM")
    join_by_form(tab, "ann")
    tab.type(css("textarea"), "Taxes")
    tab.click("Confirm call")
    expect tab.is_visible("Your call with ivo") and tab.is_visible("Taxes")
    expect tab.texts(css("dd"))[..2] == ["Thursday, March 4, 2027", "2:00 PM – 3:00 PM, UTC time"]
  })
}

test "the booking page tells the team how to offer times, and lets them only look"
    with scenarios, test_tabs {
  play(() => {
    ((hana, _), ann) = (invited("hana", :host), joined("ann"))
    expect signed_in("manager").open_tab("/").texts(css(".alert"))
      == ["To offer times, set your time zone and invite your hosts, who each enter their hours."]
    expect not ann.open_tab("/").screen().contains("To offer times")
    tab = hana.open_tab("/")
    expect tab.texts(css(".alert")) == ["To offer times, enter your hours."]

    work(hana, [2])
    tab.reload()
    tab.click("9:00 AM")
    expect tab.is_visible(
      "A customer would confirm here. You're on the team, so you can only look."
    )
    expect not tab.is_visible("Confirm call")
  })
}

test "the calendar's days and times are the customer's own" with scenarios, test_tabs {
  play(() => {
    _ = host_on("hana", [31], [9, 16])
    tab = tab_in_tokyo(joined("ann"), "/")
    expect tab.texts(css(".starts button")) == ["6:00 PM"]
    tab.click("Next month")
    expect tab.is_visible("Thursday, Apr 1") and tab.texts(css(".starts button")) == ["1:00 AM"]
  })
}

test "an open page drops an hour once it has begun" with scenarios, test_tabs {
  play(() => {
    _ = host_on("hana", [1], [10])
    wait(58m)
    tab = open_tab("/")
    expect tab.is_visible("10:00 AM")
    wait(3m)
    expect tab.is_visible("There are no free times right now. Please check back soon.")
  })
}

test "a customer who is overtaken for the last free host is told so" with scenarios, test_tabs {
  play(() => {
    (_, bo, tab) = (host_on("hana", [2]), joined("bo"), joined("ann").open_tab("/"))
    tab.click("10:00 AM")
    tab.set_network(:late_request(2s))
    tab.click("Confirm call")
    _ = book(bo, 2, 10)
    wait(10s)
    expect tab.is_visible("That time is no longer free. Please pick another.")
  })
}

test "a customer who has to pick another hour keeps what they wrote" with scenarios, test_tabs {
  play(() => {
    (_, bo, tab) = (host_on("hana", [2]), joined("bo"), joined("ann").open_tab("/"))
    tab.click("10:00 AM")
    tab.type(css("textarea"), "A long story")
    _ = book(bo, 2, 10)
    wait(10s)
    for label in ["Confirm call", "Close", "11:00 AM"] { tab.click(label) }
    expect tab.value(css("textarea")) == "A long story"
    tab.click("Confirm call")
    expect tab.is_visible("Your call with hana") and tab.is_visible("A long story")
  })
}

type Detour = close | escape | other_day

test "a topic lasts until its call is booked, and no longer" with scenarios, test_tabs {
  set_time_limit(5m)
  play(() => {
    (_, tab) = (host_on("hana", [2, 3]), joined("ann").open_tab("/"))
    tab.click("10:00 AM")
    tab.type(css("textarea"), "Taxes")
    if each(false, true) { tab.reload() }
    for _ in 0..2 {
      match Detour.all[each(0..3)] {
        :close => for label in ["Close", "11:00 AM"] { tab.click(label) }
        :escape => {
          tab.press("escape")
          tab.click("9:00 AM")
        }
        :other_day => for label in ["Close", "Wednesday, March 3, 2027", "10:00 AM"] {
          tab.click(label)
        }
      }
    }

    tab.click("Confirm call")
    expect tab.texts(css("dd")).last() == "Taxes"
    expect not tab.has_text(css("body"), "may not have been saved")
    for label in ["Book", "2:00 PM"] { tab.click(label) }
    expect tab.value(css("textarea")) == ""
  })
}

test "a call is booked once, whatever the network does" with scenarios, test_tabs {
  play(() => {
    (hana, ivo, tab) = (host_on("hana", [2]), host_on("ivo", [2]), joined("ann").open_tab("/"))
    tab.click("10:00 AM")
    tab.set_network(each(:lost_request(1), :lost_reply(1), :repeat(5s)))
    tab.click("Confirm call")
    wait(45s)
    expect tab.is_visible("Your call with hana")
    expect booked_hours(hana) == [(2, 10)] and booked_hours(ivo).is_empty()
  })
}

test "a visitor who is signing in is warned when their hour is taken" with scenarios, test_tabs {
  play(() => {
    (_, bo, tab) = (host_on("hana", [2]), joined("bo"), open_tab("/"))
    warning = "That time is no longer free. Please pick another."
    tab.click("10:00 AM")
    expect not tab.is_visible(warning)
    _ = book(bo, 2, 10)
    expect scenarios.becomes_true(15s, () => tab.is_visible(warning))
  })
}
