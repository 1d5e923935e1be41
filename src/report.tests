import test_tabs { css }
import server/scenarios { kill, start, wait }
import ../share/ranges { Hour }
import ./helpers {
  appointment, book, booked_hours, cancel_as, figures, host_on, hosts_given, invited, joined, march,
  office_hours, play, saved_hours, set_limit, setting_hours, signed_in, weigh, work,
}

test "calls follow the weights, and a day away adds nothing to a target" with scenarios {
  play(() => {
    (manager, ann) = (signed_in("manager"), joined("ann"))
    _ = (host_on("hana", [3]), host_on("ivo", [2, 3]))
    weigh(manager, "hana", 3)
    for hour in 9..13 { _ = book(ann, 2, hour) }
    expect hosts_given(ann, 3, [9, 10, 11, 12]) == ["hana", "ivo", "hana", "hana"]
    cancel_as(ann, book(ann, 3, 15))
    expect figures(manager) == [(1, 3, 3.0), (2, 5, 5.0)]
  })
}

test "a manager who enters hours joins the chart, and takes their share" with scenarios {
  play(() => {
    (_, manager) = (host_on("hana", [2]), signed_in("manager"))
    expect manager.send(Server.report.by_host(:all_time)).map(it => it.name) == ["hana"]
    work(manager, [2])
    weigh(manager, "Manager", 3)
    expect hosts_given(joined("ann"), 2, [9, 10, 11, 12])
      == ["Manager", "hana", "Manager", "Manager"]
    expect manager.send(Server.report.by_host(:all_time)).map(it => (it.name, it.calls, it.target))
      == [("hana", 1, 1.0), ("Manager", 3, 3.0)]
  })
}

test "a host who is back takes turns with one who covered for a colleague's limit" with scenarios {
  play(() => {
    (days, ann) = ([2, 3, 4, 5, 6, 7, 8, 9], joined("ann"))
    (_, pat, _) = (host_on("ivo", days), host_on("pat", days), host_on("hana", days[5..]))
    set_limit(pat, 1)
    hosts = days.map(day => hosts_given(ann, day, [9, 10, 11, 12, 13]).join(" "))
    expect hosts[5..] == List.filled(3, Text("ivo pat hana ivo hana"))
    expect hosts[..5] == List.filled(5, Text("ivo pat ivo ivo ivo"))
    expect figures(signed_in("manager")) == [(3, 6, 6.0), (8, 26, 26.0), (8, 8, 8.0)]
  })
}

test "days that are over are divided by room too, with the limits that they had" with scenarios {
  play(() => {
    (days, ann) = ([2, 3, 4, 5, 6], joined("ann"))
    (ivo, pat) = (host_on("ivo", days), host_on("pat", days))
    set_limit(pat, 1)

    // This order saves what a release that ignored room did, which gave Pat 9:00 after the first
    // day.
    for hour in 9..14 { _ = book(ann, 2, hour) }
    for day in days[1..] { _ = hosts_given(ann, day, [10, 9, 11, 12, 13]) }
    expect booked_hours(pat) == [(2, 10), (3, 9), (4, 9), (5, 9), (6, 9)]
    saved = (booked_hours(ivo), booked_hours(pat))

    scenarios.move_clock(144h)
    kill()
    start([])
    expect (booked_hours(ivo), booked_hours(pat)) == saved
    expect figures(signed_in("manager")) == [(5, 20, 20.0), (5, 5, 5.0)]
    set_limit(pat, 4)
    expect figures(signed_in("manager")) == [(5, 20, 20.0), (5, 5, 5.0)]
  })
}

test "what one host has no room for can take another over theirs" with scenarios {
  play(() => {
    (manager, ann) = (signed_in("manager"), joined("ann"))
    hosts = ["hana", "ivo", "jo", "pat"].map(name => host_on(name, [2]))
    weigh(manager, "hana", 4)
    set_limit(hosts[0], 1)
    weigh(manager, "ivo", 2)
    set_limit(hosts[1], 2)
    expect hosts_given(ann, 2, [9, 10, 11, 12, 13, 14]) == ["hana", "ivo", "jo", "pat", "ivo", "jo"]
    expect figures(manager) == [(1, 1, 1.0), (1, 2, 2.0), (1, 2, 1.5), (1, 1, 1.5)]
  })
}

test "a host has room only in those of their hours that have a call" with scenarios {
  play(() => {
    (manager, ann) = (signed_in("manager"), joined("ann"))
    _ = (host_on("hana", [2]), host_on("ivo", [2]), host_on("pat", [2], [7, 8, 9]))
    _ = hosts_given(ann, 2, [10, 11, 12, 13])
    expect figures(manager) == [(1, 2, 2.0), (1, 2, 2.0), (1, 0, 0.0)]
    at_nine = book(ann, 2, 9)
    expect appointment(ann, at_nine).host == "hana"
    expect figures(manager) == [(1, 3, 2.0), (1, 2, 2.0), (1, 0, 1.0)]
    cancel_as(ann, at_nine)
    expect figures(manager) == [(1, 2, 2.0), (1, 2, 2.0), (1, 0, 0.0)]
  })
}

test "two calls in one hour make room for one" with scenarios {
  play(() => {
    (manager, ann) = (signed_in("manager"), joined("ann"))
    _ = (host_on("hana", [2]), host_on("ivo", [2]))
    weigh(manager, "hana", 3)
    _ = (book(ann, 2, 9), book(joined("bo"), 2, 9))
    expect figures(manager) == [(1, 1, 1.0), (1, 1, 1.0)]
    expect hosts_given(ann, 2, [10, 11]) == ["hana", "hana"]
    expect figures(manager) == [(1, 3, 3.0), (1, 1, 1.0)]
  })
}

test "a limit that's lowered below today's calls leaves room for just those" with scenarios {
  play(() => {
    (hana, _, ann) = (host_on("hana", [1]), host_on("ivo", [1], [14, 15, 16]), joined("ann"))
    expect hosts_given(ann, 1, [10, 11, 14, 15, 16]) == ["hana", "hana", "hana", "ivo", "ivo"]
    manager = signed_in("manager")
    weigh(manager, "hana", 9)
    expect figures(manager) == [(1, 3, 4.0), (1, 2, 1.0)]
    set_limit(hana, 1)
    expect figures(manager) == [(1, 3, 3.0), (1, 2, 2.0)]
  })
}

test "a host who could have had a call one day is first in line on the next" with scenarios {
  (ivos_hours, next_host): (List<Hour>, Str) = each(([9, 15], "ivo"), ([15], "hana"))
  play(() => {
    (_, _, ann) = (host_on("hana", [2, 3]), host_on("ivo", [2, 3], ivos_hours), joined("ann"))
    _ = book(ann, 2, 9)
    expect hosts_given(ann, 3, [15])[0] == next_host
  })
}

test "a day away doesn't become one to catch up on through hours that are over" with scenarios {
  play(() => {
    (_, hana, ann) = (host_on("ivo", [1, 2]), host_on("hana", [2]), joined("ann"))
    for hour in 10..14 { _ = book(ann, 1, hour) }
    wait(11h)
    reply = hana.post_call(setting_hours([march(1)], [9, 10, 20]))

    expect hosts_given(ann, 2, [9, 10, 11, 12]) == ["ivo", "hana", "ivo", "hana"]
    expect reply.contains("None of those hours is still to come on Monday, March 1.")
    expect hana.post_call(setting_hours([march(1)], [9, 10, 21])).status() == 200
  })
}

test "hours that had begun when they were saved leave no calls to catch up on" with scenarios {
  play(() => {
    (manager, ann) = (signed_in("manager"), joined("ann"))
    (_, hana) = (host_on("ivo", [1, 2]), invited("hana", :host).0)
    for hour in 10..14 { _ = book(ann, 1, hour) }
    wait(6h + 30m)
    work(hana, [1, 2])
    expect saved_hours(hana) == [(1, [16]), (2, office_hours)]
    expect figures(manager) == [(2, 0, 0.0), (2, 4, 4.0)]

    expect work(hana, [1], [9, 10, 11, 12, 13, 14, 15]) fails e
      and e.message
        == "None of those hours is still to come on Monday, March 1. Leave that day out."
    expect saved_hours(hana) == [(1, [16]), (2, office_hours)]
    expect hosts_given(ann, 2, [9, 10, 11, 12]) == ["ivo", "hana", "ivo", "hana"]
    expect figures(manager) == [(2, 2, 2.0), (2, 6, 6.0)]
  })
}

test "a new weight leaves earlier days' targets alone" with scenarios {
  play(() => {
    (manager, ann) = (signed_in("manager"), joined("ann"))
    _ = (host_on("hana", [1, 2]), host_on("ivo", [1, 2]))
    _ = (book(ann, 1, 10), book(ann, 1, 11))
    wait(15h)
    weigh(manager, "ivo", 3)
    _ = book(ann, 2, 10)
    expect figures(manager) == [(2, 1, 1.25), (2, 2, 1.75)]
  })
}

test "only a manager sees the shares or sets a weight, and only a host has one" with scenarios {
  play(() => {
    ((hana, hana_id), (_, ann_id)) = (invited("hana", :host), invited("ann"))
    change = Edit.of(Weight(1), Weight(9))
    expect figures(hana) fails e and e.kind is :forbidden
    expect hana.send(Server.report.set_weight(hana_id, change)) fails e and e.kind is :forbidden
    expect signed_in("manager").send(Server.report.set_weight(ann_id, change)) fails e
      and e.message == "That person isn't on the team."
  })
}

test "a week runs from Monday to Sunday, and a month is one of the calendar's" {
  expect Period.this_week.has(march(each(8, 14)), march(10))
  expect not Period.this_week.has(march(each(7, 15)), march(10))
  february = march(1).plus_days(-1) else never
  expect Period.this_month.has(march(31), march(1))
    and not Period.this_month.has(february, march(1))
  expect Period.last_month.has(february, march(1)) and not Period.last_month.has(march(1), february)
}

test "the chart and the table show each host's calls against their target"
    with scenarios, test_tabs {
  play(() => {
    (ann, tab) = (joined("ann"), signed_in("manager").open_tab("/shares"))
    expect tab.is_visible("There are no hosts to show.")
    _ = (host_on("ivo", [2, 9], [10, 11]), host_on("hana", [2], [9, 10]), invited("jo", :host))
    for (day, hour) in [(2, 9), (2, 10), (9, 10), (9, 11)] { _ = book(ann, day, hour) }
    tab.reload()
    tab.click("Change hana's weight from 1")
    tab.type("Weight", "3")
    tab.click("Save")

    // Hana is due three quarters of the two calls on March 2, and Ivo all the rest.
    expect tab.texts(css(".name small"))
      == ["1 day worked or planned", "2 days worked or planned", "0 days worked or planned"]
    expect tab.texts(css(".score b")) == ["1 of 1.5", "3 of 2.5", "0 of 0"]
    expect tab.texts(css(".score small")) == ["0.5 below", "0.5 above", "Away"]
    expect tab.is_visible("Days worked or planned")
    expect tab.has_text(css("hgroup"), "nobody's part is more than their daily limit")
    expect tab.texts(css("td"))[..6] == ["hana", "3", "4", "1", "1", "1.5"]
    expect tab.texts(css(".axis small")) == ["0", "1", "2", "3", "4"]
    expect tab.attribute(css("figcaption + .host .bar"), "style") == "width: 25%;"
    expect tab.attribute(css("figcaption + .host .mark"), "style") == "left: 37.5%;"

    tab.click("This week")
    wait(1s)
    expect tab.texts(css(".score b")) == ["1 of 1.5", "1 of 0.5", "0 of 0"]

    // With a limit of 1, Hana has no room for the other half of a call.
    set_limit(signed_in("hana"), 1)
    tab.reload()
    expect tab.texts(css(".score b")) == ["1 of 1", "1 of 1", "0 of 0"]
    tab.click("All time")
    wait(1s)
    expect tab.texts(css(".score b")) == ["1 of 1", "3 of 3", "0 of 0"]
  })
}
