import test_tabs { css }
import server/scenarios
import ./helpers {
  appointment, book, booked_hours, configure, host_on, invited, joined, march, office_hours, play,
  saved_hours, setting_hours, work,
}

test "each host sets their own hours, which are saved in order" with scenarios {
  play(() => {
    (hana, ivo) = (host_on("hana", [2, 3], [14, 9, 14]), host_on("ivo", [3], [11]))
    expect saved_hours(hana) == [(2, [9, 14]), (3, [9, 14])]
    work(hana, [2], [10])
    work(hana, [3], [])
    expect saved_hours(hana) == [(2, [10])] and saved_hours(ivo) == [(3, [11])]
  })
}

test "a day that's over in the team's zone, or over a year away, is refused" with scenarios {
  play(() => {
    configure(time_zone: "Pacific/Auckland")
    hana = host_on("hana", [1], [23])
    scenarios.wait(3h)
    expect work(hana, [2, 1]) fails e and e.message == "Monday, March 1 has passed."

    far_off = Date.of(2028, 3, 3) else never
    expect hana.send(setting_hours([far_off], [9])) fails e and e.message.contains("a year ahead")
    expect saved_hours(hana) == [(1, [23])]
  })
}

test "saving hours keeps those that the host has, and adds none that has begun" with scenarios {
  play(() => {
    (hana, ann) = (host_on("hana", [1], [10, 11]), joined("ann"))
    id = book(ann, 1, 10)
    for delay in [5h + 30m, 2h] {
      scenarios.wait(delay)
      work(hana, [1])
      expect saved_hours(hana) == [(1, [10, 11, 15, 16])]
      expect booked_hours(hana) == [(1, 10)] and appointment(ann, id).host == "hana"
    }
  })
}

test "My hours shows which of today's hours were saved" with scenarios, test_tabs {
  play(() => {
    (hana, _) = invited("hana", :host)
    scenarios.wait(6h + 30m)
    tab = hana.open_tab("/hours")
    for label in ["Monday, March 1, 2027", "Tuesday, March 2, 2027", "Save hours"] {
      tab.click(label)
    }

    expect tab.texts(css(".stretch")) == ["16–17", "9–17"]
  })
}

test "a screen that's out of date doesn't overwrite newer hours" with scenarios {
  play(() => {
    hana = host_on("hana", [2], [9])
    from_an_empty_page = setting_hours([march(2)], [15], shown: [])
    expect hana.send(from_an_empty_page) fails e and e.code == "changed_elsewhere"
  })
}

test "a customer can't enter hours" with scenarios {
  play(() => {
    expect joined("ann").send(setting_hours([march(2)], [9])) fails e and e.kind is :forbidden
  })
}

test "a host fills a month's weekdays, shortens one day and takes another off"
    with scenarios, test_tabs {
  play(() => {
    (hana, _) = invited("hana", :host)
    tab = hana.open_tab("/hours")
    expect tab.is_disabled("Save hours") and tab.is_disabled("Previous month")
    tab.click("Select weekdays")
    tab.click("12:00")
    tab.click("Save hours")
    expect tab.count(css(".works")) == 23

    tab.click("Monday, March 1, 2027")
    tab.click("16:00")
    tab.click("Save hours")
    tab.click("Tuesday, March 2, 2027")
    tab.click("Mark as away")
    expect tab.texts(css(".works b"))[..5] == ["1", "3", "4", "5", "8"]
    expect tab.texts(css(".stretch"))[..4] == ["10–12", "13–16", "9–12", "13–17"]

    // April begins on a Thursday.
    tab.click("Next month")
    expect tab.texts(css(".weekday"))[tab.count(css(".days > span"))] == "Thu"
    expect tab.count(css(".works")) == 0
  })
}

test "selecting weekdays leaves out today once all the chosen hours have begun"
    with scenarios, test_tabs {
  play(() => {
    configure(time_zone: "Europe/Berlin")
    (hana, _) = invited("hana", :host)
    tab = hana.open_tab("/hours")
    scenarios.wait(5h + 55m)  // It's 15:55 there.
    tab.click("Select weekdays")
    expect tab.is_visible("23 days selected")

    scenarios.wait(5m)
    tab.click("Select weekdays")
    expect tab.is_visible("22 days selected")
    tab.click("Save hours")
    expect saved_hours(hana).size == 22 and saved_hours(hana)[0] == (2, office_hours)

    tab.click("17:00")
    tab.click("Select weekdays")
    expect tab.is_visible("23 days selected")
  })
}
