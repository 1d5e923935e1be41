import tasks
import test_tabs { BrowserTab, css }
import server/scenarios { TestClient, anonymous, kill, start, wait }
import ./appointments
import ./booking
import ./helpers {
  appointment, book, booked_hours, configure, confirm_as, days_of, end_as, figures, free_times,
  host_on, hosts_given, invited, joined, mail_from, march, march_at, marked_days, office_hours,
  own_list, play, preview_as, saved_hours, set_cap, set_limit, signed_in, take_off, wait_until,
  work,
}
import ./people
import ./roles { Role }

// Each host's name, and the first and last days of March that they're off.
pub fn team_list() -> List<(Text, Int, Int)> {
  absences = signed_in("manager").send(Server.time_off.everyone()).absences
  absences.map(it => (it.host, Int(it.time_off.first.day), Int(it.time_off.last.day)))
}

// Each call's start, and whether it will be canceled.
fn outcomes(shown: Preview) -> List<(Moment, Bool)> {
  shown.calls.map(it => (it.start, it.will_be_canceled))
}

// Hana, Ivo and Jo work for three days, and each has a call on each.
fn three_hosts_for_three_days(ann: TestClient) -> List<TestClient> {
  hosts = ["hana", "ivo", "jo"].map(name => host_on(name, [2, 3, 4]))
  for day in [2, 3, 4] {
    expect hosts_given(ann, day, [9, 10, 11]) == ["hana", "ivo", "jo"]
  }

  hosts
}

// Hana has calls at 9, 11 and 13. Ivo has two, and room for just one more.
fn hana_with_little_cover(ann: TestClient) -> TestClient {
  (hana, ivo) = (host_on("hana", [2]), host_on("ivo", [2]))
  set_limit(ivo, 3)
  expect hosts_given(ann, 2, [9]) + hosts_given(joined("bo"), 2, [9]) == ["hana", "ivo"]
  expect hosts_given(ann, 2, [11, 12, 13]) == ["hana", "ivo", "hana"]
  hana
}

test "a preview lists the calls on those days, and saves and mails nothing" with scenarios {
  play(() => {
    (hosts, manager) = (three_hosts_for_three_days(joined("ann")), signed_in("manager"))
    mail = mail_from(() => {
      shown = preview_as(manager, days_of("hana", 2, 3))
      expect outcomes(shown) == [(march_at(2, 9), false), (march_at(3, 9), false)]
      expect shown.host == "hana" and shown.calls.all(it => it.customer == "ann")
    })

    expect mail.is_empty()
    expect booked_hours(hosts[0]) == [(2, 9), (3, 9), (4, 9)]
    expect figures(manager) == List.filled(3, (3, 3, 3.0))
  })
}

test "a preview allows for the earlier calls that a colleague would take" with scenarios {
  play(() => {
    hana = hana_with_little_cover(joined("ann"))
    expect outcomes(preview_as(hana, days_of("hana", 2, 2)))
      == [(march_at(2, 9), true), (march_at(2, 11), false), (march_at(2, 13), true)]
  })
}

fn expect_refused(person: TestClient, wanted: TimeOff, field: Str, message: Str) {
  expect preview_as(person, wanted) fails e and e.field == field and e.message == message
  expect person.send(Server.time_off.confirm(wanted, [])) fails e
    and e.field == field
    and e.message == message
}

test "time off lies between today and a year ahead, in the team's zone" with scenarios {
  play(() => {
    configure(time_zone: "Pacific/Auckland")
    hana = host_on("hana", [3])
    wait(3h)
    (in_a_year, too_far) = (Date.of(2028, 3, 2) else never, Date.of(2028, 3, 3) else never)
    today = days_of("hana", 2, 2)
    expect preview_as(hana, TimeOff { ..today, last: in_a_year }).calls.is_empty()

    expect_refused(hana, days_of("hana", 1, 2), "first", "Monday, March 1 has passed.")
    expect_refused(hana, days_of("hana", 4, 3), "last", "The last day can't be before the first.")
    message = "You can enter time off up to a year ahead."
    expect_refused(hana, TimeOff { ..today, last: too_far }, "last", message)
    expect_refused(hana, TimeOff { ..today, first: too_far, last: too_far }, "first", message)
  })
}

test "time off is only for someone on the team" with scenarios {
  play(() => {
    (manager, ann, (_, ivo_id)) = (signed_in("manager"), joined("ann"), invited("ivo", :host))
    manager.send(Server.people.set_disabled(ivo_id, true))
    for name in ["ann", "ivo"] {
      expect_refused(manager, days_of(name, 2, 2), "host_id", "That person isn't on the team.")
    }

    expect preview_as(ann, days_of("ann", 2, 2)) fails e and e.kind is :forbidden
  })
}

test "a host's time off is only for them and the managers" with scenarios {
  play(() => {
    (_, ivo, ann) = (host_on("hana", [2]), host_on("ivo", [2]), joined("ann"))
    hanas = days_of("hana", 4, 6)
    take_off(signed_in("hana"), hanas)
    for (outsider, kind) in [
      (ivo, calls.CallErrorKind.forbidden),
      (ann, calls.CallErrorKind.forbidden),
      (anonymous(), calls.CallErrorKind.signed_out),
    ] {
      expect preview_as(outsider, hanas) fails e and e.kind == kind
      expect outsider.send(Server.time_off.confirm(hanas, [])) fails e and e.kind == kind
      expect end_as(outsider, hanas, 4) fails e and e.kind == kind
      expect outsider.send(Server.time_off.everyone()) fails e and e.kind == kind
    }

    expect own_list(ivo).is_empty()
    expect own_list(ann) fails e and e.kind is :forbidden
  })
}

// ## Confirming

test "time off hands calls over by the usual rule, and its days are days away" with scenarios {
  play(() => {
    (ann, manager) = (joined("ann"), signed_in("manager"))
    hosts = three_hosts_for_three_days(ann)
    mail = mail_from(() => take_off(manager, days_of("hana", 2, 3)))
    expect mail.to("hana").count(lines => lines.any(line => line.contains("time off"))) == 1
    expect booked_hours(hosts[0]) == [(4, 9)] and marked_days(hosts[0]) == [2, 3]
    expect booked_hours(hosts[1]) == [(2, 9), (2, 10), (3, 10), (4, 10)]
    expect booked_hours(hosts[2]) == [(2, 11), (3, 9), (3, 11), (4, 11)]
    expect figures(manager) == [(1, 1, 1.0), (3, 4, 4.0), (3, 4, 4.0)]

    kill()
    start([])
    expect hosts_given(ann, 2, [12]) + hosts_given(ann, 3, [12]) == ["ivo", "jo"]
    expect marked_days(hosts[0]) == [2, 3]
  })
}

test "time off cancels only the calls that nobody is free for" with scenarios {
  play(() => {
    (ann, manager) = (joined("ann"), signed_in("manager"))
    hana = hana_with_little_cover(ann)

    // Neither of these stands in the way of a handover.
    configure(notice_hours: 72)
    set_cap(manager, 1)
    take_off(hana, days_of("hana", 2, 2))
    anns = ann.send(Server.appointments.mine()).upcoming.map(it => it.appointment)
    expect anns.map(it => (it.host, it.is_canceled))
      == [("hana", true), ("ivo", false), ("ivo", false), ("hana", true)]
    expect figures(signed_in("manager")) == [(0, 0, 0.0), (1, 3, 3.0)]
    configure()
    expect free_times().is_empty()
  })
}

test "nothing is saved or mailed if a call would be canceled that wasn't shown so" with scenarios {
  play(() => {
    (hana, _, ann) = (host_on("hana", [2]), host_on("ivo", [2]), joined("ann"))
    (manager, id) = (signed_in("manager"), book(ann, 2, 9))
    shown = preview_as(manager, days_of("hana", 2, 2))
    expect outcomes(shown) == [(march_at(2, 9), false)]
    expect hosts_given(joined("bo"), 2, [9]) == ["ivo"]

    mail = mail_from(() => {
      expect confirm_as(manager, shown) fails e and e.code == "cancels_more"
    })

    expect mail.is_empty()
    expect booked_hours(hana) == [(2, 9)] and marked_days(hana).is_empty()

    shown_again = preview_as(manager, shown.time_off)
    expect outcomes(shown_again) == [(march_at(2, 9), true)]
    confirm_as(manager, shown_again)
    expect appointment(ann, id).is_canceled
  })
}

test "any other difference from the preview goes ahead" with scenarios {
  play(() => {
    (_, ivo, manager) = (host_on("hana", [2]), host_on("ivo", [2]), signed_in("manager"))
    _ = book(joined("ann"), 2, 9)
    shown = preview_as(manager, days_of("hana", 2, 2))
    expect hosts_given(joined("bo"), 2, [10, 11]) == ["ivo", "hana"]
    confirm_as(manager, shown)
    expect booked_hours(ivo) == [(2, 9), (2, 10), (2, 11)]
  })
}

// It ends at 11:30 today, when Hana has had a call at 9:00, and has another at 14:00.
fn hana_at_half_past_eleven(ann: TestClient) -> TestClient {
  (hana, _) = (host_on("hana", [2]), host_on("ivo", [2]))
  expect hosts_given(ann, 2, [9, 10, 14, 15]) == ["hana", "ivo", "hana", "ivo"]
  wait(26h + 30m)
  hana
}

test "a host who is off today keeps just the hours of calls that have begun" with scenarios {
  play(() => {
    (ann, manager) = (joined("ann"), signed_in("manager"))
    hana = hana_at_half_past_eleven(ann)
    shown = preview_as(manager, days_of("hana", 2, 2))
    expect outcomes(shown) == [(march_at(2, 14), false)]
    confirm_as(manager, shown)
    expect appointment(ann, shown.calls[0].id).host == "ivo"
    expect saved_hours(hana) == [(2, [9])]
    expect figures(manager) == [(1, 1, 1.0), (1, 3, 3.0)]
  })
}

test "time off and a booking that race never both get the hour" with scenarios {
  play(() => {
    (hana, ann) = (host_on("hana", [2]), joined("ann"))
    shown = preview_as(hana, days_of("hana", 2, 2))
    hanas_turn = each(0, 1)
    simulate(only: [], () => {
      replies = tasks.map_index(2, turn => if turn == hanas_turn {
        hana.post_call(Server.time_off.confirm(shown.time_off, []))
      } else {
        ann.post_call(Server.booking.confirm(march_at(2, 9), ""))
      })

      (hanas, anns) = (replies[hanas_turn], replies[1 - hanas_turn])
      if hanas.status() == 200 {
        expect anns.contains("no longer free")
        expect marked_days(hana) == [2] and saved_hours(hana).is_empty()
      } else {
        expect anns.status() == 200 and hanas.contains("cancels_more")
        expect marked_days(hana).is_empty() and booked_hours(hana) == [(2, 9)]
      }
    })
  })
}

// ## While it lasts

test "time off can't overlap the same host's, and hours can't be saved in it" with scenarios {
  play(() => {
    (hana, ivo) = (host_on("hana", []), host_on("ivo", []))
    take_off(hana, days_of("hana", 4, 6))
    expect_refused(hana, days_of("hana", 6, 7), "first", "Saturday, March 6 is already time off.")
    expect_refused(hana, days_of("hana", 3, 9), "last", "Thursday, March 4 is already time off.")
    take_off(hana, days_of("hana", 7, 8))
    take_off(ivo, days_of("ivo", 5, 5))

    expect work(hana, [3, 4]) fails e
      and e.message == "You have time off on Thursday, March 4. Leave that day out."
    expect saved_hours(hana).is_empty()
    work(hana, [3, 4], [])
    expect marked_days(hana) == [4, 5, 6, 7, 8]
  })
}

test "a host who leaves loses their time off to come" with scenarios {
  play(() => {
    (hana, manager) = (host_on("hana", [2, 3, 4, 5]), signed_in("manager"))
    current = days_of("hana", 2, 3)
    for wanted in [current, days_of("hana", 5, 6)] { take_off(hana, wanted) }
    wait(48h)
    if each(true, false) {
      for it in [true, false] {
        manager.send(Server.people.set_disabled(current.host_id, it))
      }
    } else {
      for it in [Role.customer, Role.host] {
        manager.send(Server.people.set_role(current.host_id, it))
      }
    }

    back = signed_in("hana")
    expect marked_days(back) == [2] and saved_hours(back).is_empty()
    expect own_list(back).is_empty() and team_list().is_empty()
  })
}

test "time off goes with an invitation that's withdrawn, or sent again for a customer"
    with scenarios {
  play(() => {
    manager = signed_in("manager")
    manager.send(Server.people.invite("hana", "hana@example.com", :host))
    wanted = days_of("hana", 2, 3)
    take_off(manager, wanted)
    expect team_list() == [("hana", 2, 3)]
    if each(true, false) {
      manager.send(Server.people.withdraw(wanted.host_id))
    } else {
      manager.send(Server.people.invite("hana", "hana@example.com", :customer))
    }

    expect end_as(manager, wanted, 2) fails e and e.message == "That time off has already ended."
  })
}

test "the lists have current and coming time off, soonest first" with scenarios {
  play(() => {
    (hana, _, manager) = (host_on("hana", []), host_on("ivo", []), signed_in("manager"))
    for (name, first, last) in [
      ("hana", 6, 7), ("hana", 4, 5), ("ivo", 1, 1), ("ivo", 2, 9), ("manager", 4, 4),
    ] {
      take_off(manager, days_of(name, first, last))
    }

    wait(48h)
    expect own_list(hana) == [days_of("hana", 4, 5), days_of("hana", 6, 7)]
    expect team_list() == [("ivo", 2, 9), ("Manager", 4, 4), ("hana", 4, 5), ("hana", 6, 7)]
  })
}

// ## Ending it early

test "ending time off brings the hours back, and no call changes host" with scenarios {
  play(() => {
    (ann, manager) = (joined("ann"), signed_in("manager"))
    (hosts, wanted) = (three_hosts_for_three_days(ann), days_of("hana", 2, 3))
    take_off(manager, wanted)
    end_as(each(hosts[0], manager), wanted, 3)
    expect own_list(hosts[0]) == [days_of("hana", 2, 2)]
    expect saved_hours(hosts[0]) == [(3, office_hours), (4, office_hours)]
    expect booked_hours(hosts[2]).has((3, 9))
    expect figures(manager) == [(2, 1, 2.0), (3, 4, 3.5), (3, 4, 3.5)]
    expect hosts_given(ann, 3, [12]) == ["hana"]
  })
}

test "today, only the hours that haven't begun come back" with scenarios {
  play(() => {
    (hana, manager) = (hana_at_half_past_eleven(joined("ann")), signed_in("manager"))
    take_off(manager, days_of("hana", 2, 2))
    is_in_time = each(true, false)
    wait(if is_in_time { 4h } else { 5h })
    end_as(hana, days_of("hana", 2, 2), 2)
    expect saved_hours(hana) == if is_in_time { [(2, [9, 16])] } else { [(2, [9])] }
    expect figures(manager) == [(1, 1, 1.0), (1, 3, 3.0)]
  })
}

test "a day off that's ended after its last hour leaves no day worked" with scenarios {
  play(() => {
    (hana, manager, today) = (host_on("hana", [1]), signed_in("manager"), days_of("hana", 1, 1))
    expect mail_from(() => take_off(manager, today)).first_lines("hana")
      == ["You have time off: Monday, March 1."]
    wait_until(march_at(1, 17))
    expect mail_from(() => end_as(manager, today, 1)).first_lines("hana") == [
      "Your time off has been ended early: It was Monday, March 1. "
        + "Your first day back is Monday, March 1.",
    ]
    expect own_list(hana).is_empty() and marked_days(hana).is_empty()
    expect saved_hours(hana).is_empty() and figures(manager) == [(0, 0, 0.0)]
  })
}

test "hours come back as if the host had just entered them" with scenarios {
  play(() => {
    (hana, _, wanted) = (host_on("hana", [2]), host_on("ivo", [2]), days_of("hana", 2, 3))
    take_off(hana, wanted)
    set_limit(hana, 2)
    end_as(hana, wanted, 2)
    expect own_list(hana).is_empty() and team_list().is_empty()
    expect hana.send(Server.hours.mine()).days.map(it => (it.date, it.hours, it.limit))
      == [(march(2), office_hours, 2)]
    expect hosts_given(joined("ann"), 2, [9]) == ["ivo"]
  })
}

test "a day off that's marked as away stays time off, and gets no hours back"
    with scenarios, test_tabs {
  play(() => {
    (hana, ivo) = (host_on("hana", [2, 3]), host_on("ivo", [3]))
    (hanas, ivos) = (days_of("hana", 2, 3), days_of("ivo", 3, 3))
    take_off(hana, hanas)
    take_off(ivo, ivos)
    tab = hana.open_tab("/hours")
    tab.click("Wednesday, March 3, 2027")
    tab.click("Mark as away")
    expect tab.is_visible("Saved 1 day.") and own_list(hana) == [hanas]
    expect tab.texts(css(".off b")) == ["2", "3"]
    expect tab.texts(css(".off small")) == ["Time off", "Time off"]

    end_as(signed_in("manager"), hanas, 2)
    end_as(ivo, ivos, 3)
    expect saved_hours(hana) == [(2, office_hours)] and saved_hours(ivo) == [(3, office_hours)]
  })
}

test "marking today as away in time off keeps just the hours of calls that have begun"
    with scenarios {
  play(() => {
    (hana, wanted) = (host_on("hana", [1]), days_of("hana", 1, 1))
    _ = book(joined("ann"), 1, 10)
    wait(1h)
    take_off(hana, wanted)
    work(hana, [1], [])
    end_as(hana, wanted, 1)
    expect saved_hours(hana) == [(1, [10])] and booked_hours(hana) == [(1, 10)]
  })
}

test "a day off keeps its hours if marking it as away is refused for another day" with scenarios {
  play(() => {
    (hana, wanted) = (host_on("hana", [2, 3]), days_of("hana", 2, 2))
    _ = book(joined("ann"), 3, 9)
    take_off(hana, wanted)
    expect work(hana, [2, 3], []) fails e and e.message.contains("You have a call at 9:00")
    end_as(hana, wanted, 2)
    expect saved_hours(hana) == [(2, office_hours), (3, office_hours)]
  })
}

test "an hour that the clocks skip doesn't come back by itself" with scenarios {
  play(() => {
    configure(time_zone: "America/New_York")
    (hana, ivo) = (host_on("hana", [14], [2, 3]), host_on("ivo", [14], [2, 3]))
    work(hana, [14], [2])
    for name in ["hana", "ivo"] {
      take_off(signed_in(name), days_of(name, 14, 14))
      end_as(signed_in(name), days_of(name, 14, 14), 14)
    }

    expect saved_hours(hana).is_empty() and saved_hours(ivo) == [(14, [2, 3])]
  })
}

test "an hour that the clocks skip doesn't come back beside a call's, though it can be entered"
    with scenarios {
  play(() => {
    configure(time_zone: "America/New_York")
    _ = host_on("hana", [14], [1, 2])
    _ = book(joined("ann"), 14, 6)  // That's 1:00 there.
    scenarios.move_clock(march_at(14, 6) + 30m - Clock.now())
    (hana, today) = (signed_in("hana"), days_of("hana", 14, 14))
    take_off(hana, today)
    end_as(hana, today, 14)
    expect saved_hours(hana) == [(14, [1])]
    work(hana, [14], [1, 2])
    expect saved_hours(hana) == [(14, [1, 2])]
  })
}

test "the first day back is a day off that isn't over" with scenarios {
  play(() => {
    (hana, wanted) = (host_on("hana", []), days_of("hana", 4, 6))
    take_off(hana, wanted)
    for back in [3, 7] {
      expect end_as(hana, wanted, back) fails e
        and e.field == "back"
        and e.message == "Choose a day from Thursday, March 4 to Saturday, March 6."
    }

    wait(96h)
    expect end_as(hana, wanted, 4) fails e and e.message.contains("from Friday, March 5 to")
    end_as(hana, wanted, 6)
    expect end_as(hana, wanted, 5) fails e and e.code == "changed_elsewhere"
    end_as(hana, days_of("hana", 4, 5), 5)
    expect marked_days(hana) == [4] and own_list(hana).is_empty()
  })
}

test "a leaver's hours don't come back, even if a change of time zone brings their day back"
    with scenarios {
  play(() => {
    configure(time_zone: "Pacific/Auckland")
    (hana, wanted, manager) =
      (host_on("hana", [1], [23]), days_of("hana", 1, 2), signed_in("manager"))
    take_off(hana, wanted)
    wait(3h)
    for it in [true, false] { manager.send(Server.people.set_disabled(wanted.host_id, it)) }
    configure(time_zone: "UTC")
    end_as(signed_in("manager"), days_of("hana", 1, 1), 1)
    expect free_times().is_empty()
  })
}

// ## The pages

fn preview_in(tab: BrowserTab, first: Int, last: Int) {
  tab.type("First day", "{march(first)}")
  tab.type("Last day", "{march(last)}")
  tab.click("Preview time off")
}

// The totals going to a colleague and to be canceled, and then each call's cells.
fn preview_shown(tab: BrowserTab) -> List<Text> {
  tab.texts(css("dialog dd")) + tab.texts(css("dialog td"))
}

test "a host previews and confirms time off on My hours" with scenarios, test_tabs {
  play(() => {
    hana = hana_with_little_cover(joined("ann"))
    tab = hana.open_tab("/hours")
    preview_in(tab, 2, 2)
    expect preview_shown(tab) == [
      "1", "2",
      "Mar 2, 2027, 9:00 AM", "ann", "Will be canceled",
      "Mar 2, 2027, 11:00 AM", "ann", "Goes to a colleague",
      "Mar 2, 2027, 1:00 PM", "ann", "Will be canceled",
    ]

    tab.click("Go back")
    expect marked_days(hana).is_empty()
    tab.click("Preview time off")
    tab.click("Confirm time off")
    expect tab.is_visible("The time off is saved.") and tab.value("First day") == ""
    expect tab.texts(css(".off b")) == ["2"] and tab.texts(css(".off small")) == ["Time off"]
    expect tab.texts(css(".absences li div")) == ["Mar 2, 2027"]
  })
}

test "My hours refuses bad dates beside their field, and hours on a day off"
    with scenarios, test_tabs {
  play(() => {
    hana = host_on("hana", [])
    tab = hana.open_tab("/hours")
    preview_in(tab, 3, 5)
    expect preview_shown(tab) == ["0", "0"]
    tab.click("Confirm time off")

    preview_in(tab, 5, 6)
    expect tab.texts(css("label:has([name=first]) + .field-error"))
      == ["Friday, March 5 is already time off."]
    preview_in(tab, 9, 8)
    expect tab.texts(css("label:has([name=last]) + .field-error"))
      == ["The last day can't be before the first."]

    for label in ["Tuesday, March 2, 2027", "Wednesday, March 3, 2027", "Save hours"] {
      tab.click(label)
    }

    expect tab.is_visible("You have time off on Wednesday, March 3. Leave that day out.")
    tab.click("Select weekdays")
    tab.click("Save hours")
    expect tab.count(css(".works")) == 20 and tab.texts(css(".off b")) == ["3", "4", "5"]
  })
}

test "a host ends their time off on My hours" with scenarios, test_tabs {
  play(() => {
    hana = host_on("hana", [3, 4, 5])
    take_off(hana, days_of("hana", 3, 5))
    tab = hana.open_tab("/hours")
    tab.click("End early: Mar 3, 2027 – Mar 5, 2027")
    expect tab.value("First day back") == "2027-03-03"
    tab.type("First day back", "2027-03-06")
    tab.click("End time off")
    expect tab.texts(css(".field-error"))
      == ["Choose a day from Wednesday, March 3 to Friday, March 5."]

    tab.type("First day back", "2027-03-05")
    tab.click("End time off")
    expect tab.texts(css(".absences li div")) == ["Mar 3, 2027 – Mar 4, 2027"]
    expect tab.texts(css(".off b")) == ["3", "4"] and tab.texts(css(".works b")) == ["5"]
  })
}

test "a manager gets a new preview if it would cancel more, and confirms that"
    with scenarios, test_tabs {
  play(() => {
    (hana, _, ann) = (host_on("hana", [2]), host_on("ivo", [2]), joined("ann"))
    (id, tab) = (book(ann, 2, 9), signed_in("manager").open_tab("/hours"))
    tab.click("Time off")
    expect tab.is_visible("Nobody has time off coming.")
    tab.type(css("[role=combobox]"), "han")
    tab.click("hana")
    preview_in(tab, 2, 2)
    _ = book(joined("bo"), 2, 9)
    wait(5s)
    expect preview_shown(tab) == ["1", "0", "Mar 2, 2027, 9:00 AM", "ann", "Goes to a colleague"]

    // The second half of a double click mustn't confirm what nobody has read.
    if each(true, false) {
      tab.click("Confirm time off")
    } else {
      tab.double_click("Confirm time off")
    }

    expect tab.has_text(
      css("dialog .alert"),
      "Nothing was saved, since that would now cancel a call",
    )
    expect preview_shown(tab) == ["0", "1", "Mar 2, 2027, 9:00 AM", "ann", "Will be canceled"]
    expect marked_days(hana).is_empty()

    wait(5s)
    tab.set_network(each(:ok, :lost_reply(1)))
    tab.click("Confirm time off")
    expect scenarios.becomes_true(30s, () => tab.is_visible("The time off is saved."))
    expect appointment(ann, id).is_canceled
    expect tab.texts(css("td")) == ["hana", "Mar 2, 2027", "Mar 2, 2027", "End early"]
  })
}

test "the Time off page lists everyone's, and a manager ends one there" with scenarios, test_tabs {
  play(() => {
    (hana, ivo) = (host_on("hana", [4]), host_on("ivo", []))
    take_off(hana, days_of("hana", 4, 5))
    take_off(ivo, days_of("ivo", 1, 9))
    expect not hana.open_tab("/time-off").screen().contains("ivo")

    tab = signed_in("manager").open_tab("/time-off")
    expect tab.texts(css("td")) == [
      "ivo", "Mar 1, 2027", "Mar 9, 2027", "End early",
      "hana", "Mar 4, 2027", "Mar 5, 2027", "End early",
    ]

    tab.click("End early: hana, Mar 4, 2027 – Mar 5, 2027")
    tab.click("End time off")
    expect tab.texts(css("td")) == ["ivo", "Mar 1, 2027", "Mar 9, 2027", "End early"]
    expect saved_hours(hana) == [(4, office_hours)]
  })
}

test "a manager can tell two hosts of the same name apart" with scenarios, test_tabs {
  play(() => {
    (_, manager) = (joined("ann"), signed_in("manager"))
    for email in ["jo@example.com", "jo.b@example.com"] {
      manager.send(Server.people.invite("Jo", email, :host))
    }

    tab = manager.open_tab("/time-off")
    tab.type(css("[role=combobox]"), "")
    tab.press_in(css("[role=combobox]"), "arrowdown")
    expect tab.texts(css("[role=option]")).sorted()
      == ["Jo (jo.b@example.com)", "Jo (jo@example.com)", "Manager"]
  })
}
