import test_tabs { css }
import server/private_rows { Private }
import server/saved_state
import server/scenarios { TestClient, wait }
import ../share/ranges { Hour }
import ./helpers {
  appointment, book, booked_hours, cancel_as, free_times, host_on, joined, march, march_at, play,
  set_limit, signed_in, tab_in_tokyo,
}
import ./preferences { Preferences }
import ./state { Call }
import ./team_clock { Slot }

fn upcoming_topics(viewer: TestClient) -> List<Text> {
  viewer.send(Server.appointments.mine()).upcoming.map(listed => listed.topic)
}

test "customers and hosts see and cancel only their own calls" with scenarios {
  play(() => {
    (hana, ivo) = (host_on("hana", [2], [9, 11]), host_on("ivo", [2], [10]))
    (ann, bo) = (joined("ann"), joined("bo"))
    (taxes, _, _) = (book(ann, 2, 11, "Taxes"), book(ann, 2, 10, "Rent"), book(bo, 2, 9, "Debts"))
    expect upcoming_topics(ann) == ["Rent", "Taxes"] and upcoming_topics(bo) == ["Debts"]
    expect upcoming_topics(hana) == ["Debts", "Taxes"] and upcoming_topics(ivo) == ["Rent"]

    canceling = Server.appointments.cancel(Seen.of(appointment(ann, taxes)))
    for outsider in [bo, ivo] {
      expect appointment(outsider, taxes) fails e and e.kind is :not_found
      expect outsider.send(canceling) fails e and e.kind is :not_found
    }
  })
}

test "a call's customer, its host or a manager cancels it, which frees its hour" with scenarios {
  play(() => {
    (hana, ann) = (host_on("hana", [2], [9]), joined("ann"))
    for canceler in [ann, hana, signed_in("manager")] {
      id = book(ann, 2, 9)
      cancel_as(canceler, id)
      expect appointment(ann, id).is_canceled and free_times() == [march_at(2, 9)]
    }
  })
}

test "canceling twice doesn't free the hour from under its next customer" with scenarios {
  play(() => {
    (hana, ann) = (host_on("hana", [2], [9]), joined("ann"))
    id = book(ann, 2, 9)
    cancel_as(ann, id)
    _ = book(joined("bo"), 2, 9)
    expect cancel_as(ann, id) fails e and e.message == "That call has been canceled."
    expect booked_hours(hana) == [(2, 9)]
  })
}

test "a call that has begun can't be canceled, and is upcoming until it ends" with scenarios {
  play(() => {
    (_, ann) = (host_on("hana", [1]), joined("ann"))
    id = book(ann, 1, 10, "Taxes")
    wait(1h)
    expect cancel_as(ann, id) fails e and e.message == "That call has already begun."
    expect upcoming_topics(ann) == ["Taxes"]
    wait(1h)
    agenda = ann.send(Server.appointments.mine())
    expect agenda.upcoming.is_empty() and agenda.earlier.size == 1
  })
}

test "a customer who keeps canceling doesn't swamp their host's list" with scenarios {
  play(() => {
    (hana, ann) = (host_on("hana", [2]), joined("ann"))
    for _ in 0..55 { cancel_as(ann, book(ann, 2, 9)) }
    _ = book(joined("bo"), 2, 10, "Taxes")
    expect upcoming_topics(hana) == List.filled(50, Text("")) + ["Taxes"]
  })
}

// The start of each of the viewer's recent calls, and whether it was canceled.
fn recent(viewer: TestClient) -> List<(Moment, Bool)> {
  viewer.send(Server.appointments.mine()).earlier
    .map(it => (it.appointment.start, it.appointment.is_canceled))
}

test "a customer who keeps canceling pushes no call out of their host's recent ones"
    with scenarios, test_tabs {
  play(() => {
    (hana, ann, bo) = (host_on("hana", [1]), joined("ann"), joined("bo"))
    _ = (book(ann, 1, 10), book(ann, 1, 11))
    for _ in 0..60 { cancel_as(bo, book(bo, 1, 12)) }
    wait(5h)
    bos = List.filled(50, (march_at(1, 12), true))
    anns: List<(Moment, Bool)> = [(march_at(1, 11), false), (march_at(1, 10), false)]
    expect recent(hana) == bos + anns and recent(bo) == bos and recent(ann) == anns
    expect hana.open_tab("/calls").texts(css("section .muted"))
      == List.filled(50, Text("With bo")) + ["With ann", "With ann"]
  })
}

test "Recent calls has no canceled call from before the 50th that's booked" with scenarios {
  play(() => {
    (hana, ann) = (host_on("hana", [2, 3, 4, 5, 6, 7, 8]), joined("ann"))
    set_limit(hana, 8)
    ids = List.filled_by(56, i => book(ann, 2 + i / 8, 9 + i % 8))
    for id in [ids[0], ids[55]] { cancel_as(ann, id) }
    scenarios.move_clock(192h)
    for listed in [recent(hana), recent(ann)] {
      expect listed.size == 51
      expect listed[0] == (march_at(8, 16), true) and listed[50] == (march_at(2, 14), false)
    }
  })
}

test "Recent calls has a canceled call from the same hour as the 50th that's booked"
    with scenarios {
  play(() => {
    (hana, ann) = (host_on("hana", [2, 3, 4, 5, 6, 7, 8]), joined("ann"))
    set_limit(hana, 8)
    cancel_as(ann, book(ann, 2, 9))
    for i in 0..50 { _ = book(ann, 2 + i / 8, 9 + i % 8) }
    scenarios.move_clock(192h)
    expect recent(hana)[49..] == [(march_at(2, 9), false), (march_at(2, 9), true)]
  })
}

// Some calls in one hour, which Hana booked or else hosted.
data Batch { is_booked_by_her: Bool, is_canceled: Bool, hour: Hour, size: BatchSize }
type BatchSize = Int where 1 <= it <= 60

test "My calls has a customer's upcoming calls and their recent ones, whatever they once hosted" (
  batches: List<Batch>,
) {
  var db = State {}, hers = List<Appointment>()
  for batch in batches {
    (slot, start) = (Slot { date: march(2), hour: batch.hour }, march_at(2, batch.hour))
    (customer_id, host_id) = if batch.is_booked_by_her { ("hana", "ivo") } else { ("ann", "hana") }
    is_canceled = batch.is_canceled
    for _ in 0..batch.size {
      id = Int(db.calls.size()).zero_pad(6)
      db.calls.put(id, Private(customer_id, Call {
        host_id,
        slot,
        start,
        topic: "",
        customer_email: "",
        is_canceled,
      }))

      if batch.is_booked_by_her { hers.push(Appointment { id, start, host: "", is_canceled }) }
    }
  }

  hers.sort_by(it => it.start)
  noon = march_at(2, 12)
  agenda = mine(backend.fake_user("hana"), db, saved_state.fake_tx("hana", noon, 0).now)
  earlier = hers.filter(it => it.start < noon).reversed()
  oldest = earlier.filter(it => not it.is_canceled).get(49)?.start else march_at(1, 0)
  shown = Set.of([true, false].flat_map(is_canceled => {
    alike = earlier.filter(it => it.is_canceled == is_canceled)
    alike[..min(alike.size, 50)].filter(it => it.start >= oldest).map(it => it.id)
  }))

  expect agenda.earlier.map(it => it.appointment) == earlier.filter(it => shown.has(it.id))
  upcoming = hers.filter(it => it.start >= noon)
  canceled = upcoming.filter(it => it.is_canceled)
  left_out = Set.of(canceled[min(canceled.size, 50)..].map(it => it.id))
  expect agenda.upcoming.map(it => it.appointment) == upcoming.filter(it => not left_out.has(it.id))
}

test "the list and the call's page show the reader's own time" with scenarios, test_tabs {
  play(() => {
    (hana, ann) = (host_on("hana", [2]), joined("ann"))
    id = book(ann, 2, 16, "Taxes")
    _ = book(ann, 2, 9)
    tab = tab_in_tokyo(ann, "/calls")
    expect tab.texts(css(".date b")) == ["Mar 2", "Mar 3"]
    expect tab.texts(css(".summary > *"))
      == ["6:00 PM – 7:00 PM", "With hana", "1:00 AM – 2:00 AM", "With hana · Taxes"]

    tab.close()
    desk = tab_in_tokyo(hana, "/calls/{id}")
    expect desk.texts(css("dd")) == [
      "Wednesday, March 3, 2027",
      "1:00 AM – 2:00 AM, Asia/Tokyo time",
      "hana",
      "ann (ann@example.com)",
      "Taxes",
    ]
  })
}

test "a customer cancels a call, and the host's open list follows" with scenarios, test_tabs {
  play(() => {
    (desk, ann) = (host_on("hana", [2]).open_tab("/calls"), joined("ann"))
    expect desk.is_visible("You have no calls coming up.")
    tab = ann.open_tab("/calls/{book(ann, 2, 9)}")
    tab.click("Cancel call")
    tab.click("Keep it")
    expect tab.is_visible("Confirmed")
    tab.click("Cancel call")
    tab.click("Yes, cancel it")
    expect tab.is_visible("Canceled") and not tab.is_visible("Cancel call")
    expect scenarios.becomes_true(
      15s,
      () => desk.is_visible("Canceled") and desk.is_visible("With ann"),
    )
  })
}

test "only a manager lists everyone's calls, a month at a time" with scenarios, test_tabs {
  play(() => {
    (hana, _) = (host_on("hana", [31], [23]), host_on("ivo", [2]))
    (ann, bo) = (joined("ann"), joined("bo"))
    _ = book(ann, 31, 23, "Taxes")
    cancel_as(bo, book(bo, 2, 9, "Debts"))
    listing = Server.appointments.between(march_at(1, 0), march_at(31, 24))
    for outsider in [hana, ann] {
      expect outsider.send(listing) fails e and e.kind is :forbidden
    }

    tab = signed_in("manager").open_tab("/team-calls")
    cells = tab.texts(css("td"))
    expect cells[..5] == ["Mar 2, 2027, 9:00 AM", "bo", "ivo", "Debts", "Canceled"]
    expect cells[5..] == ["Mar 31, 2027, 11:00 PM", "ann", "hana", "Taxes", "Confirmed"]
    tab.click("Next month")
    expect tab.is_visible("There are no calls this month.")
  })
}

test "the team's list says when it has no room for more canceled calls" with scenarios, test_tabs {
  set_time_limit(5m)
  play(() => {
    (_, manager) = (host_on("hana", [2]), signed_in("manager"))
    for customer in 0..11 {
      client = joined("c{customer}")
      for _ in 0..91 { cancel_as(client, book(client, 2, 9)) }
    }

    _ = book(joined("bo"), 2, 10, "Taxes")
    listed = manager.send(Server.appointments.between(march_at(1, 0), march_at(3, 0)))
    expect listed.map(it => it.topic) == List.filled(1_000, Text("")) + ["Taxes"]
    tab = manager.open_tab("/team-calls")
    expect tab.is_visible("Only this month's first 1,000 canceled calls are shown.")
    tab.click("Next month")
    expect tab.count(css(".alert")) == 0
  })
}

test "a customer downloads a call for their own calendar" with scenarios, test_tabs {
  play(() => {
    (_, ann) = (host_on("hana", [2]), joined("ann"))
    tab = ann.open_tab("/calls/{book(ann, 2, 9)}")
    tab.click("Add to calendar")
    text = tab.downloads()[0].text()
    expect text.lines()[6..9]
      == ["DTSTART:20270302T090000Z", "DTEND:20270302T100000Z", "SUMMARY:Your call with hana"]
  })
}

test "a call shows its host's link until it's over, and then joins the recent ones"
    with scenarios, test_tabs {
  play(() => {
    (hana, ann) = (host_on("hana", [1]), joined("ann"))
    saved = hana.send(Server.preferences.mine())
    linked = Preferences { ..saved, meeting_link: "https://meet.example/hana" }
    _ = hana.send(Server.preferences.save(calls.Edit.of(saved, linked)))
    _ = book(ann, 1, 11)
    tab = ann.open_tab("/calls/{book(ann, 1, 10)}")
    expect tab.attribute(css("dd a"), "href") == "https://meet.example/hana"

    wait(3h)
    tab.reload()
    expect tab.count(css("dd a")) == 0 and not tab.is_visible("Cancel call")
    tab.click("My calls")
    expect tab.texts(css("section strong")) == ["11:00 AM – 12:00 PM", "10:00 AM – 11:00 AM"]
  })
}
