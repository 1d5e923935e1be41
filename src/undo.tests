// Undoing a cancellation.
import calls { Seen }
import tasks
import test_tabs { BrowserTab, css }
import server/scenarios { TestClient, anonymous, kill, start, wait }
import ./appointments { Appointment }
import ./booking
import ./helpers {
  appointment, book, book_and_cancel, booked_hours, cancel_as, configure, days_of, disable, figures,
  free_times, host_on, id_of, joined, mail_from, march_at, move_as, play, set_cap, set_limit,
  signed_in, take_off, undo_as, wait_until, work,
}
import ./people

// The undo is refused for this reason, and changes no call, offers no other hours and mails nobody.
fn expect_refused(customer: TestClient, id: Str, reason: Str) {
  (was, offered) = (appointment(customer, id), free_times())
  mail = mail_from(() => { expect undo_as(customer, id) fails e and e.message == reason })
  expect mail.is_empty() and appointment(customer, id) == was and free_times() == offered
}

const too_late = "It's too late to undo that cancellation."
const not_undoable = "That cancellation can't be undone."

test "an undo brings back the same call, in every list and in the chart" with scenarios {
  play(() => {
    (hana, ivo) = (host_on("hana", [2]), host_on("ivo", [2]))
    (ann, manager) = (joined("ann"), signed_in("manager"))
    id = book(ann, 2, 9, "Renewal")
    cancel_as(ann, id)
    expect figures(manager) == [(1, 0, 0.0), (1, 0, 0.0)]
    wait(5m)
    expect mail_from(() => undo_as(ann, id)).to_ann_hana_ivo() == [
      ["Your call is booked again: Tuesday, March 2 at 9:00 (UTC time), with hana."],
      ["Your call is booked again: Tuesday, March 2 at 9:00 (UTC time), with ann."],
      [],
    ]

    booked = Appointment { id, start: march_at(2, 9), host: "hana", is_canceled: false }
    lists = [
      ann.send(Server.appointments.mine()).upcoming,
      hana.send(Server.appointments.mine()).upcoming,
      manager.send(Server.appointments.between(march_at(1, 0), march_at(31, 24))),
    ]
    for list in lists {
      expect list.map(it => (it.appointment, it.topic)) == [(booked, "Renewal")]
    }

    expect figures(manager) == [(1, 1, 0.5), (1, 0, 0.5)] and booked_hours(ivo).is_empty()
  })
}

test "an undo takes its hour again, and a second one does nothing" with scenarios {
  play(() => {
    (hana, ann) = (host_on("hana", [2], [9, 10]), joined("ann"))
    id = book_and_cancel(ann, 2, 9)
    expect free_times() == [march_at(2, 9), march_at(2, 10)]
    undo_as(ann, id)
    expect free_times() == [march_at(2, 10)]
    expect_refused(ann, id, "That call is already booked.")
    expect booked_hours(hana) == [(2, 9)]
  })
}

test "a customer has 15 minutes to undo, even if the server restarts" with scenarios {
  play(() => {
    (hana, ann) = (host_on("hana", [2]), joined("ann"))
    ids = [book(ann, 2, 9), book(ann, 2, 10)]
    wait_until(march_at(1, 12))
    for id in ids { cancel_as(ann, id) }
    canceled_by = Clock.now()
    kill()
    start([])
    wait_until(march_at(1, 12) + 14m)
    undo_as(ann, ids[0])
    wait_until(canceled_by + 15m - 5s)  // `mail_from` waits for the rest.
    expect_refused(ann, ids[1], too_late)
    expect booked_hours(hana) == [(2, 9)]
  })
}

test "an undo needs no notice" with scenarios {
  play(() => {
    (hana, ann) = (host_on("hana", [2]), joined("ann"))
    id = book(ann, 2, 9)
    configure(notice_hours: 48)
    cancel_as(ann, id)
    expect book(ann, 2, 9) fails e and e.message.contains("too soon")
    undo_as(ann, id)
    expect booked_hours(hana) == [(2, 9)]
  })
}

test "only its customer undoes a cancellation, and only their own" with scenarios {
  play(() => {
    (hana, manager) = (host_on("hana", [2, 3]), signed_in("manager"))
    (ann, bo) = (joined("ann"), joined("bo"))
    for (canceler, hour) in [(hana, 9), (manager, 10)] {
      id = book(ann, 2, hour)
      cancel_as(canceler, id)
      expect_refused(ann, id, not_undoable)
    }

    seen = appointment(ann, book_and_cancel(ann, 3, 9))
    for person in [hana, manager] {
      expect_refused(person, seen.id, "Only its customer can undo a call's cancellation.")
    }

    undoing = Server.booking.undo_cancellation(Seen.of(seen))
    expect anonymous().send(undoing) fails e and e.kind is :signed_out
    expect bo.send(undoing) fails e and e.kind is :not_found
    made_up = Server.booking.undo_cancellation(Seen.of(Appointment { ..seen, id: "made-up" }))
    expect bo.send(undoing) fails real and bo.send(made_up) fails other and real == other
    expect booked_hours(hana).is_empty()
  })
}

test "each of the customer's cancellations starts a new 15 minutes, and a host's doesn't"
    with scenarios {
  play(() => {
    (hana, ann, noon) = (host_on("hana", [2]), joined("ann"), march_at(1, 12))
    id = book(ann, 2, 9)
    for (canceled, undone) in [(noon, noon + 10m), (noon + 12m, noon + 26m)] {
      wait_until(canceled)
      cancel_as(ann, id)
      wait_until(undone)
      undo_as(ann, id)
    }

    wait_until(noon + 26m + 30s)
    cancel_as(hana, id)
    wait_until(noon + 26m + 40s)
    expect_refused(ann, id, not_undoable)
  })
}

test "an undo counts as one of the day's 120" with scenarios {
  play(() => {
    (_, ann) = (host_on("hana", [2]), joined("ann"))
    id = book(ann, 2, 9)
    for move in 1..=118 { move_as(ann, id, 2, 9 + move % 2) }
    cancel_as(ann, id)
    undo_as(ann, id)
    cancel_as(ann, id)
    too_many = "You've booked or moved too many calls today. Please try again tomorrow."
    expect_refused(ann, id, too_many)
  })
}

// ## When something has changed since the cancellation

const not_free = "That time is no longer free. Please pick another."

test "an undo is refused if its host is no longer free, and nobody else is" with scenarios {
  play(() => {
    (hana, ann, bo) = (host_on("hana", [2]), joined("ann"), joined("bo"))
    set_limit(hana, 2)
    id = book_and_cancel(ann, 2, 9)
    match each(0..5) {
      0 => _ = book(bo, 2, 9)
      1 => _ = (book(bo, 2, 10), book(bo, 2, 11))
      2 => work(hana, [2], [10])
      3 => take_off(hana, days_of("hana", 2, 2))
      else => disable("hana")
    }

    expect_refused(ann, id, not_free)
  })
}

test "an undo goes to whoever is next, and its old host hears no more of it" with scenarios {
  play(() => {
    (hana, ivo, ann) = (host_on("hana", [2]), host_on("ivo", [2]), joined("ann"))
    id = book_and_cancel(ann, 2, 9)
    expect appointment(ann, id).host == "hana"

    // Hana takes Bo's call. If it's at 10:00 she's still free, but Ivo is further below his share.
    hour = each(9, 10)
    _ = book(joined("bo"), 2, hour)
    expect mail_from(() => undo_as(ann, id)).to_ann_hana_ivo() == [
      ["Your call is booked again: Tuesday, March 2 at 9:00 (UTC time), with ivo."],
      [],
      ["Your call is booked again: Tuesday, March 2 at 9:00 (UTC time), with ann."],
    ]
    expect booked_hours(hana) == [(2, hour)] and booked_hours(ivo) == [(2, 9)]
    expect appointment(hana, id) fails e and e.kind is :not_found
  })
}

test "an undo gives a customer no second call in an hour, and none over the cap" with scenarios {
  play(() => {
    (_, _, ann) = (host_on("hana", [2]), host_on("ivo", [2]), joined("ann"))
    id = book_and_cancel(ann, 2, 9)
    other_id = book(ann, 2, 9)
    expect_refused(ann, id, "You already have a call at that time.")

    move_as(ann, other_id, 2, 10)
    set_cap(signed_in("manager"), 1)
    at_cap = "You can have at most 1 upcoming call. You can move or cancel a call in My calls."
    expect_refused(ann, id, at_cap)
    cancel_as(ann, other_id)
    expect undo_as(ann, id) succeeds
  })
}

test "it's too late to undo once the call would have begun" with scenarios {
  play(() => {
    (_, ann) = (host_on("hana", [1]), joined("ann"))
    id = book(ann, 1, 10)
    wait_until(march_at(1, 10) - 5m)
    cancel_as(ann, id)
    wait(5m)
    expect_refused(ann, id, too_late)
  })
}

test "a customer who has joined the team can't undo" with scenarios {
  play(() => {
    (_, ann, manager) = (host_on("hana", [2]), joined("ann"), signed_in("manager"))
    id = book_and_cancel(ann, 2, 9)
    manager.send(Server.people.set_role(id_of(manager, "ann"), each(:host, :manager)))
    expect_refused(signed_in("ann"), id, "You're on the team. Only customers book calls.")
  })
}

test "there's no undo for a call that time off or a change of account canceled" with scenarios {
  play(() => {
    (hana, ann, manager) = (host_on("hana", [2]), joined("ann"), signed_in("manager"))
    id = book_and_cancel(ann, 2, 9)
    undo_as(ann, id)
    match each(0..3) {
      0 => take_off(hana, days_of("hana", 2, 2))
      1 => manager.send(Server.people.set_role(id_of(manager, "hana"), :customer))
      else => for is_disabled in [true, false] {
        manager.send(Server.people.set_disabled(id_of(manager, "ann"), is_disabled))
      }
    }

    _ = host_on("ivo", [2])
    expect_refused(signed_in("ann"), id, not_undoable)
  })
}

test "an undo keeps its instant if the team's time zone has changed" with scenarios {
  play(() => {
    (hana, ann) = (host_on("hana", [2]), joined("ann"))
    id = book_and_cancel(ann, 2, 9)
    configure(time_zone: "Asia/Kolkata")
    expect_refused(ann, id, "No call begins at that time.")
    configure(time_zone: "Europe/Berlin")
    undo_as(ann, id)
    expect appointment(ann, id).start == march_at(2, 9) and booked_hours(hana) == [(2, 10)]
  })
}

test "a call isn't brought back from a screen that shows an earlier time for it" with scenarios {
  play(() => {
    (_, ann) = (host_on("hana", [2]), joined("ann"))
    id = book_and_cancel(ann, 2, 9)
    undoing = Server.booking.undo_cancellation(Seen.of(appointment(ann, id)))
    ann.send(undoing)
    move_as(ann, id, 2, 10)
    cancel_as(ann, id)
    expect ann.send(undoing) fails e and e.code == "changed_elsewhere"
  })
}

test "undos that race each other make one call, and mail each person once" with scenarios {
  play(() => {
    (hana, ivo, ann) = (host_on("hana", [2]), host_on("ivo", [2]), joined("ann"))
    undoing =
      Server.booking.undo_cancellation(Seen.of(appointment(ann, book_and_cancel(ann, 2, 9))))
    mail = mail_from(() => simulate(only: [], () => {
      replies = tasks.map_index(3, _ => ann.post_call(undoing))
      expect replies.count(reply => reply.status() == 200) == 1
      expect replies.count(reply => reply.contains("already booked")) == 2
    }))

    expect mail.to_ann_hana_ivo().map(letters => letters.size) == [1, 1, 0]
    expect booked_hours(hana) == [(2, 9)] and booked_hours(ivo).is_empty()
  })
}

test "of an undo and a booking that race for an hour, one gets it" with scenarios {
  play(() => {
    (hana, ann, bo) = (host_on("hana", [2]), joined("ann"), joined("bo"))
    seen = appointment(ann, book_and_cancel(ann, 2, 9))
    undoer = each(0, 1)
    simulate(only: [], () => {
      replies = tasks.map_index(2, i => if i == undoer {
        ann.post_call(Server.booking.undo_cancellation(Seen.of(seen)))
      } else {
        bo.post_call(Server.booking.confirm(march_at(2, 9), ""))
      })

      expect replies.count(reply => reply.status() == 200) == 1
      expect replies.count(reply => reply.contains("no longer free")) == 1
      expect appointment(ann, seen.id).is_canceled == (replies[undoer].status() != 200)
    })

    expect booked_hours(hana) == [(2, 9)]
  })
}

// ## The call's page

const undo_button = "Undo cancellation"
const too_late_note = "It's too late to undo the cancellation."

fn cancel_in(tab: BrowserTab) {
  tab.click("Cancel call")
  tab.click("Yes, cancel it")
}

test "one press brings a call back on its page, each time that it's canceled"
    with scenarios, test_tabs {
  play(() => {
    (hana, _, ann) = (host_on("hana", [2]), host_on("ivo", [2]), joined("ann"))
    id = book(ann, 2, 9, "Renewal")
    tab = ann.open_tab("/calls/{id}")
    booked = tab.screen()
    expect not tab.is_visible(undo_button)
    for is_reply_lost in [false, true] {
      cancel_in(tab)
      expect tab.texts(css("main .row > *")) == ["Find another time", undo_button]
      wait(10m)
      if is_reply_lost { tab.set_network(:lost_reply(1)) }
      tab.click(undo_button)
      wait(30s)
      expect tab.screen() == booked and tab.address() == "/calls/{id}"
    }

    expect tab.is_visible("Confirmed") and tab.is_visible("Your call with hana")
    expect tab.is_visible("9:00 AM – 10:00 AM, UTC time") and tab.is_visible("Renewal")
    expect booked_hours(hana) == [(2, 9)]
  })
}

test "a page that follows a cancellation from elsewhere undoes it in one press"
    with scenarios, test_tabs {
  play(() => {
    (_, ann) = (host_on("hana", [2]), joined("ann"))
    id = book(ann, 2, 9)
    tab = ann.open_tab("/calls/{id}")
    for _ in 0..2 {
      cancel_as(ann, id)
      wait(5s)
      tab.click(undo_button)
      expect tab.is_visible("Confirmed")
    }
  })
}

test "a second tab that still has the button adds no call and sends no mail"
    with scenarios, test_tabs {
  play(() => {
    (hana, ivo, ann) = (host_on("hana", [2]), host_on("ivo", [2]), joined("ann"))
    id = book_and_cancel(ann, 2, 9)
    (first, second) = (ann.open_tab("/calls/{id}"), ann.open_tab("/calls/{id}"))
    second.set_network(:late_request(20s))
    second.click(undo_button)
    first.click(undo_button)
    expect mail_from(() => wait(20s)).is_empty()
    expect second.is_visible("That call is already booked.")
    expect booked_hours(hana) == [(2, 9)] and booked_hours(ivo).is_empty()
  })
}

test "the button goes after 15 minutes, and a page that was left open says why"
    with scenarios, test_tabs {
  play(() => {
    (hana, ann) = (host_on("hana", [2]), joined("ann"))
    id = book_and_cancel(ann, 2, 9)
    deadline = Clock.now() + 15m
    wait(5m)
    tab = ann.open_tab("/calls/{id}")
    wait_until(deadline - 1s)
    expect tab.is_visible(undo_button) and not tab.is_visible(too_late_note)
    wait(2s)
    expect not tab.is_visible(undo_button) and tab.is_visible(too_late_note)

    work(hana, [3])  // Any save refreshes the page.
    wait(5s)
    expect tab.is_visible(too_late_note)
    tab.reload()
    expect tab.is_visible("Canceled") and tab.texts(css("main .row > *")) == ["Find another time"]
  })
}

test "the page says why an undo is refused" with scenarios, test_tabs {
  play(() => {
    (_, ann, bo) = (host_on("hana", [2]), joined("ann"), joined("bo"))
    tab = ann.open_tab("/calls/{book_and_cancel(ann, 2, 9)}")
    _ = book(bo, 2, 9)
    tab.click(undo_button)
    expect tab.is_visible(not_free) and tab.is_visible("Canceled")
  })
}

test "only a customer who canceled is shown the button" with scenarios, test_tabs {
  play(() => {
    (hana, ann, manager) = (host_on("hana", [2]), joined("ann"), signed_in("manager"))
    (id, canceler) = (book(ann, 2, 9), each(0..3))
    people = [ann, hana, manager]
    cancel_as(people[canceler], id)
    for reader, person in people {
      tab = person.open_tab("/calls/{id}", browser: "browser {reader}")
      expect tab.is_visible("Canceled") and not tab.is_visible(too_late_note)
      expect tab.is_visible(undo_button) == (reader == 0 and canceler == 0)
    }
  })
}
