import calls { Seen }
import tasks
import test_tabs { css }
import server/scenarios
import ./appointments
import ./booking
import ./helpers {
  appointment, book, booked_hours, hand_over_as, host_on, joined, march_at, move_as, play,
  set_limit, signed_in,
}

test "a customer moves a call within a day that it has filled" with scenarios, test_tabs {
  play(() => {
    (hana, ann) = (host_on("hana", [2], [9, 10]), joined("ann"))
    set_limit(hana, 1)
    tab = ann.open_tab("/calls/{book(ann, 2, 9, "Taxes")}")
    tab.click("Move call")
    expect tab.texts(css(".starts button")) == ["10:00 AM"]
    tab.click("10:00 AM")
    tab.click("Move it")
    expect tab.is_visible("10:00 AM – 11:00 AM, UTC time") and tab.is_visible("Taxes")
    expect booked_hours(hana) == [(2, 10)]
  })
}

test "a call stays as it was if nobody is free to take it" with scenarios {
  play(() => {
    (hana, ann) = (host_on("hana", [2]), joined("ann"))
    (id, _) = (book(ann, 2, 9), book(joined("bo"), 2, 10))
    expect move_as(ann, id, 2, 10) fails e and e.message.contains("no longer free")
    expect hand_over_as(hana, id) fails e and e.message == "Nobody else is free at that time."
    expect booked_hours(hana) == [(2, 9), (2, 10)] and appointment(ann, id).start == march_at(2, 9)
  })
}

test "a host hands a call over, and can then no longer see it" with scenarios, test_tabs {
  play(() => {
    (hana, ivo, ann) = (host_on("hana", [2]), host_on("ivo", [2]), joined("ann"))
    id = book(ann, 2, 9)
    tab = hana.open_tab("/calls/{id}")
    tab.click("Hand over")
    tab.set_network(each(:ok, :lost_reply(1)))
    tab.click("Yes, hand it over")
    expect scenarios.becomes_true(30s, () => tab.is_visible("ivo will take the call."))
    expect tab.is_visible("You have no calls coming up.")
    expect booked_hours(hana).is_empty() and booked_hours(ivo) == [(2, 9)]
    expect appointment(hana, id) fails e and e.kind is :not_found
  })
}

test "a customer can't hand a call over, and the team can't move one" with scenarios {
  play(() => {
    (hana, _, ann) = (host_on("hana", [2]), host_on("ivo", [2]), joined("ann"))
    id = book(ann, 2, 9)
    expect ann.send(Server.appointments.one(id)).allowed == [:cancel, :move]
    expect hand_over_as(ann, id) fails e and e.kind is :forbidden
    for person in [hana, signed_in("manager")] {
      expect person.send(Server.appointments.one(id)).allowed == [:cancel, :hand_over]
      expect move_as(person, id, 2, 10) fails e and e.kind is :forbidden
    }
  })
}

test "a call isn't canceled from a screen that doesn't show that it has moved" with scenarios {
  play(() => {
    (hana, ann) = (host_on("hana", [2]), joined("ann"))
    id = book(ann, 2, 9)
    canceling = Server.appointments.cancel(Seen.of(appointment(hana, id)))
    move_as(ann, id, 2, 10)
    expect hana.send(canceling) fails e and e.code == "changed_elsewhere"
  })
}

test "a booking, a move and a handover that race for an hour leave each host one call in it"
    with scenarios {
  play(() => {
    (hana, ann, bo, cy) = (host_on("hana", [2]), joined("ann"), joined("bo"), joined("cy"))
    (anns, bos) = (appointment(ann, book(ann, 2, 9)), appointment(bo, book(bo, 2, 10)))
    ivo = host_on("ivo", [2], [10])
    first = each(0, 1, 2)
    simulate(only: [], () => {
      replies = tasks.map_index(3, i => match (first + i) % 3 {
        0 => cy.post_call(Server.booking.confirm(march_at(2, 10), ""))
        1 => ann.post_call(Server.booking.move(Seen.of(anns), march_at(2, 10)))
        else => hana.post_call(Server.appointments.hand_over(Seen.of(bos)))
      })

      customers_replies = [0, 1].map(request => replies[(request + 3 - first) % 3])
      expect customers_replies.count(reply => reply.status() < 300) == 1
      expect customers_replies.count(reply => reply.contains("no longer free")) == 1
      hanas_reply = replies[2 - first]
      expect hanas_reply.status() == 200 or hanas_reply.contains("Nobody else is free")
      expect appointment(bo, bos.id).host
        == if hanas_reply.status() == 200 { "ivo" } else { "hana" }
    })

    at_ten =
      signed_in("manager").send(Server.appointments.between(march_at(2, 10), march_at(2, 11)))
    expect at_ten.map(it => it.appointment.host).sorted() == ["hana", "ivo"]
    expect booked_hours(ivo) == [(2, 10)]
  })
}
