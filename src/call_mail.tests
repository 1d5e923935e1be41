import calls { Edit }
import server/scenarios { PeerResponse, checkpoint, set_peer, wait }
import ./appointments { Appointment }
import ./helpers {
  appointment, book, cancel_as, days_of, disable, end_as, hand_over_as, host_on, hosts_given,
  invited, joined, mail_from, move_as, play, set_cap, signed_in, take_off, work,
}
import ./people

test "the customer and the hosts are mailed about each change to a call" with scenarios {
  play(() => {
    (hana, ivo, ann) = (host_on("hana", [2]), host_on("ivo", [2]), joined("ann"))
    var id = ""
    expect mail_from(() => { id = book(ann, 2, 9) }).to_ann_hana_ivo() == [
      ["Your call is booked: Tuesday, March 2 at 9:00 (UTC time), with hana."],
      ["Your call is booked: Tuesday, March 2 at 9:00 (UTC time), with ann."],
      [],
    ]
    expect mail_from(() => move_as(ann, id, 2, 10)).to_ann_hana_ivo() == [
      ["Your call has moved: Tuesday, March 2 at 10:00 (UTC time), with hana."],
      ["Your call has moved: Tuesday, March 2 at 10:00 (UTC time), with ann."],
      [],
    ]
    expect mail_from(() => { _ = hand_over_as(hana, id) }).to_ann_hana_ivo() == [
      ["Your call has a new host: Tuesday, March 2 at 10:00 (UTC time), with ivo."],
      ["A colleague has taken your call: Tuesday, March 2 at 10:00 (UTC time), with ann."],
      ["Your call is booked: Tuesday, March 2 at 10:00 (UTC time), with ann."],
    ]
    expect mail_from(() => cancel_as(ivo, id)).to_ann_hana_ivo() == [
      ["Your call is canceled: Tuesday, March 2 at 10:00 (UTC time), with ivo."],
      [],
      ["Your call is canceled: Tuesday, March 2 at 10:00 (UTC time), with ann."],
    ]
  })
}

test "a booking that the cap refuses mails nobody" with scenarios {
  play(() => {
    (_, ann) = (host_on("hana", [2]), joined("ann"))
    set_cap(signed_in("manager"), 1)
    _ = book(ann, 2, 9)
    mail = mail_from(() => {
      expect book(ann, 2, 10) fails e and e.message.contains("at most 1")
    })

    expect mail.is_empty()
  })
}

test "a host who is made a customer isn't sent to a call that they can't open" with scenarios {
  play(() => {
    (hana, hana_id) = invited("hana", :host)
    work(hana, [2])
    _ = book(joined("ann"), 2, 9)
    mail = mail_from(() => signed_in("manager").send(Server.people.set_role(hana_id, :customer)))
    expect mail.to("hana") == [
      [
        "Your call is canceled: Tuesday, March 2 at 9:00 (UTC time), with ann.",
        "",
        "https://app.example/calls",
      ],
    ]
  })
}

test "when an account is disabled, everyone else on its calls is mailed" with scenarios {
  play(() => {
    (_, _, ann) = (host_on("hana", [2]), host_on("ivo", [2]), joined("ann"))
    expect hosts_given(ann, 2, [9]) == ["hana"]
    expect mail_from(() => disable("hana")).to_ann_hana_ivo() == [
      ["Your call has a new host: Tuesday, March 2 at 9:00 (UTC time), with ivo."],
      [],
      ["Your call is booked: Tuesday, March 2 at 9:00 (UTC time), with ann."],
    ]
    expect mail_from(() => disable("ann")).to_ann_hana_ivo()
      == [[], [], ["Your call is canceled: Tuesday, March 2 at 9:00 (UTC time), with ann."]]
  })
}

test "the usual mail goes out for a call that a colleague covers" with scenarios {
  play(() => {
    (hana, _, ann) = (host_on("hana", [2]), host_on("ivo", [2]), joined("ann"))
    _ = book(ann, 2, 9)
    expect mail_from(() => take_off(hana, days_of("hana", 2, 2))).to_ann_hana_ivo() == [
      ["Your call has a new host: Tuesday, March 2 at 9:00 (UTC time), with ivo."],
      ["A colleague has taken your call: Tuesday, March 2 at 9:00 (UTC time), with ann."],
      ["Your call is booked: Tuesday, March 2 at 9:00 (UTC time), with ann."],
    ]
  })
}

test "a customer whose call time off cancels is asked to pick another time, with no reason"
    with scenarios {
  play(() => {
    (hana, ann) = (host_on("hana", [2, 3]), joined("ann"))
    (id, other_id) = (book(ann, 2, 9), book(ann, 3, 9))
    expect mail_from(() => take_off(hana, days_of("hana", 2, 2))).to("ann") == [
      [
        "Your call is canceled: Tuesday, March 2 at 9:00 (UTC time), with hana.",
        "",
        "https://app.example/calls/{id}",
        "",
        "Please pick another time:",
        "https://app.example/",
      ],
    ]

    // Any other cancellation is as it was.
    expect mail_from(() => cancel_as(hana, other_id)).to("ann").map(lines => lines.size) == [3]
  })
}

test "a host gets one email when someone else enters or ends their time off" with scenarios {
  play(() => {
    (hana, manager, wanted) = (host_on("hana", [2, 3]), signed_in("manager"), days_of("hana", 2, 4))
    expect mail_from(() => take_off(manager, wanted)).to("hana") == [
      [
        "You have time off: Tuesday, March 2 to Thursday, March 4.",
        "",
        "My hours shows your time off as it is now:",
        "https://app.example/hours",
      ],
    ]
    expect mail_from(() => end_as(manager, wanted, 3)).first_lines("hana") == [
      "Your time off has been ended early: It was Tuesday, March 2 to Thursday, March 4. "
        + "Your first day back is Wednesday, March 3.",
    ]

    expect mail_from(() => end_as(hana, days_of("hana", 2, 2), 2)).to("hana").is_empty()
    expect mail_from(() => take_off(hana, wanted)).to("hana").is_empty()
  })
}

test "a letter that an earlier release queued can still be read" {
  saved = `{"reader_id": "ann", "subject": "Your call is booked", "text": "", "call_id": "1"}`
  expect json.decode<Letter>(saved).links is :call
}

test "a customer's name can't add lines of its own to a host's mail" with scenarios {
  play(() => {
    (_, ann) = (host_on("hana", [2]), joined("ann"))
    line_break = each("\n", "\r", "\u{85}", "\u{2028}")
    name = state.UserName.of("Ann.{line_break}{line_break}https://evil.example") else never
    _ = ann.send(Server.account.rename(Edit.of(ann.send(Server.account.my_name()), name)))
    expect mail_from(() => { _ = book(ann, 2, 9) }).first_lines("hana") == [
      "Your call is booked: Tuesday, March 2 at 9:00 (UTC time), with Ann. https://evil.example.",
    ]
  })
}

test "one customer can't have the team send mail without end" with scenarios {
  set_time_limit(5m)
  play(() => {
    (_, ann, since) = (host_on("hana", [2]), joined("ann"), checkpoint())
    id = book(ann, 2, 9)
    for turn in 0..130 {
      wait(1s)
      move_as(ann, id, 2, 10 + turn % 2) catch e { expect e.kind is :invalid }
    }

    wait(20s)
    expect since.outgoing_calls("MAIL hana@").size == 120
  })
}

test "mail that was held up doesn't come after the news that the call is canceled" with scenarios {
  play(() => {
    (hana, ann) = (host_on("hana", [2]), joined("ann"))
    set_peer("smtp", :down)
    id = book(ann, 2, 9)
    wait(5s)
    mail = mail_from(() => {
      set_peer("smtp", :ok)
      cancel_as(hana, id)
    })

    expect mail.to_ann_hana_ivo() == [
      ["Your call is canceled: Tuesday, March 2 at 9:00 (UTC time), with hana."],
      ["Your call is canceled: Tuesday, March 2 at 9:00 (UTC time), with ann."],
      [],
    ]
  })
}

test "a mail waits for the one before it, which the relay is slow to take" with scenarios {
  play(() => {
    (hana, ann, since) = (host_on("hana", [2]), joined("ann"), checkpoint())
    set_peer("smtp", :slow(5s))
    id = book(ann, 2, 9)
    scenarios.wait_for(1m, () => not since.outgoing_calls("MAIL ann@").is_empty())
    set_peer("smtp", :ok)
    cancel_as(hana, id)
    wait(2s)
    expect since.outgoing_calls("MAIL ann@").size == 1
    wait(20s)
    expect since.outgoing_calls("MAIL ann@").map(it => it.body.contains("canceled"))
      == [false, true]
  })
}

type Change = move | hand_over | cancel | remove_host

table Relay | response: PeerResponse {
  up        | :ok
  down      | :down
  slow      | :slow(3s)
  busy      | :status(451)
  drops     | :drop
  stalls    | :stall
}

data Step { relay: Relay, is_first_call: Bool, change: Change, seconds_after: u8 }

test "each person's last mail about a call is true, whatever the relay does" (steps: [Step; 5])
    with scenarios {
  set_time_limit(5m)
  play(() => {
    people = Map.of(
      ["ann", "hana", "ivo"],
      name => (Text(name), invited(name, if name == "ann" { :customer } else { :host })),
    )
    for name in ["hana", "ivo"] { work((people.get(name) else never).0, [2, 3]) }
    ((ann, _), manager, since) = (people.get("ann") else never, signed_in("manager"), checkpoint())
    ids = [book(ann, 2, 9), book(ann, 3, 9)]
    var hosts_left = 2
    for turn, step in steps {
      which = if step.is_first_call { 0 } else { 1 }
      call = appointment(ann, ids[which])

      // A host who left after a call was canceled would rightly lose its link.
      if call.is_canceled
          or (step.change is :remove_host and appointment(ann, ids[1 - which]).is_canceled) {
        continue
      }

      set_peer("smtp", step.relay.response, optional: true)
      match step.change {
        :move => move_as(ann, call.id, 2 + which, 10 + turn)
        :hand_over if hosts_left == 1 => {
          expect hand_over_as(manager, call.id) fails e and e.message.contains("Nobody else")
        }
        :hand_over => _ = hand_over_as(manager, call.id)
        :cancel => cancel_as(manager, call.id)
        :remove_host =>
          manager.send(Server.people.set_role((people.get(call.host) else never).1, :customer))
      }

      if step.change is :remove_host { hosts_left -= 1 }
      wait(1s * (step.seconds_after % 16))
    }

    set_peer("smtp", :ok)
    wait(15m, jumps: 30)  // A relay has ten minutes to confirm a mail.
    for which, id in ids {
      for name, (reader, _) in people {
        sent = since.outgoing_calls("MAIL {name}@example.com")
        last = sent.last_where(it => it.body.contains("March {2 + which} at"))?.body else ""
        expect_true_of(appointment(ann, id), name, last)
        expect last.contains(id) == (reader.post_call(Server.appointments.one(id)).status() == 200)
      }
    }
  })
}

fn expect_true_of(call: Appointment, reader: Str, body: Str) {
  if reader == "ann" or reader == call.host {
    hour = call.start.ms() / 1h.ms() % 24
    other = if reader == "ann" { call.host } else { "ann" }
    expect body.contains("at {hour}:00 (UTC time), with {other}.")
    expect body.starts_with("Your call") and body.contains("canceled") == call.is_canceled
  } else {
    expect body.is_empty() or body.starts_with("A colleague has taken your call")
  }
}
