import test_tabs { css }
import server/scenarios { wait }
import ./appointments
import ./helpers {
  appointment, book, booked_hours, cancel_as, days_of, disable, free_times, host_on, id_of, invited,
  joined, march_at, play, preview_as, saved_hours, set_limit, signed_in, wait_until, weigh, work,
}
import ./people
import ./report
import ./rota

test "a host who leaves has their calls handed over or canceled, and gets no more" with scenarios {
  play(() => {
    ((hana, hana_id), ann) = (invited("hana", :host), joined("ann"))
    work(hana, [1, 2])
    (begun, covered, uncovered) = (book(ann, 1, 10), book(ann, 2, 9), book(ann, 2, 10))
    _ = host_on("ivo", [2], [9, 15])
    wait(1h)

    manager = signed_in("manager")
    if each(true, false) {
      manager.send(Server.people.set_disabled(hana_id, true))
    } else {
      manager.send(Server.people.set_role(hana_id, :customer))
      expect appointment(hana, begun) fails e and e.kind is :not_found
    }

    outcomes = [begun, covered, uncovered]
      .map(id => appointment(ann, id))
      .map(it => (it.host, it.is_canceled))
    expect outcomes == [("hana", false), ("ivo", false), ("hana", true)]
    expect free_times() == [march_at(2, 15)]

    // The chart still has the call that she took.
    rows = manager.send(Server.report.by_host(:all_time))
    expect rows.map(it => (it.name, it.is_on_team, it.calls))
      == [("hana", false, 1), ("ivo", true, 1)]
  })
}

test "a host who is disabled can be given a weight but no time off, and keeps their limit"
    with scenarios, test_tabs {
  play(() => {
    (hana, manager) = (host_on("hana", [1, 2]), signed_in("manager"))
    set_limit(hana, 2)
    weigh(manager, "hana", 3)
    _ = book(joined("ann"), 1, 10)
    wait_until(march_at(1, 11))
    disable("hana")
    expect manager.open_tab("/shares").texts(css("td"))[0] == "hana (has left)"
    expect preview_as(manager, days_of("hana", 2, 2)) fails e
      and e.message == "That person isn't on the team."
    weigh(manager, "hana", 2)

    manager.send(Server.people.set_disabled(id_of(manager, "hana"), false))
    expect manager.send(Server.report.by_host(:all_time)).map(it => (it.weight, it.daily_limit))
      == [(2, 2)]
    expect saved_hours(signed_in("hana")) == [(1, [10])]
  })
}

test "a host who is made a manager keeps their calls" with scenarios {
  play(() => {
    (hana, hana_id) = invited("hana", :host)
    work(hana, [2])
    _ = book(joined("ann"), 2, 9)
    signed_in("manager").send(Server.people.set_role(hana_id, :manager))
    expect booked_hours(hana) == [(2, 9)]
  })
}

test "disabling a customer frees the hours that they held" with scenarios {
  play(() => {
    (_, (ann, ann_id)) = (host_on("hana", [2], [9]), invited("ann"))
    _ = book(ann, 2, 9)
    signed_in("manager").send(Server.people.set_disabled(ann_id, true))
    expect free_times() == [march_at(2, 9)]
  })
}

test "a customer can't join the team while they have a call to come" with scenarios {
  play(() => {
    (_, (ann, ann_id), manager) = (host_on("hana", [2]), invited("ann"), signed_in("manager"))
    id = book(ann, 2, 9)
    promoting = Server.people.set_role(ann_id, :host)
    expect manager.send(promoting) fails e and e.message.contains("Cancel that first")
    cancel_as(manager, id)
    manager.send(promoting)
  })
}

test "the calls that a former host took don't hide those that they booked" with scenarios {
  play(() => {
    (_, (hana, hana_id), ann) = (host_on("ivo", [1]), invited("hana"), joined("ann"))
    own_call = book(hana, 1, 10)
    wait(2h)
    signed_in("manager").send(Server.people.set_role(hana_id, :host))
    set_limit(hana, 24)
    work(hana, [2, 3, 4], rota.every_hour())
    for hour in 0..50 { _ = book(ann, 2, hour) }
    scenarios.move_clock(96h)
    signed_in("manager").send(Server.people.set_role(hana_id, :customer))
    expect hana.send(Server.appointments.mine()).earlier.map(it => it.appointment.id) == [own_call]
  })
}
