// The ticket's day 1 is tomorrow, which is March 2 here.
import server/scenarios { TestClient, anonymous, checkpoint, wait }
import ./account { joined, signed_in }
import ./booking { book, booked_hours }
import ./hours { host_on }
import ./main { play }
import ./people { id_of, invited }
import ./preferences { set_limit }
import ./report { figures, hosts_given }
import ./team
import ./team_clock { march, march_at }

// A host's time off, on these days of March.
pub fn days_of(name: Str, first: Int, last: Int) -> TimeOff {
  TimeOff { host_id: id_of(signed_in("manager"), name), first: march(first), last: march(last) }
}

pub fn preview_as(person: TestClient, wanted: TimeOff) -> Preview {
  person.send(Server.time_off.preview(wanted))
}

// Each call's start, and whether it will be canceled.
fn outcomes(shown: Preview) -> List<(Moment, Bool)> {
  shown.calls.map(it => (it.start, it.will_be_canceled))
}

// Hana, Ivo and Jo work for three days, and each has a call on each.
fn three_hosts_for_three_days(ann: TestClient) -> List<TestClient> {
  hosts = ["hana", "ivo", "jo"].map(name => host_on(name, [2, 3, 4]))
  for day in [2, 3, 4] {
    expect hosts_given(ann, day, [9, 10, 11]) == ["hana", "ivo", "jo"]
  }

  hosts
}

// Hana has calls at 9, 11 and 13. Ivo has two, and room for just one more.
fn hana_with_little_cover(ann: TestClient) -> TestClient {
  (hana, ivo) = (host_on("hana", [2]), host_on("ivo", [2]))
  set_limit(ivo, 3)
  expect hosts_given(ann, 2, [9]) + hosts_given(joined("bo"), 2, [9]) == ["hana", "ivo"]
  expect hosts_given(ann, 2, [11, 12, 13]) == ["hana", "ivo", "hana"]
  hana
}

test "a preview lists the calls on those days, and saves and mails nothing" with scenarios {
  play(() => {
    (hosts, manager) = (three_hosts_for_three_days(joined("ann")), signed_in("manager"))
    wait(20s)
    since = checkpoint()
    shown = preview_as(manager, days_of("hana", 2, 3))
    expect outcomes(shown) == [(march_at(2, 9), false), (march_at(3, 9), false)]
    expect shown.host == "hana" and shown.calls.all(it => it.customer == "ann")

    wait(20s)
    expect since.outgoing_calls("MAIL").is_empty()
    expect booked_hours(hosts[0]) == [(2, 9), (3, 9), (4, 9)]
    expect figures(manager) == List.filled(3, (3, 3, 3.0))
  })
}

test "a preview allows for the earlier calls that a colleague would take" with scenarios {
  play(() => {
    hana = hana_with_little_cover(joined("ann"))
    expect outcomes(preview_as(hana, days_of("hana", 2, 2)))
      == [(march_at(2, 9), true), (march_at(2, 11), false), (march_at(2, 13), true)]
  })
}

fn expect_refused(person: TestClient, wanted: TimeOff, field: Str, message: Str) {
  expect preview_as(person, wanted) fails e and e.field == field and e.message == message
}

test "time off lies between today and a year ahead, in the team's zone" with scenarios {
  play(() => {
    team.configure(time_zone: "Pacific/Auckland")
    hana = host_on("hana", [3])
    wait(3h)
    (in_a_year, too_far) = (Date.of(2028, 3, 2) else never, Date.of(2028, 3, 3) else never)
    today = days_of("hana", 2, 2)
    expect preview_as(hana, TimeOff { ..today, last: in_a_year }).calls.is_empty()

    expect_refused(hana, days_of("hana", 1, 2), "first", "Monday, March 1 has passed.")
    expect_refused(hana, days_of("hana", 4, 3), "last", "The last day can't be before the first.")
    message = "You can enter time off up to a year ahead."
    expect_refused(hana, TimeOff { ..today, last: too_far }, "last", message)
    expect_refused(hana, TimeOff { ..today, first: too_far, last: too_far }, "first", message)
  })
}

test "time off is only for someone on the team" with scenarios {
  play(() => {
    (manager, ann, (_, ivo_id)) = (signed_in("manager"), joined("ann"), invited("ivo", :host))
    manager.send(Server.people.set_disabled(ivo_id, true))
    for name in ["ann", "ivo"] {
      expect_refused(manager, days_of(name, 2, 2), "host_id", "That person isn't on the team.")
    }

    expect preview_as(ann, days_of("ann", 2, 2)) fails e and e.kind is :forbidden
  })
}

test "a host's time off is only for them and the managers" with scenarios {
  play(() => {
    (_, ivo, ann) = (host_on("hana", [2]), host_on("ivo", [2]), joined("ann"))
    hanas = days_of("hana", 4, 6)
    for (outsider, kind) in [
      (ivo, calls.CallErrorKind.forbidden),
      (ann, calls.CallErrorKind.forbidden),
      (anonymous(), calls.CallErrorKind.signed_out),
    ] {
      expect preview_as(outsider, hanas) fails e and e.kind == kind
    }
  })
}
