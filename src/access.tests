import calls { Edit, Seen }
import server/access_test { Customer }
import server/scenarios { TestClient, anonymous }
import server/two_worlds
import ../share/ranges { Weight }
import ./appointments
import ./booking
import ./helpers {
  book, cancel_as, end_as, free_times, hand_over_as, host_on, id_of, invited, joined, march,
  march_at, move_as, play, set_limit, setting_hours, signed_in, take_off, undo_as, weigh, work,
}
import ./hours
import ./people
import ./report
import ./roles { Role }
import ./time_off { TimeOff }

// This fails if a user can see or change what's another's, or use what's only for staff. It finds
// each export by itself.
test "each route keeps users apart" with scenarios {
  set_time_limit(5m)
  access_test.run(play_with_a_common_host, set_up_users, [
    :shared("/_calls/account/join"),
    :shared("/_calls/reset/*"),
    :shared("/_calls/booking/openings"),
    :shared("/_calls/team/name"),
  ])
}

// The test above lets a `:shared` route send anything. This one plays a scene twice, changing only
// a secret, and fails if any route then sends an outsider something different.
test "other customers can't tell what someone's email address is" with scenarios {
  set_time_limit(5m)
  two_worlds.run(play, worlds => {
    (manager, (bo, bo_id)) = (signed_in("manager"), invited("bo"))
    _ = host_on("jo", [2], [15])
    _ = worlds.secretly_either(
      owner: manager,
      outsiders: [bo, anonymous()],
      () => manager.post_call(Server.people.invite("Ann", "ann@example.com", :customer)),
      () => manager.post_call(Server.people.invite("Ann", "amy@example.com", :customer)),
    )

    pry(bo, bo_id)
  })
}

test "outsiders can't tell who booked a call, or what it's about" with scenarios {
  set_time_limit(5m)
  two_worlds.run(play, worlds => {
    (hana, ivo) = (host_on("hana", [2]), host_on("ivo", [3]))
    (ann, amy, bo) = (joined("ann"), joined("amy"), joined("bo"))
    hana_id = id_of(signed_in("manager"), "hana")
    _ = worlds.secretly_either(
      owner: hana,
      outsiders: [bo, ivo, anonymous()],
      () => ann.post_call(Server.booking.confirm(march_at(2, 10), "Taxes")),
      () => amy.post_call(Server.booking.confirm(march_at(2, 10), "Debts")),
    )

    expect book(bo, 2, 10) fails e and e.message.contains("no longer free")
    own_call = book(bo, 3, 10)
    move_as(bo, own_call, 2, 11)
    cancel_as(bo, own_call)
    undo_as(bo, own_call)
    cancel_as(bo, own_call)
    work(ivo, [2])
    for outsider in [bo, ivo, anonymous()] {
      _ = outsider.post_call(Server.appointments.between(march_at(1, 0), march_at(3, 0)))
      pry_at_time_off(outsider, hana_id)
    }
  })
}

// two_worlds can't make up the arguments of these, so it starts from the ones that it sees here.
fn pry(customer: TestClient, host_id: Str) {
  for outsider in [copy customer, anonymous()] {
    _ = outsider.post_call(Server.booking.confirm(march_at(2, 15), ""))
    _ = outsider.post_call(Server.appointments.between(march_at(1, 0), march_at(3, 0)))
    _ = outsider.post_call(setting_hours([march(2)], [9]))
    _ = outsider.post_call(Server.report.set_weight(host_id, Edit.of(Weight(1), Weight(2))))
    pry_at_time_off(outsider, host_id)
  }
}

fn pry_at_time_off(outsider: TestClient, host_id: Str) {
  day_off = TimeOff { host_id, first: march(2), last: march(2) }
  _ = outsider.post_call(Server.time_off.preview(day_off))
  _ = outsider.post_call(Server.time_off.confirm(day_off, []))
  _ = outsider.post_call(Server.time_off.end(Seen.of(day_off), march(2)))
}

test "outsiders and other hosts can't tell time off from a day away" with scenarios {
  set_time_limit(5m)
  two_worlds.run(play, worlds => {
    ((hana, hana_id), ivo, bo) = (invited("hana", :host), host_on("ivo", [2], [15]), joined("bo"))
    work(hana, [2])
    day_off = TimeOff { host_id: hana_id, first: march(2), last: march(2) }
    going_away = setting_hours([march(2)], [], shown: hana.send(Server.hours.mine()).days)
    _ = worlds.secretly_either(
      owner: hana,
      outsiders: [bo, ivo, anonymous()],
      () => hana.post_call(Server.time_off.confirm(day_off, [])),
      () => hana.post_call(going_away),
    )

    expect book(bo, 2, 10) fails e and e.message.contains("no longer free")
    pry(bo, hana_id)
    pry_at_time_off(ivo, hana_id)
    work(ivo, [2])
  })
}

test "visitors and customers can't tell who works" with scenarios {
  set_time_limit(5m)
  two_worlds.run(play, worlds => {
    ((hana, hana_id), (ivo, _), bo) = (invited("hana", :host), invited("ivo", :host), joined("bo"))
    (manager, _) = (signed_in("manager"), host_on("jo", [2], [15]))
    set_limit(hana, 1)
    weigh(manager, "ivo", 3)
    _ = worlds.secretly_either(
      owner: manager,
      outsiders: [bo, anonymous()],
      () => hana.post_call(setting_hours([march(2)], [9, 10])),
      () => ivo.post_call(setting_hours([march(2)], [9, 10])),
    )

    expect free_times() == [march_at(2, 9), march_at(2, 10), march_at(2, 15)]
    pry(bo, hana_id)
  })
}

test "nobody else can tell how many hosts work, even by booking an hour" with scenarios {
  set_time_limit(5m)
  two_worlds.run(play, worlds => {
    (hana, _, bo) = (host_on("hana", [2], [9, 10, 11]), host_on("ivo", [2], [10]), joined("bo"))
    (jo, jo_id) = invited("jo", :host)
    _ = worlds.secretly(
      owner: jo,
      outsiders: [bo, hana, anonymous()],
      () => jo.post_call(setting_hours([march(2)], [10])),
    )

    own_call = book(bo, 2, 10)
    expect free_times() == [march_at(2, 9), march_at(2, 10), march_at(2, 11)]
    move_as(bo, own_call, 2, 11)
    pry(bo, jo_id)
    pry_at_time_off(hana, jo_id)
  })
}

// This lists what a host may use after `except`, so that a route that's added later is refused.
const not_for_hosts = """
  /_calls/* except /_calls/account/* /_calls/reset/* /_calls/session /_calls/sign_out
  /_calls/hours/* /_calls/preferences/* /_calls/team/name /_calls/booking/openings
  /_calls/appointments/mine /_calls/appointments/one /_calls/appointments/cancel
  /_calls/appointments/hand_over /_calls/booking/openings_for_move
  /_calls/time_off/preview /_calls/time_off/confirm /_calls/time_off/mine
  /_calls/time_off/end
  """

// The test sends one customer's cancellation as the other, so those calls need the same host.
fn play_with_a_common_host(scene: fn()) {
  play(() => {
    _ = host_on("jo", [4])
    scene()
  })
}

// This is called for each of two customers, on one server.
fn set_up_users(name: Str) -> Customer {
  (user, signed_out, manager) = (joined(name), joined("old-{name}"), signed_in("manager"))
  expect signed_out.post("/_calls/sign_out", "").status() == 204

  // A host serves both customers, so `name` in theirs would be taken for a leak.
  initial = name.first_bytes(1)
  ((host, host_id), (leaver, leaver_id)) =
    (invited("host-{initial}", :host), invited("left-{initial}", :manager))
  for role in [Role.manager, Role.host] { manager.send(Server.people.set_role(host_id, role)) }
  work(host, [2, 3])
  work(leaver, [2, 3])
  days_off = TimeOff { host_id, first: march(5), last: march(7) }
  take_off(host, days_off)
  end_as(host, days_off, 7)
  id = book(user, 2, 10, "A topic of {name}")
  move_as(user, id, 3, 10)
  _ = hand_over_as(manager, id)

  undoable = book(user, 4, 10)
  cancel_as(user, undoable)
  undo_as(user, undoable)
  cancel_as(user, undoable)
  Customer {
    people: [user],
    staff: [copy manager, copy host],
    staff_only: [
      "/_calls/appointments/between", "/_calls/appointments/hand_over", "/_calls/hours/*",
      "/_calls/people/*", "/_calls/preferences/*", "/_calls/report/*", "/_calls/team/details",
      "/_calls/team/save", "/_calls/team/time_zones", "/_calls/time_off/*",
    ],
    refused: [(signed_out, "/_calls/account/my_name"), (host, not_for_hosts)],
    leavers: [(leaver, manager.new_call(Server.people.set_disabled(leaver_id, true)))],
  }
}
