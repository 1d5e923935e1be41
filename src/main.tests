// Scenes run the real main on a simulated network, disk and clock.
import server/scenarios { TestClient }
import ./account { joined, signed_in }
import ./appointments { appointment, cancel_as }
import ./booking { book, free_times }
import ./diary { hand_over_as, move_as }
import ./hours { host_on, work }
import ./preferences { set_limit }
import ./report { weigh }
import ./team_clock { march_at }

// Starts the server and runs a scene. Put any settings that the server needs here, as in "LIMIT=5".
pub fn play(scene: fn()) {
  settings: [Str] = [
    "ADMIN_EMAIL=manager@example.com",
    "ADMIN_PASSWORD=a-password",
    "SMTP={scenarios.mail_relay_address("smtp")}",
    "MAIL_FROM=app@example.com",
    "SITE_URL=https://app.example",
  ]

  scenarios.run(main, settings: settings, scene)
}

// ## The whole server, against a plain model

const host_names: List<Text> = ["hana", "ivo", "jo"]

type HostNumber = Int where 0 <= it <= 2
type MarchDay = Int where 2 <= it <= 3
type OfficeHour = Int where 9 <= it <= 11
type Small = Int where 1 <= it <= 3

data When { day: MarchDay, hour: OfficeHour }

// Those that change a call take the oldest that's still booked.
type Change =
  | cancel
  | hand_over
  | move(When)
  | work(HostNumber, MarchDay, Bool)
  | weigh(HostNumber, Small)
  | limit(HostNumber, Small)

data ModelCall { id: Text, host: Int, when: When }

// This keeps only a list of calls, and works out everything else each time.
data Model {
  calls: List<ModelCall> = [],
  away: Set<(Int, Int)> = Set(),
  weights: List<Int> = [1, 1, 1],
  limits: List<Int> = [4, 4, 4],
}

fn Model.load(self, host: Int, day: Int) -> Int {
  @calls.count(it => it.host == host and it.when.day == day)
}

fn Model.working(self, day: Int) -> List<Int> {
  [0, 1, 2].filter(host => not @away.has((host, day)))
}

fn Model.free_hosts(self, when: When) -> List<Int> {
  @working(when.day).filter(host => {
    @load(host, when.day) < @limits[host]
      and not @calls.any(it => it.host == host and it.when == when)
  })
}

// In 2,520ths of a call, which every total of the weights divides.
fn Model.owed(self, host: Int) -> Int {
  @calls.sum(call => {
    working = @working(call.when.day)
    due = if working.has(host) {
      2_520 * @weights[host] / working.sum(it => @weights[it])
    } else {
      0
    }

    if call.host == host { due - 2_520 } else { due }
  })
}

// Checks the host whom the server chose, or "" if it refused, and records the call.
fn Model.check_choice(edit self, chosen: Str, id: Str, when: When, excused: Int? = none) {
  free = @free_hosts(when).filter(host => excused != host)
  expect free.is_empty() == chosen.is_empty()
  host = host_names.find(chosen) else return
  expect free.has(host) and free.all(other => @owed(other) <= @owed(host))
  @calls.push(ModelCall { id, host, when })
}

data Cast { manager: TestClient, hosts: List<TestClient>, customers: List<TestClient> }

fn try_booking(edit model: Model, customer: TestClient, when: When) {
  id = book(customer, when.day, when.hour) catch e {
    if not e.message.contains("already have") { model.check_choice("", "", when) }
    expect e.kind is :invalid
    return
  }

  model.check_choice(appointment(customer, id).host, id, when)
}

// Moves the oldest call, or hands it over if it has no new time.
fn try_reassigning(edit model: Model, cast: Cast, new_time: When?) {
  if model.calls.is_empty() { return }
  call = model.calls.remove(0)
  reassign(cast, call.id, new_time) catch e {
    expect e.kind is :invalid
    others = model.free_hosts(new_time else call.when)
      .filter(it => new_time is not none or it != call.host)
    expect others.is_empty() or e.message.contains("already have")
    return model.calls.push(call)
  }

  chosen = appointment(cast.manager, call.id).host
  excused = if new_time is none { some(call.host) } else { none }
  model.check_choice(chosen, call.id, new_time else call.when, excused: excused)
}

fn reassign(cast: Cast, id: Str, new_time: When?) {
  if new_time is some(when) {
    owner = cast.customers.first_where(it => not (appointment(it, id) fails _)) else never
    move_as(owner, id, when.day, when.hour)
  } else {
    _ = hand_over_as(cast.manager, id)
  }
}

fn try_change(edit model: Model, cast: Cast, change: Change) {
  match change {
    :cancel => if not model.calls.is_empty() { cancel_as(cast.manager, model.calls.remove(0).id) }
    :hand_over => try_reassigning(edit model, cast, none)
    :move(when) => try_reassigning(edit model, cast, when)
    :work(host, day, true) => {
      work(cast.hosts[host], [day])
      _ = model.away.swap_remove((host, day))
    }
    :work(host, day, false) => {
      is_refused = work(cast.hosts[host], [day], []) fails e and e.kind is :invalid
      expect is_refused == (model.load(host, day) > 0)
      if not is_refused { _ = model.away.add((host, day)) }
    }
    :weigh(host, weight) => {
      weigh(cast.manager, host_names[host], weight)
      model.weights[host] = weight
    }
    :limit(host, limit) => {
      is_refused = set_limit(cast.hosts[host], limit) fails e and e.kind is :invalid
      expect is_refused == [2, 3].any(day => model.load(host, day) > limit)
      if not is_refused { model.limits[host] = limit }
    }
  }
}

test "whatever people do, calls go where a plain model says" (rounds: [(Bool, When, Change); 16])
    with scenarios {
  set_time_limit(5m)
  play(() => {
    var model = Model {}
    cast = Cast {
      manager: signed_in("manager"),
      hosts: host_names.map(name => host_on(name, [2, 3])),
      customers: [joined("ann"), joined("bo")],
    }

    for (is_ann, when, change) in rounds {
      try_booking(edit model, cast.customers[if is_ann { 0 } else { 1 }], when)
      try_change(edit model, cast, change)
      expect free_times().has(march_at(when.day, when.hour)) != model.free_hosts(when).is_empty()
    }

    for host, share in cast.manager.send(Server.report.by_host(:all_time)) {
      expect share.calls == model.calls.count(it => it.host == host)
      expect (share.target * 2520.0).round() == F64(model.owed(host) + share.calls * 2_520)
    }
  })
}
