import calls { CallError }
import random
import test_tabs { css, open_tab }
import server/scenarios { TestClient, checkpoint, kill, start, wait }
import ../share/ranges { DailyLimit, Hour, Weight }
import ./appointments
import ./booking
import ./helpers {
  cancel_as, configure, confirm_as, end_as, free_times, hand_over_as, hosts_given, invited,
  join_by_form, mailed_code, march, march_at, marked_days, move_as, own_list, play, preview_as,
  set_cap, set_limit, sign_in_by_form, signed_in, undo_as, weigh, work,
}
import ./hours
import ./model { Leave, Model, ModelCall, When, parts }
import ./report
import ./state { CallCap, NoticeHours }
import ./time_off { Preview, TimeOff }

// ## The example in README.md

test "a new team gets from an invitation to a call and the chart" with scenarios, test_tabs {
  set_time_limit(5m)
  play(() => {
    (tab, since, tomorrow) = (open_tab("/"), checkpoint(), "Tuesday, March 2, 2027")
    tab.click("Sign in")
    sign_in_by_form(tab, "manager", "a-password")
    for label in ["People", "Invite someone"] { tab.click(label) }
    tab.type("Their name", "Hana")
    tab.type("Their email", "hana@example.com")
    tab.click("Invite")

    tab.visit("/reset#{mailed_code("hana", since)}")
    tab.type("Password", "hanas-password")
    for label in ["Set password", "Sign in with it"] { tab.click(label) }
    sign_in_by_form(tab, "hana", "hanas-password")
    for label in ["My hours", tomorrow, "Save hours", "Account menu", "Sign out"] {
      tab.click(label)
    }

    tab.click("9:00 AM")
    join_by_form(tab, "ann")
    tab.click("Confirm call")
    expect tab.is_visible("Your call with Hana")

    for label in ["Account menu", "Sign out", "Sign in"] { tab.click(label) }
    sign_in_by_form(tab, "manager", "a-password")
    tab.click("Shares")
    expect tab.texts(css(".score b")) == ["1 of 1"]
    for label in ["My hours", tomorrow, "Save hours", "Shares"] { tab.click(label) }
    expect tab.texts(css(".score b")) == ["1 of 0.5", "0 of 0.5"]
    expect hosts_given(signed_in("ann"), 2, [10]) == ["Manager"]
  })
}

// ## The whole server, against a plain model

const host_names: List<Text> = ["hana", "ivo", "jo"]
const customer_names: List<Text> = ["ann", "bo", "cy"]

// With only a few hours, calls often compete. The first and the last lie on either side of
// midnight.
const usual_hours: List<Int> = [0, 10, 11, 12, 23]

// Each has how many hours it's ahead of UTC.
const zones: List<(Text, Int)> = [("UTC", 0), ("Pacific/Auckland", 13), ("Pacific/Honolulu", -10)]

data Person { client: TestClient, id: Text }

// The server's people and the model, which take each step together.
data History {
  model: Model = Model {},
  manager: TestClient,
  hosts: List<Person>,
  customers: List<Person>,
  dice: random.Rng,
  unconfirmed: (Leave, Preview)? = none,
}

fn History.new(seed: u64) -> History {
  History {
    manager: signed_in("manager"),
    hosts: host_names
      .map(name => invited(name, :host))
      .map(((client, id)) => Person { client, id }),
    customers: customer_names
      .map(name => invited(name))
      .map(((client, id)) => Person { client, id }),
    dice: random.new(seed),
  }
}

fn History.pick<T: Copy + Owned>(edit self, choices: [T]) -> T {
  choices[@dice.below(choices.size)]
}

// This is sometimes yesterday.
fn History.pick_day(edit self) -> Int { max(1, @model.today() + @pick([-1, 0, 0, 0, 1, 1, 2])) }

fn History.pick_time(edit self) -> When {
  offered = @model.openings()
  if not offered.is_empty() and @dice.below(4) > 0 { return @pick(offered[..min(offered.size, 6)]) }
  When { day: @pick_day(), hour: @pick(usual_hours) }
}

// One of the latest calls, which may have begun or been canceled.
fn History.pick_call(edit self) -> Int? {
  count = @model.calls.size
  if count == 0 { none } else { count - 1 - @dice.below(min(count, 5)) }
}

fn moment(model_hour: Int) -> Moment { march_at(1, model_hour - 24) }

// A broken rule or a panic isn't a refusal, so it fails the test.
fn is_accepted(request: fn() fails CallError) -> Bool {
  request() catch e {
    expect e.kind is :invalid or e.kind is :forbidden
    return false
  }

  true
}

fn History.book(edit self) {
  (customer, when) = (@dice.below(3), @pick_time())
  confirming = Server.booking.confirm(moment(@model.start_of(when)), "")
  var id = ""
  is_booked = is_accepted(() => { id = @customers[customer].client.send(confirming) })
  expect is_booked == @model.book(id, customer, when)
}

fn History.move(edit self) {
  (call, when) = (@pick_call() else return, @pick_time())
  ModelCall { id, customer, .. } = copy @model.calls[call]
  is_moved =
    is_accepted(() => move_as(@customers[customer].client, id, 1, @model.start_of(when) - 24))
  expect is_moved == @model.move(call, when)
}

fn History.cancel(edit self) {
  call = @pick_call() else return
  ModelCall { id, customer, host, .. } = copy @model.calls[call]
  is_by_customer = @dice.below(3) > 0
  canceler = if is_by_customer {
    copy @customers[customer].client
  } else {
    @pick_host_or_manager(host)
  }

  expect is_accepted(() => cancel_as(canceler, id))
    == @model.cancel(call, is_by_customer: is_by_customer)
}

// This mostly tries a call that its customer canceled, however long ago.
fn History.undo(edit self) {
  latest = @model.calls.find_last_where(it => it.is_canceled and it.undoable_in is not none)
  call = (if latest is not none and @dice.below(4) > 0 { latest } else { @pick_call() }) else return
  ModelCall { id, customer, .. } = copy @model.calls[call]
  client = copy @customers[customer].client
  is_offered = client.send(Server.appointments.one(id)).time_to_undo is not none
  expect is_offered == @model.may_undo(call)
  expect is_accepted(() => undo_as(client, id)) == @model.undo(call)
}

fn History.hand_over(edit self) {
  call = @pick_call() else return
  ModelCall { id, host, .. } = copy @model.calls[call]
  giver = @pick([@hosts[host].client, @manager])
  expect is_accepted(() => { _ = hand_over_as(giver, id) }) == @model.hand_over(call)
}

fn History.enter_hours(edit self, host: Int, day: Int) {
  is_away = @dice.below(5) == 0
  hours = usual_hours.filter(_ => not is_away and @dice.below(4) > 0)
  is_saved = is_accepted(() => work(@hosts[host].client, [day], hours.map(hour => Hour(hour))))
  expect is_saved == @model.work(host, day, hours)
}

fn History.set_limit(edit self, host: Int) {
  limit = @pick([1, 2, 3])
  is_saved = is_accepted(() => set_limit(@hosts[host].client, DailyLimit(limit)))
  expect is_saved == @model.set_limit(host, limit)
}

fn History.weigh(edit self, host: Int) {
  weight = @pick([1, 2, 3])
  weigh(@manager, host_names[host], Weight(weight))
  @model.weigh(host, weight)
}

fn History.configure(edit self) {
  ((zone, hours_ahead), notice) = (@pick(zones), @pick([0, 0, 0, 2]))
  if @model.now + hours_ahead < 24 { return }  // The model knows only March.
  is_saved = is_accepted(() => configure(time_zone: zone, notice_hours: NoticeHours(notice)))
  expect is_saved == @model.configure(hours_ahead, notice)
  @manager = signed_in("manager")  // Each sign-in brings their oldest session nearer its end.
}

// Half the time this clears the cap, so that the hosts still fill up.
fn History.set_cap(edit self) {
  @model.cap = if @dice.below(2) == 0 { none } else { @pick([1, 2, 3]) }
  set_cap(@manager, @model.cap.map(cap => CallCap(cap)))
}

// They're then let back in, so that they can take later steps.
fn History.remove_host(edit self, host: Int) {
  id = copy @hosts[host].id
  if @dice.below(2) == 0 {
    @manager.send(Server.people.set_role(id, :customer))
    @manager.send(Server.people.set_role(id, :host))
  } else {
    for is_disabled in [true, false] { @manager.send(Server.people.set_disabled(id, is_disabled)) }
  }

  @hosts[host].client = signed_in(host_names[host])
  @model.remove_host(host)
}

fn History.remove_customer(edit self, customer: Int) {
  for is_disabled in [true, false] {
    @manager.send(Server.people.set_disabled(@customers[customer].id, is_disabled))
  }

  @customers[customer].client = signed_in(customer_names[customer])
  @model.remove_customer(customer)
}

fn History.time_off(self, leave: Leave) -> TimeOff {
  TimeOff { host_id: @hosts[leave.host].id, first: march(leave.first), last: march(leave.last) }
}

fn History.pick_host_or_manager(edit self, host: Int) -> TestClient {
  @pick([@hosts[host].client, @manager])
}

// Half the time it's left for a later step to confirm, when it may be out of date.
fn History.preview_time_off(edit self, host: Int) {
  first = @pick_day()
  leave = Leave { host, first, last: max(1, first + @pick([-1, 0, 0, 0, 1, 2])) }
  (viewer, wanted) = (@pick_host_or_manager(host), @time_off(leave))
  var shown: Preview? = none, trial = copy @model
  _ = is_accepted(() => { shown = preview_as(viewer, wanted) })

  // allow(lost-edit): A preview saves nothing.
  expect shown?.calls.map(it => (it.id, it.will_be_canceled)) == trial.take_off(leave)
  @unconfirmed = (leave, shown else return)
  if @dice.below(2) == 0 { @confirm_time_off() }
}

fn History.confirm_time_off(edit self) {
  (leave, shown) = @unconfirmed.take() else return
  var changed = copy @model
  goes_ahead = changed.take_off(leave) is some(outcomes) and outcomes.all(((id, is_canceled)) => {
    not is_canceled or shown.calls.any(it => it.id == id and it.will_be_canceled)
  })

  confirmer = @pick_host_or_manager(leave.host)
  expect is_accepted(() => confirm_as(confirmer, shown)) == goes_ahead
  if goes_ahead { @model = changed }
}

fn History.end_time_off(edit self) {
  leaves = @model.leaves_to_come()
  if leaves.is_empty() { return }
  leave = @pick(leaves)
  (ender, back) = (@pick_host_or_manager(leave.host), max(1, leave.first + @pick([-1, 0, 0, 1, 2])))
  expect is_accepted(() => end_as(ender, @time_off(leave), back)) == @model.come_back(leave, back)
}

fn History.let_time_pass(edit self) {
  (hours, first_day) = (@pick([1, 1, 2, 11, 24]), @model.today())
  wait(1h * hours)
  @model.now += hours
  if @model.today() > first_day { @plan_day(@model.today() + 1) }
}

fn History.plan_day(edit self, day: Int) {
  first = @dice.below(3)
  for turn in 0..3 { @enter_hours((first + turn) % 3, day) }
}

fn History.take_step(edit self) {
  person = @dice.below(3)
  match @dice.below(45) {
    0..=2 => @move()
    3..=6 => @cancel()
    7..=10 => @undo()
    11..=13 => @hand_over()
    14..=16 => @enter_hours(person, @pick_day())
    17..=18 => @set_limit(person)
    19..=20 => @weigh(person)
    21..=22 => @let_time_pass()
    23 => @configure()
    24 => @remove_host(person)
    25 if @dice.below(3) == 0 => @remove_customer(person)
    26..=27 => @set_cap()
    28..=29 => @preview_time_off(person)
    30..=31 => @confirm_time_off()
    32..=34 => @end_time_off()
    else => @book()
  }
}

fn expect_agenda(person: Person, calls: [ModelCall]) {
  agenda = person.client.send(Server.appointments.mine())
  listed = (agenda.earlier.reversed() + agenda.upcoming).map(it => it.appointment)
  expect listed.map(it => (it.id, it.start, it.host, it.is_canceled))
    == calls
      .sorted_by(it => it.start)
      .map(it => (it.id, moment(it.start), host_names[it.host], it.is_canceled))
}

fn History.expect_same_calendar_and_chart(self) {
  expect free_times() == @model.openings().map(when => moment(@model.start_of(when)))
  chart = @manager.send(Server.report.by_host(:all_time))
  expect chart.map(it => (it.days_worked, it.calls, (it.target * F64(parts)).round()))
    == [0, 1, 2].map(
      host => (
        @model.entries.count(it => it.host == host),
        Int(@model.hosted_by(host).size),
        F64(@model.target(host)),
      )
    )
}

fn History.expect_same_diaries(self) {
  for customer, person in @customers {
    expect_agenda(person, @model.calls.filter(it => it.customer == customer))
  }

  for host, person in @hosts {
    expect_agenda(person, @model.calls.filter(it => it.host == host))
    expect marked_days(person.client)
      == List.filled_by(31, i => i + 1).filter(day => @model.is_off(host, day))
    expect own_list(person.client)
      == @model.leaves_to_come().filter(it => it.host == host).map(it => @time_off(it))
    for workday in person.client.send(Server.hours.mine()).days {
      expect workday.hours.map(hour => Int(hour)) == @model.hours_of(host, workday.date.day)
      expect workday.booked.map(hour => Int(hour)).sorted()
        == @model.booked_hours(host, workday.date.day)
    }
  }

  expect @manager.send(Server.time_off.everyone()).absences.map(it => it.time_off)
    == @model.leaves_to_come().map(it => @time_off(it))

  for place, call in @model.calls {
    if not @model.is_to_come(place) { continue }
    starts = @model.without(place).openings().map(when => @model.start_of(when))
    expect @customers[call.customer].client.send(Server.booking.openings_for_move(call.id))
      == starts.filter(it => it != call.start).map(moment)
  }
}

// The steps come from a seed, since most have to suit the calls and the hours that exist by then.
fn play_history(seed: u64, steps: Int) {
  play(() => {
    var history = History(seed)
    history.configure()
    for day in [1, 2] { history.plan_day(day) }
    for step in 1..=steps {
      history.take_step()
      history.expect_same_calendar_and_chart()
      if step % 10 == 0 { history.expect_same_diaries() }

      // Ties go by the order of a day's shifts, which has to survive being read back.
      if step == steps / 2 {
        kill()
        start([])
      }
    }
  })
}

test "whatever people do, calls go where a plain model says" (seed: u64) with scenarios {
  set_time_limit(5m)
  play_history(seed, 50)
}

test "calls go where the model says as the days pass" with scenarios {
  set_time_limit(5m)
  play_history(u64(each(1000..1016)), 120)
}
