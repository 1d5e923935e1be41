// What the tests of more than one feature share. A scene runs the real main on a simulated network,
// disk and clock, and starts on Monday, March 1, 2027, just after 9:00 UTC. So day 2 is tomorrow.
//
// `Server.FILE.NAME(…)` makes the call that the page would. A client's `send` sends it and returns
// the result, or fails as it would on the page. `post_call` returns the whole reply.
import calls { Edit, ExportCall, Seen }
import test_tabs { BrowserTab, open_blank_tab }
import time { Date }
import server/scenarios {
  Checkpoint, OutgoingCall, Reply, TestClient, anonymous, as_user, becomes_true, checkpoint,
  last_as_reply, wait,
}
import ../share/joining { anyone_may_join }
import ../share/ranges { DailyLimit, Hour, Weight }
import ./account
import ./appointments { Appointment }
import ./booking
import ./hours { DayHours, Workday }
import ./main
import ./people
import ./preferences { Preferences }
import ./report
import ./reset
import ./roles { Role }
import ./state { CallCap, NoticeHours, Topic }
import ./team { Details }
import ./time_off { Preview, TimeOff }

// ## The server and its clock

// Starts the server and runs a scene. Put any settings that the server needs here, as in "LIMIT=5".
pub fn play(scene: fn()) {
  settings: [Str] = [
    "ADMIN_EMAIL=manager@example.com",
    "ADMIN_PASSWORD=a-password",
    "SMTP={scenarios.mail_relay_address("smtp")}",
    "MAIL_FROM=app@example.com",
    "SITE_URL=https://app.example",
  ]

  scenarios.run(main.main, settings: settings, scene)
}

pub fn march(day: Int) -> Date { Date.of(2027, 3, day) else panic("that isn't in March") }

// An hour of a day in that March, in UTC.
pub fn march_at(day: Int, hour: Int) -> Moment { march(day).start_of_day() + 1h * hour }

pub fn wait_until(moment: Moment) { wait(moment - Clock.now()) }

// ## People

// A customer who has made their own account.
pub fn joined(name: Str) -> TestClient {
  if not anyone_may_join { return invited(name).0 }
  since = checkpoint()
  _ = post_join(name, none)
  as_user(name).with_login(post_join(name, mailed_code(name, since)))
}

pub fn post_join(name: Str, code: Text?) -> Reply {
  anonymous().post_call(Server.account.join(name, "{name}@example.com", "a-password", code))
}

// Returns the code in the newest mail to them, which starts with that or with a link that ends in
// it.
pub fn mailed_code(name: Str, since: Checkpoint) -> Text {
  to_them: Text = "MAIL {name.lower_ascii()}@example.com"
  expect becomes_true(20s, () => not since.outgoing_calls(to_them).is_empty())
  line = copy last_as_reply(since.outgoing_calls(to_them)).body.lines()[0]
  Text(line.cut('#').1 else line)
}

// The settings in `play` add a manager, who is `signed_in("manager")`.
pub fn signed_in(name: Str) -> TestClient {
  signing_in = Server.account.sign_in("{name}@example.com", "a-password")
  as_user(name).with_login(anonymous().post_call(signing_in))
}

// Returns someone whom the manager has invited, and their account's id.
pub fn invited(name: Str, role: Role = :customer) -> (TestClient, Text) {
  (manager, since) = (signed_in("manager"), checkpoint())
  manager.send(Server.people.invite(name, "{name}@example.com", role))
  anonymous().send(Server.reset.set_password(mailed_code(name, since), "a-password"))
  (signed_in(name), id_of(manager, name))
}

pub fn id_of(staff: TestClient, name: Str) -> Text {
  everyone = staff.send(Server.people.list())
  copy (everyone.first_where(it => it.email == "{name}@example.com") else panic("not listed")).id
}

pub fn disable(name: Str) {
  manager = signed_in("manager")
  manager.send(Server.people.set_disabled(id_of(manager, name), true))
}

// ## The team

pub fn configure(time_zone: Str = "UTC", notice_hours: NoticeHours = 0) {
  manager = signed_in("manager")
  saved = manager.send(Server.team.details())
  wanted = Details { ..saved, time_zone, notice_hours }
  _ = manager.send(Server.team.save(Edit.of(saved, wanted)))
}

pub fn set_cap(manager: TestClient, call_cap: CallCap?) {
  saved = manager.send(Server.team.details())
  _ = manager.send(Server.team.save(Edit.of(saved, Details { ..saved, call_cap })))
}

pub fn set_limit(host: TestClient, daily_limit: DailyLimit) {
  saved = host.send(Server.preferences.mine())
  _ = host.send(Server.preferences.save(Edit.of(saved, Preferences { ..saved, daily_limit })))
}

pub fn weigh(manager: TestClient, name: Str, weight: Weight) {
  row = manager.send(Server.report.by_host(:all_time)).first_where(it => it.name == name) else never
  _ = manager.send(Server.report.set_weight(row.id, Edit.of(row.weight, weight)))
}

// Each host's days worked, calls and target.
pub fn figures(manager: TestClient) -> List<(Int, Int, F64)> {
  manager.send(Server.report.by_host(:all_time)).map(it => (it.days_worked, it.calls, it.target))
}

// ## Hours

pub const office_hours: List<Hour> = [9, 10, 11, 12, 13, 14, 15, 16]

// The request that gives these dates these hours, from a page that shows the days in `shown`.
pub fn setting_hours(dates: [Date], hours: [Hour], shown: [Workday] = []) -> ExportCall<()> {
  seen = dates.map(date => DayHours {
    date,
    hours: shown.first_where(it => it.date == date)?.hours else [],
  })

  Server.hours.set(Seen.of(seen), hours)
}

// Sets a host's hours on these days of March, from a page that's up to date.
pub fn work(host: TestClient, days: [Int], hours: [Hour] = office_hours) {
  host.send(setting_hours(days.map(march), hours, shown: host.send(Server.hours.mine()).days))
}

// Adds a host who works on these days of March.
pub fn host_on(name: Str, days: [Int], hours: [Hour] = office_hours) -> TestClient {
  (host, _) = invited(name, :host)
  work(host, days, hours)
  host
}

pub fn saved_hours(host: TestClient) -> List<(Int, List<Hour>)> {
  host.send(Server.hours.mine()).days.map(day => (Int(day.date.day), day.hours))
}

// ## Calls

pub fn free_times() -> List<Moment> { anonymous().send(Server.booking.openings()) }

pub fn book(customer: TestClient, day: Int, hour: Int, topic: Topic = "") -> Text {
  customer.send(Server.booking.confirm(march_at(day, hour), topic))
}

// Books these hours in order, and returns who got each.
pub fn hosts_given(customer: TestClient, day: Int, hours: [Int]) -> List<Text> {
  hours.map(hour => appointment(customer, book(customer, day, hour)).host)
}

pub fn book_and_cancel(customer: TestClient, day: Int, hour: Int) -> Text {
  id = book(customer, day, hour)
  cancel_as(customer, id)
  id
}

// The days of March and the hours in which a host has calls.
pub fn booked_hours(host: TestClient) -> List<(Int, Int)> {
  days = host.send(Server.hours.mine()).days
  days.flat_map(day => day.booked.sorted().map(hour => (Int(day.date.day), Int(hour))))
}

pub fn appointment(viewer: TestClient, id: Str) -> Appointment {
  viewer.send(Server.appointments.one(id)).appointment
}

pub fn cancel_as(viewer: TestClient, id: Str) {
  viewer.send(Server.appointments.cancel(Seen.of(appointment(viewer, id))))
}

pub fn move_as(person: TestClient, id: Str, day: Int, hour: Int) {
  person.send(Server.booking.move(Seen.of(appointment(person, id)), march_at(day, hour)))
}

pub fn hand_over_as(person: TestClient, id: Str) -> Text {
  person.send(Server.appointments.hand_over(Seen.of(appointment(person, id))))
}

pub fn undo_as(person: TestClient, id: Str) {
  person.send(Server.booking.undo_cancellation(Seen.of(appointment(person, id))))
}

// ## Time off

// A host's time off, on these days of March.
pub fn days_of(name: Str, first: Int, last: Int) -> TimeOff {
  TimeOff { host_id: id_of(signed_in("manager"), name), first: march(first), last: march(last) }
}

pub fn preview_as(person: TestClient, wanted: TimeOff) -> Preview {
  person.send(Server.time_off.preview(wanted))
}

pub fn confirm_as(person: TestClient, shown: Preview) {
  canceled = shown.calls.filter(it => it.will_be_canceled).map(it => it.id)
  person.send(Server.time_off.confirm(shown.time_off, canceled))
}

pub fn take_off(person: TestClient, wanted: TimeOff) {
  confirm_as(person, preview_as(person, wanted))
}

pub fn end_as(person: TestClient, time_off: TimeOff, back: Int) {
  person.send(Server.time_off.end(Seen.of(time_off), march(back)))
}

pub fn own_list(host: TestClient) -> List<TimeOff> { host.send(Server.time_off.mine()).time_off }

// The days of March that My hours marks as time off.
pub fn marked_days(host: TestClient) -> List<Int> {
  host.send(Server.hours.mine()).days_off.map(date => Int(date.day))
}

// ## Mail

pub data Mail { sent: List<OutgoingCall> }

// All that's mailed because of `change`. It begins after 5 seconds, so that earlier mail has gone.
pub fn mail_from(change: fn()) -> Mail {
  wait(5s)
  since = checkpoint()
  change()
  wait(20s)
  Mail { sent: since.outgoing_calls("MAIL") }
}

pub fn Mail.is_empty(self) -> Bool { @sent.is_empty() }

// The lines of each letter to someone.
pub fn Mail.to(self, name: Str) -> List<List<Text>> {
  letters = scenarios.begun_by(@sent, "MAIL {name}@example.com")
  letters.map(letter => letter.body.lines().map(line => Text(line)))
}

pub fn Mail.first_lines(self, name: Str) -> List<Text> { @to(name).map(lines => lines[0]) }

// The first line of each letter to Ann, to Hana and to Ivo.
pub fn Mail.to_ann_hana_ivo(self) -> List<List<Text>> {
  ["ann", "hana", "ivo"].map(name => @first_lines(name))
}

// ## Pages

pub fn join_by_form(tab: BrowserTab, name: Str) {
  if not anyone_may_join {
    _ = invited(name)
    return sign_in_by_form(tab, name, "a-password")
  }

  tab.click("Create an account")
  tab.type("Email", "{name}@example.com")
  tab.type("Name", name)
  tab.type("Password", "a-password")
  since = checkpoint()
  tab.click("Join")
  tab.type("Code", mailed_code(name, since))
  tab.click("Join")
}

pub fn sign_in_by_form(tab: BrowserTab, name: Str, password: Str) {
  tab.type("Email", "{name}@example.com")
  tab.type("Password", password)
  tab.click("Sign in")
}

// A zone has to be set before the page loads, so the first tab is only there to sign in.
pub fn tab_in(zone: Str, person: TestClient, path: Str) -> BrowserTab {
  person.open_tab("/calls", browser: zone).close()
  tab = open_blank_tab(browser: zone)
  tab.set_time_zone(zone)
  tab.visit(path)
  tab
}

pub fn tab_in_tokyo(person: TestClient, path: Str) -> BrowserTab {
  tab_in("Asia/Tokyo", person, path)
}
