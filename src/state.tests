// These tests break each rule on purpose. The mutations never do, so nothing else would notice if
// a rule were weakened or removed.
import ./diary
import ./helpers { march, march_at }
import ./rota { office_shift }
import ./shares { Ledger }

// It's noon on March 2, and Hana has a call with Ann at 9:00 tomorrow.
fn sample_state() -> State {
  var db = State {}
  db.put_shift(march(3), "hana", office_shift())
  add_call(edit db, "anns", "ann", 9)
  db
}

fn is_allowed(
  user_id: Str,
  role: Role,
  now: Moment = march_at(2, 12),
  before: State = sample_state(),
  make_edit: fn(edit State),
) -> Bool {
  var after = copy before, tx = saved_state.fake_tx(user_id, now, role.rank())
  make_edit(edit after)
  saved_state.run_rules(before, after, edit tx)
  tx.broken_rule is none
}

test "only a manager sets someone else's name" {
  expect is_allowed("ann", :customer, db => db.names.put("ann", "Ann"))
  expect not is_allowed("hana", :host, db => db.names.put("ann", "Ann"))
  expect is_allowed("max", :manager, db => db.names.put("ann", "Ann"))
}

test "only a manager sets a weight" {
  expect is_allowed("max", :manager, db => db.hosts.put("hana", Host { weight: 2 }))
  expect not is_allowed("hana", :host, db => db.hosts.put("hana", Host { weight: 2 }))
}

test "only a host sets their daily limit and their link" {
  changed = each(Host { daily_limit: 9 }, Host { meeting_link: "https://meet.example" })
  expect is_allowed("hana", :host, db => db.hosts.put("hana", changed))
  expect not is_allowed("max", :manager, db => db.hosts.put("hana", changed))
}

test "only a manager changes the settings" {
  expect is_allowed("max", :manager, db => { db.settings.notice_hours = 2 })
  expect not is_allowed("hana", :host, db => { db.settings.notice_hours = 2 })
}

fn shorten_shift(edit db: State) {
  var shift = db.day(march(3)).shifts.get("hana") else never
  shift.set_hours([9])
  db.put_shift(march(3), "hana", shift)
}

test "only a host enters their hours" {
  expect is_allowed("ivo", :host, db => db.put_shift(march(4), "ivo", office_shift()))
  expect not is_allowed("ivo", :customer, db => db.put_shift(march(4), "ivo", office_shift()))
  expect not is_allowed(
    "max",
    each(Role.host, Role.manager),
    db => db.put_shift(march(4), "ivo", office_shift()),
  )
  expect not is_allowed("ivo", :host, db => shorten_shift(edit db))
  expect is_allowed("max", :manager, db => shorten_shift(edit db))
}

test "a day that's over can't be changed" {
  expect not is_allowed("ivo", :host, db => db.put_shift(march(1), "ivo", office_shift()))
}

test "a shift keeps one of its hours, or has one to come" {
  var new_york = State {}
  new_york.settings.time_zone = "America/New_York"

  // The clocks skip 2:00 that day.
  (hours, has_one): (List<Hour>, Bool) = each(([2, 3], true), ([2], false))
  expect has_one == is_allowed("ivo", :host, before: new_york, db => {
    db.put_shift(march(14), "ivo", Shift(hours, 1, 4))
  })
}

test "no host is given an hour that has begun" {
  (now, is_in_time) =
    each((march_at(2, 9) - 1ms, true), (march_at(2, 9), false), (march_at(2, 16), false))
  expect is_in_time
    == is_allowed("ivo", :host, now: now, db => db.put_shift(march(2), "ivo", office_shift()))
}

test "a host keeps the hours that have begun, and gets no more of them" {
  (hour, is_in_time) = each((Hour(18), true), (Hour(17), false))
  expect is_in_time == is_allowed("hana", :host, now: march_at(3, 17), db => {
    var shift = db.day(march(3)).shifts.get("hana") else never
    shift.set_hours(shift.hours + [hour])
    db.put_shift(march(3), "hana", shift)
  })
}

// Saves a call with Hana tomorrow, without any of a mutation's checks.
fn add_call(edit db: State, id: Str, customer_id: Str, hour: Hour) {
  slot = Slot { date: march(3), hour }
  call = Call { host_id: "hana", slot, start: march_at(3, hour), topic: "", customer_email: "" }
  db.calls.put(id, Private(customer_id, call))
  _ = diary.assign(edit db, Ledger(db.all_days()), id, slot)
}

test "nobody books in someone else's name" {
  expect is_allowed("bo", :customer, db => add_call(edit db, "new", "bo", 11))
  expect not is_allowed("bo", :customer, db => add_call(edit db, "new", "ann", 11))
}

test "no booking takes a customer over the cap" {
  (cap, is_within) = each((CallCap(1), false), (CallCap(2), true))
  expect is_within == is_allowed("ann", :manager, db => {
    db.settings.call_cap = cap
    add_call(edit db, "new", "ann", 11)
  })
}

// A change by someone whose request began as a customer's, and who has now been given this role.
fn as_new_member(role: Role, now: Moment = march_at(2, 12)) -> saved_state.Tx {
  var earlier = saved_state.fake_tx("max", now, Role.manager.rank())
  member = members.add_account(edit earlier, "bo@example.com", members.no_password(), database)
  members.set_role(edit earlier, member.id, role.rank(), members.allowed_by_app(), database)
  var tx = saved_state.fake_tx(member.id, now, Role.customer.rank())
  tx.members = earlier.members
  tx
}

test "nobody on the team books a call, whatever their role was when they asked" {
  role = Role.all[each(0..3)]
  var tx = as_new_member(role), after = sample_state()
  add_call(edit after, "bos", tx.user_id, 11)
  saved_state.run_rules(sample_state(), after, edit tx)
  expect (tx.broken_rule?.text() == "nobody on the team books a call") == (role is not :customer)
}

test "nobody joins the team with a call to come" {
  (role, has_begun) = (Role.all[each(0..3)], each(false, true))
  var tx = as_new_member(role, now: march_at(3, if has_begun { 11 } else { 10 }))
  var db = sample_state()
  add_call(edit db, "bos", tx.user_id, 11)
  saved_state.run_rules(db, db, edit tx)
  expect (tx.broken_rule is none) == (role is :customer or has_begun)
}

test "nobody uses up someone else's allowance" {
  tally = Tally { date: march(2), count: 1 }
  expect is_allowed("ann", :customer, db => db.tallies.put("ann", tally))
  expect not is_allowed("bo", :customer, db => db.tallies.put("ann", tally))
}

fn edit_anns_call(edit db: State, change: fn(edit Call)) {
  var call = db.booked_call("anns") else never
  change(edit call)
  db.calls.put("anns", Private("ann", call))
}

fn retitle(edit db: State) {
  edit_anns_call(edit db, call => { call.topic = "Taxes" })
}

test "only its customer, its host or a manager changes a call" {
  expect is_allowed("ann", :customer, retitle) and is_allowed("hana", :host, retitle)
  expect is_allowed("max", :manager, retitle)
  expect not is_allowed("bo", :customer, retitle) and not is_allowed("ivo", :host, retitle)
}

fn cancel_anns_call(edit db: State, customer_canceled_at: Moment?) {
  diary.release(edit db, db.booked_call("anns") else never)
  edit_anns_call(edit db, call => {
    (call.is_canceled, call.customer_canceled_at) = (true, customer_canceled_at)
  })
}

test "only a customer's own cancellation is saved as theirs" {
  noon = march_at(2, 12)
  expect is_allowed("ann", :customer, db => cancel_anns_call(edit db, noon))
  expect not is_allowed("ann", :customer, db => cancel_anns_call(edit db, noon + 1m))
  expect is_allowed("hana", :host, db => cancel_anns_call(edit db, none))
  expect not is_allowed("hana", :host, db => cancel_anns_call(edit db, noon))
}

fn with_anns_call_canceled(is_by_her: Bool) -> State {
  var db = sample_state()
  cancel_anns_call(edit db, if is_by_her { march_at(2, 12) } else { none })
  db
}

fn bring_back(edit db: State) { add_call(edit db, "anns", "ann", 9) }

test "only a customer who canceled a call brings it back" {
  (is_by_her, (id, role)) =
    (each(true, false), each(("ann", Role.customer), ("hana", Role.host), ("max", Role.manager)))
  expect is_allowed(id, role, before: with_anns_call_canceled(is_by_her), bring_back)
    == (is_by_her and id == "ann")
}

test "no call is booked or changed once it has begun" {
  late = march_at(3, 11)
  expect not is_allowed("ann", :customer, now: late, retitle)
  expect not is_allowed("bo", :customer, now: late, db => add_call(edit db, "new", "bo", 11))
}

test "a call starts when its hour does" {
  expect not is_allowed("ann", :customer, db => edit_anns_call(edit db, call => {
    call.start = march_at(3, 10)
  }))
}

fn move_to_tokyo(edit db: State) { db.settings.time_zone = "Asia/Tokyo" }

test "a new call starts when its hour does" {
  var in_tokyo = sample_state()
  move_to_tokyo(edit in_tokyo)
  expect not is_allowed("bo", :customer, before: in_tokyo, db => add_call(edit db, "new", "bo", 11))
}

test "a call that's brought back starts when its hour now does" {
  var canceled = with_anns_call_canceled(true)
  move_to_tokyo(edit canceled)
  expect not is_allowed("ann", :customer, before: canceled, bring_back)
}

test "the time zone stays until every call has ended" {
  expect not is_allowed(
    "max",
    :manager,
    now: each(march_at(2, 12), march_at(3, 9) + 59m),
    move_to_tokyo,
  )
  expect is_allowed("max", :manager, now: march_at(3, 10), move_to_tokyo)
}

test "a second call can't be saved for a host's hour, or one for an hour that they don't work" {
  expect not is_allowed("bo", :customer, db => add_call(edit db, "new", "bo", each(9, 20)))
  expect not is_allowed("ann", :customer, db => edit_anns_call(edit db, call => {
    (call.slot.hour, call.start) = (10, march_at(3, 10))
  }))
}

test "a shift doesn't lose a call that's still booked" {
  expect not is_allowed("hana", :host, db => db.put_shift(march(3), "hana", office_shift(calls: 1)))
}

test "shifts hold only the calls that are booked" {
  expect not is_allowed("ann", :customer, db => edit_anns_call(edit db, call => {
    call.is_canceled = true
  }))
}

// Saves a day off, without any of a mutation's checks.
fn add_day_off(edit db: State, host_id: Str, day: Int, set_aside: List<Hour> = []) {
  db.days_off.put((host_id, march(day)), DayOff { first: march(day), set_aside })
}

test "only its host or a manager changes time off" {
  expect is_allowed("ivo", :host, db => add_day_off(edit db, "ivo", 3))
  expect is_allowed("max", :manager, db => add_day_off(edit db, "ivo", 3))
  expect not is_allowed("hana", :host, db => add_day_off(edit db, "ivo", 3))
  expect not is_allowed("ivo", :customer, db => add_day_off(edit db, "ivo", 3))
}

test "only hours that a host entered are set aside" {
  (hour, was_entered) = each((Hour(16), true), (Hour(17), false))
  expect was_entered == is_allowed("max", :manager, now: march_at(3, 9), db => {
    shorten_shift(edit db)
    add_day_off(edit db, "hana", 3, set_aside: [hour])
  })
}

test "no time off is entered or ended for a day that's over" {
  expect is_allowed("ivo", :host, db => add_day_off(edit db, "ivo", 2))
  expect not is_allowed("ivo", :host, db => add_day_off(edit db, "ivo", 1))
}

test "time off has no free hour and no call to come" {
  expect not is_allowed("hana", :host, now: march_at(3, 9), db => add_day_off(edit db, "hana", 3))
  expect not is_allowed("hana", :host, now: march_at(3, 9) - 1ms, db => {
    shorten_shift(edit db)
    add_day_off(edit db, "hana", 3)
  })

  expect not is_allowed(
    "ivo",
    :host,
    before: with_ivo_off([]),
    db => db.put_shift(march(3), "ivo", office_shift()),
  )
}

fn with_ivo_off(set_aside: List<Hour>) -> State {
  var db = sample_state()
  add_day_off(edit db, "ivo", 3, set_aside: set_aside)
  db
}

test "a manager gives back only the hours that were set aside" {
  (set_aside, is_all) =
    each((office_shift().hours, true), (office_shift().hours.filter(it => it != 12), false))
  expect is_all == is_allowed("max", :manager, before: with_ivo_off(set_aside), db => {
    db.days_off.remove(("ivo", march(3)))
    db.put_shift(march(3), "ivo", office_shift())
  })
}
