// These tests break each rule on purpose. The mutations never do, so nothing else would notice if
// a rule were weakened or removed.
import ./diary
import ./rota { office_shift }
import ./team_clock { march, march_at }

// It's noon on March 2, and Hana works tomorrow.
fn sample_state() -> State {
  var db = State {}
  db.put_shift(march(3), "hana", office_shift())
  db
}

fn is_allowed(user_id: Str, role: Role, make_edit: fn(edit State)) -> Bool {
  before = sample_state()
  var after = copy before, tx = saved_state.fake_tx(user_id, march_at(2, 12), role.rank())
  make_edit(edit after)
  saved_state.run_rules(before, after, edit tx)
  tx.broken_rule is none
}

test "only a manager sets someone else's name" {
  expect is_allowed("ann", :customer, db => db.names.put("ann", "Ann"))
  expect not is_allowed("hana", :host, db => db.names.put("ann", "Ann"))
  expect is_allowed("max", :manager, db => db.names.put("ann", "Ann"))
}

test "only a manager sets a weight" {
  expect is_allowed("max", :manager, db => db.hosts.put("hana", Host { weight: 2 }))
  expect not is_allowed("hana", :host, db => db.hosts.put("hana", Host { weight: 2 }))
}

test "only a host sets their daily limit and their link" {
  changed = each(Host { daily_limit: 9 }, Host { meeting_link: "https://meet.example" })
  expect is_allowed("hana", :host, db => db.hosts.put("hana", changed))
  expect not is_allowed("max", :manager, db => db.hosts.put("hana", changed))
}

test "only a manager changes the settings" {
  expect is_allowed("max", :manager, db => { db.settings.notice_hours = 2 })
  expect not is_allowed("hana", :host, db => { db.settings.notice_hours = 2 })
}

test "only a host enters their hours" {
  expect is_allowed("ivo", :host, db => db.put_shift(march(2), "ivo", office_shift()))
  expect not is_allowed("ivo", :customer, db => db.put_shift(march(2), "ivo", office_shift()))
  expect not is_allowed(
    "max",
    each(Role.host, Role.manager),
    db => db.put_shift(march(2), "ivo", office_shift()),
  )
  expect not is_allowed("ivo", :host, db => db.days.remove(march(3)))
  expect is_allowed("max", :manager, db => db.days.remove(march(3)))
}

test "a day that's over can't be changed" {
  expect not is_allowed("ivo", :host, db => db.put_shift(march(1), "ivo", office_shift()))
}

// Saves a call with Hana tomorrow, without any of a mutation's checks.
fn add_call(edit db: State, id: Str, customer_id: Str, hour: rota.Hour) {
  slot = Slot { date: march(3), hour }
  call = Call { host_id: "hana", slot, start: march_at(3, hour), topic: "", customer_email: "" }
  db.calls.put(id, Private(customer_id, call))
  _ = diary.assign(edit db, id, slot)
}

test "nobody books in someone else's name" {
  expect is_allowed("bo", :customer, db => add_call(edit db, "new", "bo", 11))
  expect not is_allowed("bo", :customer, db => add_call(edit db, "new", "ann", 11))
}
