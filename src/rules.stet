// The rules that every change has to follow. Those about one shift, such as its daily limit, are on
// its type in rota.stet.
//
// `guard_rule` checks a rule as each change runs. `keeps_rule` does that too, and also has it
// proved of every mutation. It's used for the three rules about settings and hosts' rows, which few
// mutations touch. Proving the others that way makes `stet prove` take far longer, so what's proved
// of calls, hours and time off is stated in promises.stet and on the mutations instead.
part of state

pub State is saved_state.Stored {
  keeps_members = true
  keeps_jobs = true
  staff_role = Role.manager.rank()  // The lowest rank for an export that takes `Staff`.

  // This runs after every change, whichever mutation, job or sign-up made it. If a rule is broken,
  // nothing is saved.
  fn rules(before: State, after: State, edit tx: saved_state.Tx) {
    // A new table won't compile until it's listed here, so that it's given rules of its own.
    State { settings, names: _, hosts: _, days: _, calls: _, tallies: _, days_off: _ } = after
    clock = before.clock(tx.now)
    today = clock.today
    new_today = if settings == before.settings { today } else { after.clock(tx.now).today }

    settings_rules(before, after, edit tx)
    account_rules(before, after, edit tx)
    hours_rules(before, after, edit tx, clock)
    time_off_rules(before, after, edit tx, today)
    booking_rules(before, after, edit tx)
    call_rules(before, after, edit tx, clock)

    // These never run. Each change has to prove them, including any that's added later.
    if not tx.skips_proof {
      proved require if before.is_in_step() { after.is_in_step() }
      proved require if before.follows_hosts_from(today) { after.follows_hosts_from(new_today) }
      proved require if before.is_in_step() and before.respects_time_off(tx.now) {
        after.respects_time_off(tx.now)
      }

      proved require if before.is_in_step() { after.adds_no_late_hours(before, tx.now) }
    }
  }

  // A shift has room for one call in each hour, up to its limit. These make that true of the calls
  // that customers see, by keeping the two tables in step.
  fn invariants(before: State, after: State, edit checks: saved_state.Checks) {
    State { days, calls, .. } = after

    calls_are_held = calls.all_changes(before.calls, (id, _, _) => after.is_held_if_booked(id))
    checks.guard_rule("a booked call has its hour in its host's shift", calls_are_held)

    none_dropped =
      days.all_changes(before.days, (date, _, _) => after.still_holds(before.day(date)))
    checks.guard_rule("a shift doesn't lose a call that's still booked", none_dropped)

    booked_change =
      calls.total_change(before.calls, stored => if unsealed(stored).is_canceled { 0 } else { 1 })
    held_change = days.total_change(before.days, day => day.call_count())
    checks.guard_rule("shifts hold only the calls that are booked", held_change == booked_change)
  }
}

// ## The team's settings, and each host's

fn settings_rules(before: State, after: State, edit tx: saved_state.Tx) {
  is_manager = roles.is_manager(tx.role)
  same_settings = after.settings == before.settings
  kept_settings = tx.keeps_rule("only a manager changes the settings", same_settings or is_manager)
  proved require kept_settings

  same_weights = after.hosts.all_changes(before.hosts, (id, _, _) => {
    before.host(id).weight == after.host(id).weight
  })

  kept_weights = tx.keeps_rule("only a manager sets a weight", same_weights or is_manager)
  proved require kept_weights

  only_own_preferences = after.hosts.all_changes(before.hosts, (id, _, _) => {
    (was, now) = (before.host(id), after.host(id))
    id == tx.user_id
      or (was.daily_limit == now.daily_limit and was.meeting_link == now.meeting_link)
  })

  kept_preferences =
    tx.keeps_rule("only a host sets their daily limit and their link", only_own_preferences)
  proved require kept_preferences

  zone_is_kept = after.settings.time_zone == before.settings.time_zone
    or after.calls.all_by(it => it.booked).after(tx.now - 1h).count() == 0
  tx.guard_rule("the time zone stays until every call has ended", zone_is_kept)
}

// ## Accounts: names, the allowance and joining the team

fn account_rules(before: State, after: State, edit tx: saved_state.Tx) {
  is_manager = roles.is_manager(tx.role)
  only_own_name = after.names.all_changes(before.names, (id, _, _) => id == tx.user_id)
  tx.guard_rule("only a manager sets someone else's name", only_own_name or is_manager)

  only_own_tally = after.tallies.all_changes(before.tallies, (id, _, _) => id == tx.user_id)
  tx.guard_rule("nobody uses up someone else's allowance", only_own_tally)

  // `tx.role` won't do, since that's the role that they had when their request began. This looks
  // the role up itself, so that a slip in `roles.has_saved_team_role` doesn't get past it too.
  booked_by_customers =
    after.all_who_booked(before, id => { not roles.is_team_rank(tx.members.get(id)?.role else 0) })

  tx.guard_rule("nobody on the team books a call", booked_by_customers)

  joined_with_no_call = tx.members.new_roles().all(given => {
    not roles.is_team_rank(given.role) or after.booked_to_come(given.id, tx.now) == 0
  })

  tx.guard_rule("nobody joins the team with a call to come", joined_with_no_call)
}

// ## Hours

fn hours_rules(before: State, after: State, edit tx: saved_state.Tx, clock: TeamClock) {
  only_own_hours = after.days.all_changes(before.days, (date, _, _) => {
    may_change_hours(tx.user_id, tx.role, before, after, date)
  })

  tx.guard_rule("only a host enters their hours", only_own_hours)

  past_is_fixed = after.days.all_changes(before.days, (date, _, _) => date >= clock.today)
  tx.guard_rule("a day that's over can't be changed", past_is_fixed)

  // An hour that nobody could book would still give its host room, and so calls to catch up on.
  no_late_hours = after.all_hours_changes(before, (date, old_hours, hours) => {
    hours.all(hour => old_hours.has(hour) or not clock.has_begun(Slot { date, hour }))
  })

  tx.guard_rule("no host is given an hour that has begun", no_late_hours)

  // The rule above lets in an hour that the clocks will skip, which hasn't begun but can never be
  // booked. This one stops such an hour from being all that makes a day worked.
  can_be_worked = after.all_hours_changes(before, (date, old_hours, hours) => {
    hours.any(hour => old_hours.has(hour) or clock.is_to_come(Slot { date, hour }))
  })

  tx.guard_rule("a shift keeps one of its hours, or has one to come", can_be_worked)
}

// A manager may take hours away from someone else, as happens when they leave the team, and give
// back those that were set aside for time off.
fn may_change_hours(user_id: Str, rank: Int, before: State, after: State, date: Date) -> Bool {
  (was, now) = (before.day(date), after.day(date))
  (was.shifts.keys() + now.shifts.keys()).all(id => {
    (old_hours, new_hours) = (was.hours_of(id), now.hours_of(id))
    new_hours == old_hours
      or (id == user_id and roles.is_team_rank(rank))
      or (roles.is_manager(rank)
        and new_hours.all(hour => old_hours.has(hour) or before.set_aside(id, date).has(hour)))
  })
}

// Tests each shift on a day that has changed, given its date, the hours that it had and those that
// it has.
fn State.all_hours_changes(self, before: State, rule: fn(Date, [Hour], [Hour]) -> Bool) -> Bool {
  @days.all_changes(before.days, (date, _, _) => {
    was = before.day(date)
    @day(date).shifts.all((id, shift) => rule(date, was.hours_of(id), shift.hours))
  })
}

// ## Time off

fn time_off_rules(before: State, after: State, edit tx: saved_state.Tx, today: Date) {
  is_manager = roles.is_manager(tx.role)
  only_own_time_off = after.days_off.all_changes(before.days_off, ((id, _), _, _) => {
    id == tx.user_id and roles.is_team_rank(tx.role)
  })

  tx.guard_rule("only its host or a manager changes time off", only_own_time_off or is_manager)

  only_entered_hours = after.days_off.all_changes(before.days_off, ((id, date), _, day_off) => {
    entered = before.day(date).hours_of(id)
    (day_off?.set_aside else []).all(hour => entered.has(hour))
  })

  tx.guard_rule("only hours that a host entered are set aside", only_entered_hours)

  past_is_fixed = after.days_off.all_changes(before.days_off, ((_, date), was, now) => {
    date >= today or was?.first == now?.first
  })

  tx.guard_rule("no time off is entered or ended for a day that's over", past_is_fixed)

  stays_clear = after.days.all_changes(before.days, (date, _, day) => {
    (day?.shifts.keys() else []).all(id => after.is_clear_if_off(id, date, tx.now))
  })

  starts_clear = after.days_off.all_changes(before.days_off, ((id, date), _, _) => {
    after.is_clear_if_off(id, date, tx.now)
  })

  tx.guard_rule("time off has no free hour and no call to come", stays_clear and starts_clear)
}

fn State.is_clear_if_off(self, host_id: Str, date: Date, now: Moment) -> Bool {
  if not @is_off(host_id, date) { return true }
  shift = @day(date).shifts.get(host_id) else return true
  shift.hours.all(hour => {
    shift.calls.get(hour) is some(id) and @booked_call(id) is some(call) and call.start <= now
  })
}

// ## Booking a call, canceling it and undoing that

fn booking_rules(before: State, after: State, edit tx: saved_state.Tx) {
  in_own_name = after.calls.all_new_values(before.calls, call => call.owner, id => id == tx.user_id)
  tx.guard_rule("nobody books in someone else's name", in_own_name)

  // A customer may be over a cap that was lowered, so this looks only at bookings and undos.
  within_cap = after.all_who_booked(before, id => not after.is_over_cap(id, tx.now))
  tx.guard_rule("no booking takes a customer over the cap", within_cap)

  marked_by_customer = after.calls.all_changes(before.calls, (_, _, saved) => {
    stored = saved else return true
    canceled_at = unsealed(stored).customer_canceled_at else return true
    stored.owner == tx.user_id and canceled_at == tx.now
  })

  tx.guard_rule("only a customer's own cancellation is saved as theirs", marked_by_customer)

  undone_by_customer = after.calls.all_changes(before.calls, (id, was, _) => {
    stored = was else return true
    not after.has_newly_booked(id, before)
      or (stored.owner == tx.user_id and unsealed(stored).customer_canceled_at is not none)
  })

  tx.guard_rule("only a customer who canceled a call brings it back", undone_by_customer)
}

// Tests the id of each customer who has booked a call, or brought one back.
fn State.all_who_booked(self, before: State, rule: fn(Str) -> Bool) -> Bool {
  @calls.all_changes(before.calls, (id, _, saved) => {
    stored = saved else return true
    not @has_newly_booked(id, before) or rule(stored.owner)
  })
}

// Whether the call is booked now, and was canceled or didn't exist before.
fn State.has_newly_booked(self, id: Str, before: State) -> Bool {
  before.booked_call(id) is none and @booked_call(id) is not none
}

fn State.is_over_cap(self, customer_id: Str, now: Moment) -> Bool {
  @settings.call_cap is some(cap) and @booked_to_come(customer_id, now) > cap
}

fn State.booked_to_come(self, customer_id: Str, now: Moment) -> Int {
  held = @calls.all_with_key(it => it.held, customer_id).values()
  held.count(stored => unsealed(stored).start > now)
}

// ## Any change to a call

fn call_rules(before: State, after: State, edit tx: saved_state.Tx, clock: TeamClock) {
  only_own_calls = roles.is_manager(tx.role) or after.calls.all_old_rows(before.calls, stored => {
    stored.owner == tx.user_id or unsealed(stored).host_id == tx.user_id
  })

  tx.guard_rule("only its customer, its host or a manager changes a call", only_own_calls)

  had_not_begun = after.calls.all_old_rows(before.calls, stored => unsealed(stored).start > tx.now)
  are_to_come = after.calls.all_new_values(
    before.calls,
    stored => unsealed(stored).start,
    start => start > tx.now,
  )

  tx.guard_rule("no call is booked or changed once it has begun", had_not_begun and are_to_come)

  // Shifts go by the team's dates and hours, and people turn up at an instant. The time zone can
  // change while a call is canceled, so the two are compared whenever it's booked or given a time.
  starts_on_its_hour = after.calls.all_changes(before.calls, (id, was, saved) => {
    call = unsealed(saved else return true)
    has_new_time = was.map(unsealed).map(it => (it.slot, it.start)) != some((call.slot, call.start))
    not (has_new_time or after.has_newly_booked(id, before))
      or clock.start_of(call.slot) == call.start
  })

  tx.guard_rule("a call starts when its hour does", starts_on_its_hour)
}

// ## Looking inside a saved call

// Only the rules may call this, which main.stet claims.
fn unsealed(stored: Private<Call>) -> Call {
  stored.read(private_rows.read_as(stored.owner)) else panic("its owner can read it")
}

fn State.booked_call(self, id: Str) -> Call? {
  call = unsealed(try @calls.get(id))
  if call.is_canceled { none } else { call }
}

fn State.is_held_if_booked(self, id: Str) -> Bool {
  call = @booked_call(id) else return true
  @day(call.slot.date).shifts.get(call.host_id) is some(shift)
    and shift.calls.get(call.slot.hour) == id
}

fn State.still_holds(self, old_day: Day) -> Bool {
  old_day.shifts.all((_, shift) => shift.calls.all((_, id) => @is_held_if_booked(id)))
}

// ## Proofs that the invariants are enough

pub spec fn State.holds_every_call(self) -> Bool {
  every id: Text { @is_held_if_booked(id) }
}

pub proof fn a_new_state_holds_every_call() { claim State {}.holds_every_call() }

pub proof fn no_host_is_booked_twice(db: State, first_id: Text, second_id: Text) {
  require db.holds_every_call() and first_id != second_id
  claim if db.booked_call(first_id) is some(first) and db.booked_call(second_id) is some(second) {
    first.host_id != second.host_id or first.slot != second.slot
  }
}

// The invariants look only at the rows that a change edits. This shows that they miss nothing.
pub proof fn checking_changes_is_enough(before: State, after: State) {
  spec calls_pass = every id: Text {
    identical(before.calls.row(id), after.calls.row(id)) or after.is_held_if_booked(id)
  }

  spec days_pass = every date: Date {
    identical(before.days.row(date), after.days.row(date)) or after.still_holds(before.day(date))
  }

  claim if before.holds_every_call() and calls_pass and days_pass { after.holds_every_call() }
}
