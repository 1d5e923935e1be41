// The rules that every change has to follow. Those about one shift, such as its daily limit, are on
// its type in rota.stet.
part of state

pub State is saved_state.Stored {
  keeps_members = true
  keeps_jobs = true
  staff_role = Role.manager.rank()  // The lowest rank for an export that takes `Staff`.

  // This runs after every change, whichever mutation, job or sign-up made it. If a rule is broken,
  // nothing is saved.
  fn rules(before: State, after: State, edit tx: saved_state.Tx) {
    State { settings, names, hosts, days, calls, tallies, days_off } = after
    is_manager = roles.is_manager(tx.role)
    clock = before.clock(tx.now)
    today = clock.today
    new_today = if settings == before.settings { today } else { after.clock(tx.now).today }

    kept_settings = tx.keeps_rule(
      "only a manager changes the settings",
      settings == before.settings or is_manager,
    )
    proved require kept_settings

    only_own_name = names.all_changes(before.names, (id, _, _) => id == tx.user_id)
    tx.guard_rule("only a manager sets someone else's name", only_own_name or is_manager)

    same_weights =
      hosts.all_changes(before.hosts, (id, _, _) => before.host(id).weight == after.host(id).weight)
    kept_weights = tx.keeps_rule("only a manager sets a weight", same_weights or is_manager)
    proved require kept_weights

    only_own_preferences = hosts.all_changes(before.hosts, (id, _, _) => {
      (was, now) = (before.host(id), after.host(id))
      id == tx.user_id
        or (was.daily_limit == now.daily_limit and was.meeting_link == now.meeting_link)
    })

    kept_preferences =
      tx.keeps_rule("only a host sets their daily limit and their link", only_own_preferences)
    proved require kept_preferences

    only_own_hours = days.all_changes(before.days, (date, _, _) => {
      may_change_hours(tx.user_id, tx.role, before, after, date)
    })

    tx.guard_rule("only a host enters their hours", only_own_hours)

    past_is_fixed = days.all_changes(before.days, (date, _, _) => date >= today)
    tx.guard_rule("a day that's over can't be changed", past_is_fixed)

    not_in_hindsight = days.all_changes(before.days, (date, _, _) => {
      was = before.day(date)
      after.day(date).shifts.all((id, shift) => {
        old_hours = was.hours_of(id)
        shift.hours.any(hour => old_hours.has(hour) or clock.is_to_come(Slot { date, hour }))
      })
    })

    tx.guard_rule("a shift keeps one of its hours, or has one to come", not_in_hindsight)

    // An hour that nobody could book would still give its host room, and so calls to catch up on.
    no_late_hours = days.all_changes(before.days, (date, _, _) => {
      was = before.day(date)
      after.day(date).shifts.all((id, shift) => {
        old_hours = was.hours_of(id)
        shift.hours.all(hour => old_hours.has(hour) or not clock.has_begun(Slot { date, hour }))
      })
    })

    tx.guard_rule("no host is given an hour that has begun", no_late_hours)

    only_own_time_off = days_off.all_changes(before.days_off, ((id, _), _, _) => {
      id == tx.user_id and roles.is_on_team(tx.role)
    })

    tx.guard_rule("only its host or a manager changes time off", only_own_time_off or is_manager)

    only_entered_hours = days_off.all_changes(before.days_off, ((id, date), _, day_off) => {
      entered = before.day(date).hours_of(id)
      (day_off?.set_aside else []).all(hour => entered.has(hour))
    })

    tx.guard_rule("only hours that a host entered are set aside", only_entered_hours)

    past_time_off_is_fixed = days_off.all_changes(before.days_off, ((_, date), was, now) => {
      date >= today or was?.first == now?.first
    })

    tx.guard_rule("no time off is entered or ended for a day that's over", past_time_off_is_fixed)

    stays_clear = days.all_changes(before.days, (date, _, day) => {
      (day?.shifts.keys() else []).all(id => after.is_clear_if_off(id, date, tx.now))
    })

    starts_clear = days_off.all_changes(before.days_off, ((id, date), _, _) => {
      after.is_clear_if_off(id, date, tx.now)
    })

    tx.guard_rule("time off has no free hour and no call to come", stays_clear and starts_clear)

    in_own_name = calls.all_new_values(before.calls, call => call.owner, id => id == tx.user_id)
    tx.guard_rule("nobody books in someone else's name", in_own_name)

    // A customer may be over a cap that was lowered, so this looks only at bookings and undos.
    within_cap = calls.all_changes(before.calls, (id, _, saved) => {
      is_new = before.booked_call(id) is none and after.booked_call(id) is not none
      not (is_new and saved is some(stored) and after.is_over_cap(stored.owner, tx.now))
    })

    tx.guard_rule("no booking takes a customer over the cap", within_cap)

    // `tx.role` won't do, since that's the role that they had when their request began.
    booked_by_customers = calls.all_changes(before.calls, (id, _, saved) => {
      is_new = before.booked_call(id) is none and after.booked_call(id) is not none
      not (is_new
        and saved is some(stored)
        and roles.is_on_team(tx.members.get(stored.owner)?.role else 0))
    })

    tx.guard_rule("nobody on the team books a call", booked_by_customers)

    joined_with_no_call = tx.members.new_roles().all(given => {
      not roles.is_on_team(given.role) or after.booked_to_come(given.id, tx.now) == 0
    })

    tx.guard_rule("nobody joins the team with a call to come", joined_with_no_call)

    only_own_tally = tallies.all_changes(before.tallies, (id, _, _) => id == tx.user_id)
    tx.guard_rule("nobody uses up someone else's allowance", only_own_tally)

    only_own_calls = calls.all_old_rows(before.calls, stored => {
      stored.owner == tx.user_id or unsealed(stored).host_id == tx.user_id
    })

    tx.guard_rule(
      "only its customer, its host or a manager changes a call",
      only_own_calls or is_manager,
    )

    marked_by_customer = calls.all_changes(before.calls, (_, _, saved) => {
      stored = saved else return true
      canceled_at = unsealed(stored).customer_canceled_at else return true
      stored.owner == tx.user_id and canceled_at == tx.now
    })

    tx.guard_rule("only a customer's own cancellation is saved as theirs", marked_by_customer)

    undone_by_customer = calls.all_changes(before.calls, (id, was, _) => {
      stored = was else return true
      not after.has_brought_back(id, before)
        or (stored.owner == tx.user_id and unsealed(stored).customer_canceled_at is not none)
    })

    tx.guard_rule("only a customer who canceled a call brings it back", undone_by_customer)

    only_calls_to_come = calls.all_old_rows(before.calls, stored => unsealed(stored).start > tx.now)
      and calls.all_new_values(
        before.calls,
        stored => unsealed(stored).start,
        start => start > tx.now,
      )
    tx.guard_rule("no call is booked or changed once it has begun", only_calls_to_come)

    // Shifts go by the team's dates and hours, and people turn up at an instant.
    starts_on_its_hour = calls.all_new_values(
      before.calls,
      stored => (unsealed(stored).slot, unsealed(stored).start),
      ((slot, start)) => clock.start_of(slot) == start,
    )

    // The time zone may have changed while a call was canceled.
    is_back_on_its_hour = calls.all_changes(before.calls, (id, _, _) => {
      call = after.booked_call(id) else return true
      not after.has_brought_back(id, before) or clock.start_of(call.slot) == call.start
    })

    tx.guard_rule("a call starts when its hour does", starts_on_its_hour and is_back_on_its_hour)

    zone_is_kept = settings.time_zone == before.settings.time_zone
      or calls.all_by(it => it.booked).after(tx.now - 1h).count() == 0
    tx.guard_rule("the time zone stays until every call has ended", zone_is_kept)

    // These never run. Each change has to prove them, including any that's added later.
    if not tx.skips_proof {
      proved require if before.is_in_step() { after.is_in_step() }
      proved require if before.follows_hosts_from(today) { after.follows_hosts_from(new_today) }
      proved require if before.is_in_step() and before.respects_time_off(tx.now) {
        after.respects_time_off(tx.now)
      }

      proved require if before.is_in_step() { after.adds_no_late_hours(before, tx.now) }
    }
  }

  // A shift has room for one call in each hour, up to its limit. These make that true of the calls
  // that customers see, by keeping the two tables in step.
  fn invariants(before: State, after: State, edit checks: saved_state.Checks) {
    State { days, calls, .. } = after

    calls_are_held = calls.all_changes(before.calls, (id, _, _) => after.is_held_if_booked(id))
    checks.guard_rule("a booked call has its hour in its host's shift", calls_are_held)

    none_dropped =
      days.all_changes(before.days, (date, _, _) => after.still_holds(before.day(date)))
    checks.guard_rule("a shift doesn't lose a call that's still booked", none_dropped)

    booked_change =
      calls.total_change(before.calls, stored => if unsealed(stored).is_canceled { 0 } else { 1 })
    held_change = days.total_change(before.days, day => day.call_count())
    checks.guard_rule("shifts hold only the calls that are booked", held_change == booked_change)
  }
}

// A manager may take hours away from someone else, as happens when they leave the team, and give
// back those that were set aside for time off.
fn may_change_hours(user_id: Str, rank: Int, before: State, after: State, date: Date) -> Bool {
  (was, now) = (before.day(date), after.day(date))
  (was.shifts.keys() + now.shifts.keys()).all(id => {
    (old_hours, new_hours) = (was.hours_of(id), now.hours_of(id))
    new_hours == old_hours
      or (id == user_id and roles.is_on_team(rank))
      or (roles.is_manager(rank)
        and new_hours.all(hour => old_hours.has(hour) or before.set_aside(id, date).has(hour)))
  })
}

// Only the rules may call this, which main.stet claims.
fn unsealed(stored: Private<Call>) -> Call {
  stored.read(private_rows.read_as(stored.owner)) else panic("its owner can read it")
}

fn State.booked_call(self, id: Str) -> Call? {
  call = unsealed(try @calls.get(id))
  if call.is_canceled { none } else { call }
}

fn State.has_brought_back(self, id: Str, before: State) -> Bool {
  before.calls.has(id) and before.booked_call(id) is none and @booked_call(id) is not none
}

fn State.is_over_cap(self, customer_id: Str, now: Moment) -> Bool {
  @settings.call_cap is some(cap) and @booked_to_come(customer_id, now) > cap
}

fn State.booked_to_come(self, customer_id: Str, now: Moment) -> Int {
  held = @calls.all_with_key(it => it.held, customer_id).values()
  held.count(stored => unsealed(stored).start > now)
}

fn State.is_clear_if_off(self, host_id: Str, date: Date, now: Moment) -> Bool {
  if not @is_off(host_id, date) { return true }
  shift = @day(date).shifts.get(host_id) else return true
  shift.hours.all(hour => {
    shift.calls.get(hour) is some(id) and @booked_call(id) is some(call) and call.start <= now
  })
}

fn State.is_held_if_booked(self, id: Str) -> Bool {
  call = @booked_call(id) else return true
  @day(call.slot.date).shifts.get(call.host_id) is some(shift)
    and shift.calls.get(call.slot.hour) == id
}

fn State.still_holds(self, old_day: Day) -> Bool {
  old_day.shifts.all((_, shift) => shift.calls.all((_, id) => @is_held_if_booked(id)))
}

// ## Proofs that the invariants are enough

pub spec fn State.holds_every_call(self) -> Bool {
  every id: Text { @is_held_if_booked(id) }
}

pub proof fn a_new_state_holds_every_call() { claim State {}.holds_every_call() }

pub proof fn no_host_is_booked_twice(db: State, first_id: Text, second_id: Text) {
  require db.holds_every_call() and first_id != second_id
  claim if db.booked_call(first_id) is some(first) and db.booked_call(second_id) is some(second) {
    first.host_id != second.host_id or first.slot != second.slot
  }
}

// The invariants look only at the rows that a change edits. This shows that they miss nothing.
pub proof fn checking_changes_is_enough(before: State, after: State) {
  spec calls_pass = every id: Text {
    identical(before.calls.row(id), after.calls.row(id)) or after.is_held_if_booked(id)
  }

  spec days_pass = every date: Date {
    identical(before.days.row(date), after.days.row(date)) or after.still_holds(before.day(date))
  }

  claim if before.holds_every_call() and calls_pass and days_pass { after.holds_every_call() }
}
