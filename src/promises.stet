// What's promised of the saved data, in words that claims can use. None of this runs. rules.stet
// has each change prove `is_in_step`, `follows_hosts_from`, `respects_time_off` and
// `adds_no_late_hours`.
part of state

pub spec fn State.shift_on(self, date: Date, host_id: Text) -> Shift? {
  (try @days.row(date)).shifts.get(host_id)
}

pub spec fn State.differs_only_in_days(self, was: State) -> Bool {
  identical(self, State { ..was, days: @days })
}

// ## What a change keeps
//
// A function that edits calls, hours or time off first claims what it's for. It then claims one of
// these, which together let each mutation prove what rules.stet asks of it.

// Calls and shifts still agree, and shifts still have their hosts' weights and limits.
pub spec fn State.stays_in_step(self, was: State) -> Bool {
  @edits_follow_hosts(was) and if was.is_in_step() { @is_in_step() }
}

// They stay in step, and time off still has no free hour and no call to come.
pub spec fn State.keeps_promises(self, was: State, now: Moment) -> Bool {
  @stays_in_step(was)
    and if was.is_in_step() and was.respects_time_off(now) { @respects_time_off(now) }
}

// The easy way to keep the promises: add no hours, and touch no time off or call that has begun.
pub spec fn State.only_rearranges(self, was: State, now: Moment) -> Bool {
  @stays_in_step(was) and if was.is_in_step() { @leaves_time_off_alone(was, now) }
}

// For part of a change, which may leave a call and its shift out of step for now. It adds no hours,
// touches no time off, and changes what hosts are owed only for `date`.
pub spec fn State.only_reseats_on(self, was: State, date: Date) -> Bool {
  @edits_follow_hosts(was)
    and @adds_no_hours(was)
    and identical(@days_off, was.days_off)
    and @owes_the_same_but_for(was, date)
}

// ## Calls and shifts are in step

// One hour of one host's time.
pub data Seat { host_id: Text, slot: Slot }

pub spec fn Call.seat(self) -> Seat { Seat { host_id: @host_id, slot: @slot } }

pub spec fn State.saved_call(self, id: Text) -> Call? { unsealed(try @calls.row(id)) }

// Where a call's own row puts it, which is what its customer sees. A canceled call is nowhere.
pub spec fn State.seat_of(self, id: Text) -> Seat? {
  call = try @saved_call(id)
  if call.is_canceled { none } else { call.seat() }
}

// The call that a host's shift has in that hour, which is what a booking goes by.
pub spec fn State.call_in(self, seat: Seat) -> Text? {
  (try @shift_on(seat.slot.date, seat.host_id)).calls.get(seat.slot.hour)
}

pub spec fn State.is_in_step(self) -> Bool {
  (every id: Text {
    if @seat_of(id) is some(seat) { @call_in(seat) == id }
  })
    and (every seat: Seat {
      if @call_in(seat) is some(id) { @seat_of(id) == seat }
    })
}

pub spec fn State.has_same_seating(self, was: State) -> Bool {
  every seat: Seat { @call_in(seat) == was.call_in(seat) }
}

pub proof fn a_new_state_is_in_step() { claim State {}.is_in_step() }

// A change keeps them in step if it puts one call in a free seat, and empties any that it had.
pub proof fn seating_a_call(before: State, after: State, id: Text, new_seat: Seat) {
  require after.seat_of(id) == new_seat and after.call_in(new_seat) == id
  require before.call_in(new_seat) is none or before.seat_of(id) == new_seat
  require every other: Text { other == id or after.seat_of(other) == before.seat_of(other) }
  require every seat: Seat {
    seat == new_seat
      or after.call_in(seat)
        == (if before.seat_of(id) == seat { none } else { before.call_in(seat) })
  }

  claim if before.is_in_step() { after.is_in_step() }
}

pub proof fn no_seat_has_two_calls(db: State, first_id: Text, second_id: Text) {
  require db.is_in_step() and first_id != second_id
  claim if db.seat_of(first_id) is some(seat) { db.seat_of(second_id) != seat }
}

pub proof fn a_call_is_in_its_hosts_hours(db: State, id: Text) {
  require db.is_in_step()
  claim if db.seat_of(id) is some(seat) {
    db.shift_on(seat.slot.date, seat.host_id) is some(shift) and shift.hours.has(seat.slot.hour)
  }
}

// So a shift's limit holds of the calls that customers have, and not just of its own ids.
pub proof fn a_shift_counts_all_its_calls(db: State, date: Date, host_id: Text, ids: [Text]) {
  require db.is_in_step()
  require ids.all_distinct(id => id)
  require every id in ids {
    db.seat_of(id) is some(seat) and seat.host_id == host_id and seat.slot.date == date
  }

  claim ids.size <= (db.shift_on(date, host_id)?.calls.size else 0)

  if db.shift_on(date, host_id) is some(shift) { pigeonhole(ids, id => id, shift.calls.values()) }
}

// ## Shifts follow their hosts

// A shift has its host's weight and limit. If the limit was lowered below the calls that the shift
// already had, it has room for just those.
pub spec fn is_up_to_date(shift: Shift, host: Host) -> Bool {
  shift.weight == host.weight and shift.limit == max(Int(host.daily_limit), shift.calls.size)
}

pub spec fn State.follows_hosts_from(self, first: Date) -> Bool {
  every date: Date {
    every host_id: Text {
      if date >= first and @shift_on(date, host_id) is some(shift) {
        is_up_to_date(shift, @host(host_id))
      }
    }
  }
}

// No host or setting has changed, and no shift has gone out of date.
pub spec fn State.edits_follow_hosts(self, was: State) -> Bool {
  identical(@hosts, was.hosts) and identical(@settings, was.settings) and every date: Date {
    every host_id: Text {
      if @shift_on(date, host_id) is some(shift) {
        is_up_to_date(shift, @host(host_id))
          or (was.shift_on(date, host_id) is some(earlier)
            and not is_up_to_date(earlier, @host(host_id)))
      }
    }
  }
}

pub proof fn a_new_state_follows_hosts(today: Date) { claim State {}.follows_hosts_from(today) }

pub proof fn shifts_still_follow_on_a_later_day(db: State, today: Date, later: Date) {
  require db.follows_hosts_from(today) and later >= today
  claim db.follows_hosts_from(later)
}

// ## Time off

pub spec fn State.is_off_at(self, seat: Seat) -> Bool {
  @days_off.row((seat.host_id, seat.slot.date)) is not none
}

pub spec fn State.works_at(self, seat: Seat) -> Bool {
  @shift_on(seat.slot.date, seat.host_id) is some(shift) and shift.hours.has(seat.slot.hour)
}

pub spec fn State.has_begun(self, id: Text, now: Moment) -> Bool {
  @saved_call(id) is some(call) and call.start <= now
}

pub spec fn State.has_begun_at(self, seat: Seat, now: Moment) -> Bool {
  @call_in(seat) is some(id) and @has_begun(id, now)
}

// On a day off, a host has no hours but those of calls that have begun.
pub spec fn State.respects_time_off(self, now: Moment) -> Bool {
  every seat: Seat {
    if @is_off_at(seat) and @works_at(seat) { @has_begun_at(seat, now) }
  }
}

pub spec fn State.adds_no_hours(self, was: State) -> Bool {
  every seat: Seat {
    if @works_at(seat) { was.works_at(seat) }
  }
}

// A change that adds no hours or time off, and moves no call that has begun, can't spoil time off.
pub spec fn State.leaves_time_off_alone(self, was: State, now: Moment) -> Bool {
  identical(@days_off, was.days_off) and @adds_no_hours(was) and every seat: Seat {
    if was.has_begun_at(seat, now) { @has_begun_at(seat, now) }
  }
}

pub proof fn a_new_state_respects_time_off(now: Moment) { claim State {}.respects_time_off(now) }

pub proof fn time_off_is_still_respected_later(db: State, now: Moment, later: Moment) {
  require db.respects_time_off(now) and later >= now
  claim db.respects_time_off(later)
}

pub proof fn no_call_is_to_come_during_time_off(db: State, now: Moment, id: Text) {
  require db.is_in_step() and db.respects_time_off(now)
  claim if db.saved_call(id) is some(call) and not call.is_canceled and call.start > now {
    db.days_off.row((call.host_id, call.slot.date)) is none
  }
}

pub proof fn nobody_is_free_during_time_off(db: State, now: Moment, seat: Seat) {
  require db.respects_time_off(now) and db.is_off_at(seat)
  claim not fairness.can_take(db.day(seat.slot.date), seat.slot.hour, seat.host_id)
}

// A day off is whole if none of the host's calls began on it.
pub proof fn a_whole_day_off_adds_nothing_to_a_target(
  db: State,
  now: Moment,
  host_id: Text,
  date: Date,
) {
  require db.respects_time_off(now) and db.days_off.row((host_id, date)) is not none
  require every hour: Hour {
    not db.has_begun_at(Seat { host_id, slot: Slot { date, hour } }, now)
  }

  claim not db.day(date).shifts.has(host_id) and due_on(db.day(date), host_id) == 0

  if db.shift_on(date, host_id) is some(shift) {
    prove db.works_at(Seat { host_id, slot: Slot { date, hour: shift.hours[0] } })
  }
}

// ## Hours that have begun

// A target goes by the saved hours alone, so an hour that's entered too late adds nothing to it.
pub spec fn State.adds_no_late_hours(self, was: State, now: Moment) -> Bool {
  every seat: Seat {
    if @works_at(seat) and not was.works_at(seat) { not was.clock(now).has_begun(seat.slot) }
  }
}

// ## The cap

// The customer's booked calls that haven't begun, counted over every saved call.
pub spec fn State.upcoming_count(self, customer_id: Text, now: Moment) -> Int {
  @calls.entries().count(it => is_upcoming_for(it.1, customer_id, now))
}

pub spec fn is_upcoming_for(stored: Private<Call>, customer_id: Text, now: Moment) -> Bool {
  stored.owner == customer_id and not unsealed(stored).is_canceled and unsealed(stored).start > now
}

pub spec fn State.is_at_cap(self, customer_id: Text, now: Moment) -> Bool {
  @settings.call_cap is some(cap) and @upcoming_count(customer_id, now) >= cap
}

// It's enough to count among saved calls that include all of the customer's upcoming ones.
pub proof fn counting_some_calls(
  db: State,
  rows: [(Text, Private<Call>)],
  customer_id: Text,
  now: Moment,
) {
  require rows.all_distinct(it => it.0)
  require every row in rows { identical(db.calls.row(row.0), some(row.1)) }
  require every id: Text {
    if db.calls.row(id) is some(stored) and is_upcoming_for(stored, customer_id, now) {
      any row in rows { row.0 == id }
    }
  }

  claim rows.count(it => is_upcoming_for(it.1, customer_id, now))
    == db.upcoming_count(customer_id, now)

  spec found = rows.filter(it => is_upcoming_for(it.1, customer_id, now))
  spec saved = db.calls.entries().filter(it => is_upcoming_for(it.1, customer_id, now))
  pigeonhole(found, it => it.0, saved.map(it => it.0))
  pigeonhole(saved, it => it.0, found.map(it => it.0))
}

// ## Recent calls

// Whether the user booked or hosts this call, which isn't canceled and began by `last_start`.
pub spec fn State.had_call(self, id: Text, user_id: Text, rank: Int, last_start: Moment) -> Bool {
  @saved_call(id) is some(call)
    and (@calls.row(id)?.owner == user_id or (rank >= 1 and call.host_id == user_id))
    and not call.is_canceled
    and call.start <= last_start
}

// ## Joining the team

// The rank that's saved for someone, which may have changed since their request began.
pub spec fn present_rank(tx: saved_state.Tx, id: Text) -> Int { tx.members.get(id)?.role else 0 }

// ## Undoing a cancellation

// Whether this is the call's customer, who canceled it less than 15 minutes ago, and it's still to
// come. A rank is written as a number, so that a mistake in roles.stet doesn't change this too.
pub spec fn State.may_undo(self, id: Text, user_id: Text, rank: Int, now: Moment) -> Bool {
  rank < 1
    and @calls.row(id)?.owner == user_id
    and @saved_call(id) is some(call)
    and call.is_canceled
    and call.customer_canceled_at is some(canceled_at)
    and now < canceled_at + 15m
    and now < call.start
}

// ## Who gets a call

pub spec fn State.saved_days(self) -> List<Day> { @days.entries().map(entry => entry.1) }

// Whether the host is first in line for this hour, going by every day that's saved.
pub spec fn State.is_next_for(self, slot: Slot, excused: Str?, host_id: Text) -> Bool {
  fairness.is_first_in_line(@saved_days(), @day(slot.date), slot.hour, excused, host_id)
}

pub spec fn State.has_nobody_for(self, slot: Slot, excused: Str?) -> Bool {
  every host_id: Text {
    excused == host_id or not fairness.can_take(@day(slot.date), slot.hour, host_id)
  }
}

// Each day has the same hosts, in the same order, with the same hours and weights.
pub spec fn State.has_same_rota(self, was: State) -> Bool {
  every date: Date {
    @day(date).shifts.keys() == was.day(date).shifts.keys() and every host_id: Text {
      if @shift_on(date, host_id) is some(shift) {
        was.shift_on(date, host_id) is some(earlier)
          and shift.hours == earlier.hours
          and shift.weight == earlier.weight
      }
    }
  }
}

// ## A change to one day leaves what's owed for the others, so a ledger can follow it

pub spec fn State.owed_apart_from(self, date: Date, host_id: Text) -> Int {
  fairness.owed(@saved_days(), host_id) - fairness.owed_on(@day(date), host_id)
}

pub spec fn State.owes_the_same_but_for(self, was: State, date: Date) -> Bool {
  every id: Text { @owed_apart_from(date, id) == was.owed_apart_from(date, id) }
}

spec fn State.other_days(self, date: Date) -> List<(Date, Day)> {
  @days.entries().filter(it => it.0 != date)
}

proof fn changing_one_day(before: State, after: State, date: Date) {
  require identical(after.other_days(date), before.other_days(date))
  claim after.owes_the_same_but_for(before, date)

  prove every id: Text {
    after.owed_apart_from(date, id) == before.owed_apart_from(date, id)
  } by {
    summing_other_days(before, date, id)
    summing_other_days(after, date, id)  // Both are sums over the same days.
  }
}

proof fn summing_other_days(db: State, date: Date, id: Text) {
  claim db.owed_apart_from(date, id) == db.other_days(date).sum(it => fairness.owed_on(it.1, id))

  spec entries = db.days.entries()
  prove fairness.owed(db.saved_days(), id) == entries.sum(it => fairness.owed_on(it.1, id))
  leaving_out_a_day(entries, date, db.day(date), id)
}

proof fn leaving_out_a_day(entries: [(Date, Day)], date: Date, day: Day, id: Text) {
  require entries.all_distinct(it => it.0)
  require every entry in entries { entry.0 != date or identical(entry.1, day) }
  claim entries.sum(it => fairness.owed_on(it.1, id))
    == entries.filter(it => it.0 != date).sum(it => fairness.owed_on(it.1, id))
      + if entries.any(it => it.0 == date) { fairness.owed_on(day, id) } else { 0 }

  if entries.size > 0 { leaving_out_a_day(entries[1..], date, day, id) }
}
