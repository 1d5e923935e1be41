// The team's combined calendar, and booking an hour in it.
import calls { Seen }
import time { Date }
import server/backend { Now, Tx, User }
import server/private_rows { Private }
import ./access { Opened }
import ./allowance
import ./appointments { Appointment }
import ./call_mail
import ./diary
import ./shares { Ledger }
import ./state { Call, State, Topic }
import ./team_clock { Slot }

// When each hour begins in which at least one host is free, in order. It doesn't say who, or how
// many.
export query openings(db: State, now: Now) -> List<Moment> by anyone {
  claim succeeds and every start: Moment { result.has(start) == is_offered(db, now, start) }

  free_starts(db, now)
}

// This asks only whether anyone is free.
spec fn is_offered(db: State, now: Moment, start: Moment) -> Bool {
  clock = db.clock(now)
  start > now + 1h * db.settings.notice_hours and any slot: Slot {
    slot.date >= clock.today and clock.start_of(slot) == start and not db.has_nobody_for(slot, none)
  }
}

// Moving a call makes room under its host's daily limit, so more hours may be free for it.
export query openings_for_move(user: User, db: State, now: Now, id: Text) -> List<Moment> {
  opened = access.call(db, user, id)
  if access.refusal(user, opened, :move, now) is not none { return [] }
  free_starts(diary.without(db, opened.call), now).filter(start => start != opened.call.start)
}

fn free_starts(db: State, now: Moment) -> List<Moment> {
  clock = db.clock(now)
  free_slots(db, clock.today)
    .filter_map(slot => clock.start_of(slot))
    .filter(start => gives_notice(db, now, start))
}

fn free_slots(db: State, first: Date) -> List<Slot> {
  claim every slot: Slot {
    result.has(slot) == (slot.date >= first and not db.has_nobody_for(slot, none))
  }

  dates = db.dates_from(first)
  var slots = List<Slot>()
  for done, date in dates {
    invariant every slot: Slot {
      slots.has(slot) == (dates[..done].has(slot.date) and not db.has_nobody_for(slot, none))
    }

    slots.extend(free_slots_on(db, date))
  }

  slots
}

fn free_slots_on(db: State, date: Date) -> List<Slot> {
  claim every slot: Slot {
    result.has(slot) == (slot.date == date and not db.has_nobody_for(slot, none))
  }

  db.day(date).free_hours().map(hour => Slot { date, hour })
}

// ## Booking, moving and undoing

// Returns the call's id. Changes are saved one at a time, so the host is still free when this is.
export mutation confirm(
  user: User,
  edit db: State,
  edit tx: Tx,
  start: Moment,
  topic: Topic,
) -> Text {
  claim if succeeds {
    db.saved_call(result) is some(saved)
      and saved.start == start
      and (old db).clock(tx.now).start_of(saved.slot) == start
      and not saved.is_canceled
      and (old db).is_next_for(saved.slot, none, saved.host_id)
  }

  // Nobody on the team books a call, even if they joined it after their request began.
  claim if succeeds { state.present_rank(old tx, user.id) < 1 }

  // No booking takes a customer over the cap.
  claim if succeeds and db.settings.call_cap is some(cap) {
    db.upcoming_count(user.id, tx.now) <= cap
  }

  // A customer who is under the cap, and asks for a time that they may have, is refused only if
  // nobody is free.
  claim if fails
      and state.present_rank(old tx, user.id) < 1
      and not (old db).is_at_cap(user.id, tx.now)
      and check_time_and_allowance(old db, user.id, tx.now, start) returns wanted {
    (old db).has_nobody_for(wanted, none)
  }

  claim db.only_rearranges(old db, tx.now)

  slot = check_new_call(db, tx, user, start)
  id = tx.new_id()
  host_id = diary.assign(edit db, Ledger(db.all_days()), id, slot) else fail no_longer_free()
  customer_email = tx.members.get(user.id)?.name else panic("the caller has an account")
  call = Call { host_id, slot, start, topic, customer_email }
  db.calls.insert(id, Private(tx.user_id, call))
  call_mail.announce(db, edit tx, :booked, Opened { id, customer_id: user.id, call }, call)
  use_allowance(edit db, user.id, tx.now)
  proof state.seating_a_call(old db, db, id, call.seat())
  id
}

// If the new time is refused, nothing is saved, so the call keeps its old one.
export mutation move(
  user: User,
  edit db: State,
  edit tx: Tx,
  seen: Seen<Appointment>,
  start: Moment,
) {
  claim if succeeds {
    (old db).saved_call(seen.value.id) is some(was)
      and db.saved_call(seen.value.id) is some(saved)
      and saved.start == start
      and (old db).clock(tx.now).start_of(saved.slot) == start
      and not saved.is_canceled
      and diary.without(old db, was).is_next_for(saved.slot, none, saved.host_id)
  }

  // A refusal may come once the call has left its shift, but nothing is then saved.
  claim if succeeds { db.only_rearranges(old db, tx.now) } else { db.edits_follow_hosts(old db) }

  opened = appointments.to_change(db, user, tx.now, seen, :move)
  slot = check_time_and_allowance(db, user.id, tx.now, start)
  diary.release(edit db, opened.call)
  host_id = diary.assign(edit db, Ledger(db.all_days()), opened.id, slot) else fail no_longer_free()
  spec seat = state.Seat { host_id, slot }
  diary.save(edit db, edit tx, :moved, opened, Call { ..opened.call, host_id, slot, start })
  use_allowance(edit db, user.id, tx.now)
  proof state.seating_a_call(old db, db, opened.id, seat)
}

// Books a canceled call again. Its hour wasn't held for it, so this is checked and gets its host as
// a new booking does, but it needs no notice.
export mutation undo_cancellation(
  user: User,
  edit db: State,
  edit tx: Tx,
  seen: Seen<Appointment>,
) {
  spec id = seen.value.id
  claim if succeeds {
    (old db).may_undo(id, user.id, state.present_rank(old tx, user.id), tx.now)
  }

  // It's the same call, and no other is added or changed. It's then booked, so a second undo fails.
  claim db.calls.differs_only_at((old db).calls, id)
  claim if succeeds {
    (old db).saved_call(id) is some(was)
      and db.saved_call(id) is some(saved)
      and db.calls.row(id)?.owner == user.id
      and (saved.start, saved.topic, saved.is_canceled) == (was.start, was.topic, false)
      and (old db).clock(tx.now).start_of(saved.slot) == saved.start
      and (old db).is_next_for(saved.slot, none, saved.host_id)
  }

  claim if succeeds { not (old db).is_at_cap(user.id, tx.now) }

  // An undo that the customer may ask for is refused only if nobody is free.
  claim if fails
      and appointments.to_restore(old db, user, tx.now, seen) returns canceled
      and state.present_rank(old tx, user.id) < 1
      and not (old db).is_at_cap(user.id, tx.now)
      and check_time_and_allowance(
        old db,
        user.id,
        tx.now,
        canceled.call.start,
        needs_notice: false,
      ) returns wanted {
    (old db).has_nobody_for(wanted, none)
  }

  claim db.only_rearranges(old db, tx.now)

  // Both checks refuse someone on the team. The first goes by the role that they asked with, as the
  // button did, and the second by their saved role, in case they've joined since.
  opened = appointments.to_restore(db, user, tx.now, seen)

  // The call's old slot won't do, since the time zone can change while it's canceled.
  slot = check_new_call(db, tx, user, opened.call.start, needs_notice: false)
  host_id = diary.assign(edit db, Ledger(db.all_days()), opened.id, slot) else fail no_longer_free()
  call = Call { ..opened.call, host_id, slot, is_canceled: false, customer_canceled_at: none }
  diary.save(edit db, edit tx, :booked_again, opened, call)
  use_allowance(edit db, user.id, tx.now)
  proof state.seating_a_call(old db, db, opened.id, call.seat())
}

// ## What those three share

// All that a booking or an undo has to pass, whichever hosts are free. Returns the call's slot. A
// move skips the first two checks, since it leaves the customer with as many calls as they had.
fn check_new_call(db: State, tx: Tx, user: User, start: Moment, needs_notice: Bool = true) -> Slot {
  access.check_still_customer(tx, user)
  check_under_cap(db, user, tx.now)
  check_time_and_allowance(db, user.id, tx.now, start, needs_notice: needs_notice)
}

fn check_under_cap(db: State, customer: User, now: Moment) {
  claim fails == db.is_at_cap(customer.id, now)

  cap = db.settings.call_cap else return
  if access.upcoming_count(db, customer, now) >= cap {
    most = cap.with_noun("upcoming call", "upcoming calls")
    fail calls.invalid("You can have at most {most}. You can move or cancel a call in My calls.")
  }
}

// Returns the slot that begins at `start`.
fn check_time_and_allowance(
  db: State,
  customer_id: Str,
  now: Moment,
  start: Moment,
  needs_notice: Bool = true,
) -> Slot {
  claim if succeeds { db.clock(now).start_of(result) == start }

  if start <= now {
    fail calls.invalid("That time has passed. Please pick a later one.")
  }

  if needs_notice and not gives_notice(db, now, start) {
    fail calls.invalid("That's too soon for the team. Please pick a later time.")
  }

  if db.calls.count_by(it => it.booked, (start, customer_id)) > 0 {
    fail calls.invalid("You already have a call at that time.")
  }

  if not allowance.has_room(db.tallies.get(customer_id), db.clock(now).today) {
    fail calls.invalid("You've booked or moved too many calls today. Please try again tomorrow.")
  }

  db.clock(now).slot_at(start) else fail calls.invalid("No call begins at that time.")
}

fn use_allowance(edit db: State, customer_id: Str, now: Moment) {
  claim identical(db, State { ..old db, tallies: db.tallies })

  tally = allowance.with_one_more(db.tallies.get(customer_id), db.clock(now).today)
  db.tallies.put(customer_id, tally)
}

fn gives_notice(db: State, now: Moment, start: Moment) -> Bool {
  start > now + 1h * db.settings.notice_hours
}

fn no_longer_free() -> calls.CallError {
  calls.invalid("That time is no longer free. Please pick another.")
}
