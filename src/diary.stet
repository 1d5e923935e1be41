// Each change that can be made to a call. These keep the hosts' shifts in step with it, and tell
// the people concerned. Each function claims what it's for, and then what it leaves alone, in words
// that promises.stet explains.
import server/backend { Tx, User }
import server/private_rows { Private }
import ./access { Opened }
import ./call_mail { News }
import ./roles
import ./shares { Ledger }
import ./state { Call, Seat, State }
import ./team_clock { Slot }

// Gives a call to the free host who is furthest below their share, and returns that host's id.
// Every call gets its host here.
pub fn assign(
  edit db: State,
  ledger: Ledger,
  call_id: Str,
  slot: Slot,
  excused: Str? = none,
) -> Text? {
  proved require ledger.is_of(db.saved_days())
  claim if result is some(chosen) {
    (old db).is_next_for(slot, excused, chosen)
  } else {
    (old db).has_nobody_for(slot, excused)
  }

  // The call goes in a seat that was empty, and no other seat changes.
  claim if result is some(chosen) {
    (old db).call_in(Seat { host_id: chosen, slot }) is none
      and db.call_in(Seat { host_id: chosen, slot }) == call_id
      and every seat: Seat {
        seat == Seat { host_id: chosen, slot } or db.call_in(seat) == (old db).call_in(seat)
      }
  }

  // It never takes a host past the limit that they set.
  claim if result is some(chosen) and (old db).follows_hosts_from(slot.date) {
    db.shift_on(slot.date, chosen) is some(filled)
      and filled.calls.size <= db.host(chosen).daily_limit
  }

  claim if result is none { identical(db, old db) }
  claim db.differs_only_in_days(old db) and db.only_reseats_on(old db, slot.date)

  day = db.day(slot.date)
  host_id = try shares.choose_host(ledger, day, slot.hour, excused: excused)
  var shift = day.shifts.get(host_id) else panic("the chosen host works that day")
  shift.add_call(slot.hour, call_id)
  db.put_shift(slot.date, host_id, shift)
  host_id
}

// Takes a call out of its host's shift.
pub fn release(edit db: State, call: Call) {
  claim db.call_in(call.seat()) is none
  claim every seat: Seat {
    seat == call.seat() or db.call_in(seat) == (old db).call_in(seat)
  }

  claim db.differs_only_in_days(old db) and db.has_same_rota(old db)
  claim db.only_reseats_on(old db, call.slot.date)

  var shift = db.day(call.slot.date).shifts.get(call.host_id) else panic("a call has a shift")
  shift.remove_call(call.slot.hour)

  // Today's shift may be over a limit that was lowered, and its room mustn't go to a new call.
  shift.set_limit(max(db.host(call.host_id).daily_limit, shift.calls.size))
  db.put_shift(call.slot.date, call.host_id, shift)
}

// The data as it would be if this call weren't in its host's shift.
pub fn without(db: State, call: Call) -> State {
  claim every seat: Seat {
    result.call_in(seat) == (if seat == call.seat() { none } else { db.call_in(seat) })
  }

  claim result.has_same_rota(db) and result.only_reseats_on(db, call.slot.date)

  var rest = copy db
  release(edit rest, call)
  rest
}

pub fn save(edit db: State, edit tx: Tx, news: News, was: Opened, current: Call) {
  claim identical(db, State { ..old db, calls: db.calls })
  claim identical(db.saved_call(was.id), some(current))
  claim db.calls.differs_only_at((old db).calls, was.id)

  db.calls.put(was.id, Private(was.customer_id, current))
  call_mail.announce(db, edit tx, news, was, current)
}

pub fn cancel(edit db: State, edit tx: Tx, opened: Opened, news: News = :canceled) {
  claim db.seat_of(opened.id) is none and db.call_in(opened.call.seat()) is none
  claim db.calls.differs_only_at((old db).calls, opened.id)
  claim every seat: Seat {
    seat == opened.call.seat() or db.call_in(seat) == (old db).call_in(seat)
  }

  claim db.only_reseats_on(old db, opened.call.slot.date)

  release(edit db, opened.call)
  customer_canceled_at = if opened.customer_id == tx.user_id { tx.now } else { none }
  canceled = Call { ..opened.call, is_canceled: true, customer_canceled_at }
  save(edit db, edit tx, news, opened, canceled)
}

// Passes a call to a colleague, and returns their id. If nobody is free, the call is left in no
// shift, so the caller has to fail or to cancel it.
pub fn hand_over(edit db: State, edit tx: Tx, ledger: Ledger, opened: Opened) -> Text? {
  proved require ledger.is_of(db.saved_days())

  spec was = opened.call
  claim if result is some(chosen) {
    without(old db, was).is_next_for(was.slot, was.host_id, chosen)
      and identical(db.saved_call(opened.id), some(Call { ..was, host_id: chosen }))
  } else {
    without(old db, was).has_nobody_for(was.slot, was.host_id)
  }

  // No other call is touched.
  claim db.calls.differs_only_at((old db).calls, opened.id)
  claim if result is none {
    db.differs_only_in_days(old db) and every seat: Seat {
      seat == opened.call.seat() or db.call_in(seat) == (old db).call_in(seat)
    }
  }

  // It's a whole change only if it finds a host. Even if it doesn't, it can't spoil time off.
  claim db.only_reseats_on(old db, was.slot.date)
  claim if result is not none and opened.is_booked_in(old db) { db.stays_in_step(old db) }
  claim if (old db).is_in_step() and opened.is_booked_in(old db) and was.start > tx.now {
    db.leaves_time_off_alone(old db, tx.now)
  }

  call = opened.call
  host_id = try reassign(edit db, ledger, opened)
  save(edit db, edit tx, :handed_over, opened, Call { ..call, host_id })
  proof if opened.is_booked_in(old db) {
    state.seating_a_call(old db, db, opened.id, Seat { host_id, slot: call.slot })
  }

  host_id
}

// The part of a handover that changes the shifts. By itself it's only for trying one on a copy.
pub fn reassign(edit db: State, ledger: Ledger, opened: Opened) -> Text? {
  proved require ledger.is_of(db.saved_days())
  claim db.owes_the_same_but_for(old db, opened.call.slot.date)

  call = opened.call
  day = db.day(call.slot.date)
  release(edit db, call)
  var without_call = copy ledger
  without_call.replace_day(day, db.day(call.slot.date))
  assign(edit db, without_call, opened.id, call.slot, excused: call.host_id)
}

// Deals with a call that someone will miss, because they've left or have time off. If they host it,
// it's handed over where that's possible. Otherwise it's canceled, and this returns true. It reads
// the call afresh, so that it doesn't depend on what was done with their others.
pub fn give_up_call(
  edit db: State,
  edit tx: Tx,
  edit ledger: Ledger,
  user: User,
  absent_id: Str,
  call_id: Str,
  news_if_canceled: News,
) -> ignorable Bool {
  proved require ledger.is_of(db.saved_days())

  // A call that they host goes to whoever is next, and is canceled only if nobody is free.
  claim if (roles.is_manager(user.role) or (roles.is_team_rank(user.role) and user.id == absent_id))
      and (old db).saved_call(call_id) is some(was)
      and not was.is_canceled
      and was.host_id == absent_id {
    if db.seat_of(call_id) is some(seat) {
      seat.slot == was.slot
        and without(old db, was).is_next_for(was.slot, was.host_id, seat.host_id)
    } else {
      without(old db, was).has_nobody_for(was.slot, was.host_id)
    }
  }

  // The result says whether the call was canceled, and no other call is touched.
  claim result == ((old db).seat_of(call_id) is not none and db.seat_of(call_id) is none)
  claim db.calls.differs_only_at((old db).calls, call_id)
  claim db.saved_call(call_id)?.start == (old db).saved_call(call_id)?.start

  claim ledger.is_of(db.saved_days()) and db.stays_in_step(old db)
  claim if not (old db).has_begun(call_id, tx.now) { db.only_rearranges(old db, tx.now) }

  opened = access.open(db, user, call_id) else return false
  if opened.call.is_canceled { return false }
  date = opened.call.slot.date
  day = db.day(date)
  is_handed_over =
    opened.call.host_id == absent_id and hand_over(edit db, edit tx, ledger, opened) is not none
  if not is_handed_over { cancel(edit db, edit tx, opened, news: news_if_canceled) }

  ledger.replace_day(day, db.day(date))
  not is_handed_over
}
