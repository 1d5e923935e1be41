// What becomes of someone's calls and hours when a manager changes their account.
import calls
import server/backend { Tx, User }
import ./access { Opened }
import ./account { name_of }
import ./call_lists
import ./call_mail { News }
import ./diary
import ./hours
import ./roles
import ./shares { Ledger }
import ./state { State }

// Leaves someone with no hours, calls or time off to come. This never refuses, since a manager has
// to be able to shut anyone out at once.
pub fn clear_diary(edit db: State, edit tx: Tx, manager: User, id: Str) {
  claim db.edits_follow_hosts(old db)
  claim if (old db).is_in_step() { db.is_in_step() }
  claim if (old db).is_in_step() and (old db).respects_time_off(tx.now) {
    db.respects_time_off(tx.now)
  }

  claim State.all_days.calls.size <= 1

  var ledger = Ledger(db.all_days())
  for listed in calls_to_come(db, manager, id, tx.now) {
    // Each call's host is chosen with the earlier handovers counted.
    invariant ledger.is_of(db.saved_days())
    invariant if (old db).is_in_step() {
      db.is_in_step() and db.leaves_time_off_alone(old db, tx.now)
    }

    invariant every call_id: Text {
      db.has_begun(call_id, tx.now) == (old db).has_begun(call_id, tx.now)
    }

    give_up_call(edit db, edit tx, edit ledger, manager, id, listed.id, :canceled)
  }

  // The only calls that are left are today's that have begun, and those keep their hours.
  today = db.clock(tx.now).today
  for (date, shift) in db.shifts_from(id, today) {
    invariant if (old db).is_in_step() {
      db.is_in_step() and db.leaves_time_off_alone(old db, tx.now)
    }

    hours.set_day(edit db, id, date, shift.hours.filter(hour => shift.calls.has(hour)))
  }

  db.drop_time_off(id, today)
}

// Hands a call over or cancels it, and returns whether it was canceled. This reads the call afresh,
// so that it doesn't depend on what was done with the others.
pub fn give_up_call(
  edit db: State,
  edit tx: Tx,
  edit ledger: Ledger,
  user: User,
  leaver_id: Str,
  call_id: Str,
  news_if_canceled: News,
) -> ignorable Bool {
  proved require ledger.is_of(db.saved_days())
  claim ledger.is_of(db.saved_days())

  // A call that they host goes to whoever is next, and is canceled only if nobody is free.
  claim if (roles.is_manager(user.role) or (roles.is_team_rank(user.role) and user.id == leaver_id))
      and (old db).saved_call(call_id) is some(was)
      and not was.is_canceled
      and was.host_id == leaver_id {
    if db.seat_of(call_id) is some(seat) {
      seat.slot == was.slot
        and diary.without(old db, was).is_next_for(was.slot, was.host_id, seat.host_id)
    } else {
      diary.without(old db, was).has_nobody_for(was.slot, was.host_id)
    }
  }

  claim db.edits_follow_hosts(old db)
  claim if (old db).is_in_step() { db.is_in_step() }

  // The result says whether the call was canceled, and no other call is touched.
  claim result == ((old db).seat_of(call_id) is not none and db.seat_of(call_id) is none)
  claim db.calls.differs_only_at((old db).calls, call_id)
  claim db.saved_call(call_id)?.start == (old db).saved_call(call_id)?.start
  claim if (old db).is_in_step() and not (old db).has_begun(call_id, tx.now) {
    db.leaves_time_off_alone(old db, tx.now)
  }

  opened = access.open(db, user, call_id) else return false
  if opened.call.is_canceled { return false }
  date = opened.call.slot.date
  day = db.day(date)
  is_handed_over = opened.call.host_id == leaver_id
    and diary.hand_over(edit db, edit tx, ledger, opened) is not none
  if not is_handed_over {
    diary.cancel(edit db, edit tx, opened, news: news_if_canceled)
  }

  ledger.replace_day(day, db.day(date))
  not is_handed_over
}

// Otherwise they could be chosen to host their own call, or another in the same hour.
pub fn check_may_join_team(db: State, manager: User, id: Str, now: Moment) {
  if calls_to_come(db, manager, id, now).any(opened => opened.customer_id == id) {
    fail calls.invalid("{name_of(db, id)} has booked a call as a customer. Cancel that first.")
  }
}

fn calls_to_come(db: State, manager: User, id: Str, now: Moment) -> List<Opened> {
  claim every opened in result { not db.has_begun(opened.id, now) }

  ids = db.calls.all_by(it => it.person).under(id).after((id, now)).keys()
  call_lists.booked_to_come(db, manager, ids, now)
}
