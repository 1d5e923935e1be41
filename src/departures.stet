// What becomes of someone's calls and hours when a manager changes their account.
import calls
import server/backend { Tx, User }
import ./access { Opened }
import ./account { name_of }
import ./call_lists
import ./diary
import ./hours
import ./shares { Ledger }
import ./state { State }

// Leaves someone with no hours, calls or time off to come. This never refuses, since a manager has
// to be able to shut anyone out at once.
pub fn clear_diary(edit db: State, edit tx: Tx, manager: User, id: Str) {
  claim State.all_days.calls.size <= 1
  claim if (old db).is_in_step() { db.adds_no_hours(old db) }
  claim db.keeps_promises(old db, tx.now)

  var ledger = Ledger(db.all_days())
  for listed in calls_to_come(db, manager, id, tx.now) {
    // Each call's host is chosen with the earlier handovers counted.
    invariant ledger.is_of(db.saved_days()) and db.only_rearranges(old db, tx.now)
    invariant every call_id: Text {
      db.has_begun(call_id, tx.now) == (old db).has_begun(call_id, tx.now)
    }

    diary.give_up_call(edit db, edit tx, edit ledger, manager, id, listed.id, :canceled)
  }

  today = db.clock(tx.now).today
  for (date, shift) in db.shifts_from(id, today) {
    invariant db.only_rearranges(old db, tx.now)

    hours.trim_to_calls(edit db, id, date, shift)
  }

  db.drop_time_off(id, today)
}

// Otherwise they could be chosen to host their own call, or another in the same hour.
pub fn check_may_join_team(db: State, manager: User, id: Str, now: Moment) {
  if calls_to_come(db, manager, id, now).any(opened => opened.customer_id == id) {
    fail calls.invalid("{name_of(db, id)} has booked a call as a customer. Cancel that first.")
  }
}

fn calls_to_come(db: State, manager: User, id: Str, now: Moment) -> List<Opened> {
  claim every opened in result { not db.has_begun(opened.id, now) }

  ids = db.calls.all_by(it => it.person).under(id).after((id, now)).keys()
  call_lists.booked_to_come(db, manager, ids, now)
}
