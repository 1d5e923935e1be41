// The calls that have been booked, as their customers and hosts see them.
import calls { Seen }
import time
import server/backend { Now, Staff, Tx, User }
import ../share/listing {
  canceled_calls_in_agenda, canceled_calls_in_team_list, recent_calls_shown,
}
import ./access { CallAction, Opened }
import ./account { name_of }
import ./call_lists
import ./diary
import ./shares { Ledger }
import ./state { State }

// A call as someone saw it when they chose to change it. Their screen may be out of date, so the
// page passes this back in place of an id.
pub data Appointment { id: Text, start: Moment, host: Text, is_canceled: Bool }

// An appointment, with the rest of what's shown for it.
pub data Listed {
  appointment: Appointment,
  customer: Text,
  customer_email: Text,
  topic: Text,
  meeting_link: Text,
  is_own_booking: Bool,
  allowed: List<CallAction>,
  time_to_undo: time.Milliseconds?,  // This isn't a Moment, since a browser's clock may be wrong.
}

// `upcoming` is soonest first, and includes a call that's under way. `earlier` is the reply's name
// for Recent calls, which are newest first.
pub data Agenda { upcoming: List<Listed>, earlier: List<Listed>, may_book: Bool }

fn Appointment.new(db: State, opened: Opened) -> Appointment {
  Opened { id, call, .. } = opened
  Appointment {
    id,
    start: call.start,
    host: name_of(db, call.host_id),
    is_canceled: call.is_canceled,
  }
}

fn Listed.new(db: State, user: User, now: Moment, opened: Opened) -> Listed {
  call = opened.call
  Listed {
    appointment: Appointment(db, opened),
    customer: name_of(db, opened.customer_id),
    customer_email: call.customer_email,
    topic: call.topic,
    meeting_link: if call.is_canceled or call.start + 1h <= now {
      ""
    } else {
      db.host(call.host_id).meeting_link
    },
    is_own_booking: opened.customer_id == user.id,
    allowed: CallAction.all.filter(action => access.refusal(user, opened, action, now) is none),
    time_to_undo: access.time_to_undo(user, opened, now),
  }
}

// Whether all of this comes from one saved call, which is the user's to see. Ranks are written as
// numbers, so that a mistake in roles.stet doesn't change this too.
spec fn Listed.is_for(self, user: User, db: State) -> Bool {
  id = @appointment.id
  owner = db.calls.row(id)?.owner else return false
  call = db.saved_call(id) else return false
  (owner == user.id or (user.role >= 1 and call.host_id == user.id) or user.role >= 5)
    and self == Listed {
      appointment: Appointment {
        id,
        start: call.start,
        host: name_of(db, call.host_id),
        is_canceled: call.is_canceled,
      },
      customer: name_of(db, owner),
      customer_email: call.customer_email,
      topic: call.topic,
      meeting_link: if @meeting_link.is_empty() { "" } else { db.host(call.host_id).meeting_link },
      is_own_booking: owner == user.id,
      allowed: @allowed,
      time_to_undo: @time_to_undo,
    }
}

export query mine(user: User, db: State, now: Now) -> Agenda {
  claim succeeds and every listed in result.upcoming { listed.is_for(user, db) }
  claim succeeds and every listed in result.earlier { listed.is_for(user, db) }
  claim succeeds
    and result.upcoming.count(it => it.appointment.is_canceled) <= canceled_calls_in_agenda
  claim succeeds and result.earlier.count(it => it.appointment.is_canceled) <= recent_calls_shown

  // Only other booked calls can push a booked call out of the recent ones.
  spec booked = result.earlier.count(it => not it.appointment.is_canceled)
  claim succeeds and booked <= recent_calls_shown
  claim succeeds and every id: Text {
    if booked < recent_calls_shown and db.had_call(id, user.id, user.role, now - 1h) {
      any listed in result.earlier { listed.appointment.id == id }
    }
  }

  upcoming = access.calls_of(db, user).after((user.id, now - 1h)).keys()
  Agenda {
    upcoming: call_lists.with_few_canceled(
      db,
      user,
      upcoming,
      max_canceled: canceled_calls_in_agenda,
    ).map(opened => Listed(db, user, now, opened)),
    earlier: call_lists.recent(db, user, now - 1h, recent_calls_shown)
      .map(opened => Listed(db, user, now, opened)),
    may_book: access.asked_as_customer(user),
  }
}

// Everyone's calls that start at `first` or later, and before `end`.
export query between(
  staff: Staff,
  db: State,
  now: Now,
  first: Moment,
  end: Moment,
) -> List<Listed> {
  claim succeeds and result.count(it => it.appointment.is_canceled) <= canceled_calls_in_team_list

  user = User.of_staff(staff)
  ids = db.calls.all_by(it => it.start).from(first).before(end).keys()
  call_lists.with_few_canceled(db, user, ids, max_canceled: canceled_calls_in_team_list)
    .map(opened => Listed(db, user, now, opened))
}

export query one(user: User, db: State, now: Now, id: Text) -> Listed {
  claim if succeeds { result.appointment.id == id and result.is_for(user, db) }
  claim if db.calls.row(id)?.owner == user.id { succeeds }
  claim if succeeds {
    (result.time_to_undo is not none) == db.may_undo(id, user.id, user.role, now)
  }

  Listed(db, user, now, access.call(db, user, id))
}

// Returns the call if the user may do this to it, and it's still as they saw it.
pub fn to_change(
  db: State,
  user: User,
  now: Moment,
  seen: Seen<Appointment>,
  action: CallAction,
) -> Opened {
  claim if succeeds {
    result.id == seen.value.id and result.is_booked_in(db) and result.call.start > now
  }

  opened = access.call(db, user, seen.value.id)
  if access.refusal(user, opened, action, now) is some(reason) { fail calls.forbidden(reason) }
  seen.check_unchanged(Appointment(db, opened))
  opened
}

// Returns the call if the user may undo its cancellation, and it's still as they saw it.
pub fn to_restore(db: State, user: User, now: Moment, seen: Seen<Appointment>) -> Opened {
  claim if succeeds {
    result.id == seen.value.id
      and result.customer_id == user.id
      and identical(db.saved_call(result.id), some(result.call))
      and db.may_undo(result.id, user.id, user.role, now)
  }

  opened = access.call(db, user, seen.value.id)
  if access.undo_refusal(user, opened, now) is some(reason) { fail calls.forbidden(reason) }
  seen.check_unchanged(Appointment(db, opened))
  opened
}

export mutation cancel(user: User, edit db: State, edit tx: Tx, seen: Seen<Appointment>) {
  // The 15 minutes start now if it's the call's customer, and otherwise there are none.
  claim if succeeds {
    db.saved_call(seen.value.id) is some(saved)
      and saved.is_canceled
      and saved.customer_canceled_at
        == if (old db).calls.row(seen.value.id)?.owner == tx.user_id { some(tx.now) } else { none }
  }

  opened = to_change(db, user, tx.now, seen, :cancel)
  diary.cancel(edit db, edit tx, opened)
}

// Returns the new host's name.
export mutation hand_over(
  user: User,
  edit db: State,
  edit tx: Tx,
  seen: Seen<Appointment>,
) -> Text {
  claim if succeeds {
    (old db).saved_call(seen.value.id) is some(was)
      and db.seat_of(seen.value.id) is some(seat)
      and seat.slot == was.slot
      and diary.without(old db, was).is_next_for(was.slot, was.host_id, seat.host_id)
  }

  // A refusal may come once the call has left its shift, but nothing is then saved.
  claim if succeeds { db.only_rearranges(old db, tx.now) } else { db.edits_follow_hosts(old db) }

  opened = to_change(db, user, tx.now, seen, :hand_over)
  host_id = diary.hand_over(edit db, edit tx, Ledger(db.all_days()), opened)
    else fail calls.invalid("Nobody else is free at that time.")
  name_of(db, host_id)
}
