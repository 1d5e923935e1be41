// Taking a host out of the calendar for some days, and covering the calls that they had.
import calls { Seen }
import fields
import time { Date }
import server/backend { Now, Staff, Tx, User }
import server/members { Member }
import ../share/ranges { Hour }
import ./access { Opened }
import ./account { name_of }
import ./call_lists
import ./call_mail
import ./diary
import ./hours
import ./roles
import ./rota
import ./shares { Ledger }
import ./state { database, DayOff, Seat, State }
import ./team_clock { date_in_words, Slot, TeamClock }

// Both days are included, and are on the team's clock.
pub data TimeOff { host_id: Text, first: Date, last: Date }

spec fn TimeOff.covers(self, seat: Seat) -> Bool {
  seat.host_id == @host_id and @first <= seat.slot.date <= @last
}

spec fn TimeOff.has_call_to_come(self, db: State, id: Text, now: Moment) -> Bool {
  db.seat_of(id) is some(seat) and @covers(seat) and not db.has_begun(id, now)
}

// Whether it's the user's to deal with. Ranks are written as numbers, so that a mistake in
// roles.stet doesn't change this too.
spec fn TimeOff.is_for(self, user: User) -> Bool {
  user.role >= 5 or (user.role >= 1 and user.id == @host_id)
}

fn dates_in_words(time_off: TimeOff) -> Text {
  (first, last) = (date_in_words(time_off.first), date_in_words(time_off.last))
  if time_off.first == time_off.last { first } else { "{first} to {last}" }
}

// ## The lists

// Current and coming time off, soonest first.
pub data Own { host_id: Text, today: Date, time_off: List<TimeOff> }

export query mine(user: User, db: State, now: Now) -> Own {
  access.check_on_team(user)
  today = db.clock(now).today
  Own { host_id: user.id, today, time_off: time_off_from(db, user.id, today) }
}

pub data Colleague { id: Text, name: Text, email: Text }
pub data Absence { host: Text, time_off: TimeOff }

// `hosts` is everyone on the team who isn't disabled, by name. `absences` are current or coming,
// soonest first.
pub data Overview { today: Date, time_zone: Text, hosts: List<Colleague>, absences: List<Absence> }

export query everyone(_: Staff, now: Now) -> Overview {
  db = database.state()
  today = db.clock(now).today
  hosts = database.members()
    .list().items
    .filter(roles.is_enabled_team_member)
    .map(member => Colleague { id: member.id, name: name_of(db, member.id), email: member.name })
    .sorted_by(host => host.name.lower_ascii())
  absences = hosts
    .flat_map(host => time_off_from(db, host.id, today)
      .map(it => Absence { host: host.name, time_off: it }))
    .sorted_by(it => (it.time_off.first, it.time_off.last))
  Overview { today, time_zone: db.settings.time_zone, hosts, absences }
}

// The host's time off that lasts until `today` or later, soonest first.
fn time_off_from(db: State, host_id: Str, today: Date) -> List<TimeOff> {
  var found = List<TimeOff>()
  for ((_, date), day_off) in db.days_off.all().under(host_id).from((host_id, today)).to_list() {
    if found.last()?.first == day_off.first {
      found[found.size - 1].last = date
    } else {
      found.push(TimeOff { host_id, first: day_off.first, last: date })
    }
  }

  found
}

// ## The preview

pub data AffectedCall { key id: Text, start: Moment, customer: Text, will_be_canceled: Bool }

pub AffectedCall is fields.Fields

// The calls are soonest first.
pub data Preview { time_off: TimeOff, host: Text, calls: List<AffectedCall> }

// This hands the calls over in a copy of the data, since each one affects who can take the next.
export query preview(user: User, now: Now, wanted: TimeOff) -> Preview {
  claim if succeeds { wanted.is_for(user) }

  db = database.state()
  check_may_enter(db, user, database.members().get(wanted.host_id), now, wanted)

  var trial = copy db.value, ledger = Ledger(db.all_days()), affected = List<AffectedCall>()
  for opened in calls_during(db, user, now, wanted) {
    invariant ledger.is_of(trial.saved_days())

    date = opened.call.slot.date
    day = trial.day(date)

    // allow(lost-edit): A preview saves nothing.
    new_host = diary.reassign(edit trial, ledger, opened)
    ledger.replace_day(day, trial.day(date))
    affected.push(AffectedCall {
      id: opened.id,
      start: opened.call.start,
      customer: name_of(db, opened.customer_id),
      will_be_canceled: new_host is none,
    })
  }

  Preview { time_off: wanted, host: name_of(db, wanted.host_id), calls: affected }
}

// ## Confirming

// `shown_as_canceled` has the ids of the calls that the user's preview said would be canceled. If
// another would be, this fails with the code "cancels_more", and so nothing is saved or mailed.
export mutation confirm(
  user: User,
  edit db: State,
  edit tx: Tx,
  wanted: TimeOff,
  shown_as_canceled: List<Text>,
) {
  claim if succeeds { wanted.is_for(user) }

  // No call is canceled that wasn't shown so.
  claim if succeeds { cancels_only(old db, db, shown_as_canceled) }

  // Just those days become time off, and nobody else's.
  claim if succeeds {
    every seat: Seat {
      db.is_off_at(seat) == ((old db).is_off_at(seat) or wanted.covers(seat))
    }
  }

  claim if succeeds { db.keeps_promises(old db, tx.now) }

  check_may_enter(db, user, tx.members.get(wanted.host_id), tx.now, wanted)
  cover_calls(edit db, edit tx, user, wanted, shown_as_canceled)
  set_hours_aside(edit db, wanted)
  if user.id != wanted.host_id {
    text: Text = "{dates_in_words(wanted)}."
    call_mail.tell_of_time_off(edit tx, wanted.host_id, "You have time off", text)
  }
}

// Hands over or cancels each of the host's calls to come on those days, soonest first.
fn cover_calls(
  edit db: State,
  edit tx: Tx,
  user: User,
  wanted: TimeOff,
  shown_as_canceled: [Text],
) {
  proved require wanted.is_for(user)
  claim if succeeds { cancels_only(old db, db, shown_as_canceled) }
  claim if succeeds and (old db).is_in_step() {
    every id: Text { not wanted.has_call_to_come(db, id, tx.now) }
  }

  claim if succeeds { db.only_rearranges(old db, tx.now) }

  may_cancel = Set.of(shown_as_canceled)
  var ledger = Ledger(db.all_days())
  affected = calls_during(db, user, tx.now, wanted)
  for done, opened in affected {
    invariant ledger.is_of(db.saved_days()) and db.only_rearranges(old db, tx.now)
    invariant cancels_only(old db, db, shown_as_canceled)
    invariant every id: Text { db.has_begun(id, tx.now) == (old db).has_begun(id, tx.now) }

    // The calls to come that are left on those days are still to be dealt with.
    invariant if (old db).is_in_step() {
      every id: Text {
        if wanted.has_call_to_come(db, id, tx.now) {
          any at in done..affected.size { affected[at].id == id }
        }
      }
    }

    is_canceled =
      diary.give_up_call(edit db, edit tx, edit ledger, user, wanted.host_id, opened.id, :uncovered)
    if is_canceled and not may_cancel.has(opened.id) {
      message = "That would now cancel a call that your preview didn't show as canceled."
      fail calls.invalid(message).with_code("cancels_more")
    }
  }
}

spec fn cancels_only(before: State, after: State, ids: [Text]) -> Bool {
  every id: Text {
    if before.seat_of(id) is not none and after.seat_of(id) is none { ids.has(id) }
  }
}

// Makes those days time off, and records the hours that the host loses on each.
fn set_hours_aside(edit db: State, time_off: TimeOff) {
  claim if succeeds {
    identical(db.calls, (old db).calls)
      and db.has_same_seating(old db)
      and db.edits_follow_hosts(old db)
      and db.adds_no_hours(old db)
  }

  claim if succeeds {
    every seat: Seat {
      db.is_off_at(seat) == ((old db).is_off_at(seat) or time_off.covers(seat))
        and if time_off.covers(seat) and db.works_at(seat) { db.call_in(seat) is not none }
    }
  }

  TimeOff { host_id, first, last } = time_off
  dates = first.through(last)
  for done, date in dates {
    invariant identical(db.calls, (old db).calls) and db.has_same_seating(old db)
    invariant db.edits_follow_hosts(old db) and db.adds_no_hours(old db)
    invariant every seat: Seat {
      if seat.host_id == host_id and dates[..done].has(seat.slot.date) {
        db.is_off_at(seat) and if db.works_at(seat) { db.call_in(seat) is not none }
      } else {
        db.is_off_at(seat) == (old db).is_off_at(seat)
      }
    }

    var set_aside = List<Hour>()
    if db.day(date).shifts.get(host_id) is some(shift) {
      set_aside = shift.hours.filter(hour => not shift.calls.has(hour))
      hours.trim_to_calls(edit db, host_id, date, shift)
    }

    db.days_off.put((host_id, date), DayOff { first, set_aside })
  }
}

// ## What the preview and confirming share

fn check_may_enter(db: State, user: User, host: Member?, now: Moment, wanted: TimeOff) {
  TimeOff { host_id, first, last } = wanted
  access.check_time_off(user, host_id)
  if not (host is some(member) and roles.is_enabled_team_member(member)) {
    fail calls.invalid("That person isn't on the team.", field: "host_id")
  }

  today = db.clock(now).today
  too_far = "You can enter time off up to a year ahead."
  if first < today {
    fail calls.invalid("{date_in_words(first)} has passed.", field: "first")
  }

  if first > hours.last_date(today) { fail calls.invalid(too_far, field: "first") }
  if last < first {
    fail calls.invalid("The last day can't be before the first.", field: "last")
  }

  if last > hours.last_date(today) { fail calls.invalid(too_far, field: "last") }
  if first.through(last).first_where(date => db.is_off(host_id, date)) is some(taken) {
    field = if taken == first { "first" } else { "last" }
    fail calls.invalid("{date_in_words(taken)} is already time off.", field: field)
  }
}

// The host's booked calls on those days that haven't begun, soonest first.
fn calls_during(db: State, user: User, now: Moment, time_off: TimeOff) -> List<Opened> {
  proved require time_off.is_for(user)
  claim every opened in result { not db.has_begun(opened.id, now) }
  claim if db.is_in_step() {
    every id: Text {
      if time_off.has_call_to_come(db, id, now) {
        any opened in result { opened.id == id }
      }
    }
  }

  dates = time_off.first.through(time_off.last)
  var ids = List<Text>()
  for done, date in dates {
    invariant every seat: Seat {
      if seat.host_id == time_off.host_id
          and dates[..done].has(seat.slot.date)
          and db.call_in(seat) is some(id) {
        ids.has(id)
      }
    }

    shift = db.day(date).shifts.get(time_off.host_id) else continue
    ids.extend(rota.every_hour().filter_map(hour => shift.calls.get(hour)))
  }

  call_lists.booked_to_come(db, user, ids, now)
}

// ## Ending it early

export mutation end(user: User, edit db: State, edit tx: Tx, seen: Seen<TimeOff>, back: Date) {
  claim if succeeds { seen.value.is_for(user) }

  // Only hours that were set aside come back, and only to that host.
  claim if succeeds { gains_only_set_aside(old db, db, seen.value.host_id) }

  // No call changes host, and no canceled call returns.
  claim if succeeds {
    identical(db.calls, (old db).calls) and db.has_same_seating(old db)
  }

  host_id = seen.value.host_id
  access.check_time_off(user, host_id)
  clock = db.clock(tx.now)
  saved = time_off_from(db, host_id, clock.today).first_where(it => it.first == seen.value.first)
    else fail calls.invalid("That time off has already ended.")
  seen.check_unchanged(saved, message: "That time off has changed. Pick it from the list again.")

  earliest = max(clock.today, saved.first)
  if not (earliest <= back <= saved.last) {
    range: Text = "{date_in_words(earliest)} to {date_in_words(saved.last)}"
    fail calls.invalid("Choose a day from {range}.", field: "back")
  }

  for date in back.through(saved.last) {
    invariant db.edits_follow_hosts(old db) and db.has_same_seating(old db)
    invariant identical(db.calls, (old db).calls) and gains_only_set_aside(old db, db, host_id)
    invariant db.adds_no_late_hours(old db, tx.now)
    invariant every key: (Text, Date) {
      db.days_off.row(key) is none or identical(db.days_off.row(key), (old db).days_off.row(key))
    }

    invariant every seat: Seat {
      if db.is_off_at(seat) and db.works_at(seat) {
        (old db).is_off_at(seat) and (old db).works_at(seat)
      }
    }

    bring_hours_back(edit db, clock, host_id, date)
  }

  if user.id != host_id {
    text: Text = "It was {dates_in_words(saved)}. Your first day back is {date_in_words(back)}."
    call_mail.tell_of_time_off(edit tx, host_id, "Your time off has been ended early", text)
  }
}

spec fn gains_only_set_aside(before: State, after: State, host_id: Text) -> Bool {
  every seat: Seat {
    if after.works_at(seat) and not before.works_at(seat) {
      seat.host_id == host_id
        and before.days_off.row((host_id, seat.slot.date)) is some(day_off)
        and day_off.set_aside.has(seat.slot.hour)
    }
  }
}

fn bring_hours_back(edit db: State, clock: TeamClock, host_id: Str, date: Date) {
  claim if succeeds {
    every seat: Seat {
      if db.works_at(seat) and not (old db).works_at(seat) { not clock.has_begun(seat.slot) }
    }
  }

  set_aside = db.set_aside(host_id, date)
  db.days_off.remove((host_id, date))

  // They come back as if they were entered on an empty day, so the hours of today's calls don't
  // count as one that's in time. Where saving them would be refused, the day just stays as it is.
  returning = hours.those_in_time(clock, date, set_aside, old_hours: [])
  if returning.is_empty() { return }

  kept = db.day(date).hours_of(host_id)
  in_order = rota.every_hour().filter(hour => kept.has(hour) or returning.has(hour))
  hours.set_day(edit db, host_id, date, in_order)
}
