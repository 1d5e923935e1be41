// The dates and hours that each host works.
import calls { Seen }
import time { Date }
import server/backend { Now, Tx, User }
import ../share/ranges { Hour }
import ./access
import ./rota { Shift }
import ./state { Seat, State }
import ./team_clock { date_in_words, Slot, TeamClock }

// A day that the host works. `booked` is the hours that have calls.
pub data Workday { key date: Date, hours: List<Hour>, booked: List<Hour>, limit: Int }

// `days` and `days_off` begin with the first of this month. The days from `today` to `last_date`
// can be changed. `left_today` has the start of each hour that hasn't begun, since a page may stay
// open all day.
pub data Schedule {
  today: Date,
  last_date: Date,
  time_zone: Text,
  days: List<Workday>,
  days_off: List<Date>,
  left_today: List<(Hour, Moment)>,
}

// A day as the host saw it when they chose to change it. A day away has no hours.
pub data DayHours { date: Date, hours: List<Hour> }

export query mine(user: User, db: State, now: Now) -> Schedule {
  access.check_on_team(user)
  clock = db.clock(now)
  today = clock.today
  var days = List<Workday>()
  for (date, shift) in db.shifts_from(user.id, today.with_day(1)) {
    days.push(Workday { date, hours: shift.hours, booked: shift.calls.keys(), limit: shift.limit })
  }

  days_off = db.days_off.all().under(user.id).from((user.id, today.with_day(1))).keys()
  left_today = rota.every_hour()
    .filter_map(hour => (hour, try clock.start_of(Slot { date: today, hour })))
    .filter(((_, start)) => start > now)
  Schedule {
    today,
    last_date: last_date(today),
    time_zone: db.settings.time_zone,
    days,
    days_off: days_off.map(((_, date)) => date),
    left_today,
  }
}

// Gives each of the days these hours, or marks them as away if there are none. It adds no hour that
// has begun.
export mutation set(
  user: User,
  edit db: State,
  edit tx: Tx,
  seen: Seen<List<DayHours>>,
  hours: List<Hour>,
) {
  // No time off is entered or ended, and a day of it that's marked as away has no hours to come
  // back.
  claim every seat: Seat { db.is_off_at(seat) == (old db).is_off_at(seat) }
  claim if succeeds {
    every day in seen.value { db.set_aside(user.id, day.date).is_empty() }
  }

  claim if succeeds {
    db.adds_no_late_hours(old db, tx.now) and db.keeps_promises(old db, tx.now)
  }

  access.check_on_team(user)
  dates = seen.value.map(day => day.date)
  if not hours.is_empty() and dates.first_where(date => db.is_off(user.id, date)) is some(day_off) {
    fail calls.invalid("You have time off on {date_in_words(day_off)}. Leave that day out.")
  }

  seen.check_unchanged(dates.map(date => DayHours { date, hours: db.day(date).hours_of(user.id) }))

  clock = db.clock(tx.now)
  today = clock.today
  in_order = rota.every_hour().filter(hour => hours.has(hour))
  for done, date in dates {
    invariant every at in 0..done { db.set_aside(user.id, dates[at]).is_empty() }
    invariant db.edits_follow_hosts(old db) and db.has_same_seating(old db)
    invariant db.adds_no_late_hours(old db, tx.now)
    invariant every seat: Seat { db.is_off_at(seat) == (old db).is_off_at(seat) }
    invariant every seat: Seat {
      if db.is_off_at(seat) and db.works_at(seat) { (old db).works_at(seat) }
    }

    if date < today { fail calls.invalid("{date_in_words(date)} has passed.") }
    if date > last_date(today) {
      fail calls.invalid("You can enter hours up to a year ahead.")
    }

    if db.is_off(user.id, date) {
      // Any hours that it still has are those of calls that have begun, which have to stay.
      db.drop_set_aside(user.id, date)
    } else {
      in_time = those_in_time(clock, date, in_order, old_hours: db.day(date).hours_of(user.id))
      if in_time.is_empty() and not in_order.is_empty() {
        day = date_in_words(date)
        fail calls.invalid("None of those hours is still to come on {day}. Leave that day out.")
      }

      set_day(edit db, user.id, date, in_time)
    }
  }
}

// The chosen hours that can still be entered: those that the host already has, and those that
// haven't begun. Any others would give them their share of a day that they were away. So would an
// hour that the clocks skip, if it were all that they had, and the result is then empty.
pub fn those_in_time(
  clock: TeamClock,
  date: Date,
  chosen: [Hour],
  old_hours: [Hour],
) -> List<Hour> {
  claim every hour in result {
    old_hours.has(hour) or not clock.has_begun(Slot { date, hour })
  }

  can_be_worked = chosen.any(hour => old_hours.has(hour) or clock.is_to_come(Slot { date, hour }))
  if not can_be_worked { return [] }
  chosen.filter(hour => old_hours.has(hour) or not clock.has_begun(Slot { date, hour }))
}

pub fn last_date(today: Date) -> Date { today.plus_months(12) else today }

// Takes away the hours of a host's shift that have no call. Once they've given up their calls to
// come, that leaves only the hours of today's that have begun.
pub fn trim_to_calls(edit db: State, host_id: Str, date: Date, shift: Shift) {
  set_day(edit db, host_id, date, shift.hours.filter(hour => shift.calls.has(hour)))
}

pub fn set_day(edit db: State, host_id: Str, date: Date, hours: [Hour]) {
  spec entered = (old db).day(date).shifts
  claim db.edits_follow_hosts(old db)
  claim db.differs_only_in_days(old db) and db.has_same_seating(old db)

  // The host works just these hours that day, and no other hours change.
  claim if succeeds {
    every seat: Seat {
      db.works_at(seat)
        == if seat.host_id == host_id and seat.slot.date == date {
          hours.has(seat.slot.hour)
        } else {
          (old db).works_at(seat)
        }
    }
  }

  // A day lists its hosts in the order in which they entered their hours, which settles a tie.
  claim if succeeds and hours.is_empty() {
    identical(
      db.day(date).shifts.entry_list(),
      entered.entry_list().filter(entry => entry.key != host_id),
    )
  }

  claim if succeeds and not hours.is_empty() {
    db.day(date).shifts.keys()
      == entered.keys() + if entered.has(host_id) { [] } else { [Text(host_id)] }
  }

  var day = db.day(date)
  if day.shifts.get(host_id)?.call_outside(hours) is some(hour) {
    when: Text = "{hour}:00 on {date_in_words(date)}"
    fail calls.invalid("You have a call at {when}. Keep that hour, or hand the call over first.")
  }

  host = db.host(host_id)
  if hours.is_empty() {
    day.shifts.retain((id, _) => id != host_id)
  } else if edit day.shifts.get(host_id) is some(shift) {
    shift.set_hours(hours)
  } else {
    day.shifts[host_id] = Shift(hours, host.weight, host.daily_limit)
  }

  db.days.put(date, day)
}
