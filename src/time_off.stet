// Taking a host out of the calendar for some days, and covering the calls that they had.
import calls
import time { Date }
import server/backend { Now, User }
import server/members { Member }
import ./access { Opened }
import ./account { name_of }
import ./diary
import ./hours
import ./roles
import ./rota
import ./shares { Ledger }
import ./state { database, State }
import ./team_clock { date_in_words }

// Both days are included, and are on the team's clock.
pub data TimeOff { host_id: Text, first: Date, last: Date }

// ## The preview

pub data AffectedCall { key id: Text, start: Moment, customer: Text, will_be_canceled: Bool }

// The calls are soonest first.
pub data Preview { time_off: TimeOff, host: Text, calls: List<AffectedCall> }

// This hands the calls over in a copy of the data, since each one affects who can take the next.
export query preview(user: User, now: Now, wanted: TimeOff) -> Preview {
  db = database.state()
  check_may_enter(db, user, database.members().get(wanted.host_id), now, wanted)

  var trial = copy db.value, ledger = Ledger(db.all_days()), affected = List<AffectedCall>()
  for opened in calls_during(db, user, now, wanted) {
    date = opened.call.slot.date
    day = trial.day(date)

    // allow(lost-edit): A preview saves nothing.
    new_host = diary.reassign(edit trial, ledger, opened)
    ledger.replace_day(day, trial.day(date))
    affected.push(AffectedCall {
      id: opened.id,
      start: opened.call.start,
      customer: name_of(db, opened.customer_id),
      will_be_canceled: new_host is none,
    })
  }

  Preview { time_off: wanted, host: name_of(db, wanted.host_id), calls: affected }
}

fn check_may_enter(db: State, user: User, host: Member?, now: Moment, wanted: TimeOff) {
  TimeOff { host_id, first, last } = wanted
  access.check_time_off(user, host_id)
  if not (host is some(member) and is_on_team(member)) {
    fail calls.invalid("That person isn't on the team.", field: "host_id")
  }

  today = db.clock(now).today
  too_far = "You can enter time off up to a year ahead."
  if first < today {
    fail calls.invalid("{date_in_words(first)} has passed.", field: "first")
  }

  if first > hours.last_date(today) { fail calls.invalid(too_far, field: "first") }
  if last < first {
    fail calls.invalid("The last day can't be before the first.", field: "last")
  }

  if last > hours.last_date(today) { fail calls.invalid(too_far, field: "last") }
}

fn is_on_team(member: Member) -> Bool { roles.is_on_team(member.role) and not member.disabled }

// The host's booked calls on those days that haven't begun, soonest first.
fn calls_during(db: State, user: User, now: Moment, time_off: TimeOff) -> List<Opened> {
  var ids = List<Text>()
  for date in time_off.first.through(time_off.last) {
    shift = db.day(date).shifts.get(time_off.host_id) else continue
    ids.extend(rota.every_hour().filter_map(hour => shift.calls.get(hour)))
  }

  access.open_all(db, user, ids, max_canceled: 0).filter(opened => opened.call.start > now)
}
