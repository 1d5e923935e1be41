// What the server saves. Rows are held in memory, and each change that passes rules.stet is synced
// to a log on disk before the reply is sent.
part promises
part rules

import time { Date }
import server/members
import server/private_rows { Private }
import server/saved_state
import server/store
import ../share/ranges { DailyLimit, Hour, Weight }
import ./allowance { Tally }
import ./fairness { calls_taken, due_on }
import ./roles
import ./roles { Role }
import ./rota { Day, Shift }
import ./team_clock { Slot, TeamClock }

// A form shows the message that follows each `where`.
pub type UserName = Text
  where not it.is_blank() and it.char_count() <= 100, "Enter a name of up to 100 characters."

pub type MeetingLink = Text
  where it.is_empty()
      or (it.starts_with("https://") and it.size <= 2_000 and it.bytes.all(byte => byte > ' ')),
    "Enter a link that begins with https://, or leave this blank."

pub data Host { weight: Weight = 1, daily_limit: DailyLimit = 4, meeting_link: MeetingLink = "" }

pub type TeamName = Text
  where not it.is_blank() and it.char_count() <= 40, "Enter a name of up to 40 characters."

pub type NoticeHours = Int where 0 <= it <= 720, "Choose from 0 to 720 hours."

pub type CallCap = Int
  where 1 <= it <= 100, "Choose a whole number from 1 to 100, or leave this blank."

pub data Settings {
  name: TeamName = "Our team",
  time_zone: Text = "UTC",
  notice_hours: NoticeHours = 0,
  call_cap: CallCap? = none,  // on each customer's upcoming calls
}

pub type Topic = Text where it.char_count() <= 500, "Keep this to 500 characters."

// `start` is the instant at which `slot` begins. A saved call's owner is its customer.
pub data Call {
  host_id: Text,
  slot: Slot,
  start: Moment,
  topic: Topic,
  customer_email: Text,
  is_canceled: Bool = false,
  customer_canceled_at: Moment? = none,  // none if it's booked, or if anyone else canceled it
}

pub data CallIndexes {
  person: store.Index<(Text, Moment)>,    // by customer and start, and by host and start
  customer: store.Index<(Text, Moment)>,  // by customer and start
  start: store.Index<Moment>,
  booked: store.Index<(Moment, Text)>,  // by start and customer, unless it's canceled
  held: store.Index<Text>,              // by customer, unless it's canceled
}

pub CallIndexes is store.Indexes<Text, Private<Call>> {
  fn add_keys(edit self, _id: Text, stored: Private<Call>) {
    call = stored.read_for_index(@person)
    @start.add(call.start)
    @customer.add((stored.owner, call.start))
    @person.add((stored.owner, call.start))
    @person.add((call.host_id, call.start))
    if not call.is_canceled { @held.add(stored.owner) }

    // No customer has two calls in the same hour.
    if not call.is_canceled { @booked.add_unique((call.start, stored.owner)) }
  }
}

// One day of a host's time off. The days that were entered together have the same `first`.
pub data DayOff { first: Date, set_aside: List<Hour> }

pub type State {
  pub settings: Settings = Settings {},

  // By user id. Show these to others, and not email addresses.
  pub names: store.Table<Text, UserName> = store.Table(),
  pub hosts: store.Table<Text, Host> = store.Table(),  // by user id
  pub days: store.Table<Date, Day> = store.Table(),
  pub calls: store.Table<Text, Private<Call>, store.InMemory, CallIndexes> = store.Table(),
  pub tallies: store.Table<Text, Tally> = store.Table(),            // by customer id
  pub days_off: store.Table<(Text, Date), DayOff> = store.Table(),  // by host id and date
}

// A host has no row until one of the defaults is changed.
pub fn State.host(self, id: Str) -> Host { @hosts.get(id) else Host {} }

pub fn State.day(self, date: Date) -> Day { @days.get(date) else Day {} }

// This takes longer with each year that's saved, so a change shouldn't do it twice.
pub fn State.all_days(self) -> List<Day> { @days.all().values() }

// This filters the keys, since a proof can't tell which dates a walk's `from` leaves out.
pub fn State.dates_from(self, first: Date) -> List<Date> {
  claim every date: Date {
    result.has(date) == (date >= first and @days.row(date) is not none)
  }

  @days.all().keys().filter(date => date >= first)
}

pub fn State.shifts_from(self, host_id: Str, first: Date) -> List<(Date, Shift)> {
  claim every (date, shift) in result { identical(@shift_on(date, host_id), some(shift)) }
  claim every date: Date {
    if date >= first and @shift_on(date, host_id) is not none {
      any (listed, _) in result { listed == date }
    }
  }

  dates = @dates_from(first)
  var shifts = List<(Date, Shift)>()
  for done, date in dates {
    invariant every at in 0..done {
      @shift_on(dates[at], host_id) is none or any (listed, _) in shifts { listed == dates[at] }
    }

    if @day(date).shifts.get(host_id) is some(shift) { shifts.push((date, shift)) }
  }

  shifts
}

// Whether anyone works on `first` or later, and before `end`.
pub fn State.has_shifts_between(self, first: Date, end: Date) -> Bool {
  claim every date: Date {
    every host_id: Text {
      if first <= date < end and @shift_on(date, host_id) is not none { result }
    }
  }

  @dates_from(first).any(date => date < end and not @day(date).shifts.is_empty())
}

pub fn State.put_shift(edit self, date: Date, host_id: Str, take shift: Shift) {
  claim @differs_only_in_days(old self) and @owes_the_same_but_for(old self, date)
  claim identical(@shift_on(date, host_id), some(shift))
  claim every other_date: Date {
    every other_id: Text {
      (other_date == date and other_id == host_id)
        or identical(@shift_on(other_date, other_id), (old self).shift_on(other_date, other_id))
    }
  }

  claim if (old self).shift_on(date, host_id) is not none {
    every any_date: Date {
      @day(any_date).shifts.keys() == (old self).day(any_date).shifts.keys()
    }
  }

  var day = @day(date)
  day.shifts[host_id] = shift
  @days.put(date, day)
  proof changing_one_day(old self, self, date)
}

// Saves a host's row, and copies its weight and limit to their shifts from `today` on.
pub fn State.put_host(edit self, id: Str, host: Host, today: Date) {
  claim identical(self, State { ..old self, hosts: @hosts, days: @days })
  claim identical(@hosts.row(id), some(host)) and @hosts.differs_only_at(old @hosts, id)
  claim @has_same_seating(old self) and @adds_no_hours(old self)
  claim if (old self).follows_hosts_from(today) { @follows_hosts_from(today) }

  @hosts.put(id, host)
  spec with_host = self
  shifts = @shifts_from(id, today)
  for done, (date, saved) in shifts {
    // The loop moves no call, and the shifts that it has passed are up to date.
    invariant @differs_only_in_days(with_host) and @has_same_seating(with_host)
    invariant @edits_follow_hosts(with_host) and @adds_no_hours(with_host)
    invariant every (listed, _) in shifts { @shift_on(listed, id) is not none }
    invariant every at in 0..done {
      @shift_on(shifts[at].0, id) is some(copied) and is_up_to_date(copied, host)
    }

    limit = max(host.daily_limit, saved.calls.size)
    if saved.weight == host.weight and saved.limit == limit { continue }
    var shift = saved
    shift.set_weight(host.weight)
    shift.set_limit(limit)
    @put_shift(date, id, shift)
  }
}

pub fn State.is_off(self, host_id: Str, date: Date) -> Bool { @days_off.has((host_id, date)) }

pub fn State.set_aside(self, host_id: Str, date: Date) -> List<Hour> {
  @days_off.get((host_id, date))?.set_aside else []
}

// The day stays time off, but has no hours to come back.
pub fn State.drop_set_aside(edit self, host_id: Str, date: Date) {
  day_off = @days_off.get((host_id, date)) else return
  @days_off.put((host_id, date), DayOff { ..day_off, set_aside: [] })
}

// Earlier days stay time off. They lose their hours too, since a change of time zone can bring one
// of them back.
pub fn State.drop_time_off(edit self, host_id: Str, today: Date) {
  claim identical(self, State { ..old self, days_off: @days_off })
  claim every key: (Text, Date) {
    if @days_off.row(key) is not none { (old self).days_off.row(key) is not none }
  }

  for ((_, date), day_off) in @days_off.all().under(host_id).to_list() {
    if date >= today {
      @days_off.remove((host_id, date))
    } else if not day_off.set_aside.is_empty() {
      @drop_set_aside(host_id, date)
    }
  }
}

pub fn State.clock(self, now: Moment) -> TeamClock { TeamClock(@settings.time_zone, now) }

pub State is store.Tables

pub const database = saved_state.Database<State>.new()

// Users sign in with an email address that they've shown is theirs. Their session is in a cookie.
pub const store_options: saved_state.Options = saved_state.Options {
  members: members.Options {
    token_transport: :cookie,
    names: :confirmed_emails,
    // This lets a manager who leaves be removed by another.
    top_role: Role.manager.rank(),
  },
}
