// Who should get a call, in words that claims can use. This is written from the brief and NOTES.md,
// and calls none of the code that it judges.
import ./rota { Day, Hour }
import ./shares { parts_per_call }

pub spec fn weight_on(day: Day, host_id: Text) -> Int { day.shifts.get(host_id)?.weight else 0 }

pub spec fn calls_taken(day: Day, host_id: Text) -> Int {
  day.shifts.get(host_id)?.calls.size else 0
}

pub spec fn all_calls(day: Day) -> Int { day.shifts.values().sum(shift => Int(shift.calls.size)) }

pub spec fn all_weight(day: Day) -> Int { day.shifts.values().sum(shift => Int(shift.weight)) }

pub spec fn is_booked_at(day: Day, hour: Hour) -> Bool {
  day.shifts.values().any(shift => shift.calls.has(hour))
}

// How many of the day's calls the host could have taken. A shift's limit is never below its calls.
pub spec fn room_on(day: Day, host_id: Text) -> Int {
  shift = day.shifts.get(host_id) else return 0
  hours =
    range_list(0, 24).count(hour => shift.hours.has(Hour(hour)) and is_booked_at(day, Hour(hour)))
  min(Int(shift.limit), hours)
}

// The host's part of a day's calls, by weight, rounded down to a whole part.
pub spec fn due_on(day: Day, host_id: Text) -> Int {
  if not day.shifts.has(host_id) { return 0 }
  all_calls(day) * parts_per_call * weight_on(day, host_id) / all_weight(day)
}

// How far the host is below their share, in parts of a call.
pub spec fn owed(days: [Day], host_id: Text) -> Int {
  days.sum(day => due_on(day, host_id))
    - days.sum(day => calls_taken(day, host_id)) * parts_per_call
}

pub spec fn owed_on(day: Day, host_id: Text) -> Int {
  due_on(day, host_id) - calls_taken(day, host_id) * parts_per_call
}

pub spec fn can_take(day: Day, hour: Hour, host_id: Text) -> Bool {
  day.shifts.get(host_id) is some(shift)
    and shift.hours.has(hour)
    and shift.calls.get(hour) is none
    and shift.calls.size < shift.limit
}

// Whether `host_id` should get a call at this hour of `day`. A day's shifts are in the order in
// which they were entered.
pub spec fn is_first_in_line(
  days: [Day],
  day: Day,
  hour: Hour,
  excused: Str?,
  host_id: Text,
) -> Bool {
  opaque

  ids = day.shifts.keys()
  excused != host_id and can_take(day, hour, host_id) and every place, rival in ids {
    if rival != host_id and excused != rival and can_take(day, hour, rival) {
      if owed(days, host_id) != owed(days, rival) {
        owed(days, host_id) > owed(days, rival)
      } else if weight_on(day, host_id) != weight_on(day, rival) {
        weight_on(day, host_id) > weight_on(day, rival)
      } else {
        ids[..place].has(host_id)
      }
    }
  }
}

// ## What would be unfair

pub proof fn nobody_is_due_more_than_a_days_calls(day: Day, host_id: Text) {
  claim 0 <= due_on(day, host_id) <= all_calls(day) * parts_per_call
}

// Such a target could never be met, so their colleagues would end further above theirs each day.
pub proof fn nobody_is_due_more_than_their_room(day: Day, host_id: Text) {
  claim due_on(day, host_id) <= room_on(day, host_id) * parts_per_call
}

pub proof fn a_host_at_their_limit_is_owed_nothing(day: Day, host_id: Text) {
  require day.shifts.get(host_id) is some(shift) and shift.calls.size == shift.limit
  claim owed_on(day, host_id) <= 0
}

pub proof fn a_greater_weight_is_never_due_less(day: Day, first: Text, second: Text) {
  require weight_on(day, first) >= weight_on(day, second)
  claim due_on(day, first) >= due_on(day, second)
}

pub proof fn working_alone_leaves_nothing_owed(day: Day, host_id: Text) {
  require day.shifts.size == 1 and day.shifts.has(host_id)
  claim due_on(day, host_id) == calls_taken(day, host_id) * parts_per_call
}

// The parts add up to the day's calls, less under one part for each host that's lost to rounding.
pub proof fn a_days_calls_are_all_shared_out(day: Day) {
  require not day.shifts.is_empty()

  spec shared_out = day.shifts.keys().sum(id => due_on(day, id))
  claim 0 <= all_calls(day) * parts_per_call - shared_out < day.shifts.size

  rounding_loses_little(day, day.shifts.keys())
  prove day.shifts.keys().sum(id => weight_on(day, id)) == all_weight(day)
}

proof fn rounding_loses_little(day: Day, ids: [Text]) {
  require all_weight(day) > 0

  spec exact = all_calls(day) * parts_per_call * ids.sum(id => weight_on(day, id))
  claim 0
    <= exact - ids.sum(id => due_on(day, id)) * all_weight(day)
    <= ids.size * (all_weight(day) - 1)

  if ids.size > 0 { rounding_loses_little(day, ids[1..]) }
}

// The rule leaves no choice, so a claim that a host is first in line says which host it is.
pub proof fn only_one_is_first_in_line(
  days: [Day],
  day: Day,
  hour: Hour,
  excused: Str?,
  first: Text,
  second: Text,
) {
  require is_first_in_line(days, day, hour, excused, first)
  require is_first_in_line(days, day, hour, excused, second)
  claim first == second
}
