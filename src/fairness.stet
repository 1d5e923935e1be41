// Who should get a call, in words that claims can use. This is written from the brief and NOTES.md,
// and calls none of the code that it judges.
part rounds

import ../share/ranges { Hour }
import ./rota { Day, every_hour }
import ./shares { parts_per_call }

pub spec fn weight_on(day: Day, host_id: Text) -> Int { day.shifts.get(host_id)?.weight else 0 }

pub spec fn calls_taken(day: Day, host_id: Text) -> Int {
  day.shifts.get(host_id)?.calls.size else 0
}

pub spec fn all_calls(day: Day) -> Int { day.shifts.values().sum(shift => Int(shift.calls.size)) }

pub spec fn is_booked_at(day: Day, hour: Hour) -> Bool {
  day.shifts.values().any(shift => shift.calls.has(hour))
}

// How many of the day's calls the host could have taken. A shift's limit is never below its calls.
pub spec fn room_on(day: Day, host_id: Text) -> Int {
  shift = day.shifts.get(host_id) else return 0
  hours = every_hour().count(hour => shift.hours.has(hour) and is_booked_at(day, hour))
  min(Int(shift.limit), hours)
}

pub spec fn weight_of(day: Day, ids: [Text]) -> Int { ids.sum(id => weight_on(day, id)) }

pub spec fn room_of(day: Day, ids: [Text]) -> Int { ids.sum(id => room_on(day, id)) }

// Whether the host's part is more than their room, if `calls` are divided by weight among `ids`.
pub spec fn is_over(day: Day, calls: Int, ids: [Text], host_id: Text) -> Bool {
  calls * weight_on(day, host_id) > room_on(day, host_id) * weight_of(day, ids)
}

pub spec fn those_over(day: Day, calls: Int, ids: [Text]) -> List<Text> {
  ids.filter(id => is_over(day, calls, ids, id))
}

pub spec fn the_others(day: Day, calls: Int, ids: [Text]) -> List<Text> {
  ids.filter(id => not is_over(day, calls, ids, id))
}

// The host's part when `calls` are divided by weight among `ids`. Anyone who is over gets exactly
// their room, and the rest is divided among the others.
pub spec fn due_among(day: Day, calls: Int, ids: [Text], host_id: Text) -> Int {
  decreases ids.size

  if weight_of(day, ids) == 0 { return 0 }
  over = those_over(day, calls, ids)
  if over.is_empty() {
    return calls * parts_per_call * weight_on(day, host_id) / weight_of(day, ids)
  }

  if is_over(day, calls, ids, host_id) { return room_on(day, host_id) * parts_per_call }
  due_among(day, calls - room_of(day, over), the_others(day, calls, ids), host_id)
}

// The host's part of a day's calls, rounded down to a whole part.
pub spec fn due_on(day: Day, host_id: Text) -> Int {
  if not day.shifts.has(host_id) { return 0 }
  due_among(day, all_calls(day), day.shifts.keys(), host_id)
}

// How far the host is below their share, in parts of a call.
pub spec fn owed(days: [Day], host_id: Text) -> Int {
  days.sum(day => due_on(day, host_id))
    - days.sum(day => calls_taken(day, host_id)) * parts_per_call
}

pub spec fn owed_on(day: Day, host_id: Text) -> Int {
  due_on(day, host_id) - calls_taken(day, host_id) * parts_per_call
}

pub spec fn can_take(day: Day, hour: Hour, host_id: Text) -> Bool {
  day.shifts.get(host_id) is some(shift)
    and shift.hours.has(hour)
    and shift.calls.get(hour) is none
    and shift.calls.size < shift.limit
}

// Whether `host_id` should get a call at this hour of `day`. A day's shifts are in the order in
// which they were entered.
pub spec fn is_first_in_line(
  days: [Day],
  day: Day,
  hour: Hour,
  excused: Str?,
  host_id: Text,
) -> Bool {
  opaque

  ids = day.shifts.keys()
  excused != host_id and can_take(day, hour, host_id) and every place, rival in ids {
    if rival != host_id and excused != rival and can_take(day, hour, rival) {
      if owed(days, host_id) != owed(days, rival) {
        owed(days, host_id) > owed(days, rival)
      } else if weight_on(day, host_id) != weight_on(day, rival) {
        weight_on(day, host_id) > weight_on(day, rival)
      } else {
        ids[..place].has(host_id)
      }
    }
  }
}

// ## What would be unfair

pub proof fn nobody_is_due_more_than_a_days_calls(day: Day, host_id: Text) {
  claim 0 <= due_on(day, host_id) <= all_calls(day) * parts_per_call

  if day.shifts.has(host_id) {
    one_rate_gives_every_part(day)
    prove every id in day.shifts.keys() { due_on(day, id) >= 0 }
    a_days_calls_are_all_shared_out(day)
  }
}

// Such a target could never be met, so their colleagues would end further above theirs each day.
pub proof fn nobody_is_due_more_than_their_room(day: Day, host_id: Text) {
  claim due_on(day, host_id) <= room_on(day, host_id) * parts_per_call

  one_rate_gives_every_part(day)
}

pub proof fn a_host_at_their_limit_is_owed_nothing(day: Day, host_id: Text) {
  require day.shifts.get(host_id) is some(shift) and shift.calls.size == shift.limit
  claim owed_on(day, host_id) <= 0

  one_rate_gives_every_part(day)
}

// So a host's own calls never count against a target that had no room for them.
pub proof fn room_covers_a_hosts_own_calls(day: Day, host_id: Text) {
  claim calls_taken(day, host_id) <= room_on(day, host_id)

  if day.shifts.get(host_id) is some(shift) {
    spec usable = every_hour().filter(hour => shift.hours.has(hour) and is_booked_at(day, hour))
    pigeonhole(shift.calls.keys(), hour => hour, usable)
  }
}

pub proof fn a_greater_weight_is_due_less_only_for_lack_of_room(
  day: Day,
  first: Text,
  second: Text,
) {
  require weight_on(day, first) >= weight_on(day, second)
  claim due_on(day, first) >= min(due_on(day, second), room_on(day, first) * parts_per_call)

  one_rate_gives_every_part(day)
}

pub proof fn working_alone_leaves_nothing_owed(day: Day, host_id: Text) {
  require day.shifts.size == 1 and day.shifts.has(host_id)
  claim due_on(day, host_id) == calls_taken(day, host_id) * parts_per_call

  a_days_calls_are_all_shared_out(day)
}

// The parts add up to the day's calls, less under one part for each host that's lost to rounding.
pub proof fn a_days_calls_are_all_shared_out(day: Day) {
  require not day.shifts.is_empty()

  spec shared_out = day.shifts.keys().sum(id => due_on(day, id))
  claim 0 <= all_calls(day) * parts_per_call - shared_out < day.shifts.size

  a_days_calls_fit(day)
  every_round_adds_up(day, all_calls(day), day.shifts.keys())
}

// The rule leaves no choice, so a claim that a host is first in line says which host it is.
pub proof fn only_one_is_first_in_line(
  days: [Day],
  day: Day,
  hour: Hour,
  excused: Str?,
  first: Text,
  second: Text,
) {
  require is_first_in_line(days, day, hour, excused, first)
  require is_first_in_line(days, day, hour, excused, second)
  claim first == second
}
