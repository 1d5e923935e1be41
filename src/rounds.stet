// Lemmas about dividing a day's calls round by round, as `due_among` does.
part of fairness

// The calls that are divided in the round in which nobody is over, and the weight that shares them.
pub spec fn last_round(day: Day, calls: Int, ids: [Text]) -> (Int, Int) {
  decreases ids.size

  over = those_over(day, calls, ids)
  if over.is_empty() { return (calls, weight_of(day, ids)) }
  last_round(day, calls - room_of(day, over), the_others(day, calls, ids))
}

// A host's part at the last round's rate, or their room if that's less.
spec fn part_at(day: Day, calls: Int, weight: Int, host_id: Text) -> Int {
  min(
    calls * parts_per_call * weight_on(day, host_id) / weight,
    room_on(day, host_id) * parts_per_call,
  )
}

// These hosts work that day, and have room for the calls between them.
spec fn fit(day: Day, calls: Int, ids: [Text]) -> Bool {
  ids.size > 0 and 0 <= calls <= room_of(day, ids) and every id in ids { day.shifts.has(id) }
}

proof fn a_days_calls_fit(day: Day) {
  require not day.shifts.is_empty()
  claim fit(day, all_calls(day), day.shifts.keys())

  spec ids = day.shifts.keys()
  prove every id in ids { calls_taken(day, id) <= room_on(day, id) } by {
    room_covers_a_hosts_own_calls(day, id)
  }

  sum_le(ids, id => calls_taken(day, id), id => room_on(day, id))
  prove ids.sum(id => calls_taken(day, id)) == all_calls(day)
}

proof fn all_over(day: Day, calls: Int, weight: Int, ids: [Text]) {
  require every id in ids { calls * weight_on(day, id) > room_on(day, id) * weight }
  claim calls * weight_of(day, ids) >= room_of(day, ids) * weight + ids.size

  if ids.size > 0 { all_over(day, calls, weight, ids[1..]) }
}

// Those who are over take less than their part, so the others' rate rises, and someone is left.
proof fn one_round(day: Day, calls: Int, ids: [Text]) {
  require fit(day, calls, ids)

  spec over = those_over(day, calls, ids)
  spec others = the_others(day, calls, ids)
  spec rest = calls - room_of(day, over)
  claim weight_of(day, ids) > 0 and weight_of(day, others) > 0 and rest <= calls
  claim rest * weight_of(day, ids) >= calls * weight_of(day, others)
  claim fit(day, rest, others)

  filter_sum(ids, id => is_over(day, calls, ids, id), id => weight_on(day, id))
  filter_sum(ids, id => is_over(day, calls, ids, id), id => room_on(day, id))
  all_over(day, calls, weight_of(day, ids), over)
  prove every id in ids { weight_on(day, id) >= 1 }
  prove weight_of(day, ids) > 0
  prove weight_of(day, others) == weight_of(day, ids) - weight_of(day, over)
  prove room_of(day, others) == room_of(day, ids) - room_of(day, over)
  prove others.size > 0
  sum_le(others, _ => 1, id => weight_on(day, id))
}

proof fn rates_compare(a: Int, a_weight: Int, b: Int, b_weight: Int, c: Int, c_weight: Int) {
  require a_weight > 0 and b_weight > 0 and c_weight > 0
  require a * b_weight <= b * a_weight and b * c_weight <= c * b_weight
  claim a * c_weight <= c * a_weight
}

proof fn last_rate_is_highest(day: Day, calls: Int, ids: [Text], host_id: Text) {
  require fit(day, calls, ids)
  decreases ids.size

  spec last = last_round(day, calls, ids)
  claim 0 <= last.0 <= calls and last.1 > 0
  claim calls * last.1 <= last.0 * weight_of(day, ids)
  claim if ids.has(host_id) {
    due_among(day, calls, ids, host_id) == part_at(day, last.0, last.1, host_id)
  }

  spec over = those_over(day, calls, ids)
  spec others = the_others(day, calls, ids)
  spec rest = calls - room_of(day, over)
  one_round(day, calls, ids)
  if not over.is_empty() {
    last_rate_is_highest(day, rest, others, host_id)
    rates_compare(calls, weight_of(day, ids), rest, weight_of(day, others), last.0, last.1)
    if ids.has(host_id) and is_over(day, calls, ids, host_id) {
      rates_compare(
        room_on(day, host_id),
        weight_on(day, host_id),
        calls,
        weight_of(day, ids),
        last.0,
        last.1,
      )
    }
  }
}

// So the code needn't remember who was over in which round.
pub proof fn one_rate_gives_every_part(day: Day) {
  spec last = last_round(day, all_calls(day), day.shifts.keys())
  claim if not day.shifts.is_empty() { 0 <= last.0 <= all_calls(day) and last.1 > 0 }
  claim every id in day.shifts.keys() { due_on(day, id) == part_at(day, last.0, last.1, id) }

  if not day.shifts.is_empty() {
    a_days_calls_fit(day)
    last_rate_is_highest(day, all_calls(day), day.shifts.keys(), "")
    prove every id in day.shifts.keys() { due_on(day, id) == part_at(day, last.0, last.1, id) } by {
      last_rate_is_highest(day, all_calls(day), day.shifts.keys(), id)
    }
  }
}

proof fn every_round_adds_up(day: Day, calls: Int, ids: [Text]) {
  require fit(day, calls, ids)
  decreases ids.size
  claim 0 <= calls * parts_per_call - ids.sum(id => due_among(day, calls, ids, id)) < ids.size

  spec over = those_over(day, calls, ids)
  spec others = the_others(day, calls, ids)
  spec rest = calls - room_of(day, over)
  spec weight = weight_of(day, ids)
  one_round(day, calls, ids)
  if over.is_empty() {
    rounding_loses_little(day, calls * parts_per_call, weight, ids)
    sum_same(
      ids,
      id => due_among(day, calls, ids, id),
      id => calls * parts_per_call * weight_on(day, id) / weight,
    )
  } else {
    every_round_adds_up(day, rest, others)
    filter_sum(ids, id => is_over(day, calls, ids, id), id => due_among(day, calls, ids, id))
    sum_scaled(over, parts_per_call, id => room_on(day, id), id => due_among(day, calls, ids, id))
    sum_same(others, id => due_among(day, calls, ids, id), id => due_among(day, rest, others, id))
  }
}

proof fn rounding_loses_little(day: Day, parts: Int, weight: Int, ids: [Text]) {
  require parts >= 0 and weight > 0

  spec rounded = ids.sum(id => parts * weight_on(day, id) / weight)
  claim 0 <= parts * weight_of(day, ids) - rounded * weight <= ids.size * (weight - 1)

  if ids.size > 0 { rounding_loses_little(day, parts, weight, ids[1..]) }
}
