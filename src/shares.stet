// How calls are shared. Each day's calls are divided by weight among the hosts who work that day,
// and a host's target is the sum of their parts.
import ./fairness { calls_taken, can_take, due_on, is_first_in_line, owed, weight_on }
import ./rota { Day, Hour, Weight }

// A target is counted in whole parts of a call, so that equal targets compare as equal. This
// divides by each number up to 16, and by 100, so the usual weights leave nothing to round.
pub const parts_per_call = 72_072_000

// One host's figures over some days. `target` is in parts of a call.
pub data Standing { days_worked: Int, calls: Int, target: Int }

pub fn standing(days: [Day], host_id: Str) -> Standing {
  claim result.target == days.sum(day => due_on(day, host_id))
  claim result.calls == days.sum(day => calls_taken(day, host_id))

  Standing {
    days_worked: days.count(day => day.shifts.has(host_id)),
    calls: days.sum(day => calls_on(day, host_id)),
    target: days.sum(day => target_on(day, host_id)),
  }
}

// How many parts of a call the host is below their share. It's negative if they're above it.
pub fn Standing.shortfall(self) -> Int { @target - @calls * parts_per_call }

fn calls_on(day: Day, host_id: Str) -> Int { day.shifts.get(host_id)?.calls.size else 0 }

fn target_on(day: Day, host_id: Str) -> Int {
  claim result == due_on(day, host_id)

  shift = day.shifts.get(host_id) else return 0
  total_weight = day.shifts.map((_, other) => Int(other.weight)).sum()
  day.call_count() * parts_per_call * shift.weight / total_weight
}

// Chooses who takes a call at this hour of `day`, going by their standing over `all_days`. A host
// who is handing the call over is `excused`.
pub fn choose_host(all_days: [Day], day: Day, hour: Hour, excused: Str? = none) -> Text? {
  // Only a free host is chosen, and a call is turned away only if there's none.
  claim if result is some(id) {
    excused != id and day.shifts.get(id) is some(shift) and shift.is_free(hour)
  }

  claim if result is none {
    every id, shift in day.shifts { excused == id or not shift.is_free(hour) }
  }

  // No free host is further below their share, and ties go as NOTES.md says.
  claim if result is some(chosen) { is_first_in_line(all_days, day, hour, excused, chosen) }

  ids = day.shifts.keys()
  var leader: Candidate? = none
  for done, id in ids {
    invariant if leader is some(best) {
      best.shortfall == owed(all_days, best.id)
        and best.weight == weight_on(day, best.id)
        and ids[..done].has(best.id)
        and excused != best.id
        and can_take(day, hour, best.id)
    }

    invariant every place in 0..done {
      if excused != ids[place] and can_take(day, hour, ids[place]) {
        leader is some(best)
          and owed(all_days, ids[place]) <= best.shortfall
          and if owed(all_days, ids[place]) == best.shortfall and ids[place] != best.id {
            weight_on(day, ids[place]) < best.weight
              or (weight_on(day, ids[place]) == best.weight and ids[..place].has(best.id))
          }
      }
    }

    shift = day.shifts.get(id) else panic("it's one of the keys")
    if excused == id or not shift.is_free(hour) { continue }
    candidate = Candidate {
      id,
      shortfall: standing(all_days, id).shortfall(),
      weight: shift.weight,
    }

    if leader is some(best) and not candidate.goes_before(best) { continue }
    leader = candidate
  }

  leader?.id
}

data Candidate { id: Text, shortfall: Int, weight: Weight }

fn Candidate.goes_before(self, other: Candidate) -> Bool {
  @shortfall > other.shortfall or (@shortfall == other.shortfall and @weight > other.weight)
}

// A day away leaves a host's standing as it was, wherever it falls and however busy it is.
pub proof fn days_away_change_nothing(
  earlier: [Day],
  away: Day,
  later: [Day],
  with_it: [Day],
  without_it: [Day],
  host_id: Str,
) {
  require not away.shifts.has(host_id)
  require identical(with_it, earlier + [away] + later) and identical(without_it, earlier + later)
  claim standing(with_it, host_id) == standing(without_it, host_id)
}
