// How calls are shared. Each day's calls are divided by weight among the hosts who work that day,
// and a host's target is the sum of their parts.
import ./fairness { calls_taken, can_take, due_on, is_first_in_line, owed, owed_on, weight_on }
import ./rota { Day, Hour, Weight }

// A target is counted in whole parts of a call, so that equal targets compare as equal. This
// divides by each number up to 16, and by 100, so the usual weights leave nothing to round.
pub const parts_per_call = 72_072_000

// One host's figures over some days. `target` is in parts of a call.
pub data Standing { days_worked: Int, calls: Int, target: Int }

pub fn standing(days: [Day], host_id: Str) -> Standing {
  claim result.target == days.sum(day => due_on(day, host_id))
  claim result.calls == days.sum(day => calls_taken(day, host_id))

  Standing {
    days_worked: days.count(day => day.shifts.has(host_id)),
    calls: days.sum(day => calls_on(day, host_id)),
    target: days.sum(day => target_on(day, host_id)),
  }
}

// How many parts of a call the host is below their share. It's negative if they're above it.
pub fn Standing.shortfall(self) -> Int { @target - @calls * parts_per_call }

fn calls_on(day: Day, host_id: Str) -> Int { day.shifts.get(host_id)?.calls.size else 0 }

fn target_on(day: Day, host_id: Str) -> Int {
  claim result == due_on(day, host_id)

  shift = day.shifts.get(host_id) else return 0
  day.call_count() * parts_per_call * shift.weight / total_weight(day)
}

fn total_weight(day: Day) -> Int { day.shifts.map((_, shift) => Int(shift.weight)).sum() }

// Every host's shortfall over some days. It isn't saved, but a change that gives out many calls
// keeps one up to date, and so goes through the days only once.
pub type Ledger { shortfalls: Map<Text, Int> = Map() }

pub fn Ledger.shortfall(self, host_id: Str) -> Int { @shortfalls.get(host_id) else 0 }

pub spec fn Ledger.is_of(self, days: [Day]) -> Bool {
  every id: Text { @shortfall(id) == owed(days, id) }
}

pub fn Ledger.new(days: [Day]) -> Ledger {
  claim result.is_of(days)

  var ledger = Ledger {}
  for done, day in days {
    invariant ledger.is_of(days[..done])

    ledger.add(day, 1)
  }

  ledger
}

pub fn Ledger.replace_day(edit self, was: Day, now: Day) {
  claim every id: Text {
    @shortfall(id) == old @shortfall(id) - owed_on(was, id) + owed_on(now, id)
  }

  @add(was, -1)
  @add(now, 1)
}

fn Ledger.add(edit self, day: Day, sign: Int) {
  proved require sign == 1 or sign == -1
  claim every id: Text {
    @shortfall(id) == old @shortfall(id) + sign * owed_on(day, id)
  }

  (parts, day_weight) = (day.call_count() * parts_per_call, total_weight(day))
  for host_id, shift in day.shifts {
    invariant every id: Text {
      @shortfall(id) == old @shortfall(id) + if _rest.has(id) { 0 } else { sign * owed_on(day, id) }
    }

    shortfall = parts * shift.weight / day_weight - shift.calls.size * parts_per_call
    prove shortfall == owed_on(day, host_id)
    @shortfalls.get_or_insert(host_id, 0) += sign * shortfall
  }
}

// Chooses who takes a call at this hour of `day`, going by the ledger. A host who is handing the
// call over is `excused`.
pub fn choose_host(ledger: Ledger, day: Day, hour: Hour, excused: Str? = none) -> Text? {
  // Only a free host is chosen, and a call is turned away only if there's none.
  claim if result is some(id) {
    excused != id and day.shifts.get(id) is some(shift) and shift.is_free(hour)
  }

  claim if result is none {
    every id, shift in day.shifts { excused == id or not shift.is_free(hour) }
  }

  // No free host is further below their share, and ties go as NOTES.md says.
  claim every all_days: List<Day> {
    if ledger.is_of(all_days) and result is some(chosen) {
      is_first_in_line(all_days, day, hour, excused, chosen)
    }
  }

  ids = day.shifts.keys()
  var leader: Candidate? = none
  for done, id in ids {
    invariant if leader is some(best) {
      best.shortfall == ledger.shortfall(best.id)
        and best.weight == weight_on(day, best.id)
        and ids[..done].has(best.id)
        and excused != best.id
        and can_take(day, hour, best.id)
    }

    invariant every place in 0..done {
      if excused != ids[place] and can_take(day, hour, ids[place]) {
        leader is some(best)
          and ledger.shortfall(ids[place]) <= best.shortfall
          and if ledger.shortfall(ids[place]) == best.shortfall and ids[place] != best.id {
            weight_on(day, ids[place]) < best.weight
              or (weight_on(day, ids[place]) == best.weight and ids[..place].has(best.id))
          }
      }
    }

    shift = day.shifts.get(id) else panic("it's one of the keys")
    if excused == id or not shift.is_free(hour) { continue }
    candidate = Candidate { id, shortfall: ledger.shortfall(id), weight: shift.weight }

    if leader is some(best) and not candidate.goes_before(best) { continue }
    leader = candidate
  }

  leader?.id
}

data Candidate { id: Text, shortfall: Int, weight: Weight }

fn Candidate.goes_before(self, other: Candidate) -> Bool {
  @shortfall > other.shortfall or (@shortfall == other.shortfall and @weight > other.weight)
}

// A day away leaves a host's standing as it was, wherever it falls and however busy it is.
pub proof fn days_away_change_nothing(
  earlier: [Day],
  away: Day,
  later: [Day],
  with_it: [Day],
  without_it: [Day],
  host_id: Str,
) {
  require not away.shifts.has(host_id)
  require identical(with_it, earlier + [away] + later) and identical(without_it, earlier + later)
  claim standing(with_it, host_id) == standing(without_it, host_id)
}
