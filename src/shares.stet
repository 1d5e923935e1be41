// How calls are shared. Each day's calls are divided by weight among the hosts who work that day,
// but nobody's part is more than they had room for. A host's target is the sum of their parts.
import ../share/ranges { Hour, Weight }
import ./fairness {
  all_calls, calls_taken, can_take, due_on, is_first_in_line, last_round, owed, owed_on, weight_on,
}
import ./rota { Day, Shift }

// A target is counted in whole parts of a call, so that equal targets compare as equal. This
// divides by each number up to 16, and by 100, so the usual weights leave nothing to round.
pub const parts_per_call = 72_072_000

// One host's figures over some days. `target` is in parts of a call.
pub data Standing { days_worked: Int, calls: Int, target: Int }

pub fn standing(ledger: Ledger, days: [Day], host_id: Str) -> Standing {
  proved require ledger.is_of(days)
  claim result.target == days.sum(day => due_on(day, host_id))
  claim result.calls == days.sum(day => calls_taken(day, host_id))

  calls = days.sum(day => calls_on(day, host_id))
  Standing {
    days_worked: days.count(day => day.shifts.has(host_id)),
    calls,
    target: ledger.shortfall(host_id) + calls * parts_per_call,
  }
}

// How many parts of a call the host is below their share. It's negative if they're above it.
pub fn Standing.shortfall(self) -> Int { @target - @calls * parts_per_call }

fn calls_on(day: Day, host_id: Str) -> Int { day.shifts.get(host_id)?.calls.size else 0 }

// What a host's part of a day depends on. `room` is how many of its calls they could have taken.
data Stake { weight: Weight, room: Int }

fn Stake.new(shift: Shift, booked_hours: [Hour]) -> Stake {
  Stake { weight: shift.weight, room: min(Int(shift.limit), shift.count_worked(booked_hours)) }
}

// The calls that are left for the hosts who have room for their part, and those hosts' weight.
data Rate { calls: Int, weight: Int }

// Divides the calls by weight, gives each host who is over their room just that, and goes again.
fn Rate.new(day: Day, booked_hours: [Hour]) -> Rate {
  proved require booked_hours == day.booked_hours()
  claim (result.calls, result.weight) == last_round(day, all_calls(day), day.shifts.keys())

  var calls = day.call_count(), sharing = day.shifts.map((_, shift) => Stake(shift, booked_hours))
  spec var ids = day.shifts.keys()
  prove every id, shift in day.shifts { Stake(shift, booked_hours).is_of(day, id) }
  loop {
    invariant are_stakes_of(day, sharing, ids)
    invariant last_round(day, calls, ids) == last_round(day, all_calls(day), day.shifts.keys())

    rate = Rate { calls, weight: sharing.sum(stake => Int(stake.weight)) }
    proof stakes_follow_ids(day, rate, ids, sharing, ids)
    over = sharing.filter(stake => rate.is_too_high_for(stake))
    if over.is_empty() { return rate }
    spec was_over = fairness.those_over(day, calls, ids)
    prove was_over.size > 0 and over.sum(stake => stake.room) == fairness.room_of(day, was_over)
    spec ids = fairness.the_others(day, calls, ids)
    calls -= over.sum(stake => stake.room)
    sharing.retain(stake => not rate.is_too_high_for(stake))
  }
}

fn Rate.is_too_high_for(self, stake: Stake) -> Bool { @calls * stake.weight > stake.room * @weight }

// The rate only rises, so a host who was over in any round is still over at the last one.
fn Rate.target(self, stake: Stake) -> Int {
  min(@calls * parts_per_call * stake.weight / @weight, stake.room * parts_per_call)
}

// Every host's shortfall over some days. It isn't saved, but a change that gives out many calls
// keeps one up to date, and so goes through the days only once.
pub type Ledger { shortfalls: Map<Text, Int> = Map() }

pub fn Ledger.shortfall(self, host_id: Str) -> Int { @shortfalls.get(host_id) else 0 }

pub spec fn Ledger.is_of(self, days: [Day]) -> Bool {
  every id: Text { @shortfall(id) == owed(days, id) }
}

pub fn Ledger.new(days: [Day]) -> Ledger {
  claim result.is_of(days)

  var ledger = Ledger {}
  for done, day in days {
    invariant ledger.is_of(days[..done])

    ledger.add(day, 1)
  }

  ledger
}

pub fn Ledger.replace_day(edit self, was: Day, now: Day) {
  claim every id: Text {
    @shortfall(id) == old @shortfall(id) - owed_on(was, id) + owed_on(now, id)
  }

  @add(was, -1)
  @add(now, 1)
}

fn Ledger.add(edit self, day: Day, sign: Int) {
  proved require sign == 1 or sign == -1
  claim every id: Text {
    @shortfall(id) == old @shortfall(id) + sign * owed_on(day, id)
  }

  booked_hours = day.booked_hours()
  rate = Rate(day, booked_hours)
  proof fairness.one_rate_gives_every_part(day)
  for host_id, shift in day.shifts {
    invariant every id: Text {
      @shortfall(id) == old @shortfall(id) + if _rest.has(id) { 0 } else { sign * owed_on(day, id) }
    }

    stake = Stake(shift, booked_hours)
    prove stake.is_of(day, host_id)
    target = rate.target(stake)
    prove target == due_on(day, host_id)
    shortfall = target - shift.calls.size * parts_per_call
    prove shortfall == owed_on(day, host_id)
    @shortfalls.get_or_insert(host_id, 0) += sign * shortfall
  }
}

// Chooses who takes a call at this hour of `day`, going by the ledger. A host who is handing the
// call over is `excused`.
pub fn choose_host(ledger: Ledger, day: Day, hour: Hour, excused: Str? = none) -> Text? {
  // Only a free host is chosen, and a call is turned away only if there's none.
  claim if result is some(id) {
    excused != id and day.shifts.get(id) is some(shift) and shift.is_free(hour)
  }

  claim if result is none {
    every id, shift in day.shifts { excused == id or not shift.is_free(hour) }
  }

  // No free host is further below their share, and ties go as NOTES.md says.
  claim every all_days: List<Day> {
    if ledger.is_of(all_days) and result is some(chosen) {
      is_first_in_line(all_days, day, hour, excused, chosen)
    }
  }

  ids = day.shifts.keys()
  var leader: Candidate? = none
  for done, id in ids {
    invariant if leader is some(best) {
      best.shortfall == ledger.shortfall(best.id)
        and best.weight == weight_on(day, best.id)
        and ids[..done].has(best.id)
        and excused != best.id
        and can_take(day, hour, best.id)
    }

    invariant every place in 0..done {
      if excused != ids[place] and can_take(day, hour, ids[place]) {
        leader is some(best)
          and ledger.shortfall(ids[place]) <= best.shortfall
          and if ledger.shortfall(ids[place]) == best.shortfall and ids[place] != best.id {
            weight_on(day, ids[place]) < best.weight
              or (weight_on(day, ids[place]) == best.weight and ids[..place].has(best.id))
          }
      }
    }

    shift = day.shifts.get(id) else panic("it's one of the keys")
    if excused == id or not shift.is_free(hour) { continue }
    candidate = Candidate { id, shortfall: ledger.shortfall(id), weight: shift.weight }

    if leader is some(best) and not candidate.goes_before(best) { continue }
    leader = candidate
  }

  leader?.id
}

data Candidate { id: Text, shortfall: Int, weight: Weight }

fn Candidate.goes_before(self, other: Candidate) -> Bool {
  @shortfall > other.shortfall or (@shortfall == other.shortfall and @weight > other.weight)
}

// A day away leaves a host's standing as it was, wherever it falls and however busy it is.
pub proof fn days_away_change_nothing(
  earlier: [Day],
  away: Day,
  later: [Day],
  with_it: [Day],
  without_it: [Day],
  host_id: Str,
) {
  require not away.shifts.has(host_id)
  require identical(with_it, earlier + [away] + later) and identical(without_it, earlier + later)
  claim standing(Ledger(with_it), with_it, host_id)
    == standing(Ledger(without_it), without_it, host_id)
}

// ## The code's stakes stand for the hosts that fairness.stet names

spec fn Stake.is_of(self, day: Day, host_id: Text) -> Bool {
  @weight == weight_on(day, host_id) and @room == fairness.room_on(day, host_id)
}

spec fn are_stakes_of(day: Day, stakes: [Stake], ids: [Text]) -> Bool {
  stakes.size == ids.size and every at in 0..ids.size { stakes[at].is_of(day, ids[at]) }
}

proof fn stakes_follow_ids(day: Day, rate: Rate, all: [Text], stakes: [Stake], ids: [Text]) {
  require are_stakes_of(day, stakes, ids)
  claim stakes.sum(stake => Int(stake.weight)) == fairness.weight_of(day, ids)

  spec over = stakes.filter(stake => rate.calls * stake.weight > stake.room * rate.weight)
  spec others = stakes.filter(stake => not (rate.calls * stake.weight > stake.room * rate.weight))
  spec over_ids = ids.filter(id => fairness.is_over(day, rate.calls, all, id))
  spec other_ids = ids.filter(id => not fairness.is_over(day, rate.calls, all, id))
  claim if rate.weight == fairness.weight_of(day, all) {
    over.size == over_ids.size
      and over.sum(stake => stake.room) == fairness.room_of(day, over_ids)
      and are_stakes_of(day, others, other_ids)
  }

  if ids.size > 0 { stakes_follow_ids(day, rate, all, stakes[1..], ids[1..]) }
}
