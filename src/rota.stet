// Who works on a day, and which of their hours have calls. Only this module can change a Shift.
//
// Its guards are proved from claims, which a release won't do for a file that the page loads. So
// any type that the page or an export's signature needs goes in share/ranges.stet.
must only panic explicitly

import server/store
import ../share/ranges { DailyLimit, Hour, Weight }

pub fn every_hour() -> List<Hour> {
  claim result.size == 24 and every hour: Hour { result[hour] == hour }

  List.filled_by(24, hour => Hour(hour))
}

// One host's work on one day. It has its own copy of their weight and limit, so that changing those
// doesn't rewrite the past. `calls` has room for just one call's id in each hour.
pub type Shift {
  pub readonly hours: List<Hour>,
  pub readonly weight: Weight,
  pub readonly limit: DailyLimit,
  pub readonly calls: Map<Hour, Text> = Map(),
} where not hours.is_empty() and calls.size <= limit and calls.keys().all(hour => hours.has(hour))

pub Shift is store.Row

pub fn Shift.new(hours: [Hour], weight: Weight, limit: DailyLimit) -> Shift {
  proved require not hours.is_empty()

  Shift { hours, weight, limit }
}

pub fn Shift.is_free(self, hour: Hour) -> Bool {
  @hours.has(hour) and not @calls.has(hour) and @calls.size < @limit
}

// How many of these hours the host works. Each booking asks this of every saved shift, so it goes
// through each list only once.
pub fn Shift.count_worked(self, hours: [Hour]) -> Int {
  claim result == hours.count(hour => @hours.has(hour))

  var works = [false; 24]
  for done, worked in @hours {
    invariant every hour: Hour { works[hour] == @hours[..done].has(hour) }

    works[worked] = true
  }

  hours.count(hour => works[hour])
}

pub fn Shift.add_call(edit self, hour: Hour, id: Str) {
  proved require @is_free(hour)
  claim @calls.get(hour) == id
  claim every other_hour, other_id in old @calls { @calls.get(other_hour) == other_id }

  @calls[hour] = id
}

pub fn Shift.remove_call(edit self, hour: Hour) { _ = @calls.swap_remove(hour) }

pub fn Shift.set_weight(edit self, weight: Weight) { @weight = weight }

pub fn Shift.set_limit(edit self, limit: DailyLimit) {
  proved require @calls.size <= limit

  @limit = limit
}

// Returns an hour that has a call, and isn't one of these.
pub fn Shift.call_outside(self, hours: [Hour]) -> Hour? {
  @calls.keys().first_where(hour => not hours.has(hour))
}

pub fn Shift.set_hours(edit self, hours: [Hour]) {
  proved require not hours.is_empty() and @call_outside(hours) is none

  @hours = hours
}

// The shifts are by host id. A host who is away has none.
pub data Day { shifts: Map<Text, Shift> = Map() }

pub fn Day.hours_of(self, host_id: Str) -> List<Hour> { @shifts.get(host_id)?.hours else [] }

pub fn Day.call_count(self) -> Int { @shifts.map((_, shift) => shift.calls.size).sum() }

// The hours in which anyone has a call, in order.
pub fn Day.booked_hours(self) -> List<Hour> {
  claim result == every_hour().filter(hour => @shifts.values().any(shift => shift.calls.has(hour)))

  var is_booked = [false; 24]
  for _, shift in @shifts {
    invariant every hour: Hour {
      is_booked[hour] == (any id, done in @shifts { not _rest.has(id) and done.calls.has(hour) })
    }

    spec before = is_booked
    for booked, _ in shift.calls {
      invariant every hour: Hour {
        is_booked[hour] == (before[hour] or (shift.calls.has(hour) and not _rest.has(hour)))
      }

      is_booked[booked] = true
    }
  }

  prove every hour: Hour {
    is_booked[hour] == @shifts.values().any(shift => shift.calls.has(hour))
  }

  every_hour().filter(hour => is_booked[hour])
}

// The hours in which at least one host could take a call, in order.
pub fn Day.free_hours(self) -> List<Hour> {
  claim every hour: Hour {
    result.has(hour) == (any _, shift in @shifts { shift.is_free(hour) })
  }

  every_hour().filter(hour => @shifts.any((_, shift) => shift.is_free(hour)))
}
