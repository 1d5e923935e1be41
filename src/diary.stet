// Puts calls into the hosts' shifts, and takes them out. Every call gets its host here.
import ./shares
import ./state { State }
import ./team_clock { Slot }

// Gives a call to the free host who is furthest below their share, and returns that host's id.
pub fn assign(edit db: State, call_id: Str, slot: Slot, excused: Str? = none) -> Text? {
  day = db.day(slot.date)
  host_id = try shares.choose_host(db.days.all().values(), day, slot.hour, excused: excused)
  var shift = day.shifts.get(host_id) else panic("the chosen host works that day")
  shift.add_call(slot.hour, call_id)
  db.put_shift(slot.date, host_id, shift)
  host_id
}
