// Converts between instants and the team's dates and hours.
import time { Date, TimeOfDay }
import tzdata
import zone { LocalTime, Zone }
import ../share/ranges { Hour }

// An hour of a day, on the team's clock.
pub data Slot { date: Date, hour: Hour }

pub type TeamClock { zone: Zone, pub readonly now: Moment, pub readonly today: Date }

pub fn TeamClock.new(zone_name: Str, now: Moment) -> TeamClock {
  team_zone = tzdata.load(zone_name) else panic("only a known time zone is saved")
  TeamClock { today: team_zone.to_local(now).date, zone: team_zone, now }
}

// Returns none for an hour that the clocks skip. One that they repeat counts the first time.
pub fn TeamClock.start_of(self, slot: Slot) -> Moment? {
  match @zone.to_moment(LocalTime { date: slot.date, time: try TimeOfDay.of(slot.hour, 0, 0) }) {
    :unique(start) | :ambiguous(start, _) => start
    :skipped(_, _) => none
  }
}

pub fn TeamClock.is_to_come(self, slot: Slot) -> Bool {
  @start_of(slot) is some(start) and start > @now
}

// An hour that the clocks skip is never to come, but it hasn't begun until they jump.
pub fn TeamClock.has_begun(self, slot: Slot) -> Bool {
  of_day = TimeOfDay.of(slot.hour, 0, 0) else panic("an hour is a time of day")
  match @zone.to_moment(LocalTime { date: slot.date, time: of_day }) {
    :unique(start) | :ambiguous(start, _) | :skipped(_, start) => start <= @now
  }
}

// Returns the slot that starts at exactly this instant, if there is one.
pub fn TeamClock.slot_at(self, start: Moment) -> Slot? {
  local = @zone.to_local(start)
  slot = Slot { date: local.date, hour: local.time.hour }
  if @start_of(slot) == start { slot } else { none }
}

// Writes a date for a message, as in "Tuesday, March 2".
pub fn date_in_words(date: Date) -> Text { zone.format("%A, %B %-d", date.start_of_day()) }
