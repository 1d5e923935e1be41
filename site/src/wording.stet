// How the screens write days, hours, times and time zones.
import locale
import messages
import time { Date }
import ../../share/ranges { Hour }

// Joins hours, which have to be in order, into stretches such as "9–12".
pub fn stretches(hours: [Hour]) -> List<Text> {
  starts = hours.filter(hour => not hours.any(other => other == hour - 1))
  ends = hours.filter(hour => not hours.any(other => other == hour + 1))
  List.filled_by(starts.size, i => "{starts[i]}–{ends[i] + 1}")
}

expect stretches([0, 9, 10, 11, 13, 22, 23]) == ["0–1", "9–12", "13–14", "22–24"]
expect stretches([]).is_empty()

pub fn days_in_words(first: Date, last: Date) -> Text {
  if first == last { locale.date(first) } else { "{locale.date(first)} – {locale.date(last)}" }
}

pub fn zone_label(name: Str) -> Text { name.replace("_", " ") }

pub fn own_zone() -> Text { "{zone_label(locale.zone_name() else "your local")} time" }

// ## Times on the reader's clock

pub fn clock_time(at: Moment) -> Text { "{locale.moment_time(at)}{offset_if_repeated(at)}" }

pub fn date_and_time(at: Moment, style: messages.DateStyle = :medium) -> Text {
  "{locale.date_time(at, style)}{offset_if_repeated(at)}"
}

pub fn call_hours(start: Moment) -> Text { "{clock_time(start)} – {clock_time(start + 1h)}" }

// When the clocks go back, they show some times twice: once with the offset that they had the day
// before, and once with the one that they have the day after.
fn offset_if_repeated(at: Moment) -> Text {
  offset = locale.utc_offset(at) else return ""
  is_repeated = [at - 24h, at + 24h].filter_map(near => locale.utc_offset(near)).any(other => {
    other != offset and locale.utc_offset(at + offset - other) == other
  })

  if is_repeated { " ({offset_label(offset)})" } else { "" }
}

fn offset_label(offset: Duration) -> Text {
  (sign, minutes) = (if offset < 0s { "-" } else { "+" }, offset.abs() / 1m)
  hours: Text = "UTC{sign}{minutes / 60}"
  if minutes % 60 == 0 { hours } else { "{hours}:{(minutes % 60).zero_pad(2)}" }
}

expect [-4h, 0s, 10h + 30m, -2h - 30m].map(offset_label)
  == ["UTC-4", "UTC+0", "UTC+10:30", "UTC-2:30"]
