// How the screens write days, hours and time zones.
import locale
import time { Date }
import ../../share/ranges { Hour }

// Joins hours, which have to be in order, into stretches such as "9–12".
pub fn stretches(hours: [Hour]) -> List<Text> {
  starts = hours.filter(hour => not hours.any(other => other == hour - 1))
  ends = hours.filter(hour => not hours.any(other => other == hour + 1))
  List.filled_by(starts.size, i => "{starts[i]}–{ends[i] + 1}")
}

expect stretches([0, 9, 10, 11, 13, 22, 23]) == ["0–1", "9–12", "13–14", "22–24"]
expect stretches([]).is_empty()

pub fn days_in_words(first: Date, last: Date) -> Text {
  if first == last { locale.date(first) } else { "{locale.date(first)} – {locale.date(last)}" }
}

pub fn zone_label(name: Str) -> Text { name.replace("_", " ") }

pub fn own_zone() -> Text { "{zone_label(locale.zone_name() else "your local")} time" }

pub fn call_hours(start: Moment) -> Text {
  "{locale.moment_time(start)} – {locale.moment_time(start + 1h)}"
}
