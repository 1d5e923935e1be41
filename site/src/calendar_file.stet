// A call as an iCalendar file (RFC 5545), for someone to add to their own calendar.
import time

pub fn calendar_file(id: Str, start: Moment, title: Str, link: Str, now: Moment) -> Text {
  lines: List<Text> = [
    "BEGIN:VCALENDAR",
    "VERSION:2.0",
    "PRODID:-//Team Appointment Slots//EN",
    "BEGIN:VEVENT",
    "UID:{id}",
    "DTSTAMP:{stamp(now)}",
    "DTSTART:{stamp(start)}",
    "DTEND:{stamp(start + 1h)}",
    "SUMMARY:{escaped(title)}",
    "LOCATION:{escaped(link)}",
    "END:VEVENT",
    "END:VCALENDAR",
  ]

  lines.map(line => "{folded(line)}\r\n").join("")
}

fn stamp(at: Moment) -> Text {
  time.Timestamp.of(at).format_fixed(0).replace("-", "").replace(":", "")
}

// A name comes from its owner, so it mustn't be able to start a line of its own.
fn escaped(text: Str) -> Text {
  text
    .replace(`\`, `\\`)
    .replace(";", `\;`)
    .replace(",", `\,`)
    .replace("\r", "")
    .replace("\n", `\n`)
}

expect escaped("Ann, Inc.;\r\nEND:VEVENT") == `Ann\, Inc.\;\nEND:VEVENT`

// A line may have 75 bytes, and goes on in one that starts with a space. A character takes up to 4.
fn folded(line: Str) -> Text {
  var text = "", line_start = 0
  for character in line.chars {
    if text.size - line_start > 71 {
      text.add("\r\n ")
      line_start = text.size - 1
    }

    text.push_char(character)
  }

  text
}

test "a long line is folded, and loses nothing" {
  long = "a🙂é".repeat(60)
  expect folded(long).lines().all(line => line.size <= 75)
  expect folded(long).replace("\r\n ", "") == long
}
