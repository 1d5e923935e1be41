import ./helpers { march, march_at }

test "the team's day and hours follow its own zone" {
  clock = TeamClock("Asia/Kolkata", march_at(1, 20))
  expect clock.today == march(2)
  expect clock.slot_at(march_at(2, 3) + 30m) == Slot { date: march(2), hour: 9 }
  expect clock.slot_at(march_at(2, 3)) is none
}

test "an hour that the clocks skip has no start, and one that they repeat has just one" {
  clock = TeamClock("America/New_York", march_at(1, 9))
  expect clock.start_of(Slot { date: march(14), hour: 1 }) == march_at(14, 6)
  expect clock.start_of(Slot { date: march(14), hour: 2 }) is none
  expect clock.start_of(Slot { date: march(14), hour: 3 }) == march_at(14, 7)

  first = time.parse("2027-11-07T05:00:00Z") else never
  expect clock.slot_at(first)?.hour == 1
  expect clock.slot_at(first + 1h) is none
}

test "an hour has begun once the clocks have first reached it or jumped over it" {
  november_7 = Date.of(2027, 11, 7) else never
  (slot, start) = each(
    (Slot { date: march(1), hour: 23 }, march_at(2, 4)),
    (Slot { date: march(14), hour: 2 }, march_at(14, 7)),
    (Slot { date: november_7, hour: 1 }, november_7.start_of_day() + 5h),
  )

  expect not TeamClock("America/New_York", start - 1ms).has_begun(slot)
  expect TeamClock("America/New_York", start + each(0s, 30m, 1h)).has_begun(slot)
}

test "any instant at all can be asked about" (start: Moment) {
  clock = TeamClock("Pacific/Auckland", march_at(1, 9))
  if clock.slot_at(start) is some(slot) { expect clock.start_of(slot) == start }
}
