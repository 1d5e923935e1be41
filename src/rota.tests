// A shift from 9:00 to 17:00, whose first hours have calls.
pub fn office_shift(calls: Int = 0, weight: Weight = 1, limit: DailyLimit = 8) -> Shift {
  var booked = Map<Hour, Text>()
  for hour in 9..9 + calls { booked[hour] = "call-{hour}" }
  Shift { hours: [9, 10, 11, 12, 13, 14, 15, 16], weight, limit, calls: booked }
}

test "a host is free in the hours that they work and that have no call" {
  shift = office_shift(calls: 1)
  expect shift.is_free(each(10, 16))
  expect not shift.is_free(each(8, 9, 17))
}

test "a host at their daily limit isn't free until a call goes" {
  var shift = office_shift(calls: 2, limit: 2)
  expect not shift.is_free(15)
  shift.remove_call(9)
  expect shift.is_free(15) and shift.is_free(9)
}

test "a day offers each hour once, however many hosts are free in it" {
  var day = Day {}
  expect day.free_hours().is_empty()
  day.shifts["hana"] = office_shift(calls: 6)
  day.shifts["ivo"] = Shift { hours: [7, 16], weight: 1, limit: 1 }
  day.shifts["jo"] = office_shift(calls: 1, limit: 1)
  expect day.free_hours() == [7, 15, 16]
  expect day.call_count() == 7
}
