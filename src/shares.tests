import ./rota { office_shift, Shift }

fn day_of(shifts: [(Str, Shift)]) -> Day {
  Day { shifts: Map.of(shifts, ((id, shift)) => (Text(id), shift)) }
}

// Books a call on the last of the days, and returns its host.
fn book(edit days: List<Day>, hour: Hour) -> Text {
  last = days.size - 1
  host_id = choose_host(Ledger(days), days[last], hour) else panic("nobody is free")
  edit shift = days[last].shifts.get(host_id) else panic("the host is away")
  if shift.is_free(hour) { shift.add_call(hour, "a call") }
  host_id
}

test "a target is a host's part of the calls on each day that they work" {
  // Ivo's calls take up four hours, which is all the room that Hana has.
  (hanas_calls, quarters) = each((1, 15), (2, 16))
  days = [
    day_of([
      ("hana", office_shift(calls: hanas_calls, weight: 3)),
      ("ivo", office_shift(calls: 4)),
    ]),
    day_of([("ivo", office_shift(calls: 5))]),
  ]

  (ledger, hanas_target) = (Ledger(days), parts_per_call * quarters / 4)
  expect standing(ledger, days, "hana")
    == Standing { days_worked: 1, calls: hanas_calls, target: hanas_target }
  expect standing(ledger, days, "ivo") == Standing {
    days_worked: 2,
    calls: 9,
    target: parts_per_call * (9 + hanas_calls) - hanas_target,
  }

  expect standing(ledger, days, "jo") == Standing { days_worked: 0, calls: 0, target: 0 }
}

test "a host with twice the weight gets two calls in three, starting with the first" {
  var days: List<Day> = [day_of([("ivo", office_shift()), ("hana", office_shift(weight: 2))])]
  var hosts = List<Text>()
  for hour in 9..15 { hosts.push(book(edit days, hour)) }
  expect hosts == ["hana", "ivo", "hana", "hana", "ivo", "hana"]
}

test "a host who is back from a busy fortnight away takes turns as usual" {
  var days = List.filled(14, day_of([("ivo", office_shift(calls: 8))]))
  days.push(day_of([("ivo", office_shift()), ("hana", office_shift())]))
  var hosts = List<Text>()
  for hour in 9..13 { hosts.push(book(edit days, hour)) }
  expect hosts == ["ivo", "hana", "ivo", "hana"]
}

// The initials of who gets five calls a day, on five days without Hana and then three with her.
fn with_hana_back(usual: Day) -> List<Text> {
  var days = List<Day>(), hosts = List<Text>()
  for number in 0..8 {
    var day = copy usual, initials = ""
    if number >= 5 { day.shifts["hana"] = office_shift(limit: 4) }
    days.push(day)
    for hour in 9..14 { initials.add(book(edit days, hour).first_bytes(1)) }
    hosts.push(initials)
  }

  hosts
}

test "a host who is back gets no run of calls for those that a colleague's limit passed on" {
  usual = day_of([("ivo", office_shift(limit: 4)), ("pat", office_shift(limit: 1))])
  expect with_hana_back(usual)[4..] == ["ipiii", "iphih", "iphih", "iphih"]
}

// README.md gives this as a known limit.
test "a host who is back still gets a run if two colleagues share one unpopular hour" {
  early = Shift([9], 1, 4)
  usual = day_of([("pat", early), ("jo", early), ("ivo", office_shift(limit: 4))])
  expect with_hana_back(usual)[4..] == ["piiii", "jhhhh", "phihi", "jhihi"]
}

test "the host who is furthest behind is passed over while they're busy, full or excused" {
  busy = day_of([("hana", office_shift(calls: 1, weight: 9)), ("ivo", office_shift())])
  past = day_of([("hana", office_shift()), ("ivo", office_shift(calls: 8))])
  expect choose_host(Ledger([past, busy]), busy, 10) == "hana"
  expect choose_host(Ledger([past, busy]), busy, 9) == "ivo"
  expect choose_host(Ledger([past, busy]), busy, 10, excused: "hana") == "ivo"
  expect choose_host(Ledger([past, busy]), busy, 9, excused: "ivo") is none

  full = day_of([("hana", office_shift(calls: 1, limit: 1)), ("ivo", office_shift())])
  expect choose_host(Ledger([past, full]), full, 10) == "ivo"
}

test "hosts who are always free stay within a call of their targets, whoever is away" (
  weights: (Weight, Weight),
  absences: List<(Bool, Bool)>,
) {
  var days = List<Day>()
  for (is_hana_away, is_ivo_away) in absences {
    var day = Day {}
    if not is_hana_away { day.shifts["hana"] = office_shift(weight: weights.0) }
    if not is_ivo_away { day.shifts["ivo"] = office_shift(weight: weights.1) }
    if day.shifts.is_empty() { continue }
    days.push(day)
    for hour in 9..14 { _ = book(edit days, hour) }
    for id in ["hana", "ivo"] {
      expect standing(Ledger(days), days, id).shortfall().abs() <= parts_per_call
    }
  }
}
