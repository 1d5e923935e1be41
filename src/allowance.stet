// How often one customer may book or move a call, or undo a cancellation. Anyone can join, and each
// of those sends mail and may add a row.
import time { Date }

// This is enough to book a weekly call for a year, and then move each.
const bookings_per_day = 120

// How many of those a customer made on the last day that they made any.
pub data Tally { date: Date, count: Int }

fn count_on(tally: Tally?, today: Date) -> Int {
  if tally is some(last) and last.date == today { last.count } else { 0 }
}

pub fn has_room(tally: Tally?, today: Date) -> Bool { count_on(tally, today) < bookings_per_day }

pub fn with_one_more(tally: Tally?, today: Date) -> Tally {
  Tally { date: today, count: count_on(tally, today) + 1 }
}
