# Notes

## Open questions
There are none.

## Rules that always hold
Who may see and do what:
- A visitor sees which hours are free, and nothing about who works, how many do or who has booked.
- A customer books, moves and cancels their own calls, and sees nobody else's.
- A customer never chooses the host. The app does, when they confirm.
- A host sets their own hours and daily limit, and nobody else's. They see only the calls that they
  host, and may hand those over or cancel them.
- Only a manager sets weights, roles and the team's settings, or sees the chart and every call.

Calls:
- No host has two calls in the same hour, even when customers confirm together.
- No host is given a call on a day when they have reached the daily limit that they set.
- A call is always in an hour that its host works.
- A call goes to the free host who is furthest below their share.
- A day away adds nothing to a host's target.
- No host's target for a day is more than their room, and a day's targets add up to its calls, apart
  from rounding.
- No customer has two calls in the same hour.
- No booking takes a customer over the team's cap, even if they confirm twice at once.
- The past is fixed: a call that has begun, and a day that's over, can't be changed.

## Other rules
- A host's room on a day is the smaller of their limit for that day, and the number of their hours
  in which anyone on the team has a booked call. Two calls in one hour count as one hour. A limit
  that was lowered below that day's calls counts as equal to them.
- Each day's calls are divided by weight among the hosts who work that day. Anyone whose part is
  more than their room gets exactly their room, and the rest is divided among the others, until
  nobody is over. A canceled call counts for nobody. Each day's part is rounded down to a
  72,072,000th of a call, which can settle what would have been a tie.
- A host's target is the sum of their parts. Every saved day counts, with the weights and limits that
  it had. Bookings, moves, handovers, a leaver's calls and the chart all use these targets, and a
  call isn't counted in choosing its own host.
- Shares never start afresh.
- A short day is a day worked, subject to its room. So is a day whose hours were entered late.
- Of hosts who are equally far below their share, the greater weight goes first, and then whoever
  entered that day's hours first.
- A weight is from 1 to 100, and starts at 1. A new one counts from today, and earlier days keep
  the weight that they had.
- A daily limit is from 1 to 24, and starts at 4. It can't go below the calls that are booked on a
  later day. It may go below today's. Those calls then stay, and the host gets no other today until
  they're under the new limit.
- Calls begin on the hour in the team's time zone, in which hosts enter their hours and a day is
  counted. Lists of calls and the booking page show the reader's own time. Mail shows the team's.
- The app takes today's date from the machine, and doesn't guard against a clock that's set back over
  midnight. README.md gives that as a known limit.
- An hour that the clocks skip isn't offered, and one that they repeat is offered once.
- The time zone starts as UTC, and can't change while a call is upcoming or under way. Nor can
  it change to one that's still on a day that's over for the team, if anyone had hours on that day.
- Hours can be entered up to a year ahead. An hour that has a call can't be taken away until the
  call is handed over or canceled.
- Hours for today are refused if they have all begun and the host had none of them already.
- The manager may ask for some hours' notice of a booking. There's none at first.
- The manager may cap each customer's upcoming calls at a whole number from 1 to 100. It starts
  blank, which is no cap. It counts the customer's booked calls that haven't begun.
- At or above the cap, a new booking is refused, whichever time it's for, and nothing is saved or
  mailed. The message gives the cap, and says that they can move or cancel a call.
- The cap never stops a move, a handover or a cancellation, and lowering it cancels nothing.
- A customer may book or move 120 calls in one of the team's days. They can always cancel.
- A topic that a customer has typed stays if they pick another time, until they leave or reload.
- A call that's moved or handed over gets its host by the same rule as a new one. If nobody is free,
  it stays as it was.
- A manager may take calls too, by entering hours. Only customers book, and a customer can't join
  the team while they have a call to come.
- When a host is disabled or made a customer, their hours go, and each of their upcoming calls is
  handed over, or canceled if nobody is free. Disabling a customer cancels their upcoming calls.
- A leaver's calls are handed over soonest first.
- A host who leaves with no calls that day loses that day in the chart.
- The chart counts upcoming calls, and days that are "worked or planned", and its week begins on Monday.
- A call's host and the managers see its customer's name, email address and topic.
- My calls shows all the upcoming calls that are booked, the soonest 50 that are canceled, and the
  latest 50 before those. Team calls shows a month's booked calls, and its first 1,000 canceled ones.
- The customer and the host get an email when a call is booked, moved, handed over or canceled,
  unless their account is disabled. If mail is held up, they get only the latest about each call.
