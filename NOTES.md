# Notes

## Open questions
None.

## Rules that always hold
Who may see and do what:
- A visitor sees which hours are free, and nothing about who works, how many do or who has booked.
- A customer books, moves and cancels their own calls, and sees nobody else's.
- Only a call's customer can undo its cancellation, and only if they canceled it themselves.
- Nobody on the team books a call, and nobody joins it with one to come, even if both happen at once.
- A customer never chooses the host. The app does, when they confirm.
- A host sets their own hours and daily limit, and nobody else's. They see only the calls that they
  host, and may hand those over or cancel them.
- A host sees, previews, enters and ends only their own time off, and a manager anyone's. Customers and
  visitors learn nothing of it, beyond the free hours and their own calls.
- Only hours that a host entered can come back after time off. A manager can't choose anyone's hours.
- Only a manager sets weights, roles and the team's settings, or sees the chart and every call.

Calls:
- No host has two calls in the same hour, even when customers confirm together.
- No host is given a call on a day when they have reached the daily limit that they set.
- A call is always in an hour that its host works.
- A call goes to the free host who is furthest below their share.
- A day away adds nothing to a host's target, and nor does a whole day off.
- An hour that had begun when a host entered it adds nothing to their target.
- No host has a call to come, or is given one, during their time off, even if a customer confirms at
  the same moment.
- Time off never cancels a call that wasn't shown as "Will be canceled" to whoever confirmed it.
- No host's target for a day is more than their room, and a day's targets add up to its calls, apart
  from rounding.
- No customer has two calls in the same hour.
- No booking or undo takes a customer over the team's cap, even if they confirm twice at once.
- An undo never makes a second call, however often it's pressed.
- Canceled calls never push a booked call out of a list.
- The past is fixed: a call that has begun, and a day that's over, can't be changed.

## Other rules
- A host's room on a day is the smaller of their limit for that day, and the number of their hours
  in which anyone on the team has a booked call. Two calls in one hour count as one hour. A limit
  that was lowered below that day's calls counts as equal to them.
- Each day's calls are divided by weight among the hosts who work that day. Anyone whose part is
  more than their room gets exactly their room, and the rest is divided among the others, until
  nobody is over. A canceled call counts for nobody. Each day's part is rounded down to a
  72,072,000th of a call, which can settle what would have been a tie.
- A host's target is the sum of their parts. Every saved day counts, with the weights and limits that
  it had. Bookings, moves, handovers, a leaver's calls and the chart all use these targets, and a
  call isn't counted in choosing its own host.
- Shares never start afresh.
- A short day is a day worked, subject to its room. So is a day whose hours were entered late.
- Of hosts who are equally far below their share, the greater weight goes first, and then whoever
  entered that day's hours first.
- A weight is from 1 to 100, and starts at 1. A new one counts from today, and earlier days keep
  the weight that they had.
- A daily limit is from 1 to 24, and starts at 4. It can't go below the calls that are booked on a
  later day. It may go below today's. Those calls then stay, and the host gets no other today until
  they're under the new limit.
- Calls begin on the hour in the team's time zone, in which hosts enter their hours and a day is
  counted. Lists of calls and the booking page show the reader's own time. Mail shows the team's.
- If the reader's clocks show a call's or a free hour's time twice, as they go back, a page follows it with
  its offset: "1:00 AM (UTC-4)", "1:30 AM (UTC+10:30)" or "1:00 AM (UTC+0)". A call's start and its end
  each get one only if they come twice. Mail has none.
- The app takes today's date from the machine, and doesn't guard against a clock that's set back over
  midnight. README.md gives that as a known limit.
- An hour that the clocks skip isn't offered, and one that they repeat is offered once.
- The time zone starts as UTC, and can't change while a call is upcoming or under way. Nor can
  it change to one that's still on a day that's over for the team, if anyone had hours on that day.
- Hours can be entered up to a year ahead. An hour that has a call can't be taken away until the
  call is handed over or canceled.
- Saving hours adds none that has begun. Those are left out and the rest are saved, but a host keeps any
  chosen hour that they already have. If that leaves none of today's, the whole save is refused. Hours
  that an earlier release saved stay, and still count.
- "Select weekdays" leaves out time off. It leaves out today if hours are chosen when it's pressed, and
  they have all begun.
- The manager may ask for some hours' notice of a booking. There's none at first.
- The manager may cap each customer's upcoming calls at a whole number from 1 to 100. It starts
  blank, which is no cap. It counts the customer's booked calls that haven't begun.
- At or above the cap, a new booking is refused, whichever time it's for, and nothing is saved or
  mailed. The message gives the cap, and says that they can move or cancel a call.
- The cap never stops a move, a handover or a cancellation, and lowering it cancels nothing.
- A customer may make 120 bookings, moves and undos in one of the team's days. They can always cancel.
- A topic that a customer has typed stays if they pick another time, until they leave or reload.
- A call that's moved or handed over gets its host by the same rule as a new one. If nobody is free,
  it stays as it was.
- A manager may take calls too, by entering hours.
- If a customer books or undoes a cancellation just as they're put on the team, whichever is saved second
  is refused with its usual message, and nothing is saved or mailed for it.
- When a host is disabled or made a customer, their hours go, and each of their upcoming calls is
  handed over, or canceled if nobody is free. They lose their time off from today on, and all the hours
  that were set aside. Disabling a customer cancels their upcoming calls.
- A leaver's calls are handed over soonest first.
- A host who leaves with no calls that day loses that day in the chart.
- The chart counts upcoming calls, and days that are "worked or planned", and its week begins on Monday.
- A call's host and the managers see its customer's name, email address and topic.
- My calls shows all the upcoming calls that are booked, and the soonest 50 that are canceled. Team calls
  shows a month's booked calls, and its first 1,000 canceled ones.
- Recent calls has the reader's latest 50 calls that weren't canceled. Their latest 50 canceled ones are
  listed among them, newest first, except any that began before the 50th of the others.
- The customer and the host get an email when a call is booked, moved, handed over or canceled,
  unless their account is disabled. If mail is held up, they get only the latest about each call.

Undoing a cancellation:
- A customer who cancels their own call has 15 minutes to undo it, or until the call's start if that's
  sooner. Its page has an "Undo cancellation" button until then, and one that was left open then says
  that it's too late. Canceling it again starts a new 15 minutes.
- One press brings back the same call, with its page, time and topic. If the team's time zone has changed
  meanwhile, it keeps its instant, and is refused unless that's still on the hour.
- The hour isn't held meanwhile. An undo is checked, and gets its host, as a new booking is, but needs no
  notice. So it's refused if nobody is free, or if the customer has another call in that hour, is at
  the cap, has used up the day's 120 or has joined the team. A message says why, and nothing is saved
  or mailed.
- So it goes to the free host who is furthest below their share, even if its old host is free, and it's
  refused at the cap, even if that was lowered after the call was booked.
- The customer and the host that it gets are each mailed "Your call is booked again". If that's a
  colleague, the old host hears nothing after the cancellation, and no longer sees the call.
- There's no undo for a call that a host or a manager canceled, whether by hand, by time off or by
  changing an account, or for one that was canceled in a release that had no undo.

Time off:
- It's a host, a first day and a last day, both included, in the team's time zone. It lies between today
  and a year ahead, and can't overlap that host's other time off. Two that only touch stay separate.
- A manager may enter it for any host or manager who isn't disabled, even one who is only invited. It
  goes if that invitation is withdrawn, or is sent again for a customer.
- The lists have current and coming time off, by first day, then last day, then name.
- A preview lists the host's booked calls on those days that haven't begun, soonest first, and whether
  each goes to a colleague or will be canceled. It saves and mails nothing, and stays as it was shown.
- Confirming works it out afresh. If that would cancel a call that the preview didn't show as canceled,
  nothing is saved or mailed, and the new preview appears. Any other difference goes ahead, even if a
  call that was shown as canceled has since moved within those days.
- The calls are dealt with as a leaver's are. Notice, the cap and the allowance play no part. Then the
  host's hours on those days are set aside. Today, they keep just the hours of calls that have begun.
- A customer whose call it cancels is also asked to pick another time, with a link to the booking page,
  and is given no reason.
- A host gets one email, with the dates, when someone else enters or ends their time off. If mail is held
  up they still get each one, in any order.
- Saving hours that include a day of time off is refused, and the message names the day. My hours marks
  those days "Time off".
- "Mark as away" on a day of time off drops the hours that were set aside for it. The day stays time off,
  and today keeps the hours of any calls that have begun.
- It can be ended early, with a first day back from today or its first day, whichever is later, to its
  last day. Earlier days stay time off. No call changes host, and no canceled call returns.
- From the first day back, the hours that were set aside come back as if the host had just entered them,
  at their present weight and limit. Today, only those that haven't begun come back.
