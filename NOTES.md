# Notes

## Rules that always hold
Who may see and do what:
- A visitor sees which hours are free, and nothing about who works, how many do or who has booked.
- A customer books, moves and cancels their own calls, and sees nobody else's. They never choose the host.
- Only a call's customer can undo its cancellation, and only if they canceled it themselves.
- Nobody on the team books a call, and nobody joins it with one to come, even if both happen at once.
- A host sets their own hours and daily limit, and nobody else does, not even a manager. So only hours
  that they entered can come back after time off.
- A host sees only the calls that they host, and may hand those over or cancel them.
- A host sees, previews, enters and ends only their own time off, and a manager anyone's. Customers and
  visitors learn nothing of it, beyond the free hours and their own calls.
- Only a manager sets weights, roles and the team's settings, or sees the chart and every call.

Calls:
- No host or customer has two calls in the same hour, even when customers confirm together.
- A call is always in an hour that its host works, and no host is given one on a day when they have
  reached their daily limit.
- A call goes to the free host who is furthest below their share, whether it's booked, moved, handed
  over or brought back by an undo.
- No host's target for a day is more than their room, and a day's targets add up to its calls, apart
  from rounding.
- A day away, a whole day off, or an hour that had begun when a host entered it, adds nothing to their
  target.
- No host has a call to come during their time off, even if a customer confirms at the same moment.
- Time off never cancels a call that wasn't shown as "Will be canceled" to whoever confirmed it.
- No booking or undo takes a customer over the team's cap, even if they confirm twice at once.
- An undo never makes a second call, however often it's pressed.
- Canceled calls never push a booked call out of a list.
- The past is fixed: a call that has begun, and a day that's over, can't be changed.

## Other rules
Shares:
- A host's room on a day is the smaller of their limit for that day, and the number of their hours in
  which anyone on the team has a booked call. Two calls in one hour count as one hour.
- Each day's booked calls are divided by weight among the hosts who work that day, however short their
  day is or however late they entered it. Anyone whose part is more than their room gets exactly their
  room, and the rest is divided among the others, until nobody is over. Each part is rounded down to a
  72,072,000th of a call, which can settle what would have been a tie.
- A host's target is the sum of their parts on every saved day, each with the weights and limits that
  it had, so shares never start afresh. A call isn't counted in choosing its own host.
- Of hosts who are equally far below their share, the greater weight goes first, and then whoever
  entered that day's hours first.
- A weight is from 1 to 100, and starts at 1. A new one counts from today.
- A daily limit is from 1 to 24, and starts at 4. It can't go below a later day's calls. If it goes below
  today's, those stay, the host's room is just those calls, and they get no other until they're under it.
- The chart counts upcoming calls, and days that are "worked or planned". Its week begins on Monday.

Time:
- Calls begin on the hour in the team's time zone, in which hosts enter their hours and a day is counted.
  An hour that the clocks skip isn't offered, and one that they repeat is offered once.
- Lists of calls and the booking page show the reader's own time. If their clocks show it twice, it's
  followed by its offset: "1:00 AM (UTC-4)", "1:30 AM (UTC+10:30)" or "1:00 AM (UTC+0)". That goes for a
  call's start and its end separately. Mail shows the team's time, with no offset.
- The time zone starts as UTC, and can't change while a call is upcoming or under way. Nor can it change
  to one that's still on a day that's over for the team, if anyone had hours on that day.

Hours:
- Hours can be entered up to a year ahead. One that has a call can't be taken away until the call is
  handed over or canceled.
- Saving hours leaves out those that have begun, but a host keeps any chosen hour that they already have,
  even one that an earlier release saved late. If that leaves none of today's, the whole save is refused.
- "Select weekdays" leaves out time off. It leaves out today if hours are chosen when it's pressed, and
  they have all begun.

Booking:
- A manager may ask for some hours' notice of a booking or a move. There's none at first.
- A manager may cap each customer's booked calls that haven't begun, at a whole number from 1 to 100. It
  starts blank, which is no cap. At or above it, a booking or an undo is refused whichever time it's for,
  with a message that gives the cap and says that they can move or cancel a call. It never stops a move,
  a handover or a cancellation, and lowering it cancels nothing.
- A customer's allowance is 120 bookings, moves and undos in one of the team's days. They can always cancel.
- A move or a handover is refused if nobody is free, and the call stays as it was.
- A topic that a customer has typed stays if they pick another time, until they leave or reload.

Undoing a cancellation:
- A customer who cancels has 15 minutes to undo it, or until the call's start if that's sooner, and each
  cancellation starts a new 15 minutes. The call's page has an "Undo cancellation" button until then, and
  one that was left open then says that it's too late.
- One press brings back the same call, with its page, time and topic. If the team's time zone has changed
  meanwhile, it keeps its instant, and is refused unless that's still on the hour.
- The hour isn't held meanwhile. An undo is checked as a new booking is, but needs no notice. So it can go
  to a colleague while the old host is free, or be refused by a cap that was lowered since the booking.
- There's no undo for a call that time off or a change of account canceled, or for one that was canceled
  in a release that had no undo.

Joining and leaving the team:
- If a customer books or undoes a cancellation just as they're put on the team, whichever is saved second
  is refused with its usual message.
- When a host is disabled or made a customer, each of their upcoming calls, soonest first, is handed over,
  or canceled if nobody is free. They lose their hours, their time off from today on, and all the hours
  that were set aside. If they have no calls that day, they lose that day in the chart.
- Disabling a customer cancels their upcoming calls.

Time off:
- It's a host, a first day and a last day, both included, in the team's time zone. It lies between today
  and a year ahead, and can't overlap that host's other time off. Two that only touch stay separate.
- A manager may enter it for any host or manager who isn't disabled, even one who is only invited. It
  goes if that invitation is withdrawn, or is sent again for a customer.
- A preview lists the host's booked calls on those days that haven't begun, soonest first, and whether
  each goes to a colleague or will be canceled. It saves and mails nothing, and stays as it was shown.
- Confirming works it out afresh. If that would cancel a call that the preview didn't show as canceled,
  it's refused, and the new preview appears. Any other difference goes ahead, even if a call that was
  shown as canceled has since moved within those days.
- The calls are dealt with as a leaver's are, whatever the notice, the cap and the allowance. Then the
  host's hours on those days are set aside. Today, they keep just the hours of calls that have begun.
- My hours marks those days "Time off". Saving hours that include one is refused, and the message names
  it. "Mark as away" on one drops the hours that were set aside for it, and changes nothing else.
- It can be ended early, with a first day back from today or its first day, whichever is later, to its
  last day. Earlier days stay time off. No call changes host, and no canceled call returns.
- From the first day back, the hours that were set aside come back as if the host had just entered them,
  at their present weight and limit. Today, only those that haven't begun come back.

Lists:
- A call's host and the managers see its customer's name, email address and topic.
- My calls shows all the upcoming calls that are booked, and the soonest 50 that are canceled. Team calls
  shows a month's booked calls, and its first 1,000 canceled ones.
- Recent calls has the reader's latest 50 calls that weren't canceled. Their latest 50 canceled ones are
  listed among them, newest first, except any that began before the 50th of the others.
- The lists of time off have what's current or coming, by first day, then last day, then name.

Mail:
- A request that's refused gets a message that says why, and saves and mails nothing.
- The customer and the host get an email when a call is booked, moved, handed over or canceled, unless
  their account is disabled. If mail is held up, they get only the latest about each call.
- After an undo, the customer and the call's host are each mailed "Your call is booked again". If that's
  a new host, the old one hears nothing after the cancellation, and no longer sees the call.
- A customer whose call time off cancels is also asked to pick another time, with a link to the booking
  page, and is given no reason.
- A host gets one email, with the dates, when someone else enters or ends their time off. If mail is held
  up, they still get each one.
