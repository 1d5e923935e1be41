# Reviews

## 2027-01-08, at 14933e5

I found four bugs. None loses data, books a host twice or shows anyone another customer's call.

### What I tried
- **The built server.** 12 customers and 4 hosts booked, moved, canceled, undid, handed over and took
  time off at once, through three kills. Nobody was booked twice or over their limit, and the chart
  added up. I also tried strangers and wrong roles, dates from year 0 to 9999, odd names through a mail
  relay, inviting someone twice, and data that the first release saved.
- **The largest time off.** A year off that cancels 8,760 calls took 1.9 s, and every cancellation was
  mailed, with a kill part way.
- **The pages, in scenes.** The undo button with a lost reply, a hidden tab, an offline tab, Back and a
  new host. Also odd addresses, a topic left on a shared browser, clock changes and screenshots.

Below, weights are 1, limits are 4, hours are 9:00 to 17:00 and the team is in UTC, unless it says
otherwise. Today is Monday, March 1, 2027. "0 of 2" means no calls against a target of 2.

### Bugs, worst first
1. **Hours that are over can still turn a day away into calls to catch up on.**
   - Input: Ivo works today and tomorrow, and has today's calls at 10:00, 11:00, 12:00 and 13:00. Hana
     has no hours. At 15:30 she presses "Select weekdays" and "Save hours". She then selects today,
     unticks 16:00 and saves again. That leaves her only hours that had begun before she entered them.
     Ann books tomorrow at 9:00, 10:00, 11:00 and 12:00.
   - Right: today adds nothing to Hana's target, and tomorrow's calls go two each. SPEC.md says that days
     away never create calls to catch up on, and README.md said that hours which are over can't make a
     day away a day worked. Those same hours are refused if she saves them in one step.
   - Seen: both saves go ahead. The chart has Hana 0 of 2 and Ivo 4 of 2, and she gets all four of
     tomorrow's calls.
2. **One customer's canceled calls push every real call out of a host's Recent calls.**
   - Input: only Hana works today. Ann books 10:00 and 11:00. Bo books and cancels 12:00 fifty times,
     which is within his allowance. At 14:00 Hana opens My calls.
   - Right: Ann's two calls are listed. README.md said that canceled calls can't swamp a list, and that
     My calls drops no booked call for them. NOTES.md says only "the latest 50".
   - Seen: Recent calls has Bo's 50 canceled calls, and neither of Ann's. A host has no other list of them.
3. **When the customer's clocks go back, two different hours have the same label.**
   - Input: Hana works 4:00 to 8:00 on November 7, 2027. A customer in New York opens the booking page.
   - Right: they can tell the four hours apart, and each is shown as lasting an hour.
   - Seen: the buttons are 12:00 AM, 1:00 AM, 1:00 AM and 2:00 AM. The first 1:00 AM is confirmed as
     "1:00 AM – 1:00 AM, America/New York time", and the second as "1:00 AM – 2:00 AM", with nothing to say
     that it's the later one.
4. **After a change of time zone, a call that has ended blocks an hour that's still to come.**
   - Input: Hana works 10:00 to 12:00 today, and Ann has a call at 10:00. At 11:10 the manager changes the
     zone to America/New_York, where it's 6:10.
   - Right: 10:00 and 11:00 in New York are both offered. Hana works them and has no call then, and
     README.md says that an hour is offered exactly when a host is free in it.
   - Seen: only 11:00 is offered. "Mark as away" is refused with "You have a call at 10:00 on Monday,
     March 1. Keep that hour, or hand the call over first", though that call is over.

### For the owner to decide
I saw each of these. They follow NOTES.md or README.md, or neither rules them out, but they could hurt someone.
- **Should hours that were over when they were entered count as room?** In bug 1, Hana is 0 of 2 after
  the first save alone, though she could only have taken 16:00 and nobody booked it. NOTES.md counts a
  day whose hours were entered late. Time off that ends today brings back only the hours to come.
- **Should a host be able to erase a day that they've worked?** Hana and Ivo work today, and she hands her
  two calls to him, so she's 0 of 2. At 23:00 she marks today as away, and is 0 of 0.
- **Should ending time off early bring a backlog?** Hana takes five coming days off, and Ivo gets 20 calls
  on them. She ends it before it begins, is 0 of 10, and gets all of the next 12 calls on later days.
- **The run after days away isn't always short.** In README.md's example of Pat and Jo, after ten days
  Hana got ten calls in a row. You've accepted that there's a run.
- **Mail about time off can arrive in the wrong order.** The relay put off one mail, so Hana got "Your
  time off has been ended early", and five minutes later "You have time off". She could miss calls.
- **An undo can fail to give back the call.** Ann has two calls, the cap is lowered to 1, and she cancels
  the wrong one. Her undo is refused. An undo can also go to a colleague while the old host is free.
  Both are open questions in NOTES.md.
- **A clock that's set back over midnight books a leaver.** Hana was disabled at 0:05, the clock went back
  90 minutes, and Ann got a call with her at 23:00. You've accepted that limit.

Smaller things: "Sam" and "Sam " with a space after it look the same in the Time off page's list of hosts,
and get no email address to tell them apart. A name of 100 letters with no space runs off a call's page.
