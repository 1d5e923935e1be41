# Reviews

Bugs 1, 2, 3, 5 and 6 below have been fixed. The owner has left bug 4 and the questions as they are, and
README.md gives the main ones as known limits.

## 2027-01-08, at 14933e5

I found four bugs. None loses data, books a host twice or shows anyone another customer's call.

### What I tried
- **The built server.** 12 customers and 4 hosts booked, moved, canceled, undid, handed over and took
  time off at once, through three kills. Nobody was booked twice or over their limit, and the chart
  added up. I also tried strangers and wrong roles, dates from year 0 to 9999, odd names through a mail
  relay, inviting someone twice, and data that the first release saved.
- **The largest time off.** A year off that cancels 8,760 calls took 1.9 s, and every cancellation was
  mailed, with a kill part way.
- **The pages, in scenes.** The undo button with a lost reply, a hidden tab, an offline tab, Back and a
  new host. Also odd addresses, a topic left on a shared browser, clock changes and screenshots.

Below, weights are 1, limits are 4, hours are 9:00 to 17:00 and the team is in UTC, unless it says
otherwise. Today is Monday, March 1, 2027. "0 of 2" means no calls against a target of 2.

### Bugs, worst first
1. **Hours that are over can still turn a day away into calls to catch up on.**
   - Input: Ivo works today and tomorrow, and has today's calls at 10:00, 11:00, 12:00 and 13:00. Hana
     has no hours. At 15:30 she presses "Select weekdays" and "Save hours". She then selects today,
     unticks 16:00 and saves again. That leaves her only hours that had begun before she entered them.
     Ann books tomorrow at 9:00, 10:00, 11:00 and 12:00.
   - Right: today adds nothing to Hana's target, and tomorrow's calls go two each. SPEC.md says that days
     away never create calls to catch up on, and README.md said that hours which are over can't make a
     day away a day worked. Those same hours are refused if she saves them in one step.
   - Seen: both saves go ahead. The chart has Hana 0 of 2 and Ivo 4 of 2, and she gets all four of
     tomorrow's calls.
2. **One customer's canceled calls push every real call out of a host's Recent calls.**
   - Input: only Hana works today. Ann books 10:00 and 11:00. Bo books and cancels 12:00 fifty times,
     which is within his allowance. At 14:00 Hana opens My calls.
   - Right: Ann's two calls are listed. README.md said that canceled calls can't swamp a list, and that
     My calls drops no booked call for them. NOTES.md says only "the latest 50".
   - Seen: Recent calls has Bo's 50 canceled calls, and neither of Ann's. A host has no other list of them.
3. **When the customer's clocks go back, two different hours have the same label.**
   - Input: Hana works 4:00 to 8:00 on November 7, 2027. A customer in New York opens the booking page.
   - Right: they can tell the four hours apart, and each is shown as lasting an hour.
   - Seen: the buttons are 12:00 AM, 1:00 AM, 1:00 AM and 2:00 AM. The first 1:00 AM is confirmed as
     "1:00 AM – 1:00 AM, America/New York time", and the second as "1:00 AM – 2:00 AM", with nothing to say
     that it's the later one.
4. **After a change of time zone, a call that has ended blocks an hour that's still to come.**
   - Input: Hana works 10:00 to 12:00 today, and Ann has a call at 10:00. At 11:10 the manager changes the
     zone to America/New_York, where it's 6:10.
   - Right: 10:00 and 11:00 in New York are both offered. Hana works them and has no call then, and
     README.md says that an hour is offered exactly when a host is free in it.
   - Seen: only 11:00 is offered. "Mark as away" is refused with "You have a call at 10:00 on Monday,
     March 1. Keep that hour, or hand the call over first", though that call is over.

### For the owner to decide
I saw each of these. They follow NOTES.md or README.md, or neither rules them out, but they could hurt someone.
- **Should hours that were over when they were entered count as room?** In bug 1, Hana is 0 of 2 after
  the first save alone, though she could only have taken 16:00 and nobody booked it. NOTES.md counts a
  day whose hours were entered late. Time off that ends today brings back only the hours to come.
- **Should a host be able to erase a day that they've worked?** Hana and Ivo work today, and she hands her
  two calls to him, so she's 0 of 2. At 23:00 she marks today as away, and is 0 of 0.
- **Should ending time off early bring a backlog?** Hana takes five coming days off, and Ivo gets 20 calls
  on them. She ends it before it begins, is 0 of 10, and gets all of the next 12 calls on later days.
- **The run after days away isn't always short.** In README.md's example of Pat and Jo, after ten days
  Hana got ten calls in a row. You've accepted that there's a run.
- **Mail about time off can arrive in the wrong order.** The relay put off one mail, so Hana got "Your
  time off has been ended early", and five minutes later "You have time off". She could miss calls.
- **An undo can fail to give back the call.** Ann has two calls, the cap is lowered to 1, and she cancels
  the wrong one. Her undo is refused. An undo can also go to a colleague while the old host is free.
  Both are open questions in NOTES.md.
- **A clock that's set back over midnight books a leaver.** Hana was disabled at 0:05, the clock went back
  90 minutes, and Ann got a call with her at 23:00. You've accepted that limit.

Smaller things: "Sam" and "Sam " with a space after it look the same in the Time off page's list of hosts,
and get no email address to tell them apart. A name of 100 letters with no space runs off a call's page.

## 2027-01-08, a second review, at d197c68

I looked where the first review didn't, and found two more bugs. They're numbered after its four. Neither
loses data or shows anyone another customer's call.

### What I tried
- **Putting it online,** as README.md says. Bug 5 stopped that, so I couldn't try a backup or the Dockerfile.
- **Accounts, on the built server.** A change of role or a disabling while that person's request is on its
  way, two managers demoting each other at once, old invitations, odd addresses, and restarts with an
  ADMIN_EMAIL that's demoted, taken or only invited. Only the race in bug 6 went wrong.
- **Mail.** A relay that keeps putting off one customer's 120 mails delayed another's by 5 s at most. I also
  tried outages of 60 and 76 hours, and a SITE_URL with a path or a last slash.
- **Size.** With 60 hosts, 6,720 calls with the longest topic and 20,000 invitations, Team calls, People and
  the chart each answered within 0.2 s. Every host had 112 calls, and all the mail went.
- **The pages, in scenes.** People, Settings, Shares, Team calls, moving and joining, with other people's
  changes arriving under an open dialog, a manager demoted with a page open, and pictures on a phone.

The team and its hosts are set up as in the first review.

### Bugs, worst first
5. **The app can't be released, so README.md's way to put it online fails at its first step.**
   - Input: in a clean checkout, run `stet release --verify --target x86_64-linux-gnu`, and then
     `stet deploy docker`.
   - Right: out/ has a release, with a Dockerfile and out/backup, as "Putting it online" says.
   - Seen: "FAILED: 7 errors. Nothing was built." Each is an unproved guard in src/rota.stet, at lines 33, 60,
     63, 67 and 78. `stet deploy docker` then says that out/ has no release, so there's no out/backup either.
     A plain `stet release` fails too. `stet build` works, and the gate doesn't try a release.
6. **A customer who confirms while they're being made a host gets the call, and can then host it themselves.**
   - Input: Hana works tomorrow. Ann confirms 10:00 just as the manager makes her a host. To get it every
     time, send the headers of Ann's `booking/confirm`, make her a host, and then send the rest.
   - Right: one of the two is refused. NOTES.md says that only customers book, and that a customer can't
     join the team while they have a call to come.
   - Seen: both go ahead. That also happened in 58 of 100 tries with two ordinary requests sent together.
     Ann then enters tomorrow's hours and is given Bo's call at 10:00, so her My calls has two calls in that
     hour. Once Bo cancels, Hana hands Ann's call over, and it goes to Ann. She's mailed "Your call is
     booked … with ann", and the chart counts it as hers.
   - An undo gets through in the same way, though README.md calls it proved that a customer can't undo once
     they've joined the team. I left README.md as it is.

### For the owner to decide
I saw each of these. They follow NOTES.md or README.md, or neither rules them out, but they could hurt someone.
- **Should a call be canceled when colleagues could have covered them all?** Hana has calls at 9:00 and 10:00.
  Ivo works both hours with a limit of 1, and Jo, who entered hours after him, works only 9:00. When Hana is
  disabled, Ivo gets 9:00, and 10:00 is canceled. Her preview of time off says the same. Jo could have had
  9:00, and Ivo 10:00.
- **Should a limit that's raised in the evening count for that day?** Hana's limit is 1 and Ivo's is 8. She takes
  one of today's eight calls, and is 1 of 1. At 23:00 she raises it to 8 for tomorrow, is 1 of 4, and gets the
  next seven calls.
- **Should a manager's invitations outlast them?** Max invites a second address as a manager, and is then
  disabled. The link still works, and gives a manager's account. It's listed under People.
- **Should "Make manager" ask first?** One press in a customer's menu lets them see every call and disable the
  other managers. "Disable" and "Make customer" do ask.
- **Should mail be given up after three days?** Hana cancels a call that's nine days away, and the relay is down
  for 76 hours. Ann is never mailed. After 60 hours she is. Neither README.md nor NOTES.md gives that limit.
- **Should Shares tell namesakes apart?** Two hosts called Sam have rows with the same name and no address, so
  the manager can give a weight to the wrong one.
- **Should a handover take that hour off offer?** Hana hands 9:00 to Ivo, and then gets the next call that's
  booked at 9:00. Nothing reminds her to take the hour away.

Smaller things: "Select weekdays" drops the days that were selected in another month, so pressing it in March
and in April and then saving saves only April. If a host has no meeting link, a call's page stops saying that
they "will contact you" once it begins. A meeting link with a space after it is refused with "Enter a link that
begins with https://". Typing "America/New_York", as the mail spells it, finds no time zone in Settings.
