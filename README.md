# Team Appointment Slots

This is a booking page for a team that takes hour-long calls, written in Stet. Customers pick an hour from one combined calendar, and the app gives the call to the free host who is furthest below their share.

- **Customers** see the free hours in their own time zone, and sign in to confirm. They can move a call, cancel it or add it to their calendar, and have 15 minutes to undo their own cancellation.
- **Hosts** enter their dates, hours, daily limit and meeting link, and can hand a call to a colleague. They can take time off, after a preview of which calls go to colleagues and which are canceled, and end it early.
- **Managers** invite the hosts, give each a weight, and see a chart of calls against targets. They can cap each customer's upcoming calls, and enter or end anyone's time off. They can take calls too, by entering hours. Any manager can demote or disable another.

[NOTES.md](NOTES.md) has the rules.

## Your first call

You need Stet, and Node 22.15 or later. Start a new server from this folder:

    ADMIN_EMAIL=you@example.com ADMIN_PASSWORD=a-long-password stet run

It's ready when it prints `ready 8080`. It saves its data in data/, and prints each email instead of sending it. You'll play three people in one browser, and "Sign out" is in the menu under your name.

1. **Invite a host.** Open http://127.0.0.1:8080, press "Sign in", and give the address and password above. You're now the team's manager. Under People, press "Invite someone", enter Hana and hana@example.com, and press "Invite".
2. **Enter her hours.** Find "You're invited" in the terminal, and open the link below it. Choose a password, such as hanas-password, press "Set password" and "Sign in with it", and sign in as hana@example.com. Under My hours, select tomorrow and press "Save hours". Then sign out.
3. **Book a call.** The booking page now offers her hours, which are 9:00 to 17:00 UTC, in your own time zone. Pick one, press "Create an account", enter ann@example.com, Ann and a password, and press "Join". Find "Your code to join" in the terminal, enter the code below it, and press "Join" again. Press "Confirm call", and the page says "Your call with Hana". Then sign out.
4. **See the chart.** Sign in as you@example.com, and open Shares. Hana is at "1 of 1", which is one call against a target of one.
5. **Share the work.** Save hours for the same day under your own My hours, and open Shares again. Hana is now at "1 of 0.5" and you're at "0 of 0.5", so the next call will be yours.

For a real team, first set its name and time zone under Settings.

## What's proved and what's tested

In short, it's proved that no host is booked twice or beyond their daily limit, that a call goes to the free host who is furthest below their share, and that a customer's lists show only their own calls. Pages, mail and time zones are only tested. The rest of this part says where each proof stops.

A rule that's **proved** holds for every input. One that's **checked** is tried on every change as the server runs, and a change that breaks it isn't saved. One that's **only tested** has been tried on examples.

These limits apply to all the proofs:
- They're about the server. They trust Stet's sign-in, and its store, which saves changes one at a time.
- They say what happens if a request goes ahead, and not that it will, unless they say so below.
- Those about daily limits and time off suppose that the machine's clock never goes back.
- Those about double booking, hours, limits, weights and time off start from a new server. If another release saved the data, a start checks that its calls and hours agree, but not its limits, weights or time off.

### Hosts' hours and limits
Proved of every change, including any kind that's added later:
- No host is booked twice, or in an hour that they don't work on the team's clock.
- No host is given a call beyond their daily limit. Today and later days go by their present limit and weight.
- No host is given an hour that has begun, so such an hour adds nothing to their target.
- Only a manager changes a weight or the settings, and nobody changes another's limit or meeting link.

It's also proved that a host can't save a new limit that's below a later day's calls.

Checked:
- Calls and hosts' hours agree, a call starts when its hour does, and the time zone stays until every call has ended.
- A day that's over, or a call that has begun, isn't changed.
- Only a host adds to their hours, unless a manager gives back those that time off set aside.
- A host whose hours change gets none that has begun. They keep one that they had, get one that's still to come, or have none.

Time zones, working out when an hour begins, and saving the chosen hours that haven't begun are only tested.

### Who gets a call
Proved:
- A call that's booked, moved, handed over or brought back goes to the free host who is furthest below their share, with ties settled as NOTES.md says. Every saved day counts, but that call doesn't.
- The step that covers one call, when its host leaves or takes time off, follows the same rule. It cancels the call only if nobody is free.
- A target is the host's part, by weight, of the calls on each day that they work. A part is never more than their *room*, which is how many of those calls their limit and hours allowed, and what doesn't fit goes to the others.
- A day's parts add up to its calls, apart from rounding, and a host who is at their limit is owed nothing for that day.
- A day away changes neither that host's target nor their calls, though it can change their colleagues', and so who is next. A day away is one with no hours saved, and a host can change today's until midnight.

Only tested:
- Each of a leaver's calls gets that step, calls are covered soonest first, and a leaver loses their hours and time off.
- The order in which hours were entered, which settles a tie, survives other changes and restarts.
- The chart, which uses the proved sums, picks the right days and sends the right figures.

### Booking and undoing
Proved:
- An hour is offered exactly when a host is free in it and it gives the team's notice. "Known limits" has an exception, for the day of a change of time zone.
- A booking or an undo that passes the other checks is refused only if nobody is free. Those checks are who may ask, the cap, the day's allowance, that the time is valid, that the customer has no call then, and that an undo's page is up to date.
- No booking or undo takes a customer over the cap, counting all their booked calls that haven't begun. The cap refuses nobody who is under it.
- Nobody on the team books or undoes, even if they joined it while their request was on its way.
- "Cancel call" records whether it was the customer who canceled. Only then can they undo it, for 15 minutes or until the call's start if that's sooner. Nobody else can, and the server offers an undo on just those terms.
- An undo books the same call again, with its time and topic, though not always its host. It changes no other call, and a booked call can't be undone.

Checked:
- Whichever mutation books a call or brings one back, it respects the cap and isn't for someone on the team. Nobody joins the team with a call to come.
- No customer has two calls in an hour, and nobody books in another's name or uses up their allowance.
- Only a call's customer, its host or a manager changes it.
- A cancellation is saved as the customer's only if they made it. Only they bring such a call back, and no other canceled call comes back.

Only tested:
- The free hours are listed in order, and the right ones are offered for a move.
- The other checks, apart from the cap, refuse no more than they should.
- An undo needs no notice, and counts toward the day's allowance.

### Time off
Proved:
- After any change, no host has a call to come or a free hour during their time off. They keep only the hours of calls that have begun, so a whole day off adds nothing to their target.
- Only its host or a manager can preview, confirm or end it.
- Confirming makes just the chosen days time off, and cancels only calls that the page says it showed as "Will be canceled".
- Ending it changes no call, and gives its host no hours but those that were set aside.
- "Mark as away" leaves a day of time off as time off, with no hours set aside.

Checked:
- Time off has no free hour or call to come. Only its host or a manager changes it, and never for a day that's over.
- Only hours that the host had entered are set aside.

Only tested:
- The right dates are accepted, and the right people see the lists of time off.
- A preview agrees with confirming, and the page sends the right list of calls.
- Time off leaves other days' calls and hours alone, and "Mark as away" leaves what's set aside for other days.
- The hours that were set aside do come back, from the right day and hour.

### Privacy and lists
Proved:
- My calls and a call's page show only calls that the reader booked, hosts or manages. A customer can always open their own.
- Apart from the hour that it takes up, someone else's call makes no difference to what a customer is told on a call's page, in the calendars for booking and moving, or about whether they may change or undo a call.
- My calls has at most 50 upcoming calls that are canceled, and Team calls at most 1,000 canceled ones. Those limits drop no booked call.
- Recent calls has at most 50 canceled calls. It has either 50 booked ones, or every one that's over and that the reader booked, or hosted if they're still on the team.

Only tested:
- The right calls are found for My calls and Team calls, and none is left out. Recent calls has the latest ones, in order, with the right canceled ones among them.
- The length and order of My calls give nothing away, and nor does any other reply.
- Outsiders can't tell who works, how many do, who has time off, who booked a call or what it's about. src/access.tests compares the replies but not their timing, which may show when something was saved.

### The rest is only tested
- A move, a handover, a cancellation or a change of hours or time off goes ahead when it should, even at the cap, and the checks above never stop a good request.
- Scenes try races, crashes, lost replies, screens that are out of date, mail and its order when the relay fails, and all that the page shows, such as the offset after a time that comes twice.
- src/main.tests compares the whole server with the plain model in src/model.tests, on generated histories of calls, undos, hours, caps, time off, leavers, passing days and restarts.
- test/large_team.py has the built server disable a host with 1,000 calls in a team of 100, or give them a year off and end it, and then undo a cancellation. test/joining_team.py races a booking against a change of role.
- test/release.py builds a release, and slow/put_online.py starts one on an earlier version's data.

These commands run the proofs and the tests, some of which need Chromium or Python 3. The last one fails at `stet deploy docker` if your copy of Stet lacks its tools.

    stet prove --thorough
    stet test --thorough --scripts
    slow/put_online.py

## Known limits

- **A host who is new or back from days away can still get a run of calls,** though a shorter one than if targets ignored room. Say that Pat and Jo work only at 9:00, and one call a day comes then. Each has room for it, but only one can take it, so Ivo, who takes the rest, ends a call further above his target each day. Hana then goes before him until they're level. The owner accepts that.
- **On the day of a change of time zone, a call that has ended keeps its hour.** If that hour is still to come on the new clock, its host isn't offered for it and can't take it away.
- **A limit that's raised counts for all of today, and days that come back from time off count as worked.** Either can bring a run of calls.
- **Covering calls soonest first can cancel one that another order would have saved,** when a host leaves or takes time off.
- **Invitations outlast the manager who sent them,** until they're withdrawn under People.
- **Mail is given up after about three days,** and mail about time off can arrive out of order.
- **Don't set the machine's clock back over midnight.** Yesterday's last hours can then be offered again, even a leaver's.
- **A team in America/Havana is an hour off until March 14, 2027,** since Stet's table of time zones lacks that winter.

## Finding your way

src/ is the server. Start with rota.stet, which has a host's *shift*, their hours and calls on one day, and shares.stet, which chooses who gets a call. Then read state.stet, rules.stet and access.stet. What's proved is stated in fairness.stet, promises.stet and privacy.stet, which never run, and rounds.stet has the lemmas about room. The tests' shared helpers are in helpers.tests. site/src/ has a file for each screen.

`stet run --watch` follows your edits, and serves the page on port 8081. Links in its mail still name port 8080, so change that before you open one.

The page uses Stet's look, data table, dialogs, toasts, tabs, menus and combobox. The chart and the month calendar are drawn by hand, since this copy of Stet has no part for them. A host's own time off is a plain list, since each entry is just its dates. Tooltips aren't used, since the chart prints each figure beside its bar.

Each booking reads every saved day. With 20 hosts and a year of hours, that takes 5 to 8 ms. Removing a host is proved to read them only once, and takes 0.2 s if they have 1,450 calls. With 100 hosts on every hour of a year, a year off for one who has 8,760 calls takes 0.6 s to preview, 1.7 s to confirm and 0.9 s to end. An undo takes as long as a booking. A list of calls still goes through the canceled ones that it leaves out. My calls takes 30 ms for a host with 8,700 calls to come and 6,000 canceled ones.

## Putting it online
Stet's support for web pages is experimental, so try the app in the browsers that your customers use.

For a hosting service, run `stet release --verify --target x86_64-linux-gnu` and then `stet deploy docker`, which adds a Dockerfile and out/backup. Not every copy of Stet has the tools that those use. Without stet-theorem the release is built but isn't verified, and without stet-service-files and stet-backup there's no Dockerfile or out/backup. The copy that this app was built with had none of the three, so **`stet deploy docker` and a backup haven't been tried.** slow/put_online.py tries both.

Ship everything in out/, and run out/main with these environment variables.
- HOST=0.0.0.0 serves other machines, and PORT is 8080 by default. HOSTS lists the names that people call it by, separated by commas, such as notes.example.com or a router's nas.lan or nas.fritz.box. The server refuses any other, apart from an address or a local name such as localhost.
- STET_BEHIND_PROXY=https says that a proxy in front of it handles TLS. With no proxy, as on a local network, set it to `none`. Passwords and cookies then travel unencrypted.
- DATA is the folder that it saves in, which has to be on a disk that lasts. After the first start, set DATA_THERE=1, so that it won't start empty if that disk is missing. Back it up with `out/backup --from FOLDER --to NEW_FOLDER`, and never with cp.
- ADMIN_EMAIL and ADMIN_PASSWORD add a manager. Use an address that's yours, since its mail can reset the password. If no manager can sign in, a new address adds another.
- SMTP is the mail relay's HOST:PORT, and SMTP_LOGIN is user:password@HOST if it needs a login. MAIL_FROM is the sender's address, and SITE_URL is where a mail's links lead.
