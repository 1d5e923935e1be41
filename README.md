# Team Appointment Slots

A booking page for a team, written in Stet. Customers pick an hour from one combined calendar, and the app gives the call to the free host who is furthest below their share.

- **Customers** see the free hours in their own time zone, and sign in to confirm. They can move a call, cancel it or add it to their calendar, and have 15 minutes to undo their own cancellation.
- **Hosts** enter their dates, hours, daily limit and meeting link, and can hand a call to a colleague. They can take time off, after a preview of which calls go to colleagues and which are canceled, and end it early.
- **Managers** invite the hosts, give each a weight, and see a chart of calls against targets. They can cap each customer's upcoming calls, and enter or end anyone's time off. They can take calls too, by entering hours. Any manager can demote or disable another.

[NOTES.md](NOTES.md) has the rules.

## Starting it

    ADMIN_EMAIL=you@example.com ADMIN_PASSWORD=a-long-password stet run --watch

Open http://127.0.0.1:8081 and sign in as that first manager. Set the time zone under Settings, and invite hosts under People. `stet run` prints each email, so look there for invitations and codes to join. It needs Node 22.15 or later, and some tests need Chromium or Python 3.

    stet prove --thorough
    stet test --thorough --scripts
    slow/put_online.py

## What's proved and what's tested

Each rule here is proved, and is followed by where its proof stops. A host's *shift* is their hours and calls on one day.

- **No host is booked twice, or in an hour that they don't work.** That holds after every change, including any kind that's added later.
  - The hours are those on the team's clock. That a call starts when its hour does is checked at run time, and time zones are only tested.
- **No host is given a call beyond the daily limit that they set.** Today and later days always go by the host's present limit and weight, and a new limit is never below a later day's calls. Only a manager changes a weight or the settings, and nobody changes another's limit or link.
  - That earlier days aren't changed is checked at run time.
- **A call goes to the free host who is furthest below their share,** whether it's booked, moved, handed over or brought back by an undo. Every saved day counts, but that call doesn't. A tie goes to the greater weight, and then to whoever entered that day's hours first.
  - When a host leaves or takes time off, the step for one call is proved: it goes by that rule, and is canceled only if nobody is free. That each of a leaver's calls gets that step, that calls are taken soonest first, and that a leaver loses their hours and time off, are only tested.
  - That the order in which hours were entered survives other changes and restarts is only tested.
- **A target is the host's part, by weight, of the calls on each day that they work, up to their room.** Their room is how many of those calls their limit and hours would have let them take, and what doesn't fit is divided among the others. A day's parts add up to its calls, apart from rounding, and a host who is at their limit is owed nothing for that day.
  - The chart uses the same sums, but the days that it picks and the figures that it sends are only tested.
- **A day away changes neither that host's target nor their calls,** however busy it was. It can change their colleagues', and so who is next. See "Known limits" below.
  - The proof takes a day away to be one with no hours saved, and a host can change today's hours until midnight.
- **No change gives a host an hour that has begun,** whether they save hours or come back from time off. A target counts only saved hours, so such an hour adds nothing to it.
  - Working out when an hour begins, and that the other chosen hours are saved, are only tested.
- **No host has a call to come, or a free hour, during their time off.** Confirming makes just the chosen days time off. The host then has no hours on them, but those of calls that have begun, so a whole day off adds nothing to their target.
  - Which dates are accepted, and that time off leaves the calls and hours of other days alone, are only tested.
- **Confirming time off cancels only calls that the page says were shown as "Will be canceled",** and only its host or a manager can preview, confirm or end it.
  - That the page sends the right list, that a preview agrees with confirming, and who sees the lists of time off, are only tested.
- **Ending time off changes no call, and gives its host no hours but those that were set aside.**
  - That those were hours that the host had entered is checked at run time. That they do come back, and from which day and hour, is only tested.
- **"Mark as away" leaves a day of time off as time off, with no hours set aside.**
  - That other days keep theirs is only tested.
- **Only a call's customer can undo its cancellation, and only if they canceled it themselves.** They have 15 minutes, or until the call's start if that's sooner, and can't once they've joined the team. The server offers an undo on just those terms.
  - "Cancel call" is proved to record whether the customer canceled. That no other change records a cancellation as theirs is checked at run time.
- **An undo never makes a second call.** It books the same call again, with its time and topic, though not always its host. It changes no other call, and a booked call can't be undone.
  - That it needs no notice, and counts toward the day's allowance, is only tested.
- **Nobody on the team books a call or undoes a cancellation,** even if they joined it while their request was on its way.
  - That nobody joins the team with a call to come is checked at run time.
- **An hour is offered exactly when a host is free in it** and it gives the team's notice.
  - On the day of a change of time zone, a call that has ended keeps its hour (see "Known limits"). The order of the list, and the hours that are offered for a move, are only tested.
- **A booking or an undo that passes the other checks is refused only if nobody is free.**
  - Those checks are who may ask, the cap, the day's allowance, that the time is valid and the customer has no call then, and for an undo, that the page is up to date. That they refuse no more than they should is proved of the cap, and only tested of the rest.
- **No booking or undo takes a customer over the cap,** counting every call of theirs that's booked and hasn't begun.
- **Customers see only their own calls.** My calls and a call's page show only calls that the reader booked, hosts or manages, and a customer can always open their own. Apart from the hour that it takes up, someone else's call makes no difference to what a customer is told on a call's page, in the calendars for booking and moving, or about whether a call is theirs to change or undo.
  - That My calls leaves none out, and that its length and order give nothing away, are only tested, as are all other replies.
- **Canceled calls never push a booked call out of a list.** The upcoming calls in My calls have at most 50 canceled ones and Team calls 1,000, and that limit drops no booked call. Recent calls has at most 50 canceled calls, and either 50 booked ones or every one that's over and that the reader booked, or hosted if they're still on the team.
  - Finding the calls for the first two lists is only tested. So is that the recent ones are the latest, in order, and which canceled ones are among them.

These limits apply to several rules:
- Unless a rule says when a request is refused, its proof covers only what happens if it goes ahead. That a move, a handover, a cancellation or a change of hours or time off does go ahead when it should, even at the cap, is only tested. So is that the run-time checks below never stop a good request.
- The proofs are about the server. They trust Stet's store, which saves changes one at a time, and its sign-in. Those about daily limits and time off suppose that the machine's clock never goes back.
- The first two rules, and that time off has no calls to come, are proved of a new server and of each change, and not of data that another release saved. A start checks that such data's calls and shifts agree, but not its limits, weights or time off.

Checked at run time on every change, which isn't saved if it fails:
- Calls and shifts agree, and time off has no free hour or call to come, as is also proved above.
- No new booking or undo takes a customer over the cap, whichever mutation makes it.
- Nobody on the team books a call or brings one back, whichever mutation does it, and nobody joins the team with one to come.
- No customer has two calls in an hour, and the past isn't changed.
- No host is given an hour that has begun, as is also proved above. When their hours for a day change, they keep one that they had, get one that's still to come, or have none.
- A call starts when its hour does, and the time zone stays until every call has ended.
- Nobody books in another's name or uses up their allowance, only a call's customer, its host or a manager changes it, and only a host adds to their hours, unless a manager gives back those that were set aside.
- A cancellation is saved as the customer's only if they made it, and only they bring such a call back. No other canceled call comes back.
- Only its host or a manager changes time off, and never for a day that's over. Only hours that the host had are set aside.

Only tested:
- That outsiders can't tell who works, how many do, who has time off, who booked a call or what it's about. src/access.tests plays each scene with two secrets, and compares the replies. It doesn't compare their timing, which may show when something was saved.
- Requests that race, crashes and lost replies, screens that are out of date, mail and its order when the relay fails, and all that the page shows, such as the offset after a time that comes twice.
- That the built server can disable a host who has 1,000 calls, or give them a year off and end it, in a team of 100, and then undo a cancellation (test/large_team.py).
- That just one goes ahead when the built server is sent a booking and a change of role together (test/joining_team.py).
- That a release builds (test/release.py), and that it starts on an earlier version's data (slow/put_online.py). That script also tries `stet deploy docker` and a backup, but it hasn't yet been run with a copy of Stet that has their tools, so those two are untested.
- The whole server against a plain model (src/main.tests and src/model.tests), on generated histories in which hosts have their own hours, days pass, the cap changes, cancellations are undone, time off is previewed, confirmed and ended, people leave and the server restarts.

## Known limits

- **A host who is new or back from days away can still get a run of calls,** though a shorter one than if targets ignored room. Say that Pat and Jo work only at 9:00, and one call a day comes then. Each has room for it, but only one can take it, so Ivo, who takes the rest, ends a call further above his target each day. Hana then goes before him until they're level. The owner accepts that.
- **On the day of a change of time zone, a call that has ended keeps its hour.** If that hour is still to come on the new clock, its host isn't offered for it and can't take it away.
- **A limit that's raised counts for all of today, and days that come back from time off count as worked.** Either can bring a run of calls.
- **Covering calls soonest first can cancel one that another order would have saved,** when a host leaves or takes time off.
- **Invitations outlast the manager who sent them,** until they're withdrawn under People.
- **Mail is given up after about three days,** and mail about time off can arrive out of order.
- **Don't set the machine's clock back over midnight.** Yesterday's last hours can then be offered again, even a leaver's.

## Finding your way

src/ is the server. Start with rota.stet (shifts) and shares.stet (who gets a call), and then read state.stet, rules.stet and access.stet. fairness.stet, promises.stet and privacy.stet state what's proved, and never run. rounds.stet has the lemmas about room. site/src/ has a file for each screen.

The page uses Stet's look, data table, dialogs, toasts, tabs, menus and combobox. The chart and the month calendar are drawn by hand, since this copy of Stet has no part for them. A host's own time off is a plain list, since each entry is just its dates. Tooltips aren't used, since the chart prints each figure beside its bar.

Each booking reads every saved day. With 20 hosts and a year of hours, that takes 5 to 8 ms. Removing a host is proved to read them only once, and takes 0.2 s if they have 1,450 calls. With 100 hosts on every hour of a year, a year off for one who has 8,760 calls takes 0.6 s to preview, 1.7 s to confirm and 0.9 s to end. An undo takes as long as a booking. A list of calls still goes through the canceled ones that it leaves out. My calls takes 30 ms for a host with 8,700 calls to come and 6,000 canceled ones.

## Putting it online
Stet's pages are experimental, and `stet doc KNOWN.pages` lists their known bugs.

For a hosting service, run `stet release --verify --target x86_64-linux-gnu` and then `stet deploy docker`, which adds a Dockerfile and out/backup. Not every copy of Stet has the tools that those use. Without stet-theorem the release is built but isn't verified, and without stet-service-files and stet-backup there's no Dockerfile or out/backup.

Ship everything in out/, and give it these settings. `stet doc DEPLOY BACKUPS` has the rest.
- HOST=0.0.0.0 serves other machines, and PORT is 8080 by default. HOSTS lists the names that people call it by, separated by commas, such as notes.example.com or a router's nas.lan or nas.fritz.box. The server refuses any other, apart from an address or a local name such as localhost.
- STET_BEHIND_PROXY=https says that a proxy in front of it handles TLS. With no proxy, as on a local network, set it to `none`. Passwords and cookies then travel unencrypted.
- DATA is the folder that it saves in, which has to be on a disk that lasts. After the first start, set DATA_THERE=1, so that it won't start empty if that disk is missing. Back it up with `out/backup --from FOLDER --to NEW_FOLDER`, and never with cp.
- ADMIN_EMAIL and ADMIN_PASSWORD add a manager. Use an address that's yours, since its mail can reset the password. If no manager can sign in, a new address adds another.
- SMTP is the mail relay's HOST:PORT, and SMTP_LOGIN is user:password@HOST if it needs a login. MAIL_FROM is the sender's address, and SITE_URL is where a mail's links lead.
