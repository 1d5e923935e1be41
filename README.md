# Team Appointment Slots

A booking page for a team, written in Stet. Customers pick an hour from one combined calendar, and the app gives the call to the free host who is furthest below their share.

- **Customers** see the free hours in their own time zone, and sign in to confirm. They can move a call, cancel it or add it to their calendar.
- **Hosts** enter their dates, hours, daily limit and meeting link, and can hand a call to a colleague.
- **Managers** invite the hosts, give each a weight, and see a chart of calls against targets. Any manager can demote or disable another.

[NOTES.md](NOTES.md) has the rules, and the questions that the brief leaves open.

## Starting it

    ADMIN_EMAIL=you@example.com ADMIN_PASSWORD=a-long-password stet run --watch

Open http://127.0.0.1:8081 and sign in as that first manager. Set the time zone under Settings, and invite hosts under People. `stet run` prints each email, so look there for invitations and codes to join. It needs Node 22.15 or later, and some tests need Chromium.

    stet prove --thorough
    stet test --thorough --scripts

## What's proved and what's tested

Proved:
- A host's shift never holds more calls than its limit, or a call in an hour that they don't work, and adding a call never replaces another. Copying a host's new limit to their shifts is only tested.
- The host who is chosen is free, no free host is further below their target, and a call is turned away only if nobody is free. The sum that gives a target, and passing it the right days, are only tested.
- A day away changes nothing in a host's standing, however busy it was.
- The one function through which queries and mutations read a call gives a customer exactly their own, and a host none but their own and those that they host. That replies leak nothing in other ways is only tested.
- Only a manager changes a weight or the settings, and nobody changes another's preferences.

Checked on every change, which isn't saved if it fails:
- Each booked call has its hour in its host's shift. It's proved that, given this, no host is booked twice.
- No customer has two calls in an hour, and the past isn't changed.
- Only a call's customer, its host or a manager changes it, and only a host adds to their hours.

Only tested: customers confirming together, crashes and lost replies, screens that are out of date, time zones, people leaving, mail, and all that the page shows. src/main.tests compares the whole server with a plain model, on generated histories.

## Finding your way

src/ is the server. Start with rota.stet (shifts) and shares.stet (who gets a call), and then read state.stet, rules.stet and access.stet. site/src/ has a file for each screen.

The page uses Stet's look, data table, dialogs, toasts, tabs, menus and combobox. The chart and the month calendar are drawn by hand, since this copy of Stet has no part for them. Tooltips aren't used, since the chart prints each figure beside its bar.

Each booking reads every saved day. With 20 hosts, a year of hours and 4,000 calls, that took about 5 ms.

## Putting it online
Stet's pages are experimental, and `stet doc KNOWN.pages` lists their known bugs.

For a hosting service, run `stet release --verify --target x86_64-linux-gnu` and then `stet deploy docker`, which adds a Dockerfile and out/backup. Ship everything in out/, and give it these settings. `stet doc DEPLOY BACKUPS` has the rest.
- HOST=0.0.0.0 serves other machines, and PORT is 8080 by default. HOSTS lists the names that people call it by, separated by commas, such as notes.example.com or a router's nas.lan or nas.fritz.box. The server refuses any other, apart from an address or a local name such as localhost.
- STET_BEHIND_PROXY=https says that a proxy in front of it handles TLS. With no proxy, as on a local network, set it to `none`. Passwords and cookies then travel unencrypted.
- DATA is the folder that it saves in, which has to be on a disk that lasts. After the first start, set DATA_THERE=1, so that it won't start empty if that disk is missing. Back it up with `out/backup --from FOLDER --to NEW_FOLDER`, and never with cp.
- ADMIN_EMAIL and ADMIN_PASSWORD add a manager. Use an address that's yours, since its mail can reset the password. If no manager can sign in, a new address adds another.
- SMTP is the mail relay's HOST:PORT, and SMTP_LOGIN is user:password@HOST if it needs a login. MAIL_FROM is the sender's address, and SITE_URL is where a mail's links lead.
