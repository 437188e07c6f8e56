# Crowd Claim Field Log

An organizer says that twenty thousand people are in the square. An editor divides it into zones of known area, and her checkers tap the dot pattern that matches each one. The whole team sees one bar, with the plausible headcount against the claim, and the zone to check next. A reading goes stale after 20 minutes, so the bar widens again, even on a phone that has lost its signal. A report gives the range over time, the workings, and a finding to quote.

NOTES.md has the rules, and the questions that the brief left open.

## Starting it

    ADMIN_EMAIL=you@example.com ADMIN_PASSWORD=a-long-password stet run --watch

Open http://127.0.0.1:8081, sign in with those as the editor, and press **Load a practice event**. On **People**, invite colleagues, or let in those who have created an account. `stet run` prints the mail that it would send. Any editor can demote or disable another.

It needs Node 22.15 or later. To check it, run `stet prove --thorough` and `stet test --thorough --scripts`, which needs Chromium.

## What's proved
For every mutation, in src/rules.stet:
- Only an editor changes an event or its zones, and a closed log's claim and zones don't change.
- A new reading is by someone on the team, in their own name, at the server's time, and of a zone in an open log.
- A reading is never removed. Its only change is that its own checker withdraws it, once.
- A zone that has readings is never removed.
- A checker can only say where they themselves are heading.

For any zones, log and time, in share/:
- A zone counts by its last reading that isn't withdrawn, if that's under 20 minutes old, and otherwise from empty to packed. A new visit replaces the last, and changes no other zone.
- The range is the sum of the zones', and is never more than they hold when packed.
- With no new readings, and none dated in the future, the range never narrows.
- Once a log has been opened and has zones, its claim is implausible exactly when it lies outside the range.
- If each recent reading is right, and no zone has over five people to a square meter, the true number in the zones is never called implausible.
- While any zone lacks a recent reading, one is named, and checking no other is sure to narrow the range by more.

## What's only tested
- That outsiders see nothing. The tables are private, and reading one takes a `Teammate`, which is proved to be refused to anyone below a checker. That no reply gives an event away is tested, by comparing an outsider's replies with an event and without one.
- That an allowed call is saved, once and as it was sent, through lost replies, races and crashes.
- That the count is given the right zones, readings and time.
- All that the page shows, including the report's history, "Best for you" and "Refresh next".
- Accounts, roles and names.

## Reading the code
Start with share/estimate.stet, the count that both the server and the page run. The server is in src/, where state.stet has the data and access.stet says who may see it. The page starts in site/src/app.stet.

The page uses Stet's look, data table, dialogs, toasts, menus, avatars and icons. It leaves out:
- `tabs`, since an event's screens are links with addresses of their own.
- `relative_time`, which goes by the device's clock, where a reading ages by the server's.
- `zoomable`, since the sketch is a coarse grid that fits a phone, and `sortable`, since zones keep one order.

## Putting it online
Stet's pages are experimental.

For a hosting service, run `stet release --verify --target x86_64-linux-gnu` and then `stet deploy docker`, which adds a Dockerfile and out/backup. Ship everything in out/, and give it these settings. `stet doc DEPLOY BACKUPS` has the rest.
- HOST=0.0.0.0 serves other machines, and PORT is 8080 by default. HOSTS lists the names that people call it by, separated by commas, such as notes.example.com or a router's nas.lan or nas.fritz.box. The server refuses any other, apart from an address or a local name such as localhost.
- STET_BEHIND_PROXY=https says that a proxy in front of it handles TLS. With no proxy, as on a local network, set it to `none`. Passwords and cookies then travel unencrypted.
- DATA is the folder that it saves in, which has to be on a disk that lasts. After the first start, set DATA_THERE=1, so that it won't start empty if that disk is missing. Back it up with `out/backup --from FOLDER --to NEW_FOLDER`, and never with cp.
- ADMIN_EMAIL and ADMIN_PASSWORD add an editor. Use an address that's yours, since its mail can reset the password. If no editor can sign in, a new address adds another.
- SMTP is the mail relay's HOST:PORT, and SMTP_LOGIN is user:password@HOST if it needs a login. MAIL_FROM is the sender's address, and SITE_URL is where a mail's links lead.
