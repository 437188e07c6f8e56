# Crowd Claim Field Log

This is a web app for fact checkers who want to know whether a claimed attendance is plausible. An editor divides the place into zones of known area, and her checkers tap the dot pattern that matches each one. The whole team sees one bar, with the plausible headcount against the claim, and a report has a finding to quote. A reading goes stale after 20 minutes, so the bar widens until someone checks that zone again.

## From starting the server to copying a finding
You need Stet, and Node 22.15 or later. Start the server from this folder:

    ADMIN_EMAIL=you@example.com ADMIN_PASSWORD=a-long-password stet run --watch

1. Open http://127.0.0.1:8081, and sign in with that address and password. You're the editor.
2. Press **Load a practice event**. It claims 20,000 people, and five of its seven zones have a reading. The bar says 8,500–25,200, so the claim is plausible.
3. The page names South Lawn as the zone to check next. Press **Record**, and tap **Loose**. The bar narrows to 10,300–19,800, and the claim is now implausible.
4. Open **Report**, and press **Copy the finding**. You get this, with your own time and date:

> At 9:02 AM (UTC) on Mar 1, 2027, our checkers put the crowd at Harbor Square, Port Alder between 10,000 and 19,800 people. The figure of 20,000 given by the Riders' Alliance lies above that whole range, so it's implausible for that time. We allowed for anything from empty to packed in 1 of 7 zones, which had no reading in the previous 20 minutes.

A finding rounds its range outward to two significant figures, but stops short of a claim that lies outside it.

For a real event, press **New event**, add its zones on **Set up**, and open the log. One minute may not be the crowd at its largest, so give the claim's period there too. Once that's over, the claim is judged against the crowd's peak in it. If you change an open log's zones, the verdict pauses until an editor presses **The zones cover the place**.

On **People**, invite colleagues, or let in those who have created an account. `stet run` prints the mail that it would send. Any editor can demote or disable another.

## Known limits
Demoting or disabling an editor cancels the unaccepted invitations that she was the last to send. That has two limits, so look through **People** afterward:
- Anyone who has already accepted stays, even if that's another address of her own.
- So does an invitation from before the app saved who sent them. Cancel it by hand, or send it again so that it has a sender.

There are these others:
- "Taksim Meydanı" and "TAKSİM MEYDANI" are taken as two zones.
- A peak from nobody to a packed place says "But no zone has a recent reading", even if they all have one.
- The Log's search doesn't find a time such as "9:04", or a band such as "4–5".
- A name in Arabic scrambles the figure after it.
- Notices about the signal can cover a small phone's last row of patterns.
- A Rename, a sketch drawing or a "Cancel the invitation" that the network holds up can undo a later one.
- If a period's last reading takes over a second to save, a page can briefly judge the peak without it.

## What's proved, and what's only tested
To check the program, run `stet prove --thorough` and then `stet test --thorough --scripts`, which needs Chromium.

These are proved of the calculations, for any zones, readings and time:
- A zone counts by its latest reading that hasn't been withdrawn, or from empty to packed if that isn't recent. The range is the sum of the zones.
- A claim is implausible only outside the whole range. If each recent reading is still right, and no zone has over five people to a square meter, the true number in the zones is never called implausible.
- The bar has no verdict exactly when its log is being set up, has no zones or is paused.
- No zone is sure to narrow the range by more than the one that's picked to check next.
- The peak runs from the range's highest low end to its highest high end, over every instant of the period. It has no verdict until the period is over. If the log is open, the page's copy also has to be known to be current a second past the period's end.
- Rounding only widens a range, and never moves the claim into it or out of it.

These are proved of the server:
- Someone who is waiting to be let in is refused by every call about an event, in the same words. That the proof misses no such call is tested.
- Only an editor changes an event, its zones or its period. Adding, removing or resizing a zone pauses an open log.
- A reading is in its own checker's name, and is never removed or rewritten. Only they can withdraw it.
- A closed log's claim, period, zones and readings don't change, and an editor can always reopen it.
- An editor can't confirm the zones or change the period if her screen missed a change to them, nor close the log if it missed a reopening.
- A teammate who asks for an event is sent all of its saved zones and readings, and no others.

The proofs trust Stet's store, and its word for who is calling. They don't cover a call that panics, how long a reply takes, or data that another release saved. That a new reading goes after every earlier one is checked on every call.

The rest is only tested:
- Tests cover what a screen shows and sends. That includes which log and time it gives the calculations, how it learns that its log is current, the words of a finding, and asking before a withdrawal.
- They cover accounts, roles and invitations, that a visitor is refused, and that only an editor sees an email address.
- They also cover each band's density, which spellings count as the same name, and that a change is saved just once through lost replies, races and crashes.

## Reading the code
NOTES.md has the rules, and AGENTS.md says where things are and how to change them.

The page uses Stet's look, data table, dialogs, toasts, menus, avatars and icons. It leaves out `tabs`, since an event's screens have addresses of their own, and `relative_time`, which goes by the device's clock. It needs neither `zoomable` nor `sortable`, since the sketch fits a phone and zones keep one order.

## Putting it online
Stet's pages are experimental. When you upgrade, take a backup first, since an older release may not open a newer one's data, and then have everyone reload the page.

For a hosting service, run `stet release --verify --target x86_64-linux-gnu` and then `stet deploy docker`, which adds a Dockerfile and out/backup. Ship everything in out/, and give it these settings. `stet doc DEPLOY BACKUPS` has the rest.
- HOST=0.0.0.0 serves other machines, and PORT is 8080 by default. HOSTS lists the names that people call it by, separated by commas, such as notes.example.com or a router's nas.lan or nas.fritz.box. The server refuses any other, apart from an address or a local name such as localhost.
- STET_BEHIND_PROXY=https says that a proxy in front of it handles TLS. With no proxy, as on a local network, set it to `none`. Passwords and cookies then travel unencrypted.
- DATA is the folder that it saves in, which has to be on a disk that lasts. After the first start, set DATA_THERE=1, so that it won't start empty if that disk is missing. Back it up with `out/backup --from FOLDER --to NEW_FOLDER`, and never with cp.
- ADMIN_EMAIL and ADMIN_PASSWORD add an editor. Use an address that's yours, since its mail can reset the password. If no editor can sign in, a new address adds another.
- SMTP is the mail relay's HOST:PORT, and SMTP_LOGIN is user:password@HOST if it needs a login. MAIL_FROM is the sender's address, and SITE_URL is where a mail's links lead.
