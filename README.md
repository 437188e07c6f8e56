# Crowd Claim Field Log

An organizer says that twenty thousand people are in the square. An editor divides it into zones of known area, and her checkers tap the dot pattern that matches each one. The whole team sees one bar, with the plausible headcount against the claim, and the zone to check next. A reading goes stale after 20 minutes, so the bar widens again, even on a phone that has lost its signal. A report gives the range over time, the workings, and a finding to quote, which names its time zone and rounds its range outward to two significant figures.

An attendance claim is about the crowd at its largest. So on **Set up** an editor can give the period that it's about, and once that's over the claim is judged against the crowd's peak in it, on Field, in the report and in the list of events. A page that has lost its signal gives no verdict on the peak until it has heard from the server that it has the period's whole log.

Changing an open log's zones pauses its verdict until an editor presses **The zones cover the place**. A closed log takes no readings or withdrawals until an editor reopens it.

NOTES.md has the rules.

## Starting it

    ADMIN_EMAIL=you@example.com ADMIN_PASSWORD=a-long-password stet run --watch

Open http://127.0.0.1:8081, sign in with those as the editor, and press **Load a practice event**. On **People**, invite colleagues, or let in those who have created an account. `stet run` prints the mail that it would send. Any editor can demote or disable another.

It needs Node 22.15 or later. To check it, run `stet prove --thorough` and `stet test --thorough --scripts`, which needs Chromium.

## Known limits
Demoting or disabling an editor cancels the unaccepted invitations that she was the last to send. That has two limits, so look through **People** afterward:
- Anyone who has already accepted stays, even if that's another address of her own.
- So does an invitation from before the app saved who sent them. Cancel it by hand, or send it again so that it has a sender.

There are these others:
- "Taksim Meydanı" and "TAKSİM MEYDANI" are taken as two zones.
- A peak from nobody to a packed place says "But no zone has a recent reading", even if they all have one.
- The Log's search doesn't find a time such as "9:04", or a band such as "4–5".
- A name in Arabic scrambles the figure after it.
- Notices about the signal can cover a small phone's last row of patterns.
- A Rename, a sketch drawing or a "Cancel the invitation" that the network holds up can undo a later one.
- If a period's last reading takes over a second to save, a page can briefly judge the peak without it.

## What's proved
The proofs trust Stet's store, and its word for who is calling and what their role is. They don't cover a call that panics.

They're about what the server saves and sends, and about the calculations. **What a screen shows is only tested,** and so is the code that gives the page's calculations their log and time.

**Outsiders see nothing,** in src/privacy.stet and src/routes.stet:
- Someone who is waiting to be let in gets the same refusal from every call about events, zones, readings and "I'll go", and changes nothing. A test fails if a call is missing from that proof.
- Asking about their own account tells them only their name, and that they aren't an editor.
- Signing in, choosing a password and the mail for accounts never use a teammate's access, which is the only way to read an event today. That no other way has been added is only tested.
- None of this covers how long a reply takes.

**Every change that's saved** keeps these rules, in src/rules.stet. They're also checked at each save. They say nothing of data that another release saved.
- Only an editor changes an event or its zones, or someone's name once they've joined. An event is never removed.
- A closed log's claim, period, zones and readings don't change, so it takes no withdrawal. Its clock stops when it's closed, until it's reopened.
- Adding, removing or resizing a zone pauses an open log. A paused log isn't closed while it has zones.
- No zone takes the name of another in its event, or is drawn over one. Which spellings are the same name is only tested.
- A new reading is by someone on the team, in their own name, at the server's time, and of a zone in an open log.
- A reading is never removed. Its only change is that its own checker withdraws it, once.
- A zone that has readings is never removed. Finding out whether it has any is only tested.
- A log's revision goes up with each change to its event, zones or readings, and never goes down. A page tells by that whether its copy is current.
- Only an editor changes the record of who sent an invitation. A change of access that's recorded gets a new number, and is never forgotten.
- A checker can only say where they themselves are heading.

**The pause,** in src/verdict_claims.stet. These, and the rules for the period and for closing, are proved of every call about events, zones, readings and "I'll go".
- Only adding, removing or resizing a zone begins a pause. A new event isn't paused, and nor is a practice one.
- Only an editor's confirmation ends it, and only if her screen had the latest change to the zones.
- Pausing and confirming change no reading, and confirming changes no area.
- If the log is open and her screen is up to date, she's refused only if there are no zones. Otherwise the whole team has a verdict again.

**The period,** in the same file:
- A new event has none, and nor does a practice one.
- Only an editor changes it, to just what she sent, and only if her screen had its latest change. That doesn't pause the verdict.
- If her screen is up to date, she's refused only if the log is closed. Otherwise the whole team is sent the new period.

**Closing,** in the same file:
- Each reopening is counted, and an editor closes a log only if her screen had the latest count.
- If her screen is up to date, she can close any open log that isn't paused.

**What the team is sent,** in src/log_claims.stet, src/events.stet and src/access.stet:
- Anyone on the team who asks for an event gets what's saved: its claim, its period, whether it's open or paused, and all of its zones and readings in order, with no others.
- The list of events has a shortened copy of that log, which gives the same range and verdict at every time.
- Each reading has its own checker's name and its note. That checker alone is offered Withdraw, unless it's already withdrawn or the log is closed.
- A checker's reading of a zone in an open log is refused exactly when it arrives over a minute after its tap. Otherwise it becomes the zone's latest for everyone, even if a colleague's was tapped later. That rests on the run-time check below.
- A withdrawal that a checker is offered isn't refused. The reading stays in the log, marked as withdrawn, and no longer counts.
- An editor can reopen any closed log.

**The count,** for any zones, log and time, in share/:
- A zone counts by its last reading that isn't withdrawn. If it has none, or that one is 20 minutes old or dated over a minute ahead, it counts from empty to packed.
- A new visit replaces the last, and changes no other zone.
- The range is the sum of the zones' ranges, and is never more than they hold when packed.
- Waiting never narrows the range, unless a reading is dated in the future.
- A log has no verdict exactly when it's being set up, has no zones or is paused. Otherwise its claim is implausible exactly when it lies above or below the range. A pause has no effect on the range.
- A closed log's range and verdict are those of the time that it was closed, however late it's read.
- If each recent reading is still right, and no zone has over five people to a square meter, the true number in the zones is never called implausible.
- While any zone lacks a recent reading, one is named to check next, and no other is sure to narrow the range by more.
- A checker's "I'll go" holds for under 11 minutes: its ten, and one for a page whose clock is behind.

**The peak,** for any zones, log and period, in share/peak.stet, peak_claims.stet and field_log.stet. That it's worked out from the event's whole log and the right period is only tested, for the list of events as well as for Field and the report.
- Its low end is the highest that the range's low end gets at any instant of the period, and its high end likewise. Each comes with the earliest time that reaches it.
- The range at a past instant uses today's zones, and the readings that had been taken by then. One that has since been withdrawn is left out.
- If the range held the true crowd at every instant of the period, the peak holds the crowd's true peak in it, and a claim equal to that is plausible.
- A zone is counted as having a gap exactly when it lacked a recent reading at some instant.
- Only the part of the period that has come, and that was before the log was closed, is used. So after an early close, the verdict says nothing of a larger crowd that came later.
- The peak has no verdict exactly when the period isn't over, the bar has none, or the log is open and was last heard of before a second past the period's end. Otherwise it's judged as the bar is, from the whole log or the list's shortened one.
- An open log's finding for one time has no verdict unless the log has been heard of since a minute before that time. If it has, or the log is closed, that finding is the bar's for that time.
- Once the period is over, waiting doesn't change the peak, and nor do readings that are dated from its end on. A withdrawal or a change to the zones still can.

**The chart, the scale and the page's clock,** in site/src/history.stet, scale.stet and time_report.stet:
- Each point of the report's chart is the range at that past instant, worked out as for the peak. The last point is the bar's range. During a pause, no point has a verdict.
- The scale has room for the claim, the range and a packed place.
- Between answers from the server, the page's time moves on by the device's clock or its stopwatch, whichever has moved further. Asking the server leaves a right time alone, and brings a wrong one to within the wait for the answer.

**Rounding,** for any range and claim, in site/src/rounding.stet:
- The rounded range includes the whole of the exact one.
- Rounding never changes whether the claim is above, inside or below the range.
- Each end moves outward to the nearest number that's under 100 or has two significant figures, and stays if it's already one. If that would reach a claim that lies outside the exact range, it stops short of the claim.

## What's checked at run time
- That a new reading goes after every earlier one in the log, which is in the order of their ids. The store promises that, and it's checked on every call. It's proved that no mutation saves a reading that fails the check.

## What's only tested
- That a visitor is refused, and that only an editor can use People or see an email address.
- That no reply to a visitor or to someone who is waiting differs with an event and without one. That includes signing in and choosing a password.
- That the page sends the time of each tap. A call that leaves it out is taken as just tapped.
- That the page confirms the zones that it's showing, and that a pause lasts through a restart.
- That a close names the reopenings that its screen showed, and what its editor is told if it's refused.
- That the period's form reads its times in the device's zone and names the change that it's showing, that a period has to end after its start, and that it lasts through a restart.
- That an allowed call is saved, once and as it was sent, through lost replies, races and crashes.
- That each screen gives the count and the peak the right log and time, with no signal or late replies, and on a phone that sleeps or whose clock is wrong. The compiler lets only site/src/clock.stet read the device's date and time.
- That a page works out when it last heard of a log from the server's time and revision, and judges the peak within five seconds if it has signal. That a second is long enough to save a reading is taken on trust.
- All that the page draws or words from those figures, including the colors of the bars and the chart, the period's mark, the workings, the findings to quote and their time zones, the reason for having no verdict, "Best for you" and "Refresh next".
- That each finding quotes that rounded range and the exact claim, that the line under it has the exact range, and that only the finding is copied. That an end which stops short of the claim keeps as few figures as it can, and that the bars and the other figures aren't rounded.
- Set up's advice on closing the log, and that each rectangle on the sketch goes to its own zone on a slow network.
- That a paused report has nothing to copy, and that a new reading's toast stops offering Withdraw when the log is closed.
- That the page withdraws a reading only after a yes to a question that names it. The compiler lets only the function that asks, in site/src/withdrawal.stet, send a withdrawal.
- That no message about an earlier reading covers a pattern, in several sizes of window.
- Which events are listed, and that the chart has a time within each standing reading's 20 minutes.
- Each band's people to a square meter.
- Accounts and roles. That includes canceling an editor's invitations when she loses her place, recording each change of access, and refusing a press that such a change has overtaken.

## Reading the code
Start with share/estimate.stet, the count that both the server and the page run, and share/peak.stet, which finds its peak. The server is in src/, where state.stet has the data and access.stet says who may see it. The page starts in site/src/app.stet.

The page uses Stet's look, data table, dialogs, toasts, menus, avatars and icons. It leaves out:
- `tabs`, since an event's screens are links with addresses of their own.
- `relative_time`, which goes by the device's clock, where a reading ages by the server's.
- `zoomable`, since the sketch is a coarse grid that fits a phone, and `sortable`, since zones keep one order.

## Putting it online
Stet's pages are experimental.

When you upgrade, have everyone reload the page. A tab that's left open from a release that had no period shows no peak, and one from a release that had no pause still shows a verdict during one. Take a backup first, as those releases won't open data in which a period has been set, and the older one won't if a log has been paused or a practice event loaded. A tab from a release that had no rounding quotes exact figures. One from before a page waited to hear from the server can still judge a peak with no signal, and can't close a log or use People until it's reloaded. No release from before that will open the data once this one has changed a log or anyone's access.

For a hosting service, run `stet release --verify --target x86_64-linux-gnu` and then `stet deploy docker`, which adds a Dockerfile and out/backup. Ship everything in out/, and give it these settings. `stet doc DEPLOY BACKUPS` has the rest.
- HOST=0.0.0.0 serves other machines, and PORT is 8080 by default. HOSTS lists the names that people call it by, separated by commas, such as notes.example.com or a router's nas.lan or nas.fritz.box. The server refuses any other, apart from an address or a local name such as localhost.
- STET_BEHIND_PROXY=https says that a proxy in front of it handles TLS. With no proxy, as on a local network, set it to `none`. Passwords and cookies then travel unencrypted.
- DATA is the folder that it saves in, which has to be on a disk that lasts. After the first start, set DATA_THERE=1, so that it won't start empty if that disk is missing. Back it up with `out/backup --from FOLDER --to NEW_FOLDER`, and never with cp.
- ADMIN_EMAIL and ADMIN_PASSWORD add an editor. Use an address that's yours, since its mail can reset the password. If no editor can sign in, a new address adds another.
- SMTP is the mail relay's HOST:PORT, and SMTP_LOGIN is user:password@HOST if it needs a login. MAIL_FROM is the sender's address, and SITE_URL is where a mail's links lead.
