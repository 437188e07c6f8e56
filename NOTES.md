# Notes

## Open questions
- **Is a second long enough to allow for saving a reading?** A reading is dated before it's written to the disk, and pages only get it afterward. If a period's last reading takes over a second to write, a page can judge the peak without it until the page next hears from the server. Allowing longer would use up more of the five seconds that a verdict may take.

## Rules that always hold
### Who may see and do what
- One server is one newsroom. An outsider is anyone whom an editor hasn't let in.
- A visitor sees only the sign-in form. Someone who has joined and is waiting sees only their own account. Neither learns anything about an event.
- A checker sees every event, with its zones, its log and its range. They record readings, and withdraw their own.
- An editor does all that a checker does. Only an editor sets up events, zones and periods, confirms the zones, opens and closes a log, lets people in and sees their email addresses.
- Access that an editor took away never comes back by a press made before that.
- When someone is disabled or stops being an editor, every unaccepted invitation that she was the last to send is canceled. Restoring her doesn't bring them back. Accepted ones stay, and so do any from a release that didn't save their sender.

### The log
- A reading is in the name of whoever recorded it, and has the server's time.
- A new reading comes after every earlier one, whatever their times.
- Only its own checker can withdraw a reading. Not even an editor can.
- The page withdraws a reading only after asking its checker, in a question that names the reading.
- No message about an earlier reading covers any part of a pattern.
- No reading is ever removed or rewritten. A withdrawn one stays in the log, struck through, and stays withdrawn.
- A reading is only taken while the log is open, and only for one of that event's zones.
- A zone that has readings is never removed.
- While a log is closed, nothing that anyone does changes its readings, its range or its verdict, nor its claim, its zones, its period or its clock. So it takes no withdrawal, and offers none. An editor can always reopen it.

### The count
- Only a zone's latest reading counts, so two visits never add its people twice.
- A withdrawn reading never counts.
- A zone with no recent reading counts as anything from empty to packed, so waiting never narrows the range, unless the server's clock is put back.
- Every screen ages readings by the server's time, even with no signal or on a phone whose clock is wrong.
- The claim is marked implausible only when it lies outside the whole range. A claim on either end is plausible.
- If the zones cover the place, and the readings and their times are right, a true claim is never marked implausible.
- The page names the zone whose checking is sure to narrow the range most, whatever is found. That's the largest with no recent reading.

### The pause
- Once an open log's zones are added to, removed or resized, it has no verdict until an editor confirms the zones as they then are. Nothing else begins that pause, or ends it.
- During a pause, no screen calls the claim plausible or implausible, in words or in color, and the report has no finding to copy for any time.
- A pause never changes a range or loses a reading.

### The peak
- The peak runs from the highest low end of the range to its highest high end, over every instant of the claim's period. That includes its start but not its end.
- If the range held the true crowd at every instant of the period, the peak holds the true peak, and a claim equal to that is never marked implausible there.
- Each end of the peak is that end of the range at one instant in the period, so zones' busiest moments are never added together.
- Once the period is over, waiting and later readings never change the peak, unless the server's clock is put back. Every screen that has heard from the server shows the same peak.
- The peak has no verdict until the period is over, nor whenever the bar has none.
- No page judges a peak while it lacks a reading that the server took during that period. So Field, the report and the list wait until they've had the log as it stood at or after the period's end, whatever the phone's clock says. With signal, that takes five seconds at most. Losing signal later takes no verdict away.

### A finding to quote
- A quoted range includes the whole of the exact one.
- A finding's words are true of the range that it quotes, so a claim that it calls implausible lies outside that range too.
- Where rounding would reach a claim that lies outside the exact range, just that end keeps as few more figures as leave the claim outside. So 10,440–17,000 against a claim of 10,000 is "between 10,400 and 17,000".
- What's copied is just the finding that the report shows.
- Rounding changes no figure or verdict on any bar.

## Other rules
- A reading is recent for 20 minutes. At exactly 20 it's stale.
- When a zone's latest reading is withdrawn, the one before it counts again, for what's left of its own 20 minutes.
- A new reading's toast offers Withdraw, and comes back if its checker then says no. No toast shows on a zone's screen, where a failed save is reported above the patterns. Notices about the signal stay at the foot of the window.
- The bands, in people to a square meter, are Empty 0–0.2, Sparse 0.2–1, Loose 1–2, Dense 2–3, Tight 3–4 and Packed 4–5.
- Each zone's low end is rounded down and its high end up, and the range is their sum.
- There's no verdict until the editor opens the log, or if there are no zones, since half a square would make an honest claim look too high.
- Any editor confirms the zones with "The zones cover the place", on Set up or under the Field screen's bar. Opening a log for the first time, or loading a practice event, needs no such press.
- Confirming is refused if there are no zones, or if one was added, removed or resized since her screen last showed them, even if that has been undone. If a colleague has just confirmed the same zones, it does nothing.
- A paused log can't be closed, unless it has no zones.
- Closing is refused if the log has been closed and reopened since her screen showed it, even while she was being asked. Nothing changes, and she's told that a colleague got there first.
- Closing isn't refused because the period has changed since her screen showed it, nor opening because the zones have.
- A log that's closed with no zones left stays paused, also once it's reopened. So its bar goes on saying that the editor is changing the zones.
- A bar that has no verdict is gray, and so is the report's chart then, since blue means that the claim is plausible.
- An event starts with no period. An editor sets, changes or clears it on Set up, as two dates and minutes in her device's time zone, past or future. That doesn't pause the verdict.
- A period is refused unless its end is after its start, or if a colleague has changed it since her screen showed it, even if that has been undone.
- If an editor enters a time that the clocks repeat, it's taken as the first of the two. One that they skip moves forward.
- Before the period there's no peak, and while it runs there's the peak so far. If the bar has no verdict either, the bar's reason is the one given.
- Until a page can judge a period that seems over, the peak is gray, has no finding, and says "No verdict yet. This page is waiting to hear from the server." Any other reason for having no verdict comes first.
- Those words also replace the report's finding for any time over a minute after it last heard that its log was current. The live bar and the chart don't wait, and nor does a closed log.
- A page has to hear from a second past the period's end, which allows for a reading that's still being saved.
- Closing a log early cuts its period short there, which may leave no peak. Reopening restores the whole period.
- The report leads with the peak, and names the earliest time that reaches each end. Field has a line for it. The list of events shows it in place of the live bar once the period is over.
- The workings for an end of the peak follow that end if it moves. The chart marks whole columns for the period, so a moment that sets the peak may not show on it.
- The peak's finding counts each zone that lacked a recent reading at any instant of the period. Each end of the period gets its own offset and date if either differs.
- Both findings to copy round their range to two significant figures, the low end down and the high end up. An end that's already that round stays, as does any under 100. The claim, and every figure outside a finding, is exact.
- A finding names its time to the minute, so two from different moments of one minute can disagree.
- If rounding changed either end, a line under the finding gives the exact range. It isn't copied.
- Set up advises closing an open log while its readings are recent only if it has no period. Otherwise it says that closing cuts the period short, or, from the period's end by the server's time, that it won't change the peak.
- Two zones of one event can't have the same name, whatever its case, spacing or invisible marks.
- Closing a log stops its clock, so its figures stay as they were then. An editor can reopen it, and its readings then have their real age.
- A zone's latest reading is the last that the server took, even if a colleague's was tapped later. One that's dated over a minute in the future, as after the server's clock is put back, isn't recent. It counts when its time comes.
- If a phone's clock is put forward while it has no signal, its readings look that much older until it reconnects, since it can't tell that from having been asleep.
- Until the server is next heard from, readings can look too young in two cases: by as long as a page's first reply took to come, and if a phone both sleeps and has its clock put back while it isn't showing readings.
- Of two unknown zones of the same size, the page names the one that was added first. When every zone has a recent reading, it names the one that goes stale first.
- A page tries to send a reading for 30 seconds, and the server refuses one that arrives over a minute after its tap. Its checker is told. Taking it later would pass off an old sighting as new.
- "I'll go" tells colleagues where a checker is heading, until that checker records the zone, cancels, or 10 minutes pass. Until then it stays on their own screen, even if another zone is named. It never changes the count, or stops anyone from recording.
- The sketch is optional and not to scale. Zones can't overlap on it, and it never affects the count.
- A rectangle goes to the zone that was chosen for both its taps. Choosing another between them drops the first corner.
- The report's history and the peak are worked out afresh from today's zones, claim and standing readings. So correcting an area, adding a zone or withdrawing a reading changes the past too, and nobody is told when that changes a finished peak.
- The report's chart has the minutes in which a standing reading was recent, and one for each lull between them. Past three hours of those, it has every few. A time that's been picked stays picked.
- Changing someone's role, or disabling or enabling them, is refused if either has changed since her screen showed them, even if that has been undone. Nothing changes, and she's told that a colleague got there first. An invitation is refused in the same way, and also if one to that address has been canceled since. The server keeps a canceled invitation's address for that.
- Two people may share a name. Only an editor can change someone's name, and the new one shows on that person's earlier readings too, even in a closed log. That doesn't count as changing them.
- An event is never deleted, not even a practice one. It can be closed. Nothing caps the size of its log.
- Times are shown in the device's time zone. A finding to quote names it, by its offset at the time reported on, as in "(UTC-5)", "(UTC+5:30)" or "(UTC)". Elsewhere it's only named for a period in which the clocks change. The download's times are in UTC.
- The page is light even on a device that's set to dark, so that it can be read in the sun.
