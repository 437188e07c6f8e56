# Notes

## Open questions
None.

## Rules that always hold
### Who may see and do what
- One server is one newsroom, and an outsider is anyone whom an editor hasn't let in. A visitor sees only the sign-in form, and someone who has joined and is waiting sees only their own account. Neither learns anything about an event.
- A checker sees every event, with its zones, its log and its range, and records readings. An editor does all that too. Only an editor sets up events, zones and periods, confirms the zones, opens and closes a log, lets people in, renames them and sees their email addresses.
- Access that an editor took away never comes back by a press made before that.
- When someone is disabled or stops being an editor, every unaccepted invitation that she's recorded as the last to send is canceled. Restoring her doesn't bring them back.

### The log
- A reading is only taken while the log is open, and only for one of that event's zones. It's in the name of whoever recorded it, has the server's time, and comes after every earlier one, whatever their times.
- Only its own checker can withdraw a reading. Not even an editor can. The page asks first, in a question that names the reading.
- No reading is ever removed or rewritten. A withdrawn one stays in the log, struck through, and stays withdrawn.
- A zone that has readings is never removed.
- No message about an earlier reading covers any part of a pattern.
- While a log is closed, nothing that anyone does changes its readings, its range or its verdict, nor its claim, its zones, its period or its clock. So it takes no withdrawal, and offers none. An editor can always reopen it.

### The count
- Only a zone's latest reading counts, so two visits never add its people twice. A withdrawn one never counts.
- A zone with no recent reading counts as anything from empty to packed, so waiting never narrows the range, unless the server's clock is put back.
- Every screen ages readings by the server's time, even with no signal or on a phone whose clock is wrong.
- The claim is marked implausible only when it lies outside the whole range. A claim on either end is plausible.
- If the zones cover the place, and the readings and their times are right, a true claim is never marked implausible.
- The page names the zone whose checking is sure to narrow the range most, whatever is found. That's the largest with no recent reading.

### The pause
- Once an open log's zones are added to, removed or resized, it has no verdict until an editor confirms the zones as they then are. Nothing else begins that pause, or ends it.
- During a pause, no screen calls the claim plausible or implausible, in words or in color, and the report has no finding to copy for any time.
- A pause never changes a range or loses a reading.

### The peak
- The peak runs from the highest low end of the range to its highest high end, over every instant of the claim's period, which includes its start but not its end. Each end is from one instant, so zones' busiest moments are never added together.
- If the range held the true crowd at every instant of the period, the peak holds the true peak, and a claim equal to that is never marked implausible there.
- Once the period is over, waiting and later readings never change the peak, unless the server's clock is put back. Every screen that has heard from the server shows the same peak.
- The peak has no verdict until the period is over, nor whenever the bar has none.
- No page judges a peak while it lacks a reading that the server took during that period, provided that each is saved within a second. So Field, the report and the list wait until they've heard that their copy of an open log was current a second past the period's end, whatever the phone's clock says. With signal, that takes five seconds at most. Losing signal later takes no verdict away.

### A finding to quote
- A quoted range includes the whole of the exact one. The claim, and every figure and verdict outside a finding, is untouched by rounding.
- A finding's words are true of the range that it quotes. Where rounding would reach a claim that lies outside the exact range, just that end keeps as few more figures as leave the claim outside. So 10,440–17,000 against a claim of 10,000 is "between 10,400 and 17,000".
- What's copied is just the finding that the report shows.

## Other rules
### Readings
- A reading that's exactly 20 minutes old is stale. One that's dated over a minute in the future, as after the server's clock is put back, doesn't count until its time comes.
- A zone's latest reading is the last that the server took, even if a colleague's was tapped later. When that's withdrawn, the one before it counts again, for what's left of its own 20 minutes.
- The bands, in people to a square meter, are Empty 0–0.2, Sparse 0.2–1, Loose 1–2, Dense 2–3, Tight 3–4 and Packed 4–5. Each zone's low end is rounded down and its high end up, and the range is their sum.
- A page tries to send a reading for 30 seconds, and the server refuses one that arrives over a minute after its tap. Its checker is told.
- A new reading's toast offers Withdraw, and comes back if its checker then says no. No toast shows on a zone's screen, where a failed save is reported above the patterns.
- Of two unknown zones of the same size, the page names the one that was added first. When every zone has a recent reading, it names the one that goes stale first.
- "I'll go" tells colleagues where a checker is heading, until that checker records the zone, cancels, or 10 minutes pass. Until then it stays on their own screen, even if another zone is named. It never changes the count, or stops anyone from recording.

### When there's no verdict
- The page gives the first of these reasons that applies:
  1. The editor is changing the zones, during a pause.
  2. The editor is still setting up the zones, if the log has never been opened or has no zones.
  3. The period isn't over, for the peak.
  4. The page is waiting to hear from the server. Besides the peak, that goes for the report's finding for any time over a minute after the page last heard that its log was current. The live bar, the chart and a closed log never wait.
- With no verdict there's no finding to copy, and the bar is gray, as is the report's chart if the live bar has none. A bar that has a verdict is blue, whichever that is. An implausible claim turns its own mark and the verdict red.

### Setting up, closing and reopening
- Any editor confirms the zones, on Set up or under Field's bar. That's refused if there are none, and does nothing if a colleague has just confirmed the same ones.
- A paused log can't be closed, unless it has no zones. It then stays paused, also once it's reopened.
- Closing a log stops its clock. Once it's reopened, its readings have their real age.
- Set up advises closing an open log while its readings are recent only if it has no period. Otherwise it says that closing cuts the period short, or, from the period's end by the server's time, that it won't change the peak.
- Two zones of one event can't have names that differ only in spacing, invisible marks or case, except that the Turkish ı and İ aren't matched with I and i.
- The sketch is optional and not to scale. Zones can't overlap on it, and it never affects the count. A rectangle goes to the zone that was chosen for both its taps, so choosing another between them drops the first corner.
- An event is never deleted, not even a practice one. Nothing caps the size of its log.

### A screen that's behind
- An editor's press is refused if what it decides has changed since her screen showed it, even if that has been undone. Nothing changes, and she's told why. That goes for:
  - confirming the zones, if one has been added, removed or resized
  - setting or clearing the period, if that has changed
  - closing the log, if it has been closed and reopened, even while she was being asked
  - inviting, disabling or enabling someone, or changing their role, if their role has changed, they've been disabled or enabled, or an invitation to their address has been canceled. The server keeps a canceled invitation's address for that.

### The period and the report
- An event starts with no period. An editor sets, changes or clears it as two dates and minutes in her device's time zone, past or future, and its end has to be after its start. A time that the clocks repeat is taken as the first of the two, and one that they skip moves forward.
- Before the period there's no peak, and while it runs there's the peak so far. Closing a log early cuts its period short there, which may leave no peak. Reopening restores the whole period.
- The report leads with the peak, and names the earliest time that reaches each end. The workings for an end follow that end if it moves. Field has a line for the peak, and the list of events shows it in place of the live bar once the period is over.
- The peak's finding counts each zone that lacked a recent reading at any instant of the period.
- A finding doesn't round an end that's under 100. If it has rounded either end, a line under it gives the exact range.
- The report's history and the peak are worked out afresh from today's zones, claim and standing readings. So correcting an area, adding a zone or withdrawing a reading changes the past too.
- The report's chart has the minutes in which a standing reading was recent, and one for each lull between them. Past three hours of those, it has every few. It marks the period in whole columns, so a moment that sets the peak may not show. A time that's been picked stays picked.

### Times, names and the look
- Times are shown in the device's time zone, and the download's are in UTC. A finding gives its time to the minute, with the offset at that time, as in "(UTC-5)", "(UTC+5:30)" or "(UTC)". Elsewhere the offset is only given for a period in which the clocks change. Each end of a period gets its own offset and date if either differs.
- Until the server is next heard from, readings can look the wrong age. They look older if a phone's clock is put forward, since it can't tell that from having been asleep. They look younger by as long as a page's first reply took to come, and if a phone both sleeps and has its clock put back while it isn't showing readings.
- Two people may share a name. A new name shows on that person's earlier readings too, even in a closed log, and doesn't count as changing them.
- The page is light even on a device that's set to dark, so that it can be read in the sun.
