# Notes

## Open questions
The brief leaves these open. Each has the answer that the app gives today.

- **When a zone's latest reading is withdrawn, does the one before it count again?** Yes, for what's left of its own 20 minutes. A slip of the thumb shouldn't wipe out a colleague's good reading.
- **Can a reading be withdrawn once the log is closed?** Yes, and the closing figures change with it. A reading that its checker knows is wrong shouldn't hold up a finding. But with the rule above, one checker can turn a closed "Plausible" into "Implausible" days later, and no editor is told. The alternative is that an editor has to reopen it first.
- **If the server's clock is put back, should a reading that it dated in the future count when that time comes round?** It does, for 20 minutes, unless the zone has been checked again or the reading withdrawn. A two-hour-old reading can then show as "just now", and make a true claim implausible. The alternative is to void such readings for good, but the app can't tell which time was the wrong one, so a server that started with its clock too early would void good logs.
- **Should changing the zones of an open log suspend its verdict?** It doesn't. So if an editor removes or shrinks a zone in order to split it, everyone can see "Implausible" until she has added the rest. The alternative is no verdict until she says that the zones cover the place again.
- **Can two people have the same name?** Yes. Someone can join under a colleague's, and if an editor lets them in, the log doesn't tell their readings apart. The alternative is to refuse to let them in until they're renamed.
- **Who is an outsider?** Anyone whom an editor hasn't let in. One server is one newsroom, and its whole team sees every event.
- **Which zone would "narrow it most", when nobody knows what a check will find?** The one that's sure to narrow it most, whatever is found. That's the largest zone with no recent reading.

## Rules that always hold
### Who may see and do what
- A visitor sees only the sign-in form. Someone who has joined and is waiting sees only their own account. Neither learns anything about an event.
- A checker sees every event, with its zones, its log and its range. They record readings, and withdraw their own.
- An editor does all that a checker does. Only an editor sets up events and zones, opens and closes a log, lets people in and sees their email addresses.

### The log
- A reading is in the name of whoever recorded it, and has the server's time.
- A new reading comes after every earlier one, whatever their times.
- Only its own checker can withdraw a reading. Not even an editor can.
- No reading is ever removed or rewritten. A withdrawn one stays in the log, struck through, and stays withdrawn.
- A reading is only taken while the log is open, and only for one of that event's zones.
- A zone that has readings is never removed.
- While a log is closed, its claim, its zones and its clock don't change. An editor can always reopen it.

### The count
- Only a zone's latest reading counts, so two visits never add its people twice.
- A withdrawn reading never counts.
- A zone with no recent reading counts as anything from empty to packed, so waiting never narrows the range, unless the server's clock is put back.
- Every screen ages readings by the server's time, even with no signal or on a phone whose clock is wrong.
- The claim is marked implausible only when it lies outside the whole range. A claim on either end is plausible.
- If the zones cover the place, and the readings and their times are right, a true claim is never marked implausible.
- The page names the zone whose checking would narrow the range most.

## Other rules
- A reading is recent for 20 minutes. At exactly 20 it's stale.
- The bands, in people to a square meter, are Empty 0–0.2, Sparse 0.2–1, Loose 1–2, Dense 2–3, Tight 3–4 and Packed 4–5.
- Each zone's low end is rounded down and its high end up, and the range is their sum.
- There's no verdict until the editor opens the log, or if there are no zones, since half a square would make an honest claim look too high.
- Two zones of one event can't have the same name, whatever its case, spacing or invisible marks.
- Closing a log stops its clock, so its figures stay as they were then. An editor can reopen it, and its readings then have their real age.
- A zone's latest reading is the last that the server took. One that's dated over a minute in the future, as after the server's clock is put back, isn't recent.
- If a phone's clock is put forward while it has no signal, its readings look that much older until it reconnects, since it can't tell that from having been asleep.
- Until the server is next heard from, readings can look too young in two cases: by as long as a page's first reply took to come, and if a phone both sleeps and has its clock put back while it isn't showing readings.
- Of two unknown zones of the same size, the page names the one that was added first. When every zone has a recent reading, it names the one that goes stale first.
- A page tries to send a reading for 30 seconds, and the server refuses one that arrives over a minute after its tap. Its checker is told. Taking it later would pass off an old sighting as new.
- "I'll go" tells colleagues where a checker is heading, until that checker records the zone, cancels, or 10 minutes pass. Until then it stays on their own screen, even if another zone is named. It never changes the count, or stops anyone from recording.
- The sketch is optional and not to scale. Zones can't overlap on it, and it never affects the count.
- The report's history is worked out afresh from today's zones, claim and standing readings. So correcting an area, adding a zone or withdrawing a reading changes the past too.
- The report's chart has the minutes in which a standing reading was recent, and one for each lull between them. Past three hours of those, it has every few. A time that's been picked stays picked.
- Only an editor can change someone's name, and the new one shows on that person's earlier readings too.
- An event is never deleted, not even a practice one. It can be closed.
- Times are shown in the device's time zone, which the finding to quote doesn't name. The download's are in UTC.
- The page is light even on a device that's set to dark, so that it can be read in the sun.
