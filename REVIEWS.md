# Reviews

## 2027-01-08, of c9e3766
Two small bugs. I found no lost data, leak or panic, and no wrong sum or rounding.

**What I tried,** in scenes and on the built server in Chromium:
- A visitor, someone taken off the team with a screen open, Back after signing out, joining with an invited address, and two editors demoting each other at once.
- Double taps, leaving a zone with a tap unsent, a row that moves during Withdraw, and killing the server under an open screen.
- Periods from the year 1 to 275760 and across both clock changes, four other device languages, areas such as "1.200", odd zone names, and formulas in the download.
- 20,000 readings in 100 zones of about 10,000,000 m². Every screen kept up, and a new reading reached Field in 0.25 s.

I didn't try a real phone, or a tab from an older release.

### Bugs
1. **A zone can be added twice if its name is Turkish and in another case.**
   - Input: in an event that claims 5,000, add "Taksim Meydanı" and then "TAKSİM MEYDANI", each of 1,000 m². Open the log, and record both as Packed.
   - Right answer: the second is refused, as "TRAM STOP" is after "Tram Stop". NOTES.md says that two zones can't have the same name, "whatever its case". The bar would then be 4,000–5,000, and plausible.
   - What it did: it took both, and showed "8,000–10,000 people. Implausible. The claim is 3,000 below the range."
2. **The peak can say "But no zone has a recent reading" when every zone has one.**
   - Input: zones of 300, 1,000 and 700 m², a claim of 9,000, and a period of 9:00 to 9:30. Record all three as Empty at 9:01 and 9:16. Open Field or the report at 9:31.
   - Right answer: "0–10,000. Plausible." with a reason that's true. Each zone had a recent reading for all but the period's first minute, and still has.
   - What it did: both screens said of the peak, "Plausible. But no zone has a recent reading." Field's next card said "Every zone has a recent reading." The figures and the finding to copy were right.

### For the owner to decide
These follow NOTES.md, or look deliberate, but each could get a wrong "Implausible" printed. I saw each one, and the likeliest is first. "The rally" is the practice event, with South Lawn Loose and Tram Stop Sparse at 9:04, and a period of 9:05 to 9:15.

1. **Should a page that's out of touch offer the peak's finding?** Open the rally's report, and lose signal at 9:07. A colleague records South Lawn as Packed at 9:08. At 9:16 the page says "10,440–17,000. Implausible.", and offers a finding that ends "Every zone had a recent reading throughout." The real peak is 15,840–22,400, and plausible. The only warning is a general notice that the page couldn't be brought up to date. NOTES.md says that every screen shows the same peak.
2. **Should a late tap replace a newer reading?** In a new practice event, Ann taps Sparse for South Lawn, and the network holds that for 50 seconds. Bo records it as Packed 40 seconds after her tap. Hers then counts as the latest, so "15,700–25,200. Plausible." becomes "8,860–18,000. Implausible."
3. **Should closing be refused if a colleague has just moved the period?** At 9:16 the rally's Set up says that closing "won't change the peak". While Eve's "Close this log?" is open, a colleague moves the end to 9:59. Eve's close goes through with no warning, and cuts the period to 9:16. The list and the report then say "Implausible" with the shorter times, but don't say that they were cut. Reopening undoes it.
4. **Should opening a log be refused if her screen missed a change to the zones,** as confirming is? With two zones of 1,000 m² and a claim of 9,000, Eve presses "Open the log" with no signal, and a colleague removes one zone before that arrives. Everyone sees "0–5,000. Implausible.", with no readings and no pause.
5. **Should anyone be told when a finished peak changes?** Bo records the rally's South Lawn as Packed at 9:08, and withdraws that at 9:50 with the log still open. The peak goes from plausible to implausible, since the reading before his counts again.
6. **Should the chart show the moment that sets the peak?** If the rally's South Lawn is Packed for 40 seconds within 9:08, the peak is plausible while every column of its period is red.
7. **Should a wrong clock be able to give a verdict?**
   - A phone that's put forward an hour while the server isn't answering takes a running period for finished. It offered an "implausible" finding for ten minutes that had barely begun, with no notice yet. It recovered once the server answered.
   - After the server's clock is put back two hours, a reading from before that shows as "just now" two hours later. An Empty one made the claim implausible.

## 2027-01-08, of 4ccd9b4
A second look, where the first didn't go. Four bugs, of which the first can cost a reading and turn the verdict. I found no panic, and no wrong sum or rounding.

**What I tried,** in scenes and on the built server in Chromium:
- Touches on six sizes of phone screen, long and Arabic names, nine tabs at once, a page whose scripts take 75 seconds to come, and plain HTTP as on a local network.
- Upgrading from three older releases with their tabs open, and going back. Each did as README.md says.
- The Log's search and sorting, odd ways to type a claim, bad addresses, and Set up and People on a slow network.
- Repeated, canceled and disabled invitations, a changed password, someone else signing in when a session ends, and five values of ADMIN_EMAIL.
- A second server on the same data, and data files that were cut short, damaged or missing. Wherever readings were lost, the server refused to start or logged a warning.

I didn't try a real phone, another browser, or restoring a backup.

### Bugs
1. **On a phone, tapping where Packed is can withdraw the last reading.**
   - Input: on a touch screen of 390 by 664, open a practice event in which a colleague has recorded South Lawn as Loose. Pick South Lawn, tap the word "Packed", and tap the same spot half a second later.
   - Right answer: the reading stands, and the bar says "15,700–25,200. Plausible." The checker only aimed at Packed, and a withdrawal can't be undone.
   - What it did: the toast's Withdraw button came up under the finger, and the second tap withdrew the reading, with no question or message. The bar said "10,300–19,800. Implausible."
   - A gap of 0.4 seconds was safe. On a slow network, where a second tap is likelier, one of 2.5 seconds wasn't. It also happened at 360 by 640, 375 by 667, 390 by 844 and 393 by 659, but not at 412 by 783.
   - The toast also stays for about ten seconds over the next zone's patterns, where it hides the words "Tight" and "Packed". Record South Lawn as Dense, pick Tram Stop at once, and tap the lower half of Packed. South Lawn's reading is withdrawn, and Tram Stop gets none.
2. **On a slow network, the sketch gives one zone's rectangle to another.**
   - Input: with zones Steps, Lawn and Gate, draw Steps while requests take 8 seconds. Before that's answered, choose Lawn, tap row 4, column 4 and row 5, column 5, and then choose Gate.
   - Right answer: Lawn is drawn there, since it was chosen for both taps.
   - What it did: Gate was drawn there, and Lawn wasn't drawn. A checker who picks that spot on the sketch would record the wrong zone.
3. **The Log's search can't find a time that the Log shows.**
   - Input: in a log with two rows that say "Mar 1, 9:04 AM", search for "9:04" or "9:04 AM".
   - Right answer: those two rows, as "Mar 1" finds them.
   - What it did: it found nothing, as if no reading had been taken then. Nor does "4–5" find "Packed, 4–5 per m²".
4. **A checker's name in Arabic scrambles the figure that follows it.**
   - Input: a checker named "أحمد" records a zone as Dense. Look at its tile on Field a minute later.
   - Right answer: from left to right, "Dense", the name, and "1 min ago".
   - What it did: it drew "Dense", "1", the name, and "min ago". Under "Latest readings", the note "3 buses" is split around the name in the same way.

### For the owner to decide
I saw each of these. "The rally" is as in the review above.

1. **Should two findings for the same minute be able to disagree?** Record the rally's South Lawn as Packed at 9:10:20, and close the log at 9:10:40. The finding says "At 9:10 AM … it can't be ruled out". One step back on the slider, it says "At 9:10 AM … it's implausible for that time". The peak's finding says "From 9:05 AM to 9:10 AM", though its figures come from after 9:10.
2. **Should a Close or a "Let in" that the network held up undo a later decision?** A reading is refused after a minute, but these aren't.
   - Eve closes the rally at 9:06, and that takes two minutes to arrive. A colleague closes it at 9:07, and reopens it at 9:07:30. At 9:08 it closes again, refuses the next reading, and offers an "implausible" peak for 9:05 to 9:08.
   - Eve's "Let in" for Ann takes two minutes. Meanwhile a colleague lets Ann in, and then takes her off the team. Ann can then read the events again.
3. **Should disabling an editor cancel the invitations that she sent?** Eve invites a second address of her own as an editor, and is then disabled. The link still works, and makes her an editor again. People does list the invitation, but not who sent it.
