# Reviews

## 2027-01-08, of c9e3766
Two small bugs. I found no lost data, leak or panic, and no wrong sum or rounding.

**What I tried,** in scenes and on the built server in Chromium:
- A visitor, someone taken off the team with a screen open, Back after signing out, joining with an invited address, and two editors demoting each other at once.
- Double taps, leaving a zone with a tap unsent, a row that moves during Withdraw, and killing the server under an open screen.
- Periods from the year 1 to 275760 and across both clock changes, four other device languages, areas such as "1.200", odd zone names, and formulas in the download.
- 20,000 readings in 100 zones of about 10,000,000 m². Every screen kept up, and a new reading reached Field in 0.25 s.

I didn't try a real phone, or a tab from an older release.

### Bugs
1. **A zone can be added twice if its name is Turkish and in another case.**
   - Input: in an event that claims 5,000, add "Taksim Meydanı" and then "TAKSİM MEYDANI", each of 1,000 m². Open the log, and record both as Packed.
   - Right answer: the second is refused, as "TRAM STOP" is after "Tram Stop". NOTES.md says that two zones can't have the same name, "whatever its case". The bar would then be 4,000–5,000, and plausible.
   - What it did: it took both, and showed "8,000–10,000 people. Implausible. The claim is 3,000 below the range."
2. **The peak can say "But no zone has a recent reading" when every zone has one.**
   - Input: zones of 300, 1,000 and 700 m², a claim of 9,000, and a period of 9:00 to 9:30. Record all three as Empty at 9:01 and 9:16. Open Field or the report at 9:31.
   - Right answer: "0–10,000. Plausible." with a reason that's true. Each zone had a recent reading for all but the period's first minute, and still has.
   - What it did: both screens said of the peak, "Plausible. But no zone has a recent reading." Field's next card said "Every zone has a recent reading." The figures and the finding to copy were right.

### For the owner to decide
These follow NOTES.md, or look deliberate, but each could get a wrong "Implausible" printed. I saw each one, and the likeliest is first. "The rally" is the practice event, with South Lawn Loose and Tram Stop Sparse at 9:04, and a period of 9:05 to 9:15.

1. **Should a page that's out of touch offer the peak's finding?** Open the rally's report, and lose signal at 9:07. A colleague records South Lawn as Packed at 9:08. At 9:16 the page says "10,440–17,000. Implausible.", and offers a finding that ends "Every zone had a recent reading throughout." The real peak is 15,840–22,400, and plausible. The only warning is a general notice that the page couldn't be brought up to date. NOTES.md says that every screen shows the same peak.
2. **Should a late tap replace a newer reading?** In a new practice event, Ann taps Sparse for South Lawn, and the network holds that for 50 seconds. Bo records it as Packed 40 seconds after her tap. Hers then counts as the latest, so "15,700–25,200. Plausible." becomes "8,860–18,000. Implausible."
3. **Should closing be refused if a colleague has just moved the period?** At 9:16 the rally's Set up says that closing "won't change the peak". While Eve's "Close this log?" is open, a colleague moves the end to 9:59. Eve's close goes through with no warning, and cuts the period to 9:16. The list and the report then say "Implausible" with the shorter times, but don't say that they were cut. Reopening undoes it.
4. **Should opening a log be refused if her screen missed a change to the zones,** as confirming is? With two zones of 1,000 m² and a claim of 9,000, Eve presses "Open the log" with no signal, and a colleague removes one zone before that arrives. Everyone sees "0–5,000. Implausible.", with no readings and no pause.
5. **Should anyone be told when a finished peak changes?** Bo records the rally's South Lawn as Packed at 9:08, and withdraws that at 9:50 with the log still open. The peak goes from plausible to implausible, since the reading before his counts again.
6. **Should the chart show the moment that sets the peak?** If the rally's South Lawn is Packed for 40 seconds within 9:08, the peak is plausible while every column of its period is red.
7. **Should a wrong clock be able to give a verdict?**
   - A phone that's put forward an hour while the server isn't answering takes a running period for finished. It offered an "implausible" finding for ten minutes that had barely begun, with no notice yet. It recovered once the server answered.
   - After the server's clock is put back two hours, a reading from before that shows as "just now" two hours later. An Empty one made the claim implausible.
