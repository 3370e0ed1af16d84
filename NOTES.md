# Notes

README.md explains the words that are used here. 50 m and 15 s stand for the tariff's `signal`.

## Rules that must always hold
1. No moment is charged as both travel and waiting, or twice in any other way.
2. A gap in the signal is charged at no more than the straight distance across it, and the receipt marks it as estimated. It's never charged as waiting, even at a requested stop.
3. The receipt's lines, with any cap, minimum, extras and rounding, add up exactly to what I pay, and its foot works out the same receipt again. Each line that has a rate is its quantity times that rate.
4. I never pay for a jump that no car could make, and a jump is never believed sooner because of an old line.
5. I never pay for distance while the car is parked and only its signal wanders.
6. I pay nothing for what happened before the ride started or after it finished.
7. Each part of the ride is charged at the rate of the zone and the hour that it was in.
8. I never pay as a requested stop for waiting from before its key, or from after the car has driven off from it.
9. One stray report never makes me pay for distance while the car is parked, so long as there's a good report on each side of it.
10. I never pay for the way to a false place that ends a gap, if it lasts under 30 s and the signal jumps back from it.
11. Lines of 0,0 give the same fare as if the logger had written nothing.
12. The screen never says "Signal good" while a clock that went back keeps the fare from growing.
13. Where a cap applies, I never pay more than the cap, my requested stops and my extras.
14. An extra changes the total by exactly its price, and taking it back leaves the receipt as if it had never been added.
15. If the tariff has a step, what I pay is always a multiple of it.
16. Among good reports, one line whose time is over an hour from all the others gives the same fare as if it weren't there. Rule 9 outranks this, so such a line can still show that the next report is a stray. The line itself is never charged for.

## Other rules
**Time**
- The reports' own times are the meter's only clock. A key takes effect after the lines that were in the file when it was pressed, so the logger has to write each line at once.
- A ride runs from the first trusted report after `s`, unless that's a stray or a false place, to the last one before `f`. The base fare and any minimum are due even if there's none.
- What isn't yet settled as travel or waiting at the finish, a gap or a jump is free. That's up to 15 s of waiting, or 50 m and one report of travel.
- A report that's no later than the ride's latest, or than the last one before the ride, is rejected.

**Trust**
- Reports agree only if each is within an hour of the next, however long they last in all. So a logger that reports every 40 minutes has its distance charged, and the reports that are in doubt when over an hour of silence begins are rejected. Those after it have to agree for 30 s.
- A report that bears out an earlier one, but follows a gap itself, stays in doubt until it has three of its own. Until then it counts toward neither a jump's three reports nor its 30 s.
- A slow logger always has two reports in doubt, with a gap between them. If three later ones jump from both and are trusted instead, the gap to those costs no more than the way to the second of the two.
- A line that repeats the time and place of a report in doubt, or of one that lost to those, is rejected at once. Neither it nor an old line interrupts later reports that agree.
- If one report contradicts those that are in doubt, and the next is back within 50 m of them and not of it, it's that one that's rejected, even after a gap.
- Otherwise, if reports in doubt contradict each other, and the first report after the next gap could follow from either side, the side is kept that makes the way shorter, from the last trusted report to that one. In a tie, it's the side that reported last.
- A report that the car could have driven to is still part of a jump if it fits a place that the signal has jumped to since the last trusted report, and is nearer to that. Only the first 300 contradicted reports are remembered for this.

**Strays**
- The signal has come back to a report if it's under 50 m from it, or has got nearer to it by 50 m or more.
- A trusted report that ends a gap or begins a ride is judged from the last trusted report before it, and by the next. If it's a stray, the gap runs on to that next one, or the ride begins there.
- For rule 9's sake, it's kept if the next one is 50 m or more from it and from the one after, and the two after that are within 50 m of it and of each other. If the ride has only one of those two, it has to end a gap.
- Elsewhere in a ride, leaving a place takes two reports in a row that are 50 m away, with no gap between them unless the car was already under way.
- The first of three agreeing reports is rejected as a stray if it's 50 m or more from an earlier one in doubt that's no jump, and the other two are within 50 m of that one and over an hour after it.
- If the last trusted report ends a gap, one that's still in doubt, and isn't over an hour away, can make it a stray too. A ride that finishes then isn't charged for that gap, nor for the way to the one or two reports before it, if they were still waiting to be judged.

**False places**
- The gap's far end has to be 50 m or more from its near end, and the jump has to come back to the near end. If that's a stray that ends an earlier gap, it may come back to the report before that instead.
- The 30 s run from the first report to the last. They may have another gap in them, and the jump back may be from a report after it that's still in doubt.
- False places are left out before strays are judged. So a stray at the far end counts toward the 30 s, and the landing, which now ends the gap, can be a stray itself.
- A ride that starts during the gap begins at the landing.
- A jump back stays in doubt until it's trusted or rejected, even if other bad reports follow it. A ride that finishes meanwhile leaves out the gap and the false place, but a jump that's rejected changes nothing.

**Price**
- A requested stop costs the waiting rate, and gets its own lines on the receipt. Travel during it is charged as travel.
- Distances are on a spherical Earth, and hops cut corners a little.
- A hop that crosses a border or the evening's edge is split there, as if driven at a steady speed.
- A gap is charged at the lowest price per kilometer of the zones on its line and the periods that it touches. One of under 50 m is free, but still listed.
- A border is placed to about a centimeter, or a millisecond of driving. A thinner sliver of a zone may be missed, by a hop or by a gap.
- A car has come to rest once it has waited 15 s. It stays in that place's zone until it's 50 m from there, both for its waiting and for where a capped ride ends. A wait from before the ride doesn't count.
- An extra that costs 0.00 gets its line and its count like any other.
- Rounding goes down for a cap even if the ride is just under it, and has no line for it.
- Without a minimum, a total of under half a step is rounded to 0.00, base fare and all.

**Requested stops**
- For ending a stop, a gap that's crossed at under 12 km/h counts as a wait, and a wait from before the ride doesn't. A jump doesn't count toward the 500 m.
- A stop's key is taken to be at the last report that the ride keeps from before it. So one that's pressed in a tunnel has the whole tunnel after it.

**The screen and the receipt**
- The display shows what the ride would cost if it finished now. So the fare may fall if an estimate turns out to end at a stray or a false place. It also falls when the car enters a cap's `to` zone, and rises again if it drives out.
- The screen shows that a stop has ended by itself once that hop is settled.
- The extras' keys work on the tariff screen too, during a ride.
- The warning about the clock has a line of its own, so it stays beside any other notice. If the ride has no report yet, it gives the time of the last one before the ride.
- A clock that goes back again before the ride gets a later report has just one note on the receipt. One that goes back by under 30 s has a note only if three old lines lead, with no gap, into a jump that's believed.
- The receipt counts a trusted stray and a false place's reports among the positions used, and has no note for the jump back.
- The tax note is on the receipt alone, even at 0%. Its percent has no trailing zeros.
- `--extras` may be all zeros, and the foot then leaves it out.

**Files**
- Prices have two decimal places, and go up to 1,000,000.
- Where zones overlap, the first listed applies. A tariff is refused if a zone spans the 180th meridian, which is taken to mean an edge of over 180° of longitude.
- If the positions file can't be read during a ride, the screen says so, and the meter catches up later. A ride that's started then keeps its extras. A stop that's both marked and ended then covers nothing, though the receipt counts it.
- If it's emptied or replaced, it's read from its top. Line numbers go on counting, so `--check` then needs the old and new files joined.
- A recording plays only during a ride, and shortens any silence to two minutes. That changes no fare.
- The exit code is 1 if a file or the terminal can't be used, 2 for a wrong command line, and 130 after Ctrl-C.
