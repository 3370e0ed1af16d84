# Notes

## Rules that must always hold
1. No moment is charged as both travel and waiting, or twice in any other way.
2. A gap in the signal is charged at no more than the straight distance across it, and the receipt marks it as estimated.
3. The receipt's lines, with any cap, minimum, extras and rounding, add up exactly to what I pay, and its foot works out the same receipt again. Each line that has a rate is its quantity times that rate.
4. I never pay for a jump that no car could make.
5. I never pay for distance while the car is parked and only its signal wanders.
6. I pay nothing for what happened before the ride started or after it finished.
7. Each part of the ride is charged at the rate of the zone and the hour that it was in.
8. Time without signal is never charged as waiting, even at a requested stop.
9. One stray report never makes me pay for distance while the car is parked, so long as there's a good report on each side of it.
10. I never pay for the way to a false place that ends a gap, if it lasts under 30 s and the signal jumps back from it.
11. Lines of 0,0 give the same fare as if the logger had written nothing.
12. The screen never says "Signal good" while a clock that went back keeps the fare from growing.
13. Where a cap applies, I never pay more than the cap, my requested stops and my extras.
14. An extra changes the total by exactly its price, and taking it back leaves the receipt as if it had never been added.
15. If the tariff has a step, what I pay is always a multiple of it.
16. A tariff without `round_to` has no rounding: I pay the sum of the other lines, to the cent.
17. Among good reports, one line whose time is over an hour from all the others gives the same fare as if it weren't there. Rule 9 outranks this: if the first report after such a line is 50 m or more from it, and the next two are back within 50 m, that report is rejected. The line itself is never charged for.
18. A jump is never believed sooner because of an old line.
19. I never pay as a requested stop for waiting from before its key, or from after the car has driven off from it.

## Other rules
**Time**
- The reports' own times are the meter's only clock. A key takes effect after the lines that were in the file when it was pressed, so the logger has to write each line at once.
- A ride runs from the first trusted report after `s`, unless that's a stray or a false place, to the last one before `f`. The base fare and any minimum are due even if there's none.
- What isn't yet settled as travel or waiting at the finish, a gap or a jump is free. That's up to 15 s of waiting, or 50 m and one report of travel.
- A report that's no later than the ride's latest, or than the last one before the ride, is rejected.
- The warning about the clock has a line of its own, so it stays beside any other notice. If the ride has no report yet, it gives the time of the last one before the ride.
- A clock that goes back again before the ride gets a later report has just one note on the receipt.
- A clock that goes back by under 30 s has a note only if three old lines lead, with no gap, into a jump that's believed.

**Trust**
- At first, and after every gap, three reports have to agree before the first of them is trusted. So a gap isn't charged if the ride finishes before that. One of the three that follows another gap stays in doubt until it has three of its own.
- Reports agree only if each is within an hour of the next, however long they last in all. So a logger that reports every 40 minutes has its distance charged, and the reports that are in doubt when a longer silence than an hour begins are rejected.
- A slow logger always has two reports in doubt, with a gap between them. If three later ones jump from both and are trusted instead, the gap to those costs no more than the way to the second of the two.
- A line that repeats the time and place of a report in doubt, or of one that lost to those, is rejected at once.
- If one report contradicts those that are in doubt, and the next is back within 50 m of them and not of it, it's that one that's rejected.
- If reports in doubt contradict each other, and the first report after the next gap could follow from either side, the side is kept that makes the way shorter, from the last trusted report to that one. In a tie, it's the side that reported last. For rule 9's sake, a side of one report never wins if the car is still within 50 m of the other, and not of it.
- After a jump, a clock that went back or over an hour of silence, they have to agree for 30 s too. The meter then goes on from there, and the jump is free. A report that stays in doubt doesn't count toward a jump's three reports or its 30 s.
- An old line is one that's no later than the last trusted report. It counts toward neither a jump's 30 s nor its three reports, and doesn't interrupt them. Three that agree for 30 s are a clock that went back.
- A report that the car could have driven to is still part of a jump if it fits a place that the signal has jumped to since the last trusted report, and is nearer to that. Only the first 300 contradicted reports are remembered for this.
- Leaving a place takes two reports in a row that are 50 m away, with no gap between them unless the car was already under way. A signal that strays that far for that long, at a possible speed, can't be told from driving.

**Strays**
- A trusted report that ends a gap or begins a ride is measured from the last trusted report before it. It's a stray if it's 50 m or more away, and the next trusted report is either under 50 m away or nearer by 50 m or more. 50 m stands for the tariff's `wander_meters`.
- A stray is left out: the gap runs on to the next report, or the ride begins there. Only that one report is left out, even if the car really has turned back. With no earlier or no next report, nothing is left out.
- Rule 9 outranks that. A report is kept if the next one is 50 m or more from it and from the one after, and the two after that are within 50 m of it and of each other. If the ride has only one of those two, it has to end a gap.
- If the last trusted report ends a gap, one that's still in doubt, and isn't over an hour away, can make it a stray too. A ride that finishes then isn't charged for that gap, nor for the way to the one or two reports before it, if they were still waiting to be judged.
- The display shows what the ride would cost if it finished now. So an estimate is taken back, and the fare may fall, if a later report shows that it ended at a stray or a false place.
- The receipt counts a stray among the positions used, as it does one in the middle of a wait.

**False places**
- They're left out before strays are judged. So a stray at the far end counts toward the 30 s, and the landing, which now ends the gap, can be a stray itself.
- The 30 s may have another gap in them, and the jump back may be from a report after it that's still in doubt. If a gap's near end is a stray that ends an earlier gap, "back" is measured from the report before that too.
- A ride that starts during the gap begins at the landing.
- A jump back stays in doubt until it's trusted or rejected, even if other bad reports follow it. One line that's over an hour from all the others isn't a jump back.
- The receipt counts a false place's reports among the positions used, and has no note for the jump back.

**Price**
- A car is waiting when it takes over 15 s to get 50 m away, which is under 12 km/h. A tariff may change both numbers.
- A requested stop costs the waiting rate, and gets its own lines on the receipt.
- Travel is measured in straight hops of 50 m or more on a spherical Earth, so corners are cut a little.
- A hop that crosses a border or the evening's edge is split there, as if driven at a steady speed.
- A gap is charged at the lowest price per kilometer of the zones on its line and the periods that it touches. One of under 50 m is free, but still listed.
- A border is placed to about a centimeter, or a millisecond of driving. A thinner sliver of a zone may be missed, by a hop or by a gap.
- A waiting car stays in the zone where it came to rest, until it's 50 m from there.
- A requested stop ends by itself when the car drives off from a wait, even one that began before the key, though not before the ride. For that alone, a gap that's crossed at under 12 km/h counts as a wait. Travel is always charged as travel.
- If the car doesn't wait, the stop ends once it has gone 500 m since the key, with estimates and without jumps. The screen shows either end once that hop is settled.
- A stop's key is taken to be at the last report that the ride keeps from before it. So one that's pressed in a tunnel has the whole tunnel after it.
- Where zones overlap, the first listed applies. A tariff is refused if a zone spans the 180th meridian, which is taken to mean an edge of over 180° of longitude.
- Prices have two decimal places, and go up to 1,000,000.

**Caps, extras and tax**
- For a cap, a ride begins in the zone of its first position, even if the car is waiting there. A wait from before the ride doesn't count.
- It ends in the zone of its last position, unless that's under 50 m from where the car has come to rest. That's the place that prices its waiting, so a car has none until it has waited 15 s.
- The fare on the display falls when the car enters a cap's `to` zone, and rises again if it drives out.
- The extras' keys work on the tariff screen too, during a ride. An extra that costs 0.00 gets its line and its count like any other.
- `--extras` may be all zeros, and the foot then leaves it out.
- The tax note is on the receipt alone, even at 0%. Its percent has no trailing zeros.

**Rounding**
- It goes to the nearest multiple of the step, halves up, unless that would break rule 13. It then goes to the multiple below, even if the ride is just under its cap and has no line for it.
- Without a minimum, a total of under half a step is rounded to 0.00, base fare and all.

**Files**
- If the positions file can't be read during a ride, the screen says so, and the meter catches up later. A ride that's started then begins after all the lines that it catches up on, with its extras kept, and one that's finished then ends at the last line that was read. A stop begins and ends in the same way, and one that's both marked and ended then covers nothing, though the receipt counts it.
- If it's emptied or replaced, it's read from its top. Line numbers go on counting, so `--check` then needs the old and new files joined.
- A recording plays only during a ride, and shortens any silence to two minutes. That changes no fare.
- The exit code is 1 if a file or the terminal can't be used, 2 for a wrong command line, and 130 after Ctrl-C.
