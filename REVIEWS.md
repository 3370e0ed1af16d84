# Reviews

## 2027-01-07, at fce1db9

Two bugs, neither of them in the rounding. Times below are seconds after 2027-01-07T11:00:00Z, at
longitude 13.4, with a report every second unless it says otherwise. Ranges include both ends.
"Plain" is demo/tariff.json, which is the default here, and "full" is demo/full_tariff.json.

### Bugs

**1. A stop that's marked late doesn't end when the car drives off, so the next traffic jam is
charged on top of the cap.**

- Input: full. The car is at latitude 52.46 at 0, and adds 0.0001 a second while it drives. It
  drives until 100, stands until 220, drives until 520, stands in traffic until 820, and drives
  until 920. `r` is pressed once, after the report at 210: `--check 0,211,921`.
- Right: 12.00, with the traffic jam as Waiting. NOTES.md says that a requested stop "ends by itself
  when the car has waited and then drives off". This car waited two minutes, was still waiting at
  the key, and then drove 3.3 km. Rule 13 allows only requested stops on top of the cap. With the
  key one second sooner, `--check 0,210,921`, it is 12.00.
- The program: 13.93, with the traffic jam as `Stop 1  4 min 50 s  1.93`. It's the same with
  `--check 0,216,921`.

**2. One repeated old line lets a jump of two reports be believed, and a parked car pays for 2 km.**

- Input: latitude 52.45 from 0 to 60, then the line for 0 once more, then 52.47 at 61 and 62, then
  52.45 from 120 to 180. `--check 0,125`.
- Right: 4.51, with no distance, as it is without the repeated line. The signal went 2.2 km in a
  second and stayed for one more. A jump has to last 30 s to be believed, an old line is rejected,
  and rule 4 says that I never pay for a jump. No limit in README.md covers this.
- The program: 8.51, with `Estimated *1  2.223 km  4.00` for the way back from the jump. The receipt
  says of the jump "That's not charged", and also says that the clock went back. Repeating the line
  for 30 instead gives 4.51.

### For the owner to decide

README.md or NOTES.md names or implies each of these, but each can cost somebody money.

| Case | What happened |
|-|-|
| A parked car gets three reports that are 20 km off and 50 minutes ahead | It pays 36.02 for the gap |
| A parked car gets three reports 2.2 km off, with a minute's silence on each side | It pays 8.00, there and back |
| A parked car's signal jumps 2.2 km for 30 s, and is back after a minute's silence | It pays 4.00 for the way back |
| A parked car's signal jumps 1.3 km, and glides back in 40 s | It pays 2.40 |
| A parked car, reporting every 5 s, has two strays of 222 m, or one as the file's first line | It pays 0.79, or 0.39 |
| Full: a car waits 11 m outside Centre, and only its first report wanders inside | The cap is lost: 16.00 for 12.00 |
| Full: a car rests 33 m inside Centre, and only its last report strays 51 m | The cap is lost: 13.30 for 12.00 |
| Full: a requested stop of 10 s, too short to be a wait, isn't ended by key | A jam 3.3 km on is billed as the stop: 13.93 for 12.00 |
| Full: after a stop of a minute, not ended by key, the car goes 1.7 km at 10 km/h | It's all billed as the stop: 17.38 under a cap of 12.00 |
| The logger repeats its last place through a tunnel of 1.3 km | It's 0.70 of waiting, and the distance is free |
| The ride finishes two reports after a tunnel of 3.3 km | The driver gets nothing for the tunnel |
| A parked car's logger reports every 20 s, under the default `signal` | Ten minutes are free, as 29 estimates of 0.00 |
| Full, with a step of 0.10: the cap and a stop of 0.58 | 12.50, where the ticket's rule gives 12.60. It's the open question in NOTES.md |
| A step of 10.00, no minimum, and just the base fare | The ride costs 0.00 |

### Tried, and found right

- Totals from the ticket's cases, and odd steps: null, a string, exponents, the limits, and a field
  that's given twice.
- 1,500 random tariffs and rides with a step, a cap, a minimum, stops, extras and tax. The total and
  the tax matched a separate model, given the metered lines.
- About 2,500 noisy trips, each with one fault: old, swapped or future lines, or a short jump. Only
  an old line followed by a jump, as in bug 2, raised a fare by more than 0.11.
- The years 0 and 9999, offsets, fractions, CRLF, NaN, and the demo ride twice, doubled and reversed.
- On a terminal: repeated keys, extras past their most, three rides, a tiny window and Ctrl-C. The
  file was emptied and rewritten, cut in mid-line, removed, and replaced by a link during a ride.
- A month of reports took 1.5 s. Two hours under 100 zones of 1,000 corners took 2.6 s.

### What's called proved

In a scratch copy, all 153 claims were still proved with these three slips together. README.md now
says that each of these parts is only tested.

- All waiting is billed as a requested stop, and so on top of a cap.
- All waiting is priced as if the car stood at 0,0.
- Finishing soon after a gap drops a good report from the middle of those that are held.

README.md also said that a jump is trusted only as the first of three reports that agree for 30 s.
The claim is only about a run's first report and the times that are stamped on it, which bug 2 meets.

## 2027-01-07, a second look, at d37bab4

Three more bugs, numbered on from those above. No code has changed since, so 1 and 2 are still open.
Times, places and tariffs are written as above. This review looked at one bad line next to a gap, at
fares that come out too low, and at the file and the keys on a terminal.

### Bugs

**3. One misdated line is believed if it's the third after a gap. The rest of the ride is then free,
or a parked car pays for the way to it.**

- Input: the car is at latitude 52.40 at 0, and adds 0.0001 a second. It reports from 0 to 60, and
  from 120 to 900. The line for 122 is dated 8 January, a day late. `--check 0,842`.
- Right: 21.81, as it is without that line, or with the wrong date on the line for 123 instead.
  NOTES.md says that after over an hour of silence, three reports have to agree, and for 30 s. This
  is one report, and the next 778 contradict it. README.md's limit is for three misdated reports.
- The program: 6.30. It rejects all 778, and the receipt's last position is on 8 January. It's the
  same with a line that's 50 minutes ahead. If the car reports from 0 to 900 with no gap, and the
  file's third line has the wrong date, the ride costs 3.90.
- It overcharges too. A car is parked at 52.45 from 0 to 60 and from 120 to 300, and the line for 122
  is a day late and at 52.63. `--check 0,242` gives 40.22, with `Estimated *2  20.015 km  36.02`.
  Without that line it's 5.31. Rule 9 says that one stray between good reports costs no distance.

**4. An impossible jump between two tunnels is paid for, there and back, and the good reports that
expose it are rejected.**

- Input: the same moving car reports from 0 to 60, at 180, 181 and 182, and from 420 to 600. The
  line for 182 has longitude 13.45, which is 3.4 km east in one second. `--check 0,245`.
- Right: 15.78, as it is without that line. Rule 4 says that I never pay for a jump that no car could
  make. README.md excuses strays "which can't be told from driving", but this one can be. With one
  more good report before the jump, it's rejected, and the total is 15.76.
- The program: 22.91, with estimates of 3.652 km to the jump and 4.300 km from it, where the car went
  4.0 km in all. It rejects the lines for 180 and 181, and the receipt mentions no jump.

**5. If `r` is pressed while the file can't be read, an earlier traffic jam is billed as the stop, on
top of the cap.**

- Input: full, on a terminal. Press `s` with an empty file. The car is at 52.46 at 0, and adds 0.0001
  a second while it drives. It drives until 100, stands in traffic until 400, drives until 500, makes
  a requested stop until 620, and drives until 920. Rename the file after the line for 90, and go on
  adding to it. Press `r` after the line for 500, rename the file back, add the rest, and press `f`.
- Right: 12.73, with a stop of 1 min 50 s, as it is if the file stays in reach. NOTES.md says that a
  key takes effect after the lines that were in the file when it was pressed. It makes an exception
  for starting and finishing while the file can't be read, but none for `r`. The jam ended 100 s
  before the key, so it can't be a requested stop, and rule 13 allows nothing else over the cap.
- The program: 13.93, with the jam as `Stop 1  4 min 50 s  1.93`, and the real stop as Waiting. The
  foot has `--check 0,91,921` for `0,501,921`, so checking the receipt gives 13.93 again.

### For the owner to decide

These aren't in the first table. Each follows from README.md or NOTES.md, or neither rules it out.

| Case | What happened |
|-|-|
| A ride starts on an empty file, and the logger's first line is last night's fix, with last night's time, 10 km away | A parked car pays 18.01 for those 14 hours |
| The file's last line has no line break at `s`, and the logger goes on 49 minutes later, 10 km away | That line begins the ride, and a parked car pays 18.01 |
| The car comes to the passenger without signal, and the first report after `s` falls 4.4 km short, before a gap | 12.20 for 4.20 |
| A lone report between two gaps is 2 km off to one side | 15.74 for 11.80 |
| A parked car's signal scatters for ten minutes, with a standard deviation of 30 m, or of 100 m | Up to 11.80, or 20.82, for 7.80 |
| Full: the signal jumps out of Centre for the ride's last 30 s | The cap is lost: 16.86 for 12.00 |
| The last report before a tunnel of 2.7 km jumps to its exit | That one report is believed, and the tunnel is free: 6.90 for 11.80 |
| After that tunnel, the logger repeats the entrance three times | The tunnel is free: 7.00 for 11.80 |
| Three reports in a row are 50 minutes ahead, early in a ride | 5.10 for 21.81 |
| Ten minutes at 180 km/h, with noise of 3 m, reported once or ten times a second | Good hops pass for jumps: 52.67, or 41.50, for about 57.90 |
| The clock is a day ahead for 40 s, and corrects itself | At 12:06:40 the screen says "Nothing is charged until 12:01:40", with no date, and "Traveling" |
| The file is emptied before a ride, with the meter running | The foot's numbers, on the file as it is, give another stretch of the day with no warning: 4.40 for 5.60 |
| The file is trimmed to its latest lines during a ride | The receipt says that the clock went back, though it didn't |
| The logger's times have no `Z` or offset | The screen says only "No new position yet", never "unreadable", and the fare stays at 3.90 |
| Full: Centre's border is given as `[longitude, latitude]` | It's accepted, and no ride gets the zone or its cap: 15.80 for 12.00 |

### Tried, and found right

- 8,000 trips with several gaps and one line that's misdated, misplaced or both, some with `s` next
  to that line. None panicked. The largest differences, up and down, led to bugs 3 and 4 and the table.
- Both changes of daylight saving time with the evening ending at 02:30, and a ride over the 180th
  meridian. Ten minutes at 30 and at 130 km/h with noise of 3 m came within 0.11 of the true fare.
- Tariffs with a border that's closed, flat or crosses itself, a byte order mark, bad time zones,
  three decimals, and extreme `signal` values. Each worked, or was refused with a reason.
- On a terminal: bursts of keys across two rides, scrolling while the fare grows, Ctrl-Z, Ctrl-S,
  Ctrl-D, Alt-F, and a second ride after a recording ends. With 720 gaps, `f` answered in 0.03 s.
