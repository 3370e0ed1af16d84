# Reviews

## 2027-01-07, at fce1db9

Two bugs, neither of them in the rounding. Times below are seconds after 2027-01-07T11:00:00Z, at
longitude 13.4, with a report every second unless it says otherwise. Ranges include both ends.
"Plain" is demo/tariff.json, which is the default here, and "full" is demo/full_tariff.json.

### Bugs

**1. A stop that's marked late doesn't end when the car drives off, so the next traffic jam is
charged on top of the cap.**

- Input: full. The car is at latitude 52.46 at 0, and adds 0.0001 a second while it drives. It
  drives until 100, stands until 220, drives until 520, stands in traffic until 820, and drives
  until 920. `r` is pressed once, after the report at 210: `--check 0,211,921`.
- Right: 12.00, with the traffic jam as Waiting. NOTES.md says that a requested stop "ends by itself
  when the car has waited and then drives off". This car waited two minutes, was still waiting at
  the key, and then drove 3.3 km. Rule 13 allows only requested stops on top of the cap. With the
  key one second sooner, `--check 0,210,921`, it is 12.00.
- The program: 13.93, with the traffic jam as `Stop 1  4 min 50 s  1.93`. It's the same with
  `--check 0,216,921`.

**2. One repeated old line lets a jump of two reports be believed, and a parked car pays for 2 km.**

- Input: latitude 52.45 from 0 to 60, then the line for 0 once more, then 52.47 at 61 and 62, then
  52.45 from 120 to 180. `--check 0,125`.
- Right: 4.51, with no distance, as it is without the repeated line. The signal went 2.2 km in a
  second and stayed for one more. A jump has to last 30 s to be believed, an old line is rejected,
  and rule 4 says that I never pay for a jump. No limit in README.md covers this.
- The program: 8.51, with `Estimated *1  2.223 km  4.00` for the way back from the jump. The receipt
  says of the jump "That's not charged", and also says that the clock went back. Repeating the line
  for 30 instead gives 4.51.

### For the owner to decide

README.md or NOTES.md names or implies each of these, but each can cost somebody money.

| Case | What happened |
|-|-|
| A parked car gets three reports that are 20 km off and 50 minutes ahead | It pays 36.02 for the gap |
| A parked car gets three reports 2.2 km off, with a minute's silence on each side | It pays 8.00, there and back |
| A parked car's signal jumps 2.2 km for 30 s, and is back after a minute's silence | It pays 4.00 for the way back |
| A parked car's signal jumps 1.3 km, and glides back in 40 s | It pays 2.40 |
| A parked car, reporting every 5 s, has two strays of 222 m, or one as the file's first line | It pays 0.79, or 0.39 |
| Full: a car waits 11 m outside Centre, and only its first report wanders inside | The cap is lost: 16.00 for 12.00 |
| Full: a car rests 33 m inside Centre, and only its last report strays 51 m | The cap is lost: 13.30 for 12.00 |
| Full: a requested stop of 10 s, too short to be a wait, isn't ended by key | A jam 3.3 km on is billed as the stop: 13.93 for 12.00 |
| Full: after a stop of a minute, not ended by key, the car goes 1.7 km at 10 km/h | It's all billed as the stop: 17.38 under a cap of 12.00 |
| The logger repeats its last place through a tunnel of 1.3 km | It's 0.70 of waiting, and the distance is free |
| The ride finishes two reports after a tunnel of 3.3 km | The driver gets nothing for the tunnel |
| A parked car's logger reports every 20 s, under the default `signal` | Ten minutes are free, as 29 estimates of 0.00 |
| Full, with a step of 0.10: the cap and a stop of 0.58 | 12.50, where the ticket's rule gives 12.60. It's the open question in NOTES.md |
| A step of 10.00, no minimum, and just the base fare | The ride costs 0.00 |

### Tried, and found right

- Totals from the ticket's cases, and odd steps: null, a string, exponents, the limits, and a field
  that's given twice.
- 1,500 random tariffs and rides with a step, a cap, a minimum, stops, extras and tax. The total and
  the tax matched a separate model, given the metered lines.
- About 2,500 noisy trips, each with one fault: old, swapped or future lines, or a short jump. Only
  an old line followed by a jump, as in bug 2, raised a fare by more than 0.11.
- The years 0 and 9999, offsets, fractions, CRLF, NaN, and the demo ride twice, doubled and reversed.
- On a terminal: repeated keys, extras past their most, three rides, a tiny window and Ctrl-C. The
  file was emptied and rewritten, cut in mid-line, removed, and replaced by a link during a ride.
- A month of reports took 1.5 s. Two hours under 100 zones of 1,000 corners took 2.6 s.

### What's called proved

In a scratch copy, all 153 claims were still proved with these three slips together. README.md now
says that each of these parts is only tested.

- All waiting is billed as a requested stop, and so on top of a cap.
- All waiting is priced as if the car stood at 0,0.
- Finishing soon after a gap drops a good report from the middle of those that are held.

README.md also said that a jump is trusted only as the first of three reports that agree for 30 s.
The claim is only about a run's first report and the times that are stamped on it, which bug 2 meets.
