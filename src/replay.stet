// Plays a recorded positions file at the pace of its own times.
import ./reports

pub type Speed = Int where 1 <= it <= 1000

// A longer silence is cut short, so that one wrong date can't stall the replay. That only changes
// the pace, and not the fare.
const longest_pause = 2m

data Cue { due: Duration, line: List<u8> }

pub type Replay { pub readonly speed: Speed, cues: Deque<Cue>, played: Duration = 0s }

pub fn Replay.new(file: [u8], speed: Speed) -> Replay {
  var cues = Deque<Cue>(), due = 0s, previous: Int? = none
  for index, line in reports.lines_of(file) {
    if reports.parse_line(line, index + 1) is :report(report) {
      if previous is some(time) and time < report.time {
        due += min(Duration.from_ms(report.time - time), longest_pause)
      }

      previous = report.time
    }

    cues.push_back(Cue { due, line })
  }

  Replay { speed, cues }
}

pub fn Replay.has_ended(self) -> Bool { @cues.is_empty() }

// Passes on the lines that fall due in this much more of the recording's time.
pub fn Replay.play(edit self, time: Duration, handle: fn([u8])) {
  @played += time
  while @cues.first() is some(next) and next.due < @played {
    handle(next.line)
    _ = @cues.pop_front()
  }
}
