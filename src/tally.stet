// A summary of the baselines of a shot's unfinished frames, which gives their exact total at one
// pace without visiting them. Any report may move its job's pace, and so revise millions of frames.
//
// Each frame's time is rounded up by itself, but how much that adds depends only on the last two
// digits of its baseline. So it's enough to count the frames that end in each pair of digits.
import ./estimate { DraftMs, Frame, FrameMs, max_frame_ms }
import ./paces { Pace }

pub type Endings = List<Size> where it.size == 100

// `hundreds` is the total of the baselines without their last two digits.
pub data Tally { hundreds: Size, endings: Endings, longest: FrameMs }

pub fn Tally.new(frames: [Frame], baselines: [FrameMs]) -> Tally {
  require baselines.size == frames.size

  var tally = Tally { hundreds: 0, endings: List.filled(100, Size(0)), longest: 1 }
  for at, frame in frames {
    if frame is not :finished(_) { tally.add(baselines[at]) }
  }

  tally
}

fn Tally.add(edit self, baseline: FrameMs) {
  @hundreds += baseline / 100
  @endings[baseline % 100] += 1
  @longest = max(@longest, baseline)
}

// Returns none if a frame would pass the limit of 30 days, since a tally can't tell which would.
pub fn Tally.draft_left(self, pace: Pace) -> DraftMs? {
  if pace > 100 * max_frame_ms / @longest { return none }
  var total = pace * @hundreds
  for ending, count in @endings { total += count * (pace * ending).ceil_div(100) }

  total
}
