// A summary of the baselines of a shot's unfinished frames, which gives their exact total at one
// pace without visiting them. Any report may move its job's pace, and so revise millions of frames.
//
// Each frame's time is rounded up by itself, but how much that adds depends only on the last two
// digits of its baseline. So it's enough to count the frames that end in each pair of digits.
import ./estimate { DraftMs, Frame, FrameMs, max_frame_ms }
import ./paces { Pace, exact_draft_ms, total_at }

pub type Endings = List<Size> where it.size == 100

// `hundreds` is the total of the baselines without their last two digits.
pub data Tally { hundreds: Size, endings: Endings, longest: FrameMs }

pub fn Tally.new(frames: [Frame], baselines: [FrameMs], length: Size) -> Tally {
  require baselines.size == frames.size, length <= frames.size
  claim result.sums_up(frames, baselines, length)

  var tally = Tally { hundreds: 0, endings: List.filled(100, Size(0)), longest: 1 }
  for at, frame in frames[..length] {
    if frame is not :finished(_) { tally.add(baselines[at]) }
  }

  tally
}

fn Tally.add(edit self, baseline: FrameMs) {
  claim every pace: Pace {
    if @allows(pace) {
      (old self).allows(pace)
        and @total(pace) == (old self).total(pace) + exact_draft_ms(pace, baseline)
    }
  }

  @hundreds += baseline / 100
  @endings[baseline % 100] += 1
  @longest = max(@longest, baseline)
  prove every pace: Pace {
    if @allows(pace) {
      (old self).allows(pace)
        and @total(pace) == (old self).total(pace) + exact_draft_ms(pace, baseline)
    }
  } by {
    one_more_ending(old @endings, @endings, baseline % 100, pace, 100)

    // The hundreds divide exactly, so only the ending is rounded.
    prove exact_draft_ms(pace, baseline)
      == pace * (baseline / 100) + (pace * (baseline % 100) + 99) / 100
  }
}

// Returns none if a frame would pass the limit of 30 days, since a tally can't tell which would.
pub fn Tally.draft_left(self, pace: Pace) -> DraftMs? {
  claim (result is not none) == @allows(pace)
  claim if result is some(left) { left == @total(pace) }

  if pace > 100 * max_frame_ms / @longest { return none }
  var total = pace * @hundreds
  for ending, count in @endings { total += count * (pace * ending).ceil_div(100) }

  total
}

// Whether it gives the total of the first `count` frames at every pace that it allows.
pub spec fn Tally.sums_up(self, frames: [Frame], baselines: [FrameMs], count: Int) -> Bool {
  every pace: Pace {
    if @allows(pace) { @total(pace) == total_at(pace, frames, baselines, count) }
  }
}

spec fn Tally.allows(self, pace: Int) -> Bool {
  opaque
  pace * @longest <= 100 * max_frame_ms
}

spec fn Tally.total(self, pace: Int) -> Int {
  opaque
  pace * @hundreds + endings_total(@endings, pace, 100)
}

spec fn endings_total(endings: [Size], pace: Int, count: Int) -> Int {
  claim if endings.all(frames => frames == 0) { result == 0 }

  if count <= 0 { return 0 }
  last = count - 1
  endings_total(endings, pace, last) + (endings.get(last) else 0) * ((pace * last + 99) / 100)
}

proof fn one_more_ending(was: [Size], now: [Size], ending: Int, pace: Int, count: Int) {
  require 0 <= ending < was.size, now.size == was.size
  require every at in 0..was.size {
    now[at] == was[at] + if at == ending { 1 } else { 0 }
  }

  spec added = if ending < count { (pace * ending + 99) / 100 } else { 0 }
  claim endings_total(now, pace, count) == endings_total(was, pace, count) + added

  if count > 0 { one_more_ending(was, now, ending, pace, count - 1) }
}
