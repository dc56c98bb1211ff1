// Estimates a shot's frames from the ones that have been timed.
//
// Times are first scaled to what the frame would take at the shot's size and draft quality. They
// can then be compared, and an estimate at any quality is a draft time multiplied by its weight.
import json { Json }

// `weight` is how many times longer than a draft a frame takes.
pub table Quality | weight: Int {
  draft           | 1
  preview         | 2
  standard        | 4
  final           | 8
}

pub Quality is Json

pub const max_frame_ms = 30 * 24 * 3_600_000
pub const max_frames = 20_000

pub type FrameMs = Int where 1 <= it <= max_frame_ms
pub type DraftMs = Int where 0 <= it <= max_frames * max_frame_ms
pub type Pixels = Int where 1 <= it <= 32_768

pub data ImageSize { width: Pixels, height: Pixels }

fn ImageSize.area(self) -> Int { @width * @height }

// How long a frame really took.
pub data Render { ms: FrameMs, quality: Quality }

pub fn Render.draft_ms(self) -> FrameMs {
  claim (result - 1) * @quality.weight < @ms <= result * @quality.weight

  @ms.ceil_div(@quality.weight)
}

// Returns the draft time at size `to` of a frame that was rendered at size `from`, rounded up.
// Returns none if that's longer than any frame may take.
pub fn scale(render: Render, from: ImageSize, to: ImageSize) -> FrameMs? {
  spec work = from.width * from.height * render.quality.weight
  spec exact = render.ms * to.width * to.height
  claim if result is some(ms) { (ms - 1) * work < exact <= ms * work }
  claim (result is none) == (exact > max_frame_ms * work)

  FrameMs.of((render.ms * to.area()).ceil_div(from.area() * render.quality.weight))
}

// What's known of one frame. A finished frame has no room for a test's time or an estimate.
pub type Frame = untimed | tested(draft_ms: FrameMs) | finished(Render)

// What a frame has cost so far. A test is only a measurement, so it's never charged.
pub fn Frame.real_ms(self) -> Int {
  if self is :finished(render) { render.ms } else { 0 }
}

fn Frame.draft_ms(self) -> FrameMs? {
  claim (result is none) == (self is :untimed)
  claim if self is :tested(ms) { result == ms }
  claim if self is :finished(render) { result == render.draft_ms() }

  match self {
    :untimed => none
    :tested(ms) => ms
    :finished(render) => render.draft_ms()
  }
}

// Whether `ms` is the point `step` frames along a straight line of `steps` frames, rounded up.
spec fn is_on_line(ms: Int, first: Int, last: Int, step: Int, steps: Int) -> Bool {
  (ms - 1) * steps < first * steps + (last - first) * step <= ms * steps
}

fn between(first: FrameMs, last: FrameMs, step: Int, steps: Int) -> FrameMs {
  require 0 < step <= steps <= max_frames
  claim is_on_line(result, first, last, step, steps)
  claim min(first, last) <= result <= max(first, last)
  claim if step == steps { result == last }

  (first * (steps - step) + last * step).ceil_div(steps)
}

// The times of the `steps` frames that follow one of `first`, and end with one of `last`.
fn line_to(first: FrameMs, last: FrameMs, steps: Int) -> List<FrameMs> {
  require 0 < steps <= max_frames
  claim result.size == steps and result[steps - 1] == last
  claim every at in 0..steps { is_on_line(result[at], first, last, at + 1, steps) }
  claim if first == last {
    every at in 0..steps { result[at] == last }
  }

  List.filled_by(steps, at => between(first, last, at + 1, steps))
}

// Returns each frame's draft time. An untimed frame lies on the line between the nearest timed
// frames on either side, or takes the nearest one's time if they're all on one side.
pub fn draft_times(frames: [Frame]) -> List<FrameMs> {
  require frames.size <= max_frames, frames.any(frame => frame is not :untimed)
  claim result.size == frames.size
  claim keeps_known_times(frames, result)
  claim follows_neighbors(frames, result)
  claim every first in 0..frames.size {
    if is_untimed(frames, 0, first) {
      every at in 0..first { result[at] == result[first] }
    }
  }

  claim every last in 0..frames.size {
    if is_untimed(frames, last + 1, frames.size) {
      every at in last..frames.size { result[at] == result[last] }
    }
  }

  var times = List<FrameMs>()
  for at, frame in frames {
    invariant times.size <= at and is_untimed(frames, times.size, at)
    invariant if times.size > 0 { frames[times.size - 1] is not :untimed }

    // The frames up to the latest timed one are settled, and are never touched again.
    invariant keeps_known_times(frames, times) and follows_neighbors(frames, times)
    invariant every first in 0..times.size {
      if is_untimed(frames, 0, first) {
        every i in 0..first { times[i] == times[first] }
      }
    }

    ms = frame.draft_ms() else continue
    times.append(line_to(times.last() else ms, ms, at + 1 - times.size))
  }

  last = times.last() else panic("some frame is timed")
  times.grow_to(frames.size, last)
  times
}

spec fn is_untimed(frames: [Frame], from: Int, to: Int) -> Bool {
  every at in from..to { frames.get(at) is some(:untimed) }
}

spec fn keeps_known_times(frames: [Frame], times: [FrameMs]) -> Bool {
  every at in 0..times.size {
    if frames.get(at)?.draft_ms() is some(ms) { times[at] == ms }
  }
}

spec fn follows_neighbors(frames: [Frame], times: [FrameMs]) -> Bool {
  every low in 0..times.size {
    every high in low + 1..times.size {
      if frames.get(low) is not some(:untimed)
          and frames.get(high) is not some(:untimed)
          and is_untimed(frames, low + 1, high) {
        every at in low + 1..high {
          is_on_line(times[at], times[low], times[high], at - low, high - low)
        }
      }
    }
  }
}

// Returns the draft time of the unfinished frames among the first `length`. The later frames have
// been cut, and only guide those.
pub fn draft_left(frames: [Frame], length: Size) -> DraftMs {
  require length <= frames.size <= max_frames, frames.any(frame => frame is not :untimed)
  claim result == unfinished_total(frames, draft_times(frames), length)

  // A finished shot holds no hours back, and no unfinished frame is taken to be free.
  claim (result == 0) == frames[..length].all(frame => frame is :finished(_))
  claim result >= frames[..length].count(frame => frame is not :finished(_))

  times = draft_times(frames)
  var total = 0
  for at, frame in frames[..length] {
    if frame is not :finished(_) { total += times[at] }
  }

  total
}

pub spec fn unfinished_total(frames: [Frame], times: [FrameMs], count: Int) -> Int {
  range_list(0, count)
    .sum(at => if frames.get(at) is some(:finished(_)) { 0 } else { times.get(at) else 0 })
}

// ## Lemmas

// Whether `long` is `short` with any number of untimed frames added.
pub spec fn is_grown(long: [Frame], short: [Frame]) -> Bool {
  short.size <= long.size
    and (every at in 0..short.size { long[at] == short[at] })
    and is_untimed(long, short.size, long.size)
}

// Those frames are no frame's timed neighbors, so they change no other time.
pub proof fn times_ignore_growth(short: [Frame], long: [Frame], was: [FrameMs], now: [FrameMs]) {
  require is_grown(long, short), long.size <= max_frames
  require short.any(frame => frame is not :untimed), long.any(frame => frame is not :untimed)
  require was == draft_times(short), now == draft_times(long)
  claim every at in 0..short.size { now[at] == was[at] }

  prove every at in 0..short.size {
    if short[at] is not :untimed { now[at] == was[at] }
  }

  prove every at in 0..short.size { now[at] == was[at] } by {
    spec low = last_timed(short, at)
    spec high = next_timed(short, at)

    // Any other frame just takes the time at `low` or at `high`.
    if 0 <= low < at and high < short.size {
      prove is_untimed(short, low + 1, high) and is_untimed(long, low + 1, high)
      one_point_is_on_line(was[at], now[at], was[low], was[high], at - low, high - low)
    }
  }
}

proof fn one_point_is_on_line(ms: Int, other: Int, first: Int, last: Int, step: Int, steps: Int) {
  require steps > 0
  require is_on_line(ms, first, last, step, steps), is_on_line(other, first, last, step, steps)
  claim ms == other
}

// The position of the last timed frame up to `at`, or -1.
spec fn last_timed(frames: [Frame], at: Int) -> Int {
  claim if -1 <= at < frames.size {
    -1 <= result <= at and is_untimed(frames, result + 1, at + 1)
  }

  claim frames.get(result) is not some(:untimed)

  if at >= 0 and frames.get(at) is some(:untimed) { last_timed(frames, at - 1) } else { at }
}

// The position of the first timed frame from `at` on, or the number of frames.
spec fn next_timed(frames: [Frame], at: Int) -> Int {
  claim if 0 <= at <= frames.size {
    at <= result <= frames.size and is_untimed(frames, at, result)
  }

  claim frames.get(result) is not some(:untimed)

  if at < frames.size and frames.get(at) is some(:untimed) {
    next_timed(frames, at + 1)
  } else {
    at
  }
}
