// Estimates a shot's frames from how its finished ones compare with its tests.
//
// A frame's baseline is its draft time as estimated from the test frames alone, and a pace is a
// percent of that. Each function here takes a baseline for every frame.
import ./estimate { DraftMs, Frame, FrameMs, Render, max_frame_ms, max_frames }

pub type Pace = Int where 1 <= it <= 100 * max_frame_ms

pub const as_tested = 100

// With fewer finished frames than this, one odd frame could be the median.
const min_samples = 3

// How many of the nearest finished frames an unfinished one goes by.
const window = 9

fn of_render(render: Render, baseline: FrameMs) -> Pace {
  claim (result - 1) * baseline < 100 * render.draft_ms() <= result * baseline

  (100 * render.draft_ms()).ceil_div(baseline)
}

// The draft time of a frame that goes at this pace.
pub fn draft_ms(pace: Pace, baseline: FrameMs) -> FrameMs {
  claim result == exact_draft_ms(pace, baseline)

  // A product that's too large for an Int is far over 30 days.
  hundredths = pace.checked_mul(baseline) else return max_frame_ms
  min(hundredths.ceil_div(100), max_frame_ms)
}

spec fn exact_draft_ms(pace: Int, baseline: Int) -> Int {
  min((pace * baseline + 99) / 100, 30 * 24 * 3_600_000)
}

// The middle value, or the higher of the two middle ones.
pub fn median(paces: [Pace]) -> Pace {
  require not paces.is_empty()

  paces.sorted()[paces.size / 2]
}

// A finished frame's position in its shot, and its pace.
data Sample { at: Size, pace: Pace }

fn samples_of(frames: [Frame], baselines: [FrameMs]) -> List<Sample> {
  require baselines.size == frames.size

  var samples = List<Sample>()
  for at, frame in frames {
    if frame is :finished(render) {
      samples.push(Sample { at, pace: of_render(render, baselines[at]) })
    }
  }

  samples
}

// Returns the samples' median pace, or none if they're too few to go by.
fn trend(samples: [Sample]) -> Pace? {
  if samples.size < min_samples { return none }
  median(samples.map(sample => sample.pace))
}

// Returns none if too few of the shot's frames are finished.
pub fn of_shot(frames: [Frame], baselines: [FrameMs]) -> Pace? {
  require baselines.size == frames.size

  trend(samples_of(frames, baselines))
}

// Returns where the samples nearest to the frame at `at` begin, searching forward from `from`. Of
// two that are equally near, the earlier one stays.
fn first_nearest(samples: [Sample], at: Size, from: Size) -> Size {
  var first = from
  while first + window < samples.size and samples[first + window].at - at < at - samples[first].at {
    first += 1
  }

  first
}

// Returns each finished frame's own pace, and the one that each other frame takes. That's
// `fallback` if the shot has no pace.
pub fn of_frames(frames: [Frame], baselines: [FrameMs], fallback: Pace) -> List<Pace> {
  require baselines.size == frames.size

  samples = samples_of(frames, baselines)
  var paces = List<Pace>(), first = 0, nearby = trend(samples.first_items(window))
  for at, frame in frames {
    if frame is :finished(render) {
      paces.push(of_render(render, baselines[at]))
      continue
    }

    // Most frames have the same nearest samples as the one before, and so need no new median.
    next = first_nearest(samples, at, first)
    if next != first {
      first = next
      nearby = trend(samples[first..first + window])
    }

    paces.push(nearby else fallback)
  }

  paces
}

// Returns the draft time of the frames that are still to be rendered.
pub fn draft_left(frames: [Frame], baselines: [FrameMs], fallback: Pace) -> DraftMs {
  require baselines.size == frames.size <= max_frames

  paces = of_frames(frames, baselines, fallback)
  var total = 0
  for at, frame in frames {
    if frame is not :finished(_) { total += draft_ms(paces[at], baselines[at]) }
  }

  total
}
