// Estimates a shot's frames from how its finished ones compare with its tests.
//
// A frame's baseline is its draft time as estimated from the test frames alone, and a pace is a
// percent of that. Each function here takes a baseline for every frame.
part pace_terms

import ./estimate { DraftMs, Frame, FrameMs, Render, max_frame_ms, max_frames }

pub type Pace = Int where 1 <= it <= 100 * max_frame_ms

pub const as_tested = 100

// With fewer finished frames than this, one odd frame could be the median.
const min_samples = 3

// How many of the nearest finished frames an unfinished one goes by.
const window = 9

fn of_render(render: Render, baseline: FrameMs) -> Pace {
  claim (result - 1) * baseline < 100 * render.draft_ms() <= result * baseline

  (100 * render.draft_ms()).ceil_div(baseline)
}

// The draft time of a frame that goes at this pace.
pub fn draft_ms(pace: Pace, baseline: FrameMs) -> FrameMs {
  claim result == exact_draft_ms(pace, baseline)

  // A product that's too large for an Int is far over 30 days.
  hundredths = pace.checked_mul(baseline) else return max_frame_ms
  min(hundredths.ceil_div(100), max_frame_ms)
}

pub spec fn exact_draft_ms(pace: Int, baseline: Int) -> Int {
  min((pace * baseline + 99) / 100, 30 * 24 * 3_600_000)
}

// The middle value, or the higher of the two middle ones.
pub fn median(paces: [Pace]) -> Pace {
  require not paces.is_empty()
  claim is_median(result, paces) and paces.has(result)

  paces.sorted()[paces.size / 2]
}

// A finished frame's position in its shot, and its pace.
data Sample { at: Size, pace: Pace }

fn samples_of(frames: [Frame], baselines: [FrameMs]) -> List<Sample> {
  require baselines.size == frames.size
  claim lists_finished(result, frames, baselines, frames.size)
  claim result.size == finished_count(frames)

  var samples = List<Sample>()
  for at, frame in frames {
    if frame is :finished(render) {
      samples.push(Sample { at, pace: of_render(render, baselines[at]) })
    }
  }

  samples
}

// Returns the samples' median pace, or none if they're too few to go by.
fn trend(samples: [Sample]) -> Pace? {
  claim is_trend(result, samples)

  if samples.size < min_samples { return none }
  median(samples.map(sample => sample.pace))
}

// Returns none if too few of the shot's frames are finished.
pub fn of_shot(frames: [Frame], baselines: [FrameMs]) -> Pace? {
  require baselines.size == frames.size
  claim (result is none) == (finished_count(frames) < 3)
  claim is_trend(result, samples_of(frames, baselines))
  claim if result is some(pace) { ignores_any_one(pace, frames, baselines) }

  samples = samples_of(frames, baselines)
  found = trend(samples)
  proof if found is some(pace) { trend_ignores_any_one(pace, samples, frames, baselines) }
  found
}

// Returns where the samples nearest to the frame at `at` begin, searching forward from `from`. Of
// two that are equally near, the earlier one stays.
fn first_nearest(samples: [Sample], at: Size, from: Size) -> Size {
  proved require has_left_behind(samples, from, at)
  claim has_left_behind(samples, result, at)
  claim result + window >= samples.size
    or at - samples[result].at <= samples[result + window].at - at

  var first = from
  while first + window < samples.size and samples[first + window].at - at < at - samples[first].at {
    first += 1
  }

  first
}

// Returns each finished frame's own pace, and the one that each other frame takes. That's
// `fallback` if the shot has no pace.
pub fn of_frames(frames: [Frame], baselines: [FrameMs], fallback: Pace) -> List<Pace> {
  require baselines.size == frames.size
  claim result.size == frames.size
  claim every at in 0..frames.size {
    if frames[at] is :finished(_) {
      finished_pace(frames, baselines, at) == result[at]
    } else {
      goes_by_nearest(result[at], samples_of(frames, baselines), at, fallback)
    }
  }

  claim every at in 0..frames.size {
    if frames[at] is not :finished(_) {
      if finished_count(frames) < 3 {
        result[at] == fallback
      } else {
        ignores_any_one(result[at], frames, baselines)
      }
    }
  }

  samples = samples_of(frames, baselines)
  var paces = List<Pace>(), first = 0, nearby = trend(samples.first_items(window))
  for at, frame in frames {
    invariant paces.size == at and has_left_behind(samples, first, at)
    invariant is_trend(nearby, nine_from(samples, first))
    invariant every i in 0..at {
      if frames[i] is :finished(_) {
        finished_pace(frames, baselines, i) == paces[i]
      } else {
        goes_by_nearest(paces[i], samples, i, fallback)
      }
    }

    if frame is :finished(render) {
      paces.push(of_render(render, baselines[at]))
      continue
    }

    // Most frames have the same nearest samples as the one before, and so need no new median.
    next = first_nearest(samples, at, first)
    if next != first {
      first = next
      nearby = trend(samples[first..first + window])
    }

    proof found_nearest(samples, first, at, nearby, fallback)
    paces.push(nearby else fallback)
  }

  prove every at in 0..frames.size {
    if frames[at] is not :finished(_) {
      if samples.size < 3 {
        paces[at] == fallback
      } else {
        ignores_any_one(paces[at], frames, baselines)
      }
    }
  } by {
    nearest_ignore_any_one(paces[at], samples, at, fallback, frames, baselines)
  }

  paces
}

// Returns the draft time of the unfinished frames among the first `length`. The later frames have
// been cut, and only guide those.
pub fn draft_left(frames: [Frame], baselines: [FrameMs], fallback: Pace, length: Size) -> DraftMs {
  require baselines.size == frames.size, length <= frames.size <= max_frames
  claim result
    == unfinished_total(frames, baselines, of_frames(frames, baselines, fallback), length)
  claim if finished_count(frames) < 3 { result == total_at(fallback, frames, baselines, length) }

  // A finished shot holds no hours back, and no unfinished frame is taken to be free.
  claim (result == 0) == frames[..length].all(frame => frame is :finished(_))
  claim result >= frames[..length].count(frame => frame is not :finished(_))

  paces = of_frames(frames, baselines, fallback)
  var total = 0
  for at, frame in frames[..length] {
    invariant if finished_count(frames) < 3 { total == total_at(fallback, frames, baselines, at) }

    if frame is not :finished(_) { total += draft_ms(paces[at], baselines[at]) }
  }

  total
}
