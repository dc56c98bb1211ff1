// The terms that the claims about paces use, and their lemmas. Nothing here runs.
part of paces

// Whether `value` would be at position `size / 2` if `paces` were sorted.
pub spec fn is_median(value: Int, paces: [Pace]) -> Bool {
  paces.count(pace => pace < value) <= paces.size / 2 < paces.count(pace => pace <= value)
}

pub spec fn finished_count(frames: [Frame]) -> Int { frames.count(frame => frame is :finished(_)) }

spec fn finished_pace(frames: [Frame], baselines: [FrameMs], at: Int) -> Pace? {
  some(:finished(render)) = frames.get(at) else return none
  of_render(render, try baselines.get(at))
}

// Whether these are finished frames, in order.
spec fn are_finished(samples: [Sample], frames: [Frame], baselines: [FrameMs]) -> Bool {
  is_in_order(samples)
    and every sample in samples { finished_pace(frames, baselines, sample.at) == sample.pace }
}

spec fn is_in_order(samples: [Sample]) -> Bool {
  every later in 0..samples.size {
    every earlier in 0..later { samples[earlier].at < samples[later].at }
  }
}

// Whether they're all of the finished frames among the first `count`.
spec fn lists_finished(
  samples: [Sample],
  frames: [Frame],
  baselines: [FrameMs],
  count: Int,
) -> Bool {
  are_finished(samples, frames, baselines)
    and (every sample in samples { sample.at < count })
    and every at in 0..count {
      if frames.get(at) is some(:finished(_)) {
        any sample in samples { sample.at == at }
      }
    }
}

spec fn is_trend(found: Pace?, samples: [Sample]) -> Bool {
  pace = found else return samples.size < 3
  samples.size >= 3 and is_median(pace, samples.map(sample => sample.pace))
}

spec fn nine_from(samples: [Sample], first: Int) -> [Sample] {
  if 0 <= first <= samples.size - 9 { samples[first..first + 9] } else { samples }
}

// Whether the nine samples from `first` on, or all if there are fewer, are the nearest to `at`. Any
// earlier one is further from it than each of those, and any later one is at least as far.
spec fn are_nearest(samples: [Sample], first: Int, at: Int) -> Bool {
  0 <= first <= max(samples.size - 9, 0) and every chosen in first..min(first + 9, samples.size) {
    gap = distance(samples[chosen], at)
    (every other in 0..first { gap < distance(samples[other], at) })
      and every other in first + 9..samples.size { gap <= distance(samples[other], at) }
  }
}

spec fn distance(sample: Sample, at: Int) -> Int { max(sample.at - at, at - sample.at) }

spec fn goes_by_nearest(pace: Pace, samples: [Sample], at: Int, fallback: Pace) -> Bool {
  opaque
  if samples.size < 3 { return pace == fallback }
  any first in 0..samples.size {
    are_nearest(samples, first, at) and is_trend(pace, nine_from(samples, first))
  }
}

// Whether `pace` lies between the paces of the shot's other finished frames, whichever is left out.
pub spec fn ignores_any_one(pace: Int, frames: [Frame], baselines: [FrameMs]) -> Bool {
  opaque
  every wild in 0..frames.size { is_spanned_without(wild, pace, frames, baselines) }
}

spec fn is_spanned_without(wild: Int, pace: Int, frames: [Frame], baselines: [FrameMs]) -> Bool {
  (any at in 0..frames.size {
    at != wild and finished_pace(frames, baselines, at) is some(low) and low <= pace
  })
    and any at in 0..frames.size {
      at != wild and finished_pace(frames, baselines, at) is some(high) and pace <= high
    }
}

spec fn time_left(pace: Int, frames: [Frame], baselines: [FrameMs], at: Int) -> Int {
  if frames.get(at) is some(:finished(_)) {
    0
  } else {
    exact_draft_ms(pace, baselines.get(at) else 0)
  }
}

spec fn unfinished_total(frames: [Frame], baselines: [FrameMs], paces: [Pace], count: Int) -> Int {
  range_list(0, count).sum(at => time_left(paces.get(at) else 0, frames, baselines, at))
}

// The draft time of the unfinished frames among the first `count`, if they all go at one pace.
pub spec fn total_at(pace: Int, frames: [Frame], baselines: [FrameMs], count: Int) -> Int {
  range_list(0, count).sum(at => time_left(pace, frames, baselines, at))
}

// ## Lemmas

pub proof fn total_as_tested(frames: [Frame], baselines: [FrameMs], count: Int) {
  claim total_at(100, frames, baselines, count)
    == estimate.unfinished_total(frames, baselines, count)
}

// Whether the sample before `first` is further from `at` than the one that took its place.
spec fn has_left_behind(samples: [Sample], first: Int, at: Int) -> Bool {
  first == 0
    or (0 < first <= samples.size - 9 and samples[first + 8].at - at < at - samples[first - 1].at)
}

// Since the samples are in order, only those at the two ends of the nine have to be compared.
proof fn found_nearest(samples: [Sample], first: Int, at: Int, nearby: Pace?, fallback: Pace) {
  require is_in_order(samples), has_left_behind(samples, first, at)
  require first + 9 >= samples.size or at - samples[first].at <= samples[first + 9].at - at
  require is_trend(nearby, nine_from(samples, first))
  claim goes_by_nearest(nearby else fallback, samples, at, fallback)
}

proof fn nearest_ignore_any_one(
  pace: Pace,
  samples: [Sample],
  at: Int,
  fallback: Pace,
  frames: [Frame],
  baselines: [FrameMs],
) {
  require are_finished(samples, frames, baselines), goes_by_nearest(pace, samples, at, fallback)
  claim if samples.size < 3 { pace == fallback } else { ignores_any_one(pace, frames, baselines) }

  prove every first in 0..samples.size {
    if is_trend(pace, nine_from(samples, first)) { ignores_any_one(pace, frames, baselines) }
  } by {
    trend_ignores_any_one(pace, nine_from(samples, first), frames, baselines)
  }
}

// Of three or more values, at least two are no higher than the median, and two are no lower.
proof fn trend_ignores_any_one(
  pace: Pace,
  samples: [Sample],
  frames: [Frame],
  baselines: [FrameMs],
) {
  require are_finished(samples, frames, baselines), is_trend(pace, samples)
  claim ignores_any_one(pace, frames, baselines)

  prove every wild in 0..frames.size { is_spanned_without(wild, pace, frames, baselines) } by {
    is_listed_once(samples, wild)
    counts_overlap(samples, sample => sample.at != wild, sample => sample.pace <= pace)
    counts_overlap(samples, sample => sample.at != wild, sample => sample.pace >= pace)
  }
}

proof fn is_listed_once(samples: [Sample], at: Int) {
  require is_in_order(samples)
  claim samples.count(sample => sample.at != at) >= samples.size - 1
}

// Untimed frames at a shot's end add no sample, so they change no pace.
pub proof fn ignore_growth(
  short: [Frame],
  long: [Frame],
  was: [FrameMs],
  now: [FrameMs],
  fallback: Pace,
) {
  require estimate.is_grown(long, short), long.size <= max_frames
  require was.size == short.size, now.size == long.size
  require every at in 0..short.size { now[at] == was[at] }
  claim of_shot(long, now) == of_shot(short, was)
  claim every at in 0..short.size {
    of_frames(long, now, fallback)[at] == of_frames(short, was, fallback)[at]
  }

  spec samples = samples_of(short, was)
  one_list_is_finished(samples, samples_of(long, now), short, was, short.size)
  spec earlier = of_frames(short, was, fallback)
  spec later = of_frames(long, now, fallback)
  prove every at in 0..short.size { later[at] == earlier[at] } by {
    if short[at] is not :finished(_) {
      one_pace_is_nearest(earlier[at], later[at], samples, at, fallback)
    }
  }
}

proof fn one_list_is_finished(
  ours: [Sample],
  theirs: [Sample],
  frames: [Frame],
  baselines: [FrameMs],
  count: Int,
) {
  require lists_finished(ours, frames, baselines, count),
    lists_finished(theirs, frames, baselines, count)
  claim ours == theirs

  if frames.get(count - 1) is some(:finished(_)) {
    prove theirs.size > 0 and theirs[theirs.size - 1].at == count - 1
    one_list_is_finished(
      ours[..ours.size - 1],
      theirs[..theirs.size - 1],
      frames,
      baselines,
      count - 1,
    )
  } else if count > 0 {
    one_list_is_finished(ours, theirs, frames, baselines, count - 1)
  }
}

proof fn one_pace_is_nearest(pace: Pace, other: Pace, samples: [Sample], at: Int, fallback: Pace) {
  require goes_by_nearest(pace, samples, at, fallback),
    goes_by_nearest(other, samples, at, fallback)
  claim pace == other

  prove every first in 0..samples.size {
    every later in first + 1..samples.size {
      not (are_nearest(samples, first, at) and are_nearest(samples, later, at))
    }
  } by {
    if are_nearest(samples, later, at) {
      prove distance(samples[later + 8], at) < distance(samples[first], at)
    }
  }
}
