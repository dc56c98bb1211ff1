// The terms that the claims about shots use. Nothing here runs.
part of shot

// ## What a shot's figures should be

// Whether the shot counts each of these finished frames at its real time, and estimates the others.
pub spec fn Shot.is_current(self, finished: Map<Int, Render>) -> Bool {
  @plan.has_totals(finished, @frames_done, @spent, @basis, @draft_left)
}

spec fn Plan.has_totals(
  self,
  finished: Map<Int, Render>,
  done: Int,
  spent: Int,
  basis: Basis,
  left: Int,
) -> Bool {
  opaque
  any frames: List<Frame> {
    @is_timeline(finished, frames)
      and @adds_up_to(frames, done, spent)
      and @is_estimate(frames, basis, left)
  }
}

// A real time replaces whatever else was known of its frame, even a test.
spec fn Plan.is_timeline(self, finished: Map<Int, Render>, frames: [Frame]) -> Bool {
  frames.size == @greatest_length() and every at in 0..frames.size {
    match frames[at] {
      :finished(render) => finished.get(at + 1) == render
      :tested(ms) => not finished.has(at + 1) and @tests.get(at + 1) == ms
      :untimed => not finished.has(at + 1) and not @tests.has(at + 1)
    }
  }
}

pub spec fn Plan.covers(self, finished: Map<Int, Render>) -> Bool {
  every number: Int {
    not finished.has(number) or 1 <= number <= @greatest_length()
  }
}

spec fn Plan.adds_up_to(self, frames: [Frame], done: Int, spent: Int) -> Bool {
  @frames <= frames.size
    and done == frames[..@frames].count(frame => frame is :finished(_))
    and spent == real_total(frames)
}

spec fn real_total(frames: [Frame]) -> Int {
  frames.sum(frame => if frame is :finished(render) { Int(render.ms) } else { 0 })
}

spec fn can_estimate(frames: [Frame]) -> Bool {
  frames.size <= max_frames and frames.any(frame => frame is not :untimed)
}

spec fn Plan.is_estimate(self, frames: [Frame], basis: Basis, left: Int) -> Bool {
  if frames.size < @frames { return false }
  if basis is :neighbors {
    return can_estimate(frames) and left == estimate.draft_left(frames, @frames)
  }

  any baselines: List<FrameMs> {
    @has_baselines(baselines) and @is_by_pace(frames, baselines, basis, left)
  }
}

// Baselines come from the test frames alone, whatever has been finished.
spec fn Plan.has_baselines(self, baselines: [FrameMs]) -> Bool {
  opaque
  any tested: List<Frame> {
    @is_timeline(Map(), tested)
      and can_estimate(tested)
      and baselines == estimate.draft_times(tested)
  }
}

spec fn Plan.is_by_pace(
  self,
  frames: [Frame],
  baselines: [FrameMs],
  basis: Basis,
  left: Int,
) -> Bool {
  baselines.size == frames.size and @frames <= frames.size <= max_frames and match basis {
    :neighbors => false
    :own_pace(pace) => paces.of_shot(frames, baselines) == pace
      and left == paces.draft_left(frames, baselines, as_tested, @frames)
    :borrowed_pace(pace, unfinished) => paces.finished_count(frames) < 3
      and left == paces.total_at(pace, frames, baselines, @frames)
      and unfinished.sums_up(frames, baselines, @frames)
  }
}

pub spec fn Basis.follows(self, method: Method, lent: Pace) -> Bool {
  match self {
    :neighbors => method is :neighbors
    :own_pace(_) => method is :pace
    :borrowed_pace(pace, _) => method is :pace and pace == lent
  }
}

pub spec fn Shot.is_as_tested(self, method: Method) -> Bool {
  @pace() is none and @basis.follows(method, 100)
}

// Each quality takes twice as long as the one below it.
pub spec fn Shot.exact_estimate(self) -> Int {
  match @quality {
    :draft => @draft_left
    :preview => 2 * @draft_left
    :standard => 4 * @draft_left
    :final => 8 * @draft_left
  }
}

// ## How two shots compare

// Whether the shot counts `render` in place of `replaced`. If that's none, one more frame is done,
// unless it's a cut one.
pub spec fn Shot.counts_instead(
  self,
  earlier: Shot,
  frame: Int,
  render: Render,
  replaced: Render?,
) -> Bool {
  @frames_done
      == earlier.frames_done + (if replaced is none and frame <= @plan.frames { 1 } else { 0 })
    and @spent == earlier.spent + render.ms - (replaced?.ms else 0)
}

// Whether this is `earlier` at this length, with the same quality and the rest of its plan.
pub spec fn Shot.is_resized(self, earlier: Shot, frames: Int) -> Bool {
  @plan.frames == frames and @plan.is_resized(earlier.plan) and @quality == earlier.quality
}

// Whether this is `earlier` at the same quality or a lower one.
pub spec fn Shot.is_lowered(self, earlier: Shot) -> Bool {
  identical(@plan, earlier.plan)
    and (@frames_done, @spent, @draft_left)
      == (earlier.frames_done, earlier.spent, earlier.draft_left)
    and identical(@basis, earlier.basis)
    and @quality.weight <= earlier.quality.weight
}

// Whether this is `earlier` with nothing changed but its estimate, and what that goes by.
pub spec fn Shot.is_reestimated(self, earlier: Shot) -> Bool {
  identical(@plan, earlier.plan)
    and (@quality, @frames_done, @spent) == (earlier.quality, earlier.frames_done, earlier.spent)
}

pub spec fn Shot.has_paces_of(self, other: Shot) -> Bool {
  @method() == other.method()
    and @pace() == other.pace()
    and @borrowed_pace() == other.borrowed_pace()
}

// Whether two shots have the same estimate, unless they've borrowed different paces.
pub spec fn Shot.agrees_with(self, other: Shot) -> Bool {
  @method() == other.method()
    and @pace() == other.pace()
    and (@borrowed_pace() != other.borrowed_pace() or @draft_left == other.draft_left)
}

// ## The paces of a job's shots

pub spec fn own_paces(shots: [Shot]) -> [Pace] {
  opaque
  shots.filter_map(shot => shot.pace())
}

pub spec fn is_lent_by(lent: Int, own: [Pace]) -> Bool {
  opaque
  if own.is_empty() { return lent == 100 }
  any pace in own { is_median(pace, own) and lent == max(pace, 100) }
}

// Whether all of a job's shots go by its method, and those that borrow a pace have its present one.
pub spec fn are_in_step(shots: [Shot], method: Method) -> Bool {
  opaque
  every shot in shots {
    shot.method() == method
      and if shot.borrowed_pace() is some(lent) { is_lent_by(lent, own_paces(shots)) } else { true }
  }
}
