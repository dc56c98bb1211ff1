// One shot of a job: its settings, its test frames, and the estimate for what's left of it.
part shot_lemmas

import json { Json }
import server/store
import ./amounts { Ms }
import ./estimate { DraftMs, Frame, FrameMs, ImageSize, Quality, Render, max_frames }
import ./names { Name }
import ./paces { Pace, as_tested, is_median }
import ./tally { Tally }

// A shot's frames are numbered from 1.
pub type FrameNumber = Int where 1 <= it <= max_frames

// What the artist asked for. `tests` has the draft time of each test frame, at the shot's size.
//
// `frames` is its present length, and it once had `frames_cut` more. Those needn't be rendered, but
// the farm may still report them, and their times guide the other frames' estimates.
pub data Plan {
  name: Name,
  frames: FrameNumber,
  size: ImageSize,
  minimum: Quality,
  tests: Map<Int, FrameMs>,
  frames_cut: Size = 0,
} where frames + frames_cut <= max_frames

pub fn Plan.greatest_length(self) -> FrameNumber { @frames + @frames_cut }

// How a job is estimated. src/estimate.stet has the first way, and src/paces.stet the second.
pub type Method = neighbors | pace
pub Method is Json

// What a shot's estimate goes by. In a `pace` job, a shot borrows a pace until it has its own.
pub type Basis = neighbors | own_pace(Pace) | borrowed_pace(Pace, Tally)

// Of the frames within its present length, `frames_done` are finished, and `draft_left` is the
// draft time of the others. `spent` is the real time of every finished frame, even one that's been
// cut.
pub type Shot {
  pub readonly plan: Plan,
  pub readonly quality: Quality,
  pub readonly frames_done: Size,
  pub readonly spent: Ms,
  pub readonly draft_left: DraftMs,
  pub readonly basis: Basis = :neighbors,
}
  claim @quality.weight >= @plan.minimum.weight
  claim not @plan.tests.is_empty()
  claim every frame, _ in @plan.tests { 1 <= frame <= @plan.frames + @plan.frames_cut }

pub Shot is store.Row
pub Shot is Equal

// Returns none if `quality` is below the plan's minimum.
pub fn Shot.start(take plan: Plan, quality: Quality, method: Method) -> Shot? {
  require not plan.tests.is_empty()
  require every frame, _ in plan.tests { 1 <= frame <= plan.frames }
  claim (result is none) == (quality.weight < plan.minimum.weight)

  // The first estimate is for every frame, from the test frames alone, and nothing is charged.
  claim if result is some(shot) {
    identical(shot.plan, plan)
      and shot.quality == quality
      and shot.frames_done == 0
      and shot.spent == 0
      and shot.draft_left == estimate.draft_left(plan.timeline(Map()), plan.frames)
  }

  claim if result is some(shot) { shot.is_current(Map()) and shot.is_as_tested(method) }

  // No job starts on the strength of frames that were taken to be free.
  claim if result is some(shot) { shot.draft_left >= plan.frames }

  if quality.weight < plan.minimum.weight { return none }
  tested = plan.timeline(Map())
  (basis, draft_left) = plan.estimate(tested, method, as_tested)
  prove paces.finished_count(tested) == 0
  prove every other: List<Frame> {
    if plan.is_timeline(Map(), other) { other == tested }
  }

  prove can_estimate(tested)
  prove every baselines: List<FrameMs> {
    if plan.has_baselines(baselines) {
      paces.total_at(100, tested, baselines, plan.frames)
        == estimate.draft_left(tested, plan.frames)
    }
  } by {
    prove baselines == estimate.draft_times(tested)
    paces.total_as_tested(tested, baselines, plan.frames)
  }

  prove draft_left == estimate.draft_left(tested, plan.frames)
  prove plan.adds_up_to(tested, 0, 0)
  Shot { plan, quality, frames_done: 0, spent: 0, draft_left, basis }
}

pub fn Shot.method(self) -> Method {
  claim (result is :pace) == (@basis is :own_pace(_) | :borrowed_pace(_, _))

  if @basis is :neighbors { :neighbors } else { :pace }
}

// Returns none unless the shot has a pace of its own.
pub fn Shot.pace(self) -> Pace? {
  claim if @basis is :own_pace(own) { result == own } else { result is none }

  if @basis is :own_pace(pace) { pace } else { none }
}

pub fn Shot.borrowed_pace(self) -> Pace? {
  claim if @basis is :borrowed_pace(lent, _) { result == lent } else { result is none }

  if @basis is :borrowed_pace(pace, _) { pace } else { none }
}

// Works the shot's cost out again, from all of its finished frames.
pub fn Shot.revise(edit self, finished: Map<Int, Render>) {
  spec frames = (old @plan).timeline(finished)
  claim identical(@plan, old @plan) and @quality == old @quality
  claim @frames_done == frames[..@plan.frames].count(frame => frame is :finished(_))
  claim @spent == frames.sum(frame => if frame is :finished(render) { Int(render.ms) } else { 0 })
  claim if @method() is :neighbors { @draft_left == estimate.draft_left(frames, @plan.frames) }
  claim @is_current(finished) and @method() == (old self).method()

  timeline = @plan.timeline(finished)
  @frames_done = timeline[..@plan.frames].count(frame => frame is :finished(_))
  @spent = timeline.sum(frame => frame.real_ms())
  (@basis, @draft_left) = @plan.estimate(timeline, @method(), @borrowed_pace() else as_tested)
}

// Moves the shot's end, and works its cost out again.
pub fn Shot.set_length(edit self, frames: FrameNumber, finished: Map<Int, Render>) {
  claim @is_resized(old self, frames) and @is_current(finished)
  claim @basis.follows((old self).method(), (old self).borrowed_pace() else as_tested)
  claim identical(@plan.tests, old @plan.tests)
  claim @plan.frames + @plan.frames_cut == max(old @plan.frames + old @plan.frames_cut, frames)

  @plan = Plan { ..@plan, frames, frames_cut: max(@plan.greatest_length() - frames, 0) }
  @revise(finished)
}

// Whether this is `earlier` at this length, with the same quality and the rest of its plan.
pub spec fn Shot.is_resized(self, earlier: Shot, frames: Int) -> Bool {
  @plan.frames == frames and @plan.is_resized(earlier.plan) and @quality == earlier.quality
}

// Whether this is `earlier` with its end moved, and with every frame and test that it had.
pub fn Plan.is_resized(self, earlier: Plan) -> Bool {
  claim if result {
    @minimum == earlier.minimum and @size == earlier.size and @tests == earlier.tests
  }

  claim if result { @frames + @frames_cut >= earlier.frames + earlier.frames_cut }

  self == Plan { ..earlier, frames: @frames, frames_cut: @frames_cut }
    and @greatest_length() == max(earlier.greatest_length(), @frames)
}

// Estimates the shot by `method`, from the finished frames that it already counts. It borrows
// `lent` if it needs a pace and has none.
pub fn Shot.reestimate(edit self, finished: Map<Int, Render>, method: Method, lent: Pace) {
  claim @is_reestimated(old self) and @basis.follows(method, lent)
  claim every counted: Map<Int, Render> {
    if (old self).is_current(counted) and (every at: Int { counted.get(at) == finished.get(at) }) {
      @is_current(counted) and ((old self).borrowed_pace() is none or @pace() is none)
    }
  }

  timeline = @plan.timeline(finished)
  (@basis, @draft_left) = @plan.estimate(timeline, method, lent)
  prove every counted: Map<Int, Render> {
    if (old self).is_current(counted) and (every at: Int { counted.get(at) == finished.get(at) }) {
      @is_current(counted) and ((old self).borrowed_pace() is none or @pace() is none)
    }
  } by {
    (old self).is_current_on(counted, timeline)
  }
}

// Borrows another pace, without visiting the frames. Returns false, and changes nothing, if that
// takes `reestimate`.
pub fn Shot.borrow(edit self, lent: Pace) -> Bool {
  claim @is_reestimated(old self)
  claim if result { @borrowed_pace() == lent } else { identical(self, old self) }
  claim every finished: Map<Int, Render> {
    if (old self).is_current(finished) { @is_current(finished) }
  }

  :borrowed_pace(_, unfinished) = @basis else return false
  @draft_left = unfinished.draft_left(lent) else return false
  @basis = :borrowed_pace(lent, unfinished)
  true
}

fn Plan.estimate(self, frames: [Frame], method: Method, lent: Pace) -> (Basis, DraftMs) {
  claim @is_estimate(frames, result.0, result.1) and result.0.follows(method, lent)

  if method is :neighbors { return (:neighbors, estimate.draft_left(frames, @frames)) }
  baselines = @baselines()
  match paces.of_shot(frames, baselines) {
    some(own) => (:own_pace(own), paces.draft_left(frames, baselines, as_tested, @frames))
    none => (
      :borrowed_pace(lent, Tally(frames, baselines, @frames)),
      paces.draft_left(frames, baselines, lent, @frames),
    )
  }
}

// Each frame's draft time as it was estimated at submission.
pub fn Plan.baselines(self) -> List<FrameMs> {
  claim @has_baselines(result)

  estimate.draft_times(@timeline(Map()))
}

// Whether the shot counts each of these finished frames at its real time, and estimates the others.
pub spec fn Shot.is_current(self, finished: Map<Int, Render>) -> Bool {
  @plan.has_totals(finished, @frames_done, @spent, @basis, @draft_left)
}

spec fn Plan.has_totals(
  self,
  finished: Map<Int, Render>,
  done: Int,
  spent: Int,
  basis: Basis,
  left: Int,
) -> Bool {
  opaque
  any frames: List<Frame> {
    @is_timeline(finished, frames)
      and @adds_up_to(frames, done, spent)
      and @is_estimate(frames, basis, left)
  }
}

spec fn Plan.adds_up_to(self, frames: [Frame], done: Int, spent: Int) -> Bool {
  @frames <= frames.size
    and done == frames[..@frames].count(frame => frame is :finished(_))
    and spent == real_total(frames)
}

spec fn real_total(frames: [Frame]) -> Int {
  frames.sum(frame => if frame is :finished(render) { Int(render.ms) } else { 0 })
}

spec fn can_estimate(frames: [Frame]) -> Bool {
  frames.size <= max_frames and frames.any(frame => frame is not :untimed)
}

spec fn Plan.is_estimate(self, frames: [Frame], basis: Basis, left: Int) -> Bool {
  if frames.size < @frames { return false }
  if basis is :neighbors {
    return can_estimate(frames) and left == estimate.draft_left(frames, @frames)
  }

  any baselines: List<FrameMs> {
    @has_baselines(baselines) and @is_by_pace(frames, baselines, basis, left)
  }
}

// Baselines come from the test frames alone, whatever has been finished.
spec fn Plan.has_baselines(self, baselines: [FrameMs]) -> Bool {
  opaque
  any tested: List<Frame> {
    @is_timeline(Map(), tested)
      and can_estimate(tested)
      and baselines == estimate.draft_times(tested)
  }
}

spec fn Plan.is_by_pace(
  self,
  frames: [Frame],
  baselines: [FrameMs],
  basis: Basis,
  left: Int,
) -> Bool {
  baselines.size == frames.size and @frames <= frames.size <= max_frames and match basis {
    :neighbors => false
    :own_pace(pace) => paces.of_shot(frames, baselines) == pace
      and left == paces.draft_left(frames, baselines, as_tested, @frames)
    :borrowed_pace(pace, unfinished) => paces.finished_count(frames) < 3
      and left == paces.total_at(pace, frames, baselines, @frames)
      and unfinished.sums_up(frames, baselines, @frames)
  }
}

// The finished frames make just one timeline, so that's the one that a current shot goes by.
proof fn Shot.is_current_on(self, finished: Map<Int, Render>, frames: List<Frame>) {
  require @is_current(finished), @plan.is_timeline(finished, frames)
  claim @plan.adds_up_to(frames, @frames_done, @spent)
    and @plan.is_estimate(frames, @basis, @draft_left)

  prove every other: List<Frame> {
    if @plan.is_timeline(finished, other) { other == frames }
  }
}

pub spec fn Basis.follows(self, method: Method, lent: Pace) -> Bool {
  match self {
    :neighbors => method is :neighbors
    :own_pace(_) => method is :pace
    :borrowed_pace(pace, _) => method is :pace and pace == lent
  }
}

pub spec fn Shot.is_as_tested(self, method: Method) -> Bool {
  @pace() is none and @basis.follows(method, 100)
}

// Whether this is `earlier` with nothing changed but its estimate, and what that goes by.
pub spec fn Shot.is_reestimated(self, earlier: Shot) -> Bool {
  identical(@plan, earlier.plan)
    and (@quality, @frames_done, @spent) == (earlier.quality, earlier.frames_done, earlier.spent)
}

// A real time replaces whatever else was known of its frame, even a test.
spec fn Plan.is_timeline(self, finished: Map<Int, Render>, frames: [Frame]) -> Bool {
  frames.size == @greatest_length() and every at in 0..frames.size {
    match frames[at] {
      :finished(render) => finished.get(at + 1) == render
      :tested(ms) => not finished.has(at + 1) and @tests.get(at + 1) == ms
      :untimed => not finished.has(at + 1) and not @tests.has(at + 1)
    }
  }
}

// Whether the shot counts `render` in place of `replaced`. If that's none, one more frame is done,
// unless it's a cut one.
pub spec fn Shot.counts_instead(
  self,
  earlier: Shot,
  frame: Int,
  render: Render,
  replaced: Render?,
) -> Bool {
  @frames_done
      == earlier.frames_done + (if replaced is none and frame <= @plan.frames { 1 } else { 0 })
    and @spent == earlier.spent + render.ms - (replaced?.ms else 0)
}

// That's so of a shot that's revised after just one frame is finished or corrected.
pub proof fn Shot.counts_once(
  self,
  earlier: Shot,
  finished: Map<Int, Render>,
  frame: Int,
  render: Render,
  before: Map<Int, Render>,
) {
  require identical(@plan, earlier.plan), 1 <= frame <= @plan.greatest_length()
  require @is_current(finished), earlier.is_current(before)
  require finished.get(frame) == render
  require every other: Int { other == frame or finished.get(other) == before.get(other) }
  claim @counts_instead(earlier, frame, render, before.get(frame))

  prove every was: List<Frame> {
    every now: List<Frame> {
      if @plan.is_timeline(before, was) and @plan.is_timeline(finished, now) {
        now == was.with_item_at(frame - 1, :finished(render))
      }
    }
  }
}

// Returns false, and changes nothing, unless `quality` is from the minimum up to what it has now.
// A finished shot keeps its quality.
pub fn Shot.lower_to(edit self, quality: Quality) -> Bool {
  claim result == (@plan.minimum.weight <= quality.weight <= (old @quality).weight)
  claim @quality == if result and @draft_left > 0 { quality } else { old @quality }
  claim identical(self, Shot { ..old self, quality: @quality })

  if not (@plan.minimum.weight <= quality.weight <= @quality.weight) { return false }
  if @draft_left > 0 { @quality = quality }
  true
}

// Whether this is `earlier` at the same quality or a lower one.
pub spec fn Shot.is_lowered(self, earlier: Shot) -> Bool {
  identical(@plan, earlier.plan)
    and (@frames_done, @spent, @draft_left)
      == (earlier.frames_done, earlier.spent, earlier.draft_left)
    and identical(@basis, earlier.basis)
    and @quality.weight <= earlier.quality.weight
}

pub spec fn Plan.covers(self, finished: Map<Int, Render>) -> Bool {
  every number: Int {
    not finished.has(number) or 1 <= number <= @greatest_length()
  }
}

// Returns what's known of each frame that the shot has had, given the finished ones by their
// numbers.
pub fn Plan.timeline(self, finished: Map<Int, Render>) -> List<Frame> {
  claim @is_timeline(finished, result)

  List.filled_by(@greatest_length(), at => @frame(at + 1, finished))
}

fn Plan.frame(self, number: Int, finished: Map<Int, Render>) -> Frame {
  if finished.get(number) is some(render) { return :finished(render) }
  if @tests.get(number) is some(ms) { :tested(ms) } else { :untimed }
}

// The estimate for the frames that aren't finished.
pub fn Shot.estimate(self) -> Ms {
  claim result == @exact_estimate()

  @draft_left * @quality.weight
}

// Each quality takes twice as long as the one below it.
pub spec fn Shot.exact_estimate(self) -> Int {
  match @quality {
    :draft => @draft_left
    :preview => 2 * @draft_left
    :standard => 4 * @draft_left
    :final => 8 * @draft_left
  }
}

pub fn total_estimate(shots: [Shot]) -> Ms {
  claim result == shots.sum(shot => shot.exact_estimate())

  shots.sum(shot => shot.estimate())
}

// The median of the shots' own paces, if any has one.
pub fn job_pace(shots: [Shot]) -> Pace? {
  claim (result is none) == own_paces(shots).is_empty()
  claim if result is some(pace) {
    is_median(pace, own_paces(shots)) and own_paces(shots).has(pace)
  }

  own = shots.filter_map(shot => shot.pace())
  if own.is_empty() { none } else { paces.median(own) }
}

// The pace for the shots that have none. A quick shot is no reason to free the others' hours.
pub fn pace_to_lend(shots: [Shot]) -> Pace {
  claim is_lent_by(result, own_paces(shots))

  max(job_pace(shots) else as_tested, as_tested)
}

pub spec fn own_paces(shots: [Shot]) -> [Pace] {
  opaque
  shots.filter_map(shot => shot.pace())
}

pub spec fn is_lent_by(lent: Int, own: [Pace]) -> Bool {
  opaque
  if own.is_empty() { return lent == 100 }
  any pace in own { is_median(pace, own) and lent == max(pace, 100) }
}

// Whether all of a job's shots go by its method, and those that borrow a pace have its present one.
pub spec fn are_in_step(shots: [Shot], method: Method) -> Bool {
  opaque
  every shot in shots {
    shot.method() == method
      and if shot.borrowed_pace() is some(lent) { is_lent_by(lent, own_paces(shots)) } else { true }
  }
}
