// One shot of a job: its settings, its test frames, and the estimate for what's left of it.
import json { Json }
import server/store
import ./amounts { Ms }
import ./estimate { DraftMs, Frame, FrameMs, ImageSize, Quality, Render, max_frames }
import ./names { Name }
import ./paces { Pace, as_tested }
import ./tally { Tally }

// A shot's frames are numbered from 1.
pub type FrameNumber = Int where 1 <= it <= max_frames

// What the artist asked for. `tests` has the draft time of each test frame, at the shot's size.
pub data Plan {
  name: Name,
  frames: FrameNumber,
  size: ImageSize,
  minimum: Quality,
  tests: Map<Int, FrameMs>,
}

// How a job is estimated. src/estimate.stet has the first way, and src/paces.stet the second.
pub type Method = neighbors | pace
pub Method is Json

// What a shot's estimate goes by. In a `pace` job, a shot borrows a pace until it has its own.
pub type Basis = neighbors | own_pace(Pace) | borrowed_pace(Pace, Tally)

// `spent` is the real time of the `frames_done` finished frames, and `draft_left` is the draft time
// of the others.
pub type Shot {
  pub readonly plan: Plan,
  pub readonly quality: Quality,
  pub readonly frames_done: Size,
  pub readonly spent: Ms,
  pub readonly draft_left: DraftMs,
  pub readonly basis: Basis = :neighbors,
}
  claim @quality.weight >= @plan.minimum.weight

pub Shot is store.Row
pub Shot is Equal

// Returns none if `quality` is below the plan's minimum. One of the frames has to have a test.
pub fn Shot.start(take plan: Plan, quality: Quality, method: Method) -> Shot? {
  claim (result is none) == (quality.weight < plan.minimum.weight)

  // The first estimate is for every frame, from the test frames alone, and nothing is charged.
  claim if result is some(shot) {
    identical(shot.plan, plan)
      and shot.quality == quality
      and shot.frames_done == 0
      and shot.spent == 0
      and shot.draft_left == estimate.draft_left(plan.timeline(Map()))
  }

  claim if result is some(shot) { shot.is_current(Map()) }

  // No job starts on the strength of frames that were taken to be free.
  claim if result is some(shot) { shot.draft_left >= plan.frames }

  if quality.weight < plan.minimum.weight { return none }
  (basis, draft_left) = plan.estimate(plan.timeline(Map()), method, as_tested)
  Shot { plan, quality, frames_done: 0, spent: 0, draft_left, basis }
}

pub fn Shot.method(self) -> Method {
  if @basis is :neighbors { :neighbors } else { :pace }
}

// Returns none unless the shot has a pace of its own.
pub fn Shot.pace(self) -> Pace? {
  if @basis is :own_pace(pace) { pace } else { none }
}

pub fn Shot.borrowed_pace(self) -> Pace? {
  if @basis is :borrowed_pace(pace, _) { pace } else { none }
}

// Works the shot's cost out again, from all of its finished frames.
pub fn Shot.revise(edit self, finished: Map<Int, Render>) {
  spec frames = (old @plan).timeline(finished)
  claim identical(@plan, old @plan) and @quality == old @quality
  claim @frames_done == frames.count(frame => frame is :finished(_))
  claim @spent == frames.sum(frame => if frame is :finished(render) { Int(render.ms) } else { 0 })
  claim @draft_left == estimate.draft_left(frames)
  claim @is_current(finished)

  @revise_by(finished, @method(), @borrowed_pace() else as_tested)
}

// The same, by this method. The shot borrows `lent` if it needs a pace and has none.
pub fn Shot.revise_by(edit self, finished: Map<Int, Render>, method: Method, lent: Pace) {
  timeline = @plan.timeline(finished)
  @frames_done = timeline.count(frame => frame is :finished(_))
  @spent = timeline.sum(frame => frame.real_ms())
  (@basis, @draft_left) = @plan.estimate(timeline, method, lent)
}

// Borrows another pace, without visiting the frames. Returns false, and changes nothing, if that
// takes `revise_by`.
pub fn Shot.borrow(edit self, lent: Pace) -> Bool {
  :borrowed_pace(_, unfinished) = @basis else return false
  @draft_left = unfinished.draft_left(lent) else return false
  @basis = :borrowed_pace(lent, unfinished)
  true
}

fn Plan.estimate(self, frames: [Frame], method: Method, lent: Pace) -> (Basis, DraftMs) {
  if method is :neighbors { return (:neighbors, estimate.draft_left(frames)) }
  baselines = @baselines()
  left = paces.draft_left(frames, baselines, lent)
  own = paces.of_shot(frames, baselines)
    else return (:borrowed_pace(lent, Tally(frames, baselines)), left)
  (:own_pace(own), left)
}

// Each frame's draft time as it was estimated at submission.
pub fn Plan.baselines(self) -> List<FrameMs> { estimate.draft_times(@timeline(Map())) }

// Whether the shot counts each of these finished frames at its real time, and estimates the others.
pub spec fn Shot.is_current(self, finished: Map<Int, Render>) -> Bool {
  @plan.has_totals(finished, @frames_done, @spent, @draft_left)
}

spec fn Plan.has_totals(
  self,
  finished: Map<Int, Render>,
  done: Int,
  spent: Int,
  left: Int,
) -> Bool {
  opaque
  any frames: List<Frame> {
    @is_timeline(finished, frames) and adds_up_to(frames, done, spent, left)
  }
}

spec fn adds_up_to(frames: [Frame], done: Int, spent: Int, left: Int) -> Bool {
  done == frames.count(frame => frame is :finished(_))
    and spent == frames.sum(frame => if frame is :finished(render) { Int(render.ms) } else { 0 })
    and frames.size <= max_frames
    and frames.any(frame => frame is not :untimed)
    and left == estimate.draft_left(frames)
}

// A real time replaces whatever else was known of its frame, even a test.
spec fn Plan.is_timeline(self, finished: Map<Int, Render>, frames: [Frame]) -> Bool {
  frames.size == @frames and every at in 0..@frames {
    match frames[at] {
      :finished(render) => finished.get(at + 1) == render
      :tested(ms) => not finished.has(at + 1) and @tests.get(at + 1) == ms
      :untimed => not finished.has(at + 1) and not @tests.has(at + 1)
    }
  }
}

// Whether the shot counts `render` in place of `replaced`, or as one more frame if that's none.
pub spec fn Shot.counts_instead(self, earlier: Shot, render: Render, replaced: Render?) -> Bool {
  @frames_done == earlier.frames_done + (if replaced is none { 1 } else { 0 })
    and @spent == earlier.spent + render.ms - (replaced?.ms else 0)
}

// That's so of a shot that's revised after just one frame is finished or corrected.
pub proof fn Shot.counts_once(
  self,
  earlier: Shot,
  finished: Map<Int, Render>,
  frame: Int,
  render: Render,
  before: Map<Int, Render>,
) {
  require identical(@plan, earlier.plan), 1 <= frame <= @plan.frames
  require @is_current(finished), earlier.is_current(before)
  require finished.get(frame) == render
  require every other: Int { other == frame or finished.get(other) == before.get(other) }
  claim @counts_instead(earlier, render, before.get(frame))

  prove every was: List<Frame> {
    every now: List<Frame> {
      if @plan.is_timeline(before, was) and @plan.is_timeline(finished, now) {
        now == was.with_item_at(frame - 1, :finished(render))
      }
    }
  }
}

// Returns false, and changes nothing, unless `quality` is from the minimum up to what it has now.
// A finished shot keeps its quality.
pub fn Shot.lower_to(edit self, quality: Quality) -> Bool {
  claim result == (@plan.minimum.weight <= quality.weight <= (old @quality).weight)
  claim @quality == if result and @draft_left > 0 { quality } else { old @quality }
  claim identical(self, Shot { ..old self, quality: @quality })

  if not (@plan.minimum.weight <= quality.weight <= @quality.weight) { return false }
  if @draft_left > 0 { @quality = quality }
  true
}

// Whether this is `earlier` at the same quality or a lower one.
pub spec fn Shot.is_lowered(self, earlier: Shot) -> Bool {
  identical(@plan, earlier.plan)
    and (@frames_done, @spent, @draft_left)
      == (earlier.frames_done, earlier.spent, earlier.draft_left)
    and @quality.weight <= earlier.quality.weight
}

pub spec fn Plan.covers(self, finished: Map<Int, Render>) -> Bool {
  every number: Int { not finished.has(number) or 1 <= number <= @frames }
}

// Returns what's known of each frame, given the finished ones by their numbers.
pub fn Plan.timeline(self, finished: Map<Int, Render>) -> List<Frame> {
  claim @is_timeline(finished, result)

  List.filled_by(@frames, at => @frame(at + 1, finished))
}

fn Plan.frame(self, number: Int, finished: Map<Int, Render>) -> Frame {
  if finished.get(number) is some(render) { return :finished(render) }
  if @tests.get(number) is some(ms) { :tested(ms) } else { :untimed }
}

// The estimate for the frames that aren't finished.
pub fn Shot.estimate(self) -> Ms {
  claim result == @exact_estimate()

  @draft_left * @quality.weight
}

// Each quality takes twice as long as the one below it.
pub spec fn Shot.exact_estimate(self) -> Int {
  match @quality {
    :draft => @draft_left
    :preview => 2 * @draft_left
    :standard => 4 * @draft_left
    :final => 8 * @draft_left
  }
}

pub fn total_estimate(shots: [Shot]) -> Ms {
  claim result == shots.sum(shot => shot.exact_estimate())

  shots.sum(shot => shot.estimate())
}

// The median of the shots' own paces, if any has one.
pub fn job_pace(shots: [Shot]) -> Pace? {
  own = shots.filter_map(shot => shot.pace())
  if own.is_empty() { none } else { paces.median(own) }
}

// The pace for the shots that have none. A quick shot is no reason to free the others' hours.
pub fn pace_to_lend(shots: [Shot]) -> Pace { max(job_pace(shots) else as_tested, as_tested) }
