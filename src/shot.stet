// One shot of a job: its settings, its test frames, and the estimate for what's left of it.
part shot_lemmas, shot_terms

import json { Json }
import server/store
import ./amounts { Ms }
import ./estimate { DraftMs, Frame, FrameMs, ImageSize, Quality, Render, max_frames }
import ./names { Name }
import ./paces { Pace, as_tested, is_median }
import ./tally { Tally }

// A shot's frames are numbered from 1.
pub type FrameNumber = Int where 1 <= it <= max_frames

// What the artist asked for. `tests` has the draft time of each test frame, at the shot's size.
//
// `frames` is its present length, and it once had `frames_cut` more. Those needn't be rendered, but
// the farm may still report them, and their times guide the other frames' estimates.
pub data Plan {
  name: Name,
  frames: FrameNumber,
  size: ImageSize,
  minimum: Quality,
  tests: Map<Int, FrameMs>,
  frames_cut: Size = 0,
} where frames + frames_cut <= max_frames

// The claims in this file spell this sum out. The code calls this function, so if they did too, a
// slip here would change both alike, and they'd still be proved.
pub fn Plan.greatest_length(self) -> FrameNumber { @frames + @frames_cut }

// Whether this is `earlier` with its end moved, and with every frame and test that it had.
pub fn Plan.is_resized(self, earlier: Plan) -> Bool {
  claim if result {
    @minimum == earlier.minimum and @size == earlier.size and @tests == earlier.tests
  }

  claim if result { @frames + @frames_cut >= earlier.frames + earlier.frames_cut }

  self == Plan { ..earlier, frames: @frames, frames_cut: @frames_cut }
    and @greatest_length() == max(earlier.greatest_length(), @frames)
}

// Returns what's known of each frame that the shot has had, given the finished ones by their
// numbers.
pub fn Plan.timeline(self, finished: Map<Int, Render>) -> List<Frame> {
  claim @is_timeline(finished, result)

  List.filled_by(@greatest_length(), at => @frame(at + 1, finished))
}

fn Plan.frame(self, number: Int, finished: Map<Int, Render>) -> Frame {
  if finished.get(number) is some(render) { return :finished(render) }
  if @tests.get(number) is some(ms) { :tested(ms) } else { :untimed }
}

// Each frame's draft time as it was estimated at submission.
pub fn Plan.baselines(self) -> List<FrameMs> {
  claim @has_baselines(result)

  estimate.draft_times(@timeline(Map()))
}

// How a job is estimated. src/estimate.stet has the first way, and src/paces.stet the second.
pub type Method = neighbors | pace
pub Method is Json

// What a shot's estimate goes by. In a `pace` job, a shot borrows a pace until it has its own.
pub type Basis = neighbors | own_pace(Pace) | borrowed_pace(Pace, Tally)

fn Plan.estimate(self, frames: [Frame], method: Method, lent: Pace) -> (Basis, DraftMs) {
  claim @is_estimate(frames, result.0, result.1) and result.0.follows(method, lent)

  if method is :neighbors { return (:neighbors, estimate.draft_left(frames, @frames)) }
  baselines = @baselines()
  match paces.of_shot(frames, baselines) {
    some(own) => (:own_pace(own), paces.draft_left(frames, baselines, as_tested, @frames))
    none => (
      :borrowed_pace(lent, Tally(frames, baselines, @frames)),
      paces.draft_left(frames, baselines, lent, @frames),
    )
  }
}

// Of the frames within its present length, `frames_done` are finished, and `draft_left` is the
// draft time of the others. `spent` is the real time of every finished frame, even one that's been
// cut.
pub type Shot {
  pub readonly plan: Plan,
  pub readonly quality: Quality,
  pub readonly frames_done: Size,
  pub readonly spent: Ms,
  pub readonly draft_left: DraftMs,
  pub readonly basis: Basis = :neighbors,
}
  claim @quality.weight >= @plan.minimum.weight
  claim not @plan.tests.is_empty()
  claim every frame, _ in @plan.tests { 1 <= frame <= @plan.frames + @plan.frames_cut }

pub Shot is store.Row
pub Shot is Equal

// Returns none if `quality` is below the plan's minimum.
pub fn Shot.start(take plan: Plan, quality: Quality, method: Method) -> Shot? {
  require not plan.tests.is_empty()
  require every frame, _ in plan.tests { 1 <= frame <= plan.frames }
  claim (result is none) == (quality.weight < plan.minimum.weight)

  // The first estimate is for every frame, from the test frames alone, and nothing is charged.
  claim if result is some(shot) {
    identical(shot.plan, plan)
      and shot.quality == quality
      and shot.frames_done == 0
      and shot.spent == 0
      and shot.draft_left == estimate.draft_left(plan.timeline(Map()), plan.frames)
  }

  claim if result is some(shot) { shot.is_current(Map()) and shot.is_as_tested(method) }

  // No job starts on the strength of frames that were taken to be free.
  claim if result is some(shot) { shot.draft_left >= plan.frames }

  if quality.weight < plan.minimum.weight { return none }
  tested = plan.timeline(Map())
  (basis, draft_left) = plan.estimate(tested, method, as_tested)
  prove paces.finished_count(tested) == 0
  prove every other: List<Frame> {
    if plan.is_timeline(Map(), other) { other == tested }
  }

  prove can_estimate(tested)
  prove every baselines: List<FrameMs> {
    if plan.has_baselines(baselines) {
      paces.total_at(100, tested, baselines, plan.frames)
        == estimate.draft_left(tested, plan.frames)
    }
  } by {
    prove baselines == estimate.draft_times(tested)
    paces.total_as_tested(tested, baselines, plan.frames)
  }

  prove draft_left == estimate.draft_left(tested, plan.frames)
  prove plan.adds_up_to(tested, 0, 0)
  Shot { plan, quality, frames_done: 0, spent: 0, draft_left, basis }
}

pub fn Shot.method(self) -> Method {
  claim (result is :pace) == (@basis is :own_pace(_) | :borrowed_pace(_, _))

  if @basis is :neighbors { :neighbors } else { :pace }
}

// Returns none unless the shot has a pace of its own.
pub fn Shot.pace(self) -> Pace? {
  claim if @basis is :own_pace(own) { result == own } else { result is none }

  if @basis is :own_pace(pace) { pace } else { none }
}

pub fn Shot.borrowed_pace(self) -> Pace? {
  claim if @basis is :borrowed_pace(lent, _) { result == lent } else { result is none }

  if @basis is :borrowed_pace(pace, _) { pace } else { none }
}

// Works the shot's cost out again, from all of its finished frames.
pub fn Shot.revise(edit self, finished: Map<Int, Render>) {
  spec frames = (old @plan).timeline(finished)
  claim identical(@plan, old @plan) and @quality == old @quality
  claim @frames_done == frames[..@plan.frames].count(frame => frame is :finished(_))
  claim @spent == frames.sum(frame => if frame is :finished(render) { Int(render.ms) } else { 0 })
  claim if @method() is :neighbors { @draft_left == estimate.draft_left(frames, @plan.frames) }
  claim @is_current(finished) and @method() == (old self).method()

  timeline = @plan.timeline(finished)
  @frames_done = timeline[..@plan.frames].count(frame => frame is :finished(_))
  @spent = timeline.sum(frame => frame.real_ms())
  (@basis, @draft_left) = @plan.estimate(timeline, @method(), @borrowed_pace() else as_tested)
}

// Moves the shot's end, and works its cost out again.
pub fn Shot.set_length(edit self, frames: FrameNumber, finished: Map<Int, Render>) {
  claim @is_resized(old self, frames) and @is_current(finished)
  claim @basis.follows((old self).method(), (old self).borrowed_pace() else as_tested)
  claim identical(@plan.tests, old @plan.tests)
  claim @plan.frames + @plan.frames_cut == max(old @plan.frames + old @plan.frames_cut, frames)

  @plan = Plan { ..@plan, frames, frames_cut: max(@plan.greatest_length() - frames, 0) }
  @revise(finished)
}

// Estimates the shot by `method`, from the finished frames that it already counts. It borrows
// `lent` if it needs a pace and has none.
pub fn Shot.reestimate(edit self, finished: Map<Int, Render>, method: Method, lent: Pace) {
  claim @is_reestimated(old self) and @basis.follows(method, lent)
  claim every counted: Map<Int, Render> {
    if (old self).is_current(counted) and (every at: Int { counted.get(at) == finished.get(at) }) {
      @is_current(counted) and ((old self).borrowed_pace() is none or @pace() is none)
    }
  }

  timeline = @plan.timeline(finished)
  (@basis, @draft_left) = @plan.estimate(timeline, method, lent)
  prove every counted: Map<Int, Render> {
    if (old self).is_current(counted) and (every at: Int { counted.get(at) == finished.get(at) }) {
      @is_current(counted) and ((old self).borrowed_pace() is none or @pace() is none)
    }
  } by {
    (old self).is_current_on(counted, timeline)
  }
}

// Borrows another pace, without visiting the frames. Returns false, and changes nothing, if that
// takes `reestimate`.
pub fn Shot.borrow(edit self, lent: Pace) -> Bool {
  claim @is_reestimated(old self)
  claim if result { @borrowed_pace() == lent } else { identical(self, old self) }
  claim every finished: Map<Int, Render> {
    if (old self).is_current(finished) { @is_current(finished) }
  }

  :borrowed_pace(_, unfinished) = @basis else return false
  @draft_left = unfinished.draft_left(lent) else return false
  @basis = :borrowed_pace(lent, unfinished)
  true
}

// Returns false, and changes nothing, unless `quality` is from the minimum up to what it has now.
// A finished shot keeps its quality.
pub fn Shot.lower_to(edit self, quality: Quality) -> Bool {
  claim result == (@plan.minimum.weight <= quality.weight <= (old @quality).weight)
  claim @quality == if result and @draft_left > 0 { quality } else { old @quality }
  claim identical(self, Shot { ..old self, quality: @quality })

  if not (@plan.minimum.weight <= quality.weight <= @quality.weight) { return false }
  if @draft_left > 0 { @quality = quality }
  true
}

// The estimate for the frames that aren't finished.
pub fn Shot.estimate(self) -> Ms {
  claim result == @exact_estimate()

  @draft_left * @quality.weight
}

pub fn total_estimate(shots: [Shot]) -> Ms {
  claim result == shots.sum(shot => shot.exact_estimate())

  shots.sum(shot => shot.estimate())
}

// The median of the shots' own paces, if any has one.
pub fn job_pace(shots: [Shot]) -> Pace? {
  claim (result is none) == own_paces(shots).is_empty()
  claim if result is some(pace) {
    is_median(pace, own_paces(shots)) and own_paces(shots).has(pace)
  }

  own = shots.filter_map(shot => shot.pace())
  if own.is_empty() { none } else { paces.median(own) }
}

// The pace for the shots that have none. A quick shot is no reason to free the others' hours.
pub fn pace_to_lend(shots: [Shot]) -> Pace {
  claim is_lent_by(result, own_paces(shots))

  max(job_pace(shots) else as_tested, as_tested)
}
