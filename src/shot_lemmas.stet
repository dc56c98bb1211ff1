// The lemmas about shots, and about a job's list of them. Nothing here runs.
part of shot

// The finished frames make just one timeline, so that's the one that a current shot goes by.
proof fn Shot.is_current_on(self, finished: Map<Int, Render>, frames: List<Frame>) {
  require @is_current(finished), @plan.is_timeline(finished, frames)
  claim @plan.adds_up_to(frames, @frames_done, @spent)
    and @plan.is_estimate(frames, @basis, @draft_left)

  prove every other: List<Frame> {
    if @plan.is_timeline(finished, other) { other == frames }
  }
}

pub proof fn same_own_paces(was: [Shot], now: [Shot]) {
  require was.size == now.size, every at in 0..was.size { now[at].pace() == was[at].pace() }
  claim own_paces(now) == own_paces(was)

  if was.size > 0 { same_own_paces(was[..was.size - 1], now[..now.size - 1]) }
}

pub proof fn stay_in_step(was: [Shot], now: [Shot], method: Method) {
  require was.size == now.size, every at in 0..was.size { now[at].has_paces_of(was[at]) }
  claim if are_in_step(was, method) { are_in_step(now, method) }

  same_own_paces(was, now)
}

// A shot that's revised after just one frame is finished or corrected counts that frame once.
pub proof fn Shot.counts_once(
  self,
  earlier: Shot,
  finished: Map<Int, Render>,
  frame: Int,
  render: Render,
  before: Map<Int, Render>,
) {
  require identical(@plan, earlier.plan), 1 <= frame <= @plan.greatest_length()
  require @is_current(finished), earlier.is_current(before)
  require finished.get(frame) == render
  require every other: Int { other == frame or finished.get(other) == before.get(other) }
  claim @counts_instead(earlier, frame, render, before.get(frame))

  prove every was: List<Frame> {
    every now: List<Frame> {
      if @plan.is_timeline(before, was) and @plan.is_timeline(finished, now) {
        now == was.with_item_at(frame - 1, :finished(render))
      }
    }
  }
}

// A job's totals move just as those of its shot at `changed` do, however the others are estimated.
pub proof fn totals_count_once(
  was: [Shot],
  now: [Shot],
  changed: Int,
  frame: Int,
  render: Render,
  replaced: Render?,
) {
  require was.size == now.size, 0 <= changed < was.size
  require now[changed].counts_instead(was[changed], frame, render, replaced)
  require now[changed].plan.frames == was[changed].plan.frames
  require every at in 0..was.size { at == changed or now[at].is_reestimated(was[at]) }
  claim now.sum(shot => Int(shot.plan.frames)) == was.sum(shot => Int(shot.plan.frames))
  claim now.sum(shot => Int(shot.frames_done))
    == was.sum(shot => Int(shot.frames_done))
      + if replaced is none and frame <= was[changed].plan.frames { 1 } else { 0 }
  claim now.sum(shot => Int(shot.spent))
    == was.sum(shot => Int(shot.spent)) + render.ms - (replaced?.ms else 0)
}

// Every frame that a shot has had keeps its time by neighbors, its baseline and its pace at any
// other length. Those are all that its estimate goes by.
pub proof fn Shot.frames_ignore_length(
  self,
  earlier: Shot,
  finished: Map<Int, Render>,
  lent: Pace,
) {
  require @plan.is_resized(earlier.plan), earlier.plan.covers(finished)

  spec short = earlier.plan.timeline(finished)
  spec long = @plan.timeline(finished)
  spec was = earlier.plan.baselines()
  spec now = @plan.baselines()
  claim estimate.is_grown(long, short) and paces.of_shot(long, now) == paces.of_shot(short, was)
  claim every at in 0..short.size {
    estimate.draft_times(long)[at] == estimate.draft_times(short)[at]
      and now[at] == was[at]
      and paces.of_frames(long, now, lent)[at] == paces.of_frames(short, was, lent)[at]
  }

  @times_ignore_length(earlier, finished, short, long)
  @times_ignore_length(earlier, Map(), earlier.plan.timeline(Map()), @plan.timeline(Map()))
  paces.ignore_growth(short, long, was, now, lent)
}

proof fn Shot.times_ignore_length(
  self,
  earlier: Shot,
  finished: Map<Int, Render>,
  short: [Frame],
  long: [Frame],
) {
  require @plan.is_resized(earlier.plan), earlier.plan.covers(finished)
  require earlier.plan.is_timeline(finished, short), @plan.is_timeline(finished, long)
  claim estimate.is_grown(long, short) and can_estimate(short) and can_estimate(long)
  claim every at in 0..short.size {
    estimate.draft_times(long)[at] == estimate.draft_times(short)[at]
  }

  prove estimate.is_grown(long, short)

  estimate.times_ignore_growth(short, long, estimate.draft_times(short), estimate.draft_times(long))
}

// So a shot has spent the same, and has the same pace, at any length.
pub proof fn Shot.keeps_spent_and_pace(
  self,
  earlier: Shot,
  finished: Map<Int, Render>,
  before: Map<Int, Render>,
) {
  require @is_current(finished), earlier.is_current(before)
  require @plan.is_resized(earlier.plan), earlier.plan.covers(before), @method() == earlier.method()
  require every number: Int { finished.get(number) == before.get(number) }
  claim @spent == earlier.spent and @pace() == earlier.pace()

  spec short = earlier.plan.timeline(before)
  spec long = @plan.timeline(before)
  earlier.is_current_on(before, short)
  @is_current_on(finished, long)
  @frames_ignore_length(earlier, before, as_tested)
  growth_costs_nothing(short, long)
  earlier.plan.baselines_are_unique()
  @plan.baselines_are_unique()
}

proof fn growth_costs_nothing(short: [Frame], long: [Frame]) {
  require estimate.is_grown(long, short)
  claim real_total(long) == real_total(short)

  // The frames that only the longer shot has add nothing.
  prove real_total(long[short.size..]) == 0
}

// A job's length moves just as that of its shot at `changed` does, and it has spent the same.
pub proof fn totals_follow_length(was: [Shot], now: [Shot], changed: Int) {
  require was.size == now.size, 0 <= changed < was.size
  require now[changed].spent == was[changed].spent
  require every at in 0..was.size { at == changed or now[at].is_reestimated(was[at]) }
  claim now.sum(shot => Int(shot.plan.frames))
    == was.sum(shot => Int(shot.plan.frames)) + now[changed].plan.frames - was[changed].plan.frames
  claim now.sum(shot => Int(shot.spent)) == was.sum(shot => Int(shot.spent))
}

pub proof fn Shot.agrees_if_current(
  self,
  other: Shot,
  ours: Map<Int, Render>,
  theirs: Map<Int, Render>,
) {
  require identical(@plan, other.plan), @method() == other.method()
  require @is_current(ours), other.is_current(theirs)
  require every number: Int { ours.get(number) == theirs.get(number) }
  claim @agrees_with(other)

  prove every frames: List<Frame> {
    if @plan.is_timeline(ours, frames) { @agrees_with(other) }
  } by {
    @is_current_on(ours, frames)
    other.is_current_on(theirs, frames)
    @plan.baselines_are_unique()
  }
}

proof fn Plan.baselines_are_unique(self) {
  claim every first: List<FrameMs> {
    every second: List<FrameMs> {
      if @has_baselines(first) and @has_baselines(second) { first == second }
    }
  }
}

pub proof fn one_pace_is_lent(first: Int, second: Int, own: [Pace]) {
  require is_lent_by(first, own), is_lent_by(second, own)
  claim first == second
}
