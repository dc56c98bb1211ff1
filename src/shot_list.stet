// The shot list that an artist submits, and the checks that turn it into shots.
import error
import json { Json }
import ./amounts { FrameSeconds }
import ./estimate { FrameMs, ImageSize, Pixels, Quality, Render }
import ./names { Name }
import ./shot { FrameNumber, Method, Plan, Shot, are_in_step, own_paces }

pub const max_shots = 200

// A test frame says how it was rendered, since that's often smaller and rougher than its shot.
pub data TestFrame {
  frame: FrameNumber,
  seconds: FrameSeconds,
  width: Pixels,
  height: Pixels,
  quality: Quality,
}

pub type TestFrames = List<TestFrame> where 1 <= it.size <= 50

pub data NewShot {
  name: Name,
  frames: FrameNumber,
  width: Pixels,
  height: Pixels,
  quality: Quality,
  minimum_quality: Quality,
  test_frames: TestFrames,
}

pub type NewShots = List<NewShot> where 1 <= it.size <= max_shots

pub data ShotList is Json { name: Name, shots: NewShots, method: Method = :neighbors }

// The shots of a job that's about to be submitted.
pub type Unstarted { pub readonly shots: List<Shot>, pub readonly method: Method }
  claim @shots.size >= 1
  claim are_in_step(@shots, @method)
  claim every shot in @shots {
    shot.frames_done == 0 and shot.spent == 0 and shot.is_current(Map())
  }

// Fails with a 400 that names the first field that's wrong.
pub fn ShotList.to_shots(self) -> Unstarted {
  claim if succeeds {
    result.shots.size == @shots.size
      and every at in 0..@shots.size { @shots[at].is_start_of(result.shots[at]) }
  }

  var shots = List<Shot>()
  for at, new in @shots { shots.push(new.to_shot("shots[{at}]", @method)) }
  prove every each in shots { each.is_as_tested(@method) }
  Unstarted { shots, method: @method }
}

// The shot has the settings that were asked for, and is estimated from just these test frames.
spec fn NewShot.is_start_of(self, shot: Shot) -> Bool {
  plan = shot.plan
  (plan.frames == @frames and plan.size == ImageSize { width: @width, height: @height })
    and (plan.minimum == @minimum_quality and shot.quality == @quality)
    and (shot.frames_done == 0 and shot.spent == 0)
    and plan.tests.size == @test_frames.size
    and every sample in @test_frames {
      sample.frame <= @frames
        and plan.tests.get(sample.frame) is some(ms)
        and @is_scaled(sample, ms)
    }
}

// Whether `draft_ms` is in proportion to the test's time, by pixels and quality, rounded up.
spec fn NewShot.is_scaled(self, sample: TestFrame, draft_ms: Int) -> Bool {
  work = sample.width * sample.height * sample.quality.weight
  (draft_ms - 1) * work < sample.seconds.units * @width * @height <= draft_ms * work
}

fn NewShot.to_shot(self, path: Str, method: Method) -> Shot {
  claim if succeeds {
    @is_start_of(result) and result.is_current(Map()) and result.is_as_tested(method)
  }

  size = ImageSize { width: @width, height: @height }
  var tests = Map<Int, FrameMs>()
  for at, sample in @test_frames {
    field = "{path}.test_frames[{at}]"
    if sample.frame > @frames {
      fail error.with_field(error.bad_request("isn't in the shot"), "{field}.frame")
    }

    if tests.has(sample.frame) {
      fail error.with_field(error.bad_request("is tested twice"), "{field}.frame")
    }

    render = Render { ms: sample.seconds.units, quality: sample.quality }
    scaled = estimate.scale(render, ImageSize { width: sample.width, height: sample.height }, size)
    tests[sample.frame] =
      error.check_field("{field}.seconds", scaled, "would be over 30 days at the shot's size")
  }

  plan = Plan { name: @name, frames: @frames, size, minimum: @minimum_quality, tests }
  error.check_field(
    "{path}.quality",
    Shot.start(plan, @quality, method),
    "is below the shot's minimum",
  )
}
