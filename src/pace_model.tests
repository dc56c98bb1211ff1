// Compares one job's estimates with a plain model that works them all out afresh, and so can't
// depend on the order of events. Unlike model.tests, it checks each frame, and has times that need
// rounding or run into the limit of 30 days. All times are drafts', in milliseconds.
import server/scenarios
import ./amounts { Seconds }
import ./estimate { FrameMs }
import ./scenes {
  Team, add_job, correct, finish, ms_at, resize, switch_to, team_with, tested_shot, with_server,
}

const frames_each = 6

// Its first and last frames were tested.
data ModelShot {
  first: FrameMs,
  last: FrameMs,
  frames: Int = frames_each,
  real: Map<Int, Int> = Map(),
}

fn middle(values: [Int]) -> Int? { values.sorted().get(values.size / 2) }

fn ModelShot.finished_cut_frames(self) -> List<Int> {
  @real.keys().filter(frame => frame > @frames).sorted()
}

fn ModelShot.is_finished(self) -> Bool { @real.size - @finished_cut_frames().size == @frames }

fn ModelShot.baseline(self, frame: Int) -> Int {
  @first + ((@last - @first) * (min(frame, frames_each) - 1)).ceil_div(frames_each - 1)
}

fn ModelShot.finished_pace(self, frame: Int) -> Int? {
  (100 * (try @real.get(frame))).ceil_div(@baseline(frame))
}

fn ModelShot.paces(self) -> List<Int> { @real.filter_map((frame, _) => @finished_pace(frame)) }

fn ModelShot.pace(self) -> Int? {
  if @real.size < 3 { none } else { middle(@paces()) }
}

fn expect_same(team: Team, job: Str, shots: [ModelShot]) {
  shown = team.lead.get(job)
  job_pace = middle(shots.filter_map(shot => shot.pace()))
  if job_pace is some(pace) { expect shown.int_at("pace") == pace }

  finished = shots.flat_map(shot => shot.paces())
  var total = 0
  for at, shot in shots {
    listed = team.lead.get("{job}/shots/{at + 1}/frames")
    expect listed.int_at("frames.size") == shot.frames
    taken = shot.pace() else max(job_pace else 100, 100)
    var left = 0
    for frame in 1..=shot.frames {
      pace = listed.int_at("frames.{frame - 1}.pace")
      expect pace == (shot.finished_pace(frame) else taken)
      if shot.real.has(frame) { continue }

      // Whichever finished frame is left out, 100 and the others still span this pace.
      expect pace >= 100 or finished.count(other => other <= pace) >= 2
      expect pace <= 100 or finished.count(other => other >= pace) >= 2

      ms = 8 * Int(min((i128(taken) * shot.baseline(frame) + 99) / 100, 2_592_000_000))
      expect ms_at(listed, "frames.{frame - 1}") == ms
      left += ms
    }

    cut = shot.finished_cut_frames()
    expect listed.int_at("cut.size") == cut.size
    for position, frame in cut {
      expect listed.int_at("cut.{position}.frame") == frame
      expect listed.int_at("cut.{position}.pace") == shot.finished_pace(frame)
      expect ms_at(listed, "cut.{position}") == shot.real.get(frame)
    }

    expect ms_at(shown, "shots.{at}.spent") == shot.real.values().sum()
    expect ms_at(shown, "shots.{at}.estimate") == left
    total += left
  }

  expect ms_at(shown, "estimate") == total
}

type ShotIndex = Int where 0 <= it <= 3

// The last frame is never finished, so the job stays open unless all of its shots are cut.
type FrameNumber = Int where 1 <= it < frames_each
type Length = Int where 1 <= it <= 8

// A `render` finishes or corrects up to three frames, so that shots soon have a pace.
type Step = render(ShotIndex, [(FrameNumber, FrameMs); 3]) | switch | resize(ShotIndex, Length)
type Steps = List<Step> where 6 <= it.size <= 20

test "estimates by pace agree with a plain model, whatever came before" (
  tests: [(FrameMs, FrameMs); 4],
  steps: Steps,
) with scenarios {
  set_time_limit(120s)
  with_server(() => {
    team = team_with(1_000)
    var shots = tests.map(((first, last)) => ModelShot { first, last }), is_by_pace = true
    submitted = tests.map(((first, last)) => {
      tested_shot(frames_each, :draft, [
        (1, Seconds.units(first)),
        (frames_each, Seconds.units(last)),
      ])
    })

    job = add_job(team.artist, team.project, submitted, method: :pace)
    for step in steps {
      is_open = shots.any(shot => not shot.is_finished())
      match step {
        :render(at, times) => for (frame, ms) in times {
          reply = if shots[at].real.has(frame) {
            correct(team.lead, job, frame, ms * 1ms, at + 1, :draft)
          } else {
            finish(team.farm, job, frame, ms * 1ms, at + 1, :draft)
          }

          expect reply.status() == 200
          shots[at].real[frame] = ms
        }
        :switch => {
          reply = switch_to(team.lead, job, if is_by_pace { :neighbors } else { :pace })
          expect reply.status() == if is_open { 200 } else { 409 }
          if is_open { is_by_pace = not is_by_pace }
        }
        :resize(at, frames) => {
          reply = resize(team.artist, job, frames, at + 1, ends_job: true)
          expect reply.status() == if is_open { 200 } else { 409 }
          if is_open { shots[at].frames = frames }
        }
      }

      if is_by_pace { expect_same(team, job, shots) }
    }
  })
}
