// The routes for a shot's frames.
import error
import json { Json }
import server/http { Request, Response, SignedIn }
import server/rules
import server/verbs { Verbs }
import ./access { Viewer }
import ./amounts { FrameSeconds, Seconds }
import ./estimate { Frame, Quality, Render }
import ./job_views
import ./paces { Pace, as_tested }
import ./revisions
import ./shot { Shot, totals_count_once }
import ./state { database, ShotKey, State, unsealed }

pub fn add_routes(edit router: http.Router<Text>) {
  router.write("PUT /projects/:project/jobs/:job/shots/:shot/frames/:frame", report)
  router.write("POST /projects/:project/jobs/:job/shots/:shot/frames/:frame/correction", correct)
  router.read("GET /projects/:project/jobs/:job/shots/:shot/frames", list)
}

// The quality is sent too, since the shot's may have been lowered while the frame was rendering.
data Report is Json { seconds: FrameSeconds, quality: Quality }

fn report(
  caller: SignedIn<Text>,
  request: Request,
  project: Str,
  job: Str,
  shot: Int,
  frame: Int,
  body: Report,
) -> Response {
  render = Render { ms: body.seconds.units, quality: body.quality }

  // A repeat is recognized by its frame. A key would get it the first reply, with an old status.
  database.write(request, rules.caller(caller).ignore_idempotency_key(), (state, tx) => {
    viewer = access.writer_for(state, tx, project)
    _ = access.job(state, viewer, job)
    viewer.permit(:report_frame)
    match access.frame(state, viewer, job, shot, frame) {
      none => finish_frame(edit state, viewer, job, shot, frame, render)
      some(earlier) => if earlier != render {
        fail error.conflict(
          "That frame was already reported with another time or quality.",
          code: "already_finished",
        )
      }
    }

    http.json_of(200, job_views.progress(state, viewer, job))
  })
}

// Every route but a correction has to save frames through this, as main.stet claims.
fn finish_frame(
  edit state: State,
  viewer: Viewer,
  job: Str,
  shot: Int,
  frame: Int,
  render: Render,
) {
  proved require state.frame_at((viewer.project_id(), job, shot), frame) is none

  set_frame(edit state, viewer, job, shot, frame, render)
}

// A lead replaces a finished frame's time and quality.
fn correct(
  caller: SignedIn<Text>,
  request: Request,
  project: Str,
  job: Str,
  shot: Int,
  frame: Int,
  body: Report,
) -> Response {
  render = Render { ms: body.seconds.units, quality: body.quality }

  // Unlike a report, this heeds a key, since nothing else tells a late retry from a new correction.
  database.write(request, caller, (state, tx) => {
    viewer = access.writer_for(state, tx, project)
    _ = access.job(state, viewer, job)
    viewer.permit(:correct_frame)
    earlier = access.frame(state, viewer, job, shot, frame)
      else fail error.conflict("That frame hasn't been reported.", code: "not_finished")
    if earlier != render { set_frame(edit state, viewer, job, shot, frame, render) }
    http.json_of(200, job_views.progress(state, viewer, job))
  })
}

// Saves a frame's real time in place of any that it had, and revises its shot, any shots that
// borrow its job's pace, the job and the project's ledger in turn.
fn set_frame(edit state: State, viewer: Viewer, job: Str, number: Int, frame: Int, render: Render) {
  spec was = old state
  spec project = viewer.project_id()
  spec key = (project, job, number)
  spec charge = render.ms - (was.frame_at(key, frame)?.ms else 0)
  proved require state.frame_at(key, frame) != render
  claim if succeeds {
    state.stays_sound(was) and has_saved(was, state, key, frame, render)
  }

  claim if succeeds { state.keeps_plans_and_qualities(was, project, job) }
  claim if succeeds and was.is_valid() and was.job_at(project, job)?.method == :neighbors {
    has_revised(was, state, key)
  }

  // The project and the job are each charged the frame's real time, less any that it had before.
  claim if succeeds {
    state.charges(was, project, charge) and state.restarts_no_job(was, project)
  }

  claim if succeeds {
    state.edits_job(was, project, job, (later, earlier) => {
      later.spent == earlier.spent + charge
        and later.is_canceled == earlier.is_canceled
        and later.method == earlier.method
    })
  }

  claim if succeeds and state.job_at(project, job)?.is_open() == true {
    state.pauses_fairly(was, project, job)
  }

  // No correction or cut frame finishes a job or reopens one.
  spec is_cut = was.shot_at(key) is some(present) and frame > present.plan.frames
  claim if succeeds and was.is_valid() and (is_cut or was.frame_at(key, frame) is not none) {
    state.job_at(project, job)?.is_done() == was.job_at(project, job)?.is_done()
  }

  replaced = save_frame(edit state, viewer, job, number, frame, render)
  spec saved = state
  shots = revisions.lend_pace(edit state, viewer, job)
  spec lent = state
  revisions.revise_job(edit state, viewer, job, shots, charge: render.ms - (replaced?.ms else 0))
  proof if was.is_valid() {
    prove was.is_job_valid(project, job)
    if was.job_at(project, job) is some(row) and state.job_at(project, job) is some(job_row) {
      prove saved.goes_by(project, job, row.method)
      prove every earlier: List<Shot> {
        if was.has_shots(project, job, earlier) and row.has_totals_of(earlier) {
          job_row.has_totals_of(shots)
            and job_row.frames == row.frames
            and job_row.frames_done
              == row.frames_done + if replaced is none and not is_cut { 1 } else { 0 }
        }
      } by {
        prove was.shot_at((project, job, earlier.size + 1)) is none
        prove lent.shot_at((project, job, shots.size + 1)) is none
        prove earlier.size == shots.size

        // Other shots may have borrowed a new pace, but only this one counts another frame or time.
        totals_count_once(earlier, shots, number - 1, frame, render, replaced)
      }
    }

    prove state.job_at(project, job) is some(row) and row.has_totals_of(shots)
    prove state.adds_up(project, job, shots)
    prove state.changes_frame_of(was, project, job)

    state.spares_others_with(was, project, job)
    state.jobs_stay_valid_with(was, project, job)
    state.shots_stay_valid(saved)
  }
}

// Saves a frame's real time, works its shot's cost out again, and returns what it replaced.
fn save_frame(
  edit state: State,
  viewer: Viewer,
  job: Str,
  number: Int,
  frame: Int,
  render: Render,
) -> Render? {
  spec was = old state
  spec project = viewer.project_id()
  spec key = (project, job, number)
  claim if succeeds { result == was.frame_at(key, frame) }
  claim if succeeds {
    has_revised(was, state, key) and has_saved(was, state, key, frame, render)
  }

  claim if succeeds and was.has_valid_shots() { state.has_valid_shots() }

  // The frame is counted once, and at its real time.
  claim if succeeds and was.has_valid_shots() {
    was.shot_at(key) is some(earlier)
      and state.shot_at(key) is some(later)
      and later.counts_instead(earlier, frame, render, result)
  }

  var revised = access.shot(state, viewer, job, number)
  replaced = access.frame(state, viewer, job, number, frame)
  access.put_frame(edit state, viewer, job, number, frame, render)
  finished = access.finished_frames(state, viewer, job, number)
  spec earlier = revised
  revised.revise(finished)
  spec later = revised
  access.put_shot(edit state, viewer, job, number, revised)
  proof if was.has_valid_shots() {
    prove was.is_shot_valid(key)
    prove every before: Map<Int, Render> {
      if was.has_frames(key, before)
          and earlier.is_current(before)
          and earlier.plan.covers(before) {
        later.counts_instead(earlier, frame, render, replaced) and later.plan.covers(finished)
      }
    } by {
      prove 1 <= frame <= later.plan.frames
      prove before.get(frame) == replaced
      later.counts_once(earlier, finished, frame, render, before)
    }

    prove identical(state.shot_at(key), some(later))
    prove later.plan.covers(finished)
    state.shots_stay_valid(was)
  }

  replaced
}

// Whether this frame now has this render, and is the only one that has changed.
spec fn has_saved(was: State, now: State, shot: ShotKey, frame: Int, render: Render) -> Bool {
  key = (shot.0, shot.1, shot.2, frame)
  now.frames.differs_only_at(was.frames, key)
    and (was.frames.row(key) is none or was.frames.row(key)?.owner == shot.0)
    and now.frames.row(key)?.owner == shot.0
    and unsealed(now.frames.row(key)) == render
}

// Whether this shot is the only one that has changed, and it has kept its plan, quality and method.
spec fn has_revised(was: State, now: State, key: ShotKey) -> Bool {
  now.shots.differs_only_at(was.shots, key)
    and now.shots.row(key)?.owner == key.0
    and was.shot_at(key) is some(earlier)
    and now.shot_at(key) is some(later)
    and identical(later.plan, earlier.plan)
    and later.quality == earlier.quality
    and later.method() == earlier.method()
}

// Where a frame's time comes from. The last two are estimates.
type Source = real | test_frame | neighbors

data FrameView { frame: Int, source: Source, seconds: Seconds, quality: Quality, pace: Pace? }

// `cut` has the finished frames that are past the shot's end.
data FrameList is Json { frames: List<FrameView>, cut: List<FrameView> }

fn list(caller: SignedIn<Text>, request: Request, project: Str, job: Str, shot: Int) -> FrameList {
  database.read(request, state => {
    viewer = access.viewer_for(state, caller, project)
    found = access.shot(state, viewer, job, shot)
    timeline = found.plan.timeline(access.finished_frames(state, viewer, job, shot))
    var frames = views(found, timeline)
    cut = frames.split_off(found.plan.frames).filter(frame => frame.source is :real)
    FrameList { frames, cut }
  })
}

fn views(shot: Shot, timeline: [Frame]) -> List<FrameView> {
  match shot.method() {
    :neighbors => {
      times = estimate.draft_times(timeline)
      List.filled_by(timeline.size, at => view(at + 1, timeline[at], times[at], shot.quality, none))
    }
    :pace => {
      baselines = shot.plan.baselines()
      taken = paces.of_frames(timeline, baselines, shot.borrowed_pace() else as_tested)
      List.filled_by(timeline.size, at => {
        draft_ms = paces.draft_ms(taken[at], baselines[at])
        view(at + 1, timeline[at], draft_ms, shot.quality, taken[at])
      })
    }
  }
}

fn view(number: Int, frame: Frame, draft_ms: Int, planned: Quality, pace: Pace?) -> FrameView {
  (source, ms, quality) = match frame {
    :finished(render) => (Source.real, Int(render.ms), render.quality)
    :tested(_) => (Source.test_frame, draft_ms * planned.weight, planned)
    :untimed => (Source.neighbors, draft_ms * planned.weight, planned)
  }

  FrameView { frame: number, source, seconds: Seconds.units(ms), quality, pace }
}
