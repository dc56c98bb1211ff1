// The routes for a shot's frames.
import error
import json { Json }
import server/http { Request, Response, SignedIn }
import server/rules
import server/verbs { Verbs }
import ./access { Viewer }
import ./amounts { FrameSeconds, Seconds }
import ./estimate { Frame, Quality, Render }
import ./job_views
import ./paces { Pace, as_tested }
import ./revisions
import ./shot { Shot }
import ./state { database, State }

pub fn add_routes(edit router: http.Router<Text>) {
  router.write("PUT /projects/:project/jobs/:job/shots/:shot/frames/:frame", report)
  router.write("POST /projects/:project/jobs/:job/shots/:shot/frames/:frame/correction", correct)
  router.read("GET /projects/:project/jobs/:job/shots/:shot/frames", list)
}

// The quality is sent too, since the shot's may have been lowered while the frame was rendering.
data Report is Json { seconds: FrameSeconds, quality: Quality }

fn report(
  caller: SignedIn<Text>,
  request: Request,
  project: Str,
  job: Str,
  shot: Int,
  frame: Int,
  body: Report,
) -> Response {
  render = Render { ms: body.seconds.units, quality: body.quality }

  // A repeat is recognized by its frame. A key would get it the first reply, with an old status.
  database.write(request, rules.caller(caller).ignore_idempotency_key(), (state, tx) => {
    viewer = access.writer_for(state, tx, project)
    _ = access.job(state, viewer, job)
    viewer.permit(:report_frame)
    match access.frame(state, viewer, job, shot, frame) {
      none => finish_frame(edit state, viewer, job, shot, frame, render)
      some(earlier) => if earlier != render {
        fail error.conflict(
          "That frame was already reported with another time or quality.",
          code: "already_finished",
        )
      }
    }

    http.json_of(200, job_views.progress(state, viewer, job))
  })
}

// Every route but a correction has to save frames through this, as main.stet claims.
fn finish_frame(
  edit state: State,
  viewer: Viewer,
  job: Str,
  shot: Int,
  frame: Int,
  render: Render,
) {
  proved require state.frame_at((viewer.project_id(), job, shot), frame) is none

  set_frame(edit state, viewer, job, shot, frame, render)
}

// A lead replaces a finished frame's time and quality.
fn correct(
  caller: SignedIn<Text>,
  request: Request,
  project: Str,
  job: Str,
  shot: Int,
  frame: Int,
  body: Report,
) -> Response {
  render = Render { ms: body.seconds.units, quality: body.quality }

  // Unlike a report, this heeds a key, since nothing else tells a late retry from a new correction.
  database.write(request, caller, (state, tx) => {
    viewer = access.writer_for(state, tx, project)
    _ = access.job(state, viewer, job)
    viewer.permit(:correct_frame)
    earlier = access.frame(state, viewer, job, shot, frame)
      else fail error.conflict("That frame hasn't been reported.", code: "not_finished")
    if earlier != render { set_frame(edit state, viewer, job, shot, frame, render) }
    http.json_of(200, job_views.progress(state, viewer, job))
  })
}

// Saves a frame's real time in place of any that it had, and revises its shot, any shots that
// borrow its job's pace, the job and the project's ledger in turn.
fn set_frame(edit state: State, viewer: Viewer, job: Str, number: Int, frame: Int, render: Render) {
  spec was = old state
  spec project = viewer.project_id()
  spec key = (project, job, number)
  spec charge = render.ms - (was.frame_at(key, frame)?.ms else 0)
  proved require state.frame_at(key, frame) != render
  claim if succeeds {
    state.stays_sound(was) and state.saves_frame(was, key, frame, render)
  }

  claim if succeeds { state.keeps_plans_and_qualities(was, project, job) }
  claim if succeeds and was.is_valid() and was.job_at(project, job)?.method == :neighbors {
    state.revises_shot(was, key)
  }

  // The project and the job are each charged the frame's real time, less any that it had before.
  claim if succeeds {
    state.charges(was, project, charge) and state.restarts_no_job(was, project)
  }

  claim if succeeds {
    state.edits_job(was, project, job, (later, earlier) => {
      later.spent == earlier.spent + charge
        and later.is_canceled == earlier.is_canceled
        and later.method == earlier.method
    })
  }

  claim if succeeds and state.job_at(project, job)?.is_open() == true {
    state.pauses_fairly(was, project, job)
  }

  // No correction or cut frame finishes a job or reopens one.
  spec is_cut = was.shot_at(key) is some(present) and frame > present.plan.frames
  claim if succeeds and was.is_valid() and (is_cut or was.frame_at(key, frame) is not none) {
    state.job_at(project, job)?.is_done() == was.job_at(project, job)?.is_done()
  }

  replaced = save_frame(edit state, viewer, job, number, frame, render)
  spec saved = state
  shots = revisions.lend_pace(edit state, viewer, job)
  spec lent = state
  revisions.revise_job(edit state, viewer, job, shots, charge: render.ms - (replaced?.ms else 0))
  proof state.frame_is_sound(was, saved, lent, key, frame, render, shots)
}

// Saves a frame's real time, works its shot's cost out again, and returns what it replaced.
fn save_frame(
  edit state: State,
  viewer: Viewer,
  job: Str,
  number: Int,
  frame: Int,
  render: Render,
) -> Render? {
  spec was = old state
  spec project = viewer.project_id()
  spec key = (project, job, number)
  claim if succeeds { result == was.frame_at(key, frame) }
  claim if succeeds {
    state.revises_shot(was, key) and state.saves_frame(was, key, frame, render)
  }

  claim if succeeds and was.has_valid_shots() { state.counts_frame_once(was, key, frame, render) }

  var revised = access.shot(state, viewer, job, number)
  replaced = access.frame(state, viewer, job, number, frame)
  access.put_frame(edit state, viewer, job, number, frame, render)
  finished = access.finished_frames(state, viewer, job, number)
  revised.revise(finished)
  access.put_shot(edit state, viewer, job, number, revised)
  proof state.shot_counts_frame(was, key, frame, render, finished)
  replaced
}

// Where a frame's time comes from. The last two are estimates.
type Source = real | test_frame | neighbors

data FrameView { frame: Int, source: Source, seconds: Seconds, quality: Quality, pace: Pace? }

// `cut` has the finished frames that are past the shot's end.
data FrameList is Json { frames: List<FrameView>, cut: List<FrameView> }

fn list(caller: SignedIn<Text>, request: Request, project: Str, job: Str, shot: Int) -> FrameList {
  database.read(request, state => {
    viewer = access.viewer_for(state, caller, project)
    found = access.shot(state, viewer, job, shot)
    timeline = found.plan.timeline(access.finished_frames(state, viewer, job, shot))
    var frames = views(found, timeline)
    cut = frames.split_off(found.plan.frames).filter(frame => frame.source is :real)
    FrameList { frames, cut }
  })
}

fn views(shot: Shot, timeline: [Frame]) -> List<FrameView> {
  match shot.method() {
    :neighbors => {
      times = estimate.draft_times(timeline)
      List.filled_by(timeline.size, at => view(at + 1, timeline[at], times[at], shot.quality, none))
    }
    :pace => {
      baselines = shot.plan.baselines()
      taken = paces.of_frames(timeline, baselines, shot.borrowed_pace() else as_tested)
      List.filled_by(timeline.size, at => {
        draft_ms = paces.draft_ms(taken[at], baselines[at])
        view(at + 1, timeline[at], draft_ms, shot.quality, taken[at])
      })
    }
  }
}

fn view(number: Int, frame: Frame, draft_ms: Int, planned: Quality, pace: Pace?) -> FrameView {
  (source, ms, quality) = match frame {
    :finished(render) => (Source.real, Int(render.ms), render.quality)
    :tested(_) => (Source.test_frame, draft_ms * planned.weight, planned)
    :untimed => (Source.neighbors, draft_ms * planned.weight, planned)
  }

  FrameView { frame: number, source, seconds: Seconds.units(ms), quality, pace }
}
