// The route that makes a shot longer or shorter.
import error
import json { Json }
import server/http { Request, Response, SignedIn }
import server/verbs { Verbs }
import ./access { Viewer }
import ./job_views
import ./revisions
import ./shot { FrameNumber }
import ./state { database, Job, State }

pub fn add_routes(edit router: http.Router<Text>) {
  router.write("POST /projects/:project/jobs/:job/shots/:shot/length", change_length)
}

// A job that's done can't be reopened, so a cut that leaves it nothing to render needs `ends_job`.
data NewLength is Json { frames: FrameNumber, ends_job: Bool = false }

fn change_length(
  caller: SignedIn<Text>,
  request: Request,
  project: Str,
  job: Str,
  shot: Int,
  new: NewLength,
) -> Response {
  database.write(request, caller, (state, tx) => {
    viewer = access.writer_for(state, tx, project)
    viewer.permit(:change_job, about: access.job(state, viewer, job).artist)
    present = access.shot(state, viewer, job, shot).plan.frames
    _ = access.find_open(access.project(state, viewer).ledger, job)
    if new.frames != present {
      set_length(edit state, viewer, job, shot, new.frames, may_end: new.ends_job)
    }

    http.json_of(200, job_views.details(state, viewer, job))
  })
}

// Gives a shot of an open job another length, and revises the job and the project's ledger in turn.
// No pace depends on a length, so the other shots stay as they are. If it fails, the store discards
// its edits.
fn set_length(
  edit state: State,
  viewer: Viewer,
  job: Str,
  number: Int,
  frames: FrameNumber,
  may_end: Bool,
) {
  spec was = old state
  spec project = viewer.project_id()
  spec key = (project, job, number)
  proved require state.shot_at(key)?.plan.frames != frames
  claim if succeeds {
    state.stays_sound(was) and state.resizes_shot(was, key, frames)
  }

  claim identical(state.frames, was.frames)
  claim if succeeds {
    state.charges(was, project, 0) and state.restarts_no_job(was, project)
  }

  claim if succeeds {
    state.edits_ledger(was, project, (later, earlier) => {
      later.keeps_other_holds_exactly(earlier, job)
    })
  }

  claim if succeeds and state.job_at(project, job)?.is_open() == true {
    state.pauses_fairly(was, project, job)
  }

  claim if succeeds {
    state.edits_job(was, project, job, (later, earlier) => {
      later == Job { ..earlier, frames: later.frames, frames_done: later.frames_done }
        and (may_end or not later.is_done())
    })
  }

  save_length(edit state, viewer, job, number, frames)
  spec saved = state
  shots = access.shots(state, viewer, job)
  revisions.revise_job(edit state, viewer, job, shots, charge: 0)
  if access.job(state, viewer, job).is_done() and not may_end {
    fail error.conflict(
      "That length would end the job. If it should, send ends_job.",
      code: "would_end_job",
    )
  }

  proof state.length_is_sound(was, saved, key, frames, shots)
}

// Saves just the shot, with its new length and the estimate for that.
fn save_length(edit state: State, viewer: Viewer, job: Str, number: Int, frames: FrameNumber) {
  spec was = old state
  spec project = viewer.project_id()
  spec key = (project, job, number)
  claim if succeeds { state.resizes_shot(was, key, frames) }
  claim if succeeds and was.has_valid_shots() { state.keeps_spent_and_paces(was, key) }

  var revised = access.shot(state, viewer, job, number)
  finished = access.finished_frames(state, viewer, job, number)
  revised.set_length(frames, finished)
  access.put_shot(edit state, viewer, job, number, revised)
  proof state.shot_ignores_length(was, key, frames, finished)
}
