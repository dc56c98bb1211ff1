// The route that makes a shot longer or shorter.
import error
import json { Json }
import server/http { Request, Response, SignedIn }
import server/private_rows { Private }
import server/verbs { Verbs }
import ./access { Viewer }
import ./decisions { find_open }
import ./job_views
import ./methods
import ./shot { BadCut, FrameNumber, total_estimate }
import ./state { database, State }

pub fn add_routes(edit router: http.Router<Text>) {
  router.write("POST /projects/:project/jobs/:job/shots/:shot/length", change_length)
}

data NewLength is Json { frames: FrameNumber }

fn change_length(
  caller: SignedIn<Text>,
  request: Request,
  project: Str,
  job: Str,
  shot: Int,
  new: NewLength,
) -> Response {
  database.write(request, caller, (state, tx) => {
    viewer = access.writer_for(state, tx, project)
    viewer.permit(:change_job, about: access.job(state, viewer, job).artist)
    present = access.shot(state, viewer, job, shot).plan.frames
    _ = find_open(access.project(state, viewer).ledger, job)
    if new.frames != present { set_length(edit state, viewer, job, shot, new.frames) }
    http.json_of(200, job_views.details(state, viewer, job))
  })
}

// Gives a shot of an open job another length, and revises any shots that borrow its job's pace, the
// job and the project's ledger in turn.
fn set_length(edit state: State, viewer: Viewer, job_id: Str, number: Int, frames: FrameNumber) {
  id = viewer.project_id()
  save_length(edit state, viewer, job_id, number, frames)

  // Dropping a test may move the baselines of finished frames, and so the job's pace.
  shots = methods.lend_pace(edit state, viewer, job_id)
  var job = access.job(state, viewer, job_id)
  job.frames = shots.sum(each => each.plan.frames)
  state.jobs.put((id, job_id), Private(id, job))

  // To the ledger, this is a report that charges nothing.
  var project = access.project(state, viewer)
  at = find_open(project.ledger, job_id)
  project.ledger.record_frame(at, 0, total_estimate(shots))
  if job.is_done() { project.ledger.close(at) }
  state.projects.put(id, Private(id, project))
}

// Saves just the shot, with its new length and the estimate for that.
fn save_length(edit state: State, viewer: Viewer, job_id: Str, number: Int, frames: FrameNumber) {
  id = viewer.project_id()
  var revised = access.shot(state, viewer, job_id, number)
  finished = access.finished_frames(state, viewer, job_id, number)
  revised.set_length(frames, finished) catch cut { fail refusal(cut) }
  state.shots.put((id, job_id, number), Private(id, revised))
}

fn refusal(cut: BadCut) -> error.Error {
  match cut {
    :drops_every_test =>
      error.conflict("That length would leave no test frame.", code: "no_test_frame")
    :drops_finished_frame =>
      error.conflict("A frame past that length is already finished.", code: "already_finished")
  }
}
