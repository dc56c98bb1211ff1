// The route that switches a job's method of estimating.
import json { Json }
import server/http { Request, Response, SignedIn }
import server/verbs { Verbs }
import ./access { Viewer }
import ./job_views
import ./paces { as_tested }
import ./revisions { lend_pace, reestimate }
import ./shot { Method, Shot, are_in_step }
import ./state { database, Job, State }

pub fn add_routes(edit router: http.Router<Text>) {
  // A switch reads every finished frame, which in the largest job takes most of the usual limit.
  router.with(http.Options { cpu: 5s }, group => {
    group.write("POST /projects/:project/jobs/:job/method", switch_method)
  })
}

data NewMethod is Json { method: Method }

// A lead has a job estimated the other way.
fn switch_method(
  caller: SignedIn<Text>,
  request: Request,
  project: Str,
  job: Str,
  new: NewMethod,
) -> Response {
  database.write(request, caller, (state, tx) => {
    viewer = access.writer_for(state, tx, project)
    present = access.job(state, viewer, job).method
    viewer.permit(:switch_method)
    _ = access.find_open(access.project(state, viewer).ledger, job)
    if new.method != present { set_method(edit state, viewer, job, new.method) }
    http.json_of(200, job_views.details(state, viewer, job))
  })
}

// Gives an open job another method, and the estimate and reservation that follow from it.
fn set_method(edit state: State, viewer: Viewer, job: Str, method: Method) {
  spec was = old state
  spec project = viewer.project_id()
  proved require state.job_at(project, job)?.method != method
  claim if succeeds {
    state.stays_sound(was) and state.keeps_plans_and_qualities(was, project, job)
  }

  claim if succeeds {
    state.charges(was, project, 0)
      and state.restarts_no_job(was, project)
      and state.pauses_fairly(was, project, job)
  }

  claim if succeeds {
    state.edits_ledger(was, project, (later, earlier) => {
      later.changes_only_hold_without_restart(earlier, job)
    })
  }

  claim if succeeds {
    state.edits_job(was, project, job, (later, earlier) => later == Job { ..earlier, method })
  }

  var project_row = access.project(state, viewer), job_row = access.job(state, viewer, job)
  at = access.find_open(project_row.ledger, job)
  shots = revise_shots(edit state, viewer, job, method)
  spec revised = state
  job_row.method = method
  project_row.ledger.revise(at, charge: 0, estimate: shot.total_estimate(shots))
  access.put_project(edit state, viewer, project_row)
  access.put_job(edit state, viewer, job, job_row)
  proof state.switch_is_sound(was, revised, project, job, method, shots)
}

// Estimates each of a job's shots afresh by `method`, and returns them.
fn revise_shots(edit state: State, viewer: Viewer, job: Str, method: Method) -> List<Shot> {
  spec was = old state
  spec project = viewer.project_id()
  claim state.has_shots(project, job, result) and state.has_only_reestimated(was, project, job)
  claim if was.has_valid_shots() { state.has_valid_shots() and are_in_step(result, method) }

  var shots = access.shots(state, viewer, job)
  for at in 0..shots.size {
    invariant state.has_shots(project, job, shots) and state.has_only_reestimated(was, project, job)
    invariant if was.has_valid_shots() { state.has_valid_shots() }

    reestimate(edit state, viewer, job, at + 1, edit shots[at], method, as_tested)
  }

  // Only now is the job's pace known.
  lend_pace(edit state, viewer, job)
}
