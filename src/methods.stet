// The route that switches a job's method of estimating.
import json { Json }
import server/http { Request, Response, SignedIn }
import server/private_rows { Private }
import server/verbs { Verbs }
import ./access { Viewer }
import ./job_views
import ./ledger { is_paused_if_short, keeps_the_rest_if_paused }
import ./paces { as_tested }
import ./revisions { lend_pace, reestimate }
import ./shot { Method, Shot, are_in_step }
import ./state { database, Job, State }

pub fn add_routes(edit router: http.Router<Text>) {
  // A switch reads every finished frame, which in the largest job takes most of the usual limit.
  router.with(http.Options { cpu: 5s }, group => {
    group.write("POST /projects/:project/jobs/:job/method", switch_method)
  })
}

data NewMethod is Json { method: Method }

// A lead has a job estimated the other way.
fn switch_method(
  caller: SignedIn<Text>,
  request: Request,
  project: Str,
  job: Str,
  new: NewMethod,
) -> Response {
  database.write(request, caller, (state, tx) => {
    viewer = access.writer_for(state, tx, project)
    present = access.job(state, viewer, job).method
    viewer.permit(:switch_method)
    _ = access.find_open(access.project(state, viewer).ledger, job)
    if new.method != present { set_method(edit state, viewer, job, new.method) }
    http.json_of(200, job_views.details(state, viewer, job))
  })
}

// Gives an open job another method, and the estimate and reservation that follow from it.
fn set_method(edit state: State, viewer: Viewer, job: Str, method: Method) {
  spec was = old state
  spec id = viewer.project_id()
  proved require state.job_at(id, job)?.method != method
  claim if succeeds and was.is_valid() { state.is_valid() and state.spares_others(was) }
  claim if succeeds {
    state.moves_hours_in(was, id) and state.keeps_plans_and_qualities(was, id, job)
  }

  claim if succeeds and was.ledger_at(id) is some(earlier) and state.ledger_at(id) is some(later) {
    later.changes_only_hold_without_restart(earlier, job)
      and later.restarts_none(earlier)
      and is_paused_if_short(earlier, later, job)
      and keeps_the_rest_if_paused(earlier, later, job)
  }

  claim if succeeds {
    state.jobs.differs_only_at(was.jobs, (id, job))
      and was.jobs.row((id, job))?.owner == id
      and state.jobs.row((id, job))?.owner == id
      and was.job_at(id, job) is some(earlier)
      and state.job_at(id, job) == Job { ..earlier, method }
  }

  project = viewer.project_id()
  var row = access.project(state, viewer), switched = access.job(state, viewer, job)
  at = access.find_open(row.ledger, job)
  shots = revise_shots(edit state, viewer, job, method)
  spec revised = state
  switched.method = method

  // To the ledger, this is a report that charges nothing.
  row.ledger.record_frame(at, 0, shot.total_estimate(shots))
  state.projects.put(project, Private(project, row))
  state.jobs.put((project, job), Private(project, switched))
  proof if was.is_valid() {
    prove was.is_job_valid(project, job)
    revised.reestimating_keeps_totals(was, project, job, shots)
    prove state.has_shots(project, job, shots)
    prove state.adds_up(project, job, shots)
    state.is_job_valid_by(project, job, shots)
    state.spares_others_with(was, project, job)
    state.jobs_stay_valid_with(was, project, job)
    state.shots_stay_valid(revised)
  }
}

// Estimates each of a job's shots afresh by `method`, and returns them.
fn revise_shots(edit state: State, viewer: Viewer, job: Str, method: Method) -> List<Shot> {
  spec was = old state
  spec project = viewer.project_id()
  claim state.has_shots(project, job, result) and state.has_only_reestimated(was, project, job)
  claim if was.has_valid_shots() { state.has_valid_shots() and are_in_step(result, method) }

  var shots = access.shots(state, viewer, job)
  for at in 0..shots.size {
    invariant state.has_shots(project, job, shots) and state.has_only_reestimated(was, project, job)
    invariant if was.has_valid_shots() { state.has_valid_shots() }
    invariant every i in 0..at { shots[i].method() == method }

    reestimate(edit state, viewer, job, at + 1, edit shots[at], method, as_tested)
  }

  // Only now is the job's pace known.
  lend_pace(edit state, viewer, job)
}
