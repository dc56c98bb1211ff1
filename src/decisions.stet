// The routes that decide what becomes of a job that's short of hours, or no longer wanted: it's
// resumed, canceled or made cheaper.
import error
import json { Json }
import server/http { Request, Response, SignedIn }
import server/verbs { Verbs }
import ./access { Viewer }
import ./amounts { Allowance, Hours, Ms }
import ./job_views
import ./mix { Choice }
import ./shot { Shot }
import ./state { database, Job, State }

pub fn add_routes(edit router: http.Router<Text>) {
  router.write("POST /projects/:project/jobs/:job/resume", resume)
  router.write("POST /projects/:project/jobs/:job/cancel", cancel)
  router.write("POST /projects/:project/jobs/:job/mix", apply_mix)
}

data Grant is Json { extra_hours: Allowance }

// A lead lets a paused job go on, and adds to the project's allowance for it.
fn resume(
  caller: SignedIn<Text>,
  request: Request,
  project: Str,
  job: Str,
  grant: Grant,
) -> Response {
  database.write(request, caller, (state, tx) => {
    viewer = access.writer_for(state, tx, project)
    _ = access.job(state, viewer, job)
    viewer.permit(:give_hours)
    resume_job(edit state, viewer, job, amounts.ms_of_hours(grant.extra_hours))
    http.json_of(200, job_views.summary(state, viewer, job))
  })
}

fn resume_job(edit state: State, viewer: Viewer, job: Str, extra: Ms) {
  spec was = old state
  spec project = viewer.project_id()
  claim if succeeds { state.stays_sound(was) }
  claim if succeeds {
    state.edits_ledger(was, project, (later, earlier) => {
      later.changes_only_hold_and_allowance(earlier, job)
        and later.spent == earlier.spent
        and later.allowance == earlier.allowance + extra
    })
  }

  var project_row = access.project(state, viewer)
  at = access.find_open(project_row.ledger, job)
  if project_row.ledger.holds[at].is_running {
    fail error.conflict("That job isn't paused.", code: "not_paused")
  }

  if not project_row.ledger.resume(at, extra) {
    fail error.conflict("The job needs more hours than that.", code: "not_enough_hours")
  }

  access.put_project(edit state, viewer, project_row)
  proof state.resuming_is_sound(was, project, job)
}

// This is also how a lead says no to a paused job.
fn cancel(caller: SignedIn<Text>, request: Request, project: Str, job: Str) -> Response {
  database.write(request, caller, (state, tx) => {
    viewer = access.writer_for(state, tx, project)
    viewer.permit(:change_job, about: access.job(state, viewer, job).artist)
    end_job(edit state, viewer, job)
    http.json_of(200, job_views.summary(state, viewer, job))
  })
}

// Marks an open job as canceled, and frees its reservation.
fn end_job(edit state: State, viewer: Viewer, job: Str) {
  spec was = old state
  spec project = viewer.project_id()
  claim if succeeds { state.stays_sound(was) }
  claim if succeeds {
    state.charges(was, project, 0) and state.restarts_no_job(was, project)
  }

  claim if succeeds {
    state.edits_job(
      was,
      project,
      job,
      (later, earlier) => later == Job { ..earlier, is_canceled: true },
    )
  }

  var project_row = access.project(state, viewer), job_row = access.job(state, viewer, job)
  project_row.ledger.close(access.find_open(project_row.ledger, job))
  job_row.is_canceled = true
  access.put_project(edit state, viewer, project_row)
  access.put_job(edit state, viewer, job, job_row)
  proof state.canceling_is_sound(was, project, job)
}

// A mix that has `needs_hours` is a suggestion sent back, along with what that said it needs.
data NewMix { shots: List<Choice>, needs_hours: Hours? }

// A null is refused, since it would turn off the check that its sender meant to ask for.
NewMix is Json { null_is_none = false }

// Lowers some shots' quality, as was suggested or as the artist prefers.
fn apply_mix(
  caller: SignedIn<Text>,
  request: Request,
  project: Str,
  job: Str,
  new: NewMix,
) -> Response {
  database.write(request, caller, (state, tx) => {
    viewer = access.writer_for(state, tx, project)
    viewer.permit(:change_job, about: access.job(state, viewer, job).artist)
    if new.needs_hours is some(needs) { refuse_if_stale(state, viewer, job, new.shots, needs) }
    make_cheaper(edit state, viewer, job, new.shots)
    http.json_of(200, job_views.details(state, viewer, job))
  })
}

// Fails unless the job is open, and its present suggestion has just these choices and needs.
fn refuse_if_stale(state: State, viewer: Viewer, job: Str, choices: [Choice], needs: Hours) {
  ledger = access.project(state, viewer).ledger
  _ = access.find_open(ledger, job)
  offer = mix.cheaper_mix(ledger, job, access.shots(state, viewer, job))
  if not (offer is some(present) and present.shots == choices and present.needs.hours == needs) {
    fail error.conflict("That isn't the job's present suggestion.", code: "stale_mix")
  }
}

// Lowers an open job's shots, and its estimate with them.
fn make_cheaper(edit state: State, viewer: Viewer, job: Str, choices: [Choice]) {
  spec was = old state
  spec project = viewer.project_id()
  claim if succeeds { state.stays_sound(was) and state.charges(was, project, 0) }
  claim if succeeds {
    state.edits_ledger(was, project, (later, earlier) => {
      later.changes_only_hold_and_allowance(earlier, job) and later.is_cheaper(earlier, job)
    })
  }

  var project_row = access.project(state, viewer)
  at = access.find_open(project_row.ledger, job)
  shots = lower_shots(edit state, viewer, job, choices)
  spec lowered = state

  // Otherwise an empty mix would restart a paused job without a lead.
  cheaper = shot.total_estimate(shots)
  if cheaper == project_row.ledger.holds[at].estimate {
    fail error.conflict("That mix saves nothing.", code: "no_saving")
  }

  project_row.ledger.lower_estimate(at, cheaper)
  access.put_project(edit state, viewer, project_row)
  proof state.mix_is_sound(was, lowered, project, job, shots)
}

// Saves each choice, and returns all of the job's shots as they now are.
fn lower_shots(edit state: State, viewer: Viewer, job: Str, choices: [Choice]) -> List<Shot> {
  spec was = old state
  spec project = viewer.project_id()
  claim if succeeds { state.has_shots(project, job, result) }
  claim state.has_only_lowered(was, project, job)

  var shots = access.shots(state, viewer, job)
  for position, choice in choices {
    invariant state.has_shots(project, job, shots) and state.has_only_lowered(was, project, job)

    if not (1 <= choice.shot <= shots.size) {
      fail error.with_field(error.bad_request("isn't in the job"), "shots[{position}].shot")
    }

    edit chosen = shots[choice.shot - 1]
    if not chosen.lower_to(choice.quality) {
      problem = error.bad_request("must be from the shot's minimum up to its present quality")
      fail error.with_field(problem, "shots[{position}].quality")
    }

    access.put_shot(edit state, viewer, job, choice.shot, chosen)
  }

  shots
}
