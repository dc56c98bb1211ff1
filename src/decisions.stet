// The routes by which people decide what becomes of a job.
import error
import json { Json }
import server/http { Request, Response, SignedIn }
import server/private_rows { Private }
import server/verbs { Verbs }
import ./access
import ./amounts { Allowance }
import ./job_views
import ./ledger { Ledger }
import ./state { database }

pub fn add_routes(edit router: http.Router<Text>) {
  router.write("POST /projects/:project/jobs/:job/resume", resume)
  router.write("POST /projects/:project/jobs/:job/cancel", cancel)
}

fn find_open(ledger: Ledger, job: Str) -> Size {
  ledger.find(job) else fail error.conflict("That job has ended.", code: "job_ended")
}

data Grant is Json { extra_hours: Allowance }

// A lead lets a paused job go on, and adds to the project's allowance for it.
fn resume(
  caller: SignedIn<Text>,
  request: Request,
  project: Str,
  job: Str,
  grant: Grant,
) -> Response {
  database.write(request, caller, (state, tx) => {
    viewer = access.writer_for(state, tx, project)
    _ = access.job(state, viewer, job)
    viewer.permit(:give_hours)
    var row = access.project(state, viewer)
    at = find_open(row.ledger, job)
    if row.ledger.holds[at].is_running {
      fail error.conflict("That job isn't paused.", code: "not_paused")
    }

    if not row.ledger.resume(at, amounts.ms_of_hours(grant.extra_hours)) {
      fail error.conflict("The job needs more hours than that.", code: "not_enough_hours")
    }

    state.projects.put(project, Private(project, row))
    http.json_of(200, job_views.summary(state, viewer, job))
  })
}

// This is also how a lead says no to a paused job.
fn cancel(caller: SignedIn<Text>, request: Request, project: Str, job: Str) -> Response {
  database.write(request, caller, (state, tx) => {
    viewer = access.writer_for(state, tx, project)
    var canceled = access.job(state, viewer, job)
    viewer.permit(:change_job, about: canceled.artist)
    var row = access.project(state, viewer)
    row.ledger.close(find_open(row.ledger, job))
    canceled.is_canceled = true
    state.projects.put(project, Private(project, row))
    state.jobs.put((project, job), Private(project, canceled))
    http.json_of(200, job_views.summary(state, viewer, job))
  })
}
