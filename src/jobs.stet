// The routes that submit and show jobs.
import error
import json { Json }
import server/http { Created, Reply, Request, Response, SignedIn }
import server/private_rows { Private }
import server/verbs { Verbs }
import ./access
import ./job_views { Details, Summary }
import ./paging { Wanted }
import ./shot
import ./shot_list { ShotList }
import ./state { database, Job }

// Every change to a project rewrites its ledger, which has a line for each open job.
const max_open_jobs = 200

pub fn add_routes(edit router: http.Router<Text>) {
  router.with(http.Options { max_body: 4 << 20 }, group => {
    group.write("POST /projects/:project/jobs", submit)
  })

  router.read("GET /projects/:project/jobs", list)
  router.read("GET /projects/:project/jobs/:job", show)
}

fn submit(caller: SignedIn<Text>, request: Request, project: Str, new: ShotList) -> Response {
  // A long shot list takes a while to estimate, so that's done before other writers have to wait.
  shots = request.compute(() => new.to_shots())
  database.write(request, caller, (state, tx) => {
    viewer = access.writer_for(state, tx, project)
    viewer.permit(:submit_job)
    var row = access.project(state, viewer)
    if row.ledger.holds.size >= max_open_jobs {
      fail error.conflict("A project can have 200 open jobs.", code: "too_many_jobs")
    }

    id = tx.new_id()
    job = Job { name: new.name, artist: tx.user_id, frames: shots.sum(each => each.plan.frames) }
    state.jobs.insert((project, id), Private(project, job))
    for at, each in shots {
      state.shots.insert((project, id, at + 1), Private(project, each))
    }

    row.ledger.submit(id, shot.total_estimate(shots))
    state.projects.put(project, Private(project, row))
    Created(job_views.details(state, viewer, id)).respond()
  })
}

data JobList is Json { jobs: List<Summary>, next: Text? }

// The newest come first.
fn list(caller: SignedIn<Text>, request: Request, project: Str, wanted: Wanted) -> JobList {
  database.read(request, state => {
    viewer = access.viewer_for(state, caller, project)
    rows = state.jobs.all().under(project).reversed()
    page =
      rows.page(wanted.from, wanted.limit, ((_, id), _) => job_views.summary(state, viewer, id))
    JobList { jobs: page.items, next: page.next }
  })
}

fn show(caller: SignedIn<Text>, request: Request, project: Str, job: Str) -> Details {
  database.read(
    request,
    state => job_views.details(state, access.viewer_for(state, caller, project), job),
  )
}
