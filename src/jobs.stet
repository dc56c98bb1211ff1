// The routes that submit and show jobs.
import error
import json { Json }
import server/http { Created, Reply, Request, Response, SignedIn }
import server/private_rows { Private }
import server/verbs { Verbs }
import ./access { Viewer }
import ./job_views { Details, Summary }
import ./names { Name }
import ./paging { Wanted }
import ./shot { Shot }
import ./shot_list { ShotList, Unstarted }
import ./state { adds_shots, database, Job, ShotTable, State }

// Every change to a project rewrites its ledger, which has a hold for each open job.
const max_open_jobs = 200

pub fn add_routes(edit router: http.Router<Text>) {
  router.with(http.Options { max_body: 4 << 20 }, group => {
    group.write("POST /projects/:project/jobs", submit)
  })

  router.read("GET /projects/:project/jobs", list)
  router.read("GET /projects/:project/jobs/:job", show)
}

fn submit(caller: SignedIn<Text>, request: Request, project: Str, new: ShotList) -> Response {
  // A long shot list takes a while to estimate, so that's done before other writers have to wait.
  unstarted = request.compute(() => new.to_shots())
  database.write(request, caller, (state, tx) => {
    viewer = access.writer_for(state, tx, project)
    viewer.permit(:submit_job)
    job = tx.new_id()
    save_job(edit state, viewer, job, new.name, tx.user_id, unstarted)
    Created(job_views.details(state, viewer, job)).respond()
  })
}

// Saves a job and its shots, and gives it a hold in the project's ledger.
fn save_job(edit state: State, viewer: Viewer, job: Str, name: Name, artist: Str, new: Unstarted) {
  spec was = old state
  spec project = viewer.project_id()
  claim if succeeds { state.stays_sound(was) }
  claim if succeeds {
    state.charges(was, project, 0) and state.restarts_no_job(was, project)
  }

  var project_row = access.project(state, viewer)
  if project_row.ledger.holds.size >= max_open_jobs {
    fail error.conflict("A project can have {max_open_jobs} open jobs.", code: "too_many_jobs")
  }

  job_row = Job {
    name,
    artist,
    frames: new.shots.sum(each => each.plan.frames),
    method: new.method,
  }

  state.jobs.insert((viewer.project_id(), job), Private(viewer.project_id(), job_row))
  insert_shots(edit state.shots, viewer.project_id(), job, new.shots)
  project_row.ledger.submit(job, shot.total_estimate(new.shots))
  access.put_project(edit state, viewer, project_row)
  proof state.submitting_is_sound(was, project, job, new.shots)
}

fn insert_shots(edit rows: ShotTable, project: Str, job: Str, shots: [Shot]) {
  claim adds_shots(old rows, rows, project, job, shots)

  for at, each in shots {
    invariant adds_shots(old rows, rows, project, job, shots[..at])

    rows.insert((project, job, at + 1), Private(project, each))
  }
}

data JobList is Json { jobs: List<Summary>, next: Text? }

// The newest come first.
fn list(caller: SignedIn<Text>, request: Request, project: Str, wanted: Wanted) -> JobList {
  database.read(request, state => {
    viewer = access.viewer_for(state, caller, project)
    rows = state.jobs.all().under(project).reversed()
    page =
      rows.page(wanted.from, wanted.limit, ((_, id), _) => job_views.summary(state, viewer, id))
    JobList { jobs: page.items, next: page.next }
  })
}

fn show(caller: SignedIn<Text>, request: Request, project: Str, job: Str) -> Details {
  database.read(
    request,
    state => job_views.details(state, access.viewer_for(state, caller, project), job),
  )
}
