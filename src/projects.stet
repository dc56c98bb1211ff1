// The routes for projects.
import error
import json { Json }
import server/http { Created, Reply, Request, Response, SignedIn }
import server/private_rows { Private }
import server/verbs { Verbs }
import ./access
import ./amounts { Allowance, Amount }
import ./ledger { Ledger }
import ./names { Name }
import ./paging { Wanted }
import ./state { database, Project }

pub fn add_routes(edit router: http.Router<Text>) {
  router.write("POST /projects", create)
  router.read("GET /projects", list)
  router.read("GET /projects/:project", show)
  router.write("PUT /projects/:project/allowance", set_allowance)
}

data ProjectView is Json {
  id: Text,
  name: Text,
  allowance: Amount,
  spent: Amount,
  reserved: Amount,
  free: Amount,
  overdrawn: Amount,
  running_jobs: List<Text>,
  paused_jobs: List<Text>,
}

fn view(id: Str, project: Project) -> ProjectView {
  Project { name, ledger, .. } = project
  ProjectView {
    id,
    name,
    allowance: Amount(ledger.allowance),
    spent: Amount(ledger.spent),
    reserved: Amount(ledger.reserved()),
    free: Amount(max(ledger.free(), 0)),
    overdrawn: Amount(max(-ledger.free(), 0)),
    running_jobs: ledger.holds.filter(hold => hold.is_running).map(hold => hold.job),
    paused_jobs: ledger.holds.filter(hold => not hold.is_running).map(hold => hold.job),
  }
}

data NewProject is Json { name: Name, hours: Allowance }

fn create(caller: SignedIn<Text>, request: Request, new: NewProject) -> Response {
  database.write(request, caller, (state, tx) => {
    id = tx.new_id()
    ledger = Ledger(amounts.ms_of_hours(new.hours))
    project = Project { name: new.name, creator: tx.user_id, ledger }
    state.projects.insert(id, Private(id, project))
    state.roles.insert((id, tx.user_id), :lead)
    Created(view(id, project)).respond()
  })
}

data ProjectList is Json { projects: List<ProjectView>, next: Text? }

fn list(caller: SignedIn<Text>, request: Request, wanted: Wanted) -> ProjectList {
  database.read(request, state => {
    rows = state.roles.all_with_key(it => it.member, caller.id)
    page = rows.page(wanted.from, wanted.limit, ((id, _), _) => {
      view(id, access.project(state, access.viewer_for(state, caller, id)))
    })

    ProjectList { projects: page.items, next: page.next }
  })
}

fn show(caller: SignedIn<Text>, request: Request, project: Str) -> ProjectView {
  database.read(request, state => {
    view(project, access.project(state, access.viewer_for(state, caller, project)))
  })
}

data NewAllowance is Json { hours: Allowance }

fn set_allowance(
  caller: SignedIn<Text>,
  request: Request,
  project: Str,
  new: NewAllowance,
) -> Response {
  database.write(request, caller, (state, tx) => {
    viewer = access.writer_for(state, tx, project)
    viewer.permit(:give_hours)
    var row = access.project(state, viewer)
    if not row.ledger.set_allowance(amounts.ms_of_hours(new.hours)) {
      fail error.conflict("More than that is already spent or reserved.", code: "hours_in_use")
    }

    access.put_project(edit state, viewer, row)
    http.json_of(200, view(project, row))
  })
}
