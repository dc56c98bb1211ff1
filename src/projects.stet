// The routes for projects.
import json { Json }
import server/http { Created, Reply, Request, Response, SignedIn }
import server/private_rows { Private }
import server/verbs { Verbs }
import ./access
import ./amounts { Allowance, Amount }
import ./paging { Wanted }
import ./state { database, Name, Project }

pub fn add_routes(edit router: http.Router<Text>) {
  router.write("POST /projects", create)
  router.read("GET /projects", list)
  router.read("GET /projects/:project", show)
}

data ProjectView is Json { id: Text, name: Text, allowance: Amount }

fn view(id: Str, project: Project) -> ProjectView {
  ProjectView { id, name: project.name, allowance: Amount(project.allowance) }
}

data NewProject is Json { name: Name, hours: Allowance }

fn create(caller: SignedIn<Text>, request: Request, new: NewProject) -> Response {
  database.write(request, caller, (state, tx) => {
    id = tx.new_id()
    allowance = amounts.ms_of_hours(new.hours)
    project = Project { name: new.name, creator: tx.user_id, allowance }
    state.projects.insert(id, Private(id, project))
    state.roles.insert((id, tx.user_id), :lead)
    Created(view(id, project)).respond()
  })
}

data ProjectList is Json { projects: List<ProjectView>, next: Text? }

fn list(caller: SignedIn<Text>, request: Request, wanted: Wanted) -> ProjectList {
  database.read(request, state => {
    rows = state.roles.all_with_key(it => it.member, caller.id)
    page = rows.page(wanted.from, wanted.limit, ((id, _), _) => {
      view(id, access.project(state, access.viewer_for(state, caller, id)))
    })

    ProjectList { projects: page.items, next: page.next }
  })
}

fn show(caller: SignedIn<Text>, request: Request, project: Str) -> ProjectView {
  database.read(request, state => {
    view(project, access.project(state, access.viewer_for(state, caller, project)))
  })
}
