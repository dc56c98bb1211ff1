// The routes for projects.
import json { Json }
import server/http { Created, Reply, Request, Response, SignedIn }
import server/private_rows { Private }
import server/verbs { Verbs }
import ./amounts { Allowance, Amount }
import ./state { database, Name, Project }

pub fn add_routes(edit router: http.Router<Text>) { router.write("POST /projects", create) }

data ProjectView is Json { id: Text, name: Text, allowance: Amount }

data NewProject is Json { name: Name, hours: Allowance }

fn create(caller: SignedIn<Text>, request: Request, new: NewProject) -> Response {
  database.write(request, caller, (state, tx) => {
    id = tx.new_id()
    project = Project { name: new.name, allowance: amounts.ms_of_hours(new.hours) }
    state.projects.insert(id, Private(id, project))
    Created(ProjectView { id, name: project.name, allowance: Amount(project.allowance) }).respond()
  })
}
