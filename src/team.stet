// The routes for a project's team.
import error
import json { Json }
import server/http { Request, Response, SignedIn }
import server/verbs { Verbs }
import ./access
import ./names { Name }
import ./state { database, Role }

pub fn add_routes(edit router: http.Router<Text>) {
  router.read("GET /projects/:project/team", list)
  router.write("POST /projects/:project/team", set_role)
  router.write("DELETE /projects/:project/team/:member", remove)
}

// `name` is none if the account has been removed.
data MemberView is Json { id: Text, name: Text?, role: Role }
data TeamView is Json { team: List<MemberView> }

fn list(caller: SignedIn<Text>, request: Request, project: Str) -> TeamView {
  accounts = database.members()
  database.read(request, state => {
    viewer = access.viewer_for(state, caller, project)
    rows = state.roles.all().under(viewer.project_id()).to_list()
    team = rows.map((((_, id), role)) => MemberView { id, name: accounts.get(id)?.name, role })
    TeamView { team }
  })
}

data NewRole is Json { name: Name, role: Role }

// Adds someone to the team, or changes their role.
fn set_role(caller: SignedIn<Text>, request: Request, project: Str, new: NewRole) -> Response {
  database.write(request, caller, (state, tx) => {
    access.writer_for(state, tx, project).permit(:manage_team)

    // No name is verified here, and no mail is sent, so an email address is a name like any other.
    member = error.check_field("name", tx.members.any_by_name(new.name), "has no account")
    state.roles.put((project, member.id), new.role)
    http.json_of(200, MemberView { id: member.id, name: member.name, role: new.role })
  })
}

fn remove(caller: SignedIn<Text>, request: Request, project: Str, member: Str) -> Response {
  database.write(request, caller, (state, tx) => {
    access.writer_for(state, tx, project).permit(:leave_team, about: member)
    _ = error.found(state.roles.get((project, member)))
    state.roles.remove((project, member))
    tx.withhold_stored_responses(member)
    http.empty(204)
  })
}
