// What the scenes share. They run the real server on a simulated network, disk and clock.
import json
import server/scenarios { TestClient, anonymous, as_user }
import ./main

pub fn with_server(scene: fn()) { scenarios.run(main.main, scene) }

pub fn sign_up(name: Str) -> TestClient {
  as_user(name).with_login(anonymous().post("/join", "name={name}&password={name}+password", :form))
}

// Returns the new project's path.
pub fn add_project(lead: TestClient, hours: Int, name: Str = "Tower") -> Text {
  body = json.object().put("name", name).put("hours", hours).finish()
  "/projects/{lead.post("/projects", body).text_at("id")}"
}

pub fn log_in(name: Str) -> TestClient {
  as_user(name)
    .with_login(anonymous().post("/login", "name={name}&password={name}+password", :form))
}

// Returns the path of their place on the team.
pub fn add_member(lead: TestClient, project: Str, name: Str, role: Str) -> Text {
  body = json.object().put("name", name).put("role", role).finish()
  "{project}/team/{lead.post("{project}/team", body).text_at("id")}"
}
