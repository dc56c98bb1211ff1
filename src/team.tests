import json
import server/scenarios { anonymous, as_user }
import ./scenes { add_member, add_project, new_shot, post_job, refusal_in, sign_up, with_server }

test "a project is seen by its team, for as long as they're on it" with scenarios {
  with_server(() => {
    (lea, art) = (sign_up("lea"), sign_up("art"))
    project = add_project(lea, 10)
    expect art.get(project).status() == 404
    expect art.get("/projects").int_at("projects.size") == 0

    place = add_member(lea, project, "art", "artist")
    expect art.get(project).text_at("name") == "Tower"
    expect art.get("/projects").int_at("projects.size") == 1
    expect art.get("{project}/team").int_at("team.size") == 2

    expect art.delete(place).status() == 204
    expect art.get(project).status() == 404
  })
}

test "only a lead changes the team, and the last lead has to stay" with scenarios {
  with_server(() => {
    (lea, art) = (sign_up("lea"), sign_up("art"))
    project = add_project(lea, 10)
    leas_place = add_member(lea, project, "lea", "lead")
    _ = add_member(lea, project, "art", "artist")
    expect art.post("{project}/team", `{"name":"art","role":"lead"}`).status() == 403
    expect art.delete(leas_place).status() == 403
    expect lea.post("{project}/team", `{"name":"nobody","role":"lead"}`).status() == 400
    expect lea.post("{project}/team", `{"name":"lea","role":"artist"}`).status() == 409
    expect lea.delete(leas_place).status() == 409

    _ = add_member(lea, project, "art", "lead")
    expect art.delete(leas_place).status() == 204
  })
}

test "whoever can sign up can be added to a team by that name" with scenarios {
  name = each("Ann Lee", "Zoë", "ann@firm.example", "Farm@Studio", "x".repeat(64))
  with_server(() => {
    lea = sign_up("lea")
    project = add_project(lea, 10)
    login = json.object().put("name", name).put("password", "a long password").finish()
    joined = anonymous().post("/join", login)
    expect add_member(lea, project, name, "artist") == "{project}/team/{joined.text_at("id")}"
    expect as_user("ann").with_login(joined).get(project).status() == 200
  })
}

// The store sends a first reply again without running the route, so no proof covers this.
test "someone who has left isn't sent a project's replies again" with scenarios {
  with_server(() => {
    (lea, art) = (sign_up("lea"), sign_up("art"))
    project = add_project(lea, 10)
    place = add_member(lea, project, "art", "artist")
    retrying = art.with_header("idempotency-key", "tour")
    first = post_job(retrying, project, [new_shot(4, 1)])
    expect first.status() == 201
      and post_job(retrying, project, [new_shot(4, 1)]).body == first.body

    expect lea.delete(place).status() == 204
    expect refusal_in(post_job(retrying, project, [new_shot(4, 1)])) == "409 already_done"
    expect lea.get("{project}/jobs").int_at("jobs.size") == 1
  })
}
