import server/scenarios { anonymous }
import ./scenes {
  Team, add_job, add_project, finish, hours, new_shot, refusal_in, sign_up, team_with, with_server,
}

test "a project starts with the hours that it's given" with scenarios {
  with_server(() => {
    lea = sign_up("lea")
    project = lea.post("/projects", `{"name":"Tower","hours":1.5}`)
    expect project.status() == 201
    expect project.json_at("allowance") == `{"hours":1.50,"seconds":5400.000}`
    expect project.json_at("free") == project.json_at("allowance")
    expect lea.post("/projects", `{"name":"Tower","hours":-1}`).status() == 400
    expect anonymous().post("/projects", `{"name":"Tower","hours":1}`).status() == 401
  })
}

test "a lead can change the allowance, but can't cut hours that are in use" with scenarios {
  with_server(() => {
    Team { lead, artist, farm, project } = team_with(100)
    job = add_job(artist, project, [new_shot(4, 1)])
    expect artist.put("{project}/allowance", `{"hours":200}`).status() == 403
    expect refusal_in(lead.put("{project}/allowance", `{"hours":4.99}`)) == "409 hours_in_use"
    expect hours(lead.put("{project}/allowance", `{"hours":5}`), "free") == "0.00"

    // It can always be raised, and that doesn't restart a paused job.
    _ = finish(farm, job, frame: 1, took: 8h)
    expect hours(lead.put("{project}/allowance", `{"hours":6}`), "overdrawn") == "2.00"
    expect lead.put("{project}/allowance", `{"hours":100}`).int_at("paused_jobs.size") == 1
  })
}

test "projects are listed oldest first, a page at a time" with scenarios {
  with_server(() => {
    lea = sign_up("lea")
    for name in ["A", "B", "C"] { _ = add_project(lea, 60, name) }
    first = lea.get("/projects?limit=2")
    expect first.int_at("projects.size") == 2
    expect (first.text_at("projects.0.name"), first.text_at("projects.1.name")) == ("A", "B")

    last = lea.get("/projects?limit=2&from={first.text_at("next")}")
    expect last.int_at("projects.size") == 1 and last.text_at("projects.0.name") == "C"
    expect not last.contains("next")

    for (limit, status) in [(200, 200), (0, 400), (201, 400)] {
      expect lea.get("/projects?limit={limit}").status() == status
    }
  })
}
