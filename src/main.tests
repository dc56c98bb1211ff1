// Tests of the whole server. They find each route by themselves, including any that's added.
import server/access_test { Customer }
import server/request_search
import server/scenarios { Reply, TestClient, anonymous }
import server/two_worlds
import ./estimate { Quality }
import ./scenes {
  add_job, add_member, add_project, correct, finish, log_in, lower, mix_of, new_shot, post_job,
  resize, send_mix, sign_up, switch_to, with_server,
}
import ./shot { Method }

fn set_up_customer(name: Str) -> Customer {
  (lead, artist, spare) = (sign_up(name), sign_up("{name}-artist"), sign_up("{name}-spare"))
  project = add_project(lead, 40, name)
  _ = add_member(lead, project, "{name}-artist", "artist")
  spares_place = add_member(lead, project, "{name}-spare", "lead")
  shots = Quality.all.map(minimum => new_shot(2, 1, minimum))
  job = add_job(artist, project, shots, name)
  for at, quality in Quality.all { _ = finish(lead, job, 1, 1h, at + 1, quality) }
  for quality in Quality.all { expect correct(lead, job, 1, 2h, 1, quality).status() == 200 }
  for method in Method.all { expect switch_to(lead, job, method).status() == 200 }
  for frames in [3, 2] { expect resize(artist, job, frames).status() == 200 }
  expect finish(lead, job, frame: 3, took: 1h).status() == 200
  expect send_mix(artist, job, mix_of([(1, :standard), (2, :final)])).status() == 200
  expect artist.post("{add_job(artist, project, shots, name, :pace)}/cancel", "").status() == 200

  // Each job in a project with no hours starts out paused, and needs ten.
  unfunded = add_project(lead, 0, name)
  paused = add_job(lead, unfunded, shots, name)
  offer = lead.get(paused)
  (suggested, needs) =
    (offer.json_at("cheaper_mix.shots"), offer.json_at("cheaper_mix.needs.hours"))
  expect send_mix(lead, paused, suggested, needs).status() == 200
  expect lead.post("{paused}/resume", `{"extra_hours":10}`).status() == 200

  session = log_in(name)
  Customer {
    people: [lead, artist],
    refused: [
      (artist, "POST /projects/:project/team"),
      (artist, "POST /projects/:project/jobs/:job/resume"),
      (artist, "POST /projects/:project/jobs/:job/method"),
      (artist, "PUT /projects/:project/allowance"),
      (artist, "PUT /projects/:project/jobs/:job/shots/:shot/frames/:frame"),
      (artist, "POST /projects/:project/jobs/:job/shots/:shot/frames/:frame/correction"),
    ],
    leavers: [
      (spare, lead.new_request("DELETE", spares_place, "")),
      (session, session.new_request("POST", "/logout", "")),
    ],
  }
}

test "each route keeps projects apart" with scenarios {
  set_time_limit(5m)

  // Accounts belong to the whole firm, so a lead may add anyone to their own team by name.
  access_test.run(with_server, set_up_customer, [
    :shared_input("POST /projects/:project/team", "name"),
  ])
}

test "an outsider can't tell that a project exists" with scenarios {
  set_time_limit(120s)
  two_worlds.run(with_server, worlds => {
    (lea, bo) = (sign_up("lea"), sign_up("bo"))
    created = worlds.secretly(
      owner: lea,
      outsiders: [bo, anonymous()],
      () => lea.post("/projects", `{"name":"Tower","hours":3}`),
    )

    // It can't make up these requests by itself.
    project = "/projects/{created.text_at("id")}"
    _ = bo.delete("{project}/team/someone")
    _ = send_mix(bo, "{project}/jobs/some-job", "[]")
    _ = bo.post("{project}/jobs/some-job/resume", `{"extra_hours":0}`)
    _ = switch_to(bo, "{project}/jobs/some-job", :pace)
    _ = resize(bo, "{project}/jobs/some-job", 1)
  })
}

// What `client` is sent by each route under a project. The team would be refused in several ways.
fn replies_about(client: TestClient, project: Str, job: Str, member: Str) -> List<(Int, Text)> {
  (job_path, frames) = ("{project}/jobs/{job}", "{project}/jobs/{job}/shots/1/frames")
  var replies = List<Reply>()
  for path in [copy project, "{project}/team", "{project}/jobs", job_path, frames] {
    replies.push(client.get(path))
  }

  for frame in [1, 2, 5] {
    replies.push(finish(client, job_path, frame, took: 3h))
    replies.push(correct(client, job_path, frame, took: 3h))
  }

  for hours in [0, 100] {
    replies.push(client.put("{project}/allowance", "\{\"hours\":{hours}}"))
    replies.push(client.post("{job_path}/resume", "\{\"extra_hours\":{hours}}"))
  }

  for quality in [Quality.draft, :standard, :final] {
    replies.push(lower(client, job_path, quality))
  }

  replies.push(send_mix(client, job_path, "[]", "0"))
  for method in Method.all { replies.push(switch_to(client, job_path, method)) }
  for length in [1, 4] { replies.push(resize(client, job_path, length)) }
  replies.push(client.post("{job_path}/cancel", ""))
  replies.push(post_job(client, project, [new_shot(1, 1)]))
  replies.push(client.post("{project}/team", `{"name":"lea","role":"farm"}`))
  replies.push(client.delete("{project}/team/{member}"))
  replies.map(reply => (reply.status(), copy reply.body))
}

// `two_worlds` tries each of a scene's words in each part of a path, and runs out of memory once
// the scene has a job. So this compares a real project with one that was never made.
test "someone who has left is refused just as if the project had never existed" with scenarios {
  with_server(() => {
    (lea, art) = (sign_up("lea"), sign_up("art"))
    project = add_project(lea, 6)
    place = add_member(lea, project, "art", "artist")
    job = post_job(art, project, [new_shot(4, 1, minimum: :preview)]).text_at("id")
    expect finish(lea, "{project}/jobs/{job}", frame: 1, took: 2h).text_at("status") == "paused"
    expect lea.delete(place).status() == 204

    member = lea.get("{project}/team").text_at("team.0.id")
    unknown = replies_about(art, "/projects/{"0".repeat(32)}", job, member)
    expect unknown.all(reply => reply.0 == 404)
    expect replies_about(art, project, job, member) == unknown
  })
}

// This sends thousands of generated requests, and fails if one breaks a rule in state.stet, causes
// a panic or gets a 500.
test "no sequence of requests breaks a rule" (seed: request_search.Seed) with scenarios {
  request_search.run(with_server, seed, set_up_customer)
}
