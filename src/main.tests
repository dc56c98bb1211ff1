// Tests of the whole server. They find each route by themselves, including any that's added.
import server/access_test { Customer }
import server/request_search
import server/scenarios
import ./estimate { Quality }
import ./scenes { add_member, add_project, add_job, finish, log_in, new_shot, sign_up, with_server }

fn set_up_customer(name: Str) -> Customer {
  (lead, artist, spare) = (sign_up(name), sign_up("{name}-artist"), sign_up("{name}-spare"))
  project = add_project(lead, 40, name)
  _ = add_member(lead, project, "{name}-artist", "artist")
  spares_place = add_member(lead, project, "{name}-spare", "lead")
  shots = Quality.all.map(minimum => new_shot(2, 1, minimum))
  job = add_job(artist, project, shots, name)
  for at, quality in Quality.all { _ = finish(artist, job, 1, 1, at + 1, quality) }
  cheaper = `{"shots":[{"shot":1,"quality":"standard"},{"shot":2,"quality":"final"}]}`
  expect artist.post("{job}/mix", cheaper).status() == 200
  expect artist.post("{add_job(artist, project, shots, name)}/cancel", "").status() == 200

  // Each job in a project with no hours starts out paused, and needs ten.
  unfunded = add_project(lead, 0, name)
  paused = add_job(lead, unfunded, shots, name)
  expect lead.post("{paused}/resume", `{"extra_hours":10}`).status() == 200

  session = log_in(name)
  Customer {
    people: [lead, artist],
    refused: [
      (artist, "POST /projects/:project/team"),
      (artist, "POST /projects/:project/jobs/:job/resume"),
      (artist, "PUT /projects/:project/allowance"),
    ],
    leavers: [
      (spare, lead.new_request("DELETE", spares_place, "")),
      (session, session.new_request("POST", "/logout", "")),
    ],
  }
}

test "each route keeps projects apart" with scenarios {
  set_time_limit(5m)

  // Accounts belong to the whole firm, so a lead may add anyone to their own team by name.
  access_test.run(with_server, set_up_customer, [
    :shared_input("POST /projects/:project/team", "name"),
  ])
}

// This sends thousands of generated requests, and fails if one breaks a rule in state.stet, causes
// a panic or gets a 500.
test "no sequence of requests breaks a rule" (seed: request_search.Seed) with scenarios {
  request_search.run(with_server, seed, set_up_customer)
}
