// A lead puts a wrong report right. In each test, the project has 20 hours, and two
// jobs that run with 10 each.
import tasks
import server/scenarios
import ./scenes {
  Team, correct, finish, hours, refusal_in, sign_up, standing, team_with, with_server,
}

fn with_two_jobs(scene: fn(Team, Str, Str)) {
  with_server(() => {
    team = team_with(20)
    (job, other) = team.add_two_jobs()
    scene(team, job, other)
  })
}

test "a correction undoes an overdraft, and restarts no job" with scenarios {
  with_two_jobs((team, job, other) => {
    _ = finish(team.farm, job, frame: 1, took: 720h)
    for path in [job, other] { expect team.lead.get(path).text_at("status") == "paused" }
    expect team.balance() == "spent 720.00, reserved 0.00, free 0.00, overdrawn 700.00"

    expect correct(team.lead, job, frame: 1, took: 1h).status() == 200
    expect team.balance() == "spent 1.00, reserved 0.00, free 19.00, overdrawn 0.00"
    for path in [job, other] {
      paused = team.lead.get(path)
      expect paused.text_at("status") == "paused" and hours(paused, "needs") == "0.00"
    }

    expect hours(team.lead.post("{job}/resume", `{"extra_hours":0}`), "reserved") == "8.75"
    expect hours(team.lead.post("{other}/resume", `{"extra_hours":0}`), "reserved") == "10.00"
  })
}

test "a corrected time guides the neighbors, and later reports are compared with it"
    with scenarios {
  with_two_jobs((team, job, _) => {
    expect finish(team.farm, job, frame: 1, took: 1ms).status() == 200
    reply = correct(team.lead, job, frame: 1, took: 1h)
    expect standing(reply) == "running: spent 1.00, estimate 7.00, reserved 8.75"
    expect reply.int_at("frames_done") == 1
    expect team.lead.get("{job}/shots/1/frames").json_at("frames.0")
      == `{"frame":1,"source":"real","seconds":3600.000,"quality":"final"}`

    before = team.snapshot(job)
    repeat = correct(team.lead, job, frame: 1, took: 1h)
    expect repeat.status() == 200 and repeat.body == reply.body

    // Even from a lead, a report is no correction.
    for client in [team.farm, team.lead] {
      expect refusal_in(finish(client, job, frame: 1, took: 1ms)) == "409 already_finished"
      expect finish(client, job, frame: 1, took: 1h).status() == 200
    }

    expect team.snapshot(job) == before
  })
}

test "a rise pauses its own job, and takes another's hours only when its own are gone"
    with scenarios {
  with_two_jobs((team, job, other) => {
    _ = finish(team.farm, job, frame: 1, took: 1h)
    reply = correct(team.lead, job, frame: 1, took: 2h)
    expect standing(reply) == "paused: spent 2.00, estimate 14.00, reserved 7.75"
    expect hours(reply, "needs") == "9.50"
    expect standing(team.lead.get(other)) == "running: spent 0.00, estimate 8.00, reserved 10.00"

    expect standing(correct(team.lead, job, frame: 1, took: 11h))
      == "paused: spent 11.00, estimate 77.00, reserved 0.00"
    expect standing(team.lead.get(other)) == "running: spent 0.00, estimate 8.00, reserved 9.00"
  })
}

test "a fall goes back to the project, and not to its paused job" with scenarios {
  with_two_jobs((team, job, _) => {
    expect standing(finish(team.farm, job, frame: 1, took: 4h))
      == "paused: spent 4.00, estimate 28.00, reserved 6.00"
    expect standing(correct(team.lead, job, frame: 1, took: 1h))
      == "paused: spent 1.00, estimate 7.00, reserved 6.00"
    expect team.balance() == "spent 1.00, reserved 16.00, free 3.00, overdrawn 0.00"

    // Nor does the job keep more than its cautious amount.
    expect standing(correct(team.lead, job, frame: 1, took: 24m))
      == "paused: spent 0.40, estimate 2.80, reserved 3.50"
  })
}

test "correcting just a frame's quality revises the estimate, and not the shot's quality"
    with scenarios {
  with_two_jobs((team, job, _) => {
    _ = finish(team.farm, job, frame: 1, took: 1h)
    reply = correct(team.lead, job, frame: 1, took: 1h, quality: :standard)
    expect standing(reply) == "paused: spent 1.00, estimate 14.00, reserved 8.75"
    expect hours(reply, "needs") == "8.50" and reply.json_at("qualities") == `["final"]`
  })
}

test "a correction to what's saved doesn't even win back a margin" with scenarios {
  with_two_jobs((team, job, other) => {
    _ = finish(team.farm, job, frame: 1, took: 1h)
    _ = finish(team.farm, other, frame: 1, took: 12h)
    expect team.lead.put("{team.project}/allowance", `{"hours":30}`).status() == 200
    expect standing(correct(team.lead, job, frame: 1, took: 1h))
      == "running: spent 1.00, estimate 7.00, reserved 7.00"
  })
}

test "a done or canceled job can be corrected, and stays as it is" with scenarios {
  with_two_jobs((team, job, other) => {
    for frame in 1..=8 { _ = finish(team.farm, job, frame, took: 1h) }
    expect standing(correct(team.lead, job, frame: 8, took: 30m))
      == "done: spent 7.50, estimate 0.00, reserved 0.00"

    _ = finish(team.farm, other, frame: 1, took: 1h)
    expect team.artist.post("{other}/cancel", "").status() == 200
    expect standing(correct(team.lead, other, frame: 1, took: 30m))
      == "canceled: spent 0.50, estimate 0.00, reserved 0.00"
    expect team.balance() == "spent 8.00, reserved 0.00, free 12.00, overdrawn 0.00"
  })
}

test "a rise in a done job takes the free hours, then a margin, and then pauses a job"
    with scenarios {
  with_two_jobs((team, job, other) => {
    for frame in 1..=8 { _ = finish(team.farm, job, frame, took: 1h) }
    for (time, status, kept) in [(3h, "running", 10), (5h, "running", 8), (6h, "paused", 7)] {
      expect correct(team.lead, job, frame: 1, took: time).text_at("status") == "done"
      expect standing(team.lead.get(other))
        == "{status}: spent 0.00, estimate 8.00, reserved {kept}.00"
    }
  })
}

test "a correction needs a lead, a finished frame and a time within the limits" with scenarios {
  with_two_jobs((team, job, _) => {
    _ = finish(team.farm, job, frame: 1, took: 1h)
    before = team.snapshot(job)
    for client in [team.farm, team.artist] {
      for time in [1h, 2h] {
        expect correct(client, job, frame: 1, took: time).status() == 403
      }
    }

    expect correct(sign_up("bo"), job, frame: 1, took: 2h).status() == 404

    expect refusal_in(correct(team.lead, job, frame: 2, took: 2h)) == "409 not_finished"
    for frame in [0, 9] {
      expect correct(team.lead, job, frame, took: 2h).status() == 404
    }

    expect correct(team.lead, job, frame: 1, took: 2h, shot: 2).status() == 404
    for time in [720h + 1s, 0s] {
      expect correct(team.lead, job, frame: 1, took: time).status() == 400
    }

    expect team.snapshot(job) == before
  })
}

test "a correction that's retried under its key doesn't undo a newer one" with scenarios {
  with_two_jobs((team, job, _) => {
    _ = finish(team.farm, job, frame: 1, took: 1h)
    retrying = team.lead.with_header("idempotency-key", "first correction")
    first = correct(retrying, job, frame: 1, took: 2h)
    expect hours(correct(team.lead, job, frame: 1, took: 3h), "spent") == "3.00"
    expect correct(retrying, job, frame: 1, took: 2h).body == first.body
    expect hours(team.lead.get(job), "spent") == "3.00"
  })
}

test "corrections and reports that race leave each frame charged once, at its saved time"
    with scenarios {
  with_two_jobs((team, job, _) => {
    _ = finish(team.farm, job, frame: 1, took: 1h)
    statuses = simulate(only: [], () => tasks.map_index(4, at => match at {
      0 => correct(team.lead, job, frame: 1, took: 2h).status()
      1 => correct(team.lead, job, frame: 1, took: 3h).status()
      2 => finish(team.farm, job, frame: 2, took: 1h).status()
      else => correct(team.lead, job, frame: 2, took: 5h).status()
    }))

    expect statuses == [200, 200, 200, 200] or statuses == [200, 200, 200, 409]
    second = if statuses[3] == 200 { 5 } else { 1 }
    saved = team.lead.get("{job}/shots/1/frames").json_at("frames.0.seconds")
    spent = hours(team.lead.get(team.project), "spent")
    expect [2, 3].any(first => saved == "{first * 3600}.000" and spent == "{first + second}.00")
  })
}

test "whatever fails, an acknowledged correction is kept and a retry isn't charged twice"
    with scenarios {
  set_time_limit(120s)
  with_two_jobs((team, job, _) => {
    _ = finish(team.farm, job, frame: 1, took: 1h)
    before = team.snapshot(job)
    reply = simulate(() => correct(team.lead, job, frame: 1, took: 11h))
    left = team.snapshot(job)

    expect correct(team.lead, job, frame: 1, took: 11h).status() == 200
    expect team.balance() == "spent 11.00, reserved 9.00, free 0.00, overdrawn 0.00"
    expect left == team.snapshot(job) or (left == before and reply.end is not :status(200))
  })
}
