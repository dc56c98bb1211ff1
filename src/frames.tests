import tasks
import server/scenarios
import ./scenes {
  Team, add_job, add_member, finish, hours, lower, new_shot, sign_up, standing, team_with,
  usual_shot, with_server,
}

test "a real time replaces the frame's estimate and its test, and revises the rest" with scenarios {
  with_server(() => {
    Team { artist, farm, project, .. } = team_with(100)
    job = add_job(artist, project, [new_shot(4, 1), new_shot(2, 1)])

    // The first shot's frames are now 1, 2, a real 3, and 3.
    reply = finish(farm, job, frame: 3, took: 3h)
    expect (hours(reply, "spent"), hours(reply, "estimate")) == ("3.00", "8.00")
    expect (hours(reply, "total"), hours(reply, "reserved")) == ("11.00", "10.00")

    // Now they're a real 5, 4, a real 3, and 3.
    reply2 = finish(farm, job, frame: 1, took: 5h)
    expect (hours(reply2, "spent"), hours(reply2, "estimate")) == ("8.00", "9.00")
    expect artist.get(job).int_at("shots.0.frames_done") == 2
    expect hours(artist.get(project), "free") == "80.75"
  })
}

test "a finished job has cost its real times, and reserves nothing" with scenarios {
  with_server(() => {
    Team { artist, farm, project, .. } = team_with(10)
    job = add_job(artist, project, [new_shot(2, 1)])
    expect finish(farm, job, frame: 2, took: 3h).text_at("status") == "running"
    last = finish(farm, job, frame: 1, took: 4h)
    expect last.text_at("status") == "done" and hours(last, "total") == "7.00"
    expect hours(artist.get(project), "free") == "3.00"
    expect finish(farm, job, frame: 1, took: 4h).body == last.body
  })
}

test "slow frames pause their job, and the other job keeps its hours" with scenarios {
  with_server(() => {
    Team { artist, farm, project, .. } = team_with(20)
    slow = add_job(artist, project, [new_shot(8, 1)])
    other = add_job(artist, project, [new_shot(4, 1)])
    reply = finish(farm, slow, frame: 1, took: 2h)
    expect reply.text_at("status") == "paused" and hours(reply, "needs") == "4.50"

    // A frame that was already rendering is still charged.
    late = finish(farm, slow, frame: 2, took: 1h)
    expect late.text_at("status") == "paused" and hours(late, "spent") == "3.00"
    expect artist.get(other).text_at("status") == "running"
    expect hours(artist.get(other), "reserved") == "5.00"
  })
}

test "a report that's retried under its key says that the job has since been paused"
    with scenarios {
  with_server(() => {
    Team { artist, farm, project, .. } = team_with(10)
    job = add_job(artist, project, [new_shot(8, 1)])
    retrying = farm.with_header("idempotency-key", "first frame")
    expect finish(retrying, job, frame: 1, took: 1h).text_at("status") == "running"
    expect finish(farm, job, frame: 2, took: 3h).text_at("status") == "paused"

    repeat = finish(retrying, job, frame: 1, took: 1h)
    expect repeat.text_at("status") == "paused" and hours(repeat, "spent") == "4.00"
  })
}

test "a report's reply tells the farm of a new mix, even if it's a repeat" with scenarios {
  with_server(() => {
    Team { artist, farm, project, .. } = team_with(20)
    job = add_job(artist, project, List.filled(2, usual_shot(8)))
    expect standing(artist.get(job)) == "running: spent 0.00, estimate 16.00, reserved 20.00"
    expect finish(farm, job, frame: 1, took: 1h).json_at("qualities") == `["final","final"]`

    expect lower(artist, job, :standard, shot: 2).status() == 200
    for frame in [1, 2] {
      expect finish(farm, job, frame, took: 1h).json_at("qualities") == `["final","standard"]`
    }
  })
}

test "a frame is charged once, however many report it at once" with scenarios {
  with_server(() => {
    Team { artist, farm, project, .. } = team_with(20)
    job = add_job(artist, project, [new_shot(4, 1)])
    times = [1h, 1h, 2h]
    replies =
      simulate(only: [], () => tasks.map(times, time => finish(farm, job, 1, time).status()))
    spent = hours(artist.get(project), "spent")
    expect (replies == [200, 200, 409] and spent == "1.00")
      or (replies == [409, 409, 200] and spent == "2.00")
  })
}

test "a frame is reported by the farm or a lead, and has to exist" with scenarios {
  with_server(() => {
    Team { lead, artist, farm, project } = team_with(20)
    colleague = sign_up("cal")
    _ = add_member(lead, project, "cal", "artist")
    job = add_job(artist, project, [new_shot(4, 1)])
    for client in [artist, colleague] { expect finish(client, job, 1, 1h).status() == 403 }
    for at, client in [lead, farm] { expect finish(client, job, at + 1, 1h).status() == 200 }
    for frame in [0, 5] { expect finish(farm, job, frame, 1h).status() == 404 }
    expect finish(farm, job, 4, 1h, shot: 2).status() == 404
    expect finish(farm, job, frame: 4, took: 0s).status() == 400
  })
}

test "an artist can't shut out the farm's true time" with scenarios {
  with_server(() => {
    team = team_with(20)
    (job, _) = team.add_two_jobs()
    before = team.snapshot(job)
    expect finish(team.artist, job, frame: 1, took: 1ms).status() == 403
    expect team.snapshot(job) == before

    reply = finish(team.farm, job, frame: 1, took: 1h)
    expect reply.status() == 200
    expect standing(reply) == "running: spent 1.00, estimate 7.00, reserved 8.75"

    // Nor may they repeat the farm's report, or send one for a job that they've canceled.
    expect finish(team.artist, job, frame: 1, took: 1h).status() == 403
    expect team.artist.post("{job}/cancel", "").status() == 200
    expect finish(team.artist, job, frame: 2, took: 1h).status() == 403
  })
}

test "each frame is listed with either its real time or its estimate" with scenarios {
  with_server(() => {
    Team { artist, farm, project, .. } = team_with(100)
    job = add_job(artist, project, [new_shot(3, 1)])
    _ = finish(farm, job, frame: 3, took: 1h, quality: :standard)
    listed = artist.get("{job}/shots/1/frames")
    expect listed.int_at("frames.size") == 3
    expect listed.json_at("frames.0")
      == `{"frame":1,"source":"test_frame","seconds":3600.000,"quality":"final"}`
    expect listed.json_at("frames.1")
      == `{"frame":2,"source":"neighbors","seconds":5400.000,"quality":"final"}`
    expect listed.json_at("frames.2")
      == `{"frame":3,"source":"real","seconds":3600.000,"quality":"standard"}`
    expect hours(artist.get(job), "total") == "3.50"
  })
}

// This runs many times, each with another fault: a crash, a power loss, a full disk or a lost
// reply.
test "whatever fails, an acknowledged frame is kept and a retry isn't charged twice"
    with scenarios {
  set_time_limit(120s)
  with_server(() => {
    Team { artist, farm, project, .. } = team_with(100)
    job = add_job(artist, project, [new_shot(4, 1)])
    replies = simulate(() => tasks.map_index(3, at => finish(farm, job, at + 1, 2h)))

    saved = artist.get("{job}/shots/1/frames")
    for at, reply in replies {
      if reply.end is :status(200) { expect saved.text_at("frames.{at}.source") == "real" }
    }

    for frame in 1..=3 { expect finish(farm, job, frame, 2h).status() == 200 }
    expect hours(artist.get(job), "total") == "8.00"
      and hours(artist.get(project), "spent") == "6.00"
  })
}
