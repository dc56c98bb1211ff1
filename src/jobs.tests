import tasks
import server/scenarios
import ./scenes {
  Team, add_job, bad_field_in, hours, new_shot, post_job, refusal_in, team_with, with_server,
}
import ./shot_list { NewShot, TestFrame }

test "a shot list is estimated from small, rough test frames" with scenarios {
  with_server(() => {
    Team { artist, project, .. } = team_with(100)
    job = artist.post(
      "{project}/jobs",
      """
        \{"name": "Tour", "shots": [\{
          "name": "Atrium", "frames": 5, "width": 1920, "height": 1080,
          "quality": "final", "minimum_quality": "standard",
          "test_frames": [
            \{"frame": 4, "seconds": 450, "width": 960, "height": 540, "quality": "preview"},
            \{"frame": 2, "seconds": 225, "width": 960, "height": 540, "quality": "preview"}
          ]
        }]}
        """,
    )

    // Four times the pixels and four times the quality make the frames 1, 1, 1.5, 2 and 2 hours.
    expect job.status() == 201 and job.text_at("status") == "running"
    expect hours(job, "estimate") == "7.50" and hours(job, "shots.0.estimate") == "7.50"
    expect job.json_at("reserved") == `{"hours":9.38,"seconds":33750.000}`
    expect artist.get(project).json_at("free.seconds") == "326250.000"
    expect artist.get("{project}/jobs/{job.text_at("id")}").body == job.body
  })
}

test "a job that doesn't fit is kept paused, and reserves nothing" with scenarios {
  with_server(() => {
    Team { artist, project, .. } = team_with(12)
    _ = add_job(artist, project, [new_shot(4, 2)])
    job = post_job(artist, project, [new_shot(4, 1)])
    expect job.text_at("status") == "paused"
    expect hours(job, "reserved") == "0.00" and hours(job, "needs") == "3.00"
    expect artist.get(project).text_at("paused_jobs.0") == job.text_at("id")

    newest = artist.get("{project}/jobs?limit=1")
    expect newest.text_at("jobs.0.status") == "paused"
    older = artist.get("{project}/jobs?from={newest.text_at("next")}")
    expect older.int_at("jobs.size") == 1 and older.text_at("jobs.0.status") == "running"
  })
}

test "a shot list that makes no sense is refused, and the field is named" with scenarios {
  with_server(() => {
    Team { artist, farm, project, .. } = team_with(100)
    good = new_shot(4, 1)
    sample = good.test_frames[0]
    cases = [
      (NewShot { ..good, quality: :draft, minimum_quality: :preview }, "quality"),
      (NewShot { ..good, test_frames: [TestFrame { ..sample, frame: 5 }] }, "test_frames[0].frame"),
      (NewShot { ..good, test_frames: [sample, sample] }, "test_frames[1].frame"),
      (
        NewShot { ..good, test_frames: [TestFrame { ..sample, width: 1, height: 1 }] },
        "test_frames[0].seconds",
      ),
    ]

    for (bad, field) in cases {
      expect bad_field_in(post_job(artist, project, [good, bad])) == "400 shots[1].{field}"
    }

    expect artist.post("{project}/jobs", `{"name":"Tour","shots":[]}`).status() == 400
    expect post_job(farm, project, [good]).status() == 403
    expect artist.get("{project}/jobs").int_at("jobs.size") == 0
  })
}

test "jobs that are submitted at once can't reserve the same hours" with scenarios {
  with_server(() => {
    Team { artist, project, .. } = team_with(10)
    jobs =
      simulate(only: [], () => tasks.map_index(3, _ => post_job(artist, project, [new_shot(4, 1)])))
    expect jobs.count(job => job.text_at("status") == "running") == 2
    expect hours(artist.get(project), "reserved") == "10.00"
  })
}

test "a project has at most 200 open jobs" with scenarios {
  with_server(() => {
    Team { artist, project, .. } = team_with(10)
    for _ in 0..200 { _ = add_job(artist, project, [new_shot(1, 1)]) }
    refused = post_job(artist, project, [new_shot(1, 1)])
    expect refusal_in(refused) == "409 too_many_jobs"
    expect refused.contains("A project can have 200 open jobs.")
  })
}

test "whatever fails, a submission that's retried under its key reserves once" with scenarios {
  set_time_limit(120s)
  with_server(() => {
    Team { artist, project, .. } = team_with(100)
    client = artist.with_header("idempotency-key", "tour")
    _ = simulate(() => post_job(client, project, [new_shot(4, 1)]))
    expect post_job(client, project, [new_shot(4, 1)]).status() == 201
    expect hours(artist.get(project), "reserved") == "5.00"
  })
}
