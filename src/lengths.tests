// Changes of a shot's length. Most shots start with 20 final frames, and were tested at an hour
// each.
import tasks
import server/scenarios { kill, start }
import ./amounts { Seconds }
import ./estimate { FrameMs }
import ./scenes {
  Paced, Team, add_job, add_member, correct, finish, hours, lower, ms_at, refusal_in, resize,
  sign_up, standing, team_with, tested_shot, usual_shot, with_server,
}
import ./shot { Method }
import ./shot_list { NewShot }

test "a cut frees hours, and outlasts a restart" with scenarios {
  with_server(() => {
    team = team_with(60)
    job = team.add_usual_job()
    cut = resize(team.artist, job, 12)
    expect cut.status() == 200
    expect standing(cut) == "running: spent 0.00, estimate 12.00, reserved 15.00"
    expect cut.int_at("frames") == 12 and cut.int_at("shots.0.frames") == 12
    expect team.balance() == "spent 0.00, reserved 15.00, free 45.00, overdrawn 0.00"
    expect team.artist.get("{job}/shots/1/frames").int_at("frames.size") == 12

    before = team.snapshot(job)
    kill()
    start([])
    expect team.artist.get(job).body == cut.body and team.snapshot(job) == before
  })
}

test "a longer shot keeps its finished frames, and takes reports up to its new end" with scenarios {
  with_server(() => {
    team = team_with(60)
    job = team.add_usual_job()
    for frame in 1..=2 { _ = finish(team.farm, job, frame, took: 1h) }
    expect standing(resize(team.lead, job, 30))
      == "running: spent 2.00, estimate 28.00, reserved 35.00"
    expect standing(finish(team.farm, job, frame: 30, took: 1h))
      == "running: spent 3.00, estimate 27.00, reserved 33.75"
    expect finish(team.farm, job, frame: 31, took: 1h).status() == 404
  })
}

test "frames that are cut while they render are charged, and stay finished" with scenarios {
  with_server(() => {
    team = team_with(60)
    job = team.add_usual_job()
    frames = "{job}/shots/1/frames"
    _ = resize(team.artist, job, 1)
    for frame in 2..=20 {
      expect finish(team.farm, job, frame, took: 1h).status() == 200
    }

    for restarts in [false, true] {
      if restarts {
        kill()
        start([])
      }

      (shown, listed) = (team.artist.get(job), team.artist.get(frames))
      expect standing(shown) == "running: spent 19.00, estimate 1.00, reserved 1.25"
      expect shown.int_at("frames") == 1 and shown.int_at("frames_done") == 0
      expect hours(shown, "shots.0.spent") == "19.00"
      expect team.balance() == "spent 19.00, reserved 1.25, free 39.75, overdrawn 0.00"
      expect listed.int_at("frames.size") == 1 and listed.int_at("cut.size") == 19
      for at in 0..19 {
        expect listed.int_at("cut.{at}.frame") == at + 2
        expect listed.text_at("cut.{at}.source") == "real"
      }

      expect finish(team.farm, job, frame: 21, took: 1h).status() == 404
    }

    grown = resize(team.artist, job, 20)
    expect standing(grown) == "running: spent 19.00, estimate 1.00, reserved 1.25"
    expect grown.int_at("frames_done") == 19 and team.artist.get(frames).json_at("cut") == "[]"
    expect standing(finish(team.farm, job, frame: 1, took: 1h))
      == "done: spent 20.00, estimate 0.00, reserved 0.00"
  })
}

test "a cut frame is repeated and corrected like any other" with scenarios {
  with_server(() => {
    team = team_with(60)
    job = team.add_usual_job()
    _ = resize(team.artist, job, 12)
    for _ in 0..2 {
      expect standing(finish(team.farm, job, frame: 13, took: 1h))
        == "running: spent 1.00, estimate 12.00, reserved 15.00"
    }

    quicker = finish(team.farm, job, frame: 13, took: 30m)
    expect refusal_in(quicker) == "409 already_finished"
    expect refusal_in(correct(team.lead, job, frame: 14, took: 1h)) == "409 not_finished"

    slower = correct(team.lead, job, frame: 13, took: 13h)
    expect standing(slower) == "paused: spent 13.00, estimate 78.00, reserved 3.00"
    expect hours(slower, "needs") == "50.50"
  })
}

test "a cut frame that overruns pauses its job, and then uses another's margin" with scenarios {
  with_server(() => {
    team = team_with(60)
    (job, other) = (team.add_usual_job(), team.add_usual_job())
    _ = resize(team.artist, job, 1)
    expect standing(finish(team.farm, job, frame: 2, took: 40h))
      == "paused: spent 40.00, estimate 1.00, reserved 0.00"
    expect standing(team.lead.get(other)) == "running: spent 0.00, estimate 20.00, reserved 20.00"
  })
}

test "a test frame that's cut goes on guiding its shot" with scenarios {
  method = each(Method.all)
  with_server(() => {
    team = team_with(60)
    rising = tested_shot(20, :final, [(1, 3_600), (20, 36_000)])
    job = add_job(team.artist, team.project, [rising], method: method)
    expect standing(team.artist.get(job)) == "paused: spent 0.00, estimate 110.01, reserved 0.00"
    expect hours(resize(team.artist, job, 19), "estimate") == "100.01"
    expect hours(resize(team.artist, job, 20), "estimate") == "110.01"
    expect team.artist.get("{job}/shots/1/frames").text_at("frames.19.source") == "test_frame"

    lowered = lower(team.artist, job, :standard)
    expect lowered.text_at("status") == "paused" and hours(lowered, "needs") == "8.76"
  })
}

test "a shot can be cut short of all its test frames" with scenarios {
  method = each(Method.all)
  with_server(() => {
    team = team_with(60)
    tested_late = tested_shot(20, :final, [(10, 3_600)])
    job = add_job(team.artist, team.project, [tested_late], method: method)
    cut = resize(team.artist, job, 9)
    expect cut.status() == 200 and hours(cut, "estimate") == "9.00"

    kill()
    start([])
    expect team.artist.get(job).body == cut.body
  })
}

test "a shot can be cut short of a finished frame, which stays charged" with scenarios {
  with_server(() => {
    team = team_with(60)
    job = team.add_usual_job()
    _ = finish(team.farm, job, frame: 20, took: 1h)
    cut = resize(team.artist, job, 12)
    expect cut.status() == 200
    expect standing(cut) == "running: spent 1.00, estimate 12.00, reserved 15.00"
    expect cut.int_at("frames") == 12 and cut.int_at("frames_done") == 0
    expect team.balance() == "spent 1.00, reserved 15.00, free 44.00, overdrawn 0.00"
    expect team.artist.get("{job}/shots/1/frames").json_at("cut")
      == `[{"frame":20,"source":"real","seconds":3600.000,"quality":"final"}]`
  })
}

test "finished frames go on setting the pace once they're cut" with scenarios {
  with_server(() => {
    team = team_with(100)
    job = add_job(team.artist, team.project, [usual_shot(), usual_shot()], method: :pace)
    for frame in 18..=20 { _ = finish(team.farm, job, frame, took: 2h) }
    whole = team.artist.get(job)
    expect hours(whole, "shots.0.estimate") == "34.00" and hours(whole, "estimate") == "74.00"

    cut = resize(team.artist, job, 12)
    expect standing(cut) == "running: spent 6.00, estimate 64.00, reserved 80.00"
    expect hours(cut, "shots.0.estimate") == "24.00" and hours(cut, "shots.1.estimate") == "40.00"
    expect cut.int_at("pace") == 200 and cut.int_at("shots.0.pace") == 200
    listed = team.artist.get("{job}/shots/1/frames")
    expect listed.int_at("cut.size") == 3
    for at in 0..3 { expect listed.int_at("cut.{at}.pace") == 200 }
  })
}

test "a cut shot keeps its borrowed pace, and its job stays paused" with scenarios {
  with_server(() => {
    team = team_with(60)
    job = add_job(team.artist, team.project, [usual_shot(), usual_shot()], method: :pace)
    for frame in 1..=3 { _ = finish(team.farm, job, frame, took: 2h) }
    expect standing(team.artist.get(job)) == "paused: spent 6.00, estimate 74.00, reserved 45.50"

    cut = resize(team.artist, job, 1, shot: 2)
    expect standing(cut) == "paused: spent 6.00, estimate 36.00, reserved 45.00"
    expect hours(cut, "shots.0.estimate") == "34.00" and hours(cut, "shots.1.estimate") == "2.00"
    expect cut.int_at("pace") == 200 and hours(cut, "needs") == "0.00"
  })
}

test "cutting a test frame moves no pace" with scenarios {
  with_server(() => {
    team = team_with(45)
    rising = tested_shot(5, :final, [(1, 3_600), (5, 18_000)])
    job = add_job(team.artist, team.project, [rising, usual_shot()], method: :pace)
    for frame in 1..=3 { _ = finish(team.farm, job, frame, took: frame * 1h) }
    expect team.artist.get(job).int_at("pace") == 100

    cut = resize(team.artist, job, 4)
    expect cut.int_at("pace") == 100 and hours(cut, "shots.1.estimate") == "20.00"
    expect standing(cut) == "running: spent 6.00, estimate 24.00, reserved 30.00"
  })
}

test "a cut ends its job only if it says so" with scenarios {
  with_server(() => {
    team = team_with(60)
    job = team.add_usual_job()
    for frame in 1..=2 { _ = finish(team.farm, job, frame, took: 1h) }
    before = team.snapshot(job)
    for frames in [2, 1] {
      expect refusal_in(resize(team.artist, job, frames)) == "409 would_end_job"
      expect refusal_in(resize(team.artist, job, frames, ends_job: false)) == "409 would_end_job"
    }

    expect team.snapshot(job) == before
    expect standing(team.artist.get(job)) == "running: spent 2.00, estimate 18.00, reserved 22.50"
    expect standing(resize(team.artist, job, 25, ends_job: true))
      == "running: spent 2.00, estimate 23.00, reserved 28.75"
    expect standing(resize(team.artist, job, 2, ends_job: true))
      == "done: spent 2.00, estimate 0.00, reserved 0.00"

    late = finish(team.farm, job, frame: 25, took: 1h)
    expect standing(late) == "done: spent 3.00, estimate 0.00, reserved 0.00"
    expect late.int_at("frames") == 2 and late.int_at("frames_done") == 2
    expect team.balance() == "spent 3.00, reserved 0.00, free 57.00, overdrawn 0.00"
    expect finish(team.farm, job, frame: 26, took: 1h).status() == 404
  })
}

test "a cut that leaves a frame to render needn't say so, though that frame ends the job"
    with scenarios {
  with_server(() => {
    team = team_with(60)
    job = team.add_usual_job()
    _ = finish(team.farm, job, frame: 1, took: 1h)
    cut = resize(team.artist, job, 2)
    expect cut.status() == 200
    expect standing(cut) == "running: spent 1.00, estimate 1.00, reserved 1.25"
    expect standing(finish(team.farm, job, frame: 2, took: 1h))
      == "done: spent 2.00, estimate 0.00, reserved 0.00"
    expect refusal_in(resize(team.artist, job, 25)) == "409 job_ended"
  })
}

test "a cut that finishes just one of a job's shots needn't say so" with scenarios {
  with_server(() => {
    team = team_with(60)
    job = add_job(team.artist, team.project, [usual_shot(), usual_shot()])
    for frame in 1..=2 { _ = finish(team.farm, job, frame, took: 1h) }
    expect standing(resize(team.artist, job, 2))
      == "running: spent 2.00, estimate 20.00, reserved 25.00"
  })
}

test "a job is done once it's cut to its finished frames" with scenarios {
  with_server(() => {
    team = team_with(60)
    job = team.add_usual_job()
    for frame in 1..=5 { _ = finish(team.farm, job, frame, took: 1h) }
    expect standing(resize(team.artist, job, 5, ends_job: true))
      == "done: spent 5.00, estimate 0.00, reserved 0.00"
    expect team.balance() == "spent 5.00, reserved 0.00, free 55.00, overdrawn 0.00"

    canceled = team.add_usual_job()
    expect team.artist.post("{canceled}/cancel", "").status() == 200
    for ended in [job, canceled] {
      for frames in [5, 20] {
        expect refusal_in(resize(team.artist, ended, frames)) == "409 job_ended"
      }
    }
  })
}

test "a cut can finish a paused job in an overdrawn project" with scenarios {
  with_server(() => {
    team = team_with(60)
    job = team.add_usual_job()
    expect finish(team.farm, job, frame: 1, took: 70h).text_at("status") == "paused"
    expect resize(team.artist, job, 1, ends_job: true).text_at("status") == "done"
    expect team.balance() == "spent 70.00, reserved 0.00, free 0.00, overdrawn 10.00"
  })
}

test "a longer shot gives up its margin and then pauses, and spares other jobs" with scenarios {
  with_server(() => {
    team = team_with(60)
    (job, other) = (team.add_usual_job(), team.add_usual_job())
    expect standing(resize(team.artist, job, 35))
      == "running: spent 0.00, estimate 35.00, reserved 35.00"

    paused = resize(team.artist, job, 36)
    expect standing(paused) == "paused: spent 0.00, estimate 36.00, reserved 35.00"
    expect hours(paused, "needs") == "10.00"
    expect standing(team.lead.get(other)) == "running: spent 0.00, estimate 20.00, reserved 25.00"
  })
}

test "repeating a length wins no margin back" with scenarios {
  with_server(() => {
    team = team_with(60)
    job = team.add_usual_job()
    longer = resize(team.artist, job, 60)
    expect team.lead.put("{team.project}/allowance", `{"hours":200}`).status() == 200
    expect resize(team.artist, job, 60).body == longer.body
  })
}

test "a change needs a lead or the job's artist, a valid length and a real shot" with scenarios {
  with_server(() => {
    team = team_with(60)
    job = team.add_usual_job()
    (colleague, outsider) = (sign_up("cal"), sign_up("bo"))
    _ = add_member(team.lead, team.project, "cal", "artist")
    before = team.snapshot(job)
    for frames in [12, 20] {
      for client in [colleague, team.farm] { expect resize(client, job, frames).status() == 403 }
      expect resize(outsider, job, frames).status() == 404
    }

    for body in [`{"frames":0}`, `{"frames":20001}`, `{"frames":12.5}`, `{}`] {
      expect team.artist.post("{job}/shots/1/length", body).status() == 400
    }

    for shot in [0, 2] { expect resize(team.artist, job, 12, shot).status() == 404 }
    expect resize(team.artist, job, 20).status() == 200
    expect team.snapshot(job) == before
    expect resize(team.artist, job, 20_000).int_at("frames") == 20_000
  })
}

test "a length that's retried under its key doesn't undo a newer one" with scenarios {
  with_server(() => {
    team = team_with(60)
    job = team.add_usual_job()
    retrying = team.artist.with_header("idempotency-key", "first cut")
    first = resize(retrying, job, 12)
    _ = resize(team.artist, job, 30)
    expect resize(retrying, job, 12).body == first.body
    expect team.artist.get(job).int_at("frames") == 30
  })
}

test "when a cut races a report of a frame that it drops, both work" with scenarios {
  with_server(() => {
    team = team_with(60)
    job = team.add_usual_job()
    statuses = simulate(only: [], () => tasks.map_index(2, at => match at {
      0 => finish(team.farm, job, frame: 20, took: 1h).status()
      else => resize(team.artist, job, 12).status()
    }))

    expect statuses == [200, 200]
    expect standing(team.lead.get(job)) == "running: spent 1.00, estimate 12.00, reserved 15.00"
  })
}

test "when two cuts race that together would end the job, just one works" with scenarios {
  with_server(() => {
    team = team_with(60)
    job = add_job(team.artist, team.project, [usual_shot(), usual_shot()])
    for shot in 1..=2 { _ = finish(team.farm, job, 1, 1h, shot) }
    statuses = simulate(
      only: [],
      () => tasks.map_index(2, at => resize(team.artist, job, 1, at + 1).status()),
    )
    expect statuses.sorted() == [200, 409]
    expect standing(team.lead.get(job)) == "running: spent 2.00, estimate 19.00, reserved 23.75"
  })
}

test "when two jobs race to grow into the same hours, just one keeps running" with scenarios {
  with_server(() => {
    team = team_with(60)
    jobs = [team.add_usual_job(), team.add_usual_job()]
    standings = simulate(
      only: [],
      () => tasks.map_index(2, at => standing(resize(team.artist, jobs[at], 35))),
    )

    expect standings.sorted() == [
      "paused: spent 0.00, estimate 35.00, reserved 25.00",
      "running: spent 0.00, estimate 35.00, reserved 35.00",
    ]
  })
}

test "whatever fails, a cut revises the shot, the job and the project, or none" with scenarios {
  set_time_limit(120s)
  with_server(() => {
    team = team_with(60)
    job = team.add_usual_job()
    before = team.snapshot(job)
    reply = simulate(() => resize(team.artist, job, 12))
    left = team.snapshot(job)

    expect hours(resize(team.artist, job, 12), "reserved") == "15.00"
    expect left == team.snapshot(job) or (left == before and reply.end is not :status(200))
  })
}

const full_length = 24

type Length = Int where 1 <= it <= full_length
type FrameHours = Int where 1 <= it <= 9

// The shot is given this length, and then these frames are reported.
data Round { frames: Length, reports: [(Length, FrameHours); 3] }

data ListedFrames is Json { frames: List<json.RawJson>, cut: List<json.RawJson> }

// Expects `job` to show what `twin` does of each frame that it has, and to count nothing else.
fn Team.expect_part_of(self, job: Str, twin: Str) {
  whole = @lead.get("{twin}/shots/1/frames")
  listed = json.decode<ListedFrames>(@lead.get("{job}/shots/1/frames").body)
  (ours, theirs) = (@lead.get(job), @lead.get(twin))
  var within = List<Text>(), cut = List<Text>(), left = 0
  for at in 0..full_length {
    is_real = whole.text_at("frames.{at}.source") == "real"
    if at < ours.int_at("shots.0.frames") {
      within.push(whole.json_at("frames.{at}"))
      if not is_real { left += ms_at(whole, "frames.{at}") }
    } else if is_real {
      cut.push(whole.json_at("frames.{at}"))
    }
  }

  expect listed.frames.map(frame => copy frame.text()) == within
  expect listed.cut.map(frame => copy frame.text()) == cut
  expect ms_at(ours, "shots.0.estimate") == left
  for field in ["spent", "shots.1"] { expect ours.json_at(field) == theirs.json_at(field) }
  expect json.decode<Paced>(ours.body) == json.decode<Paced>(theirs.body)
}

test "at any length, a shot's frames are just as in a twin whose length never changes" (
  method: Method,
  tests: [FrameMs; 3],
  rounds: [Round; 8],
) with scenarios {
  set_time_limit(120s)
  with_server(() => {
    team = team_with(1_000)
    var greatest = 16
    submitted = tested_shot(greatest, :draft, [
      (4, Seconds.units(tests[0])),
      (9, Seconds.units(tests[1])),
      (16, Seconds.units(tests[2])),
    ])

    // The second shot keeps each job open, and borrows the first one's pace.
    uncut = NewShot { ..submitted, frames: full_length }
    job = add_job(team.artist, team.project, [submitted, usual_shot()], method: method)
    twin = add_job(team.artist, team.project, [uncut, usual_shot()], method: method)
    for round in rounds {
      expect resize(team.artist, job, round.frames).int_at("shots.0.frames") == round.frames
      greatest = max(greatest, round.frames)
      team.expect_part_of(job, twin)
      for (frame, hours) in round.reports {
        expect finish(team.farm, job, frame, hours * 1h).status()
          == if frame <= greatest {
            finish(team.farm, twin, frame, hours * 1h).status()
          } else {
            404
          }
      }

      team.expect_part_of(job, twin)
    }
  })
}
