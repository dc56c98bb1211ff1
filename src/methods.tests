// Jobs that are estimated by pace, and switches of method. Most shots have 20 final frames, and
// were tested at an hour each.
import json
import tasks
import server/scenarios { Reply, kill, start }
import ./estimate { Quality }
import ./scenes {
  Paced, Team, add_job, correct, finish, hours, refusal_in, send_mix, sign_up, standing, switch_to,
  team_with, tested_shot, usual_shot, with_server,
}
import ./shot { Method }
import ./shot_list { NewShot }

fn Team.add_pace_job(self, shots: List<NewShot>) -> Text {
  add_job(@artist, @project, shots, method: :pace)
}

// Reports each of these frames, and returns the job as it then is.
fn Team.report(
  self,
  job: Str,
  frames: [Int],
  took: Duration,
  shot: Int = 1,
  quality: Quality = :final,
) -> Reply {
  for frame in frames {
    expect finish(@farm, job, frame, took, shot, quality).status() == 200
  }

  @lead.get(job)
}

data JobPaces is json.Json { pace: Int?, shots: List<Paced> }
data FramePaces is json.Json { frames: List<Paced> }

// The job's pace and then each shot's, such as "200: 200 -".
fn paces_of(job: Reply) -> Text {
  shown = json.decode<JobPaces>(job.body)
  "{pace_text(shown.pace)}: {shown.shots.map(each => pace_text(each.pace)).join(" ")}"
}

fn pace_text(pace: Int?) -> Text {
  if pace is some(percent) { "{percent}" } else { "-" }
}

fn Team.frame_paces(self, job: Str, shot: Int = 1) -> Text {
  shown = json.decode<FramePaces>(@lead.get("{job}/shots/{shot}/frames").body)
  shown.frames.map(each => pace_text(each.pace)).join(" ")
}

fn shot_estimates(job: Reply) -> Text {
  List.filled_by(job.int_at("shots.size"), at => hours(job, "shots.{at}.estimate")).join(" ")
}

test "one slow frame and one crashed frame are ignored" with scenarios {
  with_server(() => {
    team = team_with(60)
    job = team.add_pace_job([usual_shot()])
    _ = team.report(job, [1, 2, 3], 1h)
    expect standing(team.report(job, [4], 5h))
      == "running: spent 8.00, estimate 16.00, reserved 20.00"
    expect standing(team.report(job, [5], 36s))
      == "running: spent 8.01, estimate 15.00, reserved 18.75"
    expect team.frame_paces(job) == "100 100 100 500 1{" 100".repeat(15)}"
  })
}

// Returns a job of two shots, which its first three frames have paused.
fn Team.add_slow_job(self) -> Text {
  job = @add_pace_job([usual_shot(), usual_shot()])
  expect hours(@lead.get(job), "reserved") == "50.00"
  early = @report(job, [1, 2], 2h)
  expect standing(early) == "running: spent 4.00, estimate 38.00, reserved 47.50"
  expect paces_of(early) == "-: - -"

  paused = @report(job, [3], 2h)
  expect standing(paused) == "paused: spent 6.00, estimate 74.00, reserved 45.50"
  expect shot_estimates(paused) == "34.00 40.00" and hours(paused, "needs") == "38.50"
  expect paces_of(paused) == "200: 200 -"
  job
}

test "a trend in one shot is believed of the next, and a cheaper mix keeps the pace"
    with scenarios {
  with_server(() => {
    team = team_with(60)
    job = team.add_slow_job()
    expect team.frame_paces(job, shot: 2) == "200{" 200".repeat(19)}"
    mix = team.artist.get(job).json_at("cheaper_mix.shots")
    expect mix == `[{"shot":1,"quality":"standard"},{"shot":2,"quality":"standard"}]`

    applied = send_mix(team.artist, job, mix)
    expect standing(applied) == "running: spent 6.00, estimate 37.00, reserved 46.25"
    expect paces_of(applied) == "200: 200 -"
  })
}

test "a correction revises every shot that borrows the pace, and restarts nothing" with scenarios {
  with_server(() => {
    team = team_with(60)
    job = team.add_slow_job()
    expect standing(correct(team.lead, job, frame: 3, took: 1h))
      == "paused: spent 5.00, estimate 74.00, reserved 45.50"
    expect standing(correct(team.lead, job, frame: 2, took: 1h))
      == "paused: spent 4.00, estimate 37.00, reserved 45.50"

    shown = team.lead.get(job)
    expect paces_of(shown) == "100: 100 -" and shot_estimates(shown) == "17.00 20.00"
    expect hours(shown, "needs") == "0.00"
  })
}

test "a quick shot frees no other's hours, and the paces outlast a restart" with scenarios {
  with_server(() => {
    team = team_with(100)
    job = team.add_pace_job([usual_shot(), usual_shot(), usual_shot()])
    quick = team.report(job, [1, 2, 3], 30m)
    expect paces_of(quick) == "50: 50 - -" and shot_estimates(quick) == "8.50 20.00 20.00"

    slow = team.report(job, [1, 2, 3], 45m, shot: 2, quality: :standard)
    expect paces_of(slow) == "150: 50 150 -" and shot_estimates(slow) == "8.50 25.50 30.00"
    expect hours(slow, "reserved") == "80.00"

    kill()
    start([])
    expect team.lead.get(job).body == slow.body
  })
}

test "a finished shot still lends its pace, even to one with two finished frames" with scenarios {
  with_server(() => {
    team = team_with(60)
    job = team.add_pace_job([usual_shot(3), usual_shot(4)])
    _ = team.report(job, [1, 2, 3], 2h)
    shown = team.report(job, [1, 2], 30m, shot: 2)
    expect paces_of(shown) == "200: 200 -" and shot_estimates(shown) == "0.00 4.00"
    expect team.frame_paces(job, shot: 2) == "50 50 200 200"
  })
}

test "shots of two frames never give their job a pace" with scenarios {
  with_server(() => {
    team = team_with(60)
    job = team.add_pace_job(List.filled(3, usual_shot(2)))
    _ = team.report(job, [1, 2], 2h)
    shown = team.report(job, [1, 2], 2h, shot: 2)
    expect standing(shown) == "running: spent 8.00, estimate 2.00, reserved 2.50"
    expect paces_of(shown) == "-: - - -"
  })
}

test "a frame goes by the nine nearest, and not by its whole shot" with scenarios {
  with_server(() => {
    team = team_with(60)
    job = team.add_pace_job([usual_shot()])
    _ = team.report(job, [1, 2, 3, 4, 5, 6, 7, 8, 9], 1h)
    expect hours(team.report(job, [10, 11, 12, 13], 2h), "estimate") == "7.00"
    later = team.report(job, [14], 2h)
    expect hours(later, "estimate") == "12.00" and paces_of(later) == "100: 100"

    tied = team.add_pace_job([usual_shot(11)])
    _ = team.report(tied, [11, 7, 9, 8, 10], 2h)
    shown = team.report(tied, [5, 1, 4, 2, 3], 1h)
    expect hours(shown, "estimate") == "1.00" and paces_of(shown) == "200: 200"
  })
}

test "baselines never change, and an unfinished test frame takes a pace too" with scenarios {
  with_server(() => {
    team = team_with(60)
    job = team.add_pace_job([tested_shot(5, :final, [(1, 800), (5, 4_000)])])
    _ = team.report(job, [1], 1_000s)
    _ = team.report(job, [2], 2_000.001s)
    _ = team.report(job, [3], 4_800s)
    expect team.frame_paces(job) == "125 126 200 126 126"

    listed = team.lead.get("{job}/shots/1/frames")
    expect listed.json_at("frames.3")
      == `{"frame":4,"source":"neighbors","seconds":4032.000,"quality":"final","pace":126}`
    expect listed.json_at("frames.4")
      == `{"frame":5,"source":"test_frame","seconds":5040.000,"quality":"final","pace":126}`
  })
}

test "a frame is estimated at no more than 30 days as a draft" with scenarios {
  with_server(() => {
    team = team_with(60)
    job = team.add_pace_job([tested_shot(4, :draft, [(1, 0.001), (3, 0.001), (4, 3_600)])])
    shown = team.report(job, [1, 2, 3], 1h)
    expect shown.text_at("status") == "paused" and shown.int_at("pace") == 45_000_000
    expect hours(shown, "estimate") == "5760.00"
  })
}

// Submits one usual shot, with these further members in the body.
fn Team.submit_with(self, members: Str) -> Reply {
  settings = `"width":1920,"height":1080,"quality":"final"`
  tests = "\"test_frames\":[\{\"frame\":1,\"seconds\":3600,{settings}}]"
  fields = `"name":"Atrium","frames":20,"minimum_quality":"standard"`
  shots = "\"shots\":[\{{fields},{settings},{tests}}]"
  @artist.post("{@project}/jobs", "\{\"name\":\"Tour\",{shots}{members}}")
}

test "a switch estimates a job afresh, and neither restarts it nor touches another" with scenarios {
  with_server(() => {
    team = team_with(60)
    submitted = team.submit_with("")
    expect submitted.text_at("method") == "neighbors"
    job = "{team.project}/jobs/{submitted.text_at("id")}"
    _ = team.report(job, [1, 2, 3], 1h)
    paused = team.report(job, [4], 5h)
    expect standing(paused) == "paused: spent 8.00, estimate 80.00, reserved 16.25"
    expect not paused.contains("pace") and team.snapshot(job).all(body => not body.contains("pace"))

    switched = switch_to(team.lead, job, :pace)
    expect standing(switched) == "paused: spent 8.00, estimate 16.00, reserved 16.25"
    expect hours(switched, "needs") == "0.00" and switched.text_at("method") == "pace"
    expect switched.body == team.lead.get(job).body
    expect hours(team.lead.post("{job}/resume", `{"extra_hours":0}`), "reserved") == "20.00"

    other = team.add_pace_job([usual_shot()])
    back = switch_to(team.lead, job, :neighbors)
    expect standing(back) == "paused: spent 8.00, estimate 80.00, reserved 20.00"
    expect hours(back, "needs") == "73.00" and not back.contains("pace")
    expect standing(team.lead.get(other)) == "running: spent 0.00, estimate 20.00, reserved 25.00"
  })
}

test "a switch may cost a job its margin, and repeating it wins nothing back" with scenarios {
  with_server(() => {
    team = team_with(80)
    job = add_job(team.artist, team.project, [usual_shot(), usual_shot()])
    _ = team.report(job, [1, 2, 3], 2h, shot: 2)
    switched = switch_to(team.lead, job, :pace)
    expect standing(switched) == "running: spent 6.00, estimate 74.00, reserved 74.00"
    expect shot_estimates(switched) == "40.00 34.00"

    expect team.lead.put("{team.project}/allowance", `{"hours":200}`).status() == 200
    expect switch_to(team.lead, job, :pace).body == switched.body
  })
}

test "a switch needs a lead, a known method and an open job" with scenarios {
  with_server(() => {
    team = team_with(60)
    job = team.add_pace_job([usual_shot()])
    (before, outsider) = (team.snapshot(job), sign_up("bo"))
    for method in Method.all {
      for client in [team.artist, team.farm] {
        expect switch_to(client, job, method).status() == 403
      }

      expect switch_to(outsider, job, method).status() == 404
    }

    for body in [`{"method":"fast"}`, `{"method":null}`, `{}`] {
      expect team.lead.post("{job}/method", body).status() == 400
    }

    expect team.submit_with(`,"method":"fast"`).status() == 400
    expect switch_to(team.lead, job, :pace).status() == 200
    expect team.snapshot(job) == before

    done = team.add_pace_job([usual_shot(1)])
    expect team.report(done, [1], 1h).text_at("status") == "done"
    expect team.artist.post("{job}/cancel", "").text_at("method") == "pace"
    for ended in [job, done] {
      for method in Method.all {
        expect refusal_in(switch_to(team.lead, ended, method)) == "409 job_ended"
      }
    }
  })
}

test "a switch that's retried under its key doesn't undo a newer one" with scenarios {
  with_server(() => {
    team = team_with(60)
    job = team.add_pace_job([usual_shot()])
    retrying = team.lead.with_header("idempotency-key", "first switch")
    first = switch_to(retrying, job, :neighbors)
    _ = switch_to(team.lead, job, :pace)
    expect switch_to(retrying, job, :neighbors).body == first.body
    expect team.lead.get(job).text_at("method") == "pace"
  })
}

test "reports, a correction and a switch that race always leave the same estimate" with scenarios {
  with_server(() => {
    team = team_with(1_000)
    job = add_job(team.artist, team.project, [usual_shot(), usual_shot()])
    _ = team.report(job, [1], 1h)
    statuses = simulate(only: [], () => tasks.map_index(4, at => match at {
      0 => finish(team.farm, job, frame: 2, took: 1h).status()
      1 => finish(team.farm, job, frame: 3, took: 5h).status()
      2 => correct(team.lead, job, frame: 1, took: 2h).status()
      else => switch_to(team.lead, job, :pace).status()
    }))

    expect statuses == [200, 200, 200, 200]
    expect standing(team.lead.get(job)) == "running: spent 8.00, estimate 74.00, reserved 92.50"
  })
}

test "whatever fails, a switch revises all of a job's shots or none" with scenarios {
  set_time_limit(120s)
  with_server(() => {
    team = team_with(60)
    job = team.add_slow_job()
    before = team.lead.get(job).body
    reply = simulate(() => switch_to(team.lead, job, :neighbors))
    left = team.lead.get(job).body

    retry = switch_to(team.lead, job, :neighbors)
    expect shot_estimates(retry) == "34.00 20.00"
    expect left == retry.body or (left == before and reply.end is not :status(200))
  })
}
