import tasks
import server/scenarios
import ./scenes {
  Team, add_job, add_member, finish, hours, new_shot, sign_up, team_with, with_server,
}

// In a project of 10 hours, this job has spent 2, holds 8, and needs 9.5 more.
fn paused_job(team: Team) -> Text {
  job = add_job(team.artist, team.project, [new_shot(8, 1)])
  expect hours(finish(team.farm, job, frame: 1, hours: 2), "needs") == "9.50"
  job
}

test "a paused job goes on when a lead gives it enough hours" with scenarios {
  with_server(() => {
    team = team_with(10)
    job = paused_job(team)
    for client in [team.artist, team.farm] {
      expect client.post("{job}/resume", `{"extra_hours":9.5}`).status() == 403
    }

    expect team.lead.post("{job}/resume", `{"extra_hours":9.49}`).text_at("error")
      == "not_enough_hours"
    expect hours(team.lead.get(team.project), "allowance") == "10.00"

    resumed = team.lead.post("{job}/resume", `{"extra_hours":9.5}`)
    expect resumed.text_at("status") == "running" and hours(resumed, "reserved") == "17.50"
    expect hours(team.lead.get(team.project), "allowance") == "19.50"
  })
}

test "when two leads resume a job at once, the hours are added once" with scenarios {
  with_server(() => {
    team = team_with(10)
    job = paused_job(team)
    statuses = simulate(
      only: [],
      () => tasks.map_index(2, _ => team.lead.post("{job}/resume", `{"extra_hours":10}`).status()),
    )
    expect statuses.sorted() == [200, 409]
    expect hours(team.lead.get(team.project), "allowance") == "20.00"
  })
}

test "freed hours don't restart a paused job, but a lead can give it those" with scenarios {
  with_server(() => {
    Team { lead, artist, project, .. } = team_with(5)
    first = add_job(artist, project, [new_shot(4, 1)])
    second = add_job(artist, project, [new_shot(4, 1)])
    expect artist.post("{first}/cancel", "").text_at("status") == "canceled"
    expect artist.get(second).text_at("status") == "paused"
    expect lead.post("{second}/resume", `{"extra_hours":0}`).text_at("status") == "running"
  })
}

test "a canceled job frees its hours, and still pays for frames that were under way"
    with scenarios {
  with_server(() => {
    team = team_with(10)
    job = paused_job(team)
    colleague = sign_up("cal")
    _ = add_member(team.lead, team.project, "cal", "artist")
    for client in [colleague, team.farm] { expect client.post("{job}/cancel", "").status() == 403 }
    expect hours(team.lead.post("{job}/cancel", ""), "total") == "2.00"
    expect hours(team.lead.get(team.project), "free") == "8.00"
    expect team.lead.post("{job}/cancel", "").text_at("error") == "job_ended"
    expect team.lead.post("{job}/resume", `{"extra_hours":99}`).text_at("error") == "job_ended"

    late = finish(team.farm, job, frame: 2, hours: 9)
    expect late.text_at("status") == "canceled" and hours(late, "total") == "11.00"
    expect hours(team.lead.get(job), "shots.0.estimate") == "0.00"
    expect hours(team.lead.get(team.project), "overdrawn") == "1.00"
  })
}
