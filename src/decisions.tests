import tasks
import server/scenarios
import ./estimate { Quality }
import ./scenes {
  Team, add_job, add_member, bad_field_in, finish, hours, lower, mix_of, new_shot, post_job,
  refusal_in, resize, send_mix, sign_up, standing, team_with, tested_shot, usual_shot, with_server,
}

// In a project of 10 hours, this job has spent 2, holds 8, and needs 9.5 more.
fn paused_job(team: Team) -> Text {
  job = add_job(team.artist, team.project, [new_shot(8, 1)])
  expect hours(finish(team.farm, job, frame: 1, took: 2h), "needs") == "9.50"
  job
}

test "a paused job goes on when a lead gives it enough hours" with scenarios {
  with_server(() => {
    team = team_with(10)
    job = paused_job(team)
    for client in [team.artist, team.farm] {
      expect client.post("{job}/resume", `{"extra_hours":9.5}`).status() == 403
    }

    expect refusal_in(team.lead.post("{job}/resume", `{"extra_hours":9.49}`))
      == "409 not_enough_hours"
    expect hours(team.lead.get(team.project), "allowance") == "10.00"

    resumed = team.lead.post("{job}/resume", `{"extra_hours":9.5}`)
    expect resumed.text_at("status") == "running" and hours(resumed, "reserved") == "17.50"
    expect hours(team.lead.get(team.project), "allowance") == "19.50"
  })
}

test "when two leads resume a job at once, the hours are added once" with scenarios {
  with_server(() => {
    team = team_with(10)
    job = paused_job(team)
    statuses = simulate(
      only: [],
      () => tasks.map_index(2, _ => team.lead.post("{job}/resume", `{"extra_hours":10}`).status()),
    )
    expect statuses.sorted() == [200, 409]
    expect hours(team.lead.get(team.project), "allowance") == "20.00"
  })
}

test "freed hours don't restart a paused job, but a lead can give it those" with scenarios {
  with_server(() => {
    Team { lead, artist, project, .. } = team_with(5)
    first = add_job(artist, project, [new_shot(4, 1)])
    second = add_job(artist, project, [new_shot(4, 1)])
    expect artist.post("{first}/cancel", "").text_at("status") == "canceled"
    expect artist.get(second).text_at("status") == "paused"
    expect lead.post("{second}/resume", `{"extra_hours":0}`).text_at("status") == "running"
  })
}

test "a canceled job frees its hours, and still pays for frames that were under way"
    with scenarios {
  with_server(() => {
    team = team_with(10)
    job = paused_job(team)
    colleague = sign_up("cal")
    _ = add_member(team.lead, team.project, "cal", "artist")
    for client in [colleague, team.farm] { expect client.post("{job}/cancel", "").status() == 403 }
    expect hours(team.lead.post("{job}/cancel", ""), "total") == "2.00"
    expect hours(team.lead.get(team.project), "free") == "8.00"
    expect refusal_in(team.lead.post("{job}/cancel", "")) == "409 job_ended"
    expect refusal_in(team.lead.post("{job}/resume", `{"extra_hours":99}`)) == "409 job_ended"

    late = finish(team.farm, job, frame: 2, took: 9h)
    expect late.text_at("status") == "canceled" and hours(late, "total") == "11.00"
    expect hours(team.lead.get(job), "shots.0.estimate") == "0.00"
    expect hours(team.lead.get(team.project), "overdrawn") == "1.00"
  })
}

test "a job that doesn't fit is offered a cheaper mix, and runs once its artist takes it"
    with scenarios {
  with_server(() => {
    Team { artist, project, .. } = team_with(10)
    job = add_job(artist, project, [new_shot(4, 1, minimum: :final), new_shot(8, 1)])
    offer = artist.get(job)
    expect offer.json_at("cheaper_mix.shots") == `[{"shot":2,"quality":"standard"}]`
    expect hours(offer, "cheaper_mix.saving") == "4.00"
      and hours(offer, "cheaper_mix.needs") == "0.00"

    taken = send_mix(artist, job, offer.json_at("cheaper_mix.shots"))
    expect taken.text_at("status") == "running" and not taken.contains("cheaper_mix")
    expect taken.json_at("estimate") == offer.json_at("cheaper_mix.estimate")
    expect taken.text_at("shots.1.quality") == "standard" and hours(taken, "reserved") == "10.00"
  })
}

test "if no mix fits, the cheapest is offered with the hours that it still needs" with scenarios {
  with_server(() => {
    Team { lead, artist, project, .. } = team_with(4)
    job = add_job(artist, project, [usual_shot(8)])
    expect hours(artist.get(job), "cheaper_mix.needs") == "1.00"
    taken = lower(artist, job, :standard)
    expect taken.text_at("status") == "paused" and not taken.contains("cheaper_mix")
    expect lead.post("{job}/resume", `{"extra_hours":1}`).text_at("status") == "running"
  })
}

test "a mix can't go below a minimum, raise a shot or restart a job for nothing" with scenarios {
  with_server(() => {
    Team { lead, artist, farm, project } = team_with(0)
    job = add_job(artist, project, [new_shot(8, 1, minimum: :preview), new_shot(1, 1)])
    expect lower(farm, job, :standard).status() == 403
    expect lower(artist, job, :standard).status() == 200
    before = artist.get(job).body
    for client in [artist, lead] {
      for quality in [Quality.draft, :final] {
        expect bad_field_in(lower(client, job, quality)) == "400 shots[0].quality"
      }
    }

    for number in [0, 3] {
      expect bad_field_in(lower(artist, job, :draft, number)) == "400 shots[0].shot"
    }

    half_good = mix_of([(2, :draft), (1, :draft)])
    expect send_mix(artist, job, half_good).status() == 400
    expect artist.get(job).body == before

    _ = lead.put("{project}/allowance", `{"hours":100}`)
    for shots in [mix_of([(1, :standard)]), mix_of([])] {
      expect refusal_in(send_mix(artist, job, shots)) == "409 no_saving"
    }

    expect artist.get(job).text_at("status") == "paused"
  })
}

test "a mix that lists a shot twice is taken in order" with scenarios {
  with_server(() => {
    team = team_with(60)
    job = add_job(team.artist, team.project, [new_shot(20, 1, minimum: :draft)])
    expect bad_field_in(send_mix(team.artist, job, mix_of([(1, :preview), (1, :standard)])))
      == "400 shots[1].quality"
    expect team.artist.get(job).text_at("shots.0.quality") == "final"

    lowered = send_mix(team.artist, job, mix_of([(1, :standard), (1, :preview)]))
    expect lowered.status() == 200 and lowered.text_at("shots.0.quality") == "preview"
    expect standing(lowered) == "running: spent 0.00, estimate 5.00, reserved 6.25"
  })
}

test "a mix leaves a shot that's cut to its finished frames at its quality" with scenarios {
  with_server(() => {
    team = team_with(60)
    job = add_job(team.artist, team.project, [usual_shot(), usual_shot()])
    for frame in 1..=2 { _ = finish(team.farm, job, frame, took: 1h) }
    _ = resize(team.artist, job, 2)
    lowered = send_mix(team.artist, job, mix_of([(1, :standard), (2, :standard)]))
    expect lowered.status() == 200
    expect standing(lowered) == "running: spent 2.00, estimate 10.00, reserved 12.50"
    expect lowered.text_at("shots.0.quality") == "final"
    expect lowered.text_at("shots.1.quality") == "standard"

    grown = resize(team.artist, job, 20)
    expect standing(grown) == "running: spent 2.00, estimate 28.00, reserved 35.00"
    expect grown.text_at("shots.0.quality") == "final"
  })
}

const to_standard = `[{"shot":1,"quality":"standard"}]`

test "a suggestion is refused once a lead has granted the hours instead" with scenarios {
  with_server(() => {
    team = team_with(20)
    job = team.add_usual_job()
    offer = team.artist.get(job)
    expect offer.json_at("cheaper_mix.shots") == to_standard
    expect hours(offer, "cheaper_mix.needs") == "0.00"
    expect standing(team.lead.post("{job}/resume", `{"extra_hours":5}`))
      == "running: spent 0.00, estimate 20.00, reserved 25.00"

    before = team.snapshot(job)
    expect refusal_in(send_mix(team.artist, job, to_standard, "0")) == "409 stale_mix"
    expect team.snapshot(job) == before
    expect standing(lower(team.artist, job, :standard))
      == "running: spent 0.00, estimate 10.00, reserved 12.50"

    expect team.artist.post("{job}/cancel", "").status() == 200
    expect refusal_in(send_mix(team.artist, job, to_standard, "0")) == "409 job_ended"
    expect refusal_in(lower(team.artist, job, :standard)) == "409 job_ended"
  })
}

test "a suggestion that's still the present one is applied" with scenarios {
  with_server(() => {
    team = team_with(20)
    job = team.add_usual_job()
    taken = send_mix(team.artist, job, to_standard, "0")
    expect standing(taken) == "running: spent 0.00, estimate 10.00, reserved 12.50"
    expect taken.text_at("shots.0.quality") == "standard"
  })
}

test "a suggestion is refused once another job has taken its hours" with scenarios {
  with_server(() => {
    team = team_with(20)
    job = team.add_usual_job()
    expect hours(post_job(team.artist, team.project, [new_shot(8, 1)]), "reserved") == "10.00"

    before = team.snapshot(job)
    expect refusal_in(send_mix(team.artist, job, to_standard, "0")) == "409 stale_mix"
    expect refusal_in(send_mix(team.artist, job, "[]", "2.5")) == "409 stale_mix"
    expect team.snapshot(job) == before

    taken = send_mix(team.artist, job, to_standard, "2.5")
    expect standing(taken) == "paused: spent 0.00, estimate 10.00, reserved 0.00"
    expect hours(taken, "needs") == "2.50"
  })
}

test "a suggestion is refused once a cut has made it lower another shot" with scenarios {
  with_server(() => {
    team = team_with(34)
    job = add_job(team.artist, team.project, [usual_shot(), usual_shot(10)])
    expect standing(finish(team.farm, job, frame: 20, took: 1h))
      == "paused: spent 1.00, estimate 29.00, reserved 0.00"
    earlier = team.artist.get(job)
    expect earlier.json_at("cheaper_mix.shots") == mix_of([(2, :standard)])
    expect hours(earlier, "cheaper_mix.estimate") == "24.00"

    // The only finished frame is now a cut one, so the first shot is no longer under way.
    cut = resize(team.artist, job, 19)
    expect standing(cut) == "paused: spent 1.00, estimate 29.00, reserved 0.00"
    expect cut.json_at("cheaper_mix.shots") == to_standard
    expect hours(cut, "cheaper_mix.estimate") == "19.50"
    for offer in [earlier, cut] { expect hours(offer, "cheaper_mix.needs") == "0.00" }

    expect refusal_in(send_mix(team.artist, job, earlier.json_at("cheaper_mix.shots"), "0"))
      == "409 stale_mix"
  })
}

test "a suggestion that's been applied can be repeated only under its key" with scenarios {
  with_server(() => {
    team = team_with(20)
    job = team.add_usual_job()
    expect team.artist.get(job).text_at("status") == "paused"
    retrying = team.artist.with_header("idempotency-key", "first mix")
    first = send_mix(retrying, job, to_standard, "0")
    expect standing(first) == "running: spent 0.00, estimate 10.00, reserved 12.50"

    repeat = send_mix(retrying, job, to_standard, "0")
    expect (first.status(), repeat.status()) == (200, 200) and repeat.body == first.body
    expect refusal_in(send_mix(team.artist, job, to_standard, "0")) == "409 stale_mix"
    expect refusal_in(send_mix(team.artist, job, to_standard)) == "409 no_saving"
  })
}

test "a mix with needs_hours has to be the whole suggestion, in its order" with scenarios {
  with_server(() => {
    team = team_with(20)
    job = add_job(team.artist, team.project, List.filled(2, tested_shot(20, :final, [
      (1, 3_600.008),
    ])))
    expect team.artist.get(job).json_at("cheaper_mix.needs") == `{"hours":5.01,"seconds":18000.200}`

    both = mix_of([(1, :standard), (2, :standard)])
    before = team.snapshot(job)
    for shots in [
      mix_of([(1, :standard)]),
      mix_of([(2, :standard), (1, :standard)]),
      mix_of([(1, :standard), (2, :standard), (2, :standard)]),
      mix_of([(1, :standard), (2, :draft)]),
      mix_of([(1, :standard), (2, :standard), (3, :standard)]),
    ] {
      expect refusal_in(send_mix(team.artist, job, shots, "5.01")) == "409 stale_mix"
    }

    for needs in ["5", "5.02", "-5.01", "1000000000"] {
      expect refusal_in(send_mix(team.artist, job, both, needs)) == "409 stale_mix"
    }

    for needs in ["null", "5.005"] {
      expect send_mix(team.artist, job, both, needs).status() == 400
    }

    expect send_mix(team.farm, job, both, "0").status() == 403
    expect team.snapshot(job) == before
    expect hours(send_mix(team.artist, job, both, "5.01"), "needs") == "5.01"
  })
}

test "when a suggestion races a grant, just one of them works" with scenarios {
  with_server(() => {
    team = team_with(20)
    job = team.add_usual_job()
    statuses = simulate(only: [], () => tasks.map_index(2, at => match at {
      0 => team.lead.post("{job}/resume", `{"extra_hours":5}`).status()
      else => send_mix(team.artist, job, to_standard, "0").status()
    }))

    expect statuses.sorted() == [200, 409]
    expect team.lead.get(job).text_at("shots.0.quality")
      == if statuses[0] == 200 { "final" } else { "standard" }
  })
}

test "a frame that was rendering at the old quality is scaled to the new one" with scenarios {
  with_server(() => {
    Team { artist, farm, project, .. } = team_with(100)
    job = add_job(artist, project, [new_shot(5, 4)])
    expect hours(lower(artist, job, :preview), "reserved") == "6.25"
    reply = finish(farm, job, frame: 1, took: 8h, quality: :final)
    expect hours(reply, "spent") == "8.00" and hours(reply, "estimate") == "8.00"
  })
}
