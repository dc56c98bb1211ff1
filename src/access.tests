import server/scenarios
import ./scenes {
  Team, add_job, add_member, correct, finish, lower, new_shot, post_job, resize, sign_up, switch_to,
  team_with, with_server,
}

type Person = lead | artist | colleague | farm | demoted | stranger
type Deed = submit | report | correct | mix | switch | resize | resume | cancel | allow

// The job was submitted by `artist`, who in the case of `demoted` has since been given the farm's
// role. `colleague` is another artist.
table status_for(person: Person, deed: Deed) -> Int {
  :stranger                      | _                          => 404
  :lead or :artist or :colleague | :submit                    => 201
  :lead                          | _                          => 200
  :artist                        | :mix or :resize or :cancel => 200
  :farm or :demoted              | :report                    => 200
  _                              | _                          => 403
}

test "each role may do just what the README says, and a refusal changes nothing" with scenarios {
  set_time_limit(120s)
  person = each(Person.all)
  with_server(() => {
    Team { lead, artist, farm, project } = team_with(0)
    other = sign_up("cal")
    job = add_job(artist, project, [new_shot(4, 1)])
    if person is :colleague { _ = add_member(lead, project, "cal", "artist") }
    if person is :demoted { _ = add_member(lead, project, "art", "farm") }
    client = match person {
      :lead => lead
      :artist | :demoted => artist
      :farm => farm
      :colleague | :stranger => other
    }

    for deed in Deed.all {
      before = (lead.get(project).body, lead.get("{project}/jobs").body)
      reply = match deed {
        :submit => post_job(client, project, [new_shot(1, 1)])
        :report => finish(client, job, frame: 1, took: 1h)
        :correct => correct(client, job, frame: 1, took: 2h)
        :mix => lower(client, job, :preview)
        :switch => switch_to(client, job, :pace)
        :resize => resize(client, job, 5)
        :resume => client.post("{job}/resume", `{"extra_hours":9}`)
        :cancel => client.post("{job}/cancel", "")
        :allow => client.put("{project}/allowance", `{"hours":50}`)
      }

      expect reply.status() == status_for(person, deed)
      after = (lead.get(project).body, lead.get("{project}/jobs").body)
      expect (after == before) == (reply.status() >= 400)
    }
  })
}
