// What the scenes share. They run the real server on a simulated network, disk and clock.
import json { Json }
import server/scenarios { Reply, TestClient, anonymous, as_user }
import ./amounts { FrameSeconds, Seconds }
import ./estimate { Quality }
import ./main
import ./shot { Method }
import ./shot_list { NewShot, ShotList, TestFrame }

pub fn with_server(scene: fn()) { scenarios.run(main.main, scene) }

pub fn sign_up(name: Str) -> TestClient {
  as_user(name).with_login(anonymous().post("/join", "name={name}&password={name}+password", :form))
}

// Returns the new project's path.
pub fn add_project(lead: TestClient, hours: Int, name: Str = "Tower") -> Text {
  body = json.object().put("name", name).put("hours", hours).finish()
  "/projects/{lead.post("/projects", body).text_at("id")}"
}

pub fn log_in(name: Str) -> TestClient {
  as_user(name)
    .with_login(anonymous().post("/login", "name={name}&password={name}+password", :form))
}

// Returns the path of their place on the team.
pub fn add_member(lead: TestClient, project: Str, name: Str, role: Str) -> Text {
  body = json.object().put("name", name).put("role", role).finish()
  "{project}/team/{lead.post("{project}/team", body).text_at("id")}"
}

fn seconds_of(hours: Int) -> FrameSeconds {
  FrameSeconds.of(Seconds.units(hours * 3_600_000)) else panic("that's too long for a frame")
}

// A final-quality shot, whose first frame was tested with the shot's own settings.
pub fn new_shot(frames: Int, hours_each: Int, minimum: Quality = :draft) -> NewShot {
  (width, height) = (1920, 1080)
  sample = TestFrame { frame: 1, seconds: seconds_of(hours_each), width, height, quality: :final }
  NewShot {
    name: "Atrium",
    frames,
    width,
    height,
    quality: :final,
    minimum_quality: minimum,
    test_frames: [sample],
  }
}

// A shot that was tested at an hour a frame, and may be lowered one step, from final to standard.
pub fn usual_shot(frames: Int = 20) -> NewShot { new_shot(frames, 1, minimum: :standard) }

// A final-quality shot, with these frames tested at its size and at `quality`.
pub fn tested_shot(frames: Int, quality: Quality, times: [(Int, FrameSeconds)]) -> NewShot {
  test_frames = times.map(((frame, seconds)) => TestFrame {
    frame,
    seconds,
    width: 1920,
    height: 1080,
    quality,
  })

  NewShot { ..usual_shot(frames), test_frames }
}

pub fn post_job(
  artist: TestClient,
  project: Str,
  shots: List<NewShot>,
  name: Str = "Tour",
  method: Method = :neighbors,
) -> Reply {
  artist.post("{project}/jobs", json.encode(ShotList { name, shots, method }))
}

// Returns the new job's path.
pub fn add_job(
  artist: TestClient,
  project: Str,
  shots: List<NewShot>,
  name: Str = "Tour",
  method: Method = :neighbors,
) -> Text {
  "{project}/jobs/{post_job(artist, project, shots, name, method).text_at("id")}"
}

// An amount in a reply, such as "12.50".
pub fn hours(reply: Reply, field: Str) -> Text { reply.json_at("{field}.hours") }

pub fn ms_at(reply: Reply, field: Str) -> Int {
  reply.json_at("{field}.seconds").replace(".", "").to_int() else panic("that isn't an amount")
}

// Such as "409 job_ended".
pub fn refusal_in(reply: Reply) -> Text { "{reply.status()} {reply.text_at("error")}" }

// Such as "400 shots[0].quality".
pub fn bad_field_in(reply: Reply) -> Text { "{reply.status()} {reply.text_at("field")}" }

// Reads the `pace` of a job, a shot or a frame, which may have none.
pub data Paced is Json { pace: Int? }

pub data Team { lead: TestClient, artist: TestClient, farm: TestClient, project: Text }

pub fn team_with(allowance: Int) -> Team {
  (lead, artist, farm) = (sign_up("lea"), sign_up("art"), sign_up("farm"))
  project = add_project(lead, allowance)
  _ = add_member(lead, project, "art", "artist")
  _ = add_member(lead, project, "farm", "farm")
  Team { lead, artist, farm, project }
}

// Reports that a frame is finished.
pub fn finish(
  farm: TestClient,
  job: Str,
  frame: Int,
  took: Duration,
  shot: Int = 1,
  quality: Quality = :final,
) -> Reply {
  farm.put("{job}/shots/{shot}/frames/{frame}", report_of(took, quality))
}

pub fn correct(
  lead: TestClient,
  job: Str,
  frame: Int,
  took: Duration,
  shot: Int = 1,
  quality: Quality = :final,
) -> Reply {
  lead.post("{job}/shots/{shot}/frames/{frame}/correction", report_of(took, quality))
}

pub fn switch_to(lead: TestClient, job: Str, method: Method) -> Reply {
  lead.post("{job}/method", json.object().put("method", method.name).finish())
}

// A mix's `shots` as JSON, from each shot's number and its new quality.
pub fn mix_of(choices: [(Int, Quality)]) -> Text {
  listed = choices.map(((shot, quality)) => {
    json.object().put("shot", shot).put("quality", quality.name).finish()
  })

  "[{listed.join(",")}]"
}

// `shots` and `needs_hours` are JSON, so that a suggestion can be sent back just as it was shown.
pub fn send_mix(artist: TestClient, job: Str, shots: Str, needs_hours: Str? = none) -> Reply {
  guard = if needs_hours is some(needs) { ",\"needs_hours\":{needs}" } else { "" }
  artist.post("{job}/mix", "\{\"shots\":{shots}{guard}}")
}

// Sends a mix that lists just one shot.
pub fn lower(artist: TestClient, job: Str, quality: Quality, shot: Int = 1) -> Reply {
  send_mix(artist, job, mix_of([(shot, quality)]))
}

data NewLength is Json { frames: Int, ends_job: Bool? }

pub fn resize(
  artist: TestClient,
  job: Str,
  frames: Int,
  shot: Int = 1,
  ends_job: Bool? = none,
) -> Reply {
  artist.post("{job}/shots/{shot}/length", json.encode(NewLength { frames, ends_job }))
}

fn report_of(took: Duration, quality: Quality) -> Text {
  json.object().put("seconds", Seconds.units(took.ms())).put("quality", quality.name).finish()
}

pub fn Team.add_usual_job(self) -> Text { add_job(@artist, @project, [usual_shot()]) }

// Returns the paths of two jobs of eight one-hour frames. In a project of 20 hours, both run, with
// 10 reserved each.
pub fn Team.add_two_jobs(self) -> (Text, Text) {
  first = add_job(@artist, @project, [usual_shot(8)])
  (first, add_job(@artist, @project, [usual_shot(8)]))
}

// What a lead sees of the project, its jobs and this job's first shot, to show that nothing
// changes.
pub fn Team.snapshot(self, job: Str) -> List<Text> {
  [copy @project, "{@project}/jobs", "{job}/shots/1/frames"].map(path => @lead.get(path).body)
}

// A job's status and hours, such as "running: spent 1.00, estimate 7.00, reserved 8.75".
pub fn standing(job: Reply) -> Text {
  "{job.text_at("status")}: {figures(job, ["spent", "estimate", "reserved"])}"
}

// The project's hours, such as "spent 1.00, reserved 0.00, free 19.00, overdrawn 0.00".
pub fn Team.balance(self) -> Text {
  figures(@lead.get(@project), ["spent", "reserved", "free", "overdrawn"])
}

fn figures(reply: Reply, fields: [Text]) -> Text {
  fields.map(field => "{field} {hours(reply, field)}").join(", ")
}
