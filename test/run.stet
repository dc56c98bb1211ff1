// Runs the largest job through the built server. It starts in an empty folder, with the
// program's path in PROGRAM, a free port in PORT, and its address in URL.
import exec
import json { Json }
import settings
import unix
import web

data Login is Json { name: Text, password: Text }
data Joined is Json { token: Text }
data Made is Json { id: Text }
data Job is Json { status: Text, frames_done: Int, total: json.RawJson }
data Progress is Json { qualities: List<Text> }
data Offer is Json { cheaper_mix: Suggestion }
data Suggestion { shots: List<json.RawJson>, needs: Amount }
data Amount { hours: json.RawJson }
data Mix is Json { shots: List<json.RawJson>, needs_hours: json.RawJson }
data FrameList is Json { frames: List<json.RawJson>, cut: List<json.RawJson> }

const longest_frame = 2_592_000

// As many shots, frames, pixels and test frames as a job may have.
fn largest_job(test_seconds: Int) -> Text {
  tests = List.filled_by(
    50,
    at => json.object()
      .put("frame", 1 + 400 * at)
      .put("seconds", test_seconds)
      .put("width", 32_768)
      .put("height", 32_768)
      .put("quality", "draft")
      .finish(),
  )
  fields = `"frames":20000,"width":32768,"height":32768,"quality":"final","minimum_quality":"draft"`
  shot = "\{\"name\":\"{"x".repeat(200)}\",{fields},\"test_frames\":[{tests.join(",")}]}"
  "\{\"name\":\"Tour\",\"shots\":[{List.filled(200, shot).join(",")}]}"
}

fn submit(api: web.Client, project: Str, job: Str) -> Text {
  submission = web.Request { method: "POST", body: :bytes("application/json", job.bytes) }
  json.decode<Made>(api.request("/projects/{project}/jobs", submission).body).id
}

// Frames take two and three times their tests by turns. So each report moves the job's pace, and
// revises all 200 shots.
fn run_by_pace(api: web.Client) {
  project = api.post_json<Made>("/projects", `{"name":"Hall","hours":100000000}`).id
  job = submit(api, project, largest_job(60))
  _ = api.post_json<Job>("/projects/{project}/jobs/{job}/method", `{"method":"pace"}`)

  began = Clock.monotonic()
  for frame in 1..=5_000 {
    report = json.object().put("seconds", 180 - 60 * (frame % 2)).put("quality", "draft").finish()
    call = web.Request { method: "PUT", body: :bytes("application/json", report.bytes) }
    _ = api.request("/projects/{project}/jobs/{job}/shots/1/frames/{frame}", call)
    if Clock.monotonic() - began > 2m { panic("5,000 reports should take seconds, not minutes") }
  }

  // The frames took 750,000 seconds. By neighbors, only the 200 before the next test are slowed.
  // By pace, every frame that's left takes three times its test.
  for (method, total) in [
    ("neighbors", `{"hours":532901.67,"seconds":1918446000.792}`),
    ("pace", `{"hours":1598208.34,"seconds":5753550000.000}`),
  ] {
    body = json.object().put("method", method).finish()
    switched = api.post_json<Job>("/projects/{project}/jobs/{job}/method", body)
    if switched.total.text() != total { panic("the total is wrong after a switch") }
  }

  // Each unstarted shot is cut to one frame and grown again, and the first loses the 15,000 frames
  // that it had left, at 1,440 seconds each.
  for shot in 2..=200 {
    for frames in [1, 20_000] { _ = resize(api, project, job, shot, frames) }
  }

  cut = resize(api, project, job, 1, 5_000)
  if cut.total.text() != `{"hours":1592208.34,"seconds":5731950000.000}` {
    panic("the total is wrong after a cut")
  }

  // Its finished frames stay charged when they're cut too, and its last frame then adds an hour.
  _ = resize(api, project, job, 1, 1)
  hour = `{"seconds":3600,"quality":"final"}`
  late = web.Request { method: "PUT", body: :bytes("application/json", hour.bytes) }
  reply = api.request("/projects/{project}/jobs/{job}/shots/1/frames/20000", late)
  if json.decode<Job>(reply.body).total.text() != `{"hours":1592209.34,"seconds":5731953600.000}` {
    panic("the total is wrong after a cut frame")
  }

  listed = api.get_json<FrameList>("/projects/{project}/jobs/{job}/shots/1/frames")
  if listed.frames.size != 1 or listed.cut.size != 5_000 { panic("a cut frame isn't listed") }
}

fn resize(api: web.Client, project: Str, job: Str, shot: Int, frames: Int) -> Job {
  body = json.object().put("frames", frames).finish()
  api.post_json<Job>("/projects/{project}/jobs/{job}/shots/{shot}/length", body)
}

// Starts the server, and waits until it says that it's ready.
fn start() -> exec.Child {
  program = settings.program("PROGRAM") else panic("PROGRAM isn't set")
  options = exec.Start { output: :pipe, error: :inherit, overrides: exec.any_environment() }
  :started(server) = exec.start(program, options) else panic("the server didn't start")
  if Exec.stream(server, :output)?.next() is none { panic("the server didn't start") }
  server
}

fn main() {
  url = settings.url("URL") else panic("URL isn't set")
  var api = web.Client { site: web.site(url) }, server = start()
  login = Login { name: "ann", password: "a long password" }
  token = api.post_json<Joined>("/join", json.encode(login)).token
  api.auth = web.bearer_from_secret(copy token, url)
  project = api.post_json<Made>("/projects", `{"name":"Tower","hours":100000000}`).id
  job = submit(api, project, largest_job(longest_frame))

  // This needs far more hours than a lead could grant at once.
  offer = api.get_json<Offer>("/projects/{project}/jobs/{job}").cheaper_mix
  mix = Mix { shots: offer.shots, needs_hours: offer.needs.hours }
  if mix.shots.size != 200 { panic("every shot should be lowered") }
  _ = api.post_json<Job>("/projects/{project}/jobs/{job}/mix", json.encode(mix))

  report = json.object().put("seconds", longest_frame).put("quality", "draft").finish()
  for frame in 1..=500 {
    call = web.Request { method: "PUT", body: :bytes("application/json", report.bytes) }
    _ = api.request("/projects/{project}/jobs/{job}/shots/1/frames/{frame}", call)
  }

  correction = `{"seconds":3600,"quality":"final"}`
  for frame in 1..=100 {
    path: Url = "/projects/{project}/jobs/{job}/shots/1/frames/{frame}/correction"
    qualities = api.post_json<Progress>(path, correction).qualities
    if qualities != List.filled(200, "draft") { panic("a shot's quality is wrong") }
  }

  // The frames are really on the disk. Each took just what was estimated, so the total has only
  // moved by the 719 hours that each correction gave back.
  _ = exec.stop(server, :kill, 0s)
  server = start()
  saved = api.get_json<Job>("/projects/{project}/jobs/{job}")
  if saved.status != "paused" or saved.frames_done != 500 { panic("a frame is lost") }
  if saved.total.text() != `{"hours":2879928100.00,"seconds":10367741160000.000}` {
    panic("the total is wrong")
  }

  listed = api.get_json<FrameList>("/projects/{project}/jobs/{job}/shots/1/frames")
  if listed.frames.size != 20_000 { panic("a frame isn't listed") }

  run_by_pace(api)

  // On Windows, :term is a kill.
  stopped = exec.stop(server, :term, 10s)
  if stopped is not :exited(0) and Process.system() is not :windows {
    panic("the server didn't stop cleanly")
  }
}
