// Runs the largest job through the built server. It starts in an empty folder, with the
// program's path in PROGRAM, a free port in PORT, and its address in URL.
import exec
import json { Json }
import settings
import unix
import web

data Login is Json { name: Text, password: Text }
data Joined is Json { token: Text }
data Made is Json { id: Text }
data Job is Json { status: Text, frames_done: Int, total: json.RawJson }
data Progress is Json { qualities: List<Text> }
data Offer is Json { cheaper_mix: Suggestion }
data Suggestion { shots: List<json.RawJson>, needs: Amount }
data Amount { hours: json.RawJson }
data Mix is Json { shots: List<json.RawJson>, needs_hours: json.RawJson }
data FrameList is Json { frames: List<json.RawJson>, cut: List<json.RawJson> }

const longest_frame = 2_592_000

// As many shots, frames, pixels and test frames as a job may have.
fn largest_job(test_seconds: Int) -> Text {
  tests = List.filled_by(
    50,
    at => json.object()
      .put("frame", 1 + 400 * at)
      .put("seconds", test_seconds)
      .put("width", 32_768)
      .put("height", 32_768)
      .put("quality", "draft")
      .finish(),
  )
  fields = `"frames":20000,"width":32768,"height":32768,"quality":"final","minimum_quality":"draft"`
  shot = "\{\"name\":\"{"x".repeat(200)}\",{fields},\"test_frames\":[{tests.join(",")}]}"
  "\{\"name\":\"Tour\",\"shots\":[{List.filled(200, shot).join(",")}]}"
}

// Creates a project with as many hours as it may have, and submits the largest job. Returns the
// job's path.
fn submit(api: web.Client, test_seconds: Int) -> Url {
  project = api.post_json<Made>("/projects", `{"name":"Tower","hours":100000000}`).id
  job = api.post_json<Made>("/projects/{project}/jobs", largest_job(test_seconds)).id
  "/projects/{project}/jobs/{job}"
}

// Reports a frame of the first shot.
fn report(api: web.Client, job: Url, frame: Int, seconds: Int, quality: Str) -> Job {
  body = json.object().put("seconds", seconds).put("quality", quality).finish()
  call = web.Request { method: "PUT", body: :bytes("application/json", body.bytes) }
  json.decode<Job>(api.request("{job}/shots/1/frames/{frame}", call).body)
}

fn switch_to(api: web.Client, job: Url, method: Str) -> Job {
  api.post_json<Job>("{job}/method", json.object().put("method", method).finish())
}

fn resize(api: web.Client, job: Url, shot: Int, frames: Int) -> Job {
  api.post_json<Job>("{job}/shots/{shot}/length", json.object().put("frames", frames).finish())
}

// Frames take two and three times their tests by turns. So each report moves the job's pace, and
// revises all 200 shots. Returns the job's path.
fn run_by_pace(api: web.Client) -> Url {
  job = submit(api, test_seconds: 60)
  _ = switch_to(api, job, "pace")

  began = Clock.monotonic()
  for frame in 1..=5_000 {
    _ = report(api, job, frame, 180 - 60 * (frame % 2), "draft")
    if Clock.monotonic() - began > 2m { panic("5,000 reports should take seconds, not minutes") }
  }

  // The frames took 750,000 seconds. By neighbors, only the 200 before the next test are slowed.
  // By pace, every frame that's left takes three times its test.
  for (method, total) in [
    ("neighbors", `{"hours":532901.67,"seconds":1918446000.792}`),
    ("pace", `{"hours":1598208.34,"seconds":5753550000.000}`),
  ] {
    switched = switch_to(api, job, method)
    if switched.total.text() != total { panic("the total is wrong after a switch") }
  }

  job
}

// Changes the length of each shot in the job that `run_by_pace` has left.
fn run_lengths(api: web.Client, job: Url) {
  // Each unstarted shot is cut to one frame and grown again, and the first loses the 15,000 frames
  // that it had left, at 1,440 seconds each.
  for shot in 2..=200 {
    for frames in [1, 20_000] { _ = resize(api, job, shot, frames) }
  }

  cut = resize(api, job, 1, 5_000)
  if cut.total.text() != `{"hours":1592208.34,"seconds":5731950000.000}` {
    panic("the total is wrong after a cut")
  }

  // Its finished frames stay charged when they're cut too, and its last frame then adds an hour.
  _ = resize(api, job, 1, 1)
  late = report(api, job, 20_000, 3_600, "final")
  if late.total.text() != `{"hours":1592209.34,"seconds":5731953600.000}` {
    panic("the total is wrong after a cut frame")
  }

  listed = api.get_json<FrameList>("{job}/shots/1/frames")
  if listed.frames.size != 1 or listed.cut.size != 5_000 { panic("a cut frame isn't listed") }
}

// Starts the server, and waits until it says that it's ready.
fn start() -> exec.Child {
  program = settings.program("PROGRAM") else panic("PROGRAM isn't set")
  options = exec.Start { output: :pipe, error: :inherit, overrides: exec.any_environment() }
  :started(server) = exec.start(program, options) else panic("the server didn't start")
  if Exec.stream(server, :output)?.next() is none { panic("the server didn't start") }
  server
}

fn main() {
  url = settings.url("URL") else panic("URL isn't set")
  var api = web.Client { site: web.site(url) }, server = start()
  login = Login { name: "ann", password: "a long password" }
  token = api.post_json<Joined>("/join", json.encode(login)).token
  api.auth = web.bearer_from_secret(copy token, url)
  job = submit(api, test_seconds: longest_frame)

  // This needs far more hours than a lead could grant at once.
  offer = api.get_json<Offer>(job).cheaper_mix
  mix = Mix { shots: offer.shots, needs_hours: offer.needs.hours }
  if mix.shots.size != 200 { panic("every shot should be lowered") }
  _ = api.post_json<Job>("{job}/mix", json.encode(mix))

  for frame in 1..=500 { _ = report(api, job, frame, longest_frame, "draft") }

  correction = `{"seconds":3600,"quality":"final"}`
  for frame in 1..=100 {
    path: Url = "{job}/shots/1/frames/{frame}/correction"
    qualities = api.post_json<Progress>(path, correction).qualities
    if qualities != List.filled(200, "draft") { panic("a shot's quality is wrong") }
  }

  // The frames are really on the disk. Each took just what was estimated, so the total has only
  // moved by the 719 hours that each correction gave back.
  _ = exec.stop(server, :kill, 0s)
  server = start()
  saved = api.get_json<Job>(job)
  if saved.status != "paused" or saved.frames_done != 500 { panic("a frame is lost") }
  if saved.total.text() != `{"hours":2879928100.00,"seconds":10367741160000.000}` {
    panic("the total is wrong")
  }

  listed = api.get_json<FrameList>("{job}/shots/1/frames")
  if listed.frames.size != 20_000 { panic("a frame isn't listed") }

  paced = run_by_pace(api)
  run_lengths(api, paced)

  // On Windows, :term is a kill.
  stopped = exec.stop(server, :term, 10s)
  if stopped is not :exited(0) and Process.system() is not :windows {
    panic("the server didn't stop cleanly")
  }
}
