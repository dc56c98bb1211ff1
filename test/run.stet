// Runs the largest job through the built server. It starts in an empty folder, with the
// program's path in PROGRAM, a free port in PORT, and its address in URL.
import exec
import json { Json }
import settings
import unix
import web

data Login is Json { name: Text, password: Text }
data Joined is Json { token: Text }
data Made is Json { id: Text }
data Job is Json { status: Text, frames_done: Int, total: json.RawJson }
data Progress is Json { qualities: List<Text> }
data Offer is Json { cheaper_mix: Mix }
data Mix is Json { shots: List<json.RawJson> }
data FrameList is Json { frames: List<json.RawJson> }

const longest_frame = 2_592_000

// As many shots, frames, pixels, test frames and seconds as a job may have.
fn largest_job() -> Text {
  tests = List.filled_by(
    50,
    at => json.object()
      .put("frame", 1 + 400 * at)
      .put("seconds", longest_frame)
      .put("width", 32_768)
      .put("height", 32_768)
      .put("quality", "draft")
      .finish(),
  )
  fields = `"frames":20000,"width":32768,"height":32768,"quality":"final","minimum_quality":"draft"`
  shot = "\{\"name\":\"{"x".repeat(200)}\",{fields},\"test_frames\":[{tests.join(",")}]}"
  "\{\"name\":\"Tour\",\"shots\":[{List.filled(200, shot).join(",")}]}"
}

// Starts the server, and waits until it says that it's ready.
fn start() -> exec.Child {
  program = settings.program("PROGRAM") else panic("PROGRAM isn't set")
  options = exec.Start { output: :pipe, error: :inherit, overrides: exec.any_environment() }
  :started(server) = exec.start(program, options) else panic("the server didn't start")
  if Exec.stream(server, :output)?.next() is none { panic("the server didn't start") }
  server
}

fn main() {
  url = settings.url("URL") else panic("URL isn't set")
  var api = web.Client { site: web.site(url) }, server = start()
  login = Login { name: "ann", password: "a long password" }
  token = api.post_json<Joined>("/join", json.encode(login)).token
  api.auth = web.bearer_from_secret(copy token, url)
  project = api.post_json<Made>("/projects", `{"name":"Tower","hours":100000000}`).id
  submission = web.Request { method: "POST", body: :bytes("application/json", largest_job().bytes) }
  job = json.decode<Made>(api.request("/projects/{project}/jobs", submission).body).id

  mix = api.get_json<Offer>("/projects/{project}/jobs/{job}").cheaper_mix
  if mix.shots.size != 200 { panic("every shot should be lowered") }
  _ = api.post_json<Job>("/projects/{project}/jobs/{job}/mix", json.encode(mix))

  report = json.object().put("seconds", longest_frame).put("quality", "draft").finish()
  for frame in 1..=500 {
    call = web.Request { method: "PUT", body: :bytes("application/json", report.bytes) }
    _ = api.request("/projects/{project}/jobs/{job}/shots/1/frames/{frame}", call)
  }

  correction = `{"seconds":3600,"quality":"final"}`
  for frame in 1..=100 {
    path: Url = "/projects/{project}/jobs/{job}/shots/1/frames/{frame}/correction"
    qualities = api.post_json<Progress>(path, correction).qualities
    if qualities != List.filled(200, "draft") { panic("a shot's quality is wrong") }
  }

  // The frames are really on the disk. Each took just what was estimated, so the total has only
  // moved by the 719 hours that each correction gave back.
  _ = exec.stop(server, :kill, 0s)
  server = start()
  saved = api.get_json<Job>("/projects/{project}/jobs/{job}")
  if saved.status != "paused" or saved.frames_done != 500 { panic("a frame is lost") }
  if saved.total.text() != `{"hours":2879928100.00,"seconds":10367741160000.000}` {
    panic("the total is wrong")
  }

  listed = api.get_json<FrameList>("/projects/{project}/jobs/{job}/shots/1/frames")
  if listed.frames.size != 20_000 { panic("a frame isn't listed") }

  // On Windows, :term is a kill.
  stopped = exec.stop(server, :term, 10s)
  if stopped is not :exited(0) and Process.system() is not :windows {
    panic("the server didn't stop cleanly")
  }
}
