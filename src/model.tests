// Compares the server with a plain model, which keeps no totals and calls none of the server's
// code. Each job starts with two shots of four frames, and all times are in milliseconds.
import json
import server/scenarios { Reply, kill, start }
import ./estimate { Quality }
import ./scenes {
  Team, add_job, correct, finish, lower, ms_at, new_shot, refusal_in, resize, send_mix, switch_to,
  team_with, with_server,
}
import ./shot { Method }

const hour = 3_600_000

fn weight(quality: Quality) -> Int { 1 << Int(quality) }

fn with_margin(estimate: Int) -> Int { (estimate * 5).ceil_div(4) }

// The first frame was tested at final quality. `longest` is the greatest length that it has had.
data ModelShot {
  tested: Int,
  minimum: Quality,
  frames: Int = 4,
  longest: Int = 4,
  quality: Quality = :final,
  real: Map<Int, (Int, Quality)> = Map(),
}

fn ModelShot.frames_left(self) -> Int { @frames - @real.count((frame, _) => frame <= @frames) }

fn ModelShot.known(self, frame: Int) -> Int? {
  if @real.get(frame) is some((ms, quality)) { return ms / weight(quality) }
  if frame == 1 { @tested / 8 } else { none }
}

fn ModelShot.estimate(self) -> Int {
  var total = 0, low = 1, first = 0
  for frame in 1..=@frames {
    if @known(frame) is some(ms) {
      low = frame
      first = ms
    }

    if @real.has(frame) { continue }
    total += first
    for high in frame + 1..=@longest {
      last = @known(high) else continue
      total += ((last - first) * (frame - low)).ceil_div(high - low)
      break
    }
  }

  total * weight(@quality)
}

fn middle(values: [Int]) -> Int? { values.sorted().get(values.size / 2) }

// Every frame's baseline is the test, and in so short a shot every finished frame is near enough.
fn ModelShot.pace(self) -> Int? {
  if @real.size < 3 { return none }
  middle(@real.map((_, (ms, quality)) => (100 * ms / weight(quality)).ceil_div(@tested / 8)))
}

fn ModelShot.estimate_by_pace(self, job_pace: Int?) -> Int {
  pace = @pace() else max(job_pace else 100, 100)
  @frames_left() * (pace * @tested / 8).ceil_div(100) * weight(@quality)
}

type Status = running | paused | done | canceled

// A suggestion's `shots`, and the hours that it `needs`, as they were shown.
data Offer { shots: Text, needs: Text }

fn offer_in(job: Reply) -> Offer? {
  if not job.contains("cheaper_mix") { return none }
  Offer { shots: job.json_at("cheaper_mix.shots"), needs: job.json_at("cheaper_mix.needs.hours") }
}

// `offers` has each suggestion that the job has had.
data ModelJob {
  path: Text,
  method: Method,
  shots: List<ModelShot>,
  status: Status = :paused,
  reserved: Int = 0,
  offers: List<Offer> = [],
}

fn ModelJob.is_open(self) -> Bool { @status is :running | :paused }

fn ModelJob.spent(self) -> Int { @shots.sum(shot => shot.real.values().sum(real => real.0)) }

fn ModelJob.estimate(self) -> Int {
  if not @is_open() { return 0 }
  if @method is :neighbors { return @shots.sum(each => each.estimate()) }
  pace = middle(@shots.filter_map(each => each.pace()))
  @shots.sum(each => each.estimate_by_pace(pace))
}

data Model { allowance: Int, jobs: List<ModelJob> = [] }

fn Model.free(self) -> Int { @allowance - @jobs.sum(job => job.spent() + job.reserved) }

fn Model.start_if_it_fits(edit self, at: Int) -> Bool {
  wanted = with_margin(@jobs[at].estimate())
  if wanted > @free() + @jobs[at].reserved { return false }
  @jobs[at].status = :running
  @jobs[at].reserved = wanted
  true
}

// `rise` is the time of a new frame, or how much longer a corrected one is, if it is.
fn Model.revise(edit self, at: Int, rise: Int) {
  room = @free() + @jobs[at].reserved
  edit job = @jobs[at]
  if job.status is :running and job.estimate() > room { job.status = :paused }
  if job.is_open() and job.estimate() == 0 { job.status = :done }
  limit = if job.status is :running { room } else { max(job.reserved - rise, 0) }
  job.reserved = min(with_margin(job.estimate()), limit)

  // Hours that the frame really used come out of what's spare, and then out of running jobs.
  for spares_running in [true, false] {
    for other in reverse 0..@jobs.size {
      kept = if spares_running and @jobs[other].status is :running {
        @jobs[other].estimate()
      } else {
        0
      }

      taken = min(max(-@free(), 0), @jobs[other].reserved - kept)
      @jobs[other].reserved -= taken
      if taken > 0 and not spares_running { @jobs[other].status = :paused }
    }
  }
}

// A JobIndex counts back from the newest job, and a FrameIndex counts round its finished frames.
// A report's FrameNumber counts round every frame that its shot has had.
type JobIndex = Int where 0 <= it <= 2
type ShotIndex = Int where 0 <= it <= 1
type FrameNumber = Int where 1 <= it <= 8
type FrameIndex = Int where 0 <= it <= 7
type FrameHours = Int where 1 <= it <= 12
type TestHours = Int where 1 <= it <= 3
type GivenHours = Int where 0 <= it <= 90

type Decision =
  | report(ShotIndex, FrameNumber, FrameHours, Quality)
  | report_all(FrameHours)
  | correct(FrameIndex, FrameHours, Quality)
  | resume(GivenHours)
  | take_mix(is_guarded: Bool)
  | lower(ShotIndex, Quality)
  | switch(Method)
  | resize(ShotIndex, FrameNumber, Bool?)
  | cancel

type Action =
  | submit(TestHours, Quality, Method)
  | on_job(JobIndex, Decision)
  | allow(GivenHours)
  | crash

type Actions = List<Action> where it.size <= 30

fn Model.submit(edit self, team: Team, hours_each: Int, minimum: Quality, method: Method) {
  path = add_job(
    team.artist,
    team.project,
    [new_shot(4, hours_each, minimum), new_shot(4, 1)],
    method: method,
  )
  shots = [
    ModelShot { tested: hours_each * hour, minimum },
    ModelShot { tested: hour, minimum: :draft },
  ]
  @jobs.push(ModelJob { path, method, shots })
  _ = @start_if_it_fits(@jobs.size - 1)
}

fn Model.report(
  edit self,
  team: Team,
  at: Int,
  shot: Int,
  frame: Int,
  hours: Int,
  quality: Quality,
) {
  // Like many clients, this farm sends a key with every write, and the same key when it retries.
  key = "job-{at}-shot-{shot}-frame-{frame}-{hours}-{quality.name}"
  farm = team.farm.with_header("idempotency-key", key)
  reply = finish(farm, @jobs[at].path, frame, hours * 1h, shot + 1, quality)
  real = (hours * hour, quality)
  if @jobs[at].shots[shot].real.get(frame) is some(earlier) {
    if earlier != real {
      expect reply.status() == 409
      return
    }
  } else {
    @jobs[at].shots[shot].real[frame] = real
    @revise(at, real.0)
  }

  @expect_progress(reply, at)
}

fn Model.correct(edit self, team: Team, at: Int, index: Int, hours: Int, quality: Quality) {
  var finished = List<(Int, Int, (Int, Quality))>()
  for shot, each in @jobs[at].shots {
    for frame, real in each.real { finished.push((shot, frame, real)) }
  }

  // If there's nothing to correct yet, the farm supplies something.
  if finished.is_empty() {
    (shot, frame) = (index / 4, index % @jobs[at].shots[index / 4].frames + 1)
    expect correct(team.lead, @jobs[at].path, frame, hours * 1h, shot + 1, quality).status() == 409
    @report(team, at, shot, frame, 3, :final)
    return @correct(team, at, index, hours, quality)
  }

  (shot, frame, earlier) = finished[index % finished.size]
  reply = correct(team.lead, @jobs[at].path, frame, hours * 1h, shot + 1, quality)
  real = (hours * hour, quality)
  if real != earlier {
    @jobs[at].shots[shot].real[frame] = real
    @revise(at, max(real.0 - earlier.0, 0))
  }

  @expect_progress(reply, at)
}

// The farm goes by this reply, so even a repeat's has to show the job as it is now.
fn Model.expect_progress(self, reply: Reply, at: Int) {
  expect reply.status() == 200 and reply.text_at("status") == @jobs[at].status.name
  expect ms_at(reply, "spent") == @jobs[at].spent()
  expect ms_at(reply, "estimate") == @jobs[at].estimate()
  expect reply.json_at("qualities") == json.encode(@jobs[at].shots.map(each => each.quality))
}

fn Model.repeat_reports(edit self, team: Team, at: Int) {
  for shot, earlier in copy @jobs[at].shots {
    for frame, (ms, quality) in earlier.real { @report(team, at, shot, frame, ms / hour, quality) }
  }
}

fn Model.take_mix(edit self, team: Team, at: Int, is_guarded: Bool) {
  offer = team.artist.get(@jobs[at].path)
  is_short = with_margin(@jobs[at].estimate()) > @free() + @jobs[at].reserved
  can_save = @jobs[at].shots.any(shot => shot.quality != shot.minimum and shot.frames_left() > 0)
  expect offer.contains("cheaper_mix") == (@jobs[at].status is :paused and is_short and can_save)
  Offer { shots, needs } = offer_in(offer) else return

  for i in 0..offer.int_at("cheaper_mix.shots.size") {
    edit shot = @jobs[at].shots[offer.int_at("cheaper_mix.shots.{i}.shot") - 1]
    quality = Quality.from_name(offer.text_at("cheaper_mix.shots.{i}.quality"))
      else panic("no such quality")
    expect weight(shot.minimum) <= weight(quality) < weight(shot.quality)
    shot.quality = quality
  }

  reply = send_mix(team.artist, @jobs[at].path, shots, if is_guarded { needs } else { none })
  expect reply.status() == 200
  if needs != "0.00" {
    expect reply.json_at("needs") == offer.json_at("cheaper_mix.needs")
  }

  expect ms_at(offer, "cheaper_mix.estimate") == @jobs[at].estimate()
  expect @start_if_it_fits(at) == (ms_at(offer, "cheaper_mix.needs") == 0)
}

// Sends each suggestion that a job has had but no longer has. None of them may change anything.
fn Model.send_stale_mixes(edit self, team: Team) {
  for edit job in @jobs {
    present = offer_in(team.artist.get(job.path))
    for offer in job.offers.filter(offer => present != offer) {
      expect refusal_in(send_mix(team.artist, job.path, offer.shots, offer.needs))
        == if job.is_open() { "409 stale_mix" } else { "409 job_ended" }
    }

    if present is some(offer) { job.offers.push_unique(offer) }
  }
}

// A mix of the artist's own, which unlike a suggested one may be for a running job.
fn Model.lower(edit self, team: Team, at: Int, shot: Int, quality: Quality) {
  earlier = @jobs[at].shots[shot]
  saves =
    @jobs[at].is_open() and earlier.frames_left() > 0 and weight(quality) < weight(earlier.quality)
  if not saves or weight(quality) < weight(earlier.minimum) { return }

  expect lower(team.artist, @jobs[at].path, quality, shot + 1).status() == 200
  @jobs[at].shots[shot].quality = quality
  _ = @start_if_it_fits(at)
}

fn Model.switch(edit self, team: Team, at: Int, method: Method) {
  expect switch_to(team.lead, @jobs[at].path, method).status()
    == if @jobs[at].is_open() { 200 } else { 409 }
  if not @jobs[at].is_open() or method == @jobs[at].method { return }
  @jobs[at].method = method
  @revise(at, 0)
}

fn Model.resize(edit self, team: Team, at: Int, shot: Int, frames: Int, ends_job: Bool?) {
  earlier = @jobs[at].shots[shot]
  left = @jobs[at].shots.sum(each => each.frames_left())
    - earlier.frames_left()
    + ModelShot { ..earlier, frames }.frames_left()
  works = @jobs[at].is_open() and (left > 0 or ends_job == true)
  reply = resize(team.artist, @jobs[at].path, frames, shot + 1, ends_job)
  expect reply.status() == if works { 200 } else { 409 }
  if not works or frames == earlier.frames { return }
  @jobs[at].shots[shot].frames = frames
  @jobs[at].shots[shot].longest = max(earlier.longest, frames)
  @revise(at, 0)
}

// Reports every frame past a shot's end, and the first one that the shot has never had.
fn Model.report_cut_frames(edit self, team: Team, at: Int, shot: Int) {
  earlier = @jobs[at].shots[shot]
  for frame in earlier.frames + 1..=earlier.longest {
    @report(team, at, shot, frame, 2, :final)
    @expect_same(team)
  }

  expect finish(team.farm, @jobs[at].path, earlier.longest + 1, 2h, shot + 1).status() == 404
}

fn Model.decide(edit self, team: Team, at: Int, decision: Decision) {
  path = copy @jobs[at].path
  match decision {
    :report(shot, frame, hours, quality) =>
      @report(team, at, shot, (frame - 1) % @jobs[at].shots[shot].longest + 1, hours, quality)
    :report_all(hours) => for shot, each in copy @jobs[at].shots {
      for frame in 1..=each.frames {
        @report(team, at, shot, frame, hours, :final)
        @expect_same(team)
      }
    }
    :correct(index, hours, quality) => @correct(team, at, index, hours, quality)
    :resume(extra) => {
      @allowance += extra * hour
      works = @jobs[at].status is :paused and @start_if_it_fits(at)
      if not works { @allowance -= extra * hour }
      reply = team.lead.post("{path}/resume", json.object().put("extra_hours", extra).finish())
      expect reply.status() == if works { 200 } else { 409 }
    }
    :take_mix(is_guarded) => @take_mix(team, at, is_guarded)
    :lower(shot, quality) => @lower(team, at, shot, quality)
    :switch(method) => @switch(team, at, method)
    :resize(shot, frames, ends_job) => @resize(team, at, shot, frames, ends_job)
    :cancel => {
      expect team.artist.post("{path}/cancel", "").status()
        == if @jobs[at].is_open() { 200 } else { 409 }
      if @jobs[at].is_open() { @jobs[at].status = :canceled }
      @jobs[at].reserved = 0
    }
  }
}

fn Model.allow(edit self, team: Team, hours: Int) {
  works = hours * hour >= min(@allowance, @allowance - @free())
  reply = team.lead.put("{team.project}/allowance", json.object().put("hours", hours).finish())
  expect reply.status() == if works { 200 } else { 409 }
  if works { @allowance = hours * hour }
}

fn Model.expect_same(self, team: Team) {
  project = team.lead.get(team.project)
  expect ms_at(project, "allowance") == @allowance
  expect ms_at(project, "free") - ms_at(project, "overdrawn") == @free()
  listed = team.lead.get("{team.project}/jobs")
  for at, job in @jobs {
    row = "jobs.{@jobs.size - 1 - at}"
    expect listed.text_at("{row}.status") == job.status.name
    expect listed.text_at("{row}.method") == job.method.name
    expect listed.int_at("{row}.frames") == job.shots.sum(each => each.frames)
    expect listed.int_at("{row}.frames_done")
      == job.shots.sum(each => each.frames - each.frames_left())
    expect ms_at(listed, "{row}.spent") == job.spent()
    expect ms_at(listed, "{row}.estimate") == job.estimate()
    expect ms_at(listed, "{row}.reserved") == job.reserved
  }
}

test "the server agrees with a plain model" (methods: [Method; 3], actions: Actions)
    with scenarios {
  set_time_limit(120s)
  with_server(() => {
    team = team_with(35)
    var model = Model { allowance: 35 * hour }
    for at, hours_each in [1, 1, 2] { model.submit(team, hours_each, :preview, methods[at]) }
    for action in actions {
      match action {
        :submit(hours_each, minimum, method) => model.submit(team, hours_each, minimum, method)
        :on_job(back, decision) => model.decide(team, model.jobs.size - 1 - back, decision)
        :allow(hours) => model.allow(team, hours)
        :crash => {
          kill()
          start([])
        }
      }

      model.send_stale_mixes(team)
      model.expect_same(team)
    }

    // Few drawn reports are repeats, so each one is sent again after all that has happened since.
    for at in 0..model.jobs.size { model.repeat_reports(team, at) }
    model.expect_same(team)

    // And few drawn corrections take back a rise, so each job gets a rise and then a fall.
    for at in 0..model.jobs.size {
      for hours in [8, 1] {
        model.correct(team, at, 0, hours, :final)
        model.send_stale_mixes(team)
        model.expect_same(team)
      }
    }

    // Few drawn jobs have a suggestion to take, so each is slowed down until it's likely to.
    for at in 0..model.jobs.size {
      model.correct(team, at, 0, 6, :final)
      model.take_mix(team, at, is_guarded: true)
      model.expect_same(team)
    }

    // Nor do many drawn lengths finish a job, so each shot is cut as far as it will go.
    for at, job in copy model.jobs {
      for shot in 0..job.shots.size {
        model.report(team, at, shot, 1, 1, :final)
        for ends_job in [none, some(true)] {
          model.resize(team, at, shot, 1, ends_job)
          model.expect_same(team)
        }

        // The farm may have been rendering any of the frames that were cut.
        model.report_cut_frames(team, at, shot)
      }
    }
  })
}
