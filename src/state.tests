// These tests break each rule in `State.rules` on purpose. The routes never do, so nothing else
// would notice if a rule were weakened or removed.
import ./estimate { FrameMs, ImageSize, Quality }
import ./shot { Plan }

fn put_project(edit state: State, id: Str, name: Name = "Tower") {
  state.projects.put(id, Private(id, Project { name, creator: "lea", ledger: Ledger(0) }))
}

// Returns the rule that `user_id` breaks by making this edit, or its message if it has one. At the
// start, project "p" has Lea as its lead, Art as an artist and a farm, and has been through
// `prepare`.
fn broken_after(prepare: fn(edit State), user_id: Str, make_edit: fn(edit State)) -> Text? {
  var before = State {}
  put_project(edit before, "p")
  before.roles.put(("p", "lea"), :lead)
  before.roles.put(("p", "art"), :artist)
  before.roles.put(("p", "farm"), :farm)
  prepare(edit before)
  var after = copy before, tx = saved_state.fake_tx(user_id, Moment.epoch())
  make_edit(edit after)
  saved_state.run_rules(before, after, edit tx)
  tx.broken_rule.map(rule => "{rule.text()}")
}

fn broken_by(user_id: Str, make_edit: fn(edit State)) -> Text? {
  broken_after(_ => {}, user_id, make_edit)
}

test "a row stays under its own project" {
  project = Project { name: "Tower", creator: "lea", ledger: Ledger(0) }
  expect broken_by("lea", state => state.projects.put("p", Private("q", project)))
    == "a row stays under its own project"
}

test "only its team changes a project" {
  expect broken_by("art", state => put_project(edit state, "p", "Hall")) is none
  expect broken_by("bo", state => put_project(edit state, "p", "Hall"))
    == "only its team changes a project"
}

// The job is canceled, so it needs no hold in the ledger.
fn put_job(edit state: State, id: Str, owner: Str = "p") {
  job = Job { name: "Lobby", artist: "art", frames: 1, is_canceled: true }
  state.jobs.put(("p", id), Private(owner, job))
}

test "a job is kept under its project, by its team" {
  expect broken_by("art", state => put_job(edit state, "k")) is none
  expect broken_by("art", state => put_job(edit state, "k", owner: "q"))
    == "a row stays under its own project"
  expect broken_by("bo", state => put_job(edit state, "k")) == "only its team changes a project"
}

test "a project has at most 10,000 jobs" {
  expect broken_by("art", state => for i in 0..10_000 { put_job(edit state, "{i}") }) is none
  expect broken_by("art", state => for i in 0..10_001 { put_job(edit state, "{i}") })
    == "A project can have 10,000 jobs."
}

test "only a lead changes the team, though anyone may leave it" {
  expect broken_by("lea", state => state.roles.put(("p", "art"), :lead)) is none
  expect broken_by("art", state => state.roles.remove(("p", "art"))) is none
  expect broken_by("art", state => state.roles.put(("p", "art"), :lead)) is not none
  expect broken_by("bo", state => state.roles.put(("p", "bo"), :farm)) is not none
  expect broken_by("bo", state => state.roles.remove(("p", "art"))) is not none
}

test "a team has at most 1,000 members" {
  expect broken_by("lea", state => for i in 3..1_000 { state.roles.put(("p", "{i}"), :farm) })
    is none
  expect broken_by("lea", state => for i in 3..1_001 { state.roles.put(("p", "{i}"), :farm) })
    == "A team can have 1,000 members."
}

test "a member creates at most 1,000 projects" {
  expect broken_by("lea", state => for i in 1..1_000 { put_project(edit state, "{i}") }) is none
  expect broken_by("lea", state => for i in 1..1_001 { put_project(edit state, "{i}") })
    == "You can create 1,000 projects."
}

fn two_frame_shot(minimum: Quality = :draft) -> Shot {
  size = ImageSize { width: 1, height: 1 }
  plan = Plan { name: "Atrium", frames: 2, size, minimum, tests: Map.of_pairs([(1, 1)]) }
  Shot.start(plan, :final, :neighbors) else panic("no minimum is above final")
}

fn edit_ledger(edit state: State, change: fn(edit Ledger)) {
  var project = copy peek(state.projects.get("p") else panic("there's a project"))
  change(edit project.ledger)
  state.projects.put("p", Private("p", project))
}

fn edit_job(edit state: State, change: fn(edit Job)) {
  var job = copy peek(state.jobs.get(("p", "j")) else panic("there's a job"))
  change(edit job)
  state.jobs.put(("p", "j"), Private("p", job))
}

fn open_job(edit state: State) {
  state.jobs.put(("p", "j"), Private("p", Job { name: "Lobby", artist: "art", frames: 2 }))
  state.shots.put(("p", "j", 1), Private("p", two_frame_shot()))
  edit_ledger(edit state, ledger => ledger.submit("j", 16))
}

type Slip = frame_not_saved | shot_not_revised | job_not_charged | charged_twice | old_estimate_kept

// Saves the open job's first frame, and revises its shot and its job, as a route with this bug
// would. It leaves the ledger to the caller, and returns the shot's new estimate for that.
fn put_frame(edit state: State, ms: FrameMs, quality: Quality = :final, slip: Slip? = none) -> Ms {
  render = Render { ms, quality }
  if slip != :frame_not_saved { state.frames.put(("p", "j", 1, 1), Private("p", render)) }

  var revised = two_frame_shot()
  if slip != :shot_not_revised { revised.revise(Map.of_pairs([(1, render)])) }
  state.shots.put(("p", "j", 1), Private("p", revised))

  if slip != :job_not_charged {
    edit_job(edit state, job => (job.frames_done, job.spent) = (1, ms))
  }

  revised.estimate()
}

// Finishes that frame in just the time that was estimated, and charges the project for it.
fn finish_frame(edit state: State, slip: Slip? = none) {
  estimate = put_frame(edit state, 8, slip: slip)
  charge = if slip == :charged_twice { 16 } else { 8 }
  left = if slip == :old_estimate_kept { 16 } else { estimate }
  edit_ledger(edit state, ledger => ledger.revise(0, charge, left))
}

test "a finished frame is charged once, and isn't estimated any more" {
  expect broken_after(open_job, "farm", state => finish_frame(edit state)) is none

  slip = each(Slip.all)
  rule = match slip {
    :frame_not_saved | :charged_twice => "a finished frame is charged once to its project"
    :job_not_charged => "a project has spent what its jobs have"
    :shot_not_revised => "a finished frame isn't estimated any more"
    :old_estimate_kept => "a job's estimate is the total of its shots'"
  }

  expect broken_after(open_job, "farm", state => finish_frame(edit state, slip)) == rule
}

test "only the farm or a lead finishes a frame" {
  expect broken_after(open_job, each("farm", "lea"), state => finish_frame(edit state)) is none
  expect broken_after(open_job, "art", state => finish_frame(edit state))
    == "only the farm or a lead finishes a frame"
}

test "a job's estimate changes only with its shots" {
  broken = broken_after(open_job, "lea", state => {
    edit_ledger(edit state, ledger => ledger.lower_estimate(0, 15))
  })

  expect broken == "a job's estimate is the total of its shots'"
}

test "a shot belongs to a job" {
  expect broken_by("lea", state => state.shots.put(("p", "k", 1), Private("p", two_frame_shot())))
    == "a shot belongs to a job"
}

fn resume_job(edit state: State) {
  edit_ledger(edit state, ledger => { _ = ledger.resume(0, 20) })
}

test "only a lead changes the allowance" {
  expect broken_after(open_job, "lea", resume_job) is none
  expect broken_after(open_job, "art", resume_job) == "only a lead changes the allowance"
}

test "a shot's plan changes only in its length" {
  other = Private("p", two_frame_shot(minimum: :preview))
  expect broken_after(open_job, "lea", state => state.shots.put(("p", "j", 1), other))
    == "a shot's plan changes only in its length"

  // Nor can it be removed, and then put back with another minimum.
  expect broken_after(open_job, "lea", state => state.shots.remove(("p", "j", 1)))
    == "a row stays under its own project"
}

// Gives the open job's shot this quality, and the job the estimate that goes with it.
fn apply_mix(edit state: State, quality: Quality) {
  var lowered = two_frame_shot()
  expect lowered.lower_to(quality)
  state.shots.put(("p", "j", 1), Private("p", lowered))
  edit_ledger(edit state, ledger => ledger.lower_estimate(0, lowered.estimate()))
}

test "a shot's quality is never raised" {
  expect broken_after(open_job, "art", state => apply_mix(edit state, :draft)) is none

  broken = broken_after(
    state => {
      open_job(edit state)
      apply_mix(edit state, :draft)
    },
    "lea",
    state => state.shots.put(("p", "j", 1), Private("p", two_frame_shot())),
  )

  expect broken == "a shot's quality is never raised"
}

fn cancel_job(edit state: State) {
  edit_job(edit state, job => job.is_canceled = true)
  edit_ledger(edit state, ledger => ledger.close(0))
}

type HoldSlip =
  | hold_dropped
  | hold_doubled
  | hold_for_no_job
  | job_without_hold
  | canceled_with_hold
  | done_with_hold

test "a job has a hold in its ledger exactly while it's open" {
  expect broken_by("art", open_job) is none
  expect broken_after(open_job, "art", cancel_job) is none

  slip = each(HoldSlip.all)
  broken = broken_after(open_job, "lea", state => match slip {
    :hold_dropped => edit_ledger(edit state, ledger => ledger.close(0))
    :hold_doubled => edit_ledger(edit state, ledger => ledger.submit("j", 16))
    :hold_for_no_job => edit_ledger(edit state, ledger => ledger.submit("k", 0))
    :job_without_hold => {
      state.jobs.put(("p", "k"), Private("p", Job { name: "Roof", artist: "art", frames: 1 }))
    }
    :canceled_with_hold => edit_job(edit state, job => job.is_canceled = true)
    :done_with_hold => edit_job(edit state, job => job.frames_done = 2)
  })

  expect broken == "a job has a hold in its ledger exactly while it's open"
}

test "a canceled job stays canceled" {
  broken = broken_after(
    state => {
      open_job(edit state)
      cancel_job(edit state)
    },
    "lea",
    state => {
      edit_job(edit state, job => job.is_canceled = false)
      edit_ledger(edit state, ledger => ledger.submit("j", 16))
    },
  )

  expect broken == "a canceled job stays canceled"
}

// Art's job is paused, though the project now has the hours for it. Cal is another artist.
fn job_that_could_run(edit state: State) {
  state.roles.put(("p", "cal"), :artist)
  open_job(edit state)
  edit_ledger(edit state, ledger => { expect ledger.set_allowance(100) })
}

fn resume_for_nothing(edit state: State) {
  edit_ledger(edit state, ledger => { expect ledger.resume(0, 0) })
}

test "only a lead restarts a job, or its artist by making it cheaper" {
  rule = "only a lead restarts a job, or its artist by making it cheaper"
  for user in ["lea", "art", "cal", "farm"] {
    resumed = broken_after(job_that_could_run, user, resume_for_nothing)
    expect if user == "lea" { resumed is none } else { resumed == rule }

    lowered = broken_after(job_that_could_run, user, state => apply_mix(edit state, :draft))
    expect if user == "lea" or user == "art" { lowered is none } else { lowered == rule }
  }
}

// Adds a job like the open one, with the ledger's next hold.
fn second_job(edit state: State) {
  state.jobs.put(("p", "k"), Private("p", Job { name: "Roof", artist: "art", frames: 2 }))
  state.shots.put(("p", "k", 1), Private("p", two_frame_shot()))
  edit_ledger(edit state, ledger => ledger.submit("k", 16))
}

test "a paused job isn't restarted by its own frame, whoever reports it" {
  (user, rule) = each(
    ("lea", "a paused job never restarts by itself"),
    ("farm", "only a lead restarts a job, or its artist by making it cheaper"),
    ("art", "only the farm or a lead finishes a frame"),
  )

  broken = broken_after(job_that_could_run, user, state => {
    finish_frame(edit state)
    resume_for_nothing(edit state)
  })

  expect broken == rule
}

test "a paused job isn't restarted by the end of another" {
  broken = broken_after(
    state => {
      open_job(edit state)
      second_job(edit state)
      edit_ledger(edit state, ledger => { expect ledger.resume(0, 20) })
    },
    "lea",
    state => {
      cancel_job(edit state)
      resume_for_nothing(edit state)
    },
  )

  expect broken == "a paused job never restarts by itself"
}

// Both jobs run, and between them have reserved all 40 of the project's milliseconds.
fn two_running_jobs(edit state: State) {
  edit_ledger(edit state, ledger => { expect ledger.set_allowance(40) })
  open_job(edit state)
  second_job(edit state)
}

test "a frame may pause its own job, and may use another's hours once its own are gone" {
  ms: FrameMs = each(16, 32, 800)
  broken = broken_after(two_running_jobs, "farm", state => {
    left = put_frame(edit state, ms)
    edit_ledger(edit state, ledger => ledger.revise(0, ms, left))
  })

  expect broken is none
}

fn one_frame_done(edit state: State) {
  two_running_jobs(edit state)
  finish_frame(edit state)
}

// Says that the finished frame was only a draft, which raises the estimate and pauses its job.
fn correct_quality(edit state: State) {
  left = put_frame(edit state, 8, :draft)
  edit_ledger(edit state, ledger => {
    ledger.revise(0, 0, left)
    expect not ledger.holds[0].is_running
  })
}

test "only a lead changes a finished frame, and nobody removes one" {
  expect broken_after(one_frame_done, "lea", correct_quality) is none
  expect broken_after(one_frame_done, "farm", correct_quality)
    == "only a lead changes a finished frame"
  expect broken_after(one_frame_done, "lea", state => state.frames.remove(("p", "j", 1, 1)))
    == "a row stays under its own project"
}

test "a corrected frame is charged just the difference" {
  for charge in [0, 2, 10] {
    broken = broken_after(one_frame_done, "lea", state => {
      left = put_frame(edit state, 10)
      edit_ledger(edit state, ledger => ledger.revise(0, charge, left))
    })

    expect if charge == 2 {
      broken is none
    } else {
      broken == "a finished frame is charged once to its project"
    }
  }
}

test "a corrected quality never pauses another job" {
  broken = broken_after(one_frame_done, "lea", state => {
    correct_quality(edit state)
    edit_ledger(edit state, ledger => {
      ledger.close(1)
      expect ledger.set_allowance(20)
      ledger.submit("k", 16)
    })
  })

  expect broken == "an estimate never takes another job's hours"
}

test "an estimate never takes another job's hours" {
  // The slow job's hold is booked first, so the other job comes back paused, with nothing.
  broken = broken_after(two_running_jobs, "lea", state => {
    left = put_frame(edit state, 16)
    edit_ledger(edit state, ledger => {
      ledger.close(1)
      ledger.revise(0, 16, left)
      ledger.submit("k", 16)
    })
  })

  expect broken == "an estimate never takes another job's hours"
}

test "a frame uses its own job's hours before another's" {
  // It's charged as if its job had been canceled, so the newer job's margin goes first.
  broken = broken_after(two_running_jobs, "lea", state => {
    left = put_frame(edit state, 2)
    edit_ledger(edit state, ledger => {
      ledger.record_late_frame(2)
      ledger.lower_estimate(0, left)
      _ = ledger.set_allowance(ledger.spent + ledger.reserved())
    })
  })

  expect broken == "an estimate never takes another job's hours"
}

// Switches the open job to `pace`, which leaves its estimate as it was.
fn switch_method(edit state: State) {
  var revised = two_frame_shot()
  revised.reestimate(Map(), :pace, 100)
  state.shots.put(("p", "j", 1), Private("p", revised))
  edit_job(edit state, job => job.method = :pace)
}

test "only a lead switches a job's method" {
  expect broken_after(open_job, "lea", switch_method) is none
  expect broken_after(open_job, each("art", "farm"), switch_method)
    == "only a lead switches a job's method"
}

type SwitchSlip = restarts | charges | adds_hours | ends_another_job

test "a switch charges nothing, restarts nothing and changes no other job" {
  slip = each(SwitchSlip.all)
  broken = broken_after(
    state => {
      job_that_could_run(edit state)
      second_job(edit state)
    },
    "lea",
    state => {
      match slip {
        :restarts => resume_for_nothing(edit state)
        :charges => finish_frame(edit state)
        :adds_hours => edit_ledger(edit state, ledger => { expect ledger.set_allowance(101) })
        :ends_another_job => {
          put_job(edit state, "k")
          edit_ledger(edit state, ledger => ledger.close(1))
        }
      }

      edit_job(edit state, job => job.method = :pace)
    },
  )

  expect broken == "a switch charges nothing, restarts nothing and changes no other job"
}

// Cuts one of the open job's shots to a single frame, at this quality.
fn cut_shot(edit state: State, number: Int = 1, quality: Quality = :final) {
  var cut = two_frame_shot()
  cut.set_length(1, Map())
  expect cut.lower_to(quality)
  edit_job(edit state, job => job.frames -= 1)
  put_cheaper_shot(edit state, number, cut)
}

// Saves `cheaper` in place of a `two_frame_shot`, and takes the saving off the job's estimate.
fn put_cheaper_shot(edit state: State, number: Int, cheaper: Shot) {
  state.shots.put(("p", "j", number), Private("p", cheaper))
  saving = two_frame_shot().estimate() - cheaper.estimate()
  edit_ledger(edit state, ledger => ledger.revise(0, 0, ledger.holds[0].estimate - saving))
}

test "only a lead or the job's artist changes a length" {
  expect broken_after(job_that_could_run, each("lea", "art"), state => cut_shot(edit state)) is none
  expect broken_after(job_that_could_run, each("cal", "farm"), state => cut_shot(edit state))
    == "only a lead or the job's artist changes a length"
}

fn job_of_two_shots(edit state: State) {
  state.jobs.put(("p", "j"), Private("p", Job { name: "Lobby", artist: "art", frames: 4 }))
  for number in 1..=2 {
    state.shots.put(("p", "j", number), Private("p", two_frame_shot()))
  }

  edit_ledger(edit state, ledger => ledger.submit("j", 32))
}

type LengthSlip = lowers_its_shot | lowers_another | cuts_another

test "a new length changes no quality and no other length" {
  expect broken_after(job_of_two_shots, "art", state => cut_shot(edit state)) is none

  slip = each(LengthSlip.all)
  var lowered = two_frame_shot()
  expect lowered.lower_to(:draft)
  broken = broken_after(job_of_two_shots, "art", state => {
    cut_shot(edit state, quality: if slip is :lowers_its_shot { :draft } else { :final })
    if slip is :lowers_another { put_cheaper_shot(edit state, 2, lowered) }
    if slip is :cuts_another { cut_shot(edit state, 2) }
  })

  expect broken == "a new length changes no quality and no other length"
}

test "a new length comes with the same minimum, size and tests, and forgets no frame" {
  longer = Plan { ..two_frame_shot().plan, frames: 3 }
  plan = each(
    Plan { ..longer, minimum: :preview },
    Plan { ..longer, size: ImageSize { width: 2, height: 1 } },
    Plan { ..longer, tests: Map.of_pairs([(1, 2)]) },
    Plan { ..longer, tests: Map.of_pairs([(1, 1), (3, 1)]) },
    Plan { ..longer, frames: 1 },
    Plan { ..longer, frames: 1, frames_cut: 2 },
  )

  other = Private("p", Shot.start(plan, :final, :neighbors) else panic("no minimum is above final"))
  expect broken_after(open_job, "lea", state => state.shots.put(("p", "j", 1), other))
    == "a shot's plan changes only in its length"
}
