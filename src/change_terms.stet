// The terms in which a function that saves a change says what it has done. Each compares the state
// with how it `was`. Nothing here runs.
part of state

// Every change has to claim this: valid data stays valid, and no other job loses hours unfairly.
pub spec fn State.stays_sound(self, was: State) -> Bool {
  if was.is_valid() { @is_valid() and @spares_others(was) }
}

// ## Projects

// Whether this project's row was edited, and no other project's was.
pub spec fn State.edits_ledger(self, was: State, project: Str) -> Bool {
  @projects.differs_only_at(was.projects, project)
    and @projects.row(project)?.owner == project
    and was.projects.row(project) is not none
}

// The same, where the project has spent `charge` more, and has kept its allowance.
pub spec fn State.charges(self, was: State, project: Str, charge: Int) -> Bool {
  @edits_ledger(was, project)
    and was.ledger_at(project) is some(earlier)
    and @ledger_at(project) is some(later)
    and later.spent == earlier.spent + charge
    and later.allowance == earlier.allowance
}

pub spec fn State.restarts_no_job(self, was: State, project: Str) -> Bool {
  was.ledger_at(project) is some(earlier)
    and @ledger_at(project) is some(later)
    and later.restarts_none(earlier)
}

// Whether a job is paused just if it has to be, and then keeps the rest of its reservation.
pub spec fn State.pauses_fairly(self, was: State, project: Str, job: Str) -> Bool {
  was.ledger_at(project) is some(earlier)
    and @ledger_at(project) is some(later)
    and ledger.is_paused_if_short(earlier, later, job)
    and ledger.keeps_the_rest_if_paused(earlier, later, job)
}

// ## Jobs

// Whether this job's row was edited, and no other job's was. `is_expected` says how, and is given
// the later row and then the earlier.
pub spec fn State.edits_job(
  self,
  was: State,
  project: Str,
  job: Str,
  is_expected: fn(Job, Job) -> Bool,
) -> Bool {
  @jobs.differs_only_at(was.jobs, (project, job))
    and was.jobs.row((project, job))?.owner == project
    and @jobs.row((project, job))?.owner == project
    and was.job_at(project, job) is some(earlier)
    and @job_at(project, job) is some(later)
    and is_expected(later, earlier)
}

// Whether a job's row and its hold have been brought up to date with its `shots`, and the job and
// the project have each been charged `charge`.
pub spec fn State.follows_shots(
  self,
  was: State,
  project: Str,
  job: Str,
  shots: [Shot],
  charge: Int,
) -> Bool {
  row = @job_at(project, job) else return false
  estimate = shots.sum(shot => shot.exact_estimate())
  row.frames == shots.sum(shot => Int(shot.plan.frames))
    and row.frames_done == shots.sum(shot => Int(shot.frames_done))
    and @edits_job(was, project, job, (later, earlier) => {
      later.spent == earlier.spent + charge
        and later
          == Job { ..earlier, frames: row.frames, frames_done: row.frames_done, spent: row.spent }
    })
    and @charges(was, project, charge)
    and @restarts_no_job(was, project)
    and (not row.is_open() or @pauses_fairly(was, project, job))
    and was.ledger_at(project) is some(earlier)
    and @ledger_at(project) is some(later)
    and later.has_revised_hold(earlier, job, estimate, row.is_open())
}

// ## Shots

// Whether each shot is as it was, or is one of this job's and has been edited as `is_expected`
// says, which is given the later shot and then the earlier.
spec fn State.edits_shots_of(
  self,
  was: State,
  project: Str,
  job: Str,
  is_expected: fn(Shot, Shot) -> Bool,
) -> Bool {
  @shots.has_same_origin(was.shots) and every key: ShotKey {
    identical(@shots.row(key), was.shots.row(key))
      or (key.0 == project
        and key.1 == job
        and @shots.row(key)?.owner == project
        and @shot_at(key) is some(later)
        and was.shot_at(key) is some(earlier)
        and is_expected(later, earlier))
  }
}

// Whether all that has changed since `was` is that some of one job's shots have a lower quality.
pub spec fn State.has_only_lowered(self, was: State, project: Str, job: Str) -> Bool {
  identical(self, State { ..was, shots: @shots })
    and @edits_shots_of(was, project, job, (later, earlier) => later.is_lowered(earlier))
}

// The same, where some of its shots have another estimate.
pub spec fn State.has_only_reestimated(self, was: State, project: Str, job: Str) -> Bool {
  identical(self, State { ..was, shots: @shots })
    and @edits_shots_of(was, project, job, (later, earlier) => later.is_reestimated(earlier))
}

// Whether no other job's shots have changed, and this one's have kept their plans and qualities.
// Unlike those two, it says nothing of the other tables.
pub spec fn State.keeps_plans_and_qualities(self, was: State, project: Str, job: Str) -> Bool {
  @edits_shots_of(was, project, job, (later, earlier) => {
    identical(later.plan, earlier.plan) and later.quality == earlier.quality
  })
}
