// The terms in which a function that saves a change says what it has done. Each compares the state
// with how it `was`. Nothing here runs.
part of state

// Each change to a job claims this: valid data stays valid, and no other job loses hours unfairly.
pub spec fn State.stays_sound(self, was: State) -> Bool {
  if was.is_valid() { @is_valid() and @spares_others(was) }
}

// ## Projects

// Whether this project's row was edited, and no other project's was. `is_expected` says how. Here
// and below, it's given the later value and then the earlier.
pub spec fn State.edits_ledger(
  self,
  was: State,
  project: Str,
  is_expected: fn(Ledger, Ledger) -> Bool,
) -> Bool {
  @projects.differs_only_at(was.projects, project)
    and @projects.row(project)?.owner == project
    and was.ledger_at(project) is some(earlier)
    and @ledger_at(project) is some(later)
    and is_expected(later, earlier)
}

// Whether the project has spent `charge` more, and has kept its allowance.
pub spec fn State.charges(self, was: State, project: Str, charge: Int) -> Bool {
  @edits_ledger(was, project, (later, earlier) => {
    later.spent == earlier.spent + charge and later.allowance == earlier.allowance
  })
}

pub spec fn State.restarts_no_job(self, was: State, project: Str) -> Bool {
  @edits_ledger(was, project, (later, earlier) => later.restarts_none(earlier))
}

// Whether a job is paused just if it has to be, and then keeps the rest of its reservation.
pub spec fn State.pauses_fairly(self, was: State, project: Str, job: Str) -> Bool {
  @edits_ledger(was, project, (later, earlier) => {
    ledger.is_paused_if_short(earlier, later, job)
      and ledger.keeps_the_rest_if_paused(earlier, later, job)
  })
}

// ## Jobs

// Whether this job's row was edited, and no other job's was.
pub spec fn State.edits_job(
  self,
  was: State,
  project: Str,
  job: Str,
  is_expected: fn(Job, Job) -> Bool,
) -> Bool {
  @jobs.differs_only_at(was.jobs, (project, job))
    and was.jobs.row((project, job))?.owner == project
    and @jobs.row((project, job))?.owner == project
    and was.job_at(project, job) is some(earlier)
    and @job_at(project, job) is some(later)
    and is_expected(later, earlier)
}

// Whether a job's row and its hold have been brought up to date with its `shots`, and the job and
// the project have each been charged `charge`.
pub spec fn State.follows_shots(
  self,
  was: State,
  project: Str,
  job: Str,
  shots: [Shot],
  charge: Int,
) -> Bool {
  row = @job_at(project, job) else return false
  estimate = shots.sum(shot => shot.exact_estimate())
  identical(@shots, was.shots)
    and identical(@frames, was.frames)
    and row.frames == shots.sum(shot => Int(shot.plan.frames))
    and row.frames_done == shots.sum(shot => Int(shot.frames_done))
    and @edits_job(was, project, job, (later, earlier) => {
      later.spent == earlier.spent + charge
        and later
          == Job { ..earlier, frames: row.frames, frames_done: row.frames_done, spent: row.spent }
    })
    and @charges(was, project, charge)
    and @restarts_no_job(was, project)
    and (not row.is_open() or @pauses_fairly(was, project, job))
    and @edits_ledger(was, project, (later, earlier) => {
      later.has_revised_hold(earlier, job, estimate, row.is_open())
    })
}

// ## Shots

// Whether each shot is as it was, or is one of this job's and has been edited as `is_expected`
// says.
spec fn State.edits_shots_of(
  self,
  was: State,
  project: Str,
  job: Str,
  is_expected: fn(Shot, Shot) -> Bool,
) -> Bool {
  @shots.has_same_origin(was.shots) and every key: ShotKey {
    identical(@shots.row(key), was.shots.row(key))
      or (key.0 == project
        and key.1 == job
        and @shots.row(key)?.owner == project
        and @shot_at(key) is some(later)
        and was.shot_at(key) is some(earlier)
        and is_expected(later, earlier))
  }
}

// Whether all that has changed since `was` is that some of one job's shots have a lower quality.
pub spec fn State.has_only_lowered(self, was: State, project: Str, job: Str) -> Bool {
  identical(self, State { ..was, shots: @shots })
    and @edits_shots_of(was, project, job, (later, earlier) => later.is_lowered(earlier))
}

// The same, where some of its shots have another estimate.
pub spec fn State.has_only_reestimated(self, was: State, project: Str, job: Str) -> Bool {
  identical(self, State { ..was, shots: @shots })
    and @edits_shots_of(was, project, job, (later, earlier) => later.is_reestimated(earlier))
}

// Whether a job's shots are now `shots`, and those that borrow a pace have been given its present
// one.
pub spec fn State.has_lent_pace(self, was: State, project: Str, job: Str, shots: [Shot]) -> Bool {
  @has_shots(project, job, shots)
    and @has_only_reestimated(was, project, job)
    and (not was.goes_by(project, job, :neighbors) or identical(self, was))
    and if was.has_valid_shots() {
      @has_valid_shots() and every method: Method {
        if was.goes_by(project, job, method) { are_in_step(shots, method) }
      }
    }
}

// Whether no other job's shots have changed, and this one's have kept their plans and qualities.
// Unlike `has_only_lowered`, it says nothing of the other tables.
pub spec fn State.keeps_plans_and_qualities(self, was: State, project: Str, job: Str) -> Bool {
  @edits_shots_of(was, project, job, (later, earlier) => {
    identical(later.plan, earlier.plan) and later.quality == earlier.quality
  })
}

// Whether `now` is `was` with these shots added, and numbered from 1.
pub spec fn adds_shots(
  was: ShotTable,
  now: ShotTable,
  project: Str,
  job: Str,
  shots: [Shot],
) -> Bool {
  now.has_same_origin(was) and every key: (Text, Text, Int) {
    if key.0 == project and key.1 == job and 1 <= key.2 <= shots.size {
      was.row(key) is none
        and now.row(key)?.owner == project
        and identical(unsealed(now.row(key)), some(shots[key.2 - 1]))
    } else {
      identical(now.row(key), was.row(key))
    }
  }
}

// Whether this shot was edited, and no other was.
spec fn State.edits_shot(
  self,
  was: State,
  key: ShotKey,
  is_expected: fn(Shot, Shot) -> Bool,
) -> Bool {
  @shots.differs_only_at(was.shots, key)
    and @shots.row(key)?.owner == key.0
    and was.shot_at(key) is some(earlier)
    and @shot_at(key) is some(later)
    and is_expected(later, earlier)
}

pub spec fn State.revises_shot(self, was: State, key: ShotKey) -> Bool {
  @edits_shot(was, key, (later, earlier) => {
    identical(later.plan, earlier.plan)
      and later.quality == earlier.quality
      and later.method() == earlier.method()
  })
}

pub spec fn State.resizes_shot(self, was: State, key: ShotKey, frames: Int) -> Bool {
  @edits_shot(was, key, (later, earlier) => {
    later.is_resized(earlier, frames) and later.method() == earlier.method()
  })
}

// Whether the shots are valid, and this one is charged as much as it was, with the same paces.
pub spec fn State.keeps_spent_and_paces(self, was: State, key: ShotKey) -> Bool {
  @has_valid_shots() and @edits_shot(was, key, (later, earlier) => {
    later.spent == earlier.spent and later.has_paces_of(earlier)
  })
}

// ## Frames

// Whether this frame now has this render, and is the only one that has changed.
pub spec fn State.saves_frame(self, was: State, shot: ShotKey, frame: Int, render: Render) -> Bool {
  key = (shot.0, shot.1, shot.2, frame)
  @frames.differs_only_at(was.frames, key)
    and (was.frames.row(key) is none or was.frames.row(key)?.owner == shot.0)
    and @frames.row(key)?.owner == shot.0
    and unsealed(@frames.row(key)) == render
}

// Whether the shots are valid, and this one counts the frame once, at its real time.
pub spec fn State.counts_frame_once(
  self,
  was: State,
  key: ShotKey,
  frame: Int,
  render: Render,
) -> Bool {
  @has_valid_shots() and @edits_shot(was, key, (later, earlier) => {
    later.counts_instead(earlier, frame, render, was.frame_at(key, frame))
  })
}
