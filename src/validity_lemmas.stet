// The lemmas by which a change shows that it keeps the state valid. One that edits no shot, frame,
// job or estimate needs none of them, since `State.rules` cites the first two itself.
part of state

// Shots stay valid if each is either valid afresh, or has changed at most in its quality.
pub proof fn State.shots_stay_valid(self, was: State) {
  spec is_safe = every key: ShotKey {
    (@keeps_or_lowers_shot(was, key) and @keeps_frame_rows(was, key)) or @is_shot_valid(key)
  }

  claim if was.has_valid_shots() and is_safe { @has_valid_shots() }
}

// Jobs stay valid if each is either valid afresh or untouched.
pub proof fn State.jobs_stay_valid(self, was: State) {
  spec is_safe = every project: Text {
    every job: Text {
      @has_same_job(was, project, job) or @is_job_valid(project, job)
    }
  }

  claim if was.has_valid_jobs() and is_safe { @has_valid_jobs() }

  if was.has_valid_jobs() and is_safe {
    prove every project: Text {
      every job: Text { @is_job_valid(project, job) }
    }
  }
}

// So a change to one job is sound if it keeps that job and the shots valid, and either leaves the
// other jobs' holds alone or is an overrun.
proof fn State.stays_sound_with(self, was: State, project: Str, job: Str) {
  require was.has_valid_jobs(), @is_job_valid(project, job), @has_valid_shots()
  require identical(@jobs, was.jobs) or @jobs.differs_only_at(was.jobs, (project, job))
  require every key: ShotKey {
    (key.0 == project and key.1 == job) or identical(@shots.row(key), was.shots.row(key))
  }

  require @edits_ledger(was, project, (later, earlier) => {
    is_about_job = @jobs.row((project, job)) != was.jobs.row((project, job))
      or later.is_cheaper(earlier, job)
      or later.restarts(earlier, job)
      or @changes_frame_of(was, project, job)
    later.keeps_other_counts_and_estimates(earlier, job)
      and ((is_about_job and later.keeps_other_holds_exactly(earlier, job))
        or (later.is_overrun(earlier) and later.reserves_nothing_for(job)))
  })

  claim @is_valid() and @spares_others(was)

  @jobs_stay_valid(was)
}

pub proof fn new_state_is_valid() {
  claim State {}.is_valid()

  prove every project: Text {
    every job: Text { State {}.is_job_valid(project, job) }
  } by {
    State {}.is_job_valid_by(project, job, [])
  }
}

pub proof fn State.is_job_valid_by(self, project: Str, job: Str, shots: List<Shot>) {
  claim if @has_shots(project, job, shots) and @adds_up(project, job, shots) {
    @is_job_valid(project, job)
  }
}

// A job has only one list of shots, so in a valid state it's the one that adds up.
pub proof fn State.job_adds_up(self, project: Str, job: Str, shots: [Shot]) {
  require @has_valid_jobs(), @has_shots(project, job, shots)
  claim @adds_up(project, job, shots)

  prove every other: List<Shot> {
    if @has_shots(project, job, other) { identical(other, shots) }
  } by {
    prove @shot_at((project, job, other.size + 1)) is none
    prove other.size <= shots.size by {
      if other.size > shots.size { prove @shot_at((project, job, other.size)) is not none }
    }
  }
}

proof fn State.has_one_hold_at_most(self, project: Str, job: Str) {
  claim if @has_valid_jobs() { @hold_count(project, job) <= 1 }
}

// Lowering shots changes none of their job's totals, and no pace.
pub proof fn State.lowering_keeps_totals(self, was: State, project: Str, job: Str, shots: [Shot]) {
  require was.has_valid_jobs(),
    @has_only_lowered(was, project, job),
    @has_shots(project, job, shots)
  claim if was.job_at(project, job) is some(row) {
    row.has_totals_of(shots) and are_in_step(shots, row.method)
  }

  prove was.is_job_valid(project, job)
  prove every earlier: List<Shot> {
    if was.has_shots(project, job, earlier) {
      (every row: Job { row.has_totals_of(earlier) == row.has_totals_of(shots) })
        and every method: Method {
          if are_in_step(earlier, method) { are_in_step(shots, method) }
        }
    }
  } by {
    prove was.shot_at((project, job, earlier.size + 1)) is none
    prove earlier.size == shots.size
    prove every at in 0..shots.size {
      identical(@shot_at((project, job, at + 1)), some(shots[at]))
        and shots[at].is_lowered(earlier[at])
    }

    same_own_paces(earlier, shots)
  }
}

// Nor does estimating them afresh change those totals.
pub proof fn State.reestimating_keeps_totals(
  self,
  was: State,
  project: Str,
  job: Str,
  shots: [Shot],
) {
  require was.has_valid_jobs(),
    @has_only_reestimated(was, project, job),
    @has_shots(project, job, shots)
  claim if was.job_at(project, job) is some(row) { row.has_totals_of(shots) }

  prove every earlier: List<Shot> {
    if was.has_shots(project, job, earlier) {
      every row: Job { row.has_totals_of(earlier) == row.has_totals_of(shots) }
    }
  } by {
    prove was.shot_at((project, job, earlier.size + 1)) is none
    prove earlier.size == shots.size
    prove every at in 0..shots.size {
      identical(@shot_at((project, job, at + 1)), some(shots[at]))
        and shots[at].is_reestimated(earlier[at])
    }
  }
}

spec fn State.keeps_or_lowers_shot(self, was: State, key: ShotKey) -> Bool {
  identical(@shots.row(key), was.shots.row(key))
    or (@shot_at(key) is some(later)
      and was.shot_at(key) is some(earlier)
      and later.is_lowered(earlier))
}

spec fn State.keeps_frame_rows(self, was: State, key: ShotKey) -> Bool {
  every number: Int {
    identical(
      @frames.row((key.0, key.1, key.2, number)),
      was.frames.row((key.0, key.1, key.2, number)),
    )
  }
}

spec fn State.has_same_job(self, was: State, project: Str, job: Str) -> Bool {
  @hold_count(project, job) == was.hold_count(project, job)
    and @estimate_for(project, job) == was.estimate_for(project, job)
    and identical(@jobs.row((project, job)), was.jobs.row((project, job)))
    and every number: Int {
      identical(@shots.row((project, job, number)), was.shots.row((project, job, number)))
    }
}
