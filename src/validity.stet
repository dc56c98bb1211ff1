// What's true of the saved data between changes. Nothing here runs: it's for the proofs.
part of state

// A new server starts out valid, and `State.rules` proves that every change keeps it so.
pub spec fn State.is_valid(self) -> Bool {
  opaque
  every project: Text {
    every job: Text { @is_job_valid(project, job) }
  }
}

pub proof fn new_state_is_valid() {
  claim State {}.is_valid()

  prove every project: Text {
    every job: Text { State {}.is_job_valid(project, job) }
  } by {
    State {}.is_job_valid_by(project, job, [])
  }
}

pub spec fn State.is_job_valid(self, project: Str, job: Str) -> Bool {
  opaque
  any shots: List<Shot> {
    @has_shots(project, job, shots) and @adds_up(project, job, shots)
  }
}

// Whether a job's row and its line in the ledger say what its shots do.
pub spec fn State.adds_up(self, project: Str, job: Str, shots: [Shot]) -> Bool {
  lines = @ledger_at(project)?.lines_for(job) else 0
  row = @job_at(project, job) else return shots.is_empty() and lines == 0
  is_open = row.frames_done != row.frames and not row.is_canceled
  lines == (if is_open { 1 } else { 0 })
    and (not is_open
      or @ledger_at(project)?.estimate_for(job) == shots.sum(shot => shot.exact_estimate()))
}

// Whether the two states have the same rows for this job, and the same estimate for it.
spec fn State.agrees_on(self, was: State, project: Str, job: Str) -> Bool {
  (@ledger_at(project)?.lines_for(job) else 0) == (was.ledger_at(project)?.lines_for(job) else 0)
    and (@ledger_at(project)?.estimate_for(job) else 0)
      == (was.ledger_at(project)?.estimate_for(job) else 0)
    and identical(@jobs.row((project, job)), was.jobs.row((project, job)))
    and every number: Int {
      identical(@shots.row((project, job, number)), was.shots.row((project, job, number)))
    }
}

pub proof fn State.is_job_valid_by(self, project: Str, job: Str, shots: List<Shot>) {
  claim if @has_shots(project, job, shots) and @adds_up(project, job, shots) {
    @is_job_valid(project, job)
  }
}

// A job has only one list of shots, so in a valid state it's the one that adds up.
pub proof fn State.job_adds_up(self, project: Str, job: Str, shots: List<Shot>) {
  require @has_shots(project, job, shots)
  claim if @is_valid() { @adds_up(project, job, shots) }

  prove if @is_valid() { @is_job_valid(project, job) }
  prove every other: List<Shot> {
    if @has_shots(project, job, other) { identical(other, shots) }
  } by {
    prove unsealed(@shots.row((project, job, other.size + 1))) is none
    prove unsealed(@shots.row((project, job, shots.size + 1))) is none
    prove other.size == shots.size
    prove every at in 0..shots.size {
      identical(unsealed(@shots.row((project, job, at + 1))), some(shots[at]))
        and identical(other[at], shots[at])
    }
  }
}

proof fn State.job_stays_valid(self, was: State, project: Str, job: Str) {
  claim if was.is_job_valid(project, job) and @agrees_on(was, project, job) {
    @is_job_valid(project, job)
  }
}

// A change keeps the state valid if it leaves each job either untouched or valid.
pub proof fn State.stays_valid(self, was: State) {
  spec is_safe = every project: Text {
    every job: Text { @agrees_on(was, project, job) or @is_job_valid(project, job) }
  }

  claim if was.is_valid() and is_safe { @is_valid() }

  if was.is_valid() and is_safe {
    prove every project: Text {
      every job: Text { @is_job_valid(project, job) }
    } by {
      @job_stays_valid(was, project, job)
    }
  }
}

// So a change to one job only has to keep that job valid.
pub proof fn State.stays_valid_with(self, was: State, project: Str, job: Str) {
  require was.is_valid(), @is_job_valid(project, job)
  require every other_project: Text {
    every other: Text {
      (other_project == project and other == job) or @agrees_on(was, other_project, other)
    }
  }

  claim @is_valid()

  @stays_valid(was)
}

// What a stored row holds, whoever owns it.
pub spec fn unsealed<T: Copy>(stored: Private<T>?) -> T? {
  row = try stored
  row.read(private_rows.read_as(row.owner))
}

pub spec fn State.ledger_at(self, project: Str) -> Ledger? {
  unsealed(@projects.row(project))?.ledger
}

pub spec fn State.job_at(self, project: Str, job: Str) -> Job? {
  unsealed(@jobs.row((project, job)))
}

// Whether `shots` is all of a job's shots, in the order of their numbers.
pub spec fn State.has_shots(self, project: Str, job: Str, shots: [Shot]) -> Bool {
  every number: Int {
    identical(
      unsealed(@shots.row((project, job, number))),
      if 1 <= number <= shots.size { some(shots[number - 1]) } else { none },
    )
  }
}

// Whether `finished` is all of a shot's finished frames, by their numbers.
pub spec fn State.has_frames(
  self,
  project: Str,
  job: Str,
  shot: Int,
  finished: Map<Int, Render>,
) -> Bool {
  every number: Int {
    unsealed(@frames.row((project, job, shot, number))) == finished.get(number)
  }
}

// Whether all that has changed since `was` is that some of one job's shots have a lower quality.
pub spec fn State.has_only_lowered(self, was: State, project: Str, job: Str) -> Bool {
  identical(self, State { ..was, shots: @shots })
    and @shots.has_same_origin(was.shots)
    and every key: (Text, Text, Int) {
      identical(@shots.row(key), was.shots.row(key))
        or (key.0 == project
          and key.1 == job
          and @shots.row(key)?.owner == project
          and unsealed(@shots.row(key)) is some(later)
          and unsealed(was.shots.row(key)) is some(earlier)
          and later.is_lowered(earlier))
    }
}
