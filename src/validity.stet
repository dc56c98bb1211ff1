// What's true of the saved data between changes. Nothing here runs: it's for the proofs.
part of state

// A new server starts out valid, and `State.rules` proves that every change keeps it so.
pub spec fn State.is_valid(self) -> Bool {
  every project: Text {
    every job: Text { @has_right_lines(project, job) }
  }
}

pub proof fn new_state_is_valid() { claim State {}.is_valid() }

// A job has one line in its project's ledger while it's neither done nor canceled, and no line
// stands for anything else.
pub spec fn State.has_right_lines(self, project: Str, job: Str) -> Bool {
  is_open =
    @job_at(project, job) is some(row) and row.frames_done != row.frames and not row.is_canceled
  (@ledger_at(project)?.lines_for(job) else 0) == if is_open { 1 } else { 0 }
}

// What a stored row holds, whoever owns it.
pub spec fn unsealed<T: Copy>(stored: Private<T>?) -> T? {
  row = try stored
  row.read(private_rows.read_as(row.owner))
}

pub spec fn State.ledger_at(self, project: Str) -> Ledger? {
  unsealed(@projects.row(project))?.ledger
}

pub spec fn State.job_at(self, project: Str, job: Str) -> Job? {
  unsealed(@jobs.row((project, job)))
}

// Whether `shots` is all of a job's shots, in the order of their numbers.
pub spec fn State.has_shots(self, project: Str, job: Str, shots: [Shot]) -> Bool {
  every number: Int {
    identical(
      unsealed(@shots.row((project, job, number))),
      if 1 <= number <= shots.size { some(shots[number - 1]) } else { none },
    )
  }
}

// Whether `finished` is all of a shot's finished frames, by their numbers.
pub spec fn State.has_frames(
  self,
  project: Str,
  job: Str,
  shot: Int,
  finished: Map<Int, Render>,
) -> Bool {
  every number: Int {
    unsealed(@frames.row((project, job, shot, number))) == finished.get(number)
  }
}

// Whether all that has changed since `was` is that some of one job's shots have a lower quality.
pub spec fn State.has_only_lowered(self, was: State, project: Str, job: Str) -> Bool {
  identical(self, State { ..was, shots: @shots })
    and @shots.has_same_origin(was.shots)
    and every key: (Text, Text, Int) {
      identical(@shots.row(key), was.shots.row(key))
        or (key.0 == project
          and key.1 == job
          and @shots.row(key)?.owner == project
          and unsealed(@shots.row(key)) is some(later)
          and unsealed(was.shots.row(key)) is some(earlier)
          and later.is_lowered(earlier))
    }
}
