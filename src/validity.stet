// What's true of the saved data between changes. Nothing here runs: it's for the proofs.
part of state

// A new server starts out valid, and `State.rules` proves that every change keeps it so.
pub spec fn State.is_valid(self) -> Bool { @has_valid_shots() and @has_valid_jobs() }

pub spec fn State.has_valid_shots(self) -> Bool {
  opaque
  every key: ShotKey { @is_shot_valid(key) }
}

// A shot counts each of its saved frames at its real time, and estimates only the others. No frame
// is saved for a shot that doesn't exist, or past the greatest length of one that does.
pub spec fn State.is_shot_valid(self, key: ShotKey) -> Bool {
  opaque
  shot = @shot_at(key) else return @has_frames(key, Map())
  any finished: Map<Int, Render> {
    @has_frames(key, finished) and shot.is_current(finished) and shot.plan.covers(finished)
  }
}

pub spec fn State.has_valid_jobs(self) -> Bool {
  opaque
  every project: Text {
    every job: Text { @is_job_valid(project, job) }
  }
}

pub spec fn State.is_job_valid(self, project: Str, job: Str) -> Bool {
  opaque
  any shots: List<Shot> {
    @has_shots(project, job, shots) and @adds_up(project, job, shots)
  }
}

// A job's totals are those of its shots, which go by its method and its pace. While it's neither
// done nor canceled, it has one hold in its project's ledger, with their estimate. No hold or shot
// stands for anything else.
pub spec fn State.adds_up(self, project: Str, job: Str, shots: [Shot]) -> Bool {
  holds = @hold_count(project, job)
  row = @job_at(project, job) else return shots.is_empty() and holds == 0
  is_open = row.frames_done != row.frames and not row.is_canceled
  row.has_totals_of(shots)
    and are_in_step(shots, row.method)
    and if is_open {
      holds == 1 and @estimate_for(project, job) == shots.sum(shot => shot.exact_estimate())
    } else {
      holds == 0
    }
}

pub spec fn Job.has_totals_of(self, shots: [Shot]) -> Bool {
  @frames == shots.sum(shot => Int(shot.plan.frames))
    and @frames_done == shots.sum(shot => Int(shot.frames_done))
    and @spent == shots.sum(shot => Int(shot.spent))
}

// ## Reading rows

// A project, a job and a shot's number.
pub type ShotKey = (Text, Text, Int)

// What a stored row holds, whoever owns it.
pub spec fn unsealed<T: Copy>(stored: Private<T>?) -> T? {
  row = try stored
  row.read(private_rows.read_as(row.owner))
}

pub spec fn State.ledger_at(self, project: Str) -> Ledger? {
  unsealed(@projects.row(project))?.ledger
}

pub spec fn State.hold_count(self, project: Str, job: Str) -> Int {
  @ledger_at(project)?.hold_count(job) else 0
}

spec fn State.estimate_for(self, project: Str, job: Str) -> Int {
  @ledger_at(project)?.estimate_for(job) else 0
}

pub spec fn State.job_at(self, project: Str, job: Str) -> Job? {
  unsealed(@jobs.row((project, job)))
}

pub spec fn State.shot_at(self, key: ShotKey) -> Shot? { unsealed(@shots.row(key)) }

pub spec fn State.frame_at(self, shot: ShotKey, number: Int) -> Render? {
  unsealed(@frames.row((shot.0, shot.1, shot.2, number)))
}

// Whether `shots` is all of a job's shots, in the order of their numbers.
pub spec fn State.has_shots(self, project: Str, job: Str, shots: [Shot]) -> Bool {
  every number: Int {
    identical(
      @shot_at((project, job, number)),
      if 1 <= number <= shots.size { some(shots[number - 1]) } else { none },
    )
  }
}

// Whether `finished` is all of a shot's finished frames, by their numbers.
pub spec fn State.has_frames(self, key: ShotKey, finished: Map<Int, Render>) -> Bool {
  every number: Int {
    unsealed(@frames.row((key.0, key.1, key.2, number))) == finished.get(number)
  }
}

// Whether each of a job's shots is estimated by `method`.
pub spec fn State.goes_by(self, project: Str, job: Str, method: Method) -> Bool {
  every number: Int {
    if @shot_at((project, job, number)) is some(saved) { saved.method() == method }
  }
}
