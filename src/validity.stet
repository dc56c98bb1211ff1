// What's true of the saved data between changes. Nothing here runs: it's for the proofs.
part of state

// What a stored row holds, whoever owns it.
pub spec fn unsealed<T: Copy>(stored: Private<T>?) -> T? {
  row = try stored
  row.read(private_rows.read_as(row.owner))
}

pub spec fn State.ledger_at(self, project: Str) -> Ledger? {
  unsealed(@projects.row(project))?.ledger
}

pub spec fn State.job_at(self, project: Str, job: Str) -> Job? {
  unsealed(@jobs.row((project, job)))
}

// Whether `shots` is all of a job's shots, in the order of their numbers.
pub spec fn State.has_shots(self, project: Str, job: Str, shots: [Shot]) -> Bool {
  every number: Int {
    identical(
      unsealed(@shots.row((project, job, number))),
      if 1 <= number <= shots.size { some(shots[number - 1]) } else { none },
    )
  }
}

// Whether `finished` is all of a shot's finished frames, by their numbers.
pub spec fn State.has_frames(
  self,
  project: Str,
  job: Str,
  shot: Int,
  finished: Map<Int, Render>,
) -> Bool {
  every number: Int {
    unsealed(@frames.row((project, job, shot, number))) == finished.get(number)
  }
}

// Whether all that has changed since `was` is that some of one job's shots have a lower quality.
pub spec fn State.has_only_lowered(self, was: State, project: Str, job: Str) -> Bool {
  identical(self, State { ..was, shots: @shots })
    and @shots.has_same_origin(was.shots)
    and every key: (Text, Text, Int) {
      identical(@shots.row(key), was.shots.row(key))
        or (key.0 == project
          and key.1 == job
          and @shots.row(key)?.owner == project
          and unsealed(@shots.row(key)) is some(later)
          and unsealed(was.shots.row(key)) is some(earlier)
          and later.is_lowered(earlier))
    }
}
