// The proof that the order of reports, corrections, switches and changes of length doesn't matter.
// Nothing here runs.
part of state

// However two states were reached, a job that has the same method, shots and finished frames in
// both has the same estimate for each shot. `State.adds_up` makes the job's estimate their total.
pub proof fn State.estimates_ignore_history(
  self,
  other: State,
  project: Str,
  job: Str,
  ours: [Shot],
  theirs: [Shot],
) {
  require @is_valid(), other.is_valid()
  require @has_shots(project, job, ours), other.has_shots(project, job, theirs)
  require @job_at(project, job)?.method == other.job_at(project, job)?.method
  require ours.size == theirs.size
  require every at in 0..ours.size {
    identical(ours[at].plan, theirs[at].plan) and ours[at].quality == theirs[at].quality
  }

  require every at in 0..ours.size { @has_same_frames_as(other, (project, job, at + 1)) }
  claim every at in 0..ours.size { ours[at].exact_estimate() == theirs[at].exact_estimate() }

  @job_adds_up(project, job, ours)
  other.job_adds_up(project, job, theirs)
  prove every at in 0..ours.size { ours[at].agrees_with(theirs[at]) } by {
    @shots_agree(other, (project, job, at + 1), ours[at], theirs[at])
  }

  same_own_paces(ours, theirs)
  prove every at in 0..ours.size { ours[at].borrowed_pace() == theirs[at].borrowed_pace() } by {
    if ours[at].borrowed_pace() is some(first) and theirs[at].borrowed_pace() is some(second) {
      shot.one_pace_is_lent(first, second, shot.own_paces(ours))
    }
  }
}

pub spec fn State.has_same_frames_as(self, other: State, key: ShotKey) -> Bool {
  every number: Int { @frame_at(key, number) == other.frame_at(key, number) }
}

proof fn State.shots_agree(self, other: State, key: ShotKey, ours: Shot, theirs: Shot) {
  require @has_valid_shots(), other.has_valid_shots(), @has_same_frames_as(other, key)
  require identical(@shot_at(key), some(ours)), identical(other.shot_at(key), some(theirs))
  require identical(ours.plan, theirs.plan), ours.method() == theirs.method()
  claim ours.agrees_with(theirs)

  prove every first: Map<Int, Render> {
    every second: Map<Int, Render> {
      if @has_frames(key, first)
          and ours.is_current(first)
          and other.has_frames(key, second)
          and theirs.is_current(second) {
        ours.agrees_with(theirs)
      }
    }
  } by {
    ours.agrees_if_current(theirs, first, second)
  }
}
