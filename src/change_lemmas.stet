// Why each kind of change is sound. A lemma requires what its function has done, and the function
// cites it at its end. Nothing here runs.
part of state

pub proof fn State.submitting_is_sound(
  self,
  was: State,
  project: Str,
  job: Str,
  shots: List<Shot>,
) {
  require identical(@frames, was.frames)
  require @jobs.differs_only_at(was.jobs, (project, job)), was.jobs.row((project, job)) is none
  require adds_shots(was.shots, @shots, project, job, shots)
  require shots.size >= 1
  require every shot in shots {
    shot.frames_done == 0 and shot.spent == 0 and shot.is_current(Map())
  }

  require @job_at(project, job) is some(row)
    and row.frames == shots.sum(shot => Int(shot.plan.frames))
    and (row.frames_done == 0 and row.spent == 0 and not row.is_canceled)
    and are_in_step(shots, row.method)
  require @edits_ledger(was, project, (later, earlier) => {
    later.hold_count(job) == earlier.hold_count(job) + 1
      and later.has_new_estimate(earlier, job, shots.sum(shot => shot.exact_estimate()))
      and later.keeps_other_counts_and_estimates(earlier, job)
      and later.keeps_other_holds_exactly(earlier, job)
  })

  claim @stays_sound(was)

  if was.is_valid() {
    prove was.is_job_valid(project, job)
    prove was.has_shots(project, job, []) and was.adds_up(project, job, [])
    prove every key: ShotKey {
      if key.0 == project and key.1 == job and 1 <= key.2 <= shots.size { @is_shot_valid(key) }
    } by {
      prove @has_frames(key, Map())
    }

    @shots_stay_valid(was)
    @stays_sound_with(was, project, job)
  }
}

pub proof fn State.resuming_is_sound(self, was: State, project: Str, job: Str) {
  require identical(self, State { ..was, projects: @projects })
  require @edits_ledger(was, project, (later, earlier) => {
    later.keeps_hold_counts(earlier)
      and later.keeps_estimates(earlier)
      and later.keeps_other_holds_exactly(earlier, job)
      and (earlier.hold_count(job) > 1 or later.restarts(earlier, job))
  })

  claim @stays_sound(was)

  if was.is_valid() {
    prove was.is_job_valid(project, job)
    @stays_sound_with(was, project, job)
  }
}

pub proof fn State.canceling_is_sound(self, was: State, project: Str, job: Str) {
  require identical(@shots, was.shots), identical(@frames, was.frames)
  require @edits_job(
    was,
    project,
    job,
    (later, earlier) => later == Job { ..earlier, is_canceled: true },
  )
  require @edits_ledger(was, project, (later, earlier) => {
    later.hold_count(job) == earlier.hold_count(job) - 1
      and later.keeps_other_counts_and_estimates(earlier, job)
      and later.keeps_other_holds_exactly(earlier, job)
  })

  claim @stays_sound(was)

  if was.is_valid() {
    prove was.is_job_valid(project, job)
    @stays_sound_with(was, project, job)
  }
}

// `lowered` is the state once the shots were saved.
pub proof fn State.mix_is_sound(
  self,
  was: State,
  lowered: State,
  project: Str,
  job: Str,
  shots: List<Shot>,
) {
  require lowered.has_only_lowered(was, project, job), lowered.has_shots(project, job, shots)
  require identical(self, State { ..lowered, projects: @projects })
  require @edits_ledger(was, project, (later, earlier) => {
    later.has_revised_hold(earlier, job, shots.sum(shot => shot.exact_estimate()), true)
      and later.keeps_other_holds_exactly(earlier, job)
      and later.is_cheaper(earlier, job)
  })

  claim @stays_sound(was)

  if was.is_valid() {
    lowered.lowering_keeps_totals(was, project, job, shots)
    prove was.is_job_valid(project, job)
    @shots_stay_valid(was)
    @stays_sound_with(was, project, job)
  }
}

// `revised` is the state once the shots were saved.
pub proof fn State.switch_is_sound(
  self,
  was: State,
  revised: State,
  project: Str,
  job: Str,
  method: Method,
  shots: List<Shot>,
) {
  require revised.has_only_reestimated(was, project, job), revised.has_shots(project, job, shots)
  require if was.has_valid_shots() { revised.has_valid_shots() and are_in_step(shots, method) }
  require identical(@shots, revised.shots), identical(@frames, was.frames)
  require @edits_job(was, project, job, (later, earlier) => {
    earlier.method != method and later == Job { ..earlier, method }
  })

  require @edits_ledger(was, project, (later, earlier) => {
    later.has_revised_hold(earlier, job, shots.sum(shot => shot.exact_estimate()), true)
      and later.keeps_other_holds_exactly(earlier, job)
  })

  claim @stays_sound(was)

  if was.is_valid() {
    prove was.is_job_valid(project, job)
    revised.reestimating_keeps_totals(was, project, job, shots)
    @shots_stay_valid(revised)
    @stays_sound_with(was, project, job)
  }
}

// ## Frames

// `finished` is all of the shot's finished frames, including the one that has just been saved.
pub proof fn State.shot_counts_frame(
  self,
  was: State,
  key: ShotKey,
  frame: Int,
  render: Render,
  finished: Map<Int, Render>,
) {
  require @saves_frame(was, key, frame, render), @revises_shot(was, key), @has_frames(key, finished)
  require @shot_at(key) is some(later)
    and later.is_current(finished)
    and 1 <= frame <= later.plan.greatest_length()
  claim if was.has_valid_shots() { @counts_frame_once(was, key, frame, render) }

  if was.has_valid_shots() and was.shot_at(key) is some(earlier) and @shot_at(key) is some(later) {
    prove was.is_shot_valid(key)
    prove every before: Map<Int, Render> {
      if was.has_frames(key, before)
          and earlier.is_current(before)
          and earlier.plan.covers(before) {
        later.counts_instead(earlier, frame, render, was.frame_at(key, frame))
          and later.plan.covers(finished)
      }
    } by {
      later.counts_once(earlier, finished, frame, render, before)
    }

    prove later.plan.covers(finished)
    @shots_stay_valid(was)
  }
}

// `saved` is the state once the frame and its shot were saved, and `lent` once the other shots
// were.
pub proof fn State.frame_is_sound(
  self,
  was: State,
  saved: State,
  lent: State,
  key: ShotKey,
  frame: Int,
  render: Render,
  shots: List<Shot>,
) {
  spec project = key.0
  spec job = key.1
  spec replaced = was.frame_at(key, frame)
  spec charge = render.ms - (replaced?.ms else 0)
  spec is_cut = was.shot_at(key) is some(present) and frame > present.plan.frames

  require identical(saved, State { ..was, shots: saved.shots, frames: saved.frames })
  require replaced != render,
    saved.saves_frame(was, key, frame, render),
    saved.revises_shot(was, key)
  require if was.has_valid_shots() { saved.counts_frame_once(was, key, frame, render) }
  require lent.has_lent_pace(saved, project, job, shots)
  require @follows_shots(lent, project, job, shots, charge)

  claim @stays_sound(was)
  claim if was.is_valid() and was.job_at(project, job)?.method == :neighbors {
    @revises_shot(was, key)
  }

  claim if was.is_valid() and (is_cut or replaced is not none) {
    @job_at(project, job)?.is_done() == was.job_at(project, job)?.is_done()
  }

  if was.is_valid()
      and was.job_at(project, job) is some(row)
      and @job_at(project, job) is some(now) {
    prove was.is_job_valid(project, job)
    prove saved.goes_by(project, job, row.method)
    prove every earlier: List<Shot> {
      if was.has_shots(project, job, earlier) and row.has_totals_of(earlier) {
        now.has_totals_of(shots)
          and now.frames == row.frames
          and now.frames_done
            == row.frames_done + if replaced is none and not is_cut { 1 } else { 0 }
      }
    } by {
      prove was.shot_at((project, job, earlier.size + 1)) is none
      prove lent.shot_at((project, job, shots.size + 1)) is none
      prove earlier.size == shots.size

      // Other shots may have borrowed a new pace, but only this one counts another frame or time.
      shot.totals_count_once(earlier, shots, key.2 - 1, frame, render, replaced)
    }

    prove now.has_totals_of(shots)
    prove @has_shots(project, job, shots)
    prove @adds_up(project, job, shots)
    prove @changes_frame_of(was, project, job)
    @is_job_valid_by(project, job, shots)
    @shots_stay_valid(lent)
    @stays_sound_with(was, project, job)
  }
}

// ## Lengths

pub proof fn State.shot_ignores_length(
  self,
  was: State,
  key: ShotKey,
  frames: Int,
  finished: Map<Int, Render>,
) {
  require @resizes_shot(was, key, frames),
    identical(@frames, was.frames),
    @has_frames(key, finished)
  require @edits_shot(was, key, (later, earlier) => {
    later.is_current(finished)
      and later.basis.follows(earlier.method(), earlier.borrowed_pace() else 100)
  })

  claim if was.has_valid_shots() { @keeps_spent_and_paces(was, key) }

  if was.has_valid_shots() and was.shot_at(key) is some(earlier) and @shot_at(key) is some(later) {
    prove was.is_shot_valid(key)
    prove every before: Map<Int, Render> {
      if was.has_frames(key, before)
          and earlier.is_current(before)
          and earlier.plan.covers(before) {
        later.plan.covers(finished)
          and later.spent == earlier.spent
          and later.pace() == earlier.pace()
      }
    } by {
      later.keeps_spent_and_pace(earlier, finished, before)
    }

    @shots_stay_valid(was)
  }
}

// `saved` is the state once the shot was saved.
pub proof fn State.length_is_sound(
  self,
  was: State,
  saved: State,
  key: ShotKey,
  frames: Int,
  shots: List<Shot>,
) {
  spec project = key.0
  spec job = key.1

  require identical(saved, State { ..was, shots: saved.shots })
  require was.shot_at(key)?.plan.frames != frames, saved.resizes_shot(was, key, frames)
  require if was.has_valid_shots() { saved.keeps_spent_and_paces(was, key) }
  require saved.has_shots(project, job, shots), @follows_shots(saved, project, job, shots, 0)

  claim @stays_sound(was)

  if was.is_valid()
      and was.job_at(project, job) is some(row)
      and @job_at(project, job) is some(now) {
    prove was.is_job_valid(project, job)
    prove every earlier: List<Shot> {
      if was.has_shots(project, job, earlier) and row.has_totals_of(earlier) {
        now.has_totals_of(shots)
          and now.frames != row.frames
          and (not are_in_step(earlier, row.method) or are_in_step(shots, row.method))
      }
    } by {
      prove was.shot_at((project, job, earlier.size + 1)) is none
      prove saved.shot_at((project, job, shots.size + 1)) is none
      prove earlier.size == shots.size
      shot.totals_follow_length(earlier, shots, key.2 - 1)
      shot.stay_in_step(earlier, shots, row.method)
    }

    prove @has_shots(project, job, shots)
    prove @adds_up(project, job, shots)
    @is_job_valid_by(project, job, shots)
    @shots_stay_valid(saved)
    @stays_sound_with(was, project, job)
  }
}
