// The rules about the hold that each open job has in its project's ledger.
part of state

fn guard_ledgers(before: State, after: State, edit tx: Tx) {
  user_id = copy tx.user_id

  is_listed = lists_open_jobs(before, after)
  tx.guard_rule("a job has a hold in its ledger exactly while it's open", is_listed)

  kept = tx.keeps_rule("a canceled job stays canceled", canceled_jobs_stay_so(before, after))
  proved require kept

  may_restart = restarts_are_allowed(before, after, user_id)
  tx.guard_rule("only a lead restarts a job, or its artist by making it cheaper", may_restart)

  restarts_alone = restarts_stand_alone(before, after)
  tx.guard_rule("a paused job never restarts by itself", restarts_alone)

  spares_others = spares_other_jobs(before, after)
  tx.guard_rule("an estimate never takes another job's hours", spares_others)

  switches_alone = switches_stand_alone(before, after)
  tx.guard_rule(
    "a switch charges nothing, restarts nothing and changes no other job",
    switches_alone,
  )

  if not tx.skips_proof {
    proved require after.restarts_fairly(before, user_id)
    proved require if before.is_valid() { after.spares_others(before) }
    proved require if before.is_valid() {
      is_listed and may_restart and restarts_alone and spares_others and switches_alone
    }
  }
}

// Whether `rule` is true of each job whose hold has been added, edited or removed. It's given the
// project, the job, and the project's ledger as it was and as it now is.
inline fn all_hold_changes(
  before: State,
  after: State,
  rule: fn(Str, Str, Ledger, Ledger) -> Bool,
) -> Bool {
  after.projects.all_changes(before.projects, (project, earlier, later) => {
    (was, now) = (ledger_of(earlier), ledger_of(later))
    now.jobs_changed_since(was).all(job => rule(project, job, was, now))
  })
}

// A project that doesn't exist has no hours and no holds.
fn ledger_of(project: Private<Project>?) -> Ledger { peek(project else return Ledger(0)).ledger }

// A change can break this by editing either a job or a ledger.
fn lists_open_jobs(before: State, after: State) -> Bool {
  claim if after.has_valid_jobs() { result }

  jobs_listed = after.jobs.all_changes(before.jobs, ((project, job), _, _) => {
    after.is_listed_if_open(project, job, ledger_of(after.projects.get(project)))
  })

  jobs_listed and all_hold_changes(before, after, (project, job, _, now) => {
    after.is_listed_if_open(project, job, now)
  })
}

// Whether a job has one hold in its project's `ledger` if it's open, and otherwise has none.
fn State.is_listed_if_open(self, project: Str, job: Str, ledger: Ledger) -> Bool {
  is_open = @jobs.get((project, job)) is some(row) and peek(row).is_open()
  ledger.holds.count(hold => hold.job == job) == if is_open { 1 } else { 0 }
}

fn canceled_jobs_stay_so(before: State, after: State) -> Bool {
  after.jobs.all_changes(before.jobs, (_, was, now) => match (was, now) {
    (some(earlier), some(later)) => peek(later).is_canceled or not peek(earlier).is_canceled
    else => true
  })
}

// A lead may restart a paused job, and so may its own artist by making it cheaper.
fn restarts_are_allowed(before: State, after: State, user_id: Str) -> Bool {
  claim if before.has_valid_jobs() and after.restarts_fairly(before, user_id) { result }

  all_hold_changes(before, after, (project, job, was, now) => {
    proof before.has_one_hold_at_most(project, job)
    earlier = was.hold_of(job) else return true
    later = now.hold_of(job) else return true
    if earlier.is_running or not later.is_running { return true }
    role = before.roles.get((project, user_id))
    is_own = before.jobs.get((project, job)) is some(row) and peek(row).artist == user_id
    role == :lead or (role == :artist and is_own and later.estimate < earlier.estimate)
  })
}

// A restart is a change of its own. So it can't be a side effect of a frame, or of another job's
// giving up hours, even if it was a lead who reported the one or canceled the other.
fn restarts_stand_alone(before: State, after: State) -> Bool {
  claim every user_id: Text {
    if before.has_valid_jobs() and after.restarts_fairly(before, user_id) { result }
  }

  all_hold_changes(before, after, (project, job, was, now) => {
    proof before.has_one_hold_at_most(project, job)
    if was.hold_of(job)?.is_running != false or now.hold_of(job)?.is_running != true { return true }
    now.spent == was.spent
      and now.holds.size == was.holds.size
      and every at, hold in now.holds { hold.job == job or hold == was.holds[at] }
  })
}

// Those two rules, as they're proved of every job in every project.
spec fn State.restarts_fairly(self, was: State, user_id: Str) -> Bool {
  every project: Text {
    if was.ledger_at(project) is some(earlier) and @ledger_at(project) is some(later) {
      identical(later, earlier) or later.restarts_none(earlier) or every job: Text {
        not later.restarts(earlier, job)
          or (later.changes_only_hold_and_allowance(earlier, job)
            and was.lets_restart(user_id, project, job, later.is_cheaper(earlier, job)))
      }
    }
  }
}

spec fn State.lets_restart(self, user_id: Str, project: Str, job: Str, is_cheaper: Bool) -> Bool {
  role = @roles.row((project, user_id))
  role == :lead or (role == :artist and @job_at(project, job)?.artist == user_id and is_cheaper)
}

// A change that switches a job's method leaves all of the ledger alone but that job's hold, and
// doesn't restart it.
fn switches_stand_alone(before: State, after: State) -> Bool {
  after.jobs.all_changes(before.jobs, ((project, job), earlier, later) => {
    if not is_switched(earlier, later) { return true }
    (was, now) = (ledger_of(before.projects.get(project)), ledger_of(after.projects.get(project)))
    now.changes_only_hold_without_restart(was, job)
  })
}

fn is_switched(was: Private<Job>?, now: Private<Job>?) -> Bool {
  was is some(earlier) and now is some(later) and peek(earlier).method != peek(later).method
}

// A job loses hours to another only when that one's frame has really used them, along with all of
// its own reservation and all that was free.
fn spares_other_jobs(before: State, after: State) -> Bool {
  claim if after.spares_others(before) { result }

  all_hold_changes(before, after, (project, job, was, now) => {
    earlier = was.hold_of(job) else return true
    later = now.hold_of(job) else return true
    has_lost = later.reserved < earlier.reserved or (earlier.is_running and not later.is_running)
    is_own_doing = after.jobs.get((project, job)) != before.jobs.get((project, job))
      or later.estimate < earlier.estimate
      or (later.is_running and not earlier.is_running)
    if is_own_doing or not has_lost { return true }

    // Correcting just a frame's quality leaves its job's row alone, but may pause that job.
    if has_changed_frame(before, after, project, job) { return true }

    own_hours_went_first = after.jobs.all_changes(before.jobs, ((id, charged), _, _) => {
      id != project or (now.hold_of(charged)?.reserved else 0) == 0
    })

    now.spent > was.spent and now.free() <= 0 and own_hours_went_first
  })
}

fn has_changed_frame(before: State, after: State, project: Str, job: Str) -> Bool {
  claim if after.changes_frame_of(before, project, job) { result }

  not after.frames.all_changes(before.frames, (key, _, _) => key.0 != project or key.1 != job)
}

// `spares_other_jobs`, as it's proved of every job in every project.
pub spec fn State.spares_others(self, was: State) -> Bool {
  opaque
  every project: Text {
    if was.ledger_at(project) is some(earlier) and @ledger_at(project) is some(later) {
      is_overrun = later.is_overrun(earlier) and every job: Text {
        @jobs.row((project, job)) == was.jobs.row((project, job)) or later.reserves_nothing_for(job)
      }

      is_overrun or every job: Text {
        later.hold_of(job) == earlier.hold_of(job)
          or @jobs.row((project, job)) != was.jobs.row((project, job))
          or later.is_cheaper(earlier, job)
          or later.restarts(earlier, job)
          or @changes_frame_of(was, project, job)
      }
    }
  }
}

pub spec fn State.changes_frame_of(self, was: State, project: Str, job: Str) -> Bool {
  opaque
  @frames.has_same_origin(was.frames) and any key: (Text, Text, Int, Int) {
    key.0 == project and key.1 == job and @frames.row(key) != was.frames.row(key)
  }
}
