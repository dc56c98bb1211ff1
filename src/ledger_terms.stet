// Terms that describe a ledger by job, and not by position. The proofs about the saved data use
// these, since a job's position changes whenever an earlier one is closed.
part of ledger

// How many holds this job has. In valid data, that's one if it's open, and otherwise none.
pub spec fn Ledger.hold_count(self, job: Str) -> Int {
  opaque

  claim result >= 0

  @holds.count(hold => hold.job == job)
}

// The estimate on this job's hold, or 0 if it has none.
pub spec fn Ledger.estimate_for(self, job: Str) -> Int {
  opaque
  @holds.sum(hold => if hold.job == job { hold.estimate } else { 0 })
}

// ## What a change leaves alone

// Whether every job has as many holds as it had in `was`.
pub spec fn Ledger.keeps_hold_counts(self, was: Ledger) -> Bool {
  every job: Text { @hold_count(job) == was.hold_count(job) }
}

pub spec fn Ledger.keeps_estimates(self, was: Ledger) -> Bool {
  every job: Text { @estimate_for(job) == was.estimate_for(job) }
}

// Whether this job now has this estimate, and every other job has the one that it had.
pub spec fn Ledger.has_new_estimate(self, was: Ledger, job: Str, estimate: Int) -> Bool {
  (@hold_count(job) != 1 or @estimate_for(job) == estimate) and every other: Text {
    other == job or @estimate_for(other) == was.estimate_for(other)
  }
}

// The next three say more and more of the jobs other than `job`. This one is true even of an
// overrun, since it lets them lose hours or be paused.
pub spec fn Ledger.keeps_other_counts_and_estimates(self, was: Ledger, job: Str) -> Bool {
  every other: Text {
    other == job
      or (@hold_count(other) == was.hold_count(other)
        and @estimate_for(other) == was.estimate_for(other))
  }
}

// Whether every job but this one has just the status, estimate and reservation that it had.
pub spec fn Ledger.keeps_other_holds_exactly(self, was: Ledger, job: Str) -> Bool {
  opaque
  every other: Text { other == job or @hold_of(other) == was.hold_of(other) }
}

// Whether, besides that, nothing has been spent, and no hold has been added or removed. This job
// may have been restarted, which `changes_only_hold_without_restart` in ledger.stet rules out.
pub spec fn Ledger.changes_only_hold_and_allowance(self, was: Ledger, job: Str) -> Bool {
  opaque

  claim if result { @keeps_other_holds_exactly(was, job) }
  claim if result {
    every other: Text { other == job or not @restarts(was, other) }
  }

  @spent == was.spent
    and @holds.size == was.holds.size
    and (every at in 0..@holds.size { @holds[at].job == job or @holds[at] == was.holds[at] })
    and @keeps_other_holds_exactly(was, job)
}

// ## What a change does to a job

// Whether a job that was paused is now running. It's only asked of a job with a single hold.
pub spec fn Ledger.restarts(self, was: Ledger, job: Str) -> Bool {
  was.hold_count(job) <= 1
    and was.hold_of(job)?.is_running == false
    and @hold_of(job)?.is_running == true
}

pub spec fn Ledger.restarts_none(self, was: Ledger) -> Bool {
  opaque
  every job: Text { not @restarts(was, job) }
}

pub spec fn Ledger.is_cheaper(self, was: Ledger, job: Str) -> Bool {
  was.hold_of(job) is some(earlier)
    and @hold_of(job) is some(later)
    and later.estimate < earlier.estimate
}

// Whether frames have been charged since `was`, and have left no hours free.
pub spec fn Ledger.is_overrun(self, was: Ledger) -> Bool {
  @spent > was.spent and @allowance - @spent <= @holds.sum(hold => hold.reserved)
}

pub spec fn Ledger.reserves_nothing_for(self, job: Str) -> Bool {
  (@hold_of(job)?.reserved else 0) == 0
}

// Whether a job that's open has kept its hold, with this estimate, and one that has ended has lost
// it. Other jobs lose hours only to an overrun.
pub spec fn Ledger.has_revised_hold(
  self,
  was: Ledger,
  job: Str,
  estimate: Int,
  is_open: Bool,
) -> Bool {
  count = was.hold_count(job)
  is_own_revised = if is_open {
    count > 0 and @hold_count(job) == count and @has_new_estimate(was, job, estimate)
  } else {
    @hold_count(job) == max(count - 1, 0)
  }

  is_own_revised
    and @keeps_other_counts_and_estimates(was, job)
    and (@keeps_other_holds_exactly(was, job)
      or (@is_overrun(was) and (count > 1 or @reserves_nothing_for(job))))
}

// Whether a job still runs exactly if it did before, and its new estimate fits in what's left
// of the allowance without the hours that other jobs had reserved.
pub spec fn is_paused_if_short(was: Ledger, now: Ledger, job: Str) -> Bool {
  earlier = was.hold_of(job) else return false
  later = now.hold_of(job) else return false
  others = was.holds.sum(hold => hold.reserved) - earlier.reserved
  later.is_running == (earlier.is_running and later.estimate <= now.allowance - now.spent - others)
}

// Whether a job that's now paused has its old reservation less any rise in what's spent, from zero
// up to its cautious amount.
pub spec fn keeps_the_rest_if_paused(was: Ledger, now: Ledger, job: Str) -> Bool {
  earlier = was.hold_of(job) else return false
  later = now.hold_of(job) else return false
  left = earlier.reserved - max(now.spent - was.spent, 0)
  later.is_running or later.reserved == min(max(left, 0), cautious(later.estimate))
}
