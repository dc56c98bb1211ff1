// A project's hours: what it's allowed, what it has spent, and what its open jobs have reserved.
// Only this module can change them.
part ledger_terms

import server/store
import ./amounts { Ms }

// An open job's entry in the ledger. The job is running or paused, and `estimate` and `reserved`
// are for its unfinished frames.
pub data Hold { job: Text, is_running: Bool, estimate: Ms, reserved: Ms }

// `holds` is in the order that the jobs were submitted.
pub type Ledger {
  pub readonly allowance: Ms,
  pub readonly spent: Ms,
  pub readonly holds: List<Hold>,
}
  // No hour is promised twice, or after it's been spent.
  claim @holds.sum(hold => hold.reserved) <= max(@allowance - @spent, 0)
  // Every running job can finish as estimated on its own reservation.
  claim every hold in @holds {
    if hold.is_running { hold.reserved >= hold.estimate }
  }
  // Nothing else restarts a paused job, and main.stet says which routes may call these two.
  claim every method except [resume, lower_estimate] { @restarts_none(old self) }

pub Ledger is store.Row
pub Ledger is Equal

pub fn Ledger.new(allowance: Ms) -> Ledger { Ledger { allowance, spent: 0, holds: [] } }

// What a job reserves: its estimate and a quarter more.
pub fn cautious(estimate: Ms) -> Ms {
  claim 4 * (result - 1) < 5 * estimate <= 4 * result

  estimate + estimate.ceil_div(4)
}

pub fn Ledger.reserved(self) -> Ms { @holds.sum(hold => hold.reserved) }

// What's neither spent nor reserved. It's negative if real frames have gone past the allowance.
pub fn Ledger.free(self) -> Int {
  claim result == @allowance - @spent - @holds.sum(hold => hold.reserved)

  @allowance - @spent - @reserved()
}

// Returns an open job's position in `holds`.
pub fn Ledger.find(self, job: Str) -> Size? {
  claim (result is none) == (@hold_count(job) == 0)
  claim if result is some(at) { at < @holds.size and @holds[at].job == job }
  claim if result is some(at) and @hold_count(job) == 1 {
    @holds[at].estimate == @estimate_for(job)
  }

  @holds.find_where(hold => hold.job == job)
}

// Returns an open job's hold.
pub fn Ledger.hold_of(self, job: Str) -> Hold? { @holds[try @find(job)] }

// Returns at least each job whose hold differs from its hold in `was`. That's usually just one,
// since it leaves out the holds that both ledgers begin with or end with.
pub fn Ledger.jobs_changed_since(self, was: Ledger) -> List<Text> {
  claim every job: Text {
    result.has(job)
      or (@hold_of(job) == was.hold_of(job) and @hold_count(job) == was.hold_count(job))
  }

  (earlier, later) = (was.holds[..], @holds[..])
  shorter = min(earlier.size, later.size)
  var head = 0, tail = 0
  while head < shorter and earlier[head] == later[head] {
    invariant earlier[..head] == later[..head]

    head += 1
  }

  while head + tail < shorter and earlier[earlier.size - 1 - tail] == later[later.size - 1 - tail] {
    invariant earlier[earlier.size - tail..] == later[later.size - tail..]

    tail += 1
  }

  (removed, added) = (earlier[head..earlier.size - tail], later[head..later.size - tail])
  var jobs = removed.map(hold => hold.job)
  for hold in added { jobs.push_unique(hold.job) }
  prove earlier == earlier[..head] + removed + earlier[earlier.size - tail..]
  prove later == earlier[..head] + added + earlier[earlier.size - tail..]
  prove every job: Text {
    if not jobs.has(job) {
      @hold_of(job) == was.hold_of(job) and @hold_count(job) == was.hold_count(job)
    }
  } by {
    prove removed.all(hold => hold.job != job) and added.all(hold => hold.job != job)
    prove removed.count(hold => hold.job == job) == 0 and added.count(hold => hold.job == job) == 0
  }

  jobs
}

// Whether nothing has changed since `was` but this job's hold, and that hasn't been restarted.
pub fn Ledger.changes_only_hold_without_restart(self, was: Ledger, job: Str) -> Bool {
  @allowance == was.allowance
    and @spent == was.spent
    and @holds.size == was.holds.size
    and every at, hold in @holds {
      hold == was.holds[at]
        or (hold.job == job
          and was.holds[at].job == job
          and (was.holds[at].is_running or not hold.is_running))
    }
}

// All that a job could have without touching another job's reservation.
pub fn Ledger.room_for(self, at: Size) -> Int {
  require at < @holds.size
  spec others = @holds.sum(hold => hold.reserved) - @holds[at].reserved
  claim result == @allowance - @spent - others

  @free() + @holds[at].reserved
}

// How much more the project needs before a paused job can run.
pub fn Ledger.shortfall(self, at: Size) -> Ms {
  require at < @holds.size

  // With this much more the job's estimate and a quarter would fit, and with any less they
  // wouldn't.
  spec room = @allowance - @spent - (@holds.sum(hold => hold.reserved) - @holds[at].reserved)
  claim 5 * @holds[at].estimate <= 4 * (room + result)
  claim result == 0 or 5 * @holds[at].estimate > 4 * (room + result - 1)

  max(cautious(@holds[at].estimate) - @room_for(at), 0)
}

// A job runs if its cautious amount is free. Otherwise it starts out paused, with nothing reserved.
pub fn Ledger.submit(edit self, job: Str, estimate: Ms) {
  spec fits = cautious(estimate) <= (old self).free()
  claim @allowance == old @allowance and @spent == old @spent
  claim @holds
    == old @holds + [
      Hold { job, is_running: fits, estimate, reserved: if fits { cautious(estimate) } else { 0 } },
    ]
  claim every other: Text {
    @hold_count(other) == (old self).hold_count(other) + if other == job { 1 } else { 0 }
  }

  claim @has_new_estimate(old self, job, estimate)
  claim @keeps_other_holds_exactly(old self, job)

  wanted = cautious(estimate)
  is_running = wanted <= @free()
  @holds.push(Hold { job, is_running, estimate, reserved: if is_running { wanted } else { 0 } })
}

// Charges an open job, and takes its new estimate for the frames that are left. `charge` is a new
// frame's time, or what a correction adds to a frame's, which is negative if the time fell. It's 0
// for a switch of method or a change of length.
//
// A running job may grow into the free hours, and gives up its margin before it's paused. A paused
// job keeps what's left of its reservation, which pays for frames that were already under way. A
// fall goes back to the project, and not into that reservation.
pub fn Ledger.revise(edit self, at: Size, charge: Int, estimate: Ms) {
  require at < @holds.size, charge >= -@spent
  spec was = old @holds
  spec others = was.sum(hold => hold.reserved) - was[at].reserved
  spec room = old @allowance - old @spent - charge - others
  claim @allowance == old @allowance and @spent == old @spent + charge
  claim is_same_jobs_and_none_started(was, @holds) and @holds[at].estimate == estimate
  claim @keeps_hold_counts(old self) and @has_new_estimate(old self, was[at].job, estimate)

  // It's paused exactly when its estimate would eat into what the others have reserved.
  claim @holds[at].is_running == (was[at].is_running and estimate <= room)
  claim if @holds[at].is_running { @holds[at].reserved == min(cautious(estimate), room) }

  // A paused job keeps all that the frame has left of its reservation, up to its cautious amount.
  claim if not @holds[at].is_running {
    @holds[at].reserved == min(cautious(estimate), max(was[at].reserved - max(charge, 0), 0))
  }

  // However large the estimate, other jobs only lose hours that the frame has really used up.
  claim if room >= 0 { is_same_apart_from(was, @holds, at) }
  claim @holds.sum(hold => hold.reserved) - @holds[at].reserved == max(others + min(room, 0), 0)
  claim is_shrunk(was.with_item_at(at, @holds[at]), @holds)
  claim if room >= 0 or charge <= 0 { @keeps_other_holds_exactly(old self, was[at].job) }
  claim if charge == 0 { @changes_only_hold_without_restart(old self, was[at].job) }
  claim if room < 0 and charge > 0 { @is_overrun(old self) and @holds[at].reserved == 0 }

  available = @room_for(at) - charge
  wanted = cautious(estimate)
  edit hold = @holds[at]
  hold.estimate = estimate
  hold.is_running = hold.is_running and estimate <= available
  hold.reserved =
    min(wanted, if hold.is_running { available } else { max(hold.reserved - max(charge, 0), 0) })
  @spent += charge
  shrink_to(edit @holds, max(@allowance - @spent, 0))
}

spec fn is_same_jobs_and_none_started(was: [Hold], now: [Hold]) -> Bool {
  now.size == was.size and every i in 0..was.size {
    now[i].job == was[i].job and (was[i].is_running or not now[i].is_running)
  }
}

// What a job can't give up without being paused.
fn Hold.essential(self) -> Ms {
  if @is_running { @estimate } else { 0 }
}

// Given how much is taken in all, this leaves no choice of whose hours go, or of who is paused.
spec fn is_shrunk(was: [Hold], now: [Hold]) -> Bool {
  is_only_reduced(was, now) and every i in 0..was.size {
    // A job loses hours only when no newer one has any to spare.
    (now[i].reserved == was[i].reserved or has_no_spare(was, now, i + 1))
      // It's paused only when no job has any to spare, and no newer one has any at all.
      and (now[i].is_running == was[i].is_running
        or (has_no_spare(was, now, 0) and has_none(now, i + 1)))
  }
}

// No job gains anything, and a running job is paused exactly if it can't finish on what it keeps.
spec fn is_only_reduced(was: [Hold], now: [Hold]) -> Bool {
  now.size == was.size and every i in 0..was.size {
    now[i].job == was[i].job
      and now[i].estimate == was[i].estimate
      and now[i].reserved <= was[i].reserved
      and now[i].is_running == (was[i].is_running and now[i].reserved >= was[i].estimate)
  }
}

// No job from `start` on keeps a margin, or hours that it was holding while it was paused.
spec fn has_no_spare(was: [Hold], now: [Hold], start: Int) -> Bool {
  was.size == now.size and every i in max(start, 0)..was.size {
    now[i].reserved <= if was[i].is_running { was[i].estimate } else { 0 }
  }
}

spec fn has_none(holds: [Hold], start: Int) -> Bool {
  every i in max(start, 0)..holds.size { holds[i].reserved == 0 }
}

// Takes back reservations until they add up to `limit`, when frames have used the hours behind
// them. Margins and paused jobs' hours go first, and then running jobs are paused, newest first.
fn shrink_to(edit holds: List<Hold>, limit: Ms) {
  proved require every hold in holds { hold.essential() <= hold.reserved }
  spec was = old holds
  claim is_shrunk(was, holds)
  claim holds.sum(hold => hold.reserved) == min(was.sum(hold => hold.reserved), limit)
  claim if was.sum(hold => hold.reserved) <= limit { holds == was }

  var excess = holds.sum(hold => hold.reserved) - limit
  if excess <= 0 { return }
  for at in reverse 0..holds.size {
    invariant is_shrunk(was, holds) and excess >= 0
    invariant holds.sum(hold => hold.reserved) == limit + excess
    invariant excess == 0 or has_no_spare(was, holds, at)

    taken = min(excess, holds[at].reserved - holds[at].essential())
    holds[at].reserved -= taken
    excess -= taken
  }

  for at in reverse 0..holds.size {
    invariant is_shrunk(was, holds) and excess >= 0
    invariant holds.sum(hold => hold.reserved) == limit + excess
    invariant excess == 0 or (has_no_spare(was, holds, 0) and has_none(holds, at))

    taken = min(excess, holds[at].reserved)
    if taken > 0 { holds[at].is_running = false }
    holds[at].reserved -= taken
    excess -= taken
  }
}

// Adds `extra` to the allowance and lets a paused job run. If its cautious amount still wouldn't
// fit, this changes nothing and returns false.
pub fn Ledger.resume(edit self, at: Size, extra: Ms) -> Bool {
  require at < @holds.size and not @holds[at].is_running
  spec was = old @holds
  claim result == (cautious(was[at].estimate) <= (old self).room_for(at) + extra)
  claim @spent == old @spent and @allowance == old @allowance + if result { extra } else { 0 }
  claim is_same_apart_from(was, @holds, at)
    and @keeps_hold_counts(old self)
    and @keeps_estimates(old self)
  claim @changes_only_hold_and_allowance(old self, was[at].job)
  claim if result and (old self).hold_count(was[at].job) == 1 { @restarts(old self, was[at].job) }
  claim @holds[at]
    == if result {
      Hold { ..was[at], is_running: true, reserved: cautious(was[at].estimate) }
    } else {
      was[at]
    }

  if extra < @shortfall(at) { return false }
  @allowance += extra
  @holds[at].start()
  true
}

fn Hold.start(edit self) {
  @is_running = true
  @reserved = cautious(@estimate)
}

spec fn is_same_apart_from(was: [Hold], now: [Hold], at: Int) -> Bool {
  now.size == was.size and every i in 0..was.size { i == at or now[i] == was[i] }
}

// Takes the estimate of a cheaper mix. A paused job runs again if its cautious amount now fits.
pub fn Ledger.lower_estimate(edit self, at: Size, estimate: Ms) {
  require at < @holds.size and estimate < @holds[at].estimate
  spec was = old @holds
  spec fits = cautious(estimate) <= (old self).room_for(at)
  claim @allowance == old @allowance and @spent == old @spent
  claim is_same_apart_from(was, @holds, at) and @keeps_hold_counts(old self)
  claim @has_new_estimate(old self, was[at].job, estimate)
  claim @changes_only_hold_and_allowance(old self, was[at].job)
  claim if (old self).find(was[at].job) == at { @is_cheaper(old self, was[at].job) }
  claim @holds[at]
    == if fits {
      Hold { ..was[at], estimate, is_running: true, reserved: cautious(estimate) }
    } else {
      Hold { ..was[at], estimate }
    }

  @holds[at].estimate = estimate
  if @shortfall(at) == 0 { @holds[at].start() }
}

// Charges for a frame that's finished or corrected after its job has ended.
pub fn Ledger.record_late_frame(edit self, charge: Int) {
  require charge >= -@spent
  claim @allowance == old @allowance and @spent == old @spent + charge
  claim is_shrunk(old @holds, @holds)
    and @keeps_hold_counts(old self)
    and @keeps_estimates(old self)
  claim if charge <= max((old self).free(), 0) { @holds == old @holds }
  claim if charge > max((old self).free(), 0) { @is_overrun(old self) }
  claim @holds.sum(hold => hold.reserved)
    == max((old @holds).sum(hold => hold.reserved) + min((old self).free() - charge, 0), 0)

  @spent += charge
  shrink_to(edit @holds, max(@allowance - @spent, 0))
}

// Returns false, and changes nothing, if a cut would take hours that are spent or reserved.
pub fn Ledger.set_allowance(edit self, allowance: Ms) -> Bool {
  claim result
    == (allowance >= old @allowance or allowance >= @spent + @holds.sum(hold => hold.reserved))
  claim @allowance == if result { allowance } else { old @allowance }
  claim @spent == old @spent and @holds == old @holds
  claim @keeps_hold_counts(old self) and @keeps_estimates(old self)

  if @allowance - allowance > max(@free(), 0) { return false }
  @allowance = allowance
  true
}

// Ends a job, and frees its reservation.
pub fn Ledger.close(edit self, at: Size) {
  require at < @holds.size
  claim @allowance == old @allowance and @spent == old @spent
  claim @holds == (old @holds)[..at] + (old @holds)[at + 1..]
  claim @keeps_other_holds_exactly(old self, (old @holds)[at].job)
  claim every job: Text {
    job == (old @holds)[at].job or @estimate_for(job) == (old self).estimate_for(job)
  }

  claim every job: Text {
    @hold_count(job) == (old self).hold_count(job) - if job == (old @holds)[at].job { 1 } else { 0 }
  }

  _ = @holds.remove(at)
}
