// A project's hours: what it's allowed, what it has spent, and what its open jobs have reserved.
// Only this module can change them.
import server/store
import ./amounts { Ms }

// An open job, which is running or paused. `estimate` and `reserved` are for its unfinished frames.
pub data Hold { job: Text, is_running: Bool, estimate: Ms, reserved: Ms }

// `holds` is in the order that the jobs were submitted.
pub type Ledger {
  pub readonly allowance: Ms,
  pub readonly spent: Ms,
  pub readonly holds: List<Hold>,
}
  // No hour is promised twice, or after it's been spent.
  claim @holds.sum(hold => hold.reserved) <= max(@allowance - @spent, 0)
  // Every running job can finish as estimated on its own reservation.
  claim every hold in @holds {
    if hold.is_running { hold.reserved >= hold.estimate }
  }

pub Ledger is store.Row
pub Ledger is Equal

pub fn Ledger.new(allowance: Ms) -> Ledger { Ledger { allowance, spent: 0, holds: [] } }

// What a job reserves: its estimate and a quarter more.
pub fn cautious(estimate: Ms) -> Ms {
  claim 4 * (result - 1) < 5 * estimate <= 4 * result

  estimate + estimate.ceil_div(4)
}

pub fn Ledger.reserved(self) -> Ms { @holds.sum(hold => hold.reserved) }

// What's neither spent nor reserved. It's negative if real frames have gone past the allowance.
pub fn Ledger.free(self) -> Int {
  claim result == @allowance - @spent - @holds.sum(hold => hold.reserved)

  @allowance - @spent - @reserved()
}

// Returns an open job's position in `holds`.
pub fn Ledger.find(self, job: Str) -> Size? { @holds.find_where(hold => hold.job == job) }

// All that a job could have without touching another job's reservation.
pub fn Ledger.room_for(self, at: Size) -> Int {
  require at < @holds.size

  @free() + @holds[at].reserved
}

// How much more the project needs before a paused job can run.
pub fn Ledger.shortfall(self, at: Size) -> Ms {
  require at < @holds.size

  max(cautious(@holds[at].estimate) - @room_for(at), 0)
}

// A job runs if its cautious amount is free. Otherwise it starts out paused, with nothing reserved.
pub fn Ledger.submit(edit self, job: Str, estimate: Ms) {
  spec fits = cautious(estimate) <= (old self).free()
  claim @allowance == old @allowance and @spent == old @spent
  claim @holds
    == old @holds + [
      Hold { job, is_running: fits, estimate, reserved: if fits { cautious(estimate) } else { 0 } },
    ]

  wanted = cautious(estimate)
  is_running = wanted <= @free()
  @holds.push(Hold { job, is_running, estimate, reserved: if is_running { wanted } else { 0 } })
}
