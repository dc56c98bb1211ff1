// The steps that routes share to bring the rest of a job up to date with what they've changed.
import ./access { Viewer }
import ./amounts { Ms }
import ./ledger { Ledger, is_paused_if_short, keeps_the_rest_if_paused }
import ./paces { Pace }
import ./shot { Method, Shot, pace_to_lend, same_own_paces, total_estimate }
import ./state { State }

// Brings a job's row and its project's ledger up to date with `shots`, which are all of its shots
// as they're now saved. The job and the project are each charged `charge`.
pub fn revise_job(edit state: State, viewer: Viewer, job: Str, shots: [Shot], charge: Int) {
  spec was = old state
  spec project = viewer.project_id()
  claim if succeeds { state.follows_shots(was, project, job, shots, charge) }

  var job_row = access.job(state, viewer, job), project_row = access.project(state, viewer)
  job_row.frames = shots.sum(each => each.plan.frames)
  job_row.frames_done = shots.sum(each => each.frames_done)
  job_row.spent += charge
  revise_hold(edit project_row.ledger, job, charge, total_estimate(shots), job_row.is_open())
  access.put_job(edit state, viewer, job, job_row)
  access.put_project(edit state, viewer, project_row)
}

// `is_open` says whether the job is open now. One that had already ended has no hold to revise.
fn revise_hold(edit ledger: Ledger, job: Str, charge: Int, estimate: Ms, is_open: Bool) {
  spec was = old ledger
  claim ledger.allowance == was.allowance and ledger.spent == was.spent + charge
  claim ledger.restarts_none(was) and ledger.has_revised_hold(was, job, estimate, is_open)
  claim if is_open {
    is_paused_if_short(was, ledger, job) and keeps_the_rest_if_paused(was, ledger, job)
  }

  at = ledger.find(job) else {
    if is_open { panic("an open job has a hold") }
    return ledger.record_late_frame(charge)
  }

  ledger.revise(at, charge, estimate)
  if not is_open { ledger.close(at) }
}

// Revises the shots that borrow a pace, if the job's has changed. Returns all of its shots as they
// now are.
pub fn lend_pace(edit state: State, viewer: Viewer, job: Str) -> List<Shot> {
  spec was = old state
  spec project = viewer.project_id()
  claim state.has_lent_pace(was, project, job, result)

  var shots = access.shots(state, viewer, job)
  spec earlier = shots
  lent = pace_to_lend(shots)

  for at in 0..shots.size {
    invariant state.has_shots(project, job, shots) and state.has_only_reestimated(was, project, job)
    invariant every i in 0..shots.size { shots[i].method() == earlier[i].method() }
    invariant every i in 0..at { (shots[i].borrowed_pace() else lent) == lent }
    invariant if was.has_valid_shots() {
      state.has_valid_shots() and every i in 0..shots.size { shots[i].pace() == earlier[i].pace() }
    }

    if shots[at].borrowed_pace() is some(borrowed) and borrowed != lent {
      reestimate(edit state, viewer, job, at + 1, edit shots[at], :pace, lent)
    }
  }

  proof if was.has_valid_shots() { same_own_paces(earlier, shots) }
  shots
}

// Estimates `revised`, which is a copy of the saved shot with this number, and saves it.
pub fn reestimate(
  edit state: State,
  viewer: Viewer,
  job: Str,
  number: Int,
  edit revised: Shot,
  method: Method,
  lent: Pace,
) {
  spec was = old state
  spec project = viewer.project_id()
  spec key = (project, job, number)
  proved require identical(state.shot_at(key), some(revised))
  claim identical(state, State { ..was, shots: state.shots })
  claim state.shots.differs_only_at(was.shots, key)
  claim state.shots.row(key)?.owner == project and identical(state.shot_at(key), some(revised))
  claim revised.is_reestimated(old revised) and revised.basis.follows(method, lent)
  claim if was.has_valid_shots() {
    state.has_valid_shots() and ((old revised).borrowed_pace() is none or revised.pace() is none)
  }

  has_borrowed = method is :pace and revised.borrow(lent)
  if not has_borrowed {
    finished = access.finished_frames(state, viewer, job, number)
    revised.reestimate(finished, method, lent)
  }

  access.put_shot(edit state, viewer, job, number, revised)
  proof if was.has_valid_shots() { prove was.is_shot_valid(key) }
}
