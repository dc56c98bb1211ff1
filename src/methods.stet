// Keeps all of a job's shots in step with its method of estimating.
import server/private_rows { Private }
import ./access { Viewer }
import ./paces { as_tested }
import ./shot { Method, Shot, pace_to_lend }
import ./state { State }

// Estimates each of a job's shots afresh by `method`, and returns them.
pub fn revise_shots(edit state: State, viewer: Viewer, job: Str, method: Method) -> List<Shot> {
  project = viewer.project_id()
  var shots = access.shots(state, viewer, job)
  for at in 0..shots.size {
    shots[at].revise_by(access.finished_frames(state, viewer, job, at + 1), method, as_tested)
    state.shots.put((project, job, at + 1), Private(project, shots[at]))
  }

  // Only now is the job's pace known.
  lend_pace(edit state, viewer, job)
}

// Revises the shots that borrow a pace, if the job's has changed. Returns all of its shots as they
// now are.
pub fn lend_pace(edit state: State, viewer: Viewer, job: Str) -> List<Shot> {
  project = viewer.project_id()
  var shots = access.shots(state, viewer, job)
  lent = pace_to_lend(shots)
  for at in 0..shots.size {
    if shots[at].borrowed_pace() is some(borrowed) and borrowed != lent {
      if not shots[at].borrow(lent) {
        shots[at].revise_by(access.finished_frames(state, viewer, job, at + 1), :pace, lent)
      }

      state.shots.put((project, job, at + 1), Private(project, shots[at]))
    }
  }

  shots
}
