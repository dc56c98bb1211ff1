// The route that makes a shot longer or shorter.
import error
import json { Json }
import server/http { Request, Response, SignedIn }
import server/verbs { Verbs }
import ./access { Viewer }
import ./estimate { Render }
import ./job_views
import ./revisions
import ./shot { FrameNumber, Shot, totals_follow_length }
import ./state { database, Job, ShotKey, State }

pub fn add_routes(edit router: http.Router<Text>) {
  router.write("POST /projects/:project/jobs/:job/shots/:shot/length", change_length)
}

// A job that's done can't be reopened, so a cut that leaves it nothing to render needs `ends_job`.
data NewLength is Json { frames: FrameNumber, ends_job: Bool = false }

fn change_length(
  caller: SignedIn<Text>,
  request: Request,
  project: Str,
  job: Str,
  shot: Int,
  new: NewLength,
) -> Response {
  database.write(request, caller, (state, tx) => {
    viewer = access.writer_for(state, tx, project)
    viewer.permit(:change_job, about: access.job(state, viewer, job).artist)
    present = access.shot(state, viewer, job, shot).plan.frames
    _ = access.find_open(access.project(state, viewer).ledger, job)
    if new.frames != present {
      set_length(edit state, viewer, job, shot, new.frames, may_end: new.ends_job)
    }

    http.json_of(200, job_views.details(state, viewer, job))
  })
}

// Gives a shot of an open job another length, and revises the job and the project's ledger in turn.
// No pace depends on a length, so the other shots stay as they are. If it fails, the store discards
// its edits.
fn set_length(
  edit state: State,
  viewer: Viewer,
  job: Str,
  number: Int,
  frames: FrameNumber,
  may_end: Bool,
) {
  spec was = old state
  spec project = viewer.project_id()
  spec key = (project, job, number)
  proved require state.shot_at(key)?.plan.frames != frames
  claim if succeeds { state.stays_sound(was) }
  claim if succeeds { has_resized(was, state, key, frames) }
  claim identical(state.frames, was.frames)
  claim if succeeds {
    state.charges(was, project, 0) and state.restarts_no_job(was, project)
  }

  claim if succeeds
      and was.ledger_at(project) is some(earlier)
      and state.ledger_at(project) is some(later) {
    later.keeps_other_holds_exactly(earlier, job)
  }

  claim if succeeds and state.job_at(project, job)?.is_open() == true {
    state.pauses_fairly(was, project, job)
  }

  claim if succeeds {
    state.edits_job(was, project, job, (later, earlier) => {
      later == Job { ..earlier, frames: later.frames, frames_done: later.frames_done }
        and (may_end or not later.is_done())
    })
  }

  save_length(edit state, viewer, job, number, frames)
  spec saved = state
  shots = access.shots(state, viewer, job)
  revisions.revise_job(edit state, viewer, job, shots, charge: 0)
  if access.job(state, viewer, job).is_done() and not may_end {
    fail error.conflict(
      "That length would end the job. If it should, send ends_job.",
      code: "would_end_job",
    )
  }

  proof if was.is_valid() {
    prove was.is_job_valid(project, job)
    if was.job_at(project, job) is some(row) and state.job_at(project, job) is some(job_row) {
      prove every earlier: List<Shot> {
        if was.has_shots(project, job, earlier) and row.has_totals_of(earlier) {
          job_row.has_totals_of(shots)
            and job_row.frames != row.frames
            and (not shot.are_in_step(earlier, row.method) or shot.are_in_step(shots, row.method))
        }
      } by {
        prove was.shot_at((project, job, earlier.size + 1)) is none
        prove saved.shot_at((project, job, shots.size + 1)) is none
        prove earlier.size == shots.size
        totals_follow_length(earlier, shots, number - 1)
        shot.stay_in_step(earlier, shots, row.method)
      }
    }

    prove state.adds_up(project, job, shots)
    state.spares_others_with(was, project, job)
    state.jobs_stay_valid_with(was, project, job)
  }
}

// Saves just the shot, with its new length and the estimate for that.
fn save_length(edit state: State, viewer: Viewer, job: Str, number: Int, frames: FrameNumber) {
  spec was = old state
  spec project = viewer.project_id()
  spec key = (project, job, number)
  claim if succeeds {
    has_resized(was, state, key, frames)
      and state.shot_at(key)?.method() == was.shot_at(key)?.method()
  }

  // The shot is still charged for every one of its finished frames, and no pace has moved.
  claim if succeeds and was.has_valid_shots() {
    state.has_valid_shots()
      and was.shot_at(key) is some(earlier)
      and state.shot_at(key) is some(later)
      and later.spent == earlier.spent
      and later.has_paces_of(earlier)
  }

  var revised = access.shot(state, viewer, job, number)
  finished = access.finished_frames(state, viewer, job, number)
  spec earlier = revised
  revised.set_length(frames, finished)
  spec later = revised
  access.put_shot(edit state, viewer, job, number, revised)
  proof if was.has_valid_shots() {
    prove was.is_shot_valid(key)
    prove every before: Map<Int, Render> {
      if was.has_frames(key, before)
          and earlier.is_current(before)
          and earlier.plan.covers(before) {
        later.plan.covers(finished)
          and later.spent == earlier.spent
          and later.pace() == earlier.pace()
      }
    } by {
      later.keeps_spent_and_pace(earlier, finished, before)
    }

    prove identical(state.shot_at(key), some(later))
    prove state.is_shot_valid(key)
    state.shots_stay_valid(was)
  }
}

// Whether this shot is the only one that has changed, and has just been given this length.
spec fn has_resized(was: State, now: State, key: ShotKey, frames: Int) -> Bool {
  now.shots.differs_only_at(was.shots, key)
    and now.shots.row(key)?.owner == key.0
    and was.shot_at(key) is some(earlier)
    and now.shot_at(key) is some(later)
    and later.is_resized(earlier, frames)
}
