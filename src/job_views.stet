// How a job is shown to its team.
import format
import json { Json }
import ./access { Viewer }
import ./amounts { Amount }
import ./estimate { Quality }
import ./ledger { Hold }
import ./mix { CheaperMix }
import ./paces { Pace }
import ./shot { Method, Shot, job_pace }
import ./state { Job, State }

pub type Status = running | paused | done | canceled

// `estimate` is for the unfinished frames alone, and `total` adds what the finished ones took.
// `needs` is what a lead would have to add to let a paused job run.
pub data Summary is Json {
  id: Text,
  name: Text,
  artist: Text,
  status: Status,
  method: Method,
  frames: Int,
  frames_done: Int,
  spent: Amount,
  estimate: Amount,
  total: Amount,
  reserved: Amount,
  needs: Amount?,
}

pub fn summary(state: State, viewer: Viewer, id: Str) -> Summary {
  spec project = viewer.project_id()
  claim if succeeds and state.is_valid() {
    every shots: List<Shot> {
      if state.has_shots(project, id, shots) { result.sums_up(shots) }
    }
  }

  claim if succeeds {
    (result.status is :running) == (state.ledger_at(project)?.hold_of(id)?.is_running == true)
  }

  // The farm is never told to go on with a job that can't finish on its own reservation.
  claim if succeeds and result.status is :running {
    result.reserved.seconds.units >= result.estimate.seconds.units
  }

  proof if state.is_valid() {
    prove every shots: List<Shot> {
      if state.has_shots(project, id, shots) { state.adds_up(project, id, shots) }
    } by {
      state.job_adds_up(project, id, shots)
    }
  }

  job = access.job(state, viewer, id)
  ledger = access.project(state, viewer).ledger
  at = ledger.find(id)
  hold = at.map(position => ledger.holds[position])
  status = status_of(job, hold)
  left = hold?.estimate else 0
  Summary {
    id,
    name: job.name,
    artist: job.artist,
    status,
    method: job.method,
    frames: job.frames,
    frames_done: job.frames_done,
    spent: Amount(job.spent),
    estimate: Amount(left),
    total: Amount(job.spent + left),
    reserved: Amount(hold?.reserved else 0),
    needs: if status is :paused {
      at.map(position => Amount(ledger.shortfall(position)))
    } else {
      none
    },
  }
}

// Whether it shows the real times of these shots' finished frames, and the estimate for the others.
spec fn Summary.sums_up(self, shots: [Shot]) -> Bool {
  is_open = @status is :running | :paused
  @frames == shots.sum(shot => Int(shot.plan.frames))
    and @frames_done == shots.sum(shot => Int(shot.frames_done))
    and @spent.seconds.units == shots.sum(shot => Int(shot.spent))
    and @estimate.seconds.units
      == (if is_open { shots.sum(shot => shot.exact_estimate()) } else { 0 })
    and @total.seconds.units == @spent.seconds.units + @estimate.seconds.units
    and (@status is :canceled or is_open == (@frames_done != @frames))
}

fn status_of(job: Job, hold: Hold?) -> Status {
  match hold {
    some(open) => if open.is_running { :running } else { :paused }
    none => if job.is_canceled { :canceled } else { :done }
  }
}

// What the farm goes by: whether to go on, and at what quality. `qualities` is in shot order.
pub data Progress is Json { summary: format.Flat<Summary>, qualities: List<Quality> }

pub fn progress(state: State, viewer: Viewer, id: Str) -> Progress {
  claim if succeeds {
    every number: Int {
      result.qualities.get(number - 1) == state.shot_at((viewer.project_id(), id, number))?.quality
    }
  }

  Progress {
    summary: format.Flat(summary(state, viewer, id)),
    qualities: access.shots(state, viewer, id).map(shot => shot.quality),
  }
}

pub data ShotView {
  shot: Int,
  name: Text,
  width: Int,
  height: Int,
  quality: Quality,
  minimum_quality: Quality,
  frames: Int,
  frames_done: Int,
  spent: Amount,
  estimate: Amount,
  pace: Pace?,
}

pub data Details is Json {
  summary: format.Flat<Summary>,
  pace: Pace?,
  shots: List<ShotView>,
  cheaper_mix: CheaperMix?,
}

pub fn details(state: State, viewer: Viewer, id: Str) -> Details {
  is_canceled = access.job(state, viewer, id).is_canceled
  shots = access.shots(state, viewer, id)
  var views = List<ShotView>()
  for at, shot in shots {
    views.push(ShotView {
      shot: at + 1,
      name: shot.plan.name,
      width: shot.plan.size.width,
      height: shot.plan.size.height,
      quality: shot.quality,
      minimum_quality: shot.plan.minimum,
      frames: shot.plan.frames,
      frames_done: shot.frames_done,
      spent: Amount(shot.spent),
      estimate: Amount(if is_canceled { 0 } else { shot.estimate() }),
      pace: shot.pace(),
    })
  }

  Details {
    summary: format.Flat(summary(state, viewer, id)),
    pace: job_pace(shots),
    shots: views,
    cheaper_mix: mix.cheaper_mix(access.project(state, viewer).ledger, id, shots),
  }
}
