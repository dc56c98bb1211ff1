// How a job is shown to its team.
import format
import json { Json }
import ./access { Viewer }
import ./amounts { Amount }
import ./estimate { Quality }
import ./state { Job, State }

pub type Status = running | paused

// `estimate` is for the unfinished frames alone, and `total` adds what the finished ones took.
// `needs` is what a lead would have to add to let a paused job run.
pub data Summary is Json {
  id: Text,
  name: Text,
  artist: Text,
  status: Status,
  frames: Int,
  estimate: Amount,
  reserved: Amount,
  needs: Amount?,
}

pub fn summary(state: State, viewer: Viewer, id: Str) -> Summary {
  job = access.job(state, viewer, id)
  ledger = access.project(state, viewer).ledger
  at = ledger.find(id) else panic("every job is open")
  hold = ledger.holds[at]
  Summary {
    id,
    name: job.name,
    artist: job.artist,
    status: if hold.is_running { :running } else { :paused },
    frames: job.frames,
    estimate: Amount(hold.estimate),
    reserved: Amount(hold.reserved),
    needs: if hold.is_running { none } else { Amount(ledger.shortfall(at)) },
  }
}

pub data ShotView {
  shot: Int,
  name: Text,
  width: Int,
  height: Int,
  quality: Quality,
  minimum_quality: Quality,
  frames: Int,
  estimate: Amount,
}

pub data Details is Json { summary: format.Flat<Summary>, shots: List<ShotView> }

pub fn details(state: State, viewer: Viewer, id: Str) -> Details {
  var shots = List<ShotView>()
  for at, shot in access.shots(state, viewer, id) {
    shots.push(ShotView {
      shot: at + 1,
      name: shot.plan.name,
      width: shot.plan.size.width,
      height: shot.plan.size.height,
      quality: shot.quality,
      minimum_quality: shot.plan.minimum,
      frames: shot.plan.frames,
      estimate: Amount(shot.estimate()),
    })
  }

  Details { summary: format.Flat(summary(state, viewer, id)), shots }
}
