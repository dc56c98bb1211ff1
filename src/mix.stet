// Suggests a cheaper mix of qualities for a job that doesn't fit in its project.
import ./amounts { Amount, Ms }
import ./estimate { Quality }
import ./ledger { Ledger, cautious }
import ./shot { Shot }

// One shot's quality in a mix. A suggestion's list of these can be sent back as it is.
pub data Choice { shot: Int, quality: Quality }

// `shots` has only those that change. `needs` is what a lead would still have to add.
pub data CheaperMix { shots: List<Choice>, estimate: Amount, saving: Amount, needs: Amount }

// Returns none unless the job is paused, is short of hours, and has something to save.
pub fn cheaper_mix(ledger: Ledger, job: Str, shots: [Shot]) -> CheaperMix? {
  // What's sent names only the job's own shots, and lowers each, but never below its minimum.
  claim if result is some(offer) {
    every choice in offer.shots {
      shots.get(choice.shot - 1) is some(shot)
        and shot.plan.minimum.weight <= choice.quality.weight < shot.quality.weight
    }
  }

  at = try ledger.find(job)
  if ledger.holds[at].is_running { return none }
  room = ledger.room_for(at)
  qualities = suggest(shots, room)
  var changes = List<Choice>()
  for position, quality in qualities {
    if quality != shots[position].quality { changes.push(Choice { shot: position + 1, quality }) }
  }

  if changes.is_empty() { return none }
  cheaper = cost(shots, qualities)
  CheaperMix {
    shots: changes,
    estimate: Amount(cheaper),
    saving: Amount(ledger.holds[at].estimate - cheaper),
    needs: Amount(max(cautious(cheaper) - room, 0)),
  }
}

// The estimate for what's left of `shots`, with each at its quality in `mix`.
pub fn cost(shots: [Shot], mix: [Quality]) -> Ms {
  require mix.size == shots.size
  claim result == exact_cost(shots, mix)

  var total = 0
  for at, each in shots { total += each.draft_left * mix[at].weight }

  total
}

spec fn exact_cost(shots: [Shot], mix: [Quality]) -> Int {
  claim result >= 0

  last = shots.last() else return 0
  at = shots.size - 1
  exact_cost(shots[..at], mix) + last.draft_left * (mix.get(at) else Quality.draft).weight
}

// A finished shot has nothing left to save.
fn lowest(each: Shot) -> Quality {
  if each.draft_left == 0 { each.quality } else { each.plan.minimum }
}

// Returns a quality for each shot, so that the job's cautious amount fits in `room`. If no mix
// fits, it returns the cheapest.
//
// It starts from the cheapest mix, and gives quality back for as long as there's room.
pub fn suggest(shots: [Shot], room: Int) -> List<Quality> {
  claim is_allowed(shots, result)
  claim 5 * exact_cost(shots, result) <= 4 * room or every at in 0..shots.size {
    shots[at].draft_left == 0 or result[at] == shots[at].plan.minimum
  }

  // No shot is lowered further than it has to be, and a finished one isn't lowered at all.
  claim every at in 0..shots.size {
    every quality: Quality { is_settled(shots, result, room, at, quality) }
  }

  claim every at in 0..shots.size { shots[at].draft_left > 0 or result[at] == shots[at].quality }

  var mix = shots.map(lowest)
  steps = upgrades(shots)
  for done, (at, quality) in steps {
    // The other shots only get dearer, so an upgrade that didn't fit never will.
    invariant every i in 0..done { is_settled(shots, mix, room, steps[i].0, steps[i].1) }

    // An upgrade is kept only if it fits, so the mix fits unless it's still the cheapest.
    invariant 5 * exact_cost(shots, mix) <= 4 * room or mix == shots.map(lowest)

    before = mix[at]
    if before.weight < quality.weight <= shots[at].quality.weight {
      proof cost_of_change(shots, mix, at, quality)
      mix[at] = quality
      if cautious(cost(shots, mix)) > room { mix[at] = before }
    }
  }

  mix
}

// Whether the shot at `at` can't be raised to `quality`: the mix gives it that much already, it
// never had that much, or the job's cautious amount would then be more than `room`.
spec fn is_settled(shots: [Shot], mix: [Quality], room: Int, at: Int, quality: Quality) -> Bool {
  each = shots.get(at) else return false
  planned = mix.get(at) else return false
  extra = each.draft_left * (quality.weight - planned.weight)
  not (planned.weight < quality.weight <= each.quality.weight)
    or 5 * (exact_cost(shots, mix) + extra) > 4 * room
}

proof fn cost_of_change(shots: [Shot], mix: [Quality], at: Int, quality: Quality) {
  require 0 <= at < mix.size and shots.size <= mix.size

  spec extra = (shots.get(at)?.draft_left else 0) * (quality.weight - mix[at].weight)
  claim exact_cost(shots, mix.with_item_at(at, quality)) == exact_cost(shots, mix) + extra

  if shots.size > 0 { cost_of_change(shots[..shots.size - 1], mix, at, quality) }
}

// No shot is below its minimum, or above what it has now.
spec fn is_allowed(shots: [Shot], mix: [Quality]) -> Bool {
  mix.size == shots.size and every at in 0..shots.size {
    shots[at].plan.minimum.weight <= mix[at].weight <= shots[at].quality.weight
  }
}

// Every shot's position with every quality, in the order that they're tried. Shots that are under
// way come first, since a change partway through one shows on screen. The others rise together, a
// level at a time, and the cheapest go first so that as few as possible lose out.
fn upgrades(shots: [Shot]) -> List<(Size, Quality)> {
  claim every at in 0..shots.size {
    every quality: Quality { result.has((at, quality)) }
  }

  var steps = List<(Size, Quality)>()
  for at, _ in shots {
    invariant every i in 0..at {
      every quality: Quality { steps.has((i, quality)) }
    }

    for quality in Quality.all { steps.push((at, quality)) }
  }

  steps.sort_by(
    ((at, quality)) => (shots[at].frames_done == 0, quality.weight, shots[at].draft_left)
  )
  steps
}
