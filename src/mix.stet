// Suggests a cheaper mix of qualities for a job that doesn't fit in its project.
import ./amounts { Ms }
import ./estimate { Quality }
import ./ledger { cautious }
import ./shot { Shot }

// The estimate for what's left of `shots`, with each at its quality in `mix`.
pub fn cost(shots: [Shot], mix: [Quality]) -> Ms {
  require mix.size == shots.size
  claim result == exact_cost(shots, mix)

  var total = 0
  for at, each in shots { total += each.draft_left * mix[at].weight }

  total
}

spec fn exact_cost(shots: [Shot], mix: [Quality]) -> Int {
  claim result >= 0

  last = shots.last() else return 0
  at = shots.size - 1
  exact_cost(shots[..at], mix) + last.draft_left * (mix.get(at) else Quality.draft).weight
}

// A finished shot has nothing left to save.
fn lowest(each: Shot) -> Quality {
  if each.draft_left == 0 { each.quality } else { each.plan.minimum }
}

// Returns a quality for each shot, so that the job's cautious amount fits in `room`. If no mix
// fits, it returns the cheapest.
//
// It starts from the cheapest mix, and gives quality back for as long as there's room.
pub fn suggest(shots: [Shot], room: Int) -> List<Quality> {
  claim is_allowed(shots, result)
  claim 5 * exact_cost(shots, result) <= 4 * room or every at in 0..shots.size {
    shots[at].draft_left == 0 or result[at] == shots[at].plan.minimum
  }

  var mix = shots.map(lowest)
  for (at, quality) in upgrades(shots) {
    // An upgrade is kept only if it fits, so the mix fits unless it's still the cheapest.
    invariant 5 * exact_cost(shots, mix) <= 4 * room or mix == shots.map(lowest)

    before = mix[at]
    if before.weight < quality.weight <= shots[at].quality.weight {
      mix[at] = quality
      if cautious(cost(shots, mix)) > room { mix[at] = before }
    }
  }

  mix
}

// No shot is below its minimum, or above what it has now.
spec fn is_allowed(shots: [Shot], mix: [Quality]) -> Bool {
  mix.size == shots.size and every at in 0..shots.size {
    shots[at].plan.minimum.weight <= mix[at].weight <= shots[at].quality.weight
  }
}

// Every shot's position with every quality, in the order that they're tried. Shots that are under
// way come first, since a change partway through one shows on screen. The others rise together, a
// level at a time, and the cheapest go first so that as few as possible lose out.
fn upgrades(shots: [Shot]) -> List<(Size, Quality)> {
  var steps = List<(Size, Quality)>()
  for at, _ in shots {
    for quality in Quality.all { steps.push((at, quality)) }
  }

  steps.sort_by(
    ((at, quality)) => (shots[at].frames_done == 0, quality.weight, shots[at].draft_left)
  )
  steps
}
