import ./estimate { FrameMs, ImageSize, Render }
import ./shot { Plan }

// A shot of two frames, of which `done` are finished. Each takes `draft_ms` as a draft.
fn two_frames(
  draft_ms: FrameMs,
  minimum: Quality = :draft,
  quality: Quality = :final,
  done: Int = 0,
) -> Shot {
  size = ImageSize { width: 1, height: 1 }
  plan = Plan { name: "Atrium", frames: 2, size, minimum, tests: Map.of_pairs([(1, draft_ms)]) }
  var made = Shot.start(plan, quality, :neighbors) else panic("that's below its minimum")
  var finished = Map<Int, Render>()
  for number in 1..=done { finished[number] = Render { ms: draft_ms, quality: :draft } }
  made.revise(finished)
  made
}

test "shots give up as little as they have to, and the dearest gives way first" {
  shots = [two_frames(20), two_frames(10)]
  expect suggest(shots, 600) == [:final, :final]
  expect suggest(shots, 599) == [:standard, :final]
  expect suggest(shots, 399) == [:standard, :standard]
  expect suggest(shots, 75) == [:draft, :draft]
}

test "a shot stays at its minimum, even if the job then can't fit" {
  shots = [two_frames(20, minimum: :final), two_frames(10, minimum: :preview)]
  expect suggest(shots, 500) == [:final, :standard]
  expect suggest(shots, each(449, 0, -5)) == [:final, :preview]
}

test "a shot that's under way is spared if it can be, and a finished one is left alone" {
  shots = [two_frames(10), two_frames(40, done: 1), two_frames(10, done: 2)]
  expect suggest(shots, 450) == [:preview, :final, :final]
  expect suggest(shots, 0) == [:draft, :draft, :final]
}

type SmallMs = Int where 1 <= it <= 50
type Done = Int where 0 <= it <= 2
type Room = Int where -10 <= it <= 3_000
data Drawn { draft_ms: SmallMs, qualities: (Quality, Quality), done: Done }

test "no shot is lowered further than it has to be" (drawn: List<Drawn>, room: Room) {
  shots = drawn.map(one => {
    (a, b) = one.qualities
    if Int(a) <= Int(b) {
      two_frames(one.draft_ms, a, b, one.done)
    } else {
      two_frames(one.draft_ms, b, a, one.done)
    }
  })

  mix = suggest(shots, room)
  var total = 0
  for at, one in shots { total += one.draft_left << Int(mix[at]) }
  for at, one in shots {
    // One level up doubles the shot's cost.
    if mix[at] != one.quality {
      expect 5 * (total + (one.draft_left << Int(mix[at]))) > 4 * room
    }
  }
}
