// Frames whose baselines are all 100, so that each time is also a pace. 0 is an unfinished frame.
fn paces_after(times: [Int], fallback: Pace = 100) -> List<Pace> {
  frames = times.map(ms => if ms == 0 {
    Frame.untimed
  } else {
    Frame.finished(Render { ms, quality: :draft })
  })

  of_frames(frames, List.filled(times.size, FrameMs(100)), fallback)
}

test "a pace is a whole percent of the baseline, as a draft, and is rounded up" {
  expect of_render(Render { ms: 2_000_000, quality: :final }, 200_000) == 125
  expect of_render(Render { ms: 2_000_001, quality: :final }, 200_000) == 126
  expect of_render(Render { ms: 1, quality: :final }, max_frame_ms) == 1
  expect of_render(Render { ms: max_frame_ms, quality: :draft }, 1) == 100 * max_frame_ms
}

test "a frame's estimate is rounded up to a millisecond, and is at most 30 days" {
  expect draft_ms(150, 3) == 5 and draft_ms(1, 1) == 1
  expect draft_ms(101, max_frame_ms) == max_frame_ms
  expect draft_ms(100 * max_frame_ms, max_frame_ms) == max_frame_ms
}

test "a median is the middle value, or the higher of the two middle ones" {
  expect median([7]) == 7 and median([9, 1]) == 9
  expect median([9, 1, 5]) == 5 and median([9, 1, 5, 2]) == 5
}

test "a shot goes by its own frames once three are finished" {
  expect paces_after([500, 0, 300, 0], fallback: 120) == [500, 120, 300, 120]
  expect paces_after([500, 0, 300, 1], fallback: 120) == [500, 300, 300, 1]
}

test "of two finished frames that are equally near, the earlier one counts" {
  expect paces_after([1, 1, 1, 1, 1, 0, 2, 2, 2, 2, 2])[5] == 1
  expect paces_after([2, 2, 2, 2, 2, 0, 1, 1, 1, 1, 1])[5] == 2
}

// These have enough frames that the nine nearest are seldom all that are finished.
data Drawn { first: [(Frame, FrameMs); 40], more: List<(Frame, FrameMs)> }

test "paces agree with a plain search for the nine nearest" (drawn: Drawn, fallback: Pace) {
  pairs = copy drawn.first[..] + drawn.more
  (frames, baselines) = (pairs.map(pair => pair.0), pairs.map(pair => pair.1))
  var finished = List<(Int, Int)>()
  for at, frame in frames {
    :finished(render) = frame else continue
    draft = render.ms.ceil_div(1 << Int(render.quality))
    finished.push((at, (100 * draft).ceil_div(baselines[at])))
  }

  var left = 0
  for at, pace in of_frames(frames, baselines, fallback) {
    expect draft_left(frames, baselines, fallback, at) == left
    nearest = finished.sorted_by(((other, _)) => ((other - at).abs(), other)).map(pair => pair.1)
    if frames[at] is :finished(_) {
      expect pace == nearest[0]
      continue
    }

    nine = nearest.first_items(9).sorted()
    expect pace == if nine.size < 3 { Int(fallback) } else { nine[nine.size / 2] }
    left += Int(min((i128(pace) * baselines[at] + 99) / 100, 2_592_000_000))
  }

  expect draft_left(frames, baselines, fallback, frames.size) == left
}
