type UsualPace = Int where 1 <= it <= 1_000
type UsualMs = Int where 1 <= it <= 100_000_000

test "a tally gives the total that the frames do" (pairs: List<(Frame, UsualMs)>, pace: UsualPace) {
  (frames, baselines) = (pairs.map(pair => pair.0), pairs.map(pair => FrameMs(pair.1)))
  unfinished = pairs.filter(pair => pair.0 is not :finished(_))
  expect Tally(frames, baselines, frames.size).draft_left(pace)
    == unfinished.sum(pair => (pace * pair.1).ceil_div(100))
}

test "a tally has no answer once a frame would pass 30 days" {
  tally = Tally([:untimed, :untimed], [1, max_frame_ms / 2], 2)
  expect tally.draft_left(200) == max_frame_ms + 2
  expect tally.draft_left(201) is none and tally.draft_left(100 * max_frame_ms) is none
}
