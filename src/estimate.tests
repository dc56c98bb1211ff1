const hd = ImageSize { width: 1920, height: 1080 }
const quarter_hd = ImageSize { width: 960, height: 540 }

fn finished(ms: FrameMs, quality: Quality) -> Frame { :finished(Render { ms, quality }) }

test "a test frame is scaled by its pixels and its quality" {
  expect scale(Render { ms: 8_000, quality: :final }, hd, hd) == 1_000
  expect scale(Render { ms: 1_000, quality: :preview }, quarter_hd, hd) == 2_000
  expect scale(Render { ms: 1_000, quality: :draft }, hd, quarter_hd) == 250
  expect scale(Render { ms: 1, quality: :final }, hd, quarter_hd) == 1
  expect scale(Render { ms: max_frame_ms, quality: :draft }, quarter_hd, hd) is none
}

test "untimed frames follow their neighbors" {
  frames: List<Frame> = [:untimed, :tested(10), :untimed, :untimed, :tested(40), :untimed]
  expect draft_times(frames) == [10, 10, 20, 30, 40, 40]
  expect draft_left(frames, 6) == 150
}

test "a finished frame guides its neighbors, and isn't estimated any more" {
  frames: List<Frame> = [:tested(10), :untimed, finished(400, :final), :untimed]
  expect draft_times(frames) == [10, 30, 50, 50]
  expect draft_left(frames, 4) == 90
  expect draft_left([finished(7, :draft)], 1) == 0
}

// Looks outward from one frame, as a person would.
fn plain_estimate(timed: [Int?], at: Int) -> Int {
  if timed[at] is some(ms) { return ms }
  var low = at, high = at
  while low >= 0 and timed[low] is none { low -= 1 }
  while high < timed.size and timed[high] is none { high += 1 }
  if low < 0 { return timed[high] else panic("some frame is timed") }
  first = timed[low] else panic("the search stopped here")
  if high == timed.size { return first }
  last = timed[high] else panic("the search stopped here")
  first + ((last - first) * (at - low)).ceil_div(high - low)
}

test "estimates agree with a plain search for neighbors" (
  start: List<Frame>,
  tested: FrameMs,
  end: List<Frame>,
) {
  frames = start + [Frame.tested(tested)] + end
  timed: List<Int?> = frames.map(frame => match frame {
    :untimed => none
    :tested(ms) => some(Int(ms))
    :finished(render) => some(render.ms.ceil_div(1 << Int(render.quality)))
  })

  var left = 0
  for at, ms in draft_times(frames) {
    expect ms == plain_estimate(timed, at)
    expect draft_left(frames, at) == left
    if frames[at] is not :finished(_) { left += ms }
  }

  expect draft_left(frames, frames.size) == left
}
