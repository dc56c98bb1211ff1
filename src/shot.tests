import bytes
import codec

// This row was written when a cut still dropped tests. The shot had 20 frames, was tested at an
// hour for the first and 10 for the last, and was then cut to 19.
const old_row =
  "hlgOqBqWJ9lwZpbzysCf1wAAhd8wPkkAlHax/PpGQXRyaXVtE2IBGtDdBsCBVIL/bpj7GTgEGYAHGnB2gsAt1w=="

const hour = 3_600_000

test "a shot that was saved without a greatest length takes its present one" {
  row = codec.from_base64(old_row) else panic("that isn't base64")
  var saved = bytes.read_row<Shot>(row) else panic("an old row can't be read")
  expect saved.plan.greatest_length() == 19 and saved.estimate() == 19 * hour

  finished = Map.of_pairs([(19, Render { ms: hour, quality: :final })])
  saved.set_length(12, Map())
  saved.revise(finished)
  expect saved.plan.greatest_length() == 19
  expect saved.spent == hour and saved.estimate() == 12 * hour

  // Its dropped test stays dropped.
  saved.set_length(20, finished)
  expect saved.estimate() == 19 * hour
}
