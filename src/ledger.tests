// Each open job's state and reservation, such as "a runs 50".
fn Ledger.summary(self) -> Text {
  @holds
    .map(hold => "{hold.job} {if hold.is_running { "runs" } else { "waits" }} {hold.reserved}")
    .join(", ")
}

test "a job runs only if its estimate and a quarter more are free" {
  var ledger = Ledger(100)
  ledger.submit("a", 40)
  ledger.submit("b", 41)
  ledger.submit("c", 40)
  expect ledger.summary() == "a runs 50, b waits 0, c runs 50"
  expect ledger.free() == 0 and ledger.shortfall(1) == 52
}

// Two jobs of 40 each, which reserve 50 each.
fn two_jobs(allowance: Ms) -> Ledger {
  var ledger = Ledger(allowance)
  for job in ["a", "b"] { ledger.submit(job, 40) }
  ledger
}

test "a reservation follows its estimate, down and up" {
  var ledger = two_jobs(120)
  ledger.revise(0, charge: 5, estimate: 20)
  expect ledger.summary() == "a runs 25, b runs 50"
  ledger.revise(0, charge: 5, estimate: 48)
  expect ledger.summary() == "a runs 60, b runs 50" and ledger.spent == 10
}

test "a job gives up its margin, and is paused just when it would need another's hours" {
  var ledger = two_jobs(100)
  ledger.revise(0, charge: 10, estimate: 40)
  expect ledger.summary() == "a runs 40, b runs 50"
  ledger.revise(0, charge: 10, estimate: 31)
  expect ledger.summary() == "a waits 30, b runs 50"
}

test "a paused job stays paused when its estimate falls" {
  var ledger = two_jobs(100)
  ledger.revise(0, charge: 10, estimate: 1_000_000)
  ledger.revise(0, charge: 1, estimate: 4)
  expect ledger.summary() == "a waits 5, b runs 50"
}

test "a frame that really uses other jobs' hours takes their margins, and then pauses the newest" {
  var ledger = two_jobs(150)
  ledger.submit("c", 40)
  ledger.revise(0, charge: 65, estimate: 9)
  expect ledger.summary() == "a waits 0, b runs 45, c runs 40"
  ledger.revise(0, charge: 6, estimate: 8)
  expect ledger.summary() == "a waits 0, b runs 40, c waits 39"
  ledger.revise(0, charge: 100, estimate: 7)
  expect ledger.summary() == "a waits 0, b waits 0, c waits 0" and ledger.free() == -21
}

test "a fall in a frame's time gives a running job room" {
  var ledger = two_jobs(100)
  ledger.revise(0, charge: 10, estimate: 40)
  ledger.revise(0, charge: -6, estimate: 46)
  expect ledger.summary() == "a runs 46, b runs 50" and ledger.spent == 4
}

test "a fall goes back to the project if its job is paused, becomes paused or has ended" {
  var ledger = two_jobs(100)
  ledger.revise(0, charge: 10, estimate: 40)
  ledger.revise(0, charge: -2, estimate: 43)
  expect ledger.summary() == "a waits 40, b runs 50" and ledger.free() == 2
  ledger.revise(0, charge: -3, estimate: 36)
  expect ledger.summary() == "a waits 40, b runs 50" and ledger.free() == 5
  ledger.close(0)
  ledger.record_late_frame(-4)
  expect ledger.summary() == "b runs 50" and ledger.free() == 49
}

test "closing a job frees its hours" {
  var ledger = two_jobs(100)
  ledger.close(0)
  expect ledger.summary() == "b runs 50" and ledger.free() == 50
}

test "only the jobs whose holds changed are listed, even if others have moved up" {
  var was = two_jobs(150)
  was.submit("c", 40)
  var now = copy was
  expect now.jobs_changed_since(was) == []
  now.revise(1, charge: 1, estimate: 30)
  expect now.jobs_changed_since(was) == ["b"]
  now = copy was
  now.close(0)
  expect now.jobs_changed_since(was) == ["a"] and was.jobs_changed_since(now) == ["a"]
}
