// Each open job's state and reservation, such as "a runs 50".
fn Ledger.summary(self) -> Text {
  @holds
    .map(hold => "{hold.job} {if hold.is_running { "runs" } else { "waits" }} {hold.reserved}")
    .join(", ")
}

test "a job runs only if its estimate and a quarter more are free" {
  var ledger = Ledger(100)
  ledger.submit("a", 40)
  ledger.submit("b", 41)
  ledger.submit("c", 40)
  expect ledger.summary() == "a runs 50, b waits 0, c runs 50"
  expect ledger.free() == 0 and ledger.shortfall(1) == 52
}
