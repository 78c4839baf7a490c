// Plays a round for each count of failures, and returns the slack after each.
fn sizes_after(rounds: [Int], limit: Amount) -> List<Int> {
  var slack = Slack(limit, 100), sizes = List<Int>()
  for failures in rounds {
    for trial in 0..32 { slack.record(trial < failures) }
    sizes.push(slack.size)
  }

  sizes
}

test "frequent failures add slack, up to the limit" {
  expect sizes_after([1, 2, 32, 2, 32], 250) == [0, 100, 200, 250, 250]
  expect sizes_after([32, 32], 0) == [0, 0]
}

test "four calm rounds in a row give some back" {
  expect sizes_after([2, 0, 1, 0, 0, 0, 0, 0, 0], 250) == [100, 100, 100, 100, 0, 0, 0, 0, 0]
  expect sizes_after([2, 0, 0, 0, 2, 0, 0, 0, 0], 250)
    == [100, 100, 100, 100, 200, 200, 200, 200, 100]
}
