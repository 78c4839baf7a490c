// Records a trial for each letter, where x is a failure, and returns the slack.
fn size_after(trials: Str, limit: Amount = 250) -> Int {
  var slack = Slack(limit, 100)
  for trial in trials.bytes { slack.record(trial == 'x') }
  slack.size
}

fn calm(trials: Size) -> Text { ".".repeat(trials) }

test "two failures in a round add slack, up to the limit" {
  expect size_after("x") == 0 and size_after("xx") == 100 and size_after("xxxx") == 200
  expect size_after("x{calm(30)}x") == 100 and size_after("x{calm(31)}x") == 0
  expect size_after("x".repeat(64)) == 250 and size_after("x".repeat(64), limit: 0) == 0
}

test "four calm rounds in a row give some back" {
  expect size_after("xx{calm(127)}") == 100 and size_after("xx{calm(128)}") == 0
  expect size_after("xx{calm(50)}x{calm(77)}") == 0
  expect size_after("xx{calm(96)}xx{calm(127)}") == 200
  expect size_after("xx{calm(256)}") == 0
}
