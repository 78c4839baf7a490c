// How much of each page a table keeps empty, so that its pages still fit when they're recompressed.
//
// Each time that a page fills up counts as a trial, and trials are judged in rounds. A round ends
// as soon as its failures count as frequent, and adds a step of slack. Several calm rounds in a row
// take one away, so that a table whose rows have come to compress better gets its space back.
import bytes { Bytes }
import ./layout { Layout }

const round_size = 32
const frequent_failures = 2  // That's over 5% of a round.
const calm_rounds_to_shrink = 4

// How many steps of slack would take up a whole page.
const steps_per_page = 64

type Amount = Int where 0 <= it <= 65_536

pub type Slack {
  pub readonly size: Amount = 0,
  pub readonly limit: Amount,
  step: Amount,
  trials: Int = 0,
  failures: Int = 0,
  calm_rounds: Int = 0,
}
  claim @size <= @limit and @step > 0
  claim 0 <= @failures < frequent_failures and 0 <= @trials < round_size
  claim 0 <= @calm_rounds < calm_rounds_to_shrink

pub Slack is Bytes

pub fn Slack.new(limit: Amount, step: Amount) -> Slack {
  require step > 0

  Slack { limit, step }
}

// The slack of a table that has learned nothing yet.
pub fn initial(sizes: Layout, limit: Int) -> Slack {
  require 0 <= limit <= sizes.highest_slack_limit()

  Slack(limit, sizes.page_size / steps_per_page)
}

// Keeps all that has been learned, as far as the limit allows.
pub fn Slack.with_limit(self, limit: Amount) -> Slack {
  Slack { ..self, size: min(@size, limit), limit }
}

pub fn Slack.record(edit self, has_failed: Bool) {
  claim @limit == old @limit

  // A round ends at its 32nd trial, or at its second failure, and only the first kind is calm.
  spec failures = old @failures + Int(has_failed)
  claim if failures == 2 {
    @trials == 0 and @failures == 0 and @calm_rounds == 0
  } else if old @trials == 31 {
    @trials == 0 and @failures == 0 and @calm_rounds == (old @calm_rounds + 1) % 4
  } else {
    @trials == old @trials + 1 and @failures == failures and @calm_rounds == old @calm_rounds
  }

  // Frequent failures always bring more slack, unless that's at its limit already.
  claim if old @failures + Int(has_failed) >= frequent_failures {
    @size > old @size or @size == @limit
  }

  // It moves by one step at most.
  claim @step == old @step and old @size - @step <= @size <= old @size + @step

  // It's only taken away after calm rounds, and then it always is.
  claim if @size < old @size { (old self).is_last_calm_trial(has_failed) }
  claim if (old self).is_last_calm_trial(has_failed) { @size == max(old @size - @step, 0) }

  // A table never pays with space for failures that it didn't have.
  claim if old @failures + Int(has_failed) < frequent_failures { @size <= old @size }

  @trials += 1
  if has_failed { @failures += 1 }
  if @trials < round_size and @failures < frequent_failures { return }

  if @failures >= frequent_failures {
    @size = min(@size + @step, @limit)
    @calm_rounds = 0
  } else if @calm_rounds + 1 == calm_rounds_to_shrink {
    @size = max(@size - @step, 0)
    @calm_rounds = 0
  } else {
    @calm_rounds += 1
  }

  (@trials, @failures) = (0, 0)
}

// Whether this trial ends the fourth round in a row of 32 trials with at most one failure.
spec fn Slack.is_last_calm_trial(self, has_failed: Bool) -> Bool {
  @calm_rounds == 3 and @trials == 31 and @failures + Int(has_failed) <= 1
}
