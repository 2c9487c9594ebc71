import runtime
import sim
import tasks
import ./runs { finished }

// Reports on one run as if it had ended with another's log, and returns the message of its panic.
fn complaint(lines: Str, other_lines: Str) -> Text? {
  run = finished(lines)

  // With the second ending, the replay stops at the last confirmed slot.
  other = finished(other_lines + each("", "; loss 0%; wait 200; stop all"))
  sim.allow_panics(1)
  tasks.isolated(() => {
    Replay(other).check(other.cluster.last_log(), run.cluster.confirmations)
    _ = run.journal.outcomes(other.cluster.last_log(), run.cluster.replicas)
  }) catch _ {
    return runtime.last_stop()?.message
  }

  none
}

test "there's no report if a confirmed order has other trades, or another slot" {
  lines = "sell 1 at 1; buy 1 at 2"
  expect complaint(lines, lines) is none

  // The first changes only the trade's price, and the second only the buyer's slot.
  other = each("sell 1 at 2; buy 1 at 2", "sell 1 at 1; buy 1 at 2, lose all")
  expect complaint(lines, other) == "a confirmed order has lost its slot or its result"
}

test "there's no report if a confirmed cancel has another result" {
  expect complaint("sell 1 at 1; cancel 1", "sell 2 at 1; cancel 1")
    == "a confirmed order has lost its slot or its result"
}

test "there's no report if two confirmed orders have changed places" {
  expect complaint("buy 1 at 1; buy 1 at 1", "buy 1 at 1, lose all; restart; buy 1 at 1")
    == "a confirmed order has lost its slot or its result"
}

test "there's no report if a slot that was agreed to be empty holds an order" {
  lines = "buy 1 at 1, lose all"
  expect complaint(lines, lines) is none

  // Here the order is in its first slot, as well as in the one where it was confirmed.
  expect complaint(lines, "buy 1 at 1, delay all by 1; loss 100%; wait 9")
    == "a slot that was agreed to be empty no longer is"
}
