// These tests run the real main on a simulated machine. They cover the examples, the seed and bad
// input, and each main_*.tests file has the whole reports for one subject.
import server/scenarios { CommandResult, run_command }

const losses: Str = embed "../examples/losses.txt"
const losses_report: Str = embed "../examples/losses.out"
const restart: Str = embed "../examples/restart.txt"
const restart_report: Str = embed "../examples/restart.out"
const failover: Str = embed "../examples/failover.txt"
const failover_report: Str = embed "../examples/failover.out"
const cancel: Str = embed "../examples/cancel.txt"
const cancel_report: Str = embed "../examples/cancel.out"
const timeout: Str = embed "../examples/timeout.txt"
const timeout_report: Str = embed "../examples/timeout.out"

with scenarios

fn with_tool(scene: fn()) {
  scenarios.run(main, autostart: false, files: [("losses.txt", losses)], scene)
}

// Checks all that the command prints for a script on its standard input.
pub fn expect_report(input: Str, expected: Str, exit_code: u8 = 0, args: Str = "") {
  with_tool(() => {
    expect run_command(args, input: input) == CommandResult { exit_code, stdout: expected }
  })
}

fn expect_refusal(input: Str, message: Str) {
  with_tool(() => {
    expect run_command("", input: input)
      == CommandResult { exit_code: 2, stderr: "gaps: line {message}\n" }
  })
}

test "the examples print their reports" {
  with_tool(() => {
    expect run_command("losses.txt") == CommandResult { stdout: losses_report }
    expect run_command("", input: restart) == CommandResult { stdout: restart_report }
    expect run_command("", input: failover) == CommandResult { stdout: failover_report }
    expect run_command("", input: cancel) == CommandResult { stdout: cancel_report }
    expect run_command("", input: timeout) == CommandResult { stdout: timeout_report }
  })
}

test "the seed decides the random faults" {
  input = "loss 30%\njitter 3\n" + "buy 1 at 1\n".repeat(10)
  with_tool(() => {
    expect run_command("--seed 7", input: input) == run_command("--seed 7", input: input)
    expect run_command("--seed 7", input: input) != run_command("--seed 8", input: input)
  })
}

test "a script with every kind of fault is played the same way at its seed" {
  input = """
    loss 30%
    jitter 3
    sell 30 at 10
    buy 10 at 10, timeout 20
    amend 1 to 25 at 9.95
    restart
    buy 10 at 10, timeout 20
    wait 150
    stop r1
    buy 2 at 10, timeout 20
    wait 150
    """
  expected = """
    Orders
      id  order                   sent  slot  confirmed by  trades
      #1  sell 30 at 10.00        1     1     r1 r2         -
      #2  buy 10 at 10.00         1     2     unconfirmed   10 at 10.00 with #1
      #3  amend #1 to 25 at 9.95  2     4     r1 r2         lost its place
      #4  buy 10 at 10.00         1     3     r1 r3         10 at 10.00 with #1
      #5  buy 2 at 10.00          1     5     unconfirmed   2 at 9.95 with #1

    Book
      side  price  shares  order
      sell  9.95   3       #1

    Gaps
      slot  stamp  order  missed by  resolution
      1     1.1    #1     r3         recovered: r3 got it late
      2     1.2    #2     r1 r2      recovered: r1 got it in a handover, r2 got it in a handover
      -     1.3    #3     r1 r3      dropped when the switch restarted
      3     2.1    #4     r2 r3      recovered: r2 got it in a handover, r3 got it in a handover
      4     2.2    #3     r2         recovered: r2 got it late

    3 of 5 orders confirmed. 5 gaps, 2 handovers, 113 messages between replicas.
    Last leader: r2. Stopped: r1.

    """
  expect_report(input, expected, exit_code: 1, args: "--seed 7")
}

test "orders are confirmed across a restart while the network is slow" {
  input = "jitter 200\nsell 5 at 9\nrestart\nbuy 3 at 9\nwait 100000\nstop all"
  with_tool(() => { expect run_command("--seed 2", input: input).exit_code == 0 })
}

test "a script that can't be read exits with 2, and plays nothing" {
  with_tool(() => {
    expect run_command("x")
      == CommandResult { exit_code: 2, stderr: "gaps: \"x\": no such file or folder\n" }
    expect run_command("", input: "buy 1 at 1\nbuy 0 at 1") == CommandResult {
      exit_code: 2,
      stderr: "gaps: line 2: a quantity is a whole number above 0\n",
    }
  })
}

test "a bad cancel or amend is refused, with its line and what's expected" {
  (lines, message) = each(
    ("cancel 1\namend 2 to 3 at 9", "3: the number has to name a buy or sell on an earlier line"),
    ("amend 1 to 4 at 9\ncancel 2", "3: the number has to name a buy or sell on an earlier line"),
    ("cancel #1", "2: expected a cancel such as `cancel 3`, with no `#`"),
    ("amend #1 to 3 at 9", "2: expected an amend such as `amend 3 to 60 at 10.05`, with no `#`"),
  )
  expect_refusal("sell 5 at 9\n{lines}\n", message)
}

test "a bad timeout is refused, with its line" {
  (input, message) = each(
    ("sell 5 at 9, timeout 20\ncancel 1, timeout 20\n", "2: only a buy or sell can have a timeout"),
    (
      "sell 5 at 9\nwait 3\nbuy 5 at 9, timeout 20, lose r1, timeout 20\n",
      "3: an order can have only one timeout",
    ),
  )
  expect_refusal(input, message)
}

test "a slip in a price or a second `replicas` line is refused, with its line" {
  (input, message) = each(
    ("sell 5 at 10\nbuy 1 at 1e2\n", "2: a price can't have an exponent"),
    ("sell 5 at 9\namend 1 to 4 at 1E1\n", "2: a price can't have an exponent"),
    (
      "replicas 5\n# a smaller group\nreplicas 1\nbuy 1 at 1\n",
      "3: a script can have only one `replicas` line",
    ),
  )
  expect_refusal(input, message)
}
