// The command's whole report, for how much of the log is printed when some orders are unconfirmed.
import server/scenarios
import ./main { expect_report }

with scenarios

test "the book shows an unconfirmed order's trade if the leader and a majority are running" {
  input = """
    sell 8 at 10
    wait 5
    buy 5 at 10, lose r1, timeout 10
    restart
    """
  expected = """
    Orders
      id  order            sent  slot  confirmed by  trades
      #1  sell 8 at 10.00  1     1     r1 r2         -
      #2  buy 5 at 10.00   1     2     unconfirmed   5 at 10.00 with #1

    Book
      side  price  shares  order
      sell  10.00  3       #1

    Gaps
      slot  stamp  order  missed by  resolution
      2     1.2    #2     r1         recovered: r1 got it in a handover

    1 of 2 orders confirmed. 1 gap, 1 handover, 14 messages between replicas.
    Last leader: r1.

    """
  expect_report(input, expected, exit_code: 1)
}

test "an order that a new leader inherits trades, though it's never confirmed" {
  input = """
    sell 10 at 10
    wait 5
    stop r1
    buy 4 at 10, timeout 10
    wait 120
    buy 3 at 10, timeout 0
    """
  expected = """
    Orders
      id  order             sent  slot  confirmed by  trades
      #1  sell 10 at 10.00  1     1     r1 r2         -
      #2  buy 4 at 10.00    1     2     unconfirmed   4 at 10.00 with #1
      #3  buy 3 at 10.00    1     3     r2 r3         3 at 10.00 with #1

    Book
      side  price  shares  order
      sell  10.00  3       #1

    Gaps
      none

    2 of 3 orders confirmed. 0 gaps, 1 handover, 36 messages between replicas.
    Last leader: r2. Stopped: r1.

    """
  expect_report(input, expected, exit_code: 1)
}

test "without a majority, the book stops at the last confirmed slot" {
  input = """
    sell 8 at 10
    wait 5
    stop r2 r3
    buy 5 at 10, timeout 10
    """
  expected = """
    Orders
      id  order            sent  slot  confirmed by  trades
      #1  sell 8 at 10.00  1     1     r1 r2         -
      #2  buy 5 at 10.00   1     -     unconfirmed   -

    Book
      side  price  shares  order
      sell  10.00  8       #1

    Gaps
      none

    1 of 2 orders confirmed. 0 gaps, 0 handovers, 0 messages between replicas.
    Last leader: r1. Stopped: r2 r3.

    """
  expect_report(input, expected, exit_code: 1)
}

test "without a majority, the leader's last trade isn't shown, and the exit code is 1" {
  input = """
    buy 1 at 2
    stop r2 r3
    sell 1 at 2
    buy 3 at 1, lose all
    """
  expected = """
    Orders
      id  order           sent  slot  confirmed by  trades
      #1  buy 1 at 2.00   1     1     r1 r2         -
      #2  sell 1 at 2.00  5     -     unconfirmed   -
      #3  buy 3 at 1.00   5     -     unconfirmed   -

    Book
      side  price  shares  order
      buy   2.00   1       #1

    Gaps
      slot  stamp  order  missed by  resolution
      3     1.3    #3     r1         unresolved: no leader has heard from a majority

    1 of 3 orders confirmed. 1 gap, 0 handovers, 98 messages between replicas.
    Last leader: r1. Stopped: r2 r3.

    """
  expect_report(input, expected, exit_code: 1)
}

test "without a majority, an unconfirmed cancel has no result, and its target is still in the book" {
  input = """
    sell 100 at 10
    wait 5
    stop r2 r3
    cancel 1
    """
  expected = """
    Orders
      id  order              sent  slot  confirmed by  trades
      #1  sell 100 at 10.00  1     1     r1 r2         -
      #2  cancel #1          5     -     unconfirmed   -

    Book
      side  price  shares  order
      sell  10.00  100     #1

    Gaps
      none

    1 of 2 orders confirmed. 0 gaps, 0 handovers, 0 messages between replicas.
    Last leader: r1. Stopped: r2 r3.

    """
  expect_report(input, expected, exit_code: 1)
}

test "two of four replicas aren't a majority" {
  input = """
    replicas 4
    sell 5 at 9
    wait 5
    stop r4
    buy 2 at 9
    wait 5
    stop r3
    buy 1 at 9, timeout 20
    """
  expected = """
    Orders
      id  order           sent  slot  confirmed by  trades
      #1  sell 5 at 9.00  1     1     r1 r2 r3      -
      #2  buy 2 at 9.00   1     2     r1 r2 r3      2 at 9.00 with #1
      #3  buy 1 at 9.00   1     -     unconfirmed   -

    Book
      side  price  shares  order
      sell  9.00   3       #1

    Gaps
      none

    2 of 3 orders confirmed. 0 gaps, 0 handovers, 2 messages between replicas.
    Last leader: r1. Stopped: r3 r4.

    """
  expect_report(input, expected, exit_code: 1)
}
