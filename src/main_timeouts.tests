// The command's whole report, for timeouts.
import server/scenarios
import ./main { expect_report }

with scenarios

test "a timeout of 50 allows one resend" {
  input = """
    sell 50 at 10
    buy 20 at 10, lose all, timeout 50
    buy 5 at 10
    """
  expected = """
    Orders
      id  order             sent  slot  confirmed by  trades
      #1  sell 50 at 10.00  1     1     r1 r2         -
      #2  buy 20 at 10.00   2     4     r1 r2         20 at 10.00 with #1
      #3  buy 5 at 10.00    1     3     r1 r2 r3      5 at 10.00 with #1

    Book
      side  price  shares  order
      sell  10.00  25      #1

    Gaps
      slot  stamp  order  missed by  resolution
      2     1.2    #2     r1 r2 r3   voted empty by r1 r2

    3 of 3 orders confirmed. 1 gap, 0 handovers, 26 messages between replicas.
    Last leader: r1.

    """
  expect_report(input, expected)
}

test "an order that's confirmed after its timeout rests like any other" {
  input = """
    buy 20 at 10, timeout 0, lose r1
    wait 100
    sell 5 at 10, timeout 1000000
    """
  expected = """
    Orders
      id  order            sent  slot  confirmed by  trades
      #1  buy 20 at 10.00  1     1     r1 r2 r3      -
      #2  sell 5 at 10.00  1     2     r1 r2         5 at 10.00 with #1

    Book
      side  price  shares  order
      buy   10.00  15      #1

    Gaps
      slot  stamp  order  missed by  resolution
      1     1.1    #1     r1         recovered: r1 copied it from r2

    2 of 2 orders confirmed. 1 gap, 0 handovers, 4 messages between replicas.
    Last leader: r1.

    """
  expect_report(input, expected)
}

test "an order that lapses after its slot was voted empty has timed out" {
  input = """
    sell 5 at 9
    buy 2 at 9, lose all, timeout 0
    wait 100
    """
  expected = """
    Orders
      id  order           sent  slot  confirmed by  trades
      #1  sell 5 at 9.00  1     1     r1 r2         -
      #2  buy 2 at 9.00   1     -     timed out     -

    Book
      side  price  shares  order
      sell  9.00   5       #1

    Gaps
      slot  stamp  order  missed by  resolution
      2     1.2    #2     r1 r2 r3   voted empty by r1 r2

    1 of 2 orders confirmed, 1 timed out. 1 gap, 0 handovers, 26 messages between replicas.
    Last leader: r1.

    """
  expect_report(input, expected)
}

test "orders that a restart dropped time out" {
  input = """
    replicas 5
    sell 50 at 10
    buy 20 at 10, lose all, timeout 10
    buy 10 at 10, timeout 0, lose all
    restart
    buy 5 at 10
    """
  expected = """
    Orders
      id  order             sent  slot  confirmed by  trades
      #1  sell 50 at 10.00  1     1     r1 r2 r3      -
      #2  buy 20 at 10.00   1     -     timed out     -
      #3  buy 10 at 10.00   1     -     timed out     -
      #4  buy 5 at 10.00    1     2     r1 r4 r5      5 at 10.00 with #1

    Book
      side  price  shares  order
      sell  10.00  45      #1

    Gaps
      slot  stamp  order  missed by       resolution
      -     1.2    #2     r1 r2 r3 r4 r5  dropped when the switch restarted
      -     1.3    #3     r1 r2 r3 r4 r5  dropped when the switch restarted

    2 of 4 orders confirmed, 2 timed out. 2 gaps, 1 handover, 28 messages between replicas.
    Last leader: r1.

    """
  expect_report(input, expected)
}

test "an order is timed out if its packet is only held in a slot that was agreed empty" {
  input = """
    sell 5 at 9
    buy 5 at 9, lose r1 r2, timeout 40
    stop r3
    wait 20
    stop all
    """
  expected = """
    Orders
      id  order           sent  slot  confirmed by  trades
      #1  sell 5 at 9.00  1     1     r1 r2         -
      #2  buy 5 at 9.00   1     -     timed out     -

    Book
      side  price  shares  order
      sell  9.00   5       #1

    Gaps
      slot  stamp  order  missed by  resolution
      2     1.2    #2     r1 r2      voted empty by r1 r2; still held by r3

    1 of 2 orders confirmed, 1 timed out. 1 gap, 0 handovers, 15 messages between replicas.
    Last leader: r1. Stopped: r1 r2 r3.

    """
  expect_report(input, expected)
}

test "an order that nobody holds has timed out, even if its gap is unresolved" {
  input = """
    sell 5 at 9
    buy 2 at 9, lose all, timeout 0
    wait 15
    stop r1
    """
  expected = """
    Orders
      id  order           sent  slot  confirmed by  trades
      #1  sell 5 at 9.00  1     1     r1 r2         -
      #2  buy 2 at 9.00   1     -     timed out     -

    Book
      side  price  shares  order
      sell  9.00   5       #1

    Gaps
      slot  stamp  order  missed by  resolution
      2     1.2    #2     r1 r2 r3   unresolved: no leader has heard from a majority

    1 of 2 orders confirmed, 1 timed out. 1 gap, 0 handovers, 22 messages between replicas.
    Last leader: r1. Stopped: r1.

    """
  expect_report(input, expected)
}

test "a cancel or amend of an order that timed out is in advance" {
  input = """
    buy 20 at 10, delay all by 30, timeout 20
    amend 1 to 30 at 10
    sell 5 at 10
    cancel 1
    """
  expected = """
    Orders
      id  order                    sent  slot  confirmed by  trades
      #1  buy 20 at 10.00          1     -     timed out     -
      #2  amend #1 to 30 at 10.00  1     2     r1 r2 r3      amended in advance
      #3  sell 5 at 10.00          1     3     r1 r2 r3      -
      #4  cancel #1                1     4     r1 r2 r3      cancelled in advance

    Book
      side  price  shares  order
      sell  10.00  5       #3

    Gaps
      slot  stamp  order  missed by  resolution
      1     1.1    #1     r1 r2 r3   voted empty by r1 r2; r1 r2 r3 ignored the late packet

    3 of 4 orders confirmed, 1 timed out. 1 gap, 0 handovers, 22 messages between replicas.
    Last leader: r1.

    """
  expect_report(input, expected)
}

test "without a majority, an order with time left is unconfirmed" {
  input = """
    stop all
    buy 20 at 10, timeout 100
    sell 5 at 10, timeout 1000
    buy 1 at 9, timeout 99
    """
  expected = """
    Orders
      id  order            sent  slot  confirmed by  trades
      #1  buy 20 at 10.00  3     -     timed out     -
      #2  sell 5 at 10.00  5     -     unconfirmed   -
      #3  buy 1 at 9.00    2     -     timed out     -

    Book
      none

    Gaps
      none

    0 of 3 orders confirmed, 2 timed out. 0 gaps, 0 handovers, 0 messages between replicas.
    Last leader: r1. Stopped: r1 r2 r3.

    """
  expect_report(input, expected, exit_code: 1)
}

test "an order that traded isn't timed out, though its answers were lost" {
  input = """
    sell 50 at 10, delay all by 1, timeout 10
    loss 100%
    wait 1
    loss 0%
    buy 5 at 10
    """
  expected = """
    Orders
      id  order             sent  slot  confirmed by  trades
      #1  sell 50 at 10.00  1     1     unconfirmed   -
      #2  buy 5 at 10.00    1     2     r1 r2         5 at 10.00 with #1

    Book
      side  price  shares  order
      sell  10.00  45      #1

    Gaps
      none

    1 of 2 orders confirmed. 0 gaps, 0 handovers, 0 messages between replicas.
    Last leader: r1.

    """
  expect_report(input, expected, exit_code: 1)
}

test "an order that stopped followers have logged isn't timed out" {
  input = """
    sell 10 at 10
    wait 5
    stop r1
    buy 5 at 10, timeout 10
    buy 2 at 10, lose all, timeout 10
    stop all
    """
  expected = """
    Orders
      id  order             sent  slot  confirmed by  trades
      #1  sell 10 at 10.00  1     1     r1 r2         -
      #2  buy 5 at 10.00    1     -     unconfirmed   -
      #3  buy 2 at 10.00    1     -     timed out     -

    Book
      side  price  shares  order
      sell  10.00  10      #1

    Gaps
      none

    1 of 3 orders confirmed, 1 timed out. 0 gaps, 0 handovers, 0 messages between replicas.
    Last leader: r1. Stopped: r1 r2 r3.

    """
  expect_report(input, expected, exit_code: 1)
}

test "an order whose packet is held for a handover isn't timed out" {
  input = """
    sell 10 at 10
    wait 5
    restart
    buy 5 at 10, timeout 40
    stop all
    """
  expected = """
    Orders
      id  order             sent  slot  confirmed by  trades
      #1  sell 10 at 10.00  1     1     r1 r2         -
      #2  buy 5 at 10.00    1     -     unconfirmed   -

    Book
      side  price  shares  order
      sell  10.00  10      #1

    Gaps
      none

    1 of 2 orders confirmed. 0 gaps, 0 handovers, 0 messages between replicas.
    Last leader: r1. Stopped: r1 r2 r3.

    """
  expect_report(input, expected, exit_code: 1)
}

test "an order isn't timed out while its last resend is on its way" {
  input = """
    stop all
    buy 1 at 9, delay all by 49, timeout 250
    buy 2 at 9, timeout 200
    """
  expected = """
    Orders
      id  order          sent  slot  confirmed by  trades
      #1  buy 1 at 9.00  6     -     unconfirmed   -
      #2  buy 2 at 9.00  5     -     timed out     -

    Book
      none

    Gaps
      none

    0 of 2 orders confirmed, 1 timed out. 0 gaps, 0 handovers, 0 messages between replicas.
    Last leader: r1. Stopped: r1 r2 r3.

    """
  expect_report(input, expected, exit_code: 1)
}
