// The command's whole report, for cancels and amends.
import server/scenarios
import ./main { expect_report }

with scenarios

test "a cancel takes what's left out of the book, unless it's too late" {
  input = """
    sell 100 at 10.10
    sell 50 at 10.10
    buy 60 at 10.10
    cancel 1
    buy 20 at 10.10
    cancel 1
    cancel 3
    amend 1 to 200 at 10
    """
  expected = """
    Orders
      id  order                     sent  slot  confirmed by  trades
      #1  sell 100 at 10.10         1     1     r1 r2         -
      #2  sell 50 at 10.10          1     2     r1 r2         -
      #3  buy 60 at 10.10           1     3     r1 r2         60 at 10.10 with #1
      #4  cancel #1                 1     4     r1 r2         cancelled 40
      #5  buy 20 at 10.10           1     5     r1 r2         20 at 10.10 with #2
      #6  cancel #1                 1     6     r1 r2         too late
      #7  cancel #3                 1     7     r1 r2         too late
      #8  amend #1 to 200 at 10.00  1     8     r1 r2         too late

    Book
      side  price  shares  order
      sell  10.10  30      #2

    Gaps
      none

    8 of 8 orders confirmed. 0 gaps, 0 handovers, 0 messages between replicas.
    Last leader: r1.

    """
  expect_report(input, expected)
}

test "an amend keeps its place, loses it, trades or cancels" {
  input = """
    sell 100 at 10.10
    sell 50 at 10.10
    sell 40 at 10.10
    buy 30 at 10.10
    amend 1 to 101 at 10.10
    amend 2 to 20 at 10.10
    buy 35 at 10.10
    amend 3 to 15 at 10.20
    buy 25 at 10.05
    amend 1 to 60 at 10
    buy 2 at 10.10
    """
  expected = """
    Orders
      id   order                     sent  slot  confirmed by  trades
      #1   sell 100 at 10.10         1     1     r1 r2         -
      #2   sell 50 at 10.10          1     2     r1 r2         -
      #3   sell 40 at 10.10          1     3     r1 r2         -
      #4   buy 30 at 10.10           1     4     r1 r2         30 at 10.10 with #1
      #5   amend #1 to 101 at 10.10  1     5     r1 r2         lost its place
      #6   amend #2 to 20 at 10.10   1     6     r1 r2         kept its place
      #7   buy 35 at 10.10           1     7     r1 r2         20 at 10.10 with #2, 15 at 10.10 with #3
      #8   amend #3 to 15 at 10.20   1     8     r1 r2         cancelled 25
      #9   buy 25 at 10.05           1     9     r1 r2         -
      #10  amend #1 to 60 at 10.00   1     10    r1 r2         25 at 10.05 with #9
      #11  buy 2 at 10.10            1     11    r1 r2         2 at 10.00 with #1

    Book
      side  price  shares  order
      sell  10.00  3       #1

    Gaps
      none

    11 of 11 orders confirmed. 0 gaps, 0 handovers, 0 messages between replicas.
    Last leader: r1.

    """
  expect_report(input, expected)
}

test "a cancel can overtake its target" {
  input = """
    sell 50 at 10
    buy 20 at 10, delay all by 30
    cancel 2
    amend 2 to 30 at 10
    buy 5 at 10
    """
  expected = """
    Orders
      id  order                    sent  slot  confirmed by  trades
      #1  sell 50 at 10.00         1     1     r1 r2         -
      #2  buy 20 at 10.00          2     6     r1 r2         cancelled by #3
      #3  cancel #2                1     3     r1 r2 r3      cancelled in advance
      #4  amend #2 to 30 at 10.00  1     4     r1 r2 r3      too late
      #5  buy 5 at 10.00           1     5     r1 r2 r3      5 at 10.00 with #1

    Book
      side  price  shares  order
      sell  10.00  45      #1

    Gaps
      slot  stamp  order  missed by  resolution
      2     1.2    #2     r1 r2 r3   voted empty by r1 r2; r1 r2 r3 ignored the late packet

    5 of 5 orders confirmed. 1 gap, 0 handovers, 26 messages between replicas.
    Last leader: r1.

    """
  expect_report(input, expected)
}

test "an amend can overtake its target and an earlier amend" {
  input = """
    sell 30 at 10.05
    buy 50 at 10, lose all
    amend 2 to 80 at 10.10, lose all
    amend 2 to 40 at 10.05, lose r3
    """
  expected = """
    Orders
      id  order                    sent  slot  confirmed by  trades
      #1  sell 30 at 10.05         1     1     r1 r2         -
      #2  buy 50 at 10.00          2     5     r1 r2         30 at 10.05 with #1
      #3  amend #2 to 80 at 10.10  2     6     r1 r2         superseded
      #4  amend #2 to 40 at 10.05  1     4     r1 r2 r3      amended in advance

    Book
      side  price  shares  order
      buy   10.05  10      #2

    Gaps
      slot  stamp  order  missed by  resolution
      2     1.2    #2     r1 r2 r3   voted empty by r1 r2
      3     1.3    #3     r1 r2 r3   voted empty by r1 r2
      4     1.4    #4     r3         recovered: r3 copied it from r1

    4 of 4 orders confirmed. 3 gaps, 0 handovers, 46 messages between replicas.
    Last leader: r1.

    """
  expect_report(input, expected)
}

test "an order can still trade while its cancel is being resent" {
  input = """
    sell 100 at 10
    cancel 1, delay all by 30
    buy 70 at 10
    wait 80
    buy 5 at 10
    """
  expected = """
    Orders
      id  order              sent  slot  confirmed by  trades
      #1  sell 100 at 10.00  1     1     r1 r2         -
      #2  cancel #1          2     4     r1 r2         cancelled 30
      #3  buy 70 at 10.00    1     3     r1 r2 r3      70 at 10.00 with #1
      #4  buy 5 at 10.00     1     5     r1 r2         -

    Book
      side  price  shares  order
      buy   10.00  5       #4

    Gaps
      slot  stamp  order  missed by  resolution
      2     1.2    #2     r1 r2 r3   voted empty by r1 r2; r1 r2 r3 ignored the late packet

    4 of 4 orders confirmed. 1 gap, 0 handovers, 26 messages between replicas.
    Last leader: r1.

    """
  expect_report(input, expected)
}

test "cancels and amends outlast a restart and a change of leader" {
  input = """
    sell 100 at 10
    buy 10 at 10, lose all
    cancel 2
    wait 20
    stop r1
    amend 1 to 60 at 10.05
    buy 25 at 10.05
    cancel 1
    wait 5
    restart
    """
  expected = """
    Orders
      id  order                    sent  slot  confirmed by  trades
      #1  sell 100 at 10.00        1     1     r1 r2         -
      #2  buy 10 at 10.00          2     7     r2 r3         cancelled by #3
      #3  cancel #2                1     3     r1 r2 r3      cancelled in advance
      #4  amend #1 to 60 at 10.05  2     4     r2 r3         lost its place
      #5  buy 25 at 10.05          2     5     r2 r3         25 at 10.05 with #1
      #6  cancel #1                2     6     r2 r3         cancelled 35

    Book
      none

    Gaps
      slot  stamp  order  missed by  resolution
      2     1.2    #2     r1 r2 r3   voted empty by r1 r2

    6 of 6 orders confirmed. 1 gap, 1 handover, 56 messages between replicas.
    Last leader: r2. Stopped: r1.

    """
  expect_report(input, expected)
}
