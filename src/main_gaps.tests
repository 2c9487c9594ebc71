// The command's whole report, for gaps, restarts and changes of leader.
import server/scenarios
import ./main { expect_report }

with scenarios

test "a follower that missed a vote is reminded until it answers" {
  input = """
    sell 5 at 9
    buy 5 at 9, lose r1 r2
    stop r3
    buy 5 at 9
    wait 30
    resume r3
    wait 500
    """
  expected = """
    Orders
      id  order           sent  slot  confirmed by  trades
      #1  sell 5 at 9.00  1     1     r1 r2         -
      #2  buy 5 at 9.00   2     4     r1 r2         -
      #3  buy 5 at 9.00   1     3     r1 r2         5 at 9.00 with #1

    Book
      side  price  shares  order
      buy   9.00   5       #2

    Gaps
      slot  stamp  order  missed by  resolution
      2     1.2    #2     r1 r2      voted empty by r1 r2
      3     1.3    #3     r3         recovered: r3 copied it from r1

    3 of 3 orders confirmed. 2 gaps, 0 handovers, 27 messages between replicas.
    Last leader: r1.

    """
  expect_report(input, expected)
}

test "a stopped follower is shown to still hold an empty slot's packet" {
  input = """
    sell 5 at 9
    buy 5 at 9, lose r1 r2
    stop r3
    buy 5 at 9
    wait 99
    """
  expected = """
    Orders
      id  order           sent  slot  confirmed by  trades
      #1  sell 5 at 9.00  1     1     r1 r2         -
      #2  buy 5 at 9.00   2     4     r1 r2         -
      #3  buy 5 at 9.00   1     3     r1 r2         5 at 9.00 with #1

    Book
      side  price  shares  order
      buy   9.00   5       #2

    Gaps
      slot  stamp  order  missed by  resolution
      2     1.2    #2     r1 r2      voted empty by r1 r2; still held by r3

    3 of 3 orders confirmed. 1 gap, 0 handovers, 38 messages between replicas.
    Last leader: r1. Stopped: r3.

    """
  expect_report(input, expected)
}

test "silent replicas get one reminder a timer, and are named for each packet they hold" {
  input = """
    replicas 5
    sell 5 at 9, delay r1 by 30, lose r2 r3
    buy 2 at 9, lose r1 r2 r3 r4
    stop r4 r5
    wait 100
    """
  expected = """
    Orders
      id  order           sent  slot  confirmed by  trades
      #1  sell 5 at 9.00  2     3     r1 r2 r3      -
      #2  buy 2 at 9.00   2     4     r1 r2 r3      2 at 9.00 with #1

    Book
      side  price  shares  order
      sell  9.00   3       #1

    Gaps
      slot  stamp  order  missed by  resolution
      1     1.1    #1     r1 r2 r3   voted empty by r1 r2 r3; r1 ignored the late packet; still held by r4 r5
      2     1.2    #2     r1 r2 r3   voted empty by r1 r2 r3; still held by r5

    2 of 2 orders confirmed. 2 gaps, 0 handovers, 102 messages between replicas.
    Last leader: r1. Stopped: r4 r5.

    """
  expect_report(input, expected)
}

test "the fourth restart begins the fifth session" {
  input = """
    sell 5 at 9
    wait 20
    restart
    wait 20
    restart
    wait 20
    restart
    wait 20
    restart
    wait 20
    buy 3 at 9, lose r3
    """
  expected = """
    Orders
      id  order           sent  slot  confirmed by  trades
      #1  sell 5 at 9.00  1     1     r1 r2         -
      #2  buy 3 at 9.00   1     2     r1 r2         3 at 9.00 with #1

    Book
      side  price  shares  order
      sell  9.00   2       #1

    Gaps
      slot  stamp  order  missed by  resolution
      2     5.1    #2     r3         recovered: r3 copied it from r1

    2 of 2 orders confirmed. 1 gap, 4 handovers, 58 messages between replicas.
    Last leader: r1.

    """
  expect_report(input, expected)
}

test "a replica that gave up a late packet and regained it got it in a handover" {
  input = """
    stop r1
    sell 5 at 9
    wait 120
    resume r1
    buy 1 at 9, lose r2, delay r1 by 2
    buy 2 at 9, lose r2
    wait 4
    stop r1
    wait 10
    restart
    resume r1
    """
  expected = """
    Orders
      id  order           sent  slot  confirmed by  trades
      #1  sell 5 at 9.00  3     1     r2 r3         -
      #2  buy 1 at 9.00   1     4     r2 r3         1 at 9.00 with #1
      #3  buy 2 at 9.00   1     5     r2 r3         2 at 9.00 with #1

    Book
      side  price  shares  order
      sell  9.00   2       #1

    Gaps
      slot  stamp  order  missed by  resolution
      1     1.1    #1     r1         recovered: r1 got it in a handover
      2     1.2    #1     r1         recovered: r1 got it in a handover
      3     1.3    #1     r1         recovered: r1 got it in a handover
      4     1.4    #2     r1 r2      recovered: r1 got it in a handover, r2 copied it from r3
      5     1.5    #3     r2         recovered: r2 copied it from r3

    3 of 3 orders confirmed. 5 gaps, 2 handovers, 79 messages between replicas.
    Last leader: r2.

    """
  expect_report(input, expected)
}

test "a silent leader and a first attempt at a handover each get 10 timers" {
  input = """
    replicas 5
    sell 5 at 9
    wait 2
    stop r1 r2
    buy 3 at 9
    """
  expected = """
    Orders
      id  order           sent  slot  confirmed by  trades
      #1  sell 5 at 9.00  1     1     r1 r2 r3      -
      #2  buy 3 at 9.00   3     2     r3 r4 r5      3 at 9.00 with #1

    Book
      side  price  shares  order
      sell  9.00   2       #1

    Gaps
      none

    2 of 2 orders confirmed. 0 gaps, 1 handover, 91 messages between replicas.
    Last leader: r3. Stopped: r1 r2.

    """
  expect_report(input, expected)
}
