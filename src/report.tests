import ./runs { printed }
import ./sequencer { Stamp }

test "an order's row has each of its trades, in turn" {
  expect printed("Orders", "sell 6 at 2; sell 7 at 1; sell 8 at 2; buy 15 at 3") == """
    Orders
      id  order           sent  slot  confirmed by  trades
      #1  sell 6 at 2.00  1     1     r1 r2         -
      #2  sell 7 at 1.00  1     2     r1 r2         -
      #3  sell 8 at 2.00  1     3     r1 r2         -
      #4  buy 15 at 3.00  1     4     r1 r2         7 at 1.00 with #2, 6 at 2.00 with #1, 2 at 2.00 with #3
    """
}

test "an order that's logged twice is shown in the slot where it was matched" {
  expect printed("Orders", "buy 1 at 1, delay all by 1; loss 100%; wait 9") == """
    Orders
      id  order          sent  slot  confirmed by  trades
      #1  buy 1 at 1.00  2     1     r1 r2         -
    """
}

test "an order that was cancelled in advance has no result until it has a slot" {
  expect printed("Orders", "buy 1 at 1, lose all; cancel 1; wait 30; stop all") == """
    Orders
      id  order          sent  slot  confirmed by  trades
      #1  buy 1 at 1.00  5     -     unconfirmed   -
      #2  cancel #1      1     2     r1 r2 r3      cancelled in advance
    """
}

test "an order that the leader matched past the last confirmed slot isn't timed out" {
  (lines, slot, trades) = each(
    ("buy 1 at 1, delay all by 1, timeout 0; loss 100%; wait 1", "2", "1 at 1.00 with #1"),
    ("stop r2 r3; buy 1 at 1, timeout 0", "-", "-"),
    ("buy 1 at 1, delay all by 1, timeout 0; loss 100%; wait 1; stop r1", "-", "-"),
  )
  expect printed("Orders", "sell 1 at 1; {lines}") == """
    Orders
      id  order           sent  slot  confirmed by  trades
      #1  sell 1 at 1.00  1     1     r1 r2         -
      #2  buy 1 at 1.00   1     {slot}     unconfirmed   {trades}
    """
}

test "an order that a new leader inherits isn't timed out, but one whose slot it empties is" {
  lines = "stop r2 r3; sell 1 at 1, timeout 0; resume all; stop r1; sell 1 at 2, timeout 0"
  expect printed("Orders", "{lines}; buy 2 at 2") == """
    Orders
      id  order           sent  slot  confirmed by  trades
      #1  sell 1 at 1.00  1     -     timed out     -
      #2  sell 1 at 2.00  1     2     unconfirmed   -
      #3  buy 2 at 2.00   2     3     r2 r3         1 at 2.00 with #2
    """
}

test "prices fall down the book, and the next orders to trade are in the middle" {
  lines = "sell 1 at 5; sell 2 at 6; sell 3 at 5; buy 4 at 3; buy 5 at 4; buy 6 at 4; sell 2 at 4"
  expect printed("Book", lines) == """
    Book
      side  price  shares  order
      sell  6.00   2       #2
      sell  5.00   3       #3
      sell  5.00   1       #1
      buy   4.00   3       #5
      buy   4.00   6       #6
      buy   3.00   4       #4
    """
}

test "a gap's stamp has its own session, and its slot runs on from the sessions before" {
  session = "buy 1 at 1; buy 1 at 1, lose r2; wait 20"
  expect printed("Gaps", [session, session, session].join("; restart; wait 20;")) == """
    Gaps
      slot  stamp  order  missed by  resolution
      2     1.2    #2     r2         recovered: r2 copied it from r1
      4     2.2    #4     r2         recovered: r2 copied it from r1
      6     3.2    #6     r2         recovered: r2 copied it from r1
    """
}

test "a replica that got its packet late is told from one that still lacks it" {
  expect printed("Gaps", "buy 1 at 1, delay r2 by 2, lose r3; buy 1 at 1; stop r3") == """
    Gaps
      slot  stamp  order  missed by  resolution
      1     1.1    #1     r2 r3      recovered: r2 got it late, r3 still lacks it
    """
}

test "a dropped gap has no slot, and isn't called recovered" {
  expect printed("Gaps", "buy 1 at 1, lose all; buy 1 at 1, lose r1 r2; restart; stop r3") == """
    Gaps
      slot  stamp  order  missed by  resolution
      -     1.1    #1     r1 r2 r3   dropped when the switch restarted
      -     1.2    #2     r1 r2      dropped when the switch restarted
    """
}

test "a replica whose packet came in its turn during a handover didn't miss it" {
  expect printed("Gaps", "restart; buy 1 at 1, lose r1") == """
    Gaps
      slot  stamp  order  missed by  resolution
      1     2.1    #1     r1         recovered: r1 copied it from r3
    """
}

test "a packet that all lose just before a restart is shown as dropped" {
  expect printed("Gaps", "buy 1 at 1, lose all; restart") == """
    Gaps
      slot  stamp  order  missed by  resolution
      -     1.1    #1     r1 r2 r3   dropped when the switch restarted
    """
}

test "a loss is shown even if a handover mends it before the replica has noticed" {
  expect printed("Gaps", "buy 1 at 1, lose r2; restart; buy 1 at 1, lose r3") == """
    Gaps
      slot  stamp  order  missed by  resolution
      1     1.1    #1     r2         recovered: r2 got it in a handover
      2     2.1    #2     r3         recovered: r3 got it in a handover
    """
}

test "a replica that has an earlier session's packet in an empty slot doesn't hold that slot's" {
  expect printed("Gaps", "buy 1 at 1, lose r1 r2; stop r3; restart; wait 20; buy 1 at 1, lose all")
    == """
      Gaps
        slot  stamp  order  missed by  resolution
        -     1.1    #1     r1 r2      dropped when the switch restarted
        1     2.1    #2     r1 r2      voted empty by r1 r2
      """
}

test "a stopped leader still holds a packet whose slot a handover left empty" {
  expect printed("Gaps", "buy 1 at 1, lose r2 r3; stop r1") == """
    Gaps
      slot  stamp  order  missed by  resolution
      1     1.1    #1     r2 r3      voted empty by r2 r3; still held by r1
    """
}

test "a gap that nobody missed still fills its columns" {
  resolution = Resolution.recovered([(0, :received(:replica(1)))])
  expect gap_row(GapOutcome { stamp: Stamp {}, slot: 0, order: 0, missed_by: [], resolution })
    == ["1", "1.1", "#1", "-", "recovered: r1 copied it from r2"]
}

expect printed("Book", "buy 1 at 1; sell 1 at 1") == "Book\n  none"
