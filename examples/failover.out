Orders
  id  order              sent  slot  confirmed by  trades
  #1  sell 100 at 10.10  1     1     r1 r2 r3      -
  #2  buy 100 at 10.10   3     4     r2 r3 r4      30 at 10.10 with #1
  #3  buy 70 at 10.10    1     3     r1 r3 r4 r5   70 at 10.10 with #1

Book
  side  price  shares  order
  buy   10.10  70      #2

Gaps
  slot  stamp  order  missed by    resolution
  2     1.2    #2     r1 r3 r4 r5  voted empty by r1 r3 r4
  3     1.3    #3     r2           recovered: r2 got it in a handover

3 of 3 orders confirmed. 2 gaps, 1 handover, 103 messages between replicas.
Last leader: r2. Stopped: r1.
